// Why one fold keeps a number's remainder.

part of folding

proof fn highest_limb_is_zero(limbs: [Int], modulus: Nat, layout: Layout) {
  spec last = layout.size - 1

  require has_spare_bits(layout, modulus), limbs.size >= layout.size
  require every i in 0..last { limbs[i].abs() <= layout.carried }
  require number_in(limbs, layout.size, layout.width).abs() <= modulus.value()

  claim limbs[last] == 0

  carried_number_is_small(limbs, last, layout.width)
  two_to_grows(modulus.bit_length() + 2, last * layout.width)
}

spec fn Groups.extends(self, before: Groups) -> Bool {
  before.sources.size == before.digits.size
    and before.sources.size <= @sources.size
    and @sources.size == @digits.size
    and every group in 0..before.sources.size {
      @sources[group] == before.sources[group] and identical(@digits[group], before.digits[group])
    }
}

proof fn digits_are_in_order(folder: Folding, row: Size, k: Size) {
  spec n = folder.layout.size
  spec group = row * ((n + group_size) / group_size) + k / group_size

  require n is 7 | 14, row * lanes < n, k <= n

  claim group < folder.groups.digits.size and every lane in 0..lanes {
    identical(
      folder.groups.digits[group][k % group_size][lane],
      digit(folder.short_numbers, k, row * lanes + lane),
    )
  }

  strip = folder.groups.strips[row]
  prove strip.start <= group < strip.end and strip.at == row * lanes
}

// The columns, and the short numbers that those from n - 1 up are multiplied by.
spec data Fold { columns: List<Int>, numbers: List<List<F64>>, size: Int }

spec fn Folding.fold_of(self, columns: [F64]) -> Fold {
  Fold { columns: wholes(columns), numbers: @short_numbers, size: @layout.size }
}

spec fn Fold.limb(self, k: Int) -> Int { @columns.get(@size - 1 + k) else 0 }

spec fn Fold.term(self, i: Int, k: Int) -> Int { @limb(k) * whole(digit(@numbers, k, i)) }

// Column i, once `count` limbs have been folded.
spec fn Fold.column(self, i: Int, count: Int) -> Int {
  if count <= 0 { @columns.get(i) else 0 } else { @column(i, count - 1) + @term(i, count - 1) }
}

spec fn Fold.mass(self, i: Int, count: Int) -> Int {
  if count <= 0 { 0 } else { @mass(i, count - 1) + @term(i, count - 1).abs() }
}

spec fn Fold.is_partly_in(self, tally: Tally, i: Int, count: Int) -> Bool {
  not tally.is_spoiled
    and tally.start == (@columns.get(i) else 0)
    and tally.value() == @column(i, count)
    and tally.mass() == @mass(i, count)
    and tally.count() <= min(count, @numbers.size)
}

// Says whether a tally has all of column i.
spec fn Fold.is_in(self, tally: Tally, i: Int) -> Bool { @is_partly_in(tally, i, @numbers.size) }

// Says whether a row of tallies has had `count` limbs folded onto it, in that many slots.
spec fn Fold.has_reached(self, row: [Tally], at: Int, count: Int, slots: Int) -> Bool {
  opaque

  row.size == lanes
    and count >= 0
    and (every number in @numbers {
      every word in number { meaning.is_whole(word) }
    })
    and every lane in 0..lanes {
      @is_partly_in(row[lane], at + lane, count)
        and row[lane].terms.size == max_slots
        and every slot in max(slots, 0)..max_slots { row[lane].terms[slot] == 0 }
    }
}

spec fn row_of(tallies: [Tally], row: Int) -> [Tally] {
  if 0 <= row * lanes <= tallies.size - lanes {
    tallies[row * lanes..row * lanes + lanes]
  } else {
    []
  }
}

proof fn nothing_is_folded(folder: Folding, columns: [F64], row: [Tally], at: Size) {
  require folder.layout.are_columns(columns, rows.max_bound),
    row.size == lanes,
    at + lanes <= columns.size
  require every lane in 0..lanes { row[lane] == schoolbook.first_tally(columns[at + lane]) }
  claim folder.fold_of(columns).has_reached(row, at, 0, 0)
}

proof fn limb_is_folded(
  fold: Fold,
  before: [Tally],
  after: [Tally],
  at: Int,
  k: Int,
  slot: Int,
  limb: F64,
  digits: Row,
) {
  require fold.has_reached(before, at, k, slot),
    0 <= slot < max_slots,
    meaning.holds(limb, fold.limb(k))
  require before.size == lanes, after.size == lanes
  require every lane in 0..lanes { identical(digits[lane], digit(fold.numbers, k, at + lane)) }
  require every lane in 0..lanes { after[lane] == before[lane].plus(slot, limb, digits[lane]) }
  claim fold.has_reached(after, at, k + 1, slot + 1)

  prove every lane in 0..lanes { fold.is_partly_in(after[lane], at + lane, k + 1) } by {
    tally.one_more_term(before[lane], slot, limb, digits[lane], rows.min_width)
  }
}

proof fn zeros_add_nothing(fold: Fold, i: Int, start: Int, end: Int) {
  require 0 <= start <= end, every k in start..end { whole(digit(fold.numbers, k, i)) == 0 }
  claim fold.column(i, end) == fold.column(i, start) and fold.mass(i, end) == fold.mass(i, start)

  if end > start { zeros_add_nothing(fold, i, start, end - 1) }
}

proof fn gap_is_skipped(fold: Fold, row: [Tally], at: Int, start: Int, end: Int, slots: Int) {
  require fold.has_reached(row, at, start, slots),
    start <= end,
    is_gap(fold.numbers, start, end, at)
  claim fold.has_reached(row, at, end, slots)

  prove every lane in 0..lanes { fold.is_partly_in(row[lane], at + lane, end) } by {
    zeros_add_nothing(fold, at + lane, start, end)
  }
}

proof fn all_are_folded(fold: Fold, row: [Tally], at: Int, count: Int, slots: Int) {
  spec size = fold.numbers.size

  require fold.has_reached(row, at, count, slots), is_gap(fold.numbers, count, size, at)

  claim row.size == lanes and every lane in 0..lanes { fold.is_in(row[lane], at + lane) }

  prove every lane in 0..lanes { fold.is_in(row[lane], at + lane) } by {
    zeros_add_nothing(fold, at + lane, min(count, size), max(count, size))
  }
}

spec fn Folding.load(self, sizes: Sizes) -> Load {
  Load { start: sizes.bound, terms: @layout.size + 1, total: sizes.total(@layout.size + 1) }
}

// Says whether one fold can take columns of these sizes.
spec fn Folding.can_take_columns(self, columns: [F64], sizes: Sizes) -> Bool {
  load = @load(sizes)
  floats_round_right()
    and @layout.method is :schoolbook(_)
    and @layout.have_sizes(columns, sizes)
    and sizes.bound + sizes.extra <= rows.max_bound
    and @layout.has_room(load.start, load.terms, load.total)
}

// The sizes of the first `count` limbs that are folded.
spec fn Fold.total(self, count: Int) -> Int {
  if count <= 0 { 0 } else { @total(count - 1) + @limb(count - 1).abs() }
}

proof fn total_is_within(fold: Fold, sizes: Sizes, count: Int) {
  require 0 <= count <= fold.size + 1,
    fold.size >= 0,
    fold.limb(fold.size).abs() <= sizes.bound + sizes.extra
  require every k in 0..fold.size { fold.limb(k).abs() <= sizes.bound }
  claim fold.total(count) <= count * sizes.bound + if count > fold.size { sizes.extra } else { 0 }

  if count > 0 { total_is_within(fold, sizes, count - 1) }
}

proof fn mass_is_within(fold: Fold, i: Int, count: Int, half: Int) {
  require every k in 0..count { whole(digit(fold.numbers, k, i)).abs() <= half }
  claim fold.mass(i, count) <= half * fold.total(count)

  last = count - 1
  if count > 0 { mass_is_within(fold, i, last, half) }
}

proof fn fold_fits(folder: Folding, columns: [F64], sizes: Sizes, sum: Tally, i: Size) {
  spec layout = folder.layout
  spec load = folder.load(sizes)

  require folder.can_take_columns(columns, sizes),
    i < layout.size,
    folder.fold_of(columns).is_in(sum, i)

  claim load.covers(sum, layout) and sum.has_room(layout.width)

  (fold, half) = (folder.fold_of(columns), 1 << (layout.width - 1))
  total_is_within(fold, sizes, layout.size + 1)
  mass_is_within(fold, i, layout.size + 1, half)
  mul_monotonic(fold.total(layout.size + 1), load.total, half)
  load_fits(load, sum, layout)
  mul_monotonic(load.high(layout), 1 << 51, 1 << layout.width)
}

// The number that the first `end` columns stand for, once `count` limbs have been folded.
spec fn Fold.value(self, end: Int, count: Int, width: Int) -> Int {
  if end <= 0 {
    0
  } else {
    @value(end - 1, count, width) + @column(end - 1, count) * two_to((end - 1) * width)
  }
}

proof fn one_more_fold(fold: Fold, end: Int, k: Int, width: Int) {
  require 0 <= k < fold.numbers.size
  claim fold.value(end, 0, width) == number_in(fold.columns, end, width)
  claim fold.value(end, k + 1, width)
    == fold.value(end, k, width) + fold.limb(k) * number_in(wholes(fold.numbers[k]), end, width)

  last = end - 1
  if end > 0 {
    (digits, place, each) =
      (wholes(fold.numbers[k]), two_to(last * width), whole(digit(fold.numbers, k, last)))
    one_more_fold(fold, last, k, width)
    big.multiply_both_sides(
      fold.limb(k),
      number_in(digits, end, width),
      number_in(digits, last, width) + each * place,
    )
  }
}

// Each limb that's folded trades its place for a short number.
proof fn folds_keep_remainder(fold: Fold, count: Int, modulus: Int, layout: Layout) {
  spec n = layout.size
  spec width = layout.width
  spec value = fold.value(n, count, width)

  require are_short_numbers(fold.numbers, modulus, layout), fold.size == n
  require 1 <= count <= fold.numbers.size

  claim modulo(value, modulus) == modulo(number_in(fold.columns, n - 1 + count, width), modulus)
  claim 2 * (value - number_in(fold.columns, n - 1, width)).abs() <= fold.total(count) * modulus

  k = count - 1
  (limb, digits, place) = (fold.limb(k), wholes(fold.numbers[k]), two_to((n - 1 + k) * width))
  (short, exact) = (number_in(digits, n - 1, width), number_in(fold.columns, n - 1 + k, width))
  before = if k == 0 { exact } else { fold.value(n, k, width) }
  if k > 0 { folds_keep_remainder(fold, k, modulus, layout) }
  prove are_short_limbs(fold.numbers[k], k, if k == 0 { -1 } else { 0 }, modulus, layout)
  prove value == before + limb * short by {
    one_more_fold(fold, n, k, width)
    big.multiply_both_sides(
      limb,
      number_in(digits, n, width),
      if k == 0 { short - place } else { short },
    )
  }

  meaning.remainders_add(before, limb, short, modulus)
  meaning.remainders_add(exact, limb, place, modulus)
  meaning.product_is_within(limb, 2 * short, limb.abs(), modulus)
}

proof fn values_are_fold(fold: Fold, values: [Int], end: Int, width: Int) {
  require end <= values.size, every i in 0..end { values[i] == fold.column(i, fold.numbers.size) }
  claim number_in(values, end, width) == fold.value(end, fold.numbers.size, width)

  if end > 0 { values_are_fold(fold, values, end - 1, width) }
}

// The limbs that stay come to far less than R, and the folded ones to R/4 at most.
proof fn fold_is_small(low: Int, total: Int, modulus: Nat, layout: Layout) {
  spec place = two_to((layout.size - 1) * layout.width)
  spec radix = two_to(layout.size * layout.width)

  require has_spare_bits(layout, modulus), total <= max_total
  require low.abs() * ((1 << layout.width) - 1) <= rows.max_bound * place

  claim 8 * low.abs() <= radix and 2 * (total * modulus.value()) <= radix

  two_to_sum((layout.size - 1) * layout.width, layout.width)
  prove 8 * low.abs() <= place * (1 << layout.width)
  two_to_sum(modulus.bit_length(), 53)
  two_to_grows(modulus.bit_length() + 53, layout.size * layout.width)
}

proof fn fold_gives_remainder(
  folder: Folding,
  columns: [F64],
  sizes: Sizes,
  values: [Int],
  limbs: [F64],
) {
  spec layout = folder.layout
  spec n = layout.size
  spec fold = folder.fold_of(columns)

  require folder.can_take_columns(columns, sizes),
    are_low_limbs(limbs, number_in(values, n, layout.width), layout)
  require n <= values.size, every i in 0..n { values[i] == fold.column(i, n + 1) }

  claim layout.is_reduced(limbs, layout.columns_value(columns), folder.modulus.value())

  values_are_fold(fold, values, n, layout.width)
  folds_keep_remainder(fold, n + 1, folder.modulus.value(), layout)
  total_is_within(fold, sizes, n + 1)
  meaning.number_is_within(fold.columns, n - 1, layout.width, rows.max_bound)
  fold_is_small(
    number_in(fold.columns, n - 1, layout.width),
    fold.total(n + 1),
    folder.modulus,
    layout,
  )
  small_number_is_whole(limbs, fold.value(n, n + 1, layout.width), layout)
}

// Says whether a lane's parts are column i of the fold, and are small.
spec fn Folding.has_landed(self, total: Lane, columns: [F64], i: Int) -> Bool {
  is_small_sum(total, @fold_of(columns).column(i, @layout.size + 1), @layout.width)
}

spec fn is_small_sum(total: Lane, value: Int, width: rows.Width) -> Bool {
  total.is_sum(value, 3 << 51, width) and bases_in(total.high, width).abs() <= 1 << 51
}

// These are what `fold_into` works out for limb i, from the totals up to that one.
spec fn high_at(totals: [Lane], i: Int) -> F64 {
  if totals.get(i) is some(total) { total.high } else { 0.0 }
}

spec fn spilled_at(totals: [Lane], i: Int, base: Base) -> F64 {
  high_at(totals, i - 1)
    .mul_add(base.inverse, if totals.get(i) is some(total) { total.low } else { 0.0 })
}

spec fn taken_at(totals: [Lane], i: Int, base: Base) -> F64 {
  if i < 0 { 0.0 } else { base.high_of(spilled_at(totals, i, base)) }
}

spec fn carried_at(totals: [Lane], i: Int, base: Base) -> F64 {
  base.carried_limb(taken_at(totals, i - 1, base), spilled_at(totals, i, base))
}

spec fn Passed.follows(self, totals: [Lane], base: Base) -> Bool {
  identical(@folded[lanes - 1], high_at(totals, totals.size - 1))
    and identical(@carried[lanes - 1], taken_at(totals, totals.size - 1, base))
}

spec fn Passed.spilled(self, total: Parts, lane: Int, base: Base) -> F64 {
  require 0 <= lane < lanes

  (if lane == 0 { @folded[lanes - 1] } else { total.high[lane - 1] }).mul_add(
    base.inverse,
    total.low[lane],
  )
}

spec fn Passed.is_next(self, before: Passed, total: Parts, row: Row, base: Base) -> Bool {
  identical(@folded, total.high)
    and identical(@carried[lanes - 1], base.high_of(before.spilled(total, lanes - 1, base)))
    and every lane in 0..lanes {
      taken = if lane == 0 {
        before.carried[lanes - 1]
      } else {
        base.high_of(before.spilled(total, lane - 1, base))
      }

      identical(row[lane], base.carried_limb(taken, before.spilled(total, lane, base)))
    }
}

spec fn with_row(totals: [Lane], row: Parts) -> [Lane] {
  opaque

  claim result.size == totals.size + lanes
  claim every i in 0..result.size {
    identical(result[i], if i < totals.size { totals[i] } else { row.lane(i - totals.size) })
  }

  totals + range_list(0, lanes).map(lane => row.lane(lane.floor_mod(lanes)))
}

proof fn row_follows(
  totals: [Lane],
  before: Passed,
  total: Parts,
  after: Passed,
  row: Row,
  base: Base,
) {
  spec more = with_row(totals, total)

  require before.follows(totals, base), after.is_next(before, total, row, base)

  claim after.follows(more, base)
  claim every i in 0..more.size {
    identical(
      carried_at(more, i, base),
      if i < totals.size { carried_at(totals, i, base) } else { row[i - totals.size] },
    )
  }
}

proof fn totals_spill(totals: [Lane], values: [Int], words: [F64], count: Int, base: Base) {
  spec width = base.width
  spec passed = bases_in(high_at(totals, count - 1), width)

  require floats_round_right(), 0 <= count <= min(totals.size, min(values.size, words.size))
  require every i in 0..count {
    is_small_sum(totals[i], values[i], width) and identical(words[i], spilled_at(totals, i, base))
  }

  claim every i in 0..count { is_whole_within(words[i], rows.max_bound) }
  claim number_in(wholes(words), count, width) + passed * two_to(count * width)
    == number_in(values, count, width)

  last = count - 1
  floats.offset_is_exact(base.offset, width)
  if count > 0 {
    below = high_at(totals, last - 1)
    totals_spill(totals, values, words, last, base)
    floats.spill_is_exact(below, totals[last].low, width)
    two_to_sum(last * width, width)
    big.multiply_both_sides(
      two_to(last * width),
      whole(words[last]) + passed * two_to(width),
      values[last] + bases_in(below, width),
    )
  }
}

proof fn totals_give_remainder(folder: Folding, columns: [F64], totals: [Lane], limbs: [F64]) {
  spec layout = folder.layout
  spec n = layout.size
  spec base = layout.base

  require folder.can_take_columns(columns, layout.carried_sizes()),
    limbs.size == layout.word_count,
    totals.size >= n
  require every i in 0..n { folder.has_landed(totals[i], columns, i) }
  require every i in 0..limbs.size {
    identical(limbs[i], if i < n { carried_at(totals, i, base) } else { 0.0 })
  }

  claim layout.is_reduced(limbs, layout.columns_value(columns), folder.modulus.value())

  values = range_list(0, n).map(i => folder.fold_of(columns).column(i, n + 1))
  words = range_list(0, n).map(i => spilled_at(totals, i, base))
  totals_spill(totals, values, words, n, base)
  rows.carry_is_exact(base, words, limbs[..n], n)
  same_limbs(wholes(limbs[..n]), wholes(limbs), n, layout.width)
  lost = bases_in(high_at(totals, n - 1), layout.width) + base.passed(words, n)
  multiples_vanish(layout.number_in(limbs), lost, two_to(n * layout.width))
  fold_gives_remainder(folder, columns, layout.carried_sizes(), values, limbs)
}
