// Reduction by folding, which replaces a number's high limbs with shifted multiples of themselves.
//
// Below, n is the number of limbs and R is B^n. A *fold* takes the limbs from n - 1 up, and adds
// each one times the digits of the short number that its place leaves as a remainder. Multiplying
// by a digit does the shifts and adds for all of its signed bits at once, and rows of zero digits
// are skipped. The limbs add up to less than 2^52, and the short numbers are at most half the
// modulus, so what's left is within R/4 of zero.
//
// A long product is folded from the top, `stride` limbs at a time, by moving the same fold down.

part lemmas/folding

import big { Nat }
import ../limbs/convert { limbs_of }
import ../limbs/floats { bases_in, floats_round_right, is_whole_within }
import ../limbs/layout { Bound, Layout, Sizes, max_fold_stride, max_highest_column, max_total }
import ../limbs/meaning {
  carried_number_is_small, modulo, modulo_of_natural, multiples_vanish, number_in,
  remainder_will_do, same_limbs, two_to, two_to_grows, two_to_sum, whole, wholes,
}
import ../limbs/rows {
  Base, Lane, Parts, Row, Rows, carried, carry_into_last, lanes, masked, put_row, row_at, splat,
  words_in, zero_row,
}
import ../products/schoolbook { Sums }
import ../products/tally { Tally, max_slots, values_of }
import ./rest { Load, are_low_limbs, load_fits, low_limbs, small_number_is_whole }

// A layout has this many bits more than the modulus.
pub const spare_bits = 53

// Neighboring limbs are folded this many at a time.
const group_size = 4

pub fn layout_for(modulus: Nat) -> Layout {
  claim has_spare_bits(result, modulus)

  Layout.holding(modulus.bit_length() + spare_bits)
}

// Limbs that add up to 2^52, times half the modulus, have to be within R/4.
pub spec fn has_spare_bits(layout: Layout, modulus: Nat) -> Bool {
  52 + (big.bit_size(modulus.value()) - 1) <= layout.size * layout.width - 2
}

// The groups from `start` up to `end` land on the row of columns that begins at `at`.
data Strip { at: Size, start: Size, end: Size }

data Groups {
  strips: List<Strip> = [],
  busy_strips: List<Strip> = [],         // Those that anything lands on or spills into.
  sources: List<Size> = [],              // Each group's first limb.
  digits: List<[Row; group_size]> = [],  // What each group's limbs are multiplied by.
}

// Digit i of short number k.
spec fn digit(numbers: [List<F64>], k: Int, i: Int) -> F64 {
  if numbers.get(k) is some(number) { number.get(i) else 0.0 } else { 0.0 }
}

spec fn is_group(group: [Row; group_size], numbers: [List<F64>], index: Int, at: Int) -> Bool {
  every k in 0..group_size {
    every lane in 0..lanes {
      identical(group[k][lane], digit(numbers, index + k, at + lane))
    }
  }
}

// Says whether some of the short numbers have only zeros in a row.
spec fn is_gap(numbers: [List<F64>], start: Int, end: Int, at: Int) -> Bool {
  every k in start..end { is_zero_row(numbers, k, at) }
}

spec fn is_zero_row(numbers: [List<F64>], k: Int, at: Int) -> Bool {
  every i in at..at + lanes { whole(digit(numbers, k, i)) == 0 }
}

// How many short numbers the groups from `start` up to `end` have dealt with.
spec fn Groups.reach(self, start: Int, end: Int, size: Int) -> Int {
  if end <= start { 0 } else { (@sources.get(end - 1) else 0) - (size - 1) + group_size }
}

// Says whether a strip's groups have its row of the first `count` short numbers, apart from zeros.
spec fn Groups.has_groups(self, strip: Strip, numbers: [List<F64>], size: Int, count: Int) -> Bool {
  strip.start <= strip.end <= min(@sources.size, @digits.size)
    and is_gap(numbers, @reach(strip.start, strip.end, size), count, strip.at)
    and every group in strip.start..strip.end {
      (reach, index) = (@reach(strip.start, group, size), @sources[group] - (size - 1))
      0 <= reach <= index < numbers.size
        and is_gap(numbers, reach, index, strip.at)
        and is_group(@digits[group], numbers, index, strip.at)
        and (size > 2 * lanes or index == (group - strip.start) * group_size)
    }
}

// Says whether there's a strip for each row below `end`.
spec fn Groups.has_strips(self, numbers: [List<F64>], size: Int, end: Int) -> Bool {
  per_strip = (numbers.size + group_size - 1) / group_size
  @strips.size * lanes == end
    and @sources.size == @digits.size
    and (size > 2 * lanes or @sources.size == @strips.size * per_strip)
    and every row, strip in @strips {
      strip.at == row * lanes
        and @has_groups(strip, numbers, size, numbers.size)
        and (size > 2 * lanes
          or (strip.start == row * per_strip and strip.end == strip.start + per_strip))
    }
}

pub type Folding {
  pub readonly modulus: ProofOnly<Nat>,
  pub readonly layout: Layout,
  stride: Size,
  highest_start: Size,  // How far up the first fold is moved.
  short_numbers: ProofOnly<List<List<F64>>>,
  groups: Groups,
  max_uncarried: Bound,  // Up to this bound, a whole product's columns need no carry pass.
}
  claim @short_numbers.size == @stride + 1
    and are_short_numbers(@short_numbers, @modulus.value(), @layout)
  claim has_spare_bits(@layout, @modulus)
  claim @groups.has_strips(@short_numbers, @layout.size, @layout.word_count)
  claim can_fold(@layout, @stride)
  claim if @layout.method is :schoolbook(_) {
    @highest_start == 0
      and @stride == @layout.size
      and @layout.has_room(@max_uncarried, @stride + 1, (@stride + 1) * @max_uncarried)
  }

// Says whether carried columns can be folded `stride` limbs at a time. Each earlier fold of a long
// product may add to a limb that's yet to be folded, but no more than twice its stride.
spec fn can_fold(layout: Layout, stride: Int) -> Bool {
  carried = layout.carried_sizes()
  is_long = layout.method is :fourier(_)
  sizes = Sizes { ..carried, bound: carried.bound + if is_long { 2 * layout.size } else { 0 } }
  total = sizes.total(stride + 1)
  gain = (layout.spilled_bound(sizes.bound, stride + 1, total) >> layout.width) + 1
  stride > 0
    and layout.has_room(sizes.bound, stride + 1, total)
    and (not is_long or gain <= 2 * stride)
}

// Works for any modulus, but is quickest for one whose short numbers have few digits.
pub fn Folding.new(modulus: Nat, layout: Layout) -> Folding {
  require not modulus.is_zero(), layout.method is not :scalar
  proved require has_spare_bits(layout, modulus)
  claim result.modulus == modulus and identical(result.layout, layout)

  stride = stride_for(layout)
  short_numbers = short_numbers_for(modulus, layout, stride + 1)
  var groups = Groups {}
  for row in 0..layout.word_count / lanes {
    groups.add_strip(short_numbers, layout.size, row * lanes)
  }

  Folding {
    modulus: proof_only(modulus),
    layout,
    stride,
    highest_start: (layout.size - 1).round_down(stride),
    short_numbers: proof_only(short_numbers),
    groups,
    max_uncarried: max_total / (layout.size + 1),
  }
}

// A long product's limbs may gain a little from each earlier fold, and still have to fit max_total.
fn stride_for(layout: Layout) -> Size {
  require layout.method is not :scalar
  claim can_fold(layout, result)
  claim if layout.method is :schoolbook(_) { result == layout.size }

  if layout.method is :schoolbook(_) { return layout.size }
  most_limbs = (max_total - max_highest_column) / (layout.carried + 2 * layout.size)
  min(most_limbs - 1, max_fold_stride).round_down(lanes)
}

// Says whether a number can stand in for the place of limb `index`.
pub spec fn is_short_number(number: Int, index: Int, modulus: Int, width: Int) -> Bool {
  2 * number.abs() <= modulus and modulo(number, modulus) == modulo(two_to(index * width), modulus)
}

// The same for the limbs of the one for limb n - 1 + k, which have `highest` above them.
spec fn are_short_limbs(limbs: [F64], k: Int, highest: Int, modulus: Int, layout: Layout) -> Bool {
  (last, width) = (layout.size - 1, layout.width)
  limbs.size > last
    and whole(limbs[last]) == highest
    and is_short_number(number_in(wholes(limbs), last, width), last + k, modulus, width)
    and every i in 0..limbs.size { is_whole_within(limbs[i], 1 << (width - 1)) }
}

pub spec fn are_short_numbers(numbers: [List<F64>], modulus: Int, layout: Layout) -> Bool {
  every k in 0..numbers.size {
    are_short_limbs(numbers[k], k, if k == 0 { -1 } else { 0 }, modulus, layout)
  }
}

// Returns the limbs of the numbers nearest to zero that leave the same remainders as `count` places
// from B^(n - 1) up. Limb n - 1 is among those that stay, so its number also takes it away.
pub fn short_numbers_for(modulus: Nat, layout: Layout, count: Size) -> List<List<F64>> {
  require not modulus.is_zero()
  proved require has_spare_bits(layout, modulus)
  claim result.size == count and are_short_numbers(result, modulus.value(), layout)

  (width, size) = (layout.width, layout.size)
  var numbers = List<List<F64>>(), place = Nat.from_u64(1).shl((size - 1) * width)
  signed_modulus = modulus.to_integer()
  for index in 0..count {
    invariant modulo(place.value(), modulus.value())
      == modulo(two_to((size - 1 + index) * width), modulus.value())
    invariant numbers.size == index
    invariant every k in 0..index { are_short_limbs(numbers[k], k, 0, modulus.value(), layout) }

    below = (place.div_rem(modulus) else panic("the modulus isn't 0")).remainder
    above = below.to_integer().sub(signed_modulus)
    nearest = if below.compare(above.magnitude) <= 0 { below.to_integer() } else { above }
    numbers.push(limbs_of(nearest, width, size))
    proof {
      modulo_of_natural(place.value(), modulus.value())
      multiples_vanish(below.value(), -1, modulus.value())
      highest_limb_is_zero(wholes(numbers[index]), modulus, layout)
      remainder_will_do(0, two_to(width), two_to((size - 1 + index) * width), modulus.value())
      two_to_sum((size - 1 + index) * width, width)
    }

    place = below.shl(width)
  }

  spec before = numbers
  numbers[0][size - 1] = -1.0
  proof same_limbs(wholes(before[0]), wholes(numbers[0]), size - 1, width)
  numbers
}

fn Groups.add_strip(edit self, numbers: [List<F64>], size: Size, at: Size) {
  proved require @has_strips(numbers, size, at)
  claim @has_strips(numbers, size, at + lanes)

  // A short product is folded in registers, by every group.
  is_short = size <= 2 * lanes
  start = @sources.size
  var next = 0
  for index, number in numbers {
    invariant @extends(old self) and next == @reach(start, @sources.size, size)
    invariant @has_groups(Strip { at, start, end: @sources.size }, numbers, size, index)
    invariant if is_short {
      next == (@sources.size - start) * group_size and index <= next < index + group_size
    }

    if index < next or not is_short and row_at(number, at) == zero_row { continue }
    @sources.push(size - 1 + index)
    @digits.push(group_at(numbers, index, at))
    next = index + group_size
  }

  strip = Strip { at, start, end: @sources.size }

  @strips.push(strip)
  is_spilled_into = at > 0 and numbers.any(number => number[at - 1] != 0.0)
  if strip.end > start or is_spilled_into { @busy_strips.push(strip) }
}

fn group_at(numbers: [List<F64>], index: Size, at: Size) -> [Row; group_size] {
  claim is_group(result, numbers, index, at)

  var group = [zero_row; group_size]
  for k in 0..min(group_size, numbers.size - index) { group[k] = row_at(numbers[index + k], at) }

  group
}

// Sets `limbs` to carried ones that leave the same remainder as the columns, which are used up.
pub simd fn Folding.reduce(self, edit limbs: [F64], edit columns: [F64]) {
  spec is_one_fold = @layout.method is :schoolbook(_)
  require @layout.can_reduce(columns)
  claim if is_one_fold
      and @layout.are_reducible(old columns, rows.max_bound)
      and limbs.size == @layout.word_count {
    @layout.is_reduced(limbs, @layout.columns_value(old columns), @modulus.value())
  }

  claim if is_one_fold {
    every i in rows.in_rows(2 * @layout.size)..columns.size {
      identical(columns[i], (old columns)[i])
    }
  }

  carry_into_last(edit columns, 2 * @layout.size, @layout.base)
  spec carried_columns = columns
  var start = @highest_start
  while start > 0 {
    invariant if is_one_fold { start == 0 and identical(columns, carried_columns) }

    @fold_in_place(edit columns[start..])
    start -= @stride
  }

  @fold_into(edit limbs, columns)
}

inline fn Folding.fold_into(self, edit limbs: [F64], columns: [F64]) {
  spec is_covered =
    @can_take_columns(columns, @layout.carried_sizes()) and old limbs.size == @layout.word_count
  claim if is_covered {
    @layout.is_reduced(limbs, @layout.columns_value(columns), @modulus.value())
  }

  (size, base) = (@layout.size, @layout.base)
  var below = Passed { folded: zero_row, carried: zero_row }
  spec var totals: [Lane] = []
  for index, strip in @groups.strips {
    invariant totals.size == index * lanes and below.follows(totals, base)
    invariant every i in 0..totals.size {
      identical(limbs.get(i) else 0.0, if i < size { carried_at(totals, i, base) } else { 0.0 })
    }

    invariant if is_covered {
      every i in 0..min(totals.size, size) { @has_landed(totals[i], columns, i) }
    }

    total = @landed(columns, strip)
    spec more = with_row(totals, total)
    spec before = below
    row = below.carry(total, base)
    proof row_follows(totals, before, total, below, row, base)
    put_row(
      edit limbs,
      strip.at,
      if strip.at + lanes > size { masked(row, 0, size - strip.at) } else { row },
    )
    spec totals = more
  }

  proof if is_covered { totals_give_remainder(self, columns, totals, limbs) }
}

// The high parts of a row, before and after they've spilled into its own lanes.
data Passed { folded: Row, carried: Row }

// Returns the next row, carried.
inline fn Passed.carry(edit self, total: Parts, base: Base) -> Row {
  claim @is_next(old self, total, result, base)

  row = base.spill(@folded, total)
  @folded = total.high
  base.carried_row(edit @carried, row)
}

// Leaves nothing useful above limb n - 1.
inline fn Folding.fold_in_place(self, edit columns: [F64]) {
  var below = Passed { folded: zero_row, carried: zero_row }, at: Size = 0
  for strip in @groups.busy_strips {
    if strip.at != at {
      // The row that the last carry goes to isn't carried itself, until it's folded or landed on.
      gains = @layout.base.spill(below.carried, Parts { high: zero_row, low: row_at(columns, at) })
      put_row(edit columns, at, gains)
      below = Passed { folded: zero_row, carried: zero_row }
    }

    put_row(edit columns, strip.at, below.carry(@landed(columns, strip), @layout.base))
    at = strip.at + lanes
  }
}

// Returns a row of the columns with all that lands on it.
inline fn Folding.landed(self, columns: [F64], strip: Strip) -> Parts {
  spec is_covered = @can_take_columns(columns, @layout.carried_sizes())
    and @groups.has_groups(strip, @short_numbers, @layout.size, @short_numbers.size)
  spec fold = @fold_of(columns)
  claim if is_covered {
    every lane in 0..min(lanes, @layout.size - strip.at) {
      @has_landed(result.lane(lane), columns, strip.at + lane)
    }
  }

  var sums = Sums<1>.starting_at(@layout.base, [row_at(columns, strip.at)])
  proof if is_covered { nothing_is_folded(self, columns, sums.tallies, strip.at) }
  for group in strip.start..strip.end {
    spec reach = @groups.reach(strip.start, group, @layout.size)
    spec slots = (group - strip.start) * group_size

    invariant if is_covered {
      slots <= reach and fold.has_reached(sums.tallies, strip.at, reach, slots)
    }

    limbs = columns[@groups.sources[group]..][..group_size]
    own = @groups.digits[group]
    spec index = @groups.sources[group] - (@layout.size - 1)
    proof if is_covered {
      gap_is_skipped(fold, sums.tallies, strip.at, reach, index, slots)
    }

    for k in 0..group_size {
      invariant if is_covered {
        fold.has_reached(sums.tallies, strip.at, index + k, slots + k)
      }

      spec before = sums.tallies
      digits = own[k]
      sums.add(0, k, splat(limbs[k]), digits, proof_only(slots + k))
      proof if is_covered {
        limb_is_folded(fold, before, sums.tallies, strip.at, index + k, slots + k, limbs[k], digits)
      }
    }
  }

  proof if is_covered {
    (reach, slots) =
      (@groups.reach(strip.start, strip.end, @layout.size), (strip.end - strip.start) * group_size)
    all_are_folded(fold, sums.tallies, strip.at, reach, slots)
  }

  total = sums.total(0)
  prove every lane in 0..min(lanes, @layout.size - strip.at) {
    if is_covered { @has_landed(total.lane(lane), columns, strip.at + lane) }
  } by {
    fold_fits(self, columns, @layout.carried_sizes(), sums.tallies[lane], strip.at + lane)
    sums.total_is_exact(lane)
  }

  total
}

// Reduces a short product in registers. Its columns are within `bound`.
pub inline fn Folding.reduced<n>(self, take columns: Rows<2 * n>, bound: Bound) -> Rows<n> {
  spec is_covered = @layout.size == n and @layout.are_reducible(words_in(old columns), bound)
  spec number = @layout.columns_value(words_in(old columns))
  claim if is_covered {
    @layout.is_reduced(words_in(result), number, @modulus.value())
  }

  must_carry = bound > @max_uncarried
  if must_carry { columns = carried(columns, 2 * n - 1, @layout.base) }
  spec words = words_in(columns)
  spec sizes = if must_carry {
    @layout.carried_sizes()
  } else {
    Sizes { bound: @max_uncarried, extra: 0 }
  }

  prove if is_covered {
    @can_take_columns(words, sizes) and @layout.columns_value(words) == number
  }

  sums = @folded<n>(columns)
  prove every i in 0..n {
    if is_covered { @load(sizes).covers(sums.tallies[i], @layout) }
  } by {
    fold_fits(self, words, sizes, sums.tallies[i], i)
  }

  limbs = low_limbs<n>(sums, @layout, proof_only(@load(sizes)))
  proof if is_covered {
    fold_gives_remainder(self, words, sizes, values_of(sums.tallies), words_in(limbs))
  }

  limbs
}

inline fn Folding.folded<n>(self, columns: Rows<2 * n>) -> Sums<(n + lanes - 1) / lanes> {
  spec is_covered = @layout.size == n and @layout.are_columns(words_in(columns), rows.max_bound)
  spec fold = @fold_of(words_in(columns))
  claim identical(result.base, @layout.base)
  claim if is_covered {
    every i in 0..n { fold.is_in(result.tallies[i], i) }
  }

  count = (n + lanes - 1) / lanes
  groups = (n + group_size) / group_size
  all_digits = @groups.digits[..count * groups]
  var sums = Sums<(n + lanes - 1) / lanes>.starting_at(@layout.base, columns)
  prove every row in 0..count {
    if is_covered {
      fold.has_reached(row_of(sums.tallies, row), row * lanes, 0, 0)
    }
  } by {
    nothing_is_folded(self, words_in(columns), row_of(sums.tallies, row), row * lanes)
  }

  for k in 0..n + 1 {
    invariant every row in 0..count {
      if is_covered {
        fold.has_reached(row_of(sums.tallies, row), row * lanes, k, k)
      }
    }

    limb = columns[(n - 1 + k) / lanes][(n - 1 + k) % lanes]
    for row in 0..count {
      invariant every other in 0..count {
        done = if other < row { k + 1 } else { k }
        if is_covered {
          fold.has_reached(row_of(sums.tallies, other), other * lanes, done, done)
        }
      }

      spec before = sums.tallies
      digits = all_digits[row * groups + k / group_size][k % group_size]
      sums.add(row, k, splat(limb), digits, proof_only(k))
      prove every other in 0..count {
        other == row or row_of(sums.tallies, other) == row_of(before, other)
      }

      proof if is_covered {
        digits_are_in_order(self, row, k)
        limb_is_folded(
          fold,
          row_of(before, row),
          row_of(sums.tallies, row),
          row * lanes,
          k,
          k,
          limb,
          digits,
        )
      }
    }
  }

  prove every i in 0..n {
    if is_covered { fold.is_in(sums.tallies[i], i) }
  } by {
    all_are_folded(fold, row_of(sums.tallies, i / lanes), i / lanes * lanes, n + 1, n + 1)
    prove fold.is_in(row_of(sums.tallies, i / lanes)[i % lanes], i)
  }

  sums
}
