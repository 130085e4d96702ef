// Why a Barrett quotient is close enough.

part of barrett

// An estimate of a number times the reciprocal is cut at `square`, which is R^2, to give a
// quotient. That's out by no more than the squares that the estimate has lost, and those in the
// number.
pub proof fn quotient_is_close(
  number: Int,
  quotient: Int,
  reciprocal: Int,
  multiple: Int,
  square: Int,
  lost: Int,
  height: Int,
) {
  require square > 0, is_reciprocal(reciprocal, multiple, square)
  require (number * reciprocal - quotient * square).abs() <= lost * square
  require number.abs() <= height * square
  claim (number - quotient * multiple).abs() <= (lost + height) * multiple

  (error, rest) = (number * reciprocal - quotient * square, square - reciprocal * multiple)
  product_is_within(error, multiple, lost * square, multiple)
  product_is_within(number, rest, height * square, multiple)

  // What's left has two sources: the estimate's error, and the reciprocal's.
  prove (number - quotient * multiple) * square == error * multiple + number * rest
}

// Columns come to no more squares than the bases in their highest, and two.
pub proof fn columns_are_low(columns: [Int], width: rows.Width, bound: Int, extra: Int) {
  spec square = two_to(columns.size * width)

  require columns.size > 0, are_bounded(columns, bound, extra), bound <= rows.max_bound

  claim number_in(columns, columns.size, width).abs() <= (((bound + extra) >> width) + 2) * square

  last = columns.size - 1
  base = 1 << width
  meaning.number_is_within(columns, last, width, rows.max_bound)
  two_to_sum(last * width, width)
  prove columns[last].abs() <= (((bound + extra) >> width) + 1) * base
}

proof fn left_out_is_small(left_out: Int, total: Int, place: Int, width: rows.Width) {
  spec base = 1 << width

  require 0 <= total <= 1 << 52,
    place > 0,
    left_out.abs() * (base - 1) <= (1 << (width - 1)) * total * place

  claim left_out.abs() <= ((total >> (width + 1)) + 2) * base * place

  limit = ((total >> (width + 1)) + 2) * base
  prove (1 << (width - 1)) * total <= limit * (base - 1) by { cases width }
  mul_monotonic((1 << (width - 1)) * total, limit * (base - 1), place)
}

// An estimate leaves out the columns below 2n - 1, and that column's `low` part. If there's room,
// what its quotient leaves is within R/4 of zero.
pub proof fn estimate_leaves_little(
  layout: Layout,
  sizes: Sizes,
  columns: [Int],
  reciprocal: [Int],
  multiple: Int,
  quotient: Int,
  low: Int,
) {
  spec n = layout.size
  spec width = layout.width
  spec number = number_in(columns, 2 * n, width)
  spec radix = two_to(n * width)
  spec place = two_to((2 * n - 1) * width)
  spec left_out = columns_below(reciprocal, columns, 2 * n - 1, width)

  require is_close(layout, sizes),
    columns.size == 2 * n,
    are_bounded(columns, sizes.bound, sizes.extra)
  require reciprocal.size == n + 1, are_bounded(reciprocal, 1 << (width - 1), 0)
  require is_reciprocal(number_in(reciprocal, n + 1, width), multiple, radix * radix),
    multiple * two_to(slack_for(layout)) < radix
  require number * number_in(reciprocal, n + 1, width)
    == quotient * (radix * radix) + low * place + left_out
  require low.abs() <= (n + 1) * (1 << (width - 1))

  claim 4 * (number - quotient * multiple).abs() <= radix

  (total, half) = (sizes.total(n + 1), 1 << (width - 1))
  prove every k in 0..2 * n - 1 { mass(reciprocal, columns, k, n + 1) <= half * total } by {
    mass_is_within(reciprocal, columns, k, n + 1, half, sizes.bound, sizes.extra)
  }

  low_columns_are_within(reciprocal, columns, 2 * n - 1, width, half * total)
  left_out_is_small(left_out, total, place, width)
  two_to_sum((2 * n - 1) * width, width)
  two_to_sum(n * width, n * width)
  prove low.abs() <= (n / 2 + 1) * (1 << width) by { cases width }
  product_is_within(low, place, (n / 2 + 1) * (1 << width), place)
  columns_are_low(columns, width, sizes.bound, sizes.extra)
  (lost, height) =
    (n / 2 + 1 + (total >> (width + 1)) + 2, ((sizes.bound + sizes.extra) >> width) + 2)
  big.multiply_both_sides(lost, radix * radix, place * (1 << width))
  quotient_is_close(
    number,
    quotient,
    number_in(reciprocal, n + 1, width),
    multiple,
    radix * radix,
    lost,
    height,
  )
  two_to_sum(0, slack_for(layout))
  mul_monotonic(4 * (lost + height), two_to(slack_for(layout)), multiple)
}

proof fn layout_has_room(layout: Layout, bound: Int) {
  spec terms = layout.size + 1
  spec max_quotient = max_total / layout.size - 2 * (rows.max_bound >> layout.width)

  require layout.method is :schoolbook(_)

  claim can_take_sizes(layout, layout.carried_sizes(), true)
  claim if 0 <= bound <= min(max_total / terms, 2 * (max_quotient / terms - layout.carried)) {
    can_take_sizes(layout, Sizes { bound, extra: 0 }, false)
  }

  prove 7 <= layout.size <= 95
}

// Says whether these very columns have sizes that can be taken, where the reduction is proved.
spec fn Barrett.can_take_columns(self, columns: [F64], sizes: Sizes, is_carried: Bool) -> Bool {
  floats_round_right()
    and @layout.size <= max_unrolled
    and @layout.have_sizes(columns, sizes)
    and can_take_sizes(@layout, sizes, is_carried)
}

// Whatever the quotient has above its n limbs.
spec data Above { value: Int }

// Says whether the words are a zero, and then the low limbs of a quotient that leaves little.
spec fn Barrett.is_quotient(self, words: [F64], number: Int) -> Bool {
  words.size > @layout.size
    and meaning.holds(words[0], 0)
    and any above: Above { @leaves_little(words, above, number) }
}

spec fn Barrett.remains(self, words: [F64], above: Above, number: Int) -> Int {
  (n, width) = (@layout.size, @layout.width)
  low = number_in(wholes(words)[min(1, words.size)..], n, width)
  number - (low + above.value * two_to(n * width)) * @divisor.multiple(@layout)
}

spec fn Barrett.leaves_little(self, words: [F64], above: Above, number: Int) -> Bool {
  opaque

  4 * @remains(words, above, number).abs() <= two_to(@layout.size * @layout.width)
}

// What the columns times the reciprocal come to, from column 2n - 1 up.
spec fn Barrett.is_estimate(self, estimate: Int, columns: [F64]) -> Bool {
  (n, width) = (@layout.size, @layout.width)
  (reciprocal, limbs) = (first_wholes(@divisor.reciprocal, n + 1), first_wholes(columns, 2 * n))
  number_in(limbs, 2 * n, width) * number_in(reciprocal, n + 1, width)
    == estimate * two_to((2 * n - 1) * width) + columns_below(reciprocal, limbs, 2 * n - 1, width)
}

proof fn estimate_is_exact(
  reducer: Barrett,
  spill: Spill,
  words: [F64],
  sizes: Sizes,
  is_carried: Bool,
) {
  spec layout = reducer.layout
  spec n = layout.size
  spec reciprocal = first_wholes(reducer.divisor.reciprocal, n + 1)
  spec limbs = first_wholes(words, 2 * n)
  spec half = 1 << (layout.width - 1)

  require reducer.can_take_columns(words, sizes, is_carried),
    spill.is_exact(layout.width),
    spill.tallies.size > n
  require every k in 0..n + 1 {
    has_column(spill.tallies[k], reciprocal, limbs, 2 * n - 1 + k)
      and spill.tallies[k].start == 0
      and not spill.tallies[k].is_spoiled
  }

  claim quotient_bound(layout, sizes, false) <= rows.max_bound
    and is_whole_within(spill.words[0], (n + 1) * half)
  claim every k in 0..n + 1 {
    is_whole_within(spill.words[k], quotient_bound(layout, sizes, false))
  }

  claim reducer.is_estimate(
    number_in(wholes(spill.words), n + 1, layout.width)
      + spill.passed[n + 1] * two_to((n + 1) * layout.width),
    words,
  )

  load = Load { start: 0, terms: n + 1, total: sizes.total(n + 1) }
  prove are_bounded(reciprocal, half, 0) and are_bounded(limbs, sizes.bound, sizes.extra)
  prove every k in 0..n + 1 { load.covers(spill.tallies[k], layout) } by {
    mass_is_within(reciprocal, limbs, 2 * n - 1 + k, n + 1, half, sizes.bound, sizes.extra)
  }

  load_spills(load, spill, n + 1, layout)
  tallies_add_up(spill.tallies, [], reciprocal, limbs, 2 * n - 1, n + 1, layout.width)
  columns_are_product(reciprocal, limbs, 3 * n, layout.width)
}

proof fn estimate_gives_quotient(
  reducer: Barrett,
  words: [F64],
  sizes: Sizes,
  is_carried: Bool,
  estimate: [F64],
  above: Int,
  quotient: [F64],
) {
  spec layout = reducer.layout
  spec n = layout.size
  spec width = layout.width

  require reducer.can_take_columns(words, sizes, is_carried), n < min(estimate.size, quotient.size)
  require reducer.is_estimate(
    number_in(wholes(estimate), n + 1, width) + above * two_to((n + 1) * width),
    words,
  )
  require is_whole_within(estimate[0], max((n + 1) * (1 << (width - 1)), layout.carried))
  require every k in 0..n + 1 {
    identical(quotient[k], if k == 0 { 0.0 } else { estimate[k] })
  }

  claim reducer.is_quotient(quotient, layout.columns_value(words))

  (reciprocal, limbs) =
    (first_wholes(reducer.divisor.reciprocal, n + 1), first_wholes(words, 2 * n))
  (radix, place, low) = (two_to(n * width), two_to((2 * n - 1) * width), meaning.whole(estimate[0]))
  all = number_in(wholes(quotient)[1..], n, width) + above * radix
  prove (number_in(wholes(estimate), n + 1, width) + above * two_to((n + 1) * width)) * place
      == all * (radix * radix) + low * place by {
    meaning.limbs_split(wholes(estimate), 1, n + 1, width)
    meaning.same_limbs(wholes(estimate)[1..], wholes(quotient)[1..], n, width)
    unfold number_in(wholes(estimate), 1, width) 2
    two_to_sum(n * width, width)
    two_to_sum(n * width, n * width)
    two_to_sum((2 * n - 1) * width, width)
    big.multiply_both_sides(above, two_to((n + 1) * width), radix * two_to(width))
    big.multiply_both_sides(
      place,
      number_in(wholes(estimate), n + 1, width) + above * two_to((n + 1) * width),
      low + all * two_to(width),
    )
    big.multiply_both_sides(all, radix * radix, place * two_to(width))
  }

  meaning.same_limbs(limbs, wholes(words), 2 * n, width)
  meaning.same_limbs(reciprocal, wholes(reducer.divisor.reciprocal), n + 1, width)
  prove low.abs() <= (n + 1) * (1 << (width - 1)) by { cases width }
  estimate_leaves_little(
    layout,
    sizes,
    limbs,
    reciprocal,
    reducer.divisor.multiple(layout),
    all,
    low,
  )
  prove reducer.leaves_little(quotient, Above { value: above }, layout.columns_value(words)) by {
    unfold reducer.leaves_little(quotient, Above { value: above }, layout.columns_value(words))
  }
}

// Says whether the tallies are the low columns, less those of the quotient times the multiple.
spec fn Barrett.has_rest(self, tallies: [Tally], words: [F64], quotient: [F64]) -> Bool {
  n = @layout.size
  n <= min(tallies.size, words.size) and every k in 0..n {
    has_column(
      tallies[k],
      first_wholes(@divisor.negated_multiple, n),
      first_wholes(quotient, n + 1),
      1 + k,
    )
      and tallies[k].start == meaning.whole(words[k])
      and not tallies[k].is_spoiled
  }
}

proof fn rest_fits(
  reducer: Barrett,
  tallies: [Tally],
  words: [F64],
  quotient: [F64],
  sizes: Sizes,
  is_carried: Bool,
) {
  spec layout = reducer.layout
  spec n = layout.size
  spec bound = quotient_bound(layout, sizes, is_carried)
  spec load = Load { start: sizes.bound, terms: n, total: n * bound }

  require reducer.can_take_columns(words, sizes, is_carried),
    reducer.has_rest(tallies, words, quotient)
  require quotient.size > n, every k in 0..n + 1 { is_whole_within(quotient[k], bound) }

  claim load.fits(tallies, n, layout)

  (digits, limbs, half) = (
    first_wholes(reducer.divisor.negated_multiple, n),
    first_wholes(quotient, n + 1),
    1 << (layout.width - 1),
  )
  prove is_whole_within(quotient[0], bound)
  prove are_bounded(digits, half, 0) and are_bounded(limbs, bound, 0)
  prove every k in 0..n { load.covers(tallies[k], layout) } by {
    mass_is_within(digits, limbs, 1 + k, n, half, bound, 0)
  }
}

proof fn rest_is_remainder(
  reducer: Barrett,
  tallies: [Tally],
  words: [F64],
  quotient: [F64],
  limbs: [F64],
) {
  spec layout = reducer.layout
  spec number = layout.columns_value(words)
  spec low = number_in(values_of(tallies), layout.size, layout.width)

  require layout.size <= max_unrolled, words.size >= 2 * layout.size
  require reducer.has_rest(tallies, words, quotient),
    reducer.is_quotient(quotient, number),
    are_low_limbs(limbs, low, layout)

  claim layout.is_reduced(limbs, number, reducer.modulus.value())

  (n, width, multiple) = (layout.size, layout.width, reducer.divisor.multiple(layout))
  (digits, shifted) =
    (first_wholes(reducer.divisor.negated_multiple, n), first_wholes(quotient, n + 1))
  (radix, base, times) =
    (two_to(n * width), two_to(width), number_in(wholes(quotient)[1..], n, width))
  higher = columns_from(digits, shifted, n + 1, width)
  prove number_in(shifted, n + 1, width) == times * base by {
    meaning.same_limbs(shifted, wholes(quotient), n + 1, width)
    meaning.limbs_split(wholes(quotient), 1, n + 1, width)
    unfold number_in(wholes(quotient), 1, width) 2
  }

  prove columns_below(digits, shifted, 1, width) == 0 by {
    later_limbs_add_nothing(digits, shifted, 0, n)
    unfold columns_below(digits, shifted, 1, width) 2
  }

  prove low - number_in(wholes(words), n, width) == -multiple * times - higher * radix by {
    tallies_add_up(tallies, wholes(words), digits, shifted, 1, n, width)
    columns_split(digits, shifted, n + 1, width)
    meaning.same_limbs(digits, wholes(reducer.divisor.negated_multiple), n, width)
    two_to_sum(n * width, width)
    big.multiply_both_sides(higher, two_to((n + 1) * width), radix * base)
    big.multiply_both_sides(multiple, number_in(shifted, n + 1, width), times * base)
    meaning.small_multiple_is_zero(
      low - number_in(wholes(words), n, width) + multiple * times + higher * radix,
      base,
    )
  }

  meaning.limbs_split(wholes(words), n, 2 * n, width)
  prove every above: Above {
    if reducer.leaves_little(quotient, above, number) {
      layout.is_reduced(limbs, number, reducer.modulus.value())
    }
  } by {
    unfold reducer.leaves_little(quotient, above, number)
    multiples_vanish(
      low,
      higher + number_in(wholes(words)[n..], n, width) - above.value * multiple,
      radix,
    )
    small_number_is_whole(limbs, reducer.remains(quotient, above, number), layout)
    meaning.remainder_will_do(
      number,
      -(times + above.value * radix),
      multiple,
      reducer.modulus.value(),
    )
  }
}
