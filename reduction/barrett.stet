// Barrett reduction, which estimates a quotient by multiplying by a reciprocal. This is the version
// for the schoolbook method, which only works out the halves of its two products that it needs.
//
// Below, n is the number of limbs and R is B^n. It divides by the multiple of the modulus that's
// just under R / 2^s, where s is 55 - width. The estimate keeps one column below its point, so its
// quotient is out by no more than 2^(s - 2), as `is_close` says. What remains is then within R/4 of
// zero, and its low n limbs are all of it. The usual correcting subtractions aren't needed.

part lemmas/barrett

import big { Nat }
import ../limbs/convert { limbs_of }
import ../limbs/floats { floats_round_right, is_whole_within }
import ../limbs/layout { Bound, Layout, Sizes, max_total }
import ../limbs/meaning {
  modulo, multiples_vanish, number_in, product_is_within, two_to, two_to_sum, wholes,
}
import ../limbs/rows {
  Rows, carried, carry_into_last, lanes, masked, plus, put_row, put_rows, row_at, rows_of, words_in,
  zero_row,
}
import ../products/columns {
  are_bounded, columns_are_product, columns_below, columns_from, columns_split,
  later_limbs_add_nothing, low_columns_are_within, mass, mass_is_within,
}
import ../products/schoolbook {
  Sums, add_columns, are_limbs, first_wholes, has_column, tallies_add_up,
}
import ../products/tally { Spill, Tally, values_of }
import ../products/tiled { Factors, max_unrolled, padded }
import ./rest { Load, are_low_limbs, load_spills, low_limbs, small_number_is_whole }

// With one more limb, a layout has this many bits more than the modulus.
pub const spare_bits = 55

pub fn layout_for(modulus: Nat) -> Layout {
  Layout.holding(modulus.bit_length() + spare_bits, extra_limbs: 1)
}

// Returns s.
pub fn slack_for(layout: Layout) -> Size { spare_bits - layout.width }

// The reciprocal is B^2n over the multiple, and has n + 1 limbs.
pub data Divisor { negated_multiple: List<F64>, reciprocal: List<F64> }

pub spec fn Divisor.multiple(self, layout: Layout) -> Int {
  -number_in(wholes(@negated_multiple), layout.size, layout.width)
}

pub spec fn Divisor.is_for(self, modulus: Int, layout: Layout, slack: Int) -> Bool {
  (n, radix, half) = (layout.size, two_to(layout.size * layout.width), 1 << (layout.width - 1))
  multiple = @multiple(layout)
  modulo(multiple, modulus) == 0
    and multiple * two_to(slack) < radix <= multiple * two_to(slack + 1)
    and is_reciprocal(number_in(wholes(@reciprocal), n + 1, layout.width), multiple, radix * radix)
    and @negated_multiple.size >= n
    and @reciprocal.size > n
    and (every i in 0..n { is_whole_within(@negated_multiple[i], half) })
    and every i in 0..n + 1 { is_whole_within(@reciprocal[i], half) }
}

// Says whether `reciprocal` is `square` over `multiple`, rounded down.
pub spec fn is_reciprocal(reciprocal: Int, multiple: Int, square: Int) -> Bool {
  0 <= square - reciprocal * multiple < multiple
}

// Returns a multiple of the modulus that's just under 2^(bits - slack).
pub fn multiple_under(modulus: Nat, bits: Size, slack: Size) -> Nat {
  require not modulus.is_zero()
  claim modulo(result.value(), modulus.value()) == 0
  claim result.value() * two_to(slack) < two_to(bits) <= result.value() * two_to(slack + 1)

  shift = bits - slack - modulus.bit_length()
  multiple = modulus.shl(shift)
  proof {
    two_to_sum(shift, slack)
    two_to_sum(shift + slack, modulus.bit_length())
    mul_monotonic(two_to(modulus.bit_length()), 2 * modulus.value(), two_to(shift + slack))
  }

  multiple
}

// Divides by the multiple of the modulus that's just under R / 2^slack.
pub fn Divisor.new(modulus: Nat, layout: Layout, slack: Size) -> Divisor {
  spec bits = layout.size * layout.width
  require not modulus.is_zero()
  claim result.is_for(modulus.value(), layout, slack)

  (width, size) = (layout.width, layout.size)
  multiple = multiple_under(modulus, size * width, slack)
  proof two_to_sum(bits, bits)
  division =
    Nat.from_u64(1).shl(2 * size * width).div_rem(multiple) else panic("the multiple isn't 0")
  Divisor {
    negated_multiple: limbs_of(multiple.to_integer().neg(), width, size),
    reciprocal: limbs_of(division.quotient.to_integer(), width, size + 1),
  }
}

pub type Barrett {
  pub readonly modulus: ProofOnly<Nat>,
  pub readonly layout: Layout,
  divisor: Divisor,     // This is padded if it's multiplied by tiles.
  estimate: List<F64>,  // Scratch space for those.
  max_uncarried: Int,   // Up to this bound, neither the columns nor the quotient need a carry pass.
}
  claim @layout.method is :schoolbook(_) and can_take_sizes(@layout, @layout.carried_sizes(), true)
  claim @layout.size > max_unrolled
    or @divisor.is_for(@modulus.value(), @layout, slack_for(@layout))
  claim every bound in 0..@max_uncarried + 1 {
    can_take_sizes(@layout, Sizes { bound, extra: 0 }, false)
  }

// Says whether the quotient is close enough. It's out by the low part of the column below the
// estimate's point, by the columns that are left out, and by the reciprocal's rounding.
spec fn is_close(layout: Layout, sizes: Sizes) -> Bool {
  total = sizes.total(layout.size + 1)
  low_part = layout.size / 2 + 1
  left_out = (total >> (layout.width + 1)) + 2
  rounding = ((sizes.bound + sizes.extra) >> layout.width) + 2
  0 <= sizes.bound <= total <= max_total
    and 4 * (low_part + left_out + rounding) <= 1 << slack_for(layout)
}

spec fn quotient_bound(layout: Layout, sizes: Sizes, is_carried: Bool) -> Int {
  terms = layout.size + 1
  if is_carried { layout.carried } else { layout.spilled_bound(0, terms, sizes.total(terms)) }
}

// Says whether any columns of these sizes would make both products exact, and the quotient close.
spec fn can_take_sizes(layout: Layout, sizes: Sizes, is_carried: Bool) -> Bool {
  (n, total) = (layout.size, sizes.total(layout.size + 1))
  quotient = quotient_bound(layout, sizes, is_carried)
  layout.has_room(0, n + 1, total)
    and layout.has_room(sizes.bound, n, n * quotient)
    and is_close(layout, sizes)
}

pub fn Barrett.new(modulus: Nat, layout: Layout) -> Barrett {
  require not modulus.is_zero(), layout.method is :schoolbook(_)
  claim result.modulus == modulus and identical(result.layout, layout)

  // A limb of the quotient is at most n + 1 times a carried limb and half a column.
  terms = layout.size + 1
  max_quotient = max_total / layout.size - 2 * (rows.max_bound >> layout.width)
  var divisor = Divisor.new(modulus, layout, slack_for(layout)), estimate = List<F64>()
  if layout.size > max_unrolled {
    estimate = List.filled(divisor.reciprocal.size + lanes, 0.0)
    divisor = Divisor {
      negated_multiple: padded(divisor.negated_multiple),
      reciprocal: padded(divisor.reciprocal),
    }
  }

  max_uncarried = min(max_total / terms, 2 * (max_quotient / terms - layout.carried))
  proof layout_has_room(layout, 0)
  prove every bound in 0..max_uncarried + 1 {
    can_take_sizes(layout, Sizes { bound, extra: 0 }, false)
  } by {
    layout_has_room(layout, bound)
  }

  Barrett { modulus: proof_only(modulus), layout, divisor, estimate, max_uncarried }
}

// Sets `limbs` to carried ones that leave the same remainder as the columns. Those are within
// `bound`.
pub inline fn Barrett.reduce(edit self, edit limbs: [F64], edit columns: [F64], bound: Bound) {
  require @layout.can_reduce(columns)
  claim if @layout.size <= max_unrolled {
    identical(columns, old columns)
      and (not (@layout.are_reducible(columns, bound) and limbs.size == @layout.word_count)
        or @layout.is_reduced(limbs, @layout.columns_value(columns), @modulus.value()))
  }

  :schoolbook(span) = @layout.method else panic("a long number has a LongBarrett")
  match span {
    :of_7 => @reduce_sized<7>(edit limbs, columns, bound)
    :of_14 => @reduce_sized<14>(edit limbs, columns, bound)
    :of_23 => @reduce_sized<23>(edit limbs, columns, bound)
    :of_31 => @reduce_sized<31>(edit limbs, columns, bound)
    :of_44 => @reduce_by_tiles<44>(edit limbs, edit columns)
    :of_49 => @reduce_by_tiles<49>(edit limbs, edit columns)
    :of_68 => @reduce_by_tiles<68>(edit limbs, edit columns)
    :of_95 => @reduce_by_tiles<95>(edit limbs, edit columns)
  }
}

simd fn Barrett.reduce_by_tiles<n>(edit self, edit limbs: [F64], edit columns: [F64]) {
  (size, base) = (@layout.size, @layout.base)
  carry_into_last(edit columns, 2 * n, base)

  var below = zero_row
  edit estimate = @estimate[..(n + lanes) / lanes * lanes + lanes]
  high = Factors<n + 1> { a: columns[n - 1..], b: @divisor.reciprocal, size: size + 1 }
  high.each_row(base, n, n + 1, (row, sums) => {
    put_row(edit estimate, row * lanes, base.carried_row(edit below, sums))
  })

  below = zero_row
  edit rest = limbs[..(n + lanes - 1) / lanes * lanes]
  low = columns[..rest.size]
  quotient = Factors<n> { a: estimate[1..], b: @divisor.negated_multiple, size }
  quotient.each_row(base, 0, n, (row, sums) => {
    at = row * lanes
    put_row(
      edit rest,
      at,
      masked(base.carried_row(edit below, plus(sums, row_at(low, at))), 0, n - at),
    )
  })
}

simd fn Barrett.reduce_sized<n>(self, edit limbs: [F64], columns: [F64], bound: Bound) {
  claim if @layout.size == n
      and @layout.are_reducible(columns, bound)
      and limbs.size == @layout.word_count {
    @layout.is_reduced(limbs, @layout.columns_value(columns), @modulus.value())
  }

  loaded = rows_of<(2 * n + lanes - 1) / lanes>(columns)
  proof meaning.same_limbs(wholes(words_in(loaded)), wholes(columns), 2 * n, @layout.width)
  put_rows(edit limbs, @reduced<n>(loaded, bound))
}

inline fn Barrett.must_carry(self, bound: Bound) -> Bool {
  claim result or can_take_sizes(@layout, Sizes { bound, extra: 0 }, false)

  bound > @max_uncarried
}

// Returns carried limbs that leave the same remainder as columns that are in registers. Those are
// within `bound`.
pub inline fn Barrett.reduced<n>(self, take columns: Rows<2 * n>, bound: Bound) -> Rows<n> {
  spec is_covered = @layout.size == n and @layout.are_reducible(words_in(old columns), bound)
  spec number = @layout.columns_value(words_in(old columns))
  claim if is_covered {
    @layout.is_reduced(words_in(result), number, @modulus.value())
  }

  must_carry = @must_carry(bound)
  if must_carry { columns = carried(columns, 2 * n - 1, @layout.base) }
  spec sizes = if must_carry { @layout.carried_sizes() } else { Sizes { bound, extra: 0 } }
  prove if is_covered {
    @can_take_columns(words_in(columns), sizes, must_carry)
      and @layout.columns_value(words_in(columns)) == number
  }

  quotient = @quotient<n>(columns, must_carry, proof_only(sizes))
  var rest = Sums<(n + lanes - 1) / lanes>.starting_at(@layout.base, columns)
  add_columns<n, n + 1, 1, n>(edit rest, @divisor.negated_multiple, quotient)
  spec load = Load {
    start: sizes.bound,
    terms: n,
    total: n * quotient_bound(@layout, sizes, must_carry),
  }

  limbs = low_limbs<n>(rest, @layout, proof_only(load))
  proof if is_covered {
    prove are_limbs(words_in(quotient), n + 1, n + 1) and are_limbs(@divisor.negated_multiple, n, n)
    prove @has_rest(rest.tallies, words_in(columns), words_in(quotient))
    rest_fits(self, rest.tallies, words_in(columns), words_in(quotient), sizes, must_carry)
    rest_is_remainder(self, rest.tallies, words_in(columns), words_in(quotient), words_in(limbs))
  }

  limbs
}

// Returns a zero, and then n limbs of the quotient. Any above those couldn't change the low limbs
// of what remains.
inline fn Barrett.quotient<n>(
  self,
  columns: Rows<2 * n>,
  must_carry: Bool,
  sizes: ProofOnly<Sizes>,
) -> Rows<n + 1> {
  spec is_covered = @layout.size == n and @can_take_columns(words_in(columns), sizes, must_carry)
  spec bound = quotient_bound(@layout, sizes, must_carry)
  claim if is_covered {
    @is_quotient(words_in(result), @layout.columns_value(words_in(columns)))
  }

  claim if is_covered {
    bound <= rows.max_bound and every k in 0..n + 1 { is_whole_within(words_in(result)[k], bound) }
  }

  base = @layout.base
  var sums = Sums<(n + lanes) / lanes>.new(base)
  add_columns<n + 1, 2 * n, 2 * n - 1, n + 1>(edit sums, @divisor.reciprocal, columns)
  var estimate = sums.columns()
  spec spill = sums.spill(estimate)
  proof if is_covered {
    prove are_limbs(words_in(columns), 2 * n, 3 * n)
      and are_limbs(@divisor.reciprocal, n + 1, n + 1)
    estimate_is_exact(self, spill, words_in(columns), sizes, must_carry)
  }

  if must_carry {
    estimate = carried(estimate, (n + lanes) / lanes * lanes, base)
  }

  proof if is_covered and must_carry {
    rows.carry_is_exact(base, spill.words, words_in(estimate), n + 1)
  }

  spec whole_estimate = words_in(estimate)
  estimate[0] = masked(estimate[0], 1, lanes)
  proof if is_covered {
    above = spill.passed[n + 1] + if must_carry { base.passed(spill.words, n + 1) } else { 0 }
    estimate_gives_quotient(
      self,
      words_in(columns),
      sizes,
      must_carry,
      whole_estimate,
      above,
      words_in(estimate),
    )
  }

  estimate
}
