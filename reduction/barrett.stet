// Barrett reduction, which estimates a quotient by multiplying by a reciprocal. This is the version
// for the schoolbook method, which only works out the halves of its two products that it needs.
//
// Below, n is the number of limbs and R is B^n. It divides by the multiple of the modulus that's
// just under R / 2^s, where s is 55 - width. The estimate keeps one column below its point, so its
// quotient is out by no more than 2^(s - 2), as `is_close` says. What remains is then within R/4 of
// zero, and its low n limbs are all of it. The usual correcting subtractions aren't needed.

part proofs/barrett

import big { Nat }
import ../limbs/convert { limbs_of }
import ../limbs/layout { Bound, Layout, Sizes, max_total }
import ../limbs/meaning {
  modulo, multiples_vanish, number_in, product_is_within, two_to, two_to_sum, wholes,
}
import ../limbs/rows {
  Row, Rows, carried, carry_into_last, first_limbs, lanes, masked, plus, put_row, put_rows, row_at,
  rows_of, zero_row,
}
import ../products/columns {
  are_bounded, columns_below, low_columns_are_within, mass, mass_is_within,
}
import ../products/schoolbook { Sums, add_columns }
import ../products/tiled { Factors, max_unrolled, padded }

// With one more limb, a layout has this many bits more than the modulus.
const spare_bits = 55

pub fn layout_for(modulus: Nat) -> Layout {
  Layout.holding(modulus.bit_length() + spare_bits, extra_limbs: 1)
}

// Returns s.
pub fn slack_for(layout: Layout) -> Size { spare_bits - layout.width }

// The reciprocal is B^2n over the multiple, and has n + 1 limbs.
pub data Divisor { negated_multiple: List<F64>, reciprocal: List<F64> }

pub spec fn Divisor.multiple(self, layout: Layout) -> Int {
  -number_in(wholes(@negated_multiple), layout.size, layout.width)
}

// Says whether `reciprocal` is `square` over `multiple`, rounded down.
pub spec fn is_reciprocal(reciprocal: Int, multiple: Int, square: Int) -> Bool {
  0 <= square - reciprocal * multiple < multiple
}

// Returns a multiple of the modulus that's just under 2^(bits - slack).
pub fn multiple_under(modulus: Nat, bits: Size, slack: Size) -> Nat {
  require not modulus.is_zero()
  claim modulo(result.value(), modulus.value()) == 0
  claim result.value() * two_to(slack) < two_to(bits) <= result.value() * two_to(slack + 1)

  shift = bits - slack - modulus.bit_length()
  multiple = modulus.shl(shift)
  proof {
    multiples_vanish(0, two_to(shift), modulus.value())
    two_to_sum(shift, slack)
    two_to_sum(shift + slack, modulus.bit_length())
    mul_monotonic(modulus.value() + 1, two_to(modulus.bit_length()), two_to(shift + slack))
    mul_monotonic(two_to(modulus.bit_length()), 2 * modulus.value(), two_to(shift + slack))
  }

  multiple
}

// Divides by the multiple of the modulus that's just under R / 2^slack.
pub fn Divisor.new(modulus: Nat, layout: Layout, slack: Size) -> Divisor {
  spec bits = layout.size * layout.width
  require not modulus.is_zero()
  claim modulo(result.multiple(layout), modulus.value()) == 0
  claim result.multiple(layout) * two_to(slack) < two_to(bits)
  claim is_reciprocal(
    number_in(wholes(result.reciprocal), layout.size + 1, layout.width),
    result.multiple(layout),
    two_to(bits) * two_to(bits),
  )
  claim result.multiple(layout) * two_to(slack + 1) >= two_to(bits)

  (width, size) = (layout.width, layout.size)
  multiple = multiple_under(modulus, size * width, slack)
  proof two_to_sum(bits, bits)
  division =
    Nat.from_u64(1).shl(2 * size * width).div_rem(multiple) else panic("the multiple isn't 0")
  Divisor {
    negated_multiple: limbs_of(multiple.to_integer().neg(), width, size),
    reciprocal: limbs_of(division.quotient.to_integer(), width, size + 1),
  }
}

pub type Barrett {
  layout: Layout,
  divisor: Divisor,     // This is padded if it's multiplied by tiles.
  estimate: List<F64>,  // Scratch space for those.
  max_uncarried: Int,   // Up to this bound, neither the columns nor the quotient need a carry pass.
}
  claim @layout.method is :schoolbook(_) and can_take(@layout, @layout.carried_sizes(), true)
  claim every bound in 0..@max_uncarried + 1 { can_take(@layout, Sizes { bound, extra: 0 }, false) }

// Says whether the quotient is close enough. It's out by the low part of the column below the
// estimate's point, by the columns that are left out, and by the reciprocal's rounding.
spec fn is_close(layout: Layout, sizes: Sizes) -> Bool {
  total = sizes.total(layout.size + 1)
  low_part = layout.size / 2 + 1
  left_out = (total >> (layout.width + 1)) + 2
  rounding = ((sizes.bound + sizes.extra) >> layout.width) + 2
  0 <= sizes.bound <= total <= max_total
    and 4 * (low_part + left_out + rounding) <= 1 << slack_for(layout)
}

// All that the reduction needs of its columns: both products are exact, and the quotient is close.
spec fn can_take(layout: Layout, sizes: Sizes, is_carried: Bool) -> Bool {
  (n, total) = (layout.size, sizes.total(layout.size + 1))
  quotient = if is_carried { layout.carried } else { layout.spilled_bound(0, n + 1, total) }
  layout.has_room(0, n + 1, total)
    and layout.has_room(sizes.bound, n, n * quotient)
    and is_close(layout, sizes)
}

pub fn Barrett.new(modulus: Nat, layout: Layout) -> Barrett {
  require not modulus.is_zero(), layout.method is :schoolbook(_)

  // A limb of the quotient is at most n + 1 times a carried limb and half a column.
  terms = layout.size + 1
  max_quotient = max_total / layout.size - 2 * (rows.max_bound >> layout.width)
  var divisor = Divisor.new(modulus, layout, slack_for(layout)), estimate = List<F64>()
  if layout.size > max_unrolled {
    estimate = List.filled(divisor.reciprocal.size + lanes, 0.0)
    divisor = Divisor {
      negated_multiple: padded(divisor.negated_multiple),
      reciprocal: padded(divisor.reciprocal),
    }
  }

  max_uncarried = min(max_total / terms, 2 * (max_quotient / terms - layout.carried))
  proof layout_has_room(layout, 0)
  prove every bound in 0..max_uncarried + 1 {
    can_take(layout, Sizes { bound, extra: 0 }, false)
  } by {
    layout_has_room(layout, bound)
  }

  Barrett { layout, divisor, estimate, max_uncarried }
}

// Sets `result` to carried limbs that leave the same remainder as the columns. Those are within
// `bound`.
pub inline fn Barrett.reduce(edit self, edit result: [F64], edit columns: [F64], bound: Bound) {
  require @layout.can_reduce(columns)

  :schoolbook(span) = @layout.method else panic("a long number has a LongBarrett")
  match span {
    :of_7 => @reduce_sized<7>(edit result, columns, bound)
    :of_14 => @reduce_sized<14>(edit result, columns, bound)
    :of_23 => @reduce_sized<23>(edit result, columns, bound)
    :of_31 => @reduce_sized<31>(edit result, columns, bound)
    :of_44 => @reduce_by_tiles<44>(edit result, edit columns)
    :of_49 => @reduce_by_tiles<49>(edit result, edit columns)
    :of_68 => @reduce_by_tiles<68>(edit result, edit columns)
    :of_95 => @reduce_by_tiles<95>(edit result, edit columns)
  }
}

simd fn Barrett.reduce_by_tiles<n>(edit self, edit result: [F64], edit columns: [F64]) {
  (size, base) = (@layout.size, @layout.base)
  carry_into_last(edit columns, 2 * n, base)

  var below = zero_row
  edit estimate = @estimate[..(n + lanes) / lanes * lanes + lanes]
  high = Factors<n + 1> { a: columns[n - 1..], b: @divisor.reciprocal, size: size + 1 }
  high.each_row(base, n, n + 1, (row, limbs) => {
    put_row(edit estimate, row * lanes, base.carried_row(edit below, limbs))
  })

  below = zero_row
  edit rest = result[..(n + lanes - 1) / lanes * lanes]
  low = columns[..rest.size]
  quotient = Factors<n> { a: estimate[1..], b: @divisor.negated_multiple, size }
  quotient.each_row(base, 0, n, (row, limbs) => {
    at = row * lanes
    put_row(
      edit rest,
      at,
      masked(base.carried_row(edit below, plus(limbs, row_at(low, at))), 0, n - at),
    )
  })
}

simd fn Barrett.reduce_sized<n>(self, edit result: [F64], columns: [F64], bound: Bound) {
  put_rows(edit result, @reduced<n>(rows_of<(2 * n + lanes - 1) / lanes>(columns), bound))
}

inline fn Barrett.must_carry(self, bound: Bound) -> Bool {
  claim result or can_take(@layout, Sizes { bound, extra: 0 }, false)

  bound > @max_uncarried
}

// The same for rows that are in registers.
pub inline fn Barrett.reduced<n>(self, take columns: Rows<2 * n>, bound: Bound) -> Rows<n> {
  base = @layout.base
  must_carry = @must_carry(bound)
  if must_carry { columns = carried(columns, 2 * n - 1, base) }

  // A limb of the quotient from n up can't change the low limbs of the result, so it's dropped.
  var high = Sums<(n + lanes) / lanes>.new(base)
  add_columns<n + 1, 2 * n, 2 * n - 1, n + 1>(edit high, @divisor.reciprocal, columns)
  var estimate = high.columns()
  if must_carry {
    estimate = carried(estimate, (n + lanes) / lanes * lanes, base)
  }

  estimate[0] = masked(estimate[0], 1, lanes)

  count = (n + lanes - 1) / lanes
  var rest = Sums<(n + lanes - 1) / lanes>.starting_at(base, columns)
  add_columns<n, n + 1, 1, n>(edit rest, @divisor.negated_multiple, estimate)
  first_limbs<n>(carried(rest.columns(), count * lanes, base))
}
