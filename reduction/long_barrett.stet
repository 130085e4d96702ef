// Barrett reduction for numbers that are multiplied by transforms. barrett.stet has the terms.
//
// The high n + 1 limbs are multiplied by the whole reciprocal. The highest column is under 9
// bases, so the quotient is out by at most 12, and what remains is within R/4 of zero. It's then
// enough to know it modulo B^points + 1, which takes a transform of half the size.

part lemmas/long_barrett

import big { Nat }
import ../limbs/layout { Grid, Layout, weight_of }
import ../limbs/meaning { number_in, two_to, two_to_sum }
import ../limbs/rows { carry, carry_into_last, in_rows, lanes, minus, put_row, row_at }
import ../products/columns { are_bounded }
import ../products/fourier { Fourier }
import ../products/multiplier { Transformer }
import ../products/transform { Complex }
import ./barrett { Divisor, columns_are_low, is_reciprocal, quotient_is_close }

// The multiple of the modulus is just under R / 2^slack.
const slack = 6

pub type LongBarrett {
  layout: Layout,
  points: Size,
  half: Fourier,
  reciprocal: List<Complex>,
  negated_multiple: List<Complex>,
  estimate: List<F64>,  // Scratch space.
}
  claim can_transform(@layout)

// A transform's errors grow with its factors' Euclidean lengths, whose product is at most the mean
// of their squares. Here each has one limb more than a number, and one has the highest column. So
// this says whether they're no heavier than the heaviest product.
spec fn can_transform(layout: Layout) -> Bool {
  :fourier(grid) = layout.method else return false
  highest = layout.carried_sizes().extra / layout.carried + 2
  squares = 2 * (layout.size + 1) * grid.planes + highest * highest
  layout.size + 1 <= grid.points
    and squares <= 4 * layout.size * grid.planes
    and 2 * weight_of(layout.carried, layout.carried) <= layout.max_weight
}

pub fn LongBarrett.new(modulus: Nat, layout: Layout, whole: Fourier) -> LongBarrett {
  require not modulus.is_zero()

  :fourier(grid) = layout.method else panic("a short number has a Barrett")
  prove 0 <= layout.carried_sizes().extra / layout.carried <= 16
  divisor = Divisor.new(modulus, layout, slack)
  half = Fourier.new(Grid { ..grid, points: grid.points / 2 }, layout.width)
  LongBarrett {
    layout,
    points: grid.points,
    reciprocal: whole.spectrum_of(divisor.reciprocal),
    negated_multiple: half.spectrum_of(divisor.negated_multiple),
    half,
    estimate: List.filled(2 * in_rows(layout.size + 1), 0.0),
  }
}

// Sets `result` to carried limbs that leave the same remainder as the columns, which are used up.
pub fn LongBarrett.reduce(
  edit self,
  edit result: [F64],
  edit columns: [F64],
  edit transformer: Transformer,
) {
  require @layout.can_reduce(columns)

  (size, base) = (@layout.size, @layout.base)
  carry_into_last(edit columns, 2 * size, base)

  // The quotient is the estimate's high half, so little of the low one is needed.
  high_size = in_rows(size + 1)
  first = (size - 1).round_down(lanes)
  transformer.fourier.multiply(edit transformer.work, columns[size - 1..][..high_size], @reciprocal)
  @estimate[first..].fill(0.0)
  _ = transformer.fourier.add_columns(edit @estimate, transformer.work, first)
  carry(edit @estimate[first..], base)

  edit work = transformer.work[..@negated_multiple.size]
  @half.multiply(edit work, @estimate[size + 1..][..high_size], @negated_multiple)
  wrap(edit columns[..max(@points, in_rows(2 * size))], @points)
  passed = @half.add_columns(edit columns[..@points], work)
  columns[0] -= passed + base.carry_of(columns[@points - 1])
  carry(edit columns[..result.size], base)
  result.copy_from(columns[..result.size])
}

// Subtracts the limbs from `size` up from those at the start.
simd fn wrap(edit limbs: [F64], size: Size) {
  for index in 0..(limbs.size - size) / lanes {
    at = index * lanes
    put_row(edit limbs, at, minus(row_at(limbs, at), row_at(limbs, size + at)))
  }
}
