import big { Integer }
import random
import ../core/helpers { Pattern, remainder }
import ../limbs/layout { Layout, weight_of }
import ../limbs/samples { heaviest_factor, largest, sample_words, value_of }

// The widest digits that each grid is used with.
fn widest_layout() -> (Grid, Layout) {
  (planes, points, width) = each((2, 64, 38), (3, 64, 48), (2, 128, 36), (6, 32, 48))
  grid = Grid { planes, points }
  (grid, Layout.new(width, points - 1, :fourier(grid)))
}

fn columns_of(fourier: Fourier, coefficients: [Complex]) -> List<F64> {
  var columns = List.filled(2 * fourier.transform.points, 0.0)
  columns.push(fourier.add_columns(edit columns, coefficients))
  columns
}

test "the heaviest products and squares are exact" (seed: u64, pattern: Pattern) {
  var rng = random.new(seed)
  (grid, layout) = widest_layout()
  fourier = Fourier.new(grid, layout.width)
  bound = heaviest_factor(layout)
  a = sample_words(edit rng, pattern, layout.size, bound)
  b = sample_words(edit rng, pattern, layout.size, bound)
  (x, y) = (value_of(a, layout.width), value_of(b, layout.width))
  var work = fourier.zeros()
  fourier.multiply(edit work, a, fourier.spectrum_of(b))
  expect value_of(columns_of(fourier, work), layout.width) == x.mul(y)
  expect largest(columns_of(fourier, work)) <= layout.column_bound(layout.max_weight)
  fourier.square(edit work, a)
  expect value_of(columns_of(fourier, work), layout.width) == x.mul(x)
}

test "a spectrum that's full of the largest digits is exact" {
  (grid, layout) = widest_layout()
  fourier = Fourier.new(grid, layout.width)
  digit_bits = layout.width / grid.planes
  var limb = 0
  for _ in 0..grid.planes { limb = (limb << digit_bits) + (1 << (digit_bits - 1)) - 1 }
  a = List.filled(layout.size, F64(limb)) + [0.0]
  count = layout.max_weight / weight_of(limb, limb)
  var sum = fourier.zeros(), work = fourier.zeros()
  for _ in 0..count {
    fourier.add_product(edit sum, -1.0, a, fourier.spectrum_of(a), edit work)
  }

  fourier.invert(edit sum)
  expected = value_of(a, layout.width).pow(2).mul_int(-count)
  expect count >= 1 and value_of(columns_of(fourier, sum), layout.width) == expected
}

test "a longer product wraps around with its sign changed" (seed: u64) {
  var rng = random.new(seed)
  fourier = Fourier.new(Grid { planes: 2, points: 32 }, 30)
  a = sample_words(edit rng, :scattered, 64, 1 << 29)
  b = sample_words(edit rng, :scattered, 64, 1 << 29)
  var work = fourier.zeros()
  fourier.multiply(edit work, a, fourier.spectrum_of(b))
  difference = value_of(columns_of(fourier, work), 30).sub(value_of(a, 30).mul(value_of(b, 30)))
  expect remainder(difference, Integer.from_int(1).shl(64 * 30).add_int(1).magnitude).is_zero()
}
