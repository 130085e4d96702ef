// Multiplies long numbers by Fourier transforms, modulo B^(2 * points) + 1. That's the whole
// product if neither has more than `points` limbs. The layout's max_weight keeps the rounding
// errors under 1/2, so the columns are exact.
//
// A limb is too wide to transform, so it's cut into digits in base D, one for each plane. Limb j
// goes in the real part of coefficient j, and limb points + j in its imaginary part. At a point
// whose root is r, the planes are then a short polynomial in D, where D^planes = r.

import ../limbs/layout { Grid }
import ../limbs/rows {
  Base, Parts, Row, Width, fused, lanes, minus, plus, put_row, row_at, splat, zero_row,
}
import ./transform { Block, Complex, Transform, block_at, block_rows, put_block, zero }

const max_planes = 6

// Adding this and taking it away again rounds a float to a whole number.
const whole_offset = F64(3 << 51)

pub type Fourier {
  planes: Size,
  base: Base,
  places: [F64; max_planes],  // The powers of D.
  inverse_places: [F64; max_planes],
  transform: Transform,
}

pub fn Fourier.new(grid: Grid, width: Width) -> Fourier {
  require grid.planes is 2 | 3 | 6, width % grid.planes == 0

  var places = [0.0; max_planes], inverse_places = [0.0; max_planes]
  for plane in 0..grid.planes {
    places[plane] = F64(1 << (plane * width / grid.planes))
    inverse_places[plane] = 1.0 / places[plane]
  }

  transform = Transform.new(grid.points)
  Fourier { planes: grid.planes, base: Base.new(width), places, inverse_places, transform }
}

// Returns room for a spectrum, or for the coefficients that it's made from.
pub fn Fourier.zeros(self) -> List<Complex> {
  List.filled(@planes * @transform.points / lanes, zero)
}

pub fn Fourier.spectrum_of(self, limbs: [F64]) -> List<Complex> {
  var spectrum = @zeros()
  @set_spectrum(edit spectrum, limbs)
  spectrum
}

pub fn Fourier.set_spectrum(self, edit spectrum: [Complex], limbs: [F64]) {
  @start(edit spectrum, limbs)
  match @planes {
    2 => @finish_blocks<2>(edit spectrum)
    3 => @finish_blocks<3>(edit spectrum)
    else => @finish_blocks<6>(edit spectrum)
  }
}

// Sets `work` to the coefficients of a product, given the spectrum of one factor.
pub fn Fourier.multiply(self, edit work: [Complex], limbs: [F64], factor: [Complex]) {
  @start(edit work, limbs)
  match @planes {
    2 => @multiply_blocks<2>(edit work, factor)
    3 => @multiply_blocks<3>(edit work, factor)
    else => @multiply_blocks<6>(edit work, factor)
  }

  @transform.coarse_inverse(edit work)
}

// Sets `work` to the coefficients of a square.
pub fn Fourier.square(self, edit work: [Complex], limbs: [F64]) {
  @start(edit work, limbs)
  match @planes {
    2 => @square_blocks<2>(edit work)
    3 => @square_blocks<3>(edit work)
    else => @square_blocks<6>(edit work)
  }

  @transform.coarse_inverse(edit work)
}

// Adds the spectrum of a product, times a sign, to `sum`. It uses `work` as scratch space.
pub fn Fourier.add_product(
  self,
  edit sum: [Complex],
  sign: F64,
  limbs: [F64],
  factor: [Complex],
  edit work: [Complex],
) {
  @start(edit work, limbs)
  match @planes {
    2 => @add_blocks<2>(edit sum, sign, work, factor)
    3 => @add_blocks<3>(edit sum, sign, work, factor)
    else => @add_blocks<6>(edit sum, sign, work, factor)
  }
}

// Turns a sum of products' spectra into coefficients.
pub fn Fourier.invert(self, edit sum: [Complex]) {
  match @planes {
    2 => @invert_blocks<2>(edit sum)
    3 => @invert_blocks<3>(edit sum)
    else => @invert_blocks<6>(edit sum)
  }

  @transform.coarse_inverse(edit sum)
}

// Adds the columns that the coefficients stand for, from column `first` on. Returns what the last
// of them passes up.
pub fn Fourier.add_columns(
  self,
  edit columns: [F64],
  coefficients: [Complex],
  first: Size = 0,
) -> F64 {
  require first % lanes == 0, columns.size % lanes == 0, columns.size <= 2 * @transform.points

  match @planes {
    2 => @join<2>(edit columns, coefficients, first)
    3 => @join<3>(edit columns, coefficients, first)
    else => @join<6>(edit columns, coefficients, first)
  }
}

// Does all of a transform but its fine levels, which are done along with whatever uses them.
fn Fourier.start(self, edit items: [Complex], limbs: [F64]) {
  require limbs.size % lanes == 0, limbs.size <= 2 * @transform.points

  match @planes {
    2 => @split<2>(edit items, limbs)
    3 => @split<3>(edit items, limbs)
    else => @split<6>(edit items, limbs)
  }

  @transform.coarse_forward(edit items)
}

simd fn Fourier.split<planes>(self, edit items: [Complex], limbs: [F64]) {
  points = @transform.points
  for index in 0..points / lanes {
    at = index * lanes
    re = if at < limbs.size { @digits<planes>(row_at(limbs, at)) } else { [zero_row; planes] }
    im = if points + at < limbs.size {
      @digits<planes>(row_at(limbs, points + at))
    } else {
      [zero_row; planes]
    }

    edit own = items[index * planes..][..planes]
    for plane in 0..planes { own[plane] = Complex { re: re[plane], im: im[plane] } }
  }
}

// The highest digit takes whatever the limb has grown by.
inline fn Fourier.digits<planes>(self, limbs: Row) -> [Row; planes] {
  var digits = [zero_row; planes], rest = limbs
  for step in 1..planes {
    plane = planes - step
    digits[plane] = rounded(rest, @inverse_places[plane])
    rest = fused(digits[plane], splat(-@places[plane]), rest)
  }

  digits[0] = rest
  digits
}

// Returns the whole numbers that are nearest to the row times a power of two.
inline fn rounded(row: Row, scale: F64) -> Row {
  minus(fused(row, splat(scale), splat(whole_offset)), splat(whole_offset))
}

simd fn Fourier.join<planes>(
  self,
  edit columns: [F64],
  coefficients: [Complex],
  first: Size,
) -> F64 {
  rows = @transform.points / lanes
  scale = 1.0 / F64(@transform.points)
  var below = zero_row
  for index in first / lanes..columns.size / lanes {
    own = coefficients[(index & (rows - 1)) * planes..][..planes]
    var digits = [zero_row; planes]
    if index < rows {
      for plane in 0..planes { digits[plane] = own[plane].re }
    } else {
      for plane in 0..planes { digits[plane] = own[plane].im }
    }

    low = plus(row_at(columns, index * lanes), rounded(digits[0], scale))
    var parts = Parts { high: splat(@base.offset), low }
    for plane in 1..planes {
      parts.add_product(rounded(digits[plane], scale), splat(@places[plane]))
    }

    parts.high = minus(parts.high, splat(@base.offset))
    put_row(edit columns, index * lanes, @base.spill(below, parts))
    below = parts.high
  }

  below[lanes - 1] * @base.inverse
}

simd fn Fourier.finish_blocks<planes>(self, edit items: [Complex]) {
  for index in 0..@transform.block_count() {
    put_block(edit items, index, @values<planes>(items, index))
  }
}

simd fn Fourier.invert_blocks<planes>(self, edit items: [Complex]) {
  for index in 0..@transform.block_count() {
    put_block(edit items, index, @transform.fine_inverse(block_at<planes>(items, index), index))
  }
}

simd fn Fourier.multiply_blocks<planes>(self, edit items: [Complex], factor: [Complex]) {
  for index in 0..@transform.block_count() {
    other = factor[index * block_rows * planes..][..block_rows * planes]
    var block = @values<planes>(items, index)
    for row in 0..block_rows {
      block[row] = @row_product(block[row], planes_at<planes>(other, row), index, row)
    }

    put_block(edit items, index, @transform.fine_inverse(block, index))
  }
}

simd fn Fourier.square_blocks<planes>(self, edit items: [Complex]) {
  for index in 0..@transform.block_count() {
    var block = @values<planes>(items, index)
    for row in 0..block_rows {
      block[row] = @row_product(block[row], block[row], index, row)
    }

    put_block(edit items, index, @transform.fine_inverse(block, index))
  }
}

simd fn Fourier.add_blocks<planes>(
  self,
  edit sum: [Complex],
  sign: F64,
  items: [Complex],
  factor: [Complex],
) {
  for index in 0..@transform.block_count() {
    other = factor[index * block_rows * planes..][..block_rows * planes]
    edit totals = sum[index * block_rows * planes..][..block_rows * planes]
    block = @values<planes>(items, index)
    for row in 0..block_rows {
      product = @row_product(block[row], planes_at<planes>(other, row), index, row)
      for plane in 0..planes {
        total = totals[row * planes + plane]
        totals[row * planes + plane] = Complex {
          re: fused(product[plane].re, splat(sign), total.re),
          im: fused(product[plane].im, splat(sign), total.im),
        }
      }
    }
  }
}

// Finishes the transform of one block.
inline fn Fourier.values<planes>(self, items: [Complex], index: Size) -> Block<planes> {
  @transform.fine_forward(block_at<planes>(items, index), index)
}

inline fn planes_at<planes>(items: [Complex], row: Size) -> [Complex; planes] {
  var values = [zero; planes]
  for plane in 0..planes { values[plane] = items[row * planes + plane] }
  values
}

// Multiplies the planes of one row of a block, as polynomials in D.
inline fn Fourier.row_product<planes>(
  self,
  a: [Complex; planes],
  b: [Complex; planes],
  index: Size,
  row: Size,
) -> [Complex; planes] {
  root = @transform.last_roots(index, row)
  var product = [zero; planes]
  for plane in 0..planes {
    product[plane] = term(a, b, plane)
    if plane + 1 < planes {
      wrapped = term(a, b, plane + planes).times(root)
      product[plane] = if row % 2 == 0 {
        product[plane].plus(wrapped)
      } else {
        product[plane].minus(wrapped)
      }
    }
  }

  product
}

// Returns what multiplies D^power in a * b.
inline fn term<planes>(a: [Complex; planes], b: [Complex; planes], power: Size) -> Complex {
  first = max(0, power + 1 - planes)
  var total = a[first].times(b[power - first])
  for i in 1..planes {
    if first < i <= power { total = total.plus_product(a[i], b[power - i]) }
  }

  total
}
