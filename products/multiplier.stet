// Multiplies limbs into columns, by the method that their layout calls for.

import ../limbs/layout { Layout, Span }
import ../limbs/rows { Base, Row, fused, in_rows, lanes, plus, put_row, put_rows, row_at, splat }
import ./fourier { Fourier }
import ./schoolbook
import ./tiled { Factors, max_unrolled, set_padded }
import ./transform { Complex }

pub type Multiplier = schoolbook(Schoolbook) | fourier(Transformer)

pub type Schoolbook { span: Span, base: Base, padded: List<F64> }

// A transform and its scratch space.
pub type Transformer {
  layout: Layout,
  pub readonly fourier: Fourier,
  pub work: List<Complex>,
  factor: List<F64>,        // The last right-hand factor, since the next is often the same.
  spectrum: List<Complex>,  // That factor's spectrum.
}

pub fn Multiplier.new(layout: Layout) -> Multiplier {
  match layout.method {
    :scalar => panic("those limbs aren't in floats")
    :schoolbook(span) => {
      padded = if span.size > max_unrolled {
        tiled.padded(List.filled(layout.word_count, 0.0))
      } else {
        []
      }

      :schoolbook(Schoolbook { span, base: layout.base, padded })
    }
    :fourier(grid) => {
      fourier = Fourier.new(grid, layout.width)
      factor = List.filled(layout.word_count, 0.0)
      :fourier(Transformer {
        layout,
        work: fourier.zeros(),
        factor,
        spectrum: fourier.zeros(),
        fourier,
      })
    }
  }
}

// Sets the columns to those of a * b.
pub inline fn Multiplier.multiply(edit self, edit columns: [F64], a: [F64], b: [F64]) {
  match edit self {
    :schoolbook(method) => method.put_product(edit columns, :set, a, b)
    :fourier(transformer) => transformer.multiply(edit columns, a, b)
  }
}

// Sets the columns to those of a * a.
pub inline fn Multiplier.square(edit self, edit columns: [F64], a: [F64]) {
  match edit self {
    :schoolbook(method) => method.square(edit columns, a)
    :fourier(transformer) => transformer.square(edit columns, a)
  }
}

// What's done with a product's columns. They're added times a sign.
pub type Update = set | add(F64)

pub inline fn Schoolbook.put_product(
  edit self,
  edit columns: [F64],
  update: Update,
  a: [F64],
  b: [F64],
) {
  match @span {
    :of_7 => @put_sized<7>(edit columns, update, a, b)
    :of_14 => @put_sized<14>(edit columns, update, a, b)
    :of_23 => @put_sized<23>(edit columns, update, a, b)
    :of_31 => @put_sized<31>(edit columns, update, a, b)
    :of_44 => @put_by_tiles<44>(edit columns, update, a, b)
    :of_49 => @put_by_tiles<49>(edit columns, update, a, b)
    :of_68 => @put_by_tiles<68>(edit columns, update, a, b)
    :of_95 => @put_by_tiles<95>(edit columns, update, a, b)
  }
}

inline fn Schoolbook.square(edit self, edit columns: [F64], a: [F64]) {
  match @span {
    :of_7 => @square_sized<7>(edit columns, a)
    :of_14 => @square_sized<14>(edit columns, a)
    :of_23 => @square_sized<23>(edit columns, a)
    :of_31 => @square_sized<31>(edit columns, a)
    :of_44 => @square_by_tiles<44>(edit columns, a)
    :of_49 => @square_by_tiles<49>(edit columns, a)
    :of_68 => @square_by_tiles<68>(edit columns, a)
    :of_95 => @square_by_tiles<95>(edit columns, a)
  }
}

simd fn Schoolbook.put_sized<n>(self, edit columns: [F64], update: Update, a: [F64], b: [F64]) {
  count = (2 * n + lanes - 1) / lanes
  edit words = columns[..count * lanes]
  product = schoolbook.product<n>(@base, a, b)
  match update {
    :set => put_rows(edit words, product)
    :add(sign) => for row in 0..count {
      put_row(edit words, row * lanes, fused(product[row], splat(sign), row_at(words, row * lanes)))
    }
  }
}

simd fn Schoolbook.square_sized<n>(self, edit columns: [F64], a: [F64]) {
  put_rows(edit columns, schoolbook.square<n>(@base, a))
}

simd fn Schoolbook.put_by_tiles<n>(
  edit self,
  edit columns: [F64],
  update: Update,
  a: [F64],
  b: [F64],
) {
  edit words = columns[..(2 * n + lanes - 1) / lanes * lanes]
  set_padded<n>(edit @padded, b, if update is :add(sign) { sign } else { 1.0 })
  factors = Factors<n> { a, b: @padded, size: @span.size }
  factors.each_row(@base, 0, 2 * n, (row, product) => {
    at = row * lanes
    put_row(edit words, at, if update is :set { product } else { plus(product, row_at(words, at)) })
  })
}

simd fn Schoolbook.square_by_tiles<n>(edit self, edit columns: [F64], a: [F64]) {
  edit words = columns[..(2 * n + lanes - 1) / lanes * lanes]
  set_padded<n>(edit @padded, a, 2.0)
  factors = Factors<n> { a, b: @padded, size: @span.size, is_square: true }
  factors.each_row(@base, 0, 2 * n, (row, square) => put_row(edit words, row * lanes, square))
}

fn Transformer.multiply(edit self, edit columns: [F64], a: [F64], b: [F64]) {
  @set_factor(b)
  @fourier.multiply(edit @work, a, @spectrum)
  @set_columns(edit columns)
}

fn Transformer.square(edit self, edit columns: [F64], a: [F64]) {
  @fourier.square(edit @work, a)
  @set_columns(edit columns)
}

// Adds the spectrum of a * b, times a sign.
pub fn Transformer.add_product(edit self, edit sum: [Complex], sign: F64, a: [F64], b: [F64]) {
  @set_factor(b)
  @fourier.add_product(edit sum, sign, a, @spectrum, edit @work)
}

fn Transformer.set_factor(edit self, limbs: [F64]) {
  if are_equal(limbs, @factor) { return }
  @factor.copy_from(limbs)
  @fourier.set_spectrum(edit @spectrum, limbs)
}

simd fn are_equal(a: [F64], b: [F64]) -> Bool {
  for index in 0..a.size / lanes {
    (x, y) = (row_at(a, index * lanes), row_at(b, index * lanes))
    var differences: u8 = 0
    for lane in 0..lanes {
      differences |= if x[lane] != y[lane] { u8(1) << lane } else { 0 }
    }

    if differences != 0 { return false }
  }

  true
}

fn Transformer.set_columns(self, edit columns: [F64]) {
  columns.fill(0.0)
  @add_columns(edit columns, @work)
}

// Adds the columns of a product, or a sum of them, given its coefficients. The highest column takes
// back what it would pass up.
pub fn Transformer.add_columns(self, edit columns: [F64], coefficients: [Complex]) {
  count = 2 * @layout.size
  passed = @fourier.add_columns(edit columns[..in_rows(count)], coefficients) + columns[count]
  if passed != 0.0 {
    columns[count - 1] += passed / @layout.base.inverse
    columns[count] = 0.0
  }
}
