// Multiplies limbs into columns, by the method that their layout calls for.

import /limbs/layout { Layout, Span }
import /limbs/rows { Base, Row, fused, in_rows, lanes, put_row, put_rows, row_at, splat }
import ./fourier { Fourier }
import ./schoolbook
import ./transform { Complex }

pub type Multiplier = schoolbook(Span) | fourier(Transformer)

// A transform and its scratch space.
pub type Transformer {
  layout: Layout,
  pub readonly fourier: Fourier,
  pub work: List<Complex>,
  factor: List<F64>,        // The last right-hand factor, since the next is often the same.
  spectrum: List<Complex>,  // That factor's spectrum.
}

pub fn Multiplier.new(layout: Layout) -> Multiplier {
  match layout.method {
    :schoolbook(span) => :schoolbook(span)
    :fourier(grid) => {
      fourier = Fourier.new(grid, layout.width)
      factor = List.filled(layout.word_count(), 0.0)
      :fourier(Transformer {
        layout,
        work: fourier.zeros(),
        factor,
        spectrum: fourier.zeros(),
        fourier,
      })
    }
  }
}

// Sets the columns to those of a * b.
pub inline fn Multiplier.multiply(edit self, base: Base, edit columns: [F64], a: [F64], b: [F64]) {
  match edit self {
    :schoolbook(span) => put_product(span, base, edit columns, :set, a, b)
    :fourier(transformer) => transformer.multiply(edit columns, a, b)
  }
}

// Sets the columns to those of a * a.
pub inline fn Multiplier.square(edit self, base: Base, edit columns: [F64], a: [F64]) {
  match edit self {
    :schoolbook(:of_3) => set_square<3>(base, edit columns, a)
    :schoolbook(:of_7) => set_square<7>(base, edit columns, a)
    :schoolbook(:of_13) => set_square<13>(base, edit columns, a)
    :schoolbook(:of_23) => set_square<23>(base, edit columns, a)
    :schoolbook(:of_31) => set_square<31>(base, edit columns, a)
    :schoolbook(:of_44) => set_square<44>(base, edit columns, a)
    :schoolbook(:of_50) => set_square<50>(base, edit columns, a)
    :fourier(transformer) => transformer.square(edit columns, a)
  }
}

// What's done with a product's columns. They're added times a sign.
pub type Update = set | add(F64)

pub inline fn put_product(
  span: Span,
  base: Base,
  edit columns: [F64],
  update: Update,
  a: [F64],
  b: [F64],
) {
  match span {
    :of_3 => put_sized<3>(base, edit columns, update, a, b)
    :of_7 => put_sized<7>(base, edit columns, update, a, b)
    :of_13 => put_sized<13>(base, edit columns, update, a, b)
    :of_23 => put_sized<23>(base, edit columns, update, a, b)
    :of_31 => put_sized<31>(base, edit columns, update, a, b)
    :of_44 => put_sized<44>(base, edit columns, update, a, b)
    :of_50 => put_sized<50>(base, edit columns, update, a, b)
  }
}

simd fn put_sized<n>(base: Base, edit columns: [F64], update: Update, a: [F64], b: [F64]) {
  count = (2 * n + lanes - 1) / lanes
  edit words = columns[..count * lanes]
  product = schoolbook.product<n>(base, a, b)
  match update {
    :set => put_rows(edit words, product)
    :add(sign) => for row in 0..count {
      put_row(edit words, row * lanes, fused(product[row], splat(sign), row_at(words, row * lanes)))
    }
  }
}

simd fn set_square<n>(base: Base, edit columns: [F64], a: [F64]) {
  put_rows(edit columns, schoolbook.square<n>(base, a))
}

fn Transformer.multiply(edit self, edit columns: [F64], a: [F64], b: [F64]) {
  @set_factor(b)
  @fourier.multiply(edit @work, a, @spectrum)
  @set_columns(edit columns)
}

fn Transformer.square(edit self, edit columns: [F64], a: [F64]) {
  @fourier.square(edit @work, a)
  @set_columns(edit columns)
}

// Adds the spectrum of a * b, times a sign.
pub fn Transformer.add_product(edit self, edit sum: [Complex], sign: F64, a: [F64], b: [F64]) {
  @set_factor(b)
  @fourier.add_product(edit sum, sign, a, @spectrum, edit @work)
}

fn Transformer.set_factor(edit self, limbs: [F64]) {
  if are_equal(limbs, @factor) { return }
  @factor.copy_from(limbs)
  @fourier.set_spectrum(edit @spectrum, limbs)
}

simd fn are_equal(a: [F64], b: [F64]) -> Bool {
  for index in 0..a.size / lanes {
    (x, y) = (row_at(a, index * lanes), row_at(b, index * lanes))
    var differences: u8 = 0
    for lane in 0..lanes {
      differences |= if x[lane] != y[lane] { u8(1) << lane } else { 0 }
    }

    if differences != 0 { return false }
  }

  true
}

fn Transformer.set_columns(self, edit columns: [F64]) {
  columns.fill(0.0)
  @add_columns(edit columns, @work)
}

// Adds the columns of a product, or a sum of them, given its coefficients. The highest column takes
// back what it would pass up.
pub fn Transformer.add_columns(self, edit columns: [F64], coefficients: [Complex]) {
  count = 2 * @layout.size
  passed = @fourier.add_columns(edit columns[..in_rows(count)], coefficients) + columns[count]
  if passed != 0.0 {
    columns[count - 1] += passed / @layout.base.inverse
    columns[count] = 0.0
  }
}
