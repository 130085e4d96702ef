// Multiplies limbs into columns, by the method that their layout calls for.

part lemmas/multiplier

import ../limbs/layout { Bound, Layout, Span }
import ../limbs/meaning { numbers_add, same_limbs, wholes }
import ../limbs/rows {
  Base, Rows, in_rows, lanes, max_bound, plus, put_row, put_rows, row_at, words_in,
}
import ../limbs/sums { add_rows, are_sums }
import ./fourier { Fourier }
import ./schoolbook { FactorBounds }
import ./tiled { Factors, max_unrolled, set_padded }
import ./transform { Complex }

pub type Multiplier = schoolbook(Schoolbook) | fourier(Transformer)

pub type Schoolbook {
  pub readonly layout: ProofOnly<Layout>,
  span: Span,
  base: Base,
  padded: List<F64>,
}
  claim @layout.method == :schoolbook(@span) and identical(@base, @layout.base)

// A transform and its scratch space.
pub type Transformer {
  layout: Layout,
  pub readonly fourier: Fourier,
  pub work: List<Complex>,
  factor: List<F64>,        // The last right-hand factor, since the next is often the same.
  spectrum: List<Complex>,  // That factor's spectrum.
}
  claim @layout.method is :fourier(_)

pub spec fn Multiplier.layout(self) -> Layout {
  match self {
    :schoolbook(method) => method.layout
    :fourier(transformer) => transformer.layout
  }
}

// Only these layouts' products are proved.
pub spec fn is_unrolled(layout: Layout) -> Bool {
  layout.method is :schoolbook(_) and layout.size <= max_unrolled
}

// Says whether the factors are small enough for exact columns within `bound`.
pub spec fn can_multiply(layout: Layout, a: [F64], b: [F64], bound: Int) -> Bool {
  opaque

  any bounds: FactorBounds { leave_room(bounds, layout, a, b, bound) }
}

pub spec fn leave_room(
  bounds: FactorBounds,
  layout: Layout,
  a: [F64],
  b: [F64],
  bound: Int,
) -> Bool {
  n = layout.size
  bounds.allow(a, b, n, layout.width)
    and n * (1 << (layout.width - 1)) + n * (bounds.bases + 1) <= bound
    and bounds.bases + n <= layout.max_highest
}

// Says whether the words are the product's columns, and a reduction can take them.
pub spec fn is_product(layout: Layout, words: [F64], a: [F64], b: [F64], bound: Int) -> Bool {
  not can_multiply(layout, a, b, bound)
    or (layout.are_reducible(words, bound)
      and layout.columns_value(words) == layout.number_in(a) * layout.number_in(b))
}

// Says whether columns within `bound` have had a product added exactly, if there was room for it.
pub spec fn has_grown(
  layout: Layout,
  after: [F64],
  before: [F64],
  sign: Int,
  a: [F64],
  b: [F64],
  bound: Int,
  growth: Int,
) -> Bool {
  not (sign is 1 | -1
      and can_multiply(layout, a, b, growth)
      and layout.are_columns(before, bound)
      and bound + growth <= max_bound)
    or (layout.are_columns(after, bound + growth)
      and layout.columns_value(after)
        == layout.columns_value(before) + sign * (layout.number_in(a) * layout.number_in(b)))
}

// Says whether the words above a product's rows are zero.
pub spec fn is_clear(layout: Layout, words: [F64]) -> Bool {
  every k in (2 * layout.size + lanes - 1) / lanes * lanes..words.size { identical(words[k], 0.0) }
}

pub fn Multiplier.new(layout: Layout) -> Multiplier {
  claim identical(result.layout(), layout)

  match layout.method {
    :scalar => panic("those limbs aren't in floats")
    :schoolbook(span) => {
      padded = if span.size > max_unrolled {
        tiled.padded(List.filled(layout.word_count, 0.0))
      } else {
        []
      }

      :schoolbook(Schoolbook { layout: proof_only(layout), span, base: layout.base, padded })
    }
    :fourier(grid) => {
      fourier = Fourier.new(grid, layout.width)
      factor = List.filled(layout.word_count, 0.0)
      :fourier(Transformer {
        layout,
        work: fourier.zeros(),
        factor,
        spectrum: fourier.zeros(),
        fourier,
      })
    }
  }
}

// Sets the columns to those of a * b.
pub inline fn Multiplier.multiply(edit self, edit columns: [F64], a: [F64], b: [F64]) {
  claim identical(@layout(), (old self).layout())
  claim if is_unrolled(@layout()) { is_updated(@layout(), columns, old columns, :set, a, b) }

  match edit self {
    :schoolbook(method) => method.put_product(edit columns, :set, a, b)
    :fourier(transformer) => transformer.multiply(edit columns, a, b)
  }
}

// Sets the columns to those of a * a.
pub inline fn Multiplier.square(edit self, edit columns: [F64], a: [F64]) {
  claim identical(@layout(), (old self).layout())
  claim if is_unrolled(@layout()) { is_updated(@layout(), columns, old columns, :set, a, a) }

  match edit self {
    :schoolbook(method) => method.square(edit columns, a)
    :fourier(transformer) => transformer.square(edit columns, a)
  }
}

// What's done with a product's columns. They're added times a sign.
pub type Update = set | add(i32)

pub spec fn is_updated(
  layout: Layout,
  after: [F64],
  before: [F64],
  update: Update,
  a: [F64],
  b: [F64],
) -> Bool {
  match update {
    :set => not is_clear(layout, before)
      or (is_clear(layout, after) and every bound: Bound { is_product(layout, after, a, b, bound) })
    :add(sign) => every bound: Bound {
      every growth: Bound { has_grown(layout, after, before, sign, a, b, bound, growth) }
    }
  }
}

pub inline fn Schoolbook.put_product(
  edit self,
  edit columns: [F64],
  update: Update,
  a: [F64],
  b: [F64],
) {
  claim if is_unrolled(@layout) { is_updated(@layout, columns, old columns, update, a, b) }

  match @span {
    :of_7 => @put_sized<7>(edit columns, update, a, b)
    :of_14 => @put_sized<14>(edit columns, update, a, b)
    :of_23 => @put_sized<23>(edit columns, update, a, b)
    :of_31 => @put_sized<31>(edit columns, update, a, b)
    :of_44 => @put_by_tiles<44>(edit columns, update, a, b)
    :of_49 => @put_by_tiles<49>(edit columns, update, a, b)
    :of_68 => @put_by_tiles<68>(edit columns, update, a, b)
    :of_95 => @put_by_tiles<95>(edit columns, update, a, b)
  }
}

inline fn Schoolbook.square(edit self, edit columns: [F64], a: [F64]) {
  match @span {
    :of_7 => @square_sized<7>(edit columns, a)
    :of_14 => @square_sized<14>(edit columns, a)
    :of_23 => @square_sized<23>(edit columns, a)
    :of_31 => @square_sized<31>(edit columns, a)
    :of_44 => @square_by_tiles<44>(edit columns, a)
    :of_49 => @square_by_tiles<49>(edit columns, a)
    :of_68 => @square_by_tiles<68>(edit columns, a)
    :of_95 => @square_by_tiles<95>(edit columns, a)
  }
}

simd fn Schoolbook.put_sized<n>(self, edit columns: [F64], update: Update, a: [F64], b: [F64]) {
  proved require @layout.size == n
  claim is_updated(@layout, columns, old columns, update, a, b)

  edit words = columns[..(2 * n + lanes - 1) / lanes * lanes]
  product = product_rows<n>(@base, a, b, @layout)
  match update {
    :set => put_rows(edit words, product)
    :add(sign) => add_rows(edit words, sign, product)
  }

  proof rows_are_put(@layout, columns, old columns, update, words_in(product), a, b)
}

simd fn Schoolbook.square_sized<n>(self, edit columns: [F64], a: [F64]) {
  proved require @layout.size == n
  claim is_updated(@layout, columns, old columns, :set, a, a)

  square = square_rows<n>(@base, a, @layout)
  put_rows(edit columns, square)
  proof rows_are_put(@layout, columns, old columns, :set, words_in(square), a, a)
}

// Returns the columns of a * b in registers.
pub inline fn product_rows<n>(
  base: Base,
  a: [F64],
  b: [F64],
  layout: ProofOnly<Layout>,
) -> Rows<2 * n> {
  claim every bound: Bound {
    if layout.size == n and base.width == layout.width {
      is_product(layout, words_in(result), a, b, bound)
    }
  } by {
    unfold can_multiply(layout, a, b, bound)
  }

  schoolbook.product<n>(base, a, b)
}

// Within one row, half the products are no fewer rows of them.
pub inline fn square_rows<n>(base: Base, a: [F64], layout: ProofOnly<Layout>) -> Rows<2 * n> {
  claim every bound: Bound {
    if layout.size == n and base.width == layout.width {
      is_product(layout, words_in(result), a, a, bound)
    }
  } by {
    unfold can_multiply(layout, a, a, bound)
  }

  if n <= lanes { schoolbook.product<n>(base, a, a) } else { schoolbook.square<n>(base, a) }
}

simd fn Schoolbook.put_by_tiles<n>(
  edit self,
  edit columns: [F64],
  update: Update,
  a: [F64],
  b: [F64],
) {
  edit words = columns[..(2 * n + lanes - 1) / lanes * lanes]
  set_padded<n>(edit @padded, b, if update is :add(sign) { F64(sign) } else { 1.0 })
  factors = Factors<n> { a, b: @padded, size: @span.size }
  factors.each_row(@base, 0, 2 * n, (row, product) => {
    at = row * lanes
    put_row(edit words, at, if update is :set { product } else { plus(product, row_at(words, at)) })
  })
}

simd fn Schoolbook.square_by_tiles<n>(edit self, edit columns: [F64], a: [F64]) {
  edit words = columns[..(2 * n + lanes - 1) / lanes * lanes]
  set_padded<n>(edit @padded, a, 2.0)
  factors = Factors<n> { a, b: @padded, size: @span.size, is_square: true }
  factors.each_row(@base, 0, 2 * n, (row, square) => put_row(edit words, row * lanes, square))
}

fn Transformer.multiply(edit self, edit columns: [F64], a: [F64], b: [F64]) {
  @set_factor(b)
  @fourier.multiply(edit @work, a, @spectrum)
  @set_columns(edit columns)
}

fn Transformer.square(edit self, edit columns: [F64], a: [F64]) {
  @fourier.square(edit @work, a)
  @set_columns(edit columns)
}

// Adds the spectrum of a * b, times a sign.
pub fn Transformer.add_product(edit self, edit sum: [Complex], sign: F64, a: [F64], b: [F64]) {
  @set_factor(b)
  @fourier.add_product(edit sum, sign, a, @spectrum, edit @work)
}

fn Transformer.set_factor(edit self, limbs: [F64]) {
  if are_equal(limbs, @factor) { return }
  @factor.copy_from(limbs)
  @fourier.set_spectrum(edit @spectrum, limbs)
}

simd fn are_equal(a: [F64], b: [F64]) -> Bool {
  for index in 0..a.size / lanes {
    (x, y) = (row_at(a, index * lanes), row_at(b, index * lanes))
    var differences: u8 = 0
    for lane in 0..lanes {
      differences |= if x[lane] != y[lane] { u8(1) << lane } else { 0 }
    }

    if differences != 0 { return false }
  }

  true
}

fn Transformer.set_columns(self, edit columns: [F64]) {
  columns.fill(0.0)
  @add_columns(edit columns, @work)
}

// Adds the columns of a product, or a sum of them, given its coefficients. The highest column takes
// back what it would pass up.
pub fn Transformer.add_columns(self, edit columns: [F64], coefficients: [Complex]) {
  count = 2 * @layout.size
  passed = @fourier.add_columns(edit columns[..in_rows(count)], coefficients) + columns[count]
  if passed != 0.0 {
    columns[count - 1] += passed / @layout.base.inverse
    columns[count] = 0.0
  }
}
