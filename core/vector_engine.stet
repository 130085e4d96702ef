// Multiplies and reduces limbs that are kept in floats.

import big { Nat }
import ../limbs/check { magnitudes_are_within, check_bound }
import ../limbs/layout { Bound, Layout }
import ../limbs/rows { Rows, in_rows, put_rows }
import ../products/multiplier {
  Multiplier, can_multiply, is_clear, is_unrolled, is_updated, product_rows, square_rows,
}
import ../products/tiled { max_unrolled }
import ../products/transform { Complex }
import ../reduction/barrett { Barrett }
import ../reduction/folding { Folding, has_spare_bits }
import ../reduction/long_barrett { LongBarrett }
import ../reduction/trim { Trimmer }
import ./plan { Plan }

type Reducer = folding(Folding) | barrett(Barrett) | long_barrett(LongBarrett)

pub type VectorEngine {
  pub readonly modulus: ProofOnly<Nat>,
  pub readonly layout: Layout,
  pub readonly trimmer: Trimmer,
  pub readonly multiplier: Multiplier,
  reducer: Reducer,
  columns: List<F64>,  // Scratch space.
}
  claim @trimmer.modulus == @modulus and identical(@trimmer.layout, @layout)
  claim identical(@multiplier.layout(), @layout)
  claim if is_unrolled(@layout) {
    @reducer.is_for(@modulus, @layout) and is_clear(@layout, @columns)
  }

spec fn Reducer.is_for(self, modulus: Nat, layout: Layout) -> Bool {
  match self {
    :folding(folding) => folding.modulus == modulus and identical(folding.layout, layout)
    :barrett(barrett) => barrett.modulus == modulus and identical(barrett.layout, layout)
    :long_barrett(_) => false
  }
}

// Says whether the limbs are a * b, reduced and carried, where that's proved and the bound is
// right.
pub spec fn VectorEngine.has_multiplied(
  self,
  limbs: [F64],
  a: [F64],
  b: [F64],
  bound: Bound,
) -> Bool {
  not (is_unrolled(@layout) and a.size == @layout.word_count and can_multiply(@layout, a, b, bound))
    or @layout.is_reduced(limbs, @layout.number_in(a) * @layout.number_in(b), @modulus.value())
}

// Says whether some words are within a bound, at the lengths where products aren't proved.
pub spec fn VectorEngine.has_checked(self, words: [F64], count: Int, bound: Bound) -> Bool {
  @layout.method is :scalar
    or is_unrolled(@layout)
    or (0 <= count <= words.size and magnitudes_are_within(words[..count], bound))
}

pub fn VectorEngine.new(modulus: Nat, layout: Layout, plan: Plan) -> VectorEngine {
  require not modulus.is_zero(), layout.method is not :scalar
  proved require if plan is :folding { has_spare_bits(layout, modulus) }
  claim result.modulus == modulus and identical(result.layout, layout)

  multiplier = Multiplier.new(layout)
  reducer: Reducer = match (plan, multiplier) {
    (:folding, _) => :folding(Folding.new(modulus, layout))
    (:barrett, :schoolbook(_)) => :barrett(Barrett.new(modulus, layout))
    (:barrett, :fourier(transformer)) =>
      :long_barrett(LongBarrett.new(modulus, layout, transformer.fourier))
  }

  trimmer = Trimmer.new(modulus, layout)
  VectorEngine {
    modulus: proof_only(modulus),
    layout,
    trimmer,
    multiplier,
    reducer,
    columns: List.filled(layout.work_size, 0.0),
  }
}

// Sets a to a * b, reduced and carried. `bound` is that of the product's columns.
pub inline fn VectorEngine.multiply(edit self, edit a: [F64], b: [F64], bound: Bound) {
  if @layout.size == 14 {
    @multiply_short<14>(edit a, b, bound)
  } else {
    @multiply_long(edit a, b, bound)
  }
}

// Sets a to a * a, in the same way.
pub inline fn VectorEngine.square(edit self, edit a: [F64], bound: Bound) {
  if @layout.size == 14 { @square_short<14>(edit a, bound) } else { @square_long(edit a, bound) }
}

// A short number is multiplied and reduced without leaving the registers.
pub simd fn VectorEngine.multiply_short<n>(self, edit a: [F64], b: [F64], bound: Bound) {
  claim if @layout.size == n { @has_multiplied(a, old a, b, bound) }

  columns = product_rows<n>(@layout.base, a, b, proof_only(@layout))
  @reducer.reduce_short<n>(edit a, columns, bound)
}

pub simd fn VectorEngine.square_short<n>(self, edit a: [F64], bound: Bound) {
  claim if @layout.size == n { @has_multiplied(a, old a, old a, bound) }

  columns = square_rows<n>(@layout.base, a, proof_only(@layout))
  @reducer.reduce_short<n>(edit a, columns, bound)
}

fn VectorEngine.multiply_long(edit self, edit a: [F64], b: [F64], bound: Bound) {
  claim @has_multiplied(a, old a, b, bound)
  claim @has_checked(a, a.size, @layout.carried)

  @multiplier.multiply(edit @columns, a, b)
  @check_columns(@columns, bound)
  @reducer.reduce(edit a, edit @columns, bound, edit @multiplier)
  @check_limbs(a)
}

fn VectorEngine.square_long(edit self, edit a: [F64], bound: Bound) {
  claim @has_multiplied(a, old a, old a, bound)
  claim @has_checked(a, a.size, @layout.carried)

  @multiplier.square(edit @columns, a)
  @check_columns(@columns, bound)
  @reducer.reduce(edit a, edit @columns, bound, edit @multiplier)
  @check_limbs(a)
}

// Adds a * b times a sign to the columns, by the schoolbook method.
pub inline fn VectorEngine.add_to_columns(
  edit self,
  edit columns: [F64],
  sign: i32,
  a: [F64],
  b: [F64],
) {
  claim if is_unrolled(@layout) { is_updated(@layout, columns, old columns, :add(sign), a, b) }

  :schoolbook(method) = edit @multiplier else panic("a long product goes in a spectrum")
  method.put_product(edit columns, :add(sign), a, b)
}

pub fn VectorEngine.add_to_spectrum(
  edit self,
  edit spectrum: [Complex],
  sign: i32,
  a: [F64],
  b: [F64],
) {
  :fourier(long) = edit @multiplier else panic("only long numbers have a spectrum")
  long.add_product(edit spectrum, F64(sign), a, b)
}

// Sets `limbs` to carried ones that leave the same remainder as the columns. Those are within
// `bound`, and are used up.
pub fn VectorEngine.reduce(edit self, edit limbs: [F64], edit columns: [F64], bound: Bound) {
  claim if is_unrolled(@layout)
      and limbs.size == @layout.word_count
      and @layout.are_reducible(old columns, bound) {
    @layout.is_reduced(limbs, @layout.columns_value(old columns), @modulus.value())
  }

  claim @has_checked(limbs, limbs.size, @layout.carried)

  @reducer.reduce(edit limbs, edit columns, bound, edit @multiplier)
  @check_limbs(limbs)
}

// Shorter products are proved to stay within their bounds, so only the longer ones are checked.
pub inline fn VectorEngine.check_columns(self, columns: [F64], bound: Bound) {
  claim @has_checked(columns, 2 * @layout.size, bound)

  if @layout.size > max_unrolled { check_bound(columns[..in_rows(2 * @layout.size)], bound) }
}

inline fn VectorEngine.check_limbs(self, limbs: [F64]) {
  if @layout.size > max_unrolled { check_bound(limbs, @layout.carried) }
}

inline fn Reducer.reduce(
  edit self,
  edit limbs: [F64],
  edit columns: [F64],
  bound: Bound,
  edit multiplier: Multiplier,
) {
  spec layout = (old multiplier).layout()
  claim identical(multiplier.layout(), layout)
  claim every modulus: Nat {
    if is_unrolled(layout) and (old self).is_for(modulus, layout) {
      is_covered = limbs.size == layout.word_count and layout.are_reducible(old columns, bound)
      @is_for(modulus, layout)
        and (is_clear(layout, columns) or not is_clear(layout, old columns))
        and (not is_covered
          or layout.is_reduced(limbs, layout.columns_value(old columns), modulus.value()))
    }
  }

  match edit self {
    :folding(folding) => folding.reduce(edit limbs, edit columns)
    :barrett(barrett) => barrett.reduce(edit limbs, edit columns, bound)
    :long_barrett(barrett) => {
      :fourier(transformer) = edit multiplier else panic("a long number has a transform")
      barrett.reduce(edit limbs, edit columns, edit transformer)
    }
  }
}

inline fn Reducer.reduce_short<n>(self, edit limbs: [F64], columns: Rows<2 * n>, bound: Bound) {
  match self {
    :folding(folding) => put_rows(edit limbs, folding.reduced<n>(columns, bound))
    :barrett(barrett) => put_rows(edit limbs, barrett.reduced<n>(columns, bound))
    :long_barrett(_) => panic("the number is short")
  }
}
