// Multiplies and reduces limbs that are kept in floats.

import big { Nat }
import ../limbs/layout { Bound, Layout }
import ../limbs/rows { Rows, lanes, put_rows }
import ../products/multiplier { Multiplier }
import ../products/schoolbook
import ../reduction/barrett { Barrett }
import ../reduction/folding { Folding, has_spare_bits }
import ../reduction/long_barrett { LongBarrett }
import ../reduction/trim { Trimmer }
import ./plan { Plan }

type Reducer = folding(Folding) | barrett(Barrett) | long_barrett(LongBarrett)

pub type VectorEngine {
  pub readonly modulus: ProofOnly<Nat>,
  pub readonly layout: Layout,
  pub readonly trimmer: Trimmer,
  pub multiplier: Multiplier,
  reducer: Reducer,
  columns: List<F64>,  // Scratch space.
}
  claim @trimmer.modulus == @modulus and identical(@trimmer.layout, @layout)

pub fn VectorEngine.new(modulus: Nat, layout: Layout, plan: Plan) -> VectorEngine {
  require not modulus.is_zero(), layout.method is not :scalar
  proved require if plan is :folding { has_spare_bits(layout, modulus) }
  claim result.modulus == modulus and identical(result.layout, layout)

  multiplier = Multiplier.new(layout)
  reducer: Reducer = match (plan, multiplier) {
    (:folding, _) => :folding(Folding.new(modulus, layout))
    (:barrett, :schoolbook(_)) => :barrett(Barrett.new(modulus, layout))
    (:barrett, :fourier(transformer)) =>
      :long_barrett(LongBarrett.new(modulus, layout, transformer.fourier))
  }

  trimmer = Trimmer.new(modulus, layout)
  VectorEngine {
    modulus: proof_only(modulus),
    layout,
    trimmer,
    multiplier,
    reducer,
    columns: List.filled(layout.work_size, 0.0),
  }
}

// Sets a to a * b, reduced and carried. `bound` is that of the product's columns.
pub inline fn VectorEngine.multiply(edit self, edit a: [F64], b: [F64], bound: Bound) {
  if @layout.size == 14 {
    @multiply_short<14>(edit a, b, bound)
  } else {
    @multiply_long(edit a, b, bound)
  }
}

// Sets a to a * a, in the same way.
pub inline fn VectorEngine.square(edit self, edit a: [F64], bound: Bound) {
  if @layout.size == 14 { @square_short<14>(edit a, bound) } else { @square_long(edit a, bound) }
}

// A short number is multiplied and reduced without leaving the registers.
pub simd fn VectorEngine.multiply_short<n>(self, edit a: [F64], b: [F64], bound: Bound) {
  @reducer.reduce_short<n>(edit a, schoolbook.product<n>(@layout.base, a, b), bound)
}

// Within one row, half the products are no fewer rows of them.
pub simd fn VectorEngine.square_short<n>(self, edit a: [F64], bound: Bound) {
  base = @layout.base
  columns = if n <= lanes {
    schoolbook.product<n>(base, a, a)
  } else {
    schoolbook.square<n>(base, a)
  }

  @reducer.reduce_short<n>(edit a, columns, bound)
}

fn VectorEngine.multiply_long(edit self, edit a: [F64], b: [F64], bound: Bound) {
  @multiplier.multiply(edit @columns, a, b)
  @reducer.reduce(edit a, edit @columns, bound, edit @multiplier)
}

fn VectorEngine.square_long(edit self, edit a: [F64], bound: Bound) {
  @multiplier.square(edit @columns, a)
  @reducer.reduce(edit a, edit @columns, bound, edit @multiplier)
}

// Sets `result` to carried limbs that leave the same remainder as the columns. Those are within
// `bound`, and are used up.
pub fn VectorEngine.reduce(edit self, edit result: [F64], edit columns: [F64], bound: Bound) {
  @reducer.reduce(edit result, edit columns, bound, edit @multiplier)
}

inline fn Reducer.reduce(
  edit self,
  edit result: [F64],
  edit columns: [F64],
  bound: Bound,
  edit multiplier: Multiplier,
) {
  match edit self {
    :folding(folding) => folding.reduce(edit result, edit columns)
    :barrett(barrett) => barrett.reduce(edit result, edit columns, bound)
    :long_barrett(barrett) => {
      :fourier(transformer) = edit multiplier else panic("a long number has a transform")
      barrett.reduce(edit result, edit columns, edit transformer)
    }
  }
}

inline fn Reducer.reduce_short<n>(self, edit result: [F64], columns: Rows<2 * n>, bound: Bound) {
  match self {
    :folding(folding) => put_rows(edit result, folding.reduced<n>(columns, bound))
    :barrett(barrett) => put_rows(edit result, barrett.reduced<n>(columns, bound))
    :long_barrett(_) => panic("the number is short")
  }
}
