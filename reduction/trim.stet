// Brings back a number that has outgrown its highest limb, by taking away one multiple of the
// modulus. That's a single pass, whichever way products are reduced.

part lemmas/trim

import big { Nat }
import ../limbs/convert { limb_in, limbs_of }
import ../limbs/floats { bases_in, floats_round_right, is_whole_within }
import ../limbs/layout { Layout }
import ../limbs/meaning { modulo, two_to, whole, wholes }
import ../limbs/rows {
  Base, Lane, Parts, carry, carry_is_exact, lanes, masked, max_bound, minus, put_row, row_at, splat,
  zero_row,
}
import ./barrett { multiple_under }

// A quotient is estimated from the highest limb, and this many bits of the next.
const extra_bits = 9

// The reciprocal is of two to the power of this, in bases.
const precision = 44

pub type Trimmer {
  pub readonly modulus: ProofOnly<Nat>,
  pub readonly layout: Layout,
  negated_multiple: List<F64>,
  reciprocal: Int,
}
  claim @layout.is_number(@negated_multiple, 1 << (@layout.width - 1))
  claim modulo(@multiple(), @modulus.value()) == 0

  // The multiple is from 1/8 to 1/4 of what the limbs hold.
  claim 4 * @multiple() <= two_to(@layout.size * @layout.width) <= 8 * @multiple()
  claim barrett.is_reciprocal(
    @reciprocal,
    -leading(@negated_multiple, @layout),
    1 << (@layout.width + precision),
  )

spec fn Trimmer.multiple(self) -> Int { -@layout.number_in(@negated_multiple) }

spec fn leading(limbs: [F64], layout: Layout) -> Int {
  if limbs.size < layout.size { return 0 }
  whole(limbs[layout.size - 1]) * (1 << extra_bits)
    + whole(limbs[layout.size - 2]).floor_div(1 << (layout.width - extra_bits))
}

pub fn Trimmer.new(modulus: Nat, layout: Layout) -> Trimmer {
  require not modulus.is_zero(), layout.method is not :scalar
  claim result.modulus == modulus and identical(result.layout, layout)

  multiple = multiple_under(modulus, layout.size * layout.width, 2).to_integer()
  negated_multiple = limbs_of(multiple.neg(), layout.width, layout.size)
  proof multiple_leads(negated_multiple, layout)

  reciprocal =
    Int((i128(1) << (layout.width + precision)) / -leading_part(negated_multiple, layout))
  Trimmer { modulus: proof_only(modulus), layout, reciprocal, negated_multiple }
}

// Returns the number in units of its extra bits' lowest place, nearly enough.
inline fn leading_part(limbs: [F64], layout: Layout) -> Int {
  claim result == leading(limbs, layout)

  limb_in(limbs[layout.size - 1]) * (1 << extra_bits)
    + (limb_in(limbs[layout.size - 2]) >> (layout.width - extra_bits))
}

// Says whether `after` is carried, and leaves the same remainder as `before` times a factor.
pub spec fn Trimmer.is_multiple(self, after: [F64], before: [F64], factor: Int) -> Bool {
  @layout.is_number(after, @layout.carried)
    and modulo(@layout.number_in(after), @modulus.value())
      == modulo(@layout.number_in(before) * factor, @modulus.value())
}

// Says whether the highest limb has nothing to carry.
pub spec fn Trimmer.is_trimmed(self, limbs: [F64]) -> Bool {
  limbs.get(@layout.size - 1) is some(highest) and 2 * whole(highest).abs() < 1 << @layout.width
}

// A carry pass that keeps the number's size and its remainder.
pub inline fn Trimmer.carry(self, edit limbs: [F64]) {
  claim if @can_scale(old limbs, 1) { @is_multiple(limbs, old limbs, 1) }
  claim if @can_scale(old limbs, 1)
      and @layout.base.carry_of((old limbs)[@layout.size - 1]) != 0.0 {
    @is_trimmed(limbs)
  }

  if @layout.base.carry_of(limbs[@layout.size - 1]) == 0.0 {
    carry(edit limbs, @layout.base)
    proof if @can_scale(old limbs, 1) {
      rows.nothing_is_dropped(@layout.base, old limbs, limbs, @layout.size)
    }
  } else {
    @scale(edit limbs, 1)
  }
}

// Unless the factor is 1, the limbs have to be carried already.
pub spec fn Trimmer.can_scale(self, limbs: [F64], factor: Int) -> Bool {
  floats_round_right()
    and @layout.is_number(limbs, if factor == 1 { max_bound } else { @layout.carried })
}

// Multiplies by a factor and carries. The quotient is rounded to the nearest, so what remains is
// well within what the limbs hold, and anything that's passed above them would cancel.
pub simd fn Trimmer.scale(self, edit limbs: [F64], factor: i32) {
  claim if @can_scale(old limbs, factor) {
    @is_multiple(limbs, old limbs, factor) and @is_trimmed(limbs)
  }

  quotient = @quotient(limbs, factor)
  combine(edit limbs, F64(factor), @negated_multiple, F64(quotient), @layout.base)
  spec spilled = limbs
  carry(edit limbs, @layout.base)
  spec carried = limbs
  last = limbs.size - lanes
  put_row(edit limbs, last, masked(row_at(limbs, last), 0, @layout.size - last))
  proof if @can_scale(old limbs, factor) {
    rest_is_exact(self, old limbs, factor, quotient, spilled, carried)
    meaning.same_limbs(wholes(limbs), wholes(carried), @layout.size, @layout.width)
  }
}

inline fn Trimmer.quotient(self, limbs: [F64], factor: i32) -> Int {
  claim if @can_scale(limbs, factor) { @leaves_little(limbs, factor, result) } by {
    quotient_leaves_little(self, limbs, factor, result)
  }

  halves =
    (i128(leading_part(limbs, @layout)) * factor * @reciprocal) >> (@layout.width + precision - 1)
  Int((halves + 1) >> 1)
}

// Sets the limbs to a multiple of themselves plus a multiple of `other`.
inline fn combine(edit limbs: [F64], factor: F64, other: [F64], times: F64, base: Base) {
  require limbs.size % lanes == 0
  claim every i in 0..limbs.size {
    identical(limbs[i], combined(old limbs, factor, other, times, base, i))
  }

  var below = zero_row
  for index in 0..limbs.size / lanes {
    spec done = index * lanes

    invariant identical(limbs[done..], (old limbs)[done..])
    invariant identical(
      below[lanes - 1],
      parts_at(old limbs, factor, other, times, base, done - 1).high,
    )
    invariant every i in 0..done {
      identical(limbs[i], combined(old limbs, factor, other, times, base, i))
    }

    at = index * lanes
    var parts = Parts { high: splat(base.offset), low: zero_row }
    parts.add_product(row_at(limbs, at), splat(factor))
    parts.add_product(row_at(other, at), splat(times))
    parts.high = minus(parts.high, splat(base.offset))

    put_row(edit limbs, at, base.spill(below, parts))
    below = parts.high
  }
}
