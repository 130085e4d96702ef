// Brings back a number that has outgrown its highest limb, by taking away one multiple of the
// modulus. That's a single pass, whichever way products are reduced.

import big { Nat }
import ../limbs/convert { limbs_of }
import ../limbs/layout { Layout }
import ../limbs/rows { Parts, carry, lanes, masked, minus, put_row, row_at, splat, zero_row }

pub type Trimmer {
  layout: Layout,
  negated_multiple: List<F64>,  // The multiple is from 1/8 to 1/4 of what the limbs hold.
  reciprocal: F64,              // The place value of the highest limb, over the multiple.
}

pub fn Trimmer.new(modulus: Nat, layout: Layout) -> Trimmer {
  require not modulus.is_zero()

  multiple = modulus.shl(layout.size * layout.width - 2 - modulus.bit_length()).to_integer()
  negated_multiple = limbs_of(multiple.neg(), layout.width, layout.size)
  Trimmer { layout, reciprocal: -1.0 / leading_part(negated_multiple, layout), negated_multiple }
}

// Returns the number over its highest limb's place value, nearly enough.
inline fn leading_part(limbs: [F64], layout: Layout) -> F64 {
  limbs[layout.size - 2].mul_add(layout.base.inverse, limbs[layout.size - 1])
}

// A carry pass that keeps the number's size and its remainder.
pub inline fn Trimmer.carry(self, edit limbs: [F64]) {
  if @layout.base.carry_of(limbs[@layout.size - 1]) == 0.0 {
    carry(edit limbs, @layout.base)
  } else {
    @scale(edit limbs, 1)
  }
}

// Multiplies by a factor and carries. Unless the factor is 1, the limbs have to be carried already.
//
// The quotient is rounded to the nearest, so what remains is well within what the limbs hold, and
// anything that's passed above them would cancel.
pub simd fn Trimmer.scale(self, edit limbs: [F64], factor: i32) {
  base = @layout.base
  quotient = (leading_part(limbs, @layout) * F64(factor) * @reciprocal).round()
  var below = zero_row
  for index in 0..limbs.size / lanes {
    at = index * lanes
    var parts = Parts { high: splat(base.offset), low: zero_row }
    parts.add_product(row_at(limbs, at), splat(F64(factor)))
    parts.add_product(row_at(@negated_multiple, at), splat(quotient))
    parts.high = minus(parts.high, splat(base.offset))
    put_row(edit limbs, at, base.spill(below, parts))
    below = parts.high
  }

  carry(edit limbs, base)
  last = limbs.size - lanes
  put_row(edit limbs, last, masked(row_at(limbs, last), 0, @layout.size - last))
}
