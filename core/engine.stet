// What multiplies and reduces limbs under one modulus. Its callers have to see that the bounds
// allow what they ask of it.

import big { Nat }
import ../limbs/floats { floats_round_right }
import ../limbs/layout { Layout }
import ../limbs/meaning { modulo }
import ../products/multiplier { is_unrolled }
import ../reduction/barrett
import ../reduction/folding
import ../reduction/triple_reducer { TripleReducer }
import ./plan { Plan }
import ./vector_engine { VectorEngine }

type Unit = scalar(TripleReducer) | vector(VectorEngine)

pub type Engine { pub readonly modulus: ProofOnly<Nat>, pub readonly layout: Layout, unit: Unit }
  claim match @unit {
    :scalar(reducer) => @layout.method is :scalar and reducer.modulus == @modulus
    :vector(_) => @layout.method is not :scalar
  }

// This can't be a claim on the type, since `vector` lends that engine out.
pub spec fn Engine.is_consistent(self) -> Bool {
  :vector(engine) = @unit else return true
  engine.modulus == @modulus and identical(engine.layout, @layout)
}

// A number's true remainder.
pub spec fn Engine.reduced(self, number: Int) -> Int { modulo(number, @modulus.value()) }

// The claims on sums, multiples and carry passes cover these engines.
pub spec fn Engine.has_proved_sums(self) -> Bool {
  @is_consistent() and (@layout.method is :scalar or floats_round_right())
}

// The claims on products, and on sums of them, cover these.
pub spec fn Engine.has_proved_products(self) -> Bool {
  @has_proved_sums() and (@layout.method is :scalar or is_unrolled(@layout))
}

// Says whether every call is proved for a modulus of this length.
pub spec fn is_proved_length(bits: Int, plan: Plan) -> Bool {
  (in_ints, in_floats) = if plan is :folding { (85, 1373) } else { (129, 1417) }
  bits <= in_ints or (bits <= in_floats and floats_round_right())
}

pub fn layout_for(modulus: Nat, plan: Plan) -> Layout {
  match plan {
    :folding => folding.layout_for(modulus)
    :barrett => barrett.layout_for(modulus)
  }
}

pub fn Engine.new(modulus: Nat, plan: Plan) -> Engine {
  require not modulus.is_zero()
  claim result.modulus == modulus and result.is_consistent()
  claim if is_proved_length(modulus.bit_length(), plan) { result.has_proved_products() }

  layout = layout_for(modulus, plan)
  unit: Unit = match (layout.method, plan) {
    (:scalar, :folding) => :scalar(TripleReducer.by_folding(modulus, layout))
    (:scalar, :barrett) => :scalar(TripleReducer.by_barrett(modulus, layout))
    else => :vector(VectorEngine.new(modulus, layout, plan))
  }

  Engine { modulus: proof_only(modulus), layout, unit }
}

pub inline fn Engine.scalar(self) -> read TripleReducer {
  :scalar(reducer) = @unit else panic("the limbs are in floats")
  reducer
}

pub inline fn Engine.vector(self) -> edit VectorEngine {
  :vector(engine) = edit @unit else panic("the limbs are in Ints")
  engine
}
