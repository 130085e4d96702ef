// What multiplies and reduces limbs under one modulus. Its callers have to see that the bounds
// allow what they ask of it.

import big { Nat }
import ../limbs/layout { Layout }
import ../reduction/barrett
import ../reduction/folding
import ../reduction/triple_reducer { TripleReducer }
import ./plan { Plan }
import ./vector_engine { VectorEngine }

type Unit = scalar(TripleReducer) | vector(VectorEngine)

pub type Engine { pub readonly layout: Layout, unit: Unit }

pub fn layout_for(modulus: Nat, plan: Plan) -> Layout {
  match plan {
    :folding => folding.layout_for(modulus)
    :barrett => barrett.layout_for(modulus)
  }
}

pub fn Engine.new(modulus: Nat, plan: Plan) -> Engine {
  require not modulus.is_zero()

  layout = layout_for(modulus, plan)
  unit: Unit = match (layout.method, plan) {
    (:scalar, :folding) => :scalar(TripleReducer.by_folding(modulus, layout))
    (:scalar, :barrett) => :scalar(TripleReducer.by_barrett(modulus, layout))
    else => :vector(VectorEngine.new(modulus, layout, plan))
  }

  Engine { layout, unit }
}

pub inline fn Engine.scalar(self) -> read TripleReducer {
  :scalar(reducer) = @unit else panic("the limbs are in floats")
  reducer
}

pub inline fn Engine.vector(self) -> edit VectorEngine {
  :vector(engine) = edit @unit else panic("the limbs are in Ints")
  engine
}
