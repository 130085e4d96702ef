// A sum of products that hasn't been reduced, with a bound on how far its columns have grown.

import ../limbs/layout { Bound, Layout, weight_of }
import ../limbs/triple { TripleSum, triple_width }
import ./column_sum { ColumnSum }
import ./engine { Engine }
import ./tracked { Sign, Tracked, product_bound, sum_bound }

type Terms = triples(TripleSum) | columns(ColumnSum)

// The bound is on the columns as they'll be once each has passed its high part to the next.
pub type TrackedSum { terms: Terms, bound: Bound }

pub fn TrackedSum.zero(engine: Engine) -> TrackedSum {
  is_scalar = engine.layout.method is :scalar
  TrackedSum {
    terms: if is_scalar {
      :triples(TripleSum.of([0; 3]))
    } else {
      :columns(ColumnSum.zero(engine.vector()))
    },
    bound: 0,
  }
}

pub inline fn TrackedSum.fits(self, layout: Layout) -> Bool {
  match @terms {
    :triples(_) => layout.method is :scalar
    :columns(sum) => sum.word_count() == layout.work_size
  }
}

// Says whether every column is a whole number within the bound. Only tests ask.
pub fn TrackedSum.is_within_bound(self, engine: Engine) -> Bool {
  match @terms {
    :triples(sum) => sum.columns().all(column => column.abs() >> triple_width <= @bound)
    :columns(sum) => (copy sum).is_within(@bound, engine.vector())
  }
}

// Adds or subtracts a * b. Returns false, and does nothing, if the bounds don't allow it.
pub inline fn TrackedSum.try_add(
  edit self,
  sign: Sign,
  a: Tracked,
  b: Tracked,
  edit engine: Engine,
) -> Bool {
  growth = product_bound(a.bound, b.bound, engine.layout) else return false
  @bound = sum_bound(@bound, growth) else return false
  match edit @terms {
    :triples(sum) => sum.add(sign.unit, a.triple(), b.triple())
    :columns(sum) => {
      weight = weight_of(a.bound, b.bound)
      sum.add(F64(sign.unit), a.floats(), b.floats(), weight, edit engine.vector())
    }
  }

  true
}

pub fn TrackedSum.carry(edit self, engine: Engine) {
  match edit @terms {
    :triples(sum) => sum = TripleSum.of(Tracked.of_wide(sum.columns(), engine).triple())
    :columns(sum) => sum.carry(engine.vector())
  }

  @bound = engine.layout.carried
}

// Returns the sum's value, and leaves zero behind.
pub fn TrackedSum.drain(edit self, edit engine: Engine) -> Tracked {
  bound = max(replace(edit @bound, 0), engine.layout.carried)
  match edit @terms {
    :triples(sum) => Tracked.of_wide(replace(edit sum, TripleSum.of([0; 3])).columns(), engine)
    :columns(sum) => Tracked.of_columns(edit sum, bound, edit engine)
  }
}
