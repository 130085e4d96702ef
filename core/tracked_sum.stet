// A sum of products that hasn't been reduced, with a bound on how far its columns have grown.

import ../limbs/layout { Bound, Layout, weight_of }
import ../limbs/meaning { remainder_will_do, remainders_add }
import ../limbs/triple { TripleSum, limbs_join, triple_base, triple_width }
import ../products/multiplier { has_grown }
import ./column_sum { ColumnSum }
import ./engine { Engine }
import ./tracked { Sign, Tracked, factors_fit, product_bound, sum_bound }

type Terms = triples(TripleSum) | columns(ColumnSum)

// The bound is on the columns as they'll be once each has passed its high part to the next.
pub type TrackedSum { terms: Terms, bound: Bound }

// Says whether the columns are the kind that a layout uses, and are whole and within the bound.
pub spec fn TrackedSum.is_sound(self, layout: Layout) -> Bool {
  match @terms {
    :triples(sum) => layout.method is :scalar and sum.is_within(triple_base * @bound / 3)
    :columns(sum) => layout.method is not :scalar and sum.is_sound(@bound, layout)
  }
}

pub spec fn TrackedSum.value(self, layout: Layout) -> Int {
  match @terms {
    :triples(sum) => sum.value()
    :columns(sum) => layout.columns_value(sum.columns)
  }
}

pub spec fn TrackedSum.remainder(self, engine: Engine) -> Int {
  engine.reduced(@value(engine.layout))
}

pub spec fn TrackedSum.stands_for(self, number: Int, engine: Engine) -> Bool {
  @is_sound(engine.layout) and @remainder(engine) == engine.reduced(number)
}

pub fn TrackedSum.zero(engine: Engine) -> TrackedSum {
  claim if engine.has_proved_products() { result.stands_for(0, engine) }

  is_scalar = engine.layout.method is :scalar
  TrackedSum {
    terms: if is_scalar {
      :triples(TripleSum.of([0; 3]))
    } else {
      :columns(ColumnSum.zero(engine.vector()))
    },
    bound: 0,
  }
}

pub inline fn TrackedSum.fits(self, layout: Layout) -> Bool {
  match @terms {
    :triples(_) => layout.method is :scalar
    :columns(sum) => sum.word_count() == layout.work_size
  }
}

// Says whether every column is a whole number within the bound. Only tests ask.
pub fn TrackedSum.is_whole_within_bound(self, engine: Engine) -> Bool {
  match @terms {
    :triples(sum) => sum.columns().all(column => column.abs() >> triple_width <= @bound)
    :columns(sum) => (copy sum).is_whole_within(@bound, engine.vector())
  }
}

// Adds or subtracts a * b. Returns false, and does nothing, if the bounds don't allow it.
pub inline fn TrackedSum.try_add(
  edit self,
  sign: Sign,
  a: Tracked,
  b: Tracked,
  edit engine: Engine,
) -> Bool {
  spec layout = old engine.layout
  claim result
    == (product_bound(a.bound, b.bound, layout) is some(added)
      and sum_bound(old @bound, added) is not none)
  claim result or identical(self, old self)
  claim if (old engine).is_consistent() { engine.is_consistent() }
  claim if result
      and engine.has_proved_products()
      and (old self).is_sound(layout)
      and a.is_sound(layout)
      and b.is_sound(layout) {
    @stands_for(
      (old self).remainder(engine) + sign.unit * (a.remainder(engine) * b.remainder(engine)),
      engine,
    )
  } by {
    factors_fit(a, b, engine)
    remainders_add(
      (old self).value(layout),
      sign.unit,
      a.value(layout) * b.value(layout),
      engine.modulus.value(),
    )
    remainder_will_do(
      (old self).remainder(engine),
      sign.unit,
      a.remainder(engine) * b.remainder(engine),
      engine.modulus.value(),
    )
  }

  // Products that share an inverse transform are within its bound on errors, all together.
  claim if result
      and engine.is_consistent()
      and layout.method is :fourier(_)
      and (old @terms, @terms) is (:columns(earlier), :columns(later)) {
    later.has_taken(earlier, weight_of(a.bound, b.bound), layout)
  }

  growth = product_bound(a.bound, b.bound, engine.layout) else return false
  @bound = sum_bound(@bound, growth) else return false
  match edit @terms {
    :triples(sum) => sum.add(sign.unit, a.triple(), b.triple())
    :columns(sum) => {
      weight = weight_of(a.bound, b.bound)
      spec before = sum.columns
      sum.add(sign.unit, a.floats(), b.floats(), weight, @bound, edit engine.vector())
      prove if engine.has_proved_products() {
        has_grown(
          layout,
          sum.columns,
          before,
          sign.unit,
          a.float_words(),
          b.float_words(),
          old @bound,
          growth,
        )
      }
    }
  }

  true
}

pub fn TrackedSum.carry(edit self, engine: Engine) {
  claim @bound == engine.layout.carried
  claim if engine.has_proved_products() and (old self).is_sound(engine.layout) {
    @stands_for((old self).remainder(engine), engine)
  }

  match edit @terms {
    :triples(sum) => {
      number = Tracked.of_wide(sum.columns(), engine)
      proof limbs_join(number.limbs())
      sum = TripleSum.of(number.triple())
    }
    :columns(sum) => sum.carry(@bound, engine.vector())
  }

  @bound = engine.layout.carried
}

// Returns the sum's value, and leaves zero behind.
pub fn TrackedSum.drain(edit self, edit engine: Engine) -> Tracked {
  proved require engine.is_consistent()
  claim if engine.has_proved_products() and (old self).is_sound(engine.layout) {
    result.stands_for((old self).remainder(engine), engine) and @stands_for(0, engine)
  }

  bound = max(replace(edit @bound, 0), engine.layout.carried)
  match edit @terms {
    :triples(sum) => Tracked.of_wide(replace(edit sum, TripleSum.of([0; 3])).columns(), engine)
    :columns(sum) => Tracked.of_columns(edit sum, bound, edit engine)
  }
}
