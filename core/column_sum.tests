import random { Rng }
import ../limbs/rows { max_bound }
import ../limbs/samples { largest, sample_words, value_of }
import ./engine { Engine }
import ./helpers { Pattern, Shape, expect_panic, from_powers, remainder, sample_modulus }
import ./plan { Plan }

// These are the lengths that are kept in floats, up to the first two sizes of transform.
type FloatBits = Int where 130 <= it <= 9000

// Returns a sum whose columns are full, apart from the highest.
fn full_sum(edit rng: Rng, pattern: Pattern, highest: Int, engine: VectorEngine) -> ColumnSum {
  count = 2 * engine.layout.size
  var sum = ColumnSum.zero(engine)
  sum.columns[..count].copy_from(sample_words(edit rng, pattern, count, max_bound)[..count])
  sum.columns[count - 1] = F64(highest).copysign(sum.columns[count - 1])
  sum
}

test "a sum keeps its remainder as it's drained or carried, whatever its highest column" (
  seed: u64,
  shape: Shape,
  bits: FloatBits,
  pattern: Pattern,
) {
  var rng = random.new(seed)
  modulus = sample_modulus(edit rng, shape, bits)
  var engine = copy Engine.new(modulus, each(Plan.all)).vector()
  layout = engine.layout
  limit = layout.max_highest
  for highest in [limit, limit + 1, 1 << rng.between(layout.width - 2, 53), max_bound] {
    var sum = full_sum(edit rng, pattern, highest, engine), carried = copy sum
    expected = remainder(value_of(sum.columns, layout.width), modulus)
    var result = List.filled(layout.word_count, 1.0)
    sum.drain(edit result, max_bound, edit engine)
    expect remainder(value_of(result, layout.width), modulus) == expected
    expect largest(result) <= layout.carried and largest(result[layout.size..]) == 0
    expect largest(sum.columns) == 0

    carried.carry(max_bound, engine)
    expect remainder(value_of(carried.columns[..2 * layout.size], layout.width), modulus)
      == expected
    expect largest(carried.columns) <= layout.carried
  }
}

type NextStep = add | carry | drain

// Adds 1000 * 1000 to a sum. A product that waits in a spectrum only reaches the columns at the
// next step.
fn add_a_million(take engine: VectorEngine, bound: Bound, next: NextStep) {
  layout = copy engine.layout
  var sum = ColumnSum.zero(engine), zeros = List.filled(layout.word_count, 0.0), factor = copy zeros
  factor[layout.size - 1] = 1000.0
  sum.add(1, factor, factor, layout.max_weight, bound, edit engine)
  match next {
    :add => sum.add(1, zeros, zeros, 1, bound, edit engine)
    :carry => sum.carry(bound, engine)
    :drain => sum.drain(edit zeros, bound, edit engine)
  }
}

test "a long sum panics if a column outgrows its bound" {
  engine = copy Engine.new(from_powers([each(1418, 4400)], [0]), each(Plan.all)).vector()
  next = each(NextStep.all)
  add_a_million(engine, 1_000_000, next)
  expect_panic(() => add_a_million(engine, 999_999, next))
}
