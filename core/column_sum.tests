import random { Rng }
import ../limbs/rows { max_bound }
import ../limbs/samples { largest, sample_words, value_of }
import ./engine { Engine }
import ./helpers { Pattern, Shape, remainder, sample_modulus }
import ./plan { Plan }

// These are the lengths that are kept in floats, up to the first two sizes of transform.
type FloatBits = Int where 130 <= it <= 9000

// Returns a sum whose columns are full, apart from the highest.
fn full_sum(edit rng: Rng, pattern: Pattern, highest: Int, engine: VectorEngine) -> ColumnSum {
  count = 2 * engine.layout.size
  var sum = ColumnSum.zero(engine)
  sum.columns[..count].copy_from(sample_words(edit rng, pattern, count, max_bound)[..count])
  sum.columns[count - 1] = F64(highest).copysign(sum.columns[count - 1])
  sum
}

test "a sum keeps its remainder as it's drained or carried, whatever its highest column" (
  seed: u64,
  shape: Shape,
  bits: FloatBits,
  pattern: Pattern,
) {
  var rng = random.new(seed)
  modulus = sample_modulus(edit rng, shape, bits)
  var engine = copy Engine.new(modulus, each(Plan.all)).vector()
  layout = engine.layout
  limit = layout.max_highest
  for highest in [limit, limit + 1, 1 << rng.between(layout.width - 2, 53), max_bound] {
    var sum = full_sum(edit rng, pattern, highest, engine), carried = copy sum
    expected = remainder(value_of(sum.columns, layout.width), modulus)
    var result = List.filled(layout.word_count, 1.0)
    sum.drain(edit result, max_bound, edit engine)
    expect remainder(value_of(result, layout.width), modulus) == expected
    expect largest(result) <= layout.carried and largest(result[layout.size..]) == 0
    expect largest(sum.columns) == 0

    carried.carry(engine)
    expect remainder(value_of(carried.columns[..2 * layout.size], layout.width), modulus)
      == expected
    expect largest(carried.columns) <= layout.carried
  }
}
