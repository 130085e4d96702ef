import random
import ../limbs/layout { Grid }
import ../limbs/samples { heaviest_factor, largest, sample_words, value_of }
import ./engine { layout_for }
import ./helpers { Pattern, Shape, expect_panic, from_powers, remainder, sample_modulus }

// A modulus only gets six planes from 171 million bits, so here a short one is given them.
test "the heaviest products keep their remainder with six planes" (
  seed: u64,
  shape: Shape,
  pattern: Pattern,
) {
  var rng = random.new(seed)
  (width, size) = (6 * rng.between(5, 8), rng.between(90, 127))
  layout = Layout.new(width, size, :fourier(Grid { planes: 6, points: 128 }))
  modulus = sample_modulus(edit rng, shape, size * width - 56)
  var engine = VectorEngine.new(modulus, layout, each(Plan.all))
  factor = sample_words(edit rng, pattern, size, heaviest_factor(layout))
  var product = copy factor, square = copy factor
  engine.multiply(edit product, factor, layout.column_bound(layout.max_weight))
  engine.square(edit square, layout.column_bound(layout.max_weight))
  expected = remainder(value_of(factor, width).pow(2), modulus)
  for limbs in [product, square] {
    expect remainder(value_of(limbs, width), modulus) == expected
    expect largest(limbs) <= layout.carried and largest(limbs[size..]) == 0
  }
}

// These are the first length of each size of tiled product under Barrett, and two for transforms.
const checked_lengths = [1418, 2061, 2296, 3120, 4400, 9000]

type Operation = multiply | square | reduce

fn run(take engine: VectorEngine, operation: Operation, factor: [F64], bound: Bound) {
  var limbs = copy factor, columns = copy factor
  columns.grow_to(engine.layout.work_size, 0.0)
  match operation {
    :multiply => engine.multiply(edit limbs, factor, bound)
    :square => engine.square(edit limbs, bound)
    :reduce => engine.reduce(edit limbs, edit columns, bound)
  }
}

test "a long product panics if a column outgrows its bound" {
  (modulus, plan) = (from_powers([each(checked_lengths)], [0]), each(Plan.all))
  engine = VectorEngine.new(modulus, layout_for(modulus, plan), plan)
  var factor = List.filled(engine.layout.word_count, 0.0)
  factor[each(0, engine.layout.size - 1)] = 1000.0
  operation = each(Operation.multiply, Operation.square)
  run(engine, operation, factor, 1_000_000)
  expect_panic(() => run(engine, operation, factor, 999_999))
}

test "a long reduction panics if it leaves a limb that isn't carried" {
  (modulus, plan) = (from_powers([1500], [0]), each(Plan.all))
  engine = VectorEngine.new(modulus, Layout.new(40, 44, :schoolbook(:of_44)), plan)
  wider = VectorEngine.new(modulus, Layout.new(44, 44, :schoolbook(:of_44)), plan)
  faulty = VectorEngine { ..engine, reducer: wider.reducer }
  var rng = random.new(1)
  factor = sample_words(edit rng, :scattered, 44, 1 << 41)
  operation = each(Operation.all)
  run(engine, operation, factor, 1 << 50)
  expect_panic(() => run(faulty, operation, factor, 1 << 50))
}
