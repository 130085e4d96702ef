import random { Rng }
import ../core/helpers { Pattern, sample_limbs }
import ./samples { value_of_ints }

fn sample(edit rng: Rng, pattern: Pattern, bound: Int) -> Triple {
  limbs = sample_limbs(edit rng, pattern, 3, bound)
  [limbs[0], limbs[1], limbs[2]]
}

test "products keep their value as they spill or carry" (seed: u64, left: Pattern, right: Pattern) {
  var rng = random.new(seed)
  (a, b) = (sample(edit rng, left, 1 << 48), sample(edit rng, right, 1 << 48))
  expected = value_of_ints(a, triple_width).mul(value_of_ints(b, triple_width))
  expect value_of_ints(spilled(product(a, b)), triple_width) == expected
  expect value_of_ints(carried(product(a, b)), triple_width) == expected
  expect square(a) == product(a, a)
}

test "a sum has the columns of its products" (seed: u64, left: Pattern, right: Pattern) {
  var rng = random.new(seed)
  (a, b) = (sample(edit rng, left, max_bound), sample(edit rng, right, max_bound))
  var sum = TripleSum.of(a)
  expect sum.columns() == product(a, [1, 0, 0])
  sum.add(1, a, b)
  sum.add(-1, a, [1, 0, 0])
  expect sum.columns() == product(a, b)
}
