import big { Integer }
import random { Rng }
import ../core/helpers { Pattern, sample_limbs }

fn sample(edit rng: Rng, pattern: Pattern, bound: Int) -> Triple {
  limbs = sample_limbs(edit rng, pattern, 3, bound)
  [limbs[0], limbs[1], limbs[2]]
}

fn value(limbs: [Int]) -> Integer {
  var total = Integer.from_int(0)
  for limb in reverse limbs { total = total.shl(triple_width).add_int(limb) }
  total
}

test "products keep their value as they spill or carry" (seed: u64, left: Pattern, right: Pattern) {
  var rng = random.new(seed)
  (a, b) = (sample(edit rng, left, 1 << 48), sample(edit rng, right, 1 << 48))
  expect value(spilled(product(a, b))) == value(a).mul(value(b))
  expect value(carried(product(a, b))) == value(a).mul(value(b))
  expect square(a) == product(a, a)
}

test "a sum has the columns of its products" (seed: u64, left: Pattern, right: Pattern) {
  var rng = random.new(seed)
  (a, b) = (sample(edit rng, left, max_bound), sample(edit rng, right, max_bound))
  var sum = TripleSum.of(a)
  expect sum.columns() == product(a, [1, 0, 0])
  sum.add(1, a, b)
  sum.add(-1, a, [1, 0, 0])
  expect sum.columns() == product(a, b)
}
