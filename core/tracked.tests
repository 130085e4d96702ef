import random
import /limbs/samples { sample_words, value_of }
import ./helpers { Pattern, from_powers, remainder }
import ./plan { Plan }

test sum_bound {
  3, 4                 => 7
  max_bound - 1, 1     => max_bound
  max_bound, 1         => none
  max_bound, max_bound => none
}

test multiple_bound {
  5, -3                       => 15
  1 << 22, -0x8000_0000       => max_bound
  (1 << 22) + 1, -0x8000_0000 => none
  max_bound, 0                => 0
}

test "a column's products may add up to 2^51 bases" {
  layout = Layout.new(46, 31, :schoolbook(:of_31))
  limit = (1 << 51) / 31
  expect product_bound(1 << 46, limit - 8, layout) is not none
  expect product_bound(1 << 46, limit + 1, layout) is none
  expect product_bound(max_bound, max_bound, layout) is none
}

fn tracked(limbs: [Int], bound: Bound) -> Tracked {
  var words = limbs.map(limb => F64(limb))
  words.grow_to(lanes, 0.0)
  Tracked { words: :list(words), bound }
}

test "sums and multiples that reach the limit are exact" {
  var number = tracked([(1 << 51) - 1, -(1 << 51), 5], 1 << 51)
  expect number.try_add(:plus, tracked([1 << 50, -(1 << 50), 1], 1 << 50))
  expect number.try_add(:minus, tracked([-(1 << 50), 1 << 50, 0], 1 << 50))
  expect number.try_scale(-2)
  expect number.limbs() == tracked([2 - max_bound, max_bound, -12], max_bound).limbs()
  expect number.bound == max_bound
  expect not number.try_add(:plus, tracked([1], 1)) and not number.try_scale(2)
}

test "the largest product that's allowed is exact" (seed: u64, pattern: Pattern, extra: u8) {
  var rng = random.new(seed)
  modulus = from_powers([each(1, 3, 12, 24) * Int(extra) + 1], [0])
  var engine = Engine.new(modulus, each(Plan.all))
  (width, size) = (engine.layout.width, engine.layout.size)
  bound = Int(u64(engine.layout.max_weight - 1).isqrt() << 24)
  var a = Tracked { words: :list(sample_words(edit rng, pattern, size, bound)), bound }
  var b = Tracked { words: :list(sample_words(edit rng, pattern, size, bound)), bound }
  (x, y) = (value_of(a.limbs(), width), value_of(b.limbs(), width))
  expect a.try_multiply(b, edit engine) and b.try_square(edit engine)
  expect remainder(value_of(a.limbs(), width), modulus) == remainder(x.mul(y), modulus)
  expect remainder(value_of(b.limbs(), width), modulus) == remainder(y.mul(y), modulus)
}
