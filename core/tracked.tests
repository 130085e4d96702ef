import big { Integer }
import random { Rng }
import ../limbs/rows { in_rows, row_at }
import ../limbs/samples { heaviest_factor, value_of }
import ./helpers { Pattern, expect_panic, from_powers, random_number, remainder, sample_limbs }
import ./plan { Plan }
import ./tracked_sum { TrackedSum }

test sum_bound {
  3, 4                 => 7
  max_bound - 1, 1     => max_bound
  max_bound, 1         => none
  max_bound, max_bound => none
}

test multiple_bound {
  5, -3                       => 15
  1 << 22, -0x8000_0000       => max_bound
  (1 << 22) + 1, -0x8000_0000 => none
  max_bound, 0                => 0
}

test "a column's products may add up to 2^51 bases" {
  layout = Layout.new(46, 31, :schoolbook(:of_31))
  limit = (1 << 51) / 31
  expect product_bound(1 << 46, limit - 8, layout) is not none
  expect product_bound(1 << 46, limit + 1, layout) is none
  expect product_bound(max_bound, max_bound, layout) is none
}

fn tracked(limbs: [Int], bound: Bound, in_ints: Bool) -> Tracked {
  if in_ints {
    return Tracked { words: :triple([limbs[0], limbs[1], limbs[2]]), bound }
  }

  var floats = limbs.map(limb => F64(limb))
  floats.grow_to(in_rows(limbs.size), 0.0)
  Tracked {
    words: if limbs.size <= lanes { :row(row_at(floats, 0)) } else { :list(floats) },
    bound,
  }
}

fn floats_of(number: Tracked) -> List<F64> {
  if number.words is :triple(limbs) { limbs.map(limb => F64(limb)) } else { copy number.floats() }
}

test "sums and multiples that reach the limit are exact" {
  (in_ints, size) = each((true, 3), (false, 7), (false, 14))
  zeros = List.filled(size - 3, 0)
  var number = tracked([(1 << 51) - 1, -(1 << 51), 5] + zeros, 1 << 51, in_ints)
  expect number.try_add(:plus, tracked([1 << 50, -(1 << 50), 1] + zeros, 1 << 50, in_ints))
  expect number.try_add(:minus, tracked([-(1 << 50), 1 << 50, 0] + zeros, 1 << 50, in_ints))
  expect number.try_scale(-2)
  expected = tracked([2 - max_bound, max_bound, -12] + zeros, max_bound, in_ints)
  expect floats_of(number) == floats_of(expected) and number.bound == max_bound
  expect not number.try_add(:plus, tracked([1, 0, 0] + zeros, 1, in_ints))
  expect not number.try_scale(2)
}

fn sample(edit rng: Rng, pattern: Pattern, layout: Layout, bound: Bound) -> Tracked {
  tracked(sample_limbs(edit rng, pattern, layout.size, bound), bound, layout.method is :scalar)
}

fn value(number: Tracked, layout: Layout) -> Integer { value_of(floats_of(number), layout.width) }

test "the largest product that's allowed is exact" (seed: u64, pattern: Pattern, extra: u8) {
  var rng = random.new(seed)
  modulus = from_powers([each(1, 3, 12, 24) * Int(extra) + 1], [0])
  var engine = Engine.new(modulus, each(Plan.all))
  layout = engine.layout
  bound = heaviest_factor(layout)
  var a = sample(edit rng, pattern, layout, bound), b = sample(edit rng, pattern, layout, bound)
  (x, y) = (value(a, layout), value(b, layout))
  expect a.try_multiply(b, edit engine) and b.try_square(edit engine)
  expect remainder(value(a, layout), modulus) == remainder(x.mul(y), modulus)
  expect remainder(value(b, layout), modulus) == remainder(y.mul(y), modulus)
  expect a.is_whole_within_bound() and b.is_whole_within_bound()
}

test "full words are carried, and carried ones scaled" (
  seed: u64,
  pattern: Pattern,
  bits: u8,
  drawn: i32,
) {
  var rng = random.new(seed)
  modulus = random_number(edit rng, Int(bits) + 1)
  engine = Engine.new(modulus, each(Plan.all))
  layout = engine.layout
  (bound, factor) = each((max_bound, 1), (layout.carried, drawn), (layout.carried, i32.min_value()))
  var number = sample(edit rng, pattern, layout, bound)
  expected = remainder(value(number, layout).mul_int(factor), modulus)
  if factor == 1 { number.carry(engine) } else { number.scale_and_carry(factor, engine) }
  expect remainder(value(number, layout), modulus) == expected
  expect number.bound == layout.carried and number.is_whole_within_bound()
}

test "just past the proved lengths, factors that have outgrown their bound make a product panic" {
  var rng = random.new(1)
  (plan, bits) = each((Plan.folding, 1374), (Plan.barrett, 1418))
  engine = Engine.new(from_powers([bits], [0]), plan)
  layout = engine.layout

  // The highest limb is zero, since a reduction has a check of its own on the highest column.
  limbs = sample_limbs(edit rng, :highest, layout.size - 1, 8 * layout.carried) + [0]
  overgrown = tracked(limbs, layout.carried, false)
  expect_panic(() => {
    var product = copy overgrown, own = copy engine
    _ = product.try_multiply(overgrown, edit own)
  })

  expect_panic(() => {
    var sum = TrackedSum.zero(engine), own = copy engine
    _ = sum.try_add(:plus, overgrown, overgrown, edit own)
  })
}
