import random { Rng }
import ./helpers {
  ModulusBits, Pattern, Shape, from_powers, remainder, sample_limbs, sample_modulus, value_of,
}
import ./layout { max_bound }

// Reduces full columns, as many as a number has and as many as a product has.
fn expect_reduces(edit rng: Rng, modulus: Nat, widest: Width, pattern: Pattern) {
  var folding = Folding.new(modulus, widest)
  Layout { width, size } = folding.layout
  for count in [size, folding.layout.product_size()] {
    var columns = sample_limbs(edit rng, pattern, count, max_bound)
    expected = remainder(value_of(columns, width), modulus)
    columns.grow_to(folding.layout.work_size(), 0)
    folding.reduce(edit columns, count)
    expect remainder(value_of(columns[..size], width), modulus) == expected
    expect columns[..size].all(limb => 10 * limb.abs() <= 7 * (1 << width))
  }
}

test "full columns keep their remainder" (
  seed: u64,
  shape: Shape,
  bits: ModulusBits,
  widest: Width,
  pattern: Pattern,
) {
  var rng = random.new(seed)
  expect_reduces(edit rng, sample_modulus(edit rng, shape, bits), widest, pattern)
}

test "a modulus may end anywhere in a limb, or fill a layout that has no headroom to spare" {
  var rng = random.new(1)
  shape = each(Shape.all_ones, :just_above, :crowded_top)
  modulus = sample_modulus(
    edit rng,
    shape,
    each(1, 2, 26, 27, 28, 55, 56, 446, 411, 447, 827, 828, 1691, 1727),
  )
  expect_reduces(edit rng, modulus, max_width, each(Pattern.all))
}

test "a modulus that's too long for a table alone is folded by a rule" (
  seed: u64,
  shape: Shape,
  bits: ModulusBits,
  pattern: Pattern,
) {
  var rng = random.new(seed)
  expect_reduces(edit rng, sample_modulus(edit rng, shape, 800 + bits), max_width, pattern)
}

test "a long modulus only gets a table if its top is crowded" {
  mersenne = Folding.new(from_powers([2203], [0]))
  expect mersenne.rule.place == mersenne.layout.size
  crowded = Folding.new(from_powers([2209, 2208, 0]))
  expect crowded.rule.place == crowded.layout.size + min_drop
  expect crowded.rule.runs.size == 2 and crowded.rule.drop > min_drop
}
