import random
import ../limbs/layout { Grid }
import ../limbs/samples { largest, sample_words, value_of }
import ./helpers { Pattern, Shape, remainder, sample_modulus }

// A modulus only gets six planes from 171 million bits, so here a short one is given them.
test "the heaviest products keep their remainder with six planes" (
  seed: u64,
  shape: Shape,
  pattern: Pattern,
) {
  var rng = random.new(seed)
  (width, size) = (6 * rng.between(5, 8), rng.between(90, 127))
  layout = Layout.new(width, size, :fourier(Grid { planes: 6, points: 128 }))
  modulus = sample_modulus(edit rng, shape, size * width - 56)
  var engine = VectorEngine.new(modulus, layout, each(Plan.all))
  factor = sample_words(edit rng, pattern, size, Int(u64(layout.max_weight - 1).isqrt() << 24))
  var product = copy factor, square = copy factor
  engine.multiply(edit product, factor, layout.column_bound(layout.max_weight))
  engine.square(edit square, layout.column_bound(layout.max_weight))
  expected = remainder(value_of(factor, width).pow(2), modulus)
  for limbs in [product, square] {
    expect remainder(value_of(limbs, width), modulus) == expected
    expect largest(limbs) <= layout.carried and largest(limbs[size..]) == 0
  }
}
