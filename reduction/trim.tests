import random
import ../core/helpers { ModulusBits, Pattern, Shape, remainder, sample_modulus }
import ../limbs/rows { max_bound }
import ../limbs/samples { largest, sample_words, value_of }
import ./barrett

test "full words are carried, and carried ones scaled, with their remainders kept" (
  seed: u64,
  shape: Shape,
  bits: ModulusBits,
  pattern: Pattern,
  drawn: i32,
) {
  var rng = random.new(seed)
  modulus = sample_modulus(edit rng, shape, 130 + each(1, 8) * bits)  // It has to be in floats.
  layout = barrett.layout_for(modulus)
  trimmer = Trimmer.new(modulus, layout)
  (bound, factor) = each((max_bound, 1), (layout.carried, drawn), (layout.carried, i32.min_value()))
  var limbs = sample_words(edit rng, pattern, layout.size, bound)
  expected = remainder(value_of(limbs, layout.width).mul_int(factor), modulus)
  if factor == 1 { trimmer.carry(edit limbs) } else { trimmer.scale(edit limbs, factor) }
  expect remainder(value_of(limbs, layout.width), modulus) == expected
  expect largest(limbs) <= layout.carried and largest(limbs[layout.size..]) == 0
}
