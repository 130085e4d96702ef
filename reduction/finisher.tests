import random
import ../core/helpers { ModulusBits, Pattern, Shape, remainder, sample_modulus }
import ../limbs/convert { limbs_of }
import ../limbs/rows { max_bound }
import ../limbs/samples { int_of, sample_words, value_of }
import ./barrett
import ./folding

fn layouts(modulus: Nat) -> List<Layout> {
  [barrett.layout_for(modulus), folding.layout_for(modulus)]
}

test "limbs give their remainder however far they've grown" (
  seed: u64,
  shape: Shape,
  bits: ModulusBits,
  pattern: Pattern,
) {
  var rng = random.new(seed)
  modulus = sample_modulus(edit rng, shape, bits)
  for layout in layouts(modulus) {
    limbs = sample_words(edit rng, pattern, layout.size, each(1, layout.carried, max_bound))
    expected = remainder(value_of(limbs, layout.width), modulus)
    expect Finisher.new(modulus, layout)
        .finish(i => int_of(limbs[i]), proof_only(Source { limbs: [] }))
      == expected
  }
}

test "a number that's next to a multiple gives its remainder" (
  seed: u64,
  shape: Shape,
  bits: ModulusBits,
) {
  var rng = random.new(seed)
  modulus = sample_modulus(edit rng, shape, bits)
  number = modulus.to_integer().mul_int(each(-3, 0, 1)).add_int(each(-1, 0, 1))
  for layout in layouts(modulus) {
    limbs = limbs_of(number, layout.width, layout.size)
    expect Finisher.new(modulus, layout)
        .finish(i => int_of(limbs[i]), proof_only(Source { limbs: [] }))
      == remainder(number, modulus)
  }
}

test "a guess at a quotient is mended, whether it's 2 too large or fills its word" {
  (top, ones) = (u64(1) << 63, u64.max_value())
  divisor = [ones, top]
  for words in [[0, 0, top - 1], [0, 0, top], [ones, ones - 1, top], [0, ones, top - 1]] {
    var part = copy words
    divide_step(edit part, divisor)
    expect Nat.from_limbs(part)
      == remainder(Nat.from_limbs(words).to_integer(), Nat.from_limbs(divisor))
  }
}
