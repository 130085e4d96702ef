import big { Integer }
import random
import ./helpers { ModulusBits, Shape, from_powers, remainder, sample_modulus, value_of }

test "2^260 folds to 608 under 2^255 - 19" {
  rule = Rule.new(from_powers([255], [4, 1, 0]), 26, 10)
  expect rule == Rule { place: 10, drop: 9, runs: [Run { position: 0, digits: [608] }] }
}

test "signed bits that are far apart get a run each" {
  rule = Rule.new(from_powers([448, 225], [0]), 28, 16)
  expect rule.runs == [Run { position: 0, digits: [1] }, Run { position: 8, digits: [-2] }]
}

test "a power of two drops its high limbs" {
  expect Rule.new(from_powers([100]), 26, 4).runs.is_empty()
}

test "the runs leave the same remainder as the place that they stand for" (
  seed: u64,
  shape: Shape,
  bits: ModulusBits,
  width: Width,
) {
  var rng = random.new(seed)
  modulus = sample_modulus(edit rng, shape, bits)
  rule = Rule.new(modulus, width, bits / width + rng.between(1, 20))
  var total = Integer.from_int(0)
  for run in rule.runs {
    total = total.add(value_of(run.digits, width).shl(run.position * width))
  }

  place_value = from_powers([rule.place * width]).to_integer()
  expect remainder(total, modulus) == remainder(place_value, modulus)
  expect total.magnitude.bit_length() + 4 <= (rule.place - rule.drop) * width
}
