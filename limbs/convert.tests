import random
import ../core/helpers { random_number }
import ./samples { largest, value_of }

test "a number is the value of its limbs" (seed: u64, bits: u8, width: Width, negative: Bool) {
  var rng = random.new(seed)
  number = Integer.from_sign_and_magnitude(negative, random_number(edit rng, bits))
  limbs = limbs_of(number, width, bits / width + 1)
  expect value_of(limbs, width) == number
  expect 2 * largest(limbs) <= 1 << width
}

test "a run of ones becomes two signed limbs" {
  ones = Integer.from_int(1).shl(120).sub_int(1)
  expect limbs_of(ones, 30, 5) == [-1.0, 0.0, 0.0, 0.0, 1.0, 0.0, 0.0, 0.0]
}
