import random
import ./helpers { Pattern, random_number, sample_limbs, value_of }

test "carrying keeps the value, and leaves each limb half a base from zero" (
  seed: u64,
  pattern: Pattern,
  size: u8,
  width: Width,
) {
  var rng = random.new(seed)
  before = sample_limbs(edit rng, pattern, size, max_bound)
  var limbs = before
  carried = carry(edit limbs, width)
  expect value_of(limbs + [carried], width) == value_of(before, width)
  expect limbs.all(limb => -(1 << width) <= 2 * limb < 1 << width)
}

test "a number is the value of its limbs" (seed: u64, bits: u8, width: Width) {
  var rng = random.new(seed)
  number = random_number(edit rng, bits)
  limbs = split(number, width, bits / width + 1)
  expect value_of(limbs, width) == number.to_integer()
  expect limbs.all(limb => 2 * limb.abs() <= 1 << width)
}

test "a run of ones becomes two signed limbs" {
  expect split(Nat.from_u64(0xffff_ffff), 8, 5) == [-1, 0, 0, 0, 1]
}

test "limbs are joined however far they've grown" (
  seed: u64,
  pattern: Pattern,
  size: u8,
  width: Width,
) {
  var rng = random.new(seed)
  limbs = sample_limbs(edit rng, pattern, size, max_bound)
  expect join(limbs, width) == value_of(limbs, width)
}
