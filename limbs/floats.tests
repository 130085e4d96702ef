import random { Rng }

// This does nothing but have its claim tried.
fn try_rounding(a: F64, b: F64, c: F64, shift: Shift) {
  tested claim round_right(a, b, c, shift)
}

// Returns a whole number of up to `bits` bits. Many are next to a power of two, which makes ties.
fn any_whole(edit rng: Rng, bits: Size) -> F64 {
  size = if rng.chance(0.5) {
    rng.between(0, 1 << bits)
  } else {
    (1 << rng.between(0, bits)) - rng.below(2)
  }

  F64(size) * if rng.chance(0.5) { 1.0 } else { -1.0 }
}

test "floats round as the proofs assume" (seed: u64, shift: Shift) {
  var rng = random.new(seed)
  step = F64(1 << shift)
  limb = any_whole(edit rng, 53)
  digit = any_whole(edit rng, max(shift - 2, 0))
  high = (F64(each(3, -3) << 51) + any_whole(edit rng, 51)) * step
  try_rounding(limb, any_whole(edit rng, 53), digit, 0)
  try_rounding(limb, high, digit, shift)
  try_rounding(limb, digit, high, shift)
  try_rounding(limb, digit, high - limb.mul_add(digit, high), 0)
  try_rounding(high, any_whole(edit rng, 53) * step, limb, shift)
}
