import random
import ./helpers { ModulusBits, Shape, random_number, remainder, sample_modulus }

fn expect_bezout(number: Nat, modulus: Nat) {
  found = extended_gcd(number, modulus)
  expect found.divisor == number.gcd(modulus)
  expect remainder(found.factor.mul(number.to_integer()), modulus)
    == remainder(found.divisor.to_integer(), modulus)
  expect found.factor.magnitude.compare(modulus) < 0
}

test "every pair of small numbers has its divisor and factor" {
  for modulus in u64(1)..=60 {
    for number in 0..modulus { expect_bezout(Nat.from_u64(number), Nat.from_u64(modulus)) }
  }
}

test "numbers near either end, and with any common factor, have theirs" (
  seed: u64,
  shape: Shape,
  bits: ModulusBits,
) {
  var rng = random.new(seed)
  modulus = sample_modulus(edit rng, shape, bits)
  offset = random_number(edit rng, rng.between(0, bits)).to_integer().mul_int(each(1, -1))
  common = random_number(edit rng, each(1, rng.between(1, 200)))
  expect_bezout(remainder(offset, modulus).mul(common), modulus.mul(common))
}

// Returns two numbers whose steps have quotients of up to `max_bits` bits. At 1, they're Fibonacci
// numbers, which take the most steps.
fn with_quotients(seed: u64, count: Size, max_bits: Size) -> (Nat, Nat) {
  var rng = random.new(seed), large = Nat.from_u64(2), small = Nat.from_u64(1)
  for _ in 0..count {
    quotient = random_number(edit rng, if rng.chance(0.5) { 1 } else { rng.between(1, max_bits) })
    (large, small) = (large.mul(quotient).add(small), large)
  }

  (large, small)
}

test "steps from the leading bits are Euclid's own, whatever their quotients" (
  seed: u64,
  count: u8,
) {
  (large, small) = with_quotients(seed, count, each(1, 4, 33, 130))
  expect_bezout(small, large)

  steps = certain_steps(large, small)
  var plain = no_steps, a = copy large, b = copy small
  while plain != steps and a.div_rem(b) is some(division) {
    plain = plain.followed_by(Int(try division.quotient.to_u64()))
    (a, b) = (b, division.remainder)
  }

  expect plain == steps
}

test "the leading bits settle steps that take off about half as many bits" {
  (large, small) = with_quotients(each(1, 2, 3), 200, each(1, 4))
  expect certain_steps(large, small).small.small.abs() >= 1 << 25
}
