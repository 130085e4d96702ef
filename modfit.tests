import random
import ./core/helpers { ModulusBits, Shape, from_powers, random_number, remainder, sample_modulus }

fn nat(n: u64) -> Nat { Nat.from_u64(n) }

test "zero isn't a modulus" { expect Modulus.new(Nat.zero()) fails ZeroModulus {} }

test "a number that's loaded and finished is its remainder" {
  modulus = Modulus.new(nat(10))
  expect modulus.finish(modulus.load(nat(1234))) == nat(4)
  expect modulus.finish(modulus.load(nat(10))) == nat(0)
  expect modulus.finish(modulus.load_int(-1)) == nat(9)
  expect modulus.finish(modulus.load_int(Int.min_value())) == nat(2)
}

test "every product under a small modulus is right" {
  value = each(1..=20)
  var modulus = Modulus.new(nat(u64(value)))
  for a in 0..value {
    for b in 0..value {
      product = modulus.mul(modulus.load_int(a), modulus.load_int(b))
      expect modulus.finish(product) == nat(u64(a * b % value))
    }
  }
}

test "products and squares are true remainders" (seed: u64, shape: Shape, bits: ModulusBits) {
  var rng = random.new(seed)
  value = sample_modulus(edit rng, shape, bits)
  var modulus = Modulus.new(value)
  a = random_number(edit rng, rng.below(2 * bits))
  b = random_number(edit rng, bits)
  product = modulus.mul(modulus.load(a), modulus.load(b))
  expect modulus.finish(product) == remainder(a.mul(b).to_integer(), value)
  expect modulus.finish(modulus.square(product)) == remainder(a.mul(b).pow(2).to_integer(), value)
}

test "a residue belongs to the modulus that it came from" {
  value = from_powers([200, 3])
  residue = Modulus.new(value).load_int(5)
  expect Modulus.new(value).owns(residue)
  expect not Modulus.new(from_powers([200, 4])).owns(residue)
}
