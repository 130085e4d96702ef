import big { Nat }
import modfit { Modulus, Plan, Residue }
import random
import ../core/helpers { ModulusBits, Shape, random_number, remainder, sample_modulus }
import ./common { nat }

test "every product under a small modulus is right" {
  value = each(1..=20)
  var modulus = Modulus.new(nat(value), each(Plan.all))
  for a in 0..value {
    for b in 0..value {
      product = modulus.mul(modulus.load_int(a), modulus.load_int(b))
      expect modulus.finish(product) == nat(a * b % value)
    }
  }
}

test "products and squares are true remainders" (seed: u64, shape: Shape, bits: ModulusBits) {
  var rng = random.new(seed)
  value = sample_modulus(edit rng, shape, bits)
  var modulus = Modulus.new(value, each(Plan.all))
  a = random_number(edit rng, rng.below(2 * bits))
  b = random_number(edit rng, bits)
  product = modulus.mul(modulus.load(a), modulus.load(b))
  expect modulus.finish(product) == remainder(a.mul(b).to_integer(), value)
  expect modulus.finish(modulus.square(product)) == remainder(a.mul(b).pow(2).to_integer(), value)
}

test "a residue may be scaled by zero, or by either end of an i32" {
  var modulus = Modulus.new(nat(1000), each(Plan.all))
  (factor, expected) = each((i32(0), 0), (i32.max_value(), 529), (i32.min_value(), 464))
  expect modulus.finish(modulus.scale(modulus.load_int(7), factor)) == nat(expected)
}

test "a long product isn't changed by the right-hand factor before it" {
  (value, root) = (nat(10).pow(3220), nat(10).pow(1610).to_integer())
  var modulus = Modulus.new(value, each(Plan.all))
  (x, y) = (modulus.load_integer(root.add_int(1)), modulus.load_integer(root.sub_int(1)))
  expect modulus.finish(modulus.mul(x, y)).add(nat(1)) == value
  expect modulus.finish(modulus.mul(x, modulus.neg(y))) == nat(1)
  expect modulus.finish(modulus.mul(x, modulus.load_int(0))) == nat(0)
}

// Returns the remainder of `count` times the square of x, which is added up as a sum of products.
fn sum_of_squares(edit modulus: Modulus, x: Residue, count: Size) -> Nat {
  var sum = modulus.new_sum()
  for _ in 0..count { modulus.add_product(edit sum, x, x) }
  modulus.finish(modulus.drain(edit sum))
}

test "a sum's highest column may outgrow that of any one product" {
  value = nat(10).pow(3220)
  var modulus = Modulus.new(value, each(Plan.all))
  x = modulus.scale(modulus.scale(modulus.load(try value.checked_sub(nat(1))), 3000), 3)
  expect sum_of_squares(edit modulus, x, 100) == nat(8_100_000_000)
}

test "a sum's factors may be longer than the modulus" {
  value = nat(10).pow(1500)
  var modulus = Modulus.new(value, each(Plan.all))
  x = modulus.scale(modulus.load(value.mul(nat(10_000)).add(nat(1))), 3)
  expect sum_of_squares(edit modulus, x, 100) == nat(900)
}
