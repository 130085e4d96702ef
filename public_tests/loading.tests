import modfit { Modulus, Plan }
import random
import ../core/helpers { ModulusBits, Shape, random_number, sample_modulus }
import ./common { doubled, nat }

test "a number that's loaded and finished is its remainder" {
  modulus = Modulus.new(nat(10))
  expect modulus.finish(modulus.load(nat(1234))) == nat(4)
  expect modulus.finish(modulus.load(nat(10))) == nat(0)
  expect modulus.finish(modulus.load_int(-1)) == nat(9)
  expect modulus.finish(modulus.load_int(Int.min_value())) == nat(2)
}

test "residues are compared by their true remainders" (seed: u64, shape: Shape, bits: ModulusBits) {
  var rng = random.new(seed)
  value = sample_modulus(edit rng, shape, bits + 1)
  var modulus = Modulus.new(value, each(Plan.all))
  number = random_number(edit rng, bits)
  grown = doubled(edit modulus, modulus.load(number), 100)
  same = modulus.load_integer(number.shl(100).to_integer().sub(value.to_integer()))
  next = modulus.add(same, modulus.load_int(1))
  expect modulus.are_equal(grown, same) and modulus.is_zero(modulus.sub(grown, same))
  expect not modulus.are_equal(grown, next) and not modulus.is_zero(modulus.sub(grown, next))
  expect modulus.is_zero(modulus.load(value))
}

test "under a modulus of 1, one is zero" {
  modulus = Modulus.new(nat(1), each(Plan.all))
  one = modulus.load_int(1)
  expect modulus.is_zero(one) and modulus.are_equal(one, modulus.load_int(0))
}
