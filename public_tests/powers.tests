import big { Nat }
import modfit { Modulus, Plan }
import random
import ../core/helpers { ModulusBits, Shape, from_powers, random_number, sample_modulus }
import ./common { divisor_from, grown_residue, nat }

test "each small power is the one before it times the base" {
  var modulus = Modulus.new(nat(1_000_003), each(Plan.all)), expected = 1
  base = modulus.load_int(2)
  for exponent in 0..9000 {
    expect modulus.finish(modulus.pow(base, nat(exponent))) == nat(expected)
    expected = 2 * expected % 1_000_003
  }
}

test "runs of ones and of zeros are read rightly by each width of window" {
  value = nat(1_000_003)
  var modulus = Modulus.new(value)
  bits = each(1, 12, 24, 60, 80, 124, 240, 672) + each(0..8)
  exponent = each(from_powers([bits]), from_powers([bits, 0]), from_powers([bits], [0]))
  expect modulus.finish(modulus.pow(modulus.load_int(2), exponent))
    == big.pow_mod(nat(2), exponent, value)
}

test "a power is the true remainder, whatever carries are pending" (
  seed: u64,
  shape: Shape,
  bits: ModulusBits,
) {
  set_time_limit(120s)
  var rng = random.new(seed)
  (modulus_bits, max_exponent_bits) = each((bits, 800), (rng.between(700, 6000), 30))
  value = sample_modulus(edit rng, shape, modulus_bits)
  var modulus = Modulus.new(value, each(Plan.all))
  base = grown_residue(edit rng, edit modulus)
  exponent = random_number(edit rng, rng.between(1, max_exponent_bits))
  power = modulus.pow(base, exponent)
  expect modulus.finish(power) == big.pow_mod(modulus.finish(base), exponent, value)

  (negated, divisor) = (exponent.to_integer().neg(), modulus.finish(base).gcd(value))
  if divisor == nat(1) {
    product = modulus.mul(modulus.pow_integer(base, negated), power)
    expect modulus.are_equal(product, modulus.load_int(1))
  } else {
    expect divisor_from(() => modulus.pow_integer(base, negated)) == divisor
  }
}

test "a power of 2 is a square root of -1 under 2^255 - 19" {
  var field = Modulus.new(from_powers([255], [4, 1, 0]), each(Plan.all))
  last = from_powers([255], [4, 2])
  square = field.square(field.pow(field.load_int(2), last.shr(2)))
  expect field.are_equal(square, field.load_int(-1)) and field.are_equal(square, field.load(last))
  expect not field.are_equal(square, field.load_int(1))
}

test "an exponent may be long, zero or negative" {
  var modulus = Modulus.new(nat(1000), each(Plan.all)), sum = modulus.new_sum()
  googol = nat(10).pow(100)
  modulus.add_product(edit sum, modulus.load_int(30), modulus.load_int(40))
  expect modulus.finish(modulus.pow(modulus.load_int(7), googol)) == nat(1)
  expect modulus.finish(modulus.pow_integer(modulus.load_int(2), googol.to_integer())) == nat(376)
  expect modulus.finish(modulus.pow_int(modulus.load_int(7), -2)) == nat(449)
  expect modulus.finish(modulus.pow_int(modulus.load_int(7), Int.min_value())) == nat(201)
  expect modulus.finish(modulus.pow_int(modulus.load_int(each(0, 10)), 0)) == nat(1)
  expect divisor_from(() => modulus.pow_int(modulus.load_int(600), -3)) == nat(200)
  modulus.add_product(edit sum, modulus.load_int(5), modulus.load_int(6))
  expect modulus.finish(modulus.drain(edit sum)) == nat(230)
}

test "under a modulus of 1, every power is 0" {
  var modulus = Modulus.new(nat(1), each(Plan.all))
  expect modulus.finish(modulus.pow_int(modulus.load_int(0), 0)) == nat(0)
  expect modulus.finish(modulus.pow_int(modulus.load_int(5), -3)) == nat(0)
}

test "an even number's powers reach zero under a power of two" {
  var modulus = Modulus.new(from_powers([64]), each(Plan.all))
  six = modulus.load_int(6)
  last = modulus.pow_int(six, 63)
  expect modulus.finish(last) == from_powers([63]) and not modulus.is_zero(last)
  expect modulus.is_zero(modulus.pow_int(six, 64))
}

test "squaring 5 settles on its own square under a long power of ten" {
  var modulus = Modulus.new(nat(10).pow(3220), each(Plan.all))
  power = modulus.pow(modulus.load_int(5), from_powers([3220]))
  expect modulus.are_equal(modulus.square(power), power) and not modulus.is_zero(power)
  expect modulus.finish(power).decimal().ends_with("8212890625")
  expect divisor_from(() => modulus.inverse(power)) == nat(5).pow(3220)
}

test "3 isn't a square under 2^4423 - 1" {
  var modulus = Modulus.new(from_powers([4423], [0]), each(Plan.all))
  power = modulus.pow(modulus.load_int(3), from_powers([4422], [0]))
  expect modulus.finish(power) == from_powers([4423], [1])
}
