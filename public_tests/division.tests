import big { Nat }
import modfit { Modulus, Plan }
import random
import ../core/helpers { ModulusBits, Shape, from_powers, random_number, remainder, sample_modulus }
import ./common { divisor_from, doubled, grown_residue, nat }

test "under a small modulus, a quotient fails just when no number is the divisor's inverse" {
  value = each(1..=24)
  var modulus = Modulus.new(nat(value), each(Plan.all))
  for b in 0..value {
    y = modulus.load_int(b)
    found = List.filled_by(value, n => n * b % value).find(1 % value)
    for a in 0..value {
      x = modulus.load_int(a)
      if found is some(inverse) {
        expect modulus.finish(modulus.inverse(y)) == nat(inverse)
        expect modulus.finish(modulus.div(x, y)) == nat(a * inverse % value)
      } else {
        expect divisor_from(() => modulus.inverse(y)) == nat(b.gcd(value))
        expect divisor_from(() => modulus.div(x, y)) == nat(b.gcd(value))
      }
    }
  }
}

test "a quotient times its divisor is what was divided, whatever carries are pending" (
  seed: u64,
  shape: Shape,
  bits: ModulusBits,
) {
  var rng = random.new(seed)
  value = sample_modulus(edit rng, shape, each(bits, rng.between(700, 6000)))
  var modulus = Modulus.new(value, each(Plan.all))
  a = grown_residue(edit rng, edit modulus)
  b = grown_residue(edit rng, edit modulus)
  divisor = modulus.finish(b).gcd(value)
  if divisor != nat(1) {
    expect divisor_from(() => modulus.inverse(b)) == divisor
    expect divisor_from(() => modulus.div(a, b)) == divisor
    return
  }

  quotient = modulus.div(a, b)
  expect big.mul_mod(modulus.finish(quotient), modulus.finish(b), value) == modulus.finish(a)
  expect modulus.are_equal(modulus.mul(quotient, b), a)
  expect modulus.are_equal(modulus.mul(modulus.inverse(b), b), modulus.load_int(1))
}

test "Ed25519's constant is a quotient" {
  var field = Modulus.new(from_powers([255], [4, 1, 0]), each(Plan.all))
  expect field.finish(field.inverse(field.load_int(2))) == from_powers([254], [3, 0])
  expect field.finish(field.div(field.load_int(-121_665), field.load_int(121_666))).decimal()
    == "37095705934669439343138083508754565189542113879843219016388785533085940283555"
}

test "a failure leaves the modulus and its unfinished sums as they were" {
  var modulus = Modulus.new(nat(1000), each(Plan.all)), sum = modulus.new_sum()
  [zero, two, six] = [modulus.load_int(0), modulus.load_int(2), modulus.load_int(6)]
  modulus.add_product(edit sum, modulus.load_int(30), modulus.load_int(40))
  expect divisor_from(() => modulus.inverse(modulus.load_int(-15))) == nat(5)
  expect divisor_from(() => modulus.div(six, two)) == nat(2)
  expect divisor_from(() => modulus.div(zero, zero)) == nat(1000)
  modulus.add_product(edit sum, modulus.load_int(5), six)
  expect modulus.finish(modulus.drain(edit sum)) == nat(230)
}

test "under a modulus of 1, zero is its own inverse" {
  var modulus = Modulus.new(nat(1), each(Plan.all))
  zero = modulus.load_int(0)
  expect modulus.finish(modulus.inverse(zero)) == nat(0)
  expect modulus.finish(modulus.div(modulus.load_int(7), zero)) == nat(0)
}

test "under a power of two, only odd numbers have inverses" {
  modulus = Modulus.new(from_powers([64]), each(Plan.all))
  expect modulus.finish(modulus.inverse(modulus.load_int(3))).decimal() == "12297829382473034411"
  expect divisor_from(() => modulus.inverse(modulus.load_int(3 << 40))) == nat(1 << 40)
}

test "a long chain of doublings is inverted by its true remainder" {
  value = from_powers([521], [0])
  var modulus = Modulus.new(value, each(Plan.all))
  x = doubled(edit modulus, modulus.load(from_powers([521], [1])), 100)
  expect modulus.finish(modulus.inverse(x)) == from_powers([521], [421, 0])
  zero = modulus.add(x, modulus.load(from_powers([100])))
  expect modulus.is_zero(zero)
  expect divisor_from(() => modulus.inverse(zero)) == value
}

test "3 has an inverse under a long power of ten" {
  value = nat(10).pow(3220)
  modulus = Modulus.new(value, each(Plan.all))
  third = modulus.finish(modulus.inverse(modulus.load_int(3)))
  expect third.mul(nat(3)) == value.shl(1).add(nat(1))
}
