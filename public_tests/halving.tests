import big { Nat }
import modfit { Modulus, NoHalf, Plan, Residue }
import random
import ../core/helpers { ModulusBits, Shape, from_powers, sample_modulus }
import ./common { doubled, grown_residue, nat }

fn finished_half(modulus: Modulus, a: Residue) -> Nat { modulus.finish(modulus.halve(a)) }

fn halved(modulus: Modulus, take a: Residue, times: Size) -> Residue {
  for _ in 0..times { a = modulus.halve(a) }
  a
}

test "under a small modulus, a half is the least number that doubles to the residue, if any does" {
  value = each(1..=24)
  modulus = Modulus.new(nat(value), each(Plan.all))
  doubles = List.filled_by(value, n => 2 * n % value)
  for number in -2 * value..=2 * value {
    a = modulus.load_int(number)
    if doubles.find(number.floor_mod(value)) is some(half) {
      expect finished_half(modulus, a) == nat(half)
    } else {
      expect modulus.halve(a) fails NoHalf {}
    }
  }
}

test "equal residues have equal halves, which double to them, whatever carries are pending" (
  seed: u64,
  shape: Shape,
  bits: ModulusBits,
) {
  var rng = random.new(seed)
  value = sample_modulus(edit rng, shape, each(bits, rng.between(700, 6000)))
  var modulus = Modulus.new(value, each(Plan.all))
  a = grown_residue(edit rng, edit modulus)
  remainder = modulus.finish(a)
  same = modulus.sub(modulus.load(remainder), modulus.load(value))
  if remainder.is_odd() and not value.is_odd() {
    expect modulus.halve(a) fails NoHalf {}
    expect modulus.halve(same) fails NoHalf {}
    return
  }

  half = modulus.halve(a)
  expect modulus.are_equal(half, modulus.halve(same))
  expect modulus.are_equal(modulus.add(half, half), a)
  if value.is_odd() {
    expect modulus.are_equal(half, modulus.div(a, modulus.load_int(2)))
  }
}

test "the modulus is added to an odd remainder before it's halved" {
  modulus = Modulus.new(nat(101), each(Plan.all))
  (number, half) = each((10, 5), (7, 54), (0, 0), (-1, 50), (108, 54))
  expect finished_half(modulus, modulus.load_int(number)) == nat(half)
}

test "a step of the Lucas test halves two sums" {
  var modulus = Modulus.new(nat(101), each(Plan.all))
  (u, v) = (modulus.load_int(55), modulus.load_int(123))
  (next_u, next_v) = (modulus.add(u, v), modulus.add(modulus.scale(u, 5), v))
  expect finished_half(modulus, next_u) == nat(89)
  expect finished_half(modulus, next_v) == nat(98)
}

test "under 2^255 - 19, halving 19 gives a power of two" {
  field = Modulus.new(from_powers([255], [4, 1, 0]), each(Plan.all))
  expect finished_half(field, field.load_int(1)) == from_powers([254], [3, 0])
  expect finished_half(field, field.load_int(-1)) == from_powers([254], [3, 1])
  half = field.halve(field.load_int(19))
  expect field.finish(half) == from_powers([254])
  expect field.finish(halved(field, half, 254)) == nat(1)
}

test "under an even modulus, an even remainder is halved as it stands" {
  var modulus = Modulus.new(nat(1000), each(Plan.all)), sum = modulus.new_sum()
  expect finished_half(modulus, modulus.load_int(each(600, 1600, -400))) == nat(300)
  modulus.add_product(edit sum, modulus.load_int(20), modulus.load_int(30))
  drained = modulus.drain(edit sum)
  half = modulus.halve(drained)
  expect modulus.finish(half) == nat(300)
  expect modulus.finish(modulus.square(half)) == nat(0)
}

test "under an even modulus, an odd remainder has no half" {
  // Adding the modulus and dropping the lowest bit would give 503, and twice that is 6.
  modulus = Modulus.new(nat(1000), each(Plan.all))
  expect modulus.halve(modulus.load_int(7)) fails NoHalf {}
}

test "a long chain of doublings is halved by its true remainder" {
  var modulus = Modulus.new(from_powers([521], [0]), each(Plan.all))
  x = doubled(edit modulus, modulus.load(from_powers([521], [1])), 100)
  expect finished_half(modulus, x) == from_powers([521], [99, 0])
}

test "a long chain of halvings is a negative power of 2" {
  value = nat(3).pow(3000)
  var modulus = Modulus.new(value, each(Plan.all))
  one = modulus.load_int(1)
  expect finished_half(modulus, one) == value.add(nat(1)).shr(1)
  power = modulus.pow_int(modulus.load_int(2), -5000)
  expect modulus.finish(halved(modulus, one, 5000)) == modulus.finish(power)
}

test "under a modulus of 1, every half is zero" {
  modulus = Modulus.new(nat(1), each(Plan.all))
  expect finished_half(modulus, modulus.load_int(5)) == nat(0)
}
