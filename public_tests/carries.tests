import modfit { Modulus, Plan }
import random
import ../core/engine { layout_for }
import ../core/helpers { ModulusBits, from_powers, random_number, remainder }
import ./common { doubled, nat }

test "a long chain of sums needs no carry pass" {
  var modulus = Modulus.new(from_powers([300, 7, 1]))
  step = modulus.load_int(-123_456_789_012)
  var total = modulus.load_int(0)
  for _ in 0..1000 { total = modulus.sub(total, step) }
  expect modulus.finish(total) == nat(123_456_789_012_000)
  expect modulus.carry_passes() == 0
}

test "a product of short sums needs no carry pass" (seed: u64, bits: ModulusBits) {
  var rng = random.new(seed)
  var modulus = Modulus.new(random_number(edit rng, bits), each(Plan.all))
  a = modulus.load(random_number(edit rng, bits))
  b = modulus.square(a)
  _ = modulus.mul(modulus.add(a, b), modulus.sub(a, b))
  expect modulus.carry_passes() == 0
}

test "doubling runs a carry pass only when the spare bits are used up" {
  value = from_powers([300, 7, 1])
  var modulus = Modulus.new(value)
  x = doubled(edit modulus, modulus.load_int(1), 400)
  expect modulus.finish(x) == remainder(from_powers([400]).to_integer(), value)

  // Fourteen limbs of 30 bits have 23 to spare, and both operands are carried each time.
  expect 30 <= modulus.carry_passes() <= 36
}

test "only the factor that has grown is carried, and only until it's carried for good" {
  var modulus = Modulus.new(from_powers([300, 7, 1]))
  (tiny, small) = (modulus.load_int(3), modulus.load(from_powers([100])))
  grown = modulus.scale(modulus.load_int(4_000_000), 2_000_000_000)
  expect modulus.finish(modulus.mul(tiny, grown)) == nat(24_000_000_000_000_000)
  expect modulus.carry_passes() == 0
  expect modulus.finish(modulus.mul(small, grown)) == nat(8_000_000_000_000_000).shl(100)
  expect modulus.carry_passes() == 1
  carried = modulus.carry(grown)
  expect modulus.finish(modulus.mul(carried, carried)) == nat(8_000_000_000_000_000).pow(2)
  expect modulus.carry_passes() == 2
}

test "a sum of products is carried only when its columns are full" {
  // Seven limbs of 46 bits leave a row the least headroom, and each of these is as large as it can
  // be.
  (plan, bits) = each((Plan.barrett, 313), (Plan.folding, 269))
  value = from_powers([bits], [0])
  largest = from_powers(List.filled_by(7, i => 46 * i + 45), List.filled_by(7, i => 46 * i))
  var modulus = Modulus.new(value, plan)
  layout = layout_for(value, plan)
  expect layout.width == 46 and layout.size == 7
  x = modulus.load(largest)
  var sum = modulus.new_sum()
  for _ in 0..24 { modulus.add_product(edit sum, x, x) }
  expect modulus.carry_passes() == 0
  for _ in 0..76 { modulus.add_product(edit sum, x, x) }
  expect modulus.carry_passes() == 4
  expected = largest.pow(2).to_integer().mul_int(100)
  expect modulus.finish(modulus.drain(edit sum)) == remainder(expected, value)
  expect modulus.finish(modulus.drain(edit sum)) == nat(0)
}

test "a copy of a modulus goes on counting carry passes by itself" {
  var first = Modulus.new(nat(1000), each(Plan.all))
  _ = first.carry(first.load_int(7))
  expect first.carry_passes() == 1

  var second = copy first
  seven = second.carry(second.load_int(7))
  expect second.carry_passes() == 2 and first.carry_passes() == 1
  expect second.finish(seven) == nat(7)
}
