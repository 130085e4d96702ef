// Checks both plans against big's plain arithmetic, on moduli that are too long for the other
// tests. It also runs the real vector instructions, which those don't.

import big { Integer, Nat }
import modfit { Modulus, NoInverseAt, Plan, ProductSum, Residue }
import random { Rng }
import ../core/engine { layout_for }
import ../core/plan { plan_for }
import ../reduction/barrett
import ../reduction/folding

// A dense modulus of more bits than this takes too long to fold.
const max_dense_fold = 200_000

// Above this, an inverse takes too long to try under every modulus.
const max_inverted = 70_000

fn power(exponent: Size) -> Integer { Integer.from_int(1).shl(exponent) }

fn random_bits(edit rng: Rng, bits: Size) -> Integer {
  Nat.from_bytes(rng.bytes(bits.ceil_div(8))).low_bits(bits).to_integer()
}

// Returns a dense modulus, one that's close to a power of two, and one with few signed bits.
fn moduli(edit rng: Rng, bits: Size) -> List<Integer> {
  [
    power(bits - 1).add(random_bits(edit rng, bits - 1)),
    power(bits).sub(random_bits(edit rng, min(bits / 2, 100))),
    power(bits - 1).add(power(bits - 2)).sub(power(rng.below(bits - 2))).add_int(1),
  ]
}

// Works out ((a + b) * (a - 1000 b))^2 + 40 (a * b - b * b) + 2^62 a.
fn check_expression(edit rng: Rng, value: Integer, plans: [Plan]) {
  bits = value.magnitude.bit_length()
  a = random_bits(edit rng, bits)
  b = random_bits(edit rng, bits).neg()
  product = remainder(a.add(b).mul(a.sub(b.mul_int(1000))), value).to_integer()
  expected = remainder(product.mul(product).add(a.sub(b).mul(b).mul_int(40)).add(a.shl(62)), value)
  for plan in plans {
    var modulus = Modulus.new(value.magnitude, plan)
    x = modulus.load_integer(a)
    y = modulus.load_integer(b)
    var sum = modulus.new_sum()
    for _ in 0..40 {
      modulus.add_product(edit sum, x, y)
      modulus.sub_product(edit sum, y, y)
    }

    square = modulus.square(modulus.mul(modulus.add(x, y), modulus.sub(x, modulus.scale(y, 1000))))
    multiple = modulus.scale(modulus.scale(x, i32.min_value()), i32.min_value())
    total = modulus.add(modulus.add(square, modulus.drain(edit sum)), multiple)
    if modulus.finish(total) != expected {
      panic("the {plan} plan is wrong for a modulus of {bits} bits")
    }

    check_half(edit modulus, total, expected)
  }
}

// Halves a residue, and doubles the half by a product.
fn check_half(edit modulus: Modulus, a: Residue, expected: Nat) {
  even = if expected.is_odd() { expected.add(modulus.value) } else { expected }
  is_right = {
    half = modulus.halve(a)
    modulus.finish(half).shl(1) == even
      and modulus.are_equal(modulus.mul(half, modulus.load_int(2)), a)
  } catch _ {
    even.is_odd()
  }

  if not is_right {
    panic(
      "the {modulus.plan} plan has a wrong half for a modulus of {modulus.value.bit_length()} bits"
    )
  }
}

// Adds up like-signed products of numbers whose limbs are all full. The sum is drained at drawn
// lengths on the way, and nothing in it cancels.
fn check_long_sum(edit rng: Rng, value: Integer, plan: Plan, max_count: Size) {
  layout = layout_for(value.magnitude, plan)
  var fullest = Integer.from_int(0)
  for _ in 0..layout.size {
    fullest = fullest.shl(layout.width).add_int((1 << (layout.width - 1)) - 1)
  }

  var modulus = Modulus.new(value.magnitude, plan), sum = modulus.new_sum(), next_check = 1
  factor = rng.between(1, 32) * if rng.chance(0.5) { 1 } else { -1 }
  product = remainder(fullest.mul(fullest).mul_int(factor), value).to_integer()
  x = modulus.load_integer(fullest)
  y = modulus.scale(x, i32(factor))
  for count in 1..=max_count {
    modulus.add_product(edit sum, y, x)
    if count < next_check { continue }

    next_check += rng.between(1, count)
    if drained(edit modulus, sum) != remainder(product.mul_int(count), value) {
      panic("the {plan} plan is wrong for {count} products of {value.magnitude.bit_length()} bits")
    }
  }
}

// Works out a power and a quotient, and inverts a list.
fn check_division(value: Nat, plans: [Plan]) {
  bits = value.bit_length()
  var rng = random.new(bits)
  (a, b) = (random_bits(edit rng, bits).magnitude, random_bits(edit rng, bits).magnitude)
  exponent = random_bits(edit rng, 14).magnitude
  expected = big.pow_mod(a, exponent, value)
  divisor = b.gcd(value)
  for plan in plans {
    var modulus = Modulus.new(value, plan)
    (x, y) = (modulus.pow(modulus.load(a), exponent), modulus.load(b))
    is_right = {
      inverses = modulus.inverses([modulus.load_int(-1), y, modulus.square(y)])
      big.mul_mod(modulus.finish(modulus.div(x, y)), b, value) == expected
        and modulus.are_equal(modulus.mul(inverses[1], y), modulus.load_int(1))
        and modulus.are_equal(modulus.square(inverses[1]), inverses[2])
    } catch failure {
      failure is NoInverseAt(first) and first.position == 1 and first.divisor == divisor
    }

    if not is_right or modulus.finish(x) != expected {
      panic("the {plan} plan has a wrong power or quotient for a modulus of {bits} bits")
    }
  }
}

// Under a Mersenne prime p, the power p - 2 is the inverse. That chains a product for each bit.
fn check_long_power(bits: Size, plan: Plan) {
  var modulus = Modulus.new(power(bits).sub_int(1).magnitude, plan), rng = random.new(bits)
  number = random_bits(edit rng, bits).magnitude
  inverse = modulus.pow(modulus.load(number), power(bits).sub_int(3).magnitude)
  if big.mul_mod(modulus.finish(inverse), number, modulus.value) != Nat.from_u64(1) {
    panic("the {plan} plan is wrong for a power of {bits} bits")
  }
}

fn drained(edit modulus: Modulus, take sum: ProductSum) -> Nat {
  modulus.finish(modulus.drain(edit sum))
}

fn check_length(edit rng: Rng, bits: Size, max_products: Size) {
  for value in moduli(edit rng, bits) {
    can_fold = bits <= max_dense_fold or plan_for(value.magnitude) is :folding
    plans = Plan.all.filter(plan => can_fold or plan is :barrett)
    check_expression(edit rng, value, plans)
    for plan in plans { check_long_sum(edit rng, value, plan, max_products) }
    if bits <= max_inverted { check_division(value.magnitude, plans) }
  }
}

fn remainder(number: Integer, modulus: Integer) -> Nat {
  division = number.div_rem_floor(modulus) else panic("no modulus here is 0")
  division.remainder.magnitude
}

// Returns the longest modulus that each transform takes under each plan, which leaves it the least
// headroom, up to about 200,000 bits.
fn fullest_lengths() -> List<Size> {
  var lengths = List<Size>()
  for level in 7..=12 {
    points = 1 << level
    for width in [30, 32, 33, 34, 36, 39, 42, 45, 48] {
      // A number has fewer limbs than points, but Barrett's spare bits may take one more.
      lengths.push((points - 1) * width - folding.spare_bits)
      lengths.push(points * width - barrett.spare_bits)
    }
  }

  lengths
}

// When limbs had at most 28 bits, these just filled or overfilled the longest layout of a width,
// with 37 spare bits or 1. They're no edge today, and stay as five more lengths for transforms.
fn former_edges() -> List<Size> {
  [256 * 26 - 37, 256 * 26 - 1, 256 * 26, 1024 * 25 - 1, 4096 * 24 - 1]
}

fn main() {
  var rng = random.new(1)
  for bits in 3..=4700 { check_length(edit rng, bits, 300) }
  for _ in 0..100 { check_length(edit rng, rng.between(4700, 30_000), 3000) }
  for bits in former_edges() + fullest_lengths() { check_length(edit rng, bits, 300) }

  // Each of these is close to the longest that its transform's errors allow.
  for bits in [368_000, 687_000, 2_550_000] { check_length(edit rng, bits, 100) }
  for bits in [1279, 2203, 2281, 3217, 4253, 4423, 9689, 19_937, 44_497] {
    for plan in Plan.all { check_long_power(bits, plan) }
  }
}
