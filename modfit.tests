// The tests that look inside a Modulus, mainly a model of chains that checks the tracked bounds
// after each step. Those that only use the public calls are in public_tests/.

import random { Rng }
import ./core/helpers { ModulusBits, Shape, from_powers, random_number, remainder, sample_modulus }
import ./public_tests/common { doubled }

test "a residue or a sum of another size is refused, even if the hashes agree" {
  lengths = [10, 200, 500, 1000, 5000]
  (own_bits, other_bits) = (each(lengths), each(lengths))
  modulus = Modulus.new(from_powers([own_bits]))
  other = Modulus { ..Modulus.new(from_powers([other_bits])), fingerprint: modulus.fingerprint }
  expect modulus.owns(other.load_int(5)) == (own_bits == other_bits)
  expect modulus.owns_sum(other.new_sum()) == (own_bits == other_bits)
}

// With only three registers, results often feed each other.
type Register = Int where 0 <= it <= 2

type Step =
  | add(Register)
  | sub(Register)
  | mul(Register)
  | square
  | neg
  | scale(i32)
  | double(u8)
  | halve
  | carry
  | cross(Register, Register, u8)

// Returns a number whose limbs are all as large as those of a loaded one can be.
fn fullest_number(modulus: Modulus) -> Nat {
  layout = modulus.carrier.engine.layout
  places: List<Size> = List.filled_by(layout.size, i => i * layout.width)
  from_powers(places.map(place => place + layout.width - 1), places)
}

// Returns a number to load, with either sign. It may be far longer than the modulus.
fn first_number(edit rng: Rng, modulus: Modulus) -> Integer {
  layout = modulus.carrier.engine.layout
  capacity = layout.size * layout.width
  magnitude = match rng.below(4) {
    0 => random_number(edit rng, modulus.value.bit_length())
    1 => random_number(edit rng, rng.between(capacity - 2, capacity + 1))
    2 => random_number(edit rng, rng.below(3 * capacity))
    else => fullest_number(modulus)
  }

  Integer.from_sign_and_magnitude(rng.chance(0.5), magnitude)
}

// Takes each step on a register, both here and with big's plain arithmetic.
fn expect_chain(edit modulus: Modulus, seed: u64, steps: [(Register, Step)]) {
  var rng = random.new(seed), sum = modulus.new_sum()
  value = copy modulus.value
  var plain = List.filled_by(3, _ => first_number(edit rng, modulus))
  var residues = plain.map(number => modulus.load_integer(number))
  for (target, step) in steps {
    a = copy residues[target]
    x = copy plain[target]
    (residue, exact) = match step {
      :add(other) => (modulus.add(a, residues[other]), x.add(plain[other]))
      :sub(other) => (modulus.sub(a, residues[other]), x.sub(plain[other]))
      :mul(other) => (modulus.mul(a, residues[other]), x.mul(plain[other]))
      :square => (modulus.square(a), x.mul(x))
      :neg => (modulus.neg(a), x.neg())
      :scale(factor) => (modulus.scale(a, factor), x.mul_int(factor))
      :double(times) => (doubled(edit modulus, a, times % 48), x.shl(times % 48))
      :halve => (modulus.halve(a) catch _ { a }, plain_half(x, value) else x)
      :carry => (modulus.carry(a), x)
      :cross(b, c, times) => (
        cross(edit modulus, edit sum, a, residues[b], residues[c], times),
        x.mul(plain[b]).mul_int(times).sub(plain[b].mul(plain[c])),
      )
    }

    expect modulus.finish(residue) == remainder(exact, value)
    expect residue.number.is_whole_within_bound()
    residues[target] = residue
    plain[target] = remainder(exact, value).to_integer()
    expect modulus.is_zero(residue) == plain[target].is_zero()
    expect modulus.are_equal(residue, modulus.load_integer(plain[target]))
  }
}

// Returns none if what's to be halved is still odd with the modulus added.
fn plain_half(number: Integer, modulus: Nat) -> Integer? {
  rest = remainder(number, modulus)
  even = try [rest, rest.add(modulus)].first_where(candidate => not candidate.is_odd())
  even.shr(1).to_integer()
}

// Returns times * a * b - b * c.
fn cross(
  edit modulus: Modulus,
  edit sum: ProductSum,
  a: Residue,
  b: Residue,
  c: Residue,
  times: Size,
) -> Residue {
  modulus.sub_product(edit sum, b, c)
  for _ in 0..times { modulus.add_product(edit sum, a, b) }
  expect sum.products.is_whole_within_bound(modulus.carrier.engine)
  modulus.drain(edit sum)
}

test "any chain of steps gives true remainders, under both plans" (
  seed: u64,
  shape: Shape,
  bits: ModulusBits,
  steps: List<(Register, Step)>,
) {
  var rng = random.new(seed)
  value = sample_modulus(edit rng, shape, bits)
  for plan in Plan.all {
    var modulus = Modulus.new(value, plan)
    expect_chain(edit modulus, seed, steps)
  }
}

test "a modulus that's long enough for transforms gives true remainders" {
  var rng = random.new(1)
  (plan, shape) = each((Plan.folding, Shape.sparse), (Plan.barrett, Shape.dense))
  var modulus = Modulus.new(sample_modulus(edit rng, shape, 8200), plan)
  expect_chain(edit modulus, 1, [(0, :mul(1)), (1, :double(9)), (2, :cross(0, 1, 2)), (1, :square)])
}

type LongBits = Int where 700 <= it <= 13_000
type FewSteps = List<(Register, Step)> where it.size <= 12

test "any chain of steps under a long modulus gives true remainders" (
  seed: u64,
  shape: Shape,
  bits: LongBits,
  steps: FewSteps,
) {
  var rng = random.new(seed)

  // Drawn numbers lean toward the ends of their range, so some lengths are spread evenly.
  value = sample_modulus(edit rng, shape, each(bits, rng.between(700, 13_000)))
  var modulus = Modulus.new(value, each(Plan.all))
  expect_chain(edit modulus, seed, steps)
}

test "like-signed products that fill their highest limbs stay within a sum's bound" (
  seed: u64,
  shape: Shape,
  is_subtracted: Bool,
) {
  set_time_limit(120s)
  var rng = random.new(seed)
  (shortest, longest) = each((1, 129), (130, 4300), (4400, 13_000))
  value = sample_modulus(edit rng, shape, rng.between(shortest, longest))
  var modulus = Modulus.new(value, each(Plan.all)), sum = modulus.new_sum()
  (number, factor, count) = (fullest_number(modulus), rng.between(1, 16), rng.between(1, 300))
  a = modulus.load(number)
  b = modulus.scale(a, i32(factor))
  for _ in 0..count {
    if is_subtracted {
      modulus.sub_product(edit sum, a, b)
    } else {
      modulus.add_product(edit sum, a, b)
    }

    expect sum.products.is_whole_within_bound(modulus.carrier.engine)
  }

  total = number.pow(2).to_integer().mul_int(factor * if is_subtracted { -count } else { count })
  expect modulus.finish(modulus.drain(edit sum)) == remainder(total, value)
}
