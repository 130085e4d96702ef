import random { Rng }
import sim
import tasks
import ./core/helpers {
  ModulusBits, Shape, expect_panic, from_powers, random_number, remainder, sample_modulus,
}
import ./public_tests/common { doubled, nat }

test "zero isn't a modulus" { expect Modulus.new(Nat.zero()) fails ZeroModulus {} }

test "the plan fits the modulus, unless another is asked for" {
  mersenne = from_powers([521], [0])
  expect Modulus.new(mersenne).plan == :folding
  expect Modulus.new(mersenne, :barrett).plan == :barrett
  expect Modulus.new(nat(10).pow(100)).plan == :barrett
  expect Modulus.new(nat(10).pow(100), :folding).plan == :folding
}

test "2^127 - 1 is folded, though Barrett is quicker and gives the same answer" {
  value = from_powers([127], [0])
  expect Modulus.new(value).plan == :folding

  var modulus = Modulus.new(value, each(Plan.all))
  expect modulus.finish(modulus.square(modulus.load(nat(1).shl(64)))) == nat(2)
}

test "a number that's loaded and finished is its remainder" {
  modulus = Modulus.new(nat(10))
  expect modulus.finish(modulus.load(nat(1234))) == nat(4)
  expect modulus.finish(modulus.load(nat(10))) == nat(0)
  expect modulus.finish(modulus.load_int(-1)) == nat(9)
  expect modulus.finish(modulus.load_int(Int.min_value())) == nat(2)
}

test "every product under a small modulus is right" {
  value = each(1..=20)
  var modulus = Modulus.new(nat(value), each(Plan.all))
  for a in 0..value {
    for b in 0..value {
      product = modulus.mul(modulus.load_int(a), modulus.load_int(b))
      expect modulus.finish(product) == nat(a * b % value)
    }
  }
}

test "products and squares are true remainders" (seed: u64, shape: Shape, bits: ModulusBits) {
  var rng = random.new(seed)
  value = sample_modulus(edit rng, shape, bits)
  var modulus = Modulus.new(value, each(Plan.all))
  a = random_number(edit rng, rng.below(2 * bits))
  b = random_number(edit rng, bits)
  product = modulus.mul(modulus.load(a), modulus.load(b))
  expect modulus.finish(product) == remainder(a.mul(b).to_integer(), value)
  expect modulus.finish(modulus.square(product)) == remainder(a.mul(b).pow(2).to_integer(), value)
}

test "residues are compared by their true remainders" (seed: u64, shape: Shape, bits: ModulusBits) {
  var rng = random.new(seed)
  value = sample_modulus(edit rng, shape, bits + 1)
  var modulus = Modulus.new(value, each(Plan.all))
  number = random_number(edit rng, bits)
  grown = doubled(edit modulus, modulus.load(number), 100)
  same = modulus.load_integer(number.shl(100).to_integer().sub(value.to_integer()))
  next = modulus.add(same, modulus.load_int(1))
  expect modulus.are_equal(grown, same) and modulus.is_zero(modulus.sub(grown, same))
  expect not modulus.are_equal(grown, next) and not modulus.is_zero(modulus.sub(grown, next))
  expect modulus.is_zero(modulus.load(value))
}

test "under a modulus of 1, one is zero" {
  modulus = Modulus.new(nat(1), each(Plan.all))
  one = modulus.load_int(1)
  expect modulus.is_zero(one) and modulus.are_equal(one, modulus.load_int(0))
}

test "a residue belongs to the modulus that it came from" {
  value = from_powers([200, 3])
  residue = Modulus.new(value).load_int(5)
  expect Modulus.new(value).owns(residue)
  expect not Modulus.new(from_powers([200, 4])).owns(residue)
  expect not Modulus.new(value, :barrett).owns(residue)
}

test "a sum belongs to the modulus that it came from" {
  value = from_powers([200, 3])
  sum = Modulus.new(value).new_sum()
  expect Modulus.new(value).owns_sum(sum)
  expect not Modulus.new(from_powers([200, 4])).owns_sum(sum)
  expect not Modulus.new(value, :barrett).owns_sum(sum)
}

test "a residue or a sum of another size is refused, even if the hashes agree" {
  lengths = [10, 200, 500, 1000, 5000]
  (own_bits, other_bits) = (each(lengths), each(lengths))
  modulus = Modulus.new(from_powers([own_bits]))
  other = Modulus { ..Modulus.new(from_powers([other_bits])), fingerprint: modulus.fingerprint }
  expect modulus.owns(other.load_int(5)) == (own_bits == other_bits)
  expect modulus.owns_sum(other.new_sum()) == (own_bits == other_bits)
}

test "tasks with copies of a modulus can share its residues and sums" {
  var rng = random.new(1)
  value = random_number(edit rng, each(60, 300, 2000, 5000))
  var modulus = Modulus.new(value, each(Plan.all)), start = modulus.new_sum()
  number = random_number(edit rng, value.bit_length())
  x = modulus.load(number)
  modulus.add_product(edit start, x, x)

  factors: List<i32> = [1, -3, 1000]
  sums = tasks.map(factors, factor => {
    var own = copy modulus, sum = copy start
    own.add_product(edit sum, x, own.scale(x, factor))
    sum
  })

  for i, factor in factors {
    var sum = copy sums[i]
    expected = number.pow(2).to_integer().mul_int(factor + 1)
    expect modulus.finish(modulus.drain(edit sum)) == remainder(expected, value)
  }
}

table Call    | operands: Size {
  finish      | 1
  neg         | 1
  scale       | 1
  square      | 1
  carry       | 1
  drain       | 1
  is_zero     | 1
  inverse     | 1
  halve       | 1
  pow         | 1
  pow_int     | 1
  are_equal   | 2
  div         | 2
  add         | 2
  sub         | 2
  mul         | 2
  add_product | 3
  sub_product | 3
}

// Makes a call whose operand at `position` comes from `other`.
fn call_with(take modulus: Modulus, call: Call, position: Size, other: Modulus) {
  var sources = List.filled(3, modulus)
  sources[position] = other
  (a, b, c) = (sources[0].load_int(5), sources[1].load_int(6), sources[2].load_int(7))
  var sum = sources[0].new_sum()
  match call {
    :finish => _ = modulus.finish(a)
    :neg => _ = modulus.neg(a)
    :scale => _ = modulus.scale(a, 3)
    :square => _ = modulus.square(a)
    :carry => _ = modulus.carry(a)
    :drain => _ = modulus.drain(edit sum)
    :is_zero => _ = modulus.is_zero(a)
    :inverse => _ = modulus.inverse(a) catch _ {}
    :halve => _ = modulus.halve(a) catch _ {}
    :div => _ = modulus.div(a, sources[1].load_int(0)) catch _ {}
    :pow => _ = modulus.pow(a, nat(each(0, 1, 5)))
    :pow_int => _ = modulus.pow_int(a, each(-1, 0, 1)) catch _ {}
    :are_equal => _ = modulus.are_equal(a, b)
    :add => _ = modulus.add(a, b)
    :sub => _ = modulus.sub(a, b)
    :mul => _ = modulus.mul(a, b)
    :add_product => modulus.add_product(edit sum, b, c)
    :sub_product => modulus.sub_product(edit sum, b, c)
  }
}

test "mixing moduli panics, and doesn't give a wrong answer" {
  sim.allow_panics(1)
  bits = each(3, 200, 1000)
  own = Modulus.new(from_powers([bits, 0]), :folding)
  stranger = each(Modulus.new(from_powers([bits, 1])), Modulus.new(own.value, :barrett))
  call = each(Call.all)
  position = each(0..call.operands)
  call_with(own, call, position, own)
  expect tasks.isolated(() => call_with(own, call, position, stranger)) fails tasks.StopReport {
    reason: :panic,
    ..,
  }
}

test "under 1000, every call refuses what was loaded under 1001" {
  plan = each(Plan.all)
  (own, stranger) = (Modulus.new(nat(1000), plan), Modulus.new(nat(1001), plan))
  call = each(Call.all)
  position = each(0..call.operands)
  call_with(own, call, position, own)
  expect_panic(() => call_with(own, call, position, stranger))
}

test "a long chain of sums needs no carry pass" {
  var modulus = Modulus.new(from_powers([300, 7, 1]))
  step = modulus.load_int(-123_456_789_012)
  var total = modulus.load_int(0)
  for _ in 0..1000 { total = modulus.sub(total, step) }
  expect modulus.finish(total) == nat(123_456_789_012_000)
  expect modulus.carry_passes() == 0
}

test "a product of short sums needs no carry pass" (seed: u64, bits: ModulusBits) {
  var rng = random.new(seed)
  var modulus = Modulus.new(random_number(edit rng, bits), each(Plan.all))
  a = modulus.load(random_number(edit rng, bits))
  b = modulus.square(a)
  _ = modulus.mul(modulus.add(a, b), modulus.sub(a, b))
  expect modulus.carry_passes() == 0
}

test "doubling runs a carry pass only when the spare bits are used up" {
  value = from_powers([300, 7, 1])
  var modulus = Modulus.new(value)
  x = doubled(edit modulus, modulus.load_int(1), 400)
  expect modulus.finish(x) == remainder(from_powers([400]).to_integer(), value)

  // Fourteen limbs of 30 bits have 23 to spare, and both operands are carried each time.
  expect 30 <= modulus.carry_passes() <= 36
}

test "only the factor that has grown is carried, and only until it's carried for good" {
  var modulus = Modulus.new(from_powers([300, 7, 1]))
  (tiny, small) = (modulus.load_int(3), modulus.load(from_powers([100])))
  grown = modulus.scale(modulus.load_int(4_000_000), 2_000_000_000)
  expect modulus.finish(modulus.mul(tiny, grown)) == nat(24_000_000_000_000_000)
  expect modulus.carry_passes() == 0
  expect modulus.finish(modulus.mul(small, grown)) == nat(8_000_000_000_000_000).shl(100)
  expect modulus.carry_passes() == 1
  carried = modulus.carry(grown)
  expect modulus.finish(modulus.mul(carried, carried)) == nat(8_000_000_000_000_000).pow(2)
  expect modulus.carry_passes() == 2
}

test "a sum of products is carried only when its columns are full" {
  // Seven limbs of 46 bits leave a row the least headroom, and each of these is as large as it can
  // be.
  (plan, bits) = each((Plan.barrett, 313), (Plan.folding, 269))
  value = from_powers([bits], [0])
  largest = from_powers(List.filled_by(7, i => 46 * i + 45), List.filled_by(7, i => 46 * i))
  var modulus = Modulus.new(value, plan)
  expect modulus.carrier.engine.layout.width == 46 and modulus.carrier.engine.layout.size == 7
  x = modulus.load(largest)
  var sum = modulus.new_sum()
  for _ in 0..24 { modulus.add_product(edit sum, x, x) }
  expect modulus.carry_passes() == 0
  for _ in 0..76 { modulus.add_product(edit sum, x, x) }
  expect modulus.carry_passes() == 4
  expected = largest.pow(2).to_integer().mul_int(100)
  expect modulus.finish(modulus.drain(edit sum)) == remainder(expected, value)
  expect modulus.finish(modulus.drain(edit sum)) == nat(0)
}

// Returns the remainder of `count` times the square of x, which is added up as a sum of products.
fn sum_of_squares(edit modulus: Modulus, x: Residue, count: Size) -> Nat {
  var sum = modulus.new_sum()
  for _ in 0..count { modulus.add_product(edit sum, x, x) }
  modulus.finish(modulus.drain(edit sum))
}

test "a sum's highest column may outgrow that of any one product" {
  value = nat(10).pow(3220)
  var modulus = Modulus.new(value, each(Plan.all))
  x = modulus.scale(modulus.scale(modulus.load(try value.checked_sub(nat(1))), 3000), 3)
  expect sum_of_squares(edit modulus, x, 100) == nat(8_100_000_000)
}

test "a sum's factors may be longer than the modulus" {
  value = nat(10).pow(1500)
  var modulus = Modulus.new(value, each(Plan.all))
  x = modulus.scale(modulus.load(value.mul(nat(10_000)).add(nat(1))), 3)
  expect sum_of_squares(edit modulus, x, 100) == nat(900)
}

// With only three registers, results often feed each other.
type Register = Int where 0 <= it <= 2

type Step =
  | add(Register)
  | sub(Register)
  | mul(Register)
  | square
  | neg
  | scale(i32)
  | double(u8)
  | halve
  | carry
  | cross(Register, Register, u8)

// Returns a number whose limbs are all as large as those of a loaded one can be.
fn fullest_number(modulus: Modulus) -> Nat {
  layout = modulus.carrier.engine.layout
  places: List<Size> = List.filled_by(layout.size, i => i * layout.width)
  from_powers(places.map(place => place + layout.width - 1), places)
}

// Returns a number to load, with either sign. It may be far longer than the modulus.
fn first_number(edit rng: Rng, modulus: Modulus) -> Integer {
  layout = modulus.carrier.engine.layout
  capacity = layout.size * layout.width
  magnitude = match rng.below(4) {
    0 => random_number(edit rng, modulus.value.bit_length())
    1 => random_number(edit rng, rng.between(capacity - 2, capacity + 1))
    2 => random_number(edit rng, rng.below(3 * capacity))
    else => fullest_number(modulus)
  }

  Integer.from_sign_and_magnitude(rng.chance(0.5), magnitude)
}

// Takes each step on a register, both here and with big's plain arithmetic.
fn expect_chain(edit modulus: Modulus, seed: u64, steps: [(Register, Step)]) {
  var rng = random.new(seed), sum = modulus.new_sum()
  value = copy modulus.value
  var plain = List.filled_by(3, _ => first_number(edit rng, modulus))
  var residues = plain.map(number => modulus.load_integer(number))
  for (target, step) in steps {
    a = copy residues[target]
    x = copy plain[target]
    (residue, exact) = match step {
      :add(other) => (modulus.add(a, residues[other]), x.add(plain[other]))
      :sub(other) => (modulus.sub(a, residues[other]), x.sub(plain[other]))
      :mul(other) => (modulus.mul(a, residues[other]), x.mul(plain[other]))
      :square => (modulus.square(a), x.mul(x))
      :neg => (modulus.neg(a), x.neg())
      :scale(factor) => (modulus.scale(a, factor), x.mul_int(factor))
      :double(times) => (doubled(edit modulus, a, times % 48), x.shl(times % 48))
      :halve => (modulus.halve(a) catch _ { a }, plain_half(x, value) else x)
      :carry => (modulus.carry(a), x)
      :cross(b, c, times) => (
        cross(edit modulus, edit sum, a, residues[b], residues[c], times),
        x.mul(plain[b]).mul_int(times).sub(plain[b].mul(plain[c])),
      )
    }

    expect modulus.finish(residue) == remainder(exact, value)
    expect residue.number.is_whole_within_bound()
    residues[target] = residue
    plain[target] = remainder(exact, value).to_integer()
    expect modulus.is_zero(residue) == plain[target].is_zero()
    expect modulus.are_equal(residue, modulus.load_integer(plain[target]))
  }
}

// Returns none if what's to be halved is still odd with the modulus added.
fn plain_half(number: Integer, modulus: Nat) -> Integer? {
  rest = remainder(number, modulus)
  even = try [rest, rest.add(modulus)].first_where(candidate => not candidate.is_odd())
  even.shr(1).to_integer()
}

// Returns times * a * b - b * c.
fn cross(
  edit modulus: Modulus,
  edit sum: ProductSum,
  a: Residue,
  b: Residue,
  c: Residue,
  times: Size,
) -> Residue {
  modulus.sub_product(edit sum, b, c)
  for _ in 0..times { modulus.add_product(edit sum, a, b) }
  expect sum.products.is_whole_within_bound(modulus.carrier.engine)
  modulus.drain(edit sum)
}

test "any chain of steps gives true remainders, under both plans" (
  seed: u64,
  shape: Shape,
  bits: ModulusBits,
  steps: List<(Register, Step)>,
) {
  var rng = random.new(seed)
  value = sample_modulus(edit rng, shape, bits)
  for plan in Plan.all {
    var modulus = Modulus.new(value, plan)
    expect_chain(edit modulus, seed, steps)
  }
}

test "a modulus that's long enough for transforms gives true remainders" {
  var rng = random.new(1)
  (plan, shape) = each((Plan.folding, Shape.sparse), (Plan.barrett, Shape.dense))
  var modulus = Modulus.new(sample_modulus(edit rng, shape, 8200), plan)
  expect_chain(edit modulus, 1, [(0, :mul(1)), (1, :double(9)), (2, :cross(0, 1, 2)), (1, :square)])
}

type LongBits = Int where 700 <= it <= 13_000
type FewSteps = List<(Register, Step)> where it.size <= 12

test "any chain of steps under a long modulus gives true remainders" (
  seed: u64,
  shape: Shape,
  bits: LongBits,
  steps: FewSteps,
) {
  var rng = random.new(seed)

  // Drawn numbers lean toward the ends of their range, so some lengths are spread evenly.
  value = sample_modulus(edit rng, shape, each(bits, rng.between(700, 13_000)))
  var modulus = Modulus.new(value, each(Plan.all))
  expect_chain(edit modulus, seed, steps)
}

test "like-signed products that fill their highest limbs stay within a sum's bound" (
  seed: u64,
  shape: Shape,
  is_subtracted: Bool,
) {
  set_time_limit(120s)
  var rng = random.new(seed)
  (shortest, longest) = each((1, 129), (130, 4300), (4400, 13_000))
  value = sample_modulus(edit rng, shape, rng.between(shortest, longest))
  var modulus = Modulus.new(value, each(Plan.all)), sum = modulus.new_sum()
  (number, factor, count) = (fullest_number(modulus), rng.between(1, 16), rng.between(1, 300))
  a = modulus.load(number)
  b = modulus.scale(a, i32(factor))
  for _ in 0..count {
    if is_subtracted {
      modulus.sub_product(edit sum, a, b)
    } else {
      modulus.add_product(edit sum, a, b)
    }

    expect sum.products.is_whole_within_bound(modulus.carrier.engine)
  }

  total = number.pow(2).to_integer().mul_int(factor * if is_subtracted { -count } else { count })
  expect modulus.finish(modulus.drain(edit sum)) == remainder(total, value)
}
