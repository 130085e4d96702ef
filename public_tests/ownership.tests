import modfit { Modulus, Plan }
import random
import tasks
import ../core/helpers { expect_panic, from_powers, random_number, remainder }
import ./common { nat }

test "a residue belongs to the modulus that it came from" {
  value = from_powers([200, 3])
  residue = Modulus.new(value).load_int(5)
  expect Modulus.new(value).owns(residue)
  expect not Modulus.new(from_powers([200, 4])).owns(residue)
  expect not Modulus.new(value, :barrett).owns(residue)
}

test "a sum belongs to the modulus that it came from" {
  value = from_powers([200, 3])
  sum = Modulus.new(value).new_sum()
  expect Modulus.new(value).owns_sum(sum)
  expect not Modulus.new(from_powers([200, 4])).owns_sum(sum)
  expect not Modulus.new(value, :barrett).owns_sum(sum)
}

test "tasks with copies of a modulus can share its residues and sums" {
  var rng = random.new(1)
  value = random_number(edit rng, each(60, 300, 2000, 5000))
  var modulus = Modulus.new(value, each(Plan.all)), start = modulus.new_sum()
  number = random_number(edit rng, value.bit_length())
  x = modulus.load(number)
  modulus.add_product(edit start, x, x)

  factors: List<i32> = [1, -3, 1000]
  sums = tasks.map(factors, factor => {
    var own = copy modulus, sum = copy start
    own.add_product(edit sum, x, own.scale(x, factor))
    sum
  })

  for i, factor in factors {
    var sum = copy sums[i]
    expected = number.pow(2).to_integer().mul_int(factor + 1)
    expect modulus.finish(modulus.drain(edit sum)) == remainder(expected, value)
  }
}

test "a modulus that's planned afresh can work on a sum, whose copy stays as it was" {
  (value, plan) = (nat(10).pow(3220), each(Plan.all))
  var first = Modulus.new(value, plan), second = Modulus.new(value, plan), sum = first.new_sum()
  expect first.finish(first.drain(edit sum)) == nat(0)

  first.add_product(edit sum, first.load_int(30), first.load_int(40))
  var earlier = copy sum
  second.sub_product(edit sum, second.load_int(5), second.load_int(6))
  expect second.finish(second.drain(edit sum)) == nat(1170)
  expect first.finish(first.drain(edit earlier)) == nat(1200)
}

table Call    | operands: Size {
  finish      | 1
  neg         | 1
  scale       | 1
  square      | 1
  carry       | 1
  drain       | 1
  is_zero     | 1
  inverse     | 1
  halve       | 1
  pow         | 1
  pow_int     | 1
  are_equal   | 2
  div         | 2
  add         | 2
  sub         | 2
  mul         | 2
  add_product | 3
  sub_product | 3
}

// Makes a call whose operand at `position` comes from `other`. Its first residue is `first`.
fn call_with(take modulus: Modulus, call: Call, first: Int, position: Size, other: Modulus) {
  var sources = List.filled(3, modulus)
  sources[position] = other
  (a, b, c) = (sources[0].load_int(first), sources[1].load_int(6), sources[2].load_int(7))
  var sum = sources[0].new_sum()
  match call {
    :finish => _ = modulus.finish(a)
    :neg => _ = modulus.neg(a)
    :scale => _ = modulus.scale(a, 3)
    :square => _ = modulus.square(a)
    :carry => _ = modulus.carry(a)
    :drain => _ = modulus.drain(edit sum)
    :is_zero => _ = modulus.is_zero(a)
    :inverse => _ = modulus.inverse(a) catch _ {}
    :halve => _ = modulus.halve(a) catch _ {}
    :div => _ = modulus.div(a, sources[1].load_int(0)) catch _ {}
    :pow => _ = modulus.pow(a, nat(each(0, 1, 5)))
    :pow_int => _ = modulus.pow_int(a, each(-1, 0, 1)) catch _ {}
    :are_equal => _ = modulus.are_equal(a, b)
    :add => _ = modulus.add(a, b)
    :sub => _ = modulus.sub(a, b)
    :mul => _ = modulus.mul(a, b)
    :add_product => modulus.add_product(edit sum, b, c)
    :sub_product => modulus.sub_product(edit sum, b, c)
  }
}

// Returns pairs of moduli that differ in their numbers or their plans.
fn strangers() -> List<(Modulus, Modulus)> {
  var pairs = List<(Modulus, Modulus)>()
  for bits in [3, 200, 1000] {
    own = Modulus.new(from_powers([bits, 0]), :folding)
    pairs.push((own, Modulus.new(from_powers([bits, 1]))))
    pairs.push((own, Modulus.new(own.value, :barrett)))
  }

  for plan in Plan.all {
    pairs.push((Modulus.new(nat(1000), plan), Modulus.new(nat(1001), plan)))
    pairs.push((Modulus.new(nat(101), plan), Modulus.new(nat(103), plan)))
  }

  pairs
}

test "mixing moduli panics, and doesn't give a wrong answer" {
  (own, stranger) = each(strangers())
  call = each(Call.all)
  (first, position) = (each(5, 10), each(0..call.operands))
  call_with(own, call, first, position, own)
  expect_panic(() => call_with(own, call, first, position, stranger))
}
