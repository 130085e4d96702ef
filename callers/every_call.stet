// A caller that makes every public call, and restates in plain arithmetic what README.md calls
// proved. The scripts in slow/ prove and release it in a project of its own.

import big { Integer, Nat }
import modfit {
  Modulus, NoHalf, NoInverse, NoInverseAt, Plan, Residue, ZeroModulus, floats_round_right,
}

// These hold under any modulus.

fn reduce(m: Modulus, n: Nat) -> Nat {
  claim result.value() < m.value.value()
  claim result.value() == n.value() % m.value.value()

  m.finish(m.load(n))
}

fn is_multiple(m: Modulus, n: Int) -> Bool {
  claim result == (n.floor_mod(m.value.value()) == 0)

  m.is_zero(m.load_int(n))
}

fn are_congruent(m: Modulus, a: Integer, b: Integer) -> Bool {
  claim result == (a.value().floor_mod(m.value.value()) == b.value().floor_mod(m.value.value()))

  m.are_equal(m.load_integer(a), m.load_integer(b))
}

fn inverse(m: Modulus, n: Nat) -> Nat fails NoInverse {
  spec modulus = m.value.value()
  spec remainder = n.value() % modulus
  claim if succeeds { n.value() * result.value() % modulus == 1 % modulus }
  claim if fails {
    every other in 0..modulus { remainder * other % modulus != 1 }
  }

  claim if fails NoInverse(failure) {
    divisor = failure.divisor.value()
    divisor > 1 and remainder % divisor == 0 and modulus % divisor == 0
  }

  claim if fails NoInverse(failure) {
    every other in 1..=modulus {
      if remainder % other == 0 and modulus % other == 0 { other <= failure.divisor.value() }
    }
  }

  m.finish(m.inverse(m.load(n)))
}

fn half(m: Modulus, n: Nat) -> Nat fails NoHalf {
  spec modulus = m.value.value()
  claim fails == (modulus % 2 == 0 and n.value() % modulus % 2 == 1)
  claim if succeeds { 2 * result.value() % modulus == n.value() % modulus }
  claim if succeeds and modulus % 2 == 0 { 2 * result.value() < modulus }

  m.finish(m.halve(m.load(n)))
}

// These hold under any modulus, if floats are rounded as IEEE 754 says.

fn sum(edit m: Modulus, a: Nat, b: Nat) -> Nat {
  claim if floats_round_right() { result.value() == (a.value() + b.value()) % m.value.value() }

  m.finish(m.add(m.load(a), m.load(b)))
}

fn difference(edit m: Modulus, a: Nat, b: Nat) -> Nat {
  claim if floats_round_right() {
    result.value() == (a.value() - b.value()).floor_mod(m.value.value())
  }

  m.finish(m.carry(m.sub(m.load(a), m.load(b))))
}

fn negated_multiple(edit m: Modulus, n: Nat, factor: i32) -> Nat {
  claim if floats_round_right() {
    result.value() == (-n.value() * factor).floor_mod(m.value.value())
  }

  m.finish(m.scale(m.neg(m.load(n)), factor))
}

// The rest hold at the lengths where every call is right.
spec fn is_covered(m: Modulus) -> Bool {
  bits = m.value.bit_length()
  match m.plan {
    :folding => bits <= 85 or (bits <= 1373 and floats_round_right())
    :barrett => bits <= 129 or (bits <= 1417 and floats_round_right())
  }
}

fn product(edit m: Modulus, a: Nat, b: Nat) -> Nat {
  claim if is_covered(m) { result.value() == a.value() * b.value() % m.value.value() }

  m.finish(m.mul(m.load(a), m.load(b)))
}

// This one plans its own modulus, and gets the same answer from either plan.
fn square(value: Nat, plan: Plan?, n: Nat) -> Nat fails ZeroModulus {
  claim fails == value.is_zero()
  claim if succeeds and value.bit_length() <= 1373 and floats_round_right() {
    result.value() == n.value() * n.value() % value.value()
  }

  var m = Modulus.new(value, plan)
  m.finish(m.square(m.load(n)))
}

fn determinant(edit m: Modulus, a: Int, b: Int, c: Int, d: Int) -> Nat {
  claim if is_covered(m) { result.value() == (a * d - b * c).floor_mod(m.value.value()) }

  var total = m.new_sum()
  m.add_product(edit total, m.load_int(a), m.load_int(d))
  m.sub_product(edit total, m.load_int(b), m.load_int(c))
  m.finish(m.drain(edit total))
}

fn power(edit m: Modulus, n: Nat, exponent: Nat) -> Nat {
  claim if is_covered(m) {
    result.value() == n.value().power(exponent.value()) % m.value.value()
  }

  m.finish(m.pow(m.load(n), exponent))
}

fn signed_power(edit m: Modulus, n: Nat, exponent: Int) -> Nat fails NoInverse {
  spec modulus = old m.value.value()
  claim if succeeds and is_covered(m) and exponent < 0 {
    result.value() * n.value().power(-exponent) % modulus == 1 % modulus
  }

  m.finish(m.pow_int(m.load(n), exponent))
}

fn quotient(edit m: Modulus, a: Nat, b: Nat) -> Nat fails NoInverse {
  spec modulus = old m.value.value()
  claim if succeeds and is_covered(m) {
    result.value() * b.value() % modulus == a.value() % modulus
  }

  m.finish(m.div(m.load(a), m.load(b)))
}

fn inverse_pair(edit m: Modulus, a: Nat, b: Nat) -> (Nat, Nat) fails NoInverseAt {
  spec modulus = old m.value.value()
  claim if succeeds and is_covered(m) {
    a.value() * result.0.value() % modulus == 1 % modulus
      and b.value() * result.1.value() % modulus == 1 % modulus
  }

  // allow(slow-guard): the list has two items.
  inverses = m.inverses([m.load(a), m.load(b)])
  (m.finish(inverses[0]), m.finish(inverses[1]))
}

fn nat(number: u64) -> Nat { Nat.from_u64(number) }

// Returns what the calls give, under a modulus of 1000.
fn answers(plan: Plan) -> List<Text> {
  var m = Modulus.new(nat(1000), plan)
  (two, six, seven) = (nat(2), nat(6), nat(7))
  [
    "{reduce(m, nat(1500))}",
    "{is_multiple(m, -3000)}",
    "{are_congruent(m, Integer.from_int(-1), Integer.from_int(999))}",
    "{inverse(m, seven)}",
    "{half(m, nat(600))}",
    "{half(m, seven)}" catch _ { "no half" },
    "{sum(edit m, nat(999), six)}",
    "{difference(edit m, six, seven)}",
    "{negated_multiple(edit m, seven, 3)}",
    "{product(edit m, nat(999), seven)}",
    "{square(m.value, plan, nat(32))}",
    "{determinant(edit m, 1, 2, 3, 4)}",
    "{power(edit m, seven, nat(4))}",
    "{signed_power(edit m, seven, -2)}",
    "{m.finish(m.pow_integer(m.load(seven), Integer.from_int(-1)))}",
    "{quotient(edit m, six, seven)}",
    "{quotient(edit m, six, two)}" catch failure { "shares {failure.divisor}" },
    "{inverse_pair(edit m, nat(3), seven)}",
    "{m.owns(m.load(two)) and m.owns_sum(m.new_sum()) and m.carry_passes() > 0}",
  ]
}

fn main() {
  for plan in Plan.all { Console.print(answers(plan).join(", ")) }
}
