import big { Nat }
import modfit { Modulus, NoInverseAt, Plan, Residue }
import random
import ../core/helpers { ModulusBits, Shape, expect_panic, from_powers, sample_modulus }
import ./common { grown_residue, nat }

// Returns what a list fails with, or none if it succeeds.
fn failure_of(edit modulus: Modulus, residues: [Residue]) -> NoInverseAt? {
  _ = modulus.inverses(residues) catch failure { return failure }
  none
}

fn load_all(modulus: Modulus, numbers: [Int]) -> List<Residue> {
  numbers.map(number => modulus.load_int(number))
}

test "a list's inverses come in order, or the first residue with none is named" {
  value = from_powers([67], [0])
  var modulus = Modulus.new(value, each(Plan.all))
  expect failure_of(edit modulus, load_all(modulus, [2, 581_123_163, 761_838_257_287, 0]))
    == NoInverseAt { position: 1, divisor: nat(193_707_721) }
  expect failure_of(edit modulus, load_all(modulus, [5, 7, 0]))
    == NoInverseAt { position: 2, divisor: value }
  expect modulus.inverses([]).is_empty()

  inverses = modulus.inverses(load_all(modulus, [2, 4, -1, 2]))
  expect inverses.map(inverse => modulus.finish(inverse))
    == [from_powers([66]), from_powers([65]), from_powers([67], [1]), from_powers([66])]
}

test "a failure has the first residue's own divisor, wherever that is and whatever follows it" {
  var modulus = Modulus.new(nat(1000), each(Plan.all))
  size = each(1..=17)
  (position, later) = (each(0..size), each(7, 5, 0))
  numbers = List.filled(position, 3) + [12] + List.filled(size - position - 1, later)
  expect failure_of(edit modulus, load_all(modulus, numbers))
    == NoInverseAt { position, divisor: nat(4) }
}

test "under a modulus of 1, a list of zeros is its own inverses" {
  var modulus = Modulus.new(nat(1), each(Plan.all))
  inverses = modulus.inverses(load_all(modulus, [0, 0]))
  expect inverses.map(inverse => modulus.finish(inverse)) == [nat(0), nat(0)]
}

test "each residue times its inverse is 1, whatever carries are pending" (
  seed: u64,
  shape: Shape,
  bits: ModulusBits,
) {
  set_time_limit(120s)
  var rng = random.new(seed)
  value = sample_modulus(edit rng, shape, each(bits, rng.between(700, 6000)))
  var modulus = Modulus.new(value, each(Plan.all))
  var residues = List.filled_by(rng.below(10), _ => grown_residue(edit rng, edit modulus))
  divisors = residues.map(a => modulus.finish(a).gcd(value))
  expected = divisors
    .find_where(divisor => divisor != nat(1))
    .map(position => NoInverseAt { position, divisor: divisors[position] })
  expect failure_of(edit modulus, residues) == expected

  residues.retain(a => modulus.finish(a).gcd(value) == nat(1))
  inverses = modulus.inverses(residues)
  expect inverses.size == residues.size
  for i, a in residues {
    expect modulus.are_equal(modulus.mul(inverses[i], a), modulus.load_int(1))
  }
}

test "another modulus's or plan's residue is refused, even after one that has no inverse" {
  plan = each(Plan.all)
  own = Modulus.new(nat(1000), plan)
  other_plan: Plan = if plan is :folding { :barrett } else { :folding }
  stranger = each(Modulus.new(nat(1001), plan), Modulus.new(nat(1000), other_plan))
  residues = load_all(own, [each(2, 3), 7]) + [stranger.load_int(3)]
  expect_panic(() => {
    var modulus = copy own
    _ = failure_of(edit modulus, residues)
  })
}
