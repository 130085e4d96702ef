// Helpers for the tests of the public calls. They see only what a user does.

import big { Integer, Nat }
import modfit { Modulus, NoInverse, Residue }
import random { Rng }
import ../core/helpers { random_number }

pub fn nat(n: Int) -> Nat { Nat.from_u64(u64(n)) }

// Doubles by sums, which use up spare bits.
pub fn doubled(edit modulus: Modulus, take a: Residue, times: Size) -> Residue {
  for _ in 0..times { a = modulus.add(a, a) }
  a
}

// Returns a residue with either sign, which has used up anything from none to all of its spare
// bits.
pub fn grown_residue(edit rng: Rng, edit modulus: Modulus) -> Residue {
  bits = modulus.value.bit_length()
  number = Integer.from_sign_and_magnitude(rng.chance(0.5), random_number(edit rng, bits + 50))
  grown = doubled(edit modulus, modulus.load_integer(number), rng.below(25))
  modulus.add(grown, modulus.load(random_number(edit rng, bits)))
}

// Returns the divisor that a call fails with, or none if it succeeds.
pub fn divisor_from(call: fn() -> Residue fails NoInverse) -> Nat? {
  _ = call() catch failure { return failure.divisor }
  none
}
