// Plain arithmetic and sample data for the tests. Nothing here calls the code that they check.

import big { Integer, Nat }
import random { Rng }
import sim
import tasks

pub fn expect_panic(run: fn()) {
  sim.allow_panics(1)
  expect tasks.isolated(() => run()) fails tasks.StopReport { reason: :panic, .. }
}

// Returns a number of exactly `bits` bits.
pub fn random_number(edit rng: Rng, bits: Size) -> Nat {
  if bits == 0 { return Nat.zero() }
  Nat.from_bytes(rng.bytes(bits.ceil_div(8))).low_bits(bits - 1).add(Nat.from_u64(1).shl(bits - 1))
}

// Random limbs cancel each other, so only the other patterns come near the worst case.
pub type Pattern = highest | lowest | alternating | extremes | scattered

pub fn sample_limbs(edit rng: Rng, pattern: Pattern, size: Size, bound: Int) -> List<Int> {
  List.filled_by(size, i => match pattern {
    :highest => bound
    :lowest => -bound
    :alternating => if i % 2 == 0 { bound } else { -bound }
    :extremes => bound * rng.between(-1, 1)
    :scattered => rng.between(0, bound) * if rng.chance(0.5) { 1 } else { -1 }
  })
}

pub fn remainder(value: Integer, modulus: Nat) -> Nat {
  division = value.div_rem_floor(modulus.to_integer()) else panic("the modulus is 0")
  division.remainder.magnitude
}

// Returns the sum of the powers of two in `added`, less those in `subtracted`.
pub fn from_powers(added: [Size], subtracted: [Size] = []) -> Nat {
  var total = Integer.from_int(0)
  for power in added { total = total.add(Integer.from_int(1).shl(power)) }
  for power in subtracted { total = total.sub(Integer.from_int(1).shl(power)) }
  total.magnitude
}

pub type Shape = dense | power_of_two | all_ones | just_below | just_above | sparse | crowded_top
pub type ModulusBits = Int where 1 <= it <= 700

// Returns a modulus of about `bits` bits.
pub fn sample_modulus(edit rng: Rng, shape: Shape, bits: Size) -> Nat {
  require bits >= 1

  power = from_powers([bits])
  offset = random_number(edit rng, rng.below(bits / 2 + 1))
  match shape {
    :dense => random_number(edit rng, bits)
    :power_of_two => from_powers([bits - 1])
    :all_ones => from_powers([bits], [0])
    :just_below => power.checked_sub(offset) else panic("the offset is shorter")
    :just_above => power.add(offset)
    :sparse => from_powers([bits + 2, rng.below(bits), 0], [rng.below(bits), rng.below(bits)])
    :crowded_top => from_powers([bits + 1, bits, rng.below(bits)], [0])
  }
}
