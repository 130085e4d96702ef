// Inspects a modulus to choose its reduction.

import big { Nat }

// The usual curve primes have five at most.
const max_signed_bits = 8

// A fold multiplies each high limb by every word of the distance that has signed bits. Barrett
// reduction may be quicker well before this many, as bench/plans.stet shows.
const max_distance_words = 32

pub type Plan = folding | barrett

pub fn plan_for(modulus: Nat) -> Plan {
  require not modulus.is_zero()

  distance = distance_to_power_of_two(modulus)
  is_close = 2 * distance.bit_length() <= modulus.bit_length()
    and signed_bits(distance).limbs.count(word => word != 0) <= max_distance_words
  is_sparse = signed_bits(modulus).count_ones() <= max_signed_bits
  if is_close or is_sparse { :folding } else { :barrett }
}

fn distance_to_power_of_two(number: Nat) -> Nat {
  require not number.is_zero()

  bits = number.bit_length()
  down = number.low_bits(bits - 1)
  up = Nat.from_u64(1).shl(bits).checked_sub(number) else panic("the next power is larger")
  if down.compare(up) <= 0 { down } else { up }
}

// Returns a bit for each of the fewest powers of two that give the number, if each may be added or
// subtracted. That form has a digit just below wherever n and 3n differ.
fn signed_bits(number: Nat) -> Nat {
  n = number.to_integer()
  n.bit_xor(n.mul_int(3)).magnitude.shr(1)
}
