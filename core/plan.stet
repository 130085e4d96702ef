// Inspects a modulus to choose its reduction.

import big { Nat }

// The usual curve primes have five at most.
const max_signed_bits = 8

pub type Plan = folding | barrett

pub fn plan_for(modulus: Nat) -> Plan {
  require not modulus.is_zero()

  is_close = 2 * distance_to_power_of_two(modulus).bit_length() <= modulus.bit_length()
  if is_close or signed_bit_count(modulus) <= max_signed_bits { :folding } else { :barrett }
}

fn distance_to_power_of_two(number: Nat) -> Nat {
  require not number.is_zero()

  bits = number.bit_length()
  down = number.low_bits(bits - 1)
  up = Nat.from_u64(1).shl(bits).checked_sub(number) else panic("the next power is larger")
  if down.compare(up) <= 0 { down } else { up }
}

// Returns the fewest powers of two that give the number, if each may be added or subtracted. That
// form has a digit wherever n and 3n differ.
fn signed_bit_count(number: Nat) -> Int {
  n = number.to_integer()
  n.bit_xor(n.mul_int(3)).magnitude.count_ones()
}
