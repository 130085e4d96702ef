// Euclid's algorithm, extended to find inverses. It uses Lehmer's method, which works out many
// steps from the numbers' leading bits alone, and then takes them all at once on the long numbers.

import big { Integer, Nat }

// With this many, no remainder or coefficient of a step overflows an Int, nor does a sum of two.
const leading_bits = 62

// A number times `factor` leaves the same remainder as its greatest common divisor with the
// modulus.
pub data Bezout { divisor: Nat, factor: Integer }

// Says whether the factor is the number's inverse. If it isn't, there's none.
pub fn Bezout.is_inverse(self) -> Bool { @divisor.to_u64() == 1 }

// The number times `factor` leaves the same remainder as `value`.
data Remainder { value: Integer, factor: Integer }

// How many of each of two remainders add up to a later one.
data Mix { large: Int, small: Int }

// What some steps make of two remainders.
data Steps { large: Mix, small: Mix }

const no_steps = Steps { large: Mix { large: 1, small: 0 }, small: Mix { large: 0, small: 1 } }

pub fn extended_gcd(number: Nat, modulus: Nat) -> Bezout {
  require number.compare(modulus) < 0

  var large = Remainder { value: modulus.to_integer(), factor: Integer.from_int(0) }
  var small = Remainder { value: number.to_integer(), factor: Integer.from_int(1) }
  while not small.value.is_zero() {
    steps = certain_steps(large.value.magnitude, small.value.magnitude)
    if steps == no_steps {
      large = large.reduced_by(small)
      swap(edit large, edit small)
    } else {
      (large, small) = (steps.large.of(large, small), steps.small.of(large, small))
    }
  }

  // The sign is always 1. With it here, the answer doesn't depend on the steps' quotients.
  Bezout { divisor: large.value.magnitude, factor: large.factor.mul_int(large.value.sign()) }
}

// One step, by long division.
fn Remainder.reduced_by(self, small: Remainder) -> Remainder {
  division = @value.div_rem_floor(small.value) else panic("the smaller remainder isn't 0")
  Remainder { value: division.remainder, factor: @factor.sub(division.quotient.mul(small.factor)) }
}

fn Mix.of(self, large: Remainder, small: Remainder) -> Remainder {
  Remainder {
    value: large.value.mul_int(@large).add(small.value.mul_int(@small)),
    factor: large.factor.mul_int(@large).add(small.factor.mul_int(@small)),
  }
}

// Returns the steps whose quotients the leading bits settle.
fn certain_steps(large: Nat, small: Nat) -> Steps {
  shift = max(large.bit_length() - leading_bits, 0)
  var a = leading_part(large, shift), b = leading_part(small, shift), steps = no_steps
  while b != 0 {
    (next, rest) = (steps.followed_by(a / b), a % b)

    // The bits that were dropped can't make this remainder negative, or as large as the one before
    // (Jebelean, J. Symbolic Computation 19, 1995).
    error = next.small.small.abs()
    is_certain = shift == 0 or (rest >= error and b - rest >= error + next.large.small.abs())
    if not is_certain { break }
    (a, b, steps) = (b, rest, next)
  }

  steps
}

fn leading_part(number: Nat, shift: Size) -> Int {
  Int(number.shr(shift).to_u64() else panic("the larger remainder sets the shift"))
}

inline fn Steps.followed_by(self, quotient: Int) -> Steps {
  Steps {
    large: @small,
    small: Mix {
      large: @large.large - quotient * @small.large,
      small: @large.small - quotient * @small.small,
    },
  }
}
