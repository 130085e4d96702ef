// Euclid's algorithm, extended to find inverses. It uses Lehmer's method, which works out many
// steps from the numbers' leading bits alone, and then takes them all at once on the long numbers.

part lemmas/euclid

import big { Integer, Nat }
import ../limbs/meaning { modulo, remainder_will_do }
import ./divisors { gcd, mixes_keep_gcd }

// With this many, no remainder or coefficient of a step overflows an Int, nor does a sum of two.
const leading_bits = 62

// A number times `factor` leaves the same remainder as its greatest common divisor with the
// modulus.
pub data Bezout { divisor: Nat, factor: Integer }

// Says whether the factor is the number's inverse. If it isn't, there's none.
pub fn Bezout.is_inverse(self) -> Bool { @divisor.to_u64() == 1 }

data Remainder { value: Integer, factor: Integer }

// Says whether the number times the factor leaves the same remainder as the value.
spec fn Remainder.is_from(self, number: Nat, modulus: Nat) -> Bool {
  modulo(@factor.value() * number.value(), modulus.value())
    == modulo(@value.value(), modulus.value())
}

// How many of each of two remainders add up to a later one.
data Mix { large: Int, small: Int }

spec fn Remainder.is_mix(self, x: Int, a: Remainder, y: Int, b: Remainder) -> Bool {
  @value.value() == x * a.value.value() + y * b.value.value()
    and @factor.value() == x * a.factor.value() + y * b.factor.value()
}

// What some steps make of two remainders.
data Steps { large: Mix, small: Mix }

// Any steps can be undone, whatever their quotients.
spec fn Steps.can_be_undone(self) -> Bool {
  (@large.large * @small.small - @large.small * @small.large).abs() == 1
}

const no_steps = Steps { large: Mix { large: 1, small: 0 }, small: Mix { large: 0, small: 1 } }

pub fn extended_gcd(number: Nat, modulus: Nat) -> Bezout {
  require number.compare(modulus) < 0
  claim result.divisor.value() == gcd(number.value(), modulus.value())
  claim modulo(number.value() * result.factor.value(), modulus.value())
    == modulo(result.divisor.value(), modulus.value())

  var large = Remainder { value: modulus.to_integer(), factor: Integer.from_int(0) }
  var small = Remainder { value: number.to_integer(), factor: Integer.from_int(1) }
  while not small.value.is_zero() {
    invariant large.is_from(number, modulus) and small.is_from(number, modulus)
    invariant gcd(large.value.value(), small.value.value()) == gcd(number.value(), modulus.value())

    spec (a, b) = (large, small)
    steps = certain_steps(large.value.magnitude, small.value.magnitude)
    if steps == no_steps {
      large = large.reduced_by(small)
      swap(edit large, edit small)
      proof {
        quotient = a.value.value().floor_div(b.value.value())
        mix_is_from(small, 1, a, -quotient, b, number, modulus)
      }
    } else {
      (large, small) = (steps.large.of(large, small), steps.small.of(large, small))
      proof {
        (p, q, r, s) = (steps.large.large, steps.large.small, steps.small.large, steps.small.small)
        mix_is_from(large, p, a, q, b, number, modulus)
        mix_is_from(small, r, a, s, b, number, modulus)
        mixes_keep_gcd(a.value.value(), b.value.value(), p, q, r, s)
      }
    }
  }

  proof remainder_will_do(0, -1, large.factor.value() * number.value(), modulus.value())
  proof remainder_will_do(0, -1, large.value.value(), modulus.value())

  // The sign is always 1. With it here, the answer doesn't depend on the steps' quotients.
  Bezout { divisor: large.value.magnitude, factor: large.factor.mul_int(large.value.sign()) }
}

// One step, by long division.
fn Remainder.reduced_by(self, small: Remainder) -> Remainder {
  require not small.value.is_zero()
  claim result.is_mix(1, self, -@value.value().floor_div(small.value.value()), small)

  division = @value.div_rem_floor(small.value) else panic("the smaller remainder isn't 0")
  Remainder { value: division.remainder, factor: @factor.sub(division.quotient.mul(small.factor)) }
}

fn Mix.of(self, large: Remainder, small: Remainder) -> Remainder {
  claim result.is_mix(@large, large, @small, small)

  Remainder {
    value: large.value.mul_int(@large).add(small.value.mul_int(@small)),
    factor: large.factor.mul_int(@large).add(small.factor.mul_int(@small)),
  }
}

// Returns the steps whose quotients the leading bits settle.
fn certain_steps(large: Nat, small: Nat) -> Steps {
  claim result.can_be_undone()

  shift = max(large.bit_length() - leading_bits, 0)
  var a = leading_part(large, shift), b = leading_part(small, shift), steps = no_steps
  while b != 0 {
    // Each step only changes the sign of the determinant.
    invariant steps.can_be_undone()

    (next, rest) = (steps.followed_by(a / b), a % b)

    // The bits that were dropped can't make this remainder negative, or as large as the one before
    // (Jebelean, J. Symbolic Computation 19, 1995).
    error = next.small.small.abs()
    is_certain = shift == 0 or (rest >= error and b - rest >= error + next.large.small.abs())
    if not is_certain { break }
    (a, b, steps) = (b, rest, next)
  }

  steps
}

fn leading_part(number: Nat, shift: Size) -> Int {
  Int(number.shr(shift).to_u64() else panic("the larger remainder sets the shift"))
}

inline fn Steps.followed_by(self, quotient: Int) -> Steps {
  Steps {
    large: @small,
    small: Mix {
      large: @large.large - quotient * @small.large,
      small: @large.small - quotient * @small.small,
    },
  }
}
