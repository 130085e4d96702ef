// Inverting one residue, division and halving.

part of modfit

// The divisor is the greatest that the residue and the modulus have in common, and is more than 1.
pub data NoInverse { divisor: Nat }

NoInverse is Shown {
  fn text(self) -> Text {
    "the residue has no inverse, since it shares the divisor {@divisor} with the modulus"
  }
}

// Under an even modulus, twice any number leaves an even remainder.
pub data NoHalf {}

NoHalf is Shown {
  fn text(self) -> Text {
    "the residue has no half, since it's odd and the modulus is even"
  }
}

// Returns the residue that gives 1 when it's multiplied by a.
pub fn Modulus.inverse(self, a: Residue) -> Residue fails NoInverse {
  require @owns(a)
  claim fails == (@divisor_of(a) != 1)
  claim if fails NoInverse(failure) { failure.divisor.value() == @divisor_of(a) }
  claim if succeeds { @inverts(result, a) }

  found = @bezout(a)
  if not found.is_inverse() { fail NoInverse { divisor: found.divisor } }
  proof remainder_will_do(0, @value_of(a), found.factor.value(), @value.value())
  @load_integer(found.factor)
}

// Multiplies a by the inverse of b. It fails if there's none, even where some quotient would fit.
pub fn Modulus.div(edit self, take a: Residue, b: Residue) -> Residue fails NoInverse {
  require @owns(a), @owns(b)
  claim fails == (@divisor_of(b) != 1)
  claim if fails NoInverse(failure) { failure.divisor.value() == @divisor_of(b) }
  claim if succeeds and @has_proved_products() and @is_sound(a) {
    @is_sound(result) and @reduced(@value_of(result) * @value_of(b)) == @value_of(a)
  }

  inverse = @inverse(b)
  proof divisors.quotient_times_divisor(
    @value_of(a),
    @value_of(b),
    @value_of(inverse),
    @value.value(),
  )
  @mul(a, inverse)
}

// Halves the true remainder, after adding the modulus if that remainder is odd. So of the two
// halves that an even remainder has under an even modulus, it returns the smaller.
pub fn Modulus.halve(self, a: Residue) -> Residue fails NoHalf {
  spec number = @value_of(a)
  spec modulus = @value.value()
  require @owns(a)
  claim fails == (number % 2 == 1 and modulus % 2 == 0)
  claim if succeeds {
    @is_sound(result) and @value_of(result) == (number + number % 2 * modulus) / 2
  }

  // Twice a half is what was halved, and the call only fails if no number would do.
  claim if succeeds { @reduced(2 * @value_of(result)) == number }
  claim if fails {
    every half: Int { @reduced(2 * half) != number }
  }

  remainder = @finish(a)
  even = if remainder.is_odd() { remainder.add(@value) } else { remainder }
  if even.is_odd() { fail NoHalf {} }
  @load(even.shr(1))
}

fn Modulus.bezout(self, a: Residue) -> Bezout { extended_gcd(@finish(a), @value) }
