// Inverses and division.

part of modfit

// The divisor is the greatest that the residue and the modulus have in common, and is more than 1.
pub data NoInverse { divisor: Nat }

NoInverse is Shown {
  fn text(self) -> Text {
    "the residue has no inverse, since it shares the divisor {@divisor} with the modulus"
  }
}

// Returns the residue that gives 1 when it's multiplied by a.
pub fn Modulus.inverse(self, a: Residue) -> Residue fails NoInverse {
  require @owns(a)

  Bezout { divisor, factor } = extended_gcd(@finish(a), @value)
  if divisor.to_u64() != 1 { fail NoInverse { divisor } }
  @load_integer(factor)
}

// Multiplies a by the inverse of b. It fails if there's none, even where some quotient would fit.
pub fn Modulus.div(edit self, take a: Residue, b: Residue) -> Residue fails NoInverse {
  require @owns(a), @owns(b)

  @mul(a, @inverse(b))
}
