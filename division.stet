// Inverses and division.

part of modfit

// The divisor is the greatest that the residue and the modulus have in common, and is more than 1.
pub data NoInverse { divisor: Nat }

NoInverse is Shown {
  fn text(self) -> Text {
    "the residue has no inverse, since it shares the divisor {@divisor} with the modulus"
  }
}

// The same for the first such residue in a list, whose position is counted from 0.
pub data NoInverseAt { position: Size, divisor: Nat }

NoInverseAt is Shown {
  fn text(self) -> Text {
    "residue {@position} has no inverse, since it shares the divisor {@divisor} with the modulus"
  }
}

// Returns the residue that gives 1 when it's multiplied by a.
pub fn Modulus.inverse(self, a: Residue) -> Residue fails NoInverse {
  require @owns(a)

  found = @bezout(a)
  if not found.is_inverse() { fail NoInverse { divisor: found.divisor } }
  @load_integer(found.factor)
}

// Multiplies a by the inverse of b. It fails if there's none, even where some quotient would fit.
pub fn Modulus.div(edit self, take a: Residue, b: Residue) -> Residue fails NoInverse {
  require @owns(a), @owns(b)

  @mul(a, @inverse(b))
}

// Returns each residue's inverse, or fails for the first that has none. It only inverts their
// product, and gets the rest by three products each, which is Montgomery's trick.
pub fn Modulus.inverses(edit self, residues: [Residue]) -> List<Residue> fails NoInverseAt {
  require residues.all(a => @owns(a))

  // Each answer starts as the product of the residues before it.
  var answers = List<Residue>(), product = @load_int(1)
  answers.reserve(residues.size)
  for a in residues {
    answers.push(product)
    product = @mul(product, a)
  }

  var inverse = @inverse(product) catch _ { fail @first_failure(residues, answers) }
  for i in reverse 0..residues.size {
    // The inverse is on the right of both, so that a long one is only transformed once.
    edit answer = answers[i]
    answer = @mul(answer, inverse)
    inverse = @mul(residues[i], inverse)
  }

  answers
}

// Finds the first residue with no inverse, by bisecting the products of those before each one.
fn Modulus.first_failure(self, residues: [Residue], products: [Residue]) -> NoInverseAt {
  var low = 0, high = residues.size
  while high - low > 1 {
    middle = (low + high) / 2
    if @bezout(products[middle]).is_inverse() { low = middle } else { high = middle }
  }

  NoInverseAt { position: low, divisor: @bezout(residues[low]).divisor }
}

fn Modulus.bezout(self, a: Residue) -> Bezout { extended_gcd(@finish(a), @value) }
