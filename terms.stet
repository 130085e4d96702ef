// The public terms that the calls' claims use. A caller's claims can use them too.

part of modfit

// Says that whole numbers in floats are added and multiplied as IEEE 754 says. The prover can't
// show that, so a claim that relies on it has it as a condition.
pub spec fn floats_round_right() -> Bool { floats.floats_round_right() }

// These say which moduli the calls' claims cover. The others are only tested (README.md).
pub spec fn Modulus.has_proved_sums(self) -> Bool { @carrier.engine.has_proved_sums() }
pub spec fn Modulus.has_proved_products(self) -> Bool { @carrier.engine.has_proved_products() }

// A number's true remainder, from zero up to one less than the modulus.
pub inline spec fn Modulus.reduced(self, number: Int) -> Int { number.floor_mod(@value.value()) }

// The remainder that a residue stands for.
pub inline spec fn Modulus.value_of(self, a: Residue) -> Int {
  a.remainder(@carrier.engine.layout, @value.value())
}

// Says whether a residue is this modulus's, and all its words are within their tracked bound.
pub inline spec fn Modulus.is_sound(self, a: Residue) -> Bool {
  @owns(a) and a.is_sound(@carrier.engine.layout)
}

// Says whether a residue is sound, and stands for a number's remainder.
pub inline spec fn Modulus.holds(self, a: Residue, number: Int) -> Bool {
  @is_sound(a) and @value_of(a) == @reduced(number)
}

// These are `value_of`, `is_sound` and `holds` for a sum of products.
pub inline spec fn Modulus.total_of(self, sum: ProductSum) -> Int {
  sum.remainder(@carrier.engine.layout, @value.value())
}

pub inline spec fn Modulus.is_sound_sum(self, sum: ProductSum) -> Bool {
  @owns_sum(sum) and sum.is_sound(@carrier.engine.layout)
}

pub inline spec fn Modulus.holds_total(self, sum: ProductSum, number: Int) -> Bool {
  @is_sound_sum(sum) and @total_of(sum) == @reduced(number)
}

// Says whether a residue holds a power. A negative one is the inverse of the positive one.
pub inline spec fn Modulus.holds_power(self, a: Residue, base: Int, exponent: Int) -> Bool {
  if exponent >= 0 { return @holds(a, base.power(exponent)) }
  @is_sound(a) and @reduced(base.power(-exponent) * @value_of(a)) == @reduced(1)
}

// The greatest common divisor of a residue's true remainder and the modulus.
pub spec fn Modulus.divisor_of(self, a: Residue) -> Int {
  spec number = @value_of(a)
  spec modulus = @value.value()
  claim result > 0 and number % result == 0 and modulus % result == 0 by {
    divisors.gcd_divides(number, modulus)
  }

  claim every other in 1..=modulus {
    if number % other == 0 and modulus % other == 0 { other <= result }
  } by {
    divisors.divides_gcd(other, number, modulus)
  }

  // Unless that's 1, no number is an inverse.
  claim every other in 0..modulus {
    if @reduced(number * other) == @reduced(1) { result == 1 }
  } by {
    divisors.inverse_needs_coprime(number, other, modulus)
  }

  gcd(@value_of(a), @value.value())
}

// Says whether b is sound, and a times b leaves the same remainder as 1.
pub spec fn Modulus.inverts(self, b: Residue, a: Residue) -> Bool {
  // This is the form that a caller's proof can use.
  claim result == (@is_sound(b) and @reduced(@value_of(a) * @value_of(b)) == @reduced(1))

  @is_sound(b) and are_inverses(@value_of(a), @value_of(b), @value.value())
}

pub spec fn Modulus.values_of(self, residues: [Residue]) -> [Int] {
  claim result.size == residues.size
  claim every i in 0..residues.size { result[i] == @value_of(residues[i]) }

  residues.map(a => @value_of(a))
}

// Says whether it names the first of the numbers that has no inverse, and that number's divisor.
pub spec fn NoInverseAt.is_first_of(self, numbers: [Int], modulus: Int) -> Bool {
  @position < numbers.size
    and @divisor.value() == gcd(numbers[@position], modulus)
    and @divisor.value() != 1
    and every i in 0..@position { gcd(numbers[i], modulus) == 1 }
}
