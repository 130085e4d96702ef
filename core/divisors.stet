// Divisors and inverses in exact arithmetic. Only proofs use this.

import ../limbs/meaning { modulo, remainder_will_do, remainders_multiply }

pub spec fn divides(divisor: Int, number: Int) -> Bool {
  opaque

  if divisor > 0 { modulo(number, divisor) == 0 } else { number == 0 }
}

// The greatest common divisor, as the claims on `Modulus.divisor_of` show.
pub spec fn gcd(a: Int, b: Int) -> Int {
  opaque

  decreases b.abs()
  claim result >= 0 and (result > 0 or (a == 0 and b == 0))
  claim if b == 0 { result == a.abs() }

  if b == 0 { a.abs() } else { gcd(b, a.floor_mod(b)) }
}

// Says whether two numbers' product leaves the same remainder as 1.
pub spec fn are_inverses(a: Int, b: Int, modulus: Int) -> Bool {
  modulo(a * b, modulus) == modulo(1, modulus)
}

proof fn divides_mix(divisor: Int, x: Int, a: Int, y: Int, b: Int) {
  claim if divides(divisor, a) and divides(divisor, b) { divides(divisor, x * a + y * b) }
}

pub proof fn gcd_divides(a: Int, b: Int) {
  decreases b.abs()
  claim divides(gcd(a, b), a) and divides(gcd(a, b), b)

  if b != 0 { gcd_divides(b, a.floor_mod(b)) }
}

// How many of a and of b add up to their greatest common divisor.
spec fn gcd_mix(a: Int, b: Int) -> (Int, Int) {
  opaque

  decreases b.abs()
  claim result.0 * a + result.1 * b == gcd(a, b)

  if b == 0 { return (a.sign(), 0) }
  (x, y) = gcd_mix(b, a.floor_mod(b))
  (y, x - a.floor_div(b) * y)
}

pub proof fn divides_gcd(divisor: Int, a: Int, b: Int) {
  claim if divides(divisor, a) and divides(divisor, b) { divides(divisor, gcd(a, b)) }

  (x, y) = gcd_mix(a, b)
  divides_mix(divisor, x, a, y, b)
}

proof fn gcd_divides_mixes(a: Int, b: Int, p: Int, q: Int, r: Int, s: Int) {
  claim divides(gcd(a, b), gcd(p * a + q * b, r * a + s * b))

  gcd_divides(a, b)
  divides_mix(gcd(a, b), p, a, q, b)
  divides_mix(gcd(a, b), r, a, s, b)
  divides_gcd(gcd(a, b), p * a + q * b, r * a + s * b)
}

// Mixing two numbers keeps their greatest common divisor, if it can be undone.
pub proof fn mixes_keep_gcd(a: Int, b: Int, p: Int, q: Int, r: Int, s: Int) {
  require (p * s - q * r).abs() == 1
  claim gcd(p * a + q * b, r * a + s * b) == gcd(a, b)

  (c, d, sign) = (p * a + q * b, r * a + s * b, p * s - q * r)
  prove s * c - q * d == sign * a and p * d - r * c == sign * b
  gcd_divides_mixes(a, b, p, q, r, s)
  if sign == 1 {
    gcd_divides_mixes(c, d, s, -q, -r, p)
  } else {
    gcd_divides_mixes(c, d, -s, q, r, -p)
  }
}

// Only a number that's coprime to the modulus has an inverse.
pub proof fn inverse_needs_coprime(a: Int, b: Int, modulus: Int) {
  require modulus > 0
  claim if are_inverses(a, b, modulus) { gcd(a, modulus) == 1 }

  // b * a + times * modulus is 1, so any common divisor divides 1.
  times = Int(1).floor_div(modulus) - (a * b).floor_div(modulus)
  gcd_divides(a, modulus)
  divides_mix(gcd(a, modulus), b, a, times, modulus)
}

proof fn coprime_has_inverse(a: Int, modulus: Int) {
  claim if gcd(a, modulus) == 1 { are_inverses(a, gcd_mix(a, modulus).0, modulus) }
}

// A product's inverse, times one of its factors, is the inverse of the other.
pub proof fn inverse_of_factor(a: Int, b: Int, inverse: Int, modulus: Int) {
  claim if are_inverses(modulo(a * b, modulus), inverse, modulus) {
    are_inverses(a, modulo(b * inverse, modulus), modulus)
  }

  remainder_will_do(0, inverse, a * b, modulus)
  remainder_will_do(0, a, b * inverse, modulus)
}

// A product is coprime to the modulus just when both its factors are.
proof fn coprime_product(a: Int, b: Int, modulus: Int) {
  spec product = modulo(a * b, modulus)

  require modulus > 0

  claim (gcd(product, modulus) == 1) == (gcd(a, modulus) == 1 and gcd(b, modulus) == 1)

  if gcd(product, modulus) == 1 {
    inverse = gcd_mix(product, modulus).0
    coprime_has_inverse(product, modulus)

    // The product's inverse gives each factor one.
    inverse_of_factor(a, b, inverse, modulus)
    inverse_of_factor(b, a, inverse, modulus)
  } else if gcd(a, modulus) == 1 and gcd(b, modulus) == 1 {
    (x, y) = (gcd_mix(a, modulus).0, gcd_mix(b, modulus).0)
    coprime_has_inverse(a, modulus)
    coprime_has_inverse(b, modulus)
    remainders_multiply(a * x, b * y, modulus)
    remainder_will_do(0, x * y, a * b, modulus)
    inverse_needs_coprime(product, x * y, modulus)
  }
}

// The remainder of the product of the first `count` numbers.
pub spec fn product_of(numbers: [Int], count: Int, modulus: Int) -> Int {
  if count <= 0 or count > numbers.size { return modulo(1, modulus) }
  modulo(product_of(numbers, count - 1, modulus) * numbers[count - 1], modulus)
}

pub proof fn coprime_factors(numbers: [Int], count: Int, modulus: Int) {
  require modulus > 0, 0 <= count <= numbers.size
  claim (gcd(product_of(numbers, count, modulus), modulus) == 1)
    == every i in 0..count { gcd(numbers[i], modulus) == 1 }

  if count > 0 {
    coprime_factors(numbers, count - 1, modulus)
    coprime_product(product_of(numbers, count - 1, modulus), numbers[count - 1], modulus)
  }
}

pub proof fn quotient_times_divisor(a: Int, b: Int, inverse: Int, modulus: Int) {
  require are_inverses(b, inverse, modulus)
  claim modulo(modulo(a * inverse, modulus) * b, modulus) == modulo(a, modulus)

  remainder_will_do(0, b, a * inverse, modulus)
  remainder_will_do(0, a, b * inverse, modulus)
}
