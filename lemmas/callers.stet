// No proof here cites these. A caller's proof is given them by their `about` lines, so keep them
// even though the package's own proof passes without them.

part of modfit

// Lets a caller speak of a power of the number that it loaded.
proof fn any_base_will_do(a: Residue, layout: Layout, modulus: Int, base: Int, exponent: Int) {
  spec remainder = a.remainder(layout, modulus)
  about a.remainder(layout, modulus).power(exponent), base.power(exponent)
  claim if modulus > 0 and remainder == base.floor_mod(modulus) {
    remainder.power(exponent).floor_mod(modulus) == base.power(exponent).floor_mod(modulus)
  }

  if modulus > 0 { exponents.power_of_remainder(base, exponent, modulus) }
}

// Lets a caller speak of the inverse of the number that it loaded.
proof fn any_number_will_do(m: Modulus, b: Residue, a: Residue, number: Nat) {
  about m.inverts(b, a), number.value()
  claim if m.inverts(b, a) and m.value_of(a) == m.reduced(number.value()) {
    m.reduced(number.value() * m.value_of(b)) == m.reduced(1)
  }

  remainder_will_do(0, m.value_of(b), number.value(), m.value.value())
}
