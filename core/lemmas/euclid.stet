// A lemma for euclid.stet.

part of euclid

proof fn mix_is_from(
  mix: Remainder,
  x: Int,
  a: Remainder,
  y: Int,
  b: Remainder,
  number: Nat,
  modulus: Nat,
) {
  require mix.is_mix(x, a, y, b), a.is_from(number, modulus), b.is_from(number, modulus)
  claim mix.is_from(number, modulus)

  (n, m) = (number.value(), modulus.value())
  remainder_will_do(x * (a.factor.value() * n), y, b.factor.value() * n, m)
  remainder_will_do(x * (a.factor.value() * n), y, b.value.value(), m)
  remainder_will_do(y * b.value.value(), x, a.factor.value() * n, m)
  remainder_will_do(y * b.value.value(), x, a.value.value(), m)
}
