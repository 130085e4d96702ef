// What's behind the public terms.

part of modfit

// The public terms are inline and these four are opaque, so that a caller's proof works with plain
// remainders, and doesn't get lost in the words behind them.
spec fn Residue.remainder(self, layout: Layout, modulus: Int) -> Int {
  opaque

  claim if modulus > 0 { 0 <= result < modulus }

  modulo(@number.value(layout), modulus)
}

spec fn Residue.is_sound(self, layout: Layout) -> Bool {
  opaque

  @number.is_sound(layout)
}

spec fn ProductSum.remainder(self, layout: Layout, modulus: Int) -> Int {
  opaque

  claim if modulus > 0 { 0 <= result < modulus }

  modulo(@products.value(layout), modulus)
}

spec fn ProductSum.is_sound(self, layout: Layout) -> Bool {
  opaque

  @products.is_sound(layout)
}

// The carrier's claims say `modulo` for a remainder, and the prover is slow to see that's the same.
// Keep the steps that use this, even if the package's own proof passes without them.
proof fn Modulus.reduced_is_modulo(self, number: Int) {
  claim @reduced(number) == @carrier.engine.reduced(number)
}
