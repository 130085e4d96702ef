// Powers under a modulus, in exact arithmetic. Only proofs use this, apart from `lookahead`.

import big { Integer, Nat }
import ../limbs/meaning {
  modulo, remainder_will_do, remainders_multiply, two_to, two_to_grows, two_to_sum,
}
import ./divisors { are_inverses }

// An exponent is read this many bits at a time.
pub const lookahead = 48

// The true remainder of a power.
pub spec fn power_of(base: Int, exponent: Int, modulus: Int) -> Int {
  opaque

  claim if exponent == 0 { result == modulo(1, modulus) }
  claim if exponent == 1 { result == modulo(base, modulus) }

  modulo(base.power(exponent), modulus)
}

pub proof fn powers_multiply(base: Int, a: Int, b: Int, modulus: Int) {
  require a >= 0, b >= 0
  claim modulo(power_of(base, a, modulus) * power_of(base, b, modulus), modulus)
    == power_of(base, a + b, modulus)

  power_of_sum(base, a, b)
  remainders_multiply(base.power(a), base.power(b), modulus)
}

pub proof fn power_of_remainder(base: Int, exponent: Int, modulus: Int) {
  require modulus > 0
  claim base.floor_mod(modulus).power(exponent).floor_mod(modulus)
    == base.power(exponent).floor_mod(modulus)
}

pub proof fn powers_of_inverses(a: Int, b: Int, exponent: Int, modulus: Int) {
  require are_inverses(a, b, modulus)
  decreases exponent
  claim are_inverses(a.power(exponent), b.power(exponent), modulus)
  claim are_inverses(a.power(exponent), modulo(b.power(exponent), modulus), modulus)

  if exponent > 0 {
    powers_of_inverses(a, b, exponent - 1, modulus)
    remainders_multiply(a * b, a.power(exponent - 1) * b.power(exponent - 1), modulus)
  }
}

// The number that an exponent's bits make, from `start` up.
pub spec fn bits_from(exponent: Int, start: Int) -> Int {
  opaque

  claim if exponent >= 0 { result >= 0 }
  claim if start == 0 { result == exponent }
  claim if 0 <= exponent < two_to(start) { result == 0 }

  exponent / two_to(start)
}

proof fn bits_split(exponent: Int, start: Int, count: Int) {
  require exponent >= 0, start >= 0, 0 <= count <= 64
  claim bits_from(exponent, start + count) == bits_from(exponent, start) / (1 << count)
  claim two_to(count) == 1 << count

  two_to_sum(start, count)
  big.division_by_product(exponent, two_to(start), two_to(count))
}

pub proof fn mask_reads_bits(exponent: Nat, start: Size, end: Size, bits: Int) {
  spec number = exponent.value()

  require 0 <= end - start <= lookahead
  require bits == (number / two_to(start) % (1 << lookahead)) & ((1 << (end - start)) - 1)

  claim bits == bits_from(number, start) % (1 << (end - start))
  claim bits_from(number, start) == bits_from(number, end) * two_to(end - start) + bits
  claim if start < end and end == exponent.bit_length() { bits != 0 }

  mask_is_remainder(bits_from(number, start), end - start)
  bits_split(number, start, end - start)
  if start < end { two_to_grows(start, end - 1) }
}

proof fn mask_is_remainder(number: Int, count: Int) {
  require number >= 0, 0 <= count <= lookahead
  claim (number % (1 << lookahead)) & ((1 << count) - 1) == number % (1 << count)
}

// `bits` are the exponent's from `start` up to `end`, and a window leaves the lowest few unread.
pub proof fn window_is_read(exponent: Int, start: Int, end: Int, bits: Int, unread: Int) {
  require exponent >= 0, start >= 0, 0 <= end - start <= lookahead, unread >= 0, bits >> unread != 0
  require bits == bits_from(exponent, start) % (1 << (end - start))
  claim start + unread <= end
  claim bits_from(exponent, start + unread)
    == bits_from(exponent, end) * two_to(end - start - unread) + (bits >> unread)

  bits_split(exponent, start, unread)
  bits_split(exponent, start, end - start)
  bits_split(exponent, start + unread, end - start - unread)
  big.division_is_unique(
    bits_from(exponent, start),
    1 << unread,
    bits_from(exponent, end) * two_to(end - start - unread) + (bits >> unread),
    bits % (1 << unread),
  )
}

// There's no negative zero.
pub proof fn sign_is_true(exponent: Integer) {
  claim exponent.negative == (exponent.value() < 0)

  words = exponent.magnitude.limbs
  if exponent.negative { meaning.words_split(words, words.size - 1) }
}
