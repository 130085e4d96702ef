// Powers, by sliding windows. The exponent is read from the top, with a square for each bit. A
// *window* is a few bits that start and end with a one, and takes one product, by an odd power from
// a table.

part of modfit

// Anything to the power 0 is the remainder of 1, even zero.
pub fn Modulus.pow(edit self, take a: Residue, exponent: Nat) -> Residue {
  require @owns(a)
  claim if @has_proved_products() and @is_sound(a) {
    @holds(result, @value_of(a).power(exponent.value()))
  }

  spec (base, modulus) = (@value_of(a), @value.value())
  spec is_covered = @has_proved_products() and @is_sound(a)
  if exponent.is_zero() { return @load_int(1) }

  width = window_width(exponent.bit_length())
  odd_powers = @odd_powers(a, 1 << (width - 1))
  first = window_below(exponent, exponent.bit_length(), width)
  var power = copy odd_powers[first.digit / 2], end = first.start
  while end > 0 {
    invariant if is_covered { @is_power(power, base, bits_from(exponent.value(), end)) }

    window = window_below(exponent, end, width)
    spec above = bits_from(exponent.value(), end)
    for squares in 0..end - window.start {
      spec reached = above * two_to(squares)

      invariant if is_covered { @is_power(power, base, reached) }

      power = @square(power)
      proof powers_multiply(base, reached, reached, modulus)
      proof two_to_sum(squares, 1)
    }

    proof powers_multiply(base, above * two_to(end - window.start), window.digit, modulus)
    if window.digit != 0 { power = @mul(power, odd_powers[window.digit / 2]) }
    end = window.start
  }

  power
}

// A negative power is that power of the inverse, and fails if there's none.
pub fn Modulus.pow_integer(edit self, take a: Residue, exponent: Integer) -> Residue
    fails NoInverse {
  require @owns(a)
  claim fails == (exponent.value() < 0 and @divisor_of(a) != 1)
  claim if fails NoInverse(failure) { failure.divisor.value() == @divisor_of(a) }
  claim if succeeds and @has_proved_products() and @is_sound(a) {
    @holds_power(result, @value_of(a), exponent.value())
  }

  spec base = @value_of(a)
  proof exponents.sign_is_true(exponent)
  if exponent.negative {
    a = @inverse(a)
    proof powers_of_inverses(base, @value_of(a), -exponent.value(), @value.value())
  }

  @pow(a, exponent.magnitude)
}

pub fn Modulus.pow_int(edit self, take a: Residue, exponent: Int) -> Residue fails NoInverse {
  claim fails == (exponent < 0 and @divisor_of(a) != 1)
  claim if fails NoInverse(failure) { failure.divisor.value() == @divisor_of(a) }
  claim if succeeds and @has_proved_products() and @is_sound(a) {
    @holds_power(result, @value_of(a), exponent)
  }

  @pow_integer(a, Integer.from_int(exponent))
}

// One more bit would double the table, and save under 2% of the products.
type WindowWidth = Int where 1 <= it <= 6

// Each width takes the fewest products for a random exponent of these lengths, with its table's.
table window_width(exponent_bits: Size) -> WindowWidth {
  0..=12    => 1
  13..=24   => 2
  25..=80   => 3
  81..=240  => 4
  241..=672 => 5
  else      => 6
}

spec fn Modulus.is_power(self, a: Residue, base: Int, exponent: Int) -> Bool {
  @is_sound(a) and @value_of(a) == power_of(base, exponent, @value.value())
}

// Returns a, a^3, a^5 and so on.
fn Modulus.odd_powers(edit self, take a: Residue, count: Size) -> List<Residue> {
  claim if @has_proved_products() and @is_sound(a) {
    every i, power in result { @is_power(power, @value_of(a), 2 * i + 1) }
  }

  spec (base, modulus) = (@value_of(a), @value.value())
  spec is_covered = @has_proved_products() and @is_sound(a)
  var powers: List<Residue> = [a]
  if count == 1 { return powers }

  square = @square(powers[0])
  proof powers_multiply(base, 1, 1, modulus)
  for i in 1..count {
    invariant powers.size == i
    invariant if is_covered {
      every k, power in powers { @is_power(power, base, 2 * k + 1) }
    }

    powers.push(@mul(powers[i - 1], square))
    proof powers_multiply(base, 2 * i - 1, 2, modulus)
  }

  powers
}

// Some bits of an exponent, from `start` up, and the number that they make.
data Window { start: Size, digit: Size }

// Returns the next window below bit `end`, along with the zeros before it. In a long run of zeros,
// it's just some of those.
inline fn window_below(exponent: Nat, end: Size, width: WindowWidth) -> Window {
  claim result.start <= end and (result.digit == 0 or result.digit % 2 == 1)
  claim bits_from(exponent.value(), result.start)
    == bits_from(exponent.value(), end) * two_to(end - result.start) + result.digit
  claim if end > 0 and end == exponent.bit_length() { result.digit != 0 }

  start = max(end - lookahead, 0)
  bits = bits_at(exponent.limbs, start, lookahead) & ((1 << (end - start)) - 1)
  proof mask_reads_bits(exponent, start, end, bits)
  if bits == 0 { return Window { start, digit: 0 } }

  unread = window_start(bits, width)
  proof window_is_read(exponent.value(), start, end, bits, unread)
  Window { start: start + unread, digit: bits >> unread }
}

// Returns the place of the lowest one among the highest `width` bits.
inline fn window_start(bits: Size, width: WindowWidth) -> Size {
  proved require bits > 0
  claim result < 57 and (bits >> result) % 2 == 1

  excess = max(bits.bit_width() - width, 0)
  excess + (bits >> excess).trailing_zeros()
}
