// Powers, by sliding windows. The exponent is read from the top, with a square for each bit. A
// *window* is a few bits that start and end with a one, and takes one product, by an odd power from
// a table.

part of modfit

// Anything to the power 0 is the remainder of 1, even zero.
pub fn Modulus.pow(edit self, take a: Residue, exponent: Nat) -> Residue {
  require @owns(a)

  if exponent.is_zero() { return @load_int(1) }

  width = window_width(exponent.bit_length())
  odd_powers = @odd_powers(a, 1 << (width - 1))
  first = window_below(exponent, exponent.bit_length(), width)
  var power = copy odd_powers[first.digit / 2], end = first.start
  while end > 0 {
    window = window_below(exponent, end, width)
    for _ in window.start..end { power = @square(power) }
    if window.digit != 0 { power = @mul(power, odd_powers[window.digit / 2]) }
    end = window.start
  }

  power
}

// A negative power is that power of the inverse, and fails if there's none.
pub fn Modulus.pow_integer(edit self, take a: Residue, exponent: Integer) -> Residue
    fails NoInverse {
  require @owns(a)

  if exponent.negative { a = @inverse(a) }
  @pow(a, exponent.magnitude)
}

pub fn Modulus.pow_int(edit self, take a: Residue, exponent: Int) -> Residue fails NoInverse {
  @pow_integer(a, Integer.from_int(exponent))
}

// A wider window would save under 4% of the products, and the table would double with each bit.
type WindowWidth = Int where 1 <= it <= 6

// Each width takes the fewest products for a random exponent of these lengths, with its table's.
table window_width(exponent_bits: Size) -> WindowWidth {
  0..=12    => 1
  13..=24   => 2
  25..=80   => 3
  81..=240  => 4
  241..=672 => 5
  else      => 6
}

// Returns a, a^3, a^5 and so on.
fn Modulus.odd_powers(edit self, take a: Residue, count: Size) -> List<Residue> {
  var powers: List<Residue> = [a]
  if count == 1 { return powers }

  square = @square(powers[0])
  for i in 1..count { powers.push(@mul(powers[i - 1], square)) }
  powers
}

// Some bits of an exponent, from `start` up, and the number that they make.
data Window { start: Size, digit: Size }

// The exponent is read this many bits at a time.
const lookahead = 48

// Returns the next window below bit `end`, along with the zeros before it. In a long run of zeros,
// it's just some of those.
inline fn window_below(exponent: Nat, end: Size, width: WindowWidth) -> Window {
  start = max(end - lookahead, 0)
  bits = bits_at(exponent.limbs, start, lookahead) & ((1 << (end - start)) - 1)
  if bits == 0 { return Window { start, digit: 0 } }

  excess = max(bits.bit_width() - width, 0)
  unread = excess + (bits >> excess).trailing_zeros()
  Window { start: start + unread, digit: bits >> unread }
}
