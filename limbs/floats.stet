// What the proofs assume of floats, and what follows from it. The prover only knows that a rounding
// is small, and not that it's ever exact, so that's a condition of each claim about limbs in
// floats.

import ./meaning { holds, is_whole, whole }
import ./rows { Width, max_bound }

type Shift = Int where 0 <= it <= 48

// IEEE 754 promises this, and floats.tests tries it on the processor.
pub spec fn floats_round_right() -> Bool {
  opaque

  every operands: (F64, F64, F64, Shift) {
    round_right(operands.0, operands.1, operands.2, operands.3)
  }
}

// Sums and products of whole numbers are rounded to the nearest float, and only once. So is a
// quotient by a power of two, if that's whole.
spec fn round_right(a: F64, b: F64, c: F64, shift: Shift) -> Bool {
  (x, y, z, inverse) = (whole(a), whole(b), whole(c), 1.0 / F64(1 << shift))
  if not (is_whole(a) and is_whole(b) and is_whole(c)) { return true }
  holds(-a, -x)
    and is_rounding(a + b, x + y, shift)
    and is_rounding(a - b, x - y, shift)
    and is_rounding(a * b, x * y, shift)
    and is_rounding(a.mul_add(b, c), x * y + z, shift)
    and (x % (1 << shift) != 0
      or (is_rounding(a * inverse, x / (1 << shift), 0)
        and is_rounding(a.mul_add(inverse, c), x / (1 << shift) + z, 0)))
}

// Every multiple of 2^shift up to 2^53 of them is a float, and from 2^52 of them on, nothing else
// is.
spec fn is_rounding(word: F64, exact: Int, shift: Shift) -> Bool {
  step = 1 << shift
  if exact.abs() > max_bound * step { return true }
  if exact % step == 0 { return holds(word, exact) }
  2 * exact.abs() < max_bound * step
    or (is_whole(word) and whole(word) % step == 0 and 2 * (whole(word) - exact).abs() <= step)
}

// Says whether a float is a whole number within the bound.
pub spec fn is_whole_within(word: F64, bound: Int) -> Bool {
  is_whole(word) and whole(word).abs() <= bound
}

// How many bases a high part is.
pub spec fn bases_in(word: F64, width: Width) -> Int {
  opaque

  whole(word) / (1 << width)
}

pub spec fn is_high(word: F64, width: Width) -> Bool {
  holds(word, bases_in(word, width) * (1 << width))
}

proof fn rounding_of(a: F64, b: F64, c: F64, shift: Shift) {
  require floats_round_right()
  claim round_right(a, b, c, shift)
}

// Whatever is within max_bound is exact.
pub proof fn small_results(a: F64, b: F64, c: F64) {
  spec x = whole(a)
  spec y = whole(b)

  require floats_round_right(), is_whole(a), is_whole(b), is_whole(c)

  claim if (x + y).abs() <= max_bound { holds(a + b, x + y) }
  claim if (x - y).abs() <= max_bound { holds(a - b, x - y) }
  claim if (x * y).abs() <= max_bound { holds(a * b, x * y) }
  claim if (x * y + whole(c)).abs() <= max_bound { holds(a.mul_add(b, c), x * y + whole(c)) }

  rounding_of(a, b, c, 0)
}

// A full word can be doubled, and then be halved again, kept or dropped.
pub proof fn doubling_is_exact(word: F64) {
  spec number = whole(word)

  require floats_round_right()

  claim if is_whole_within(word, max_bound) { holds(word + word, 2 * number) }
  claim if is_whole_within(word, 2 * max_bound) and number % 2 == 0 {
    holds(word * 0.5, number / 2) and holds(word * 1.0, number) and holds(word * 0.0, 0)
  }

  rounding_of(word, word, word, 1)
  rounding_of(word, 1.0, word, 1)
  rounding_of(word, 0.0, word, 1)
}

proof fn bases_are_exact(word: F64, bases: Int, width: Width) {
  require is_rounding(word, bases * (1 << width), width)
  claim if bases.abs() <= max_bound { is_high(word, width) and bases_in(word, width) == bases }
}

proof fn rounds_to_bases(word: F64, exact: Int, width: Width) {
  require is_rounding(word, exact, width)
  claim if is_near_offset(exact, width) {
    is_high(word, width) and 2 * (whole(word) - exact).abs() <= 1 << width
  }
}

// So is whatever is no more than that many whole bases.
pub proof fn high_results(a: F64, b: F64, width: Width) {
  spec x = bases_in(a, width)
  spec y = bases_in(b, width)

  require floats_round_right(), is_high(a, width), is_high(b, width)

  claim if (x + y).abs() <= max_bound { is_high(a + b, width) and bases_in(a + b, width) == x + y }
  claim if (x - y).abs() <= max_bound { is_high(a - b, width) and bases_in(a - b, width) == x - y }

  rounding_of(a, b, b, width)
  bases_are_exact(a + b, x + y, width)
  bases_are_exact(a - b, x - y, width)
}

pub proof fn offset_is_exact(offset: F64, width: Width) {
  require floats_round_right(), identical(offset, F64(1 << width) * F64(3 << 51))
  claim is_high(offset, width) and bases_in(offset, width) == 3 << 51
  claim is_high(-offset, width) and bases_in(-offset, width) == -(3 << 51)
  claim is_high(0.0, width) and bases_in(0.0, width) == 0

  rounding_of(F64(1 << width), F64(3 << 51), 0.0, width)
  bases_are_exact(offset, 3 << 51, width)
  rounding_of(offset, 0.0, 0.0, width)
  bases_are_exact(-offset, -(3 << 51), width)
}

// A high part can be moved into the next limb.
pub proof fn spill_is_exact(high: F64, low: F64, width: Width) {
  spec bases = bases_in(high, width)
  spec inverse = 1.0 / F64(1 << width)

  require floats_round_right(), is_high(high, width), is_whole(low)

  claim if bases.abs() <= max_bound { holds(high * inverse, bases) }
  claim if (bases + whole(low)).abs() <= max_bound {
    holds(high.mul_add(inverse, low), bases + whole(low))
  }

  rounding_of(high, low, low, width)
}

// Adding the offset and taking it away again leaves the nearest multiple of the base.
pub proof fn cut_is_exact(limb: F64, offset: F64, width: Width) {
  spec high = limb + offset - offset

  require floats_round_right(), identical(offset, F64(1 << width) * F64(3 << 51))
  require is_whole_within(limb, max_bound)

  claim is_high(high, width) and holds(limb - high, whole(limb) - whole(high))
  claim 2 * (whole(limb) - whole(high)).abs() <= 1 << width
  claim bases_in(high, width).abs() <= max_bound >> width by {
    few_bases(bases_in(high, width), whole(limb), width)
  }

  offset_is_exact(offset, width)
  rounding_of(limb, offset, offset, width)
  rounds_to_bases(limb + offset, whole(limb) + whole(offset), width)
  few_bases(bases_in(limb + offset, width) - (3 << 51), whole(limb), width)
  high_results(limb + offset, offset, width)
  small_results(limb, high, high)
}

// Says whether floats near a number are just a base apart.
pub spec fn is_near_offset(number: Int, width: Width) -> Bool {
  (1 << 52) * (1 << width) <= number.abs() <= max_bound * (1 << width)
}

// Adding a product to a high part rounds it, and a second fused product finds what that lost.
pub proof fn product_is_exact(high: F64, a: F64, b: F64, width: Width) {
  spec product = whole(a) * whole(b)
  spec sum = a.mul_add(b, high)
  spec lost = whole(high) + product - whole(sum)

  require floats_round_right(), is_high(high, width), is_whole(a), is_whole(b)
  require is_near_offset(whole(high) + product, width), product.abs() <= (1 << 52) * (1 << width)

  claim is_high(sum, width) and holds(a.mul_add(b, high - sum), lost)
  claim 2 * lost.abs() <= 1 << width and (product != 0 or lost == 0)

  rounding_of(a, b, high, width)
  few_bases(bases_in(sum, width) - bases_in(high, width), product, width)
  high_results(high, sum, width)
  small_results(a, b, high - sum)
}

// What the nearest multiple of the base can be.
pub proof fn few_bases(bases: Int, number: Int, width: Width) {
  require 2 * (number - bases * (1 << width)).abs() <= 1 << width
  claim if number.abs() <= max_bound { bases.abs() <= max_bound >> width }
  claim if number.abs() <= (1 << 52) * (1 << width) { bases.abs() <= 1 << 52 }
  claim if 2 * number.abs() < 1 << width { bases == 0 }
}
