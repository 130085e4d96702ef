// Turns limbs into their true remainder. It packs them into 64-bit words, and divides those in
// place by long division. The quotient only has a word or two, so that's one allocation and a few
// passes.

part lemmas/finisher

import big { Nat, limbs_value }
import ../limbs/convert { bits_at, window }
import ../limbs/layout { Layout }
import ../limbs/meaning {
  modulo, multiples_vanish, number_in, remainder_will_do, same_limbs, two_to, two_to_grows,
  two_to_sum, words_split,
}
import ../limbs/rows { Width }
import ../limbs/triple { Limb }

// Limbs within max_bound come to less than this many bits above the highest one's place.
const overhang = 54

type Shift = Int where 0 <= it < 64
type LiftDigit = Int where 0 <= it < 1 << (overhang + 1)

pub type Finisher {
  pub readonly modulus: ProofOnly<Nat>,
  pub readonly width: Width,
  lift: List<LiftDigit>,  // These are the limbs of a multiple that makes any number positive.
  shift: Shift,           // The number and the modulus are moved up this far for the division.
  divisor: List<u64>,     // Its highest bit is set.
  word_count: Size,       // The highest of these words is always zero.
}
  claim @modulus.value() > 0 and modulo(number_in(@lift, @lift.size, @width), @modulus.value()) == 0
  claim limbs_value(@divisor) == @modulus.value() * two_to(@shift)
  claim @divisor.size > 0 and @divisor[@divisor.size - 1] != 0
  claim @lift.size > 0
    and 64 * (@word_count - 1) >= @shift + (@lift.size - 1) * @width + overhang + 2

// How many limbs it takes.
pub spec fn Finisher.size(self) -> Int { @lift.size }

pub fn Finisher.new(modulus: Nat, layout: Layout) -> Finisher {
  require not modulus.is_zero()
  claim result.modulus == modulus and result.width == layout.width and result.size() == layout.size

  (width, size) = (layout.width, layout.size)
  top = (size - 1) * width
  multiple = modulus.shl(top + overhang + 1 - modulus.bit_length())
  var lift = List<LiftDigit>()
  for i in 0..size - 1 {
    invariant lift.size == i and number_in(lift, i, width) == multiple.value() % two_to(i * width)

    lift.push(bits_at(multiple.limbs, i * width, width))
    proof one_more_digit(multiple.value(), i * width, width)
  }

  spec lower = lift
  lift.push(Int(multiple.shr(top).to_u64() else panic("that's 55 bits")))
  prove number_in(lift, size, width) == multiple.value() by {
    same_limbs(lower, lift, size - 1, width)
  }

  proof multiples_vanish(0, two_to(top + overhang + 1 - modulus.bit_length()), modulus.value())

  shift = (-modulus.bit_length()).floor_mod(64)
  word_count = (shift + top + overhang + 2) / 64 + 2
  Finisher {
    modulus: proof_only(modulus),
    width,
    lift,
    shift,
    divisor: modulus.shl(shift).limbs,
    word_count,
  }
}

// Limbs of any size, which a list in ordinary code couldn't hold.
pub spec data Source { limbs: List<Int> }

// Returns the remainder of the limbs that `limb_at` gives. For proofs, `source` says what those
// are, unless it panics.
pub inline fn Finisher.finish(self, limb_at: fn(Size) -> Limb, source: ProofOnly<Source>) -> Nat {
  spec limbs = source.limbs
  spec are_given = limbs.size >= @size() and every i in 0..@size() {
    if limb_at(i) returns limb { limb == limbs[i] }
  }

  claim if are_given {
    result.value() == modulo(number_in(limbs, @size(), @width), @modulus.value())
  }

  var words = List.filled(@word_count, u64(0)), position: Size = @shift, carried = 0
  spec var number = 0
  proof big.value_of_zeros(words)
  for i, lift in @lift {
    invariant if are_given { number == number_in(limbs, i, @width) }
    invariant position == @shift + i * @width and words.size == @word_count

    // The words above the position are still zero, and what's carried stays small.
    invariant limbs_value(words) < two_to(position) and carried < 1 << (overhang + 2 - @width)
    invariant limbs_value(words) + carried * two_to(position)
      == (number + number_in(@lift, i, @width)) * two_to(@shift)

    limb = limb_at(i)
    total = limb + lift + carried
    proof total_splits(total, carried, @width)
    carried = total >> @width
    proof two_to_sum(position, @width)
    proof two_to_sum(i * @width, @shift)
    proof mul_monotonic((total & ((1 << @width) - 1)) + 1, two_to(@width), two_to(position))
    put_bits(edit words, position, u64(total & ((1 << @width) - 1)))
    position += @width
    spec number += limb * two_to(i * @width)
  }

  put_bits(edit words, position, u64(carried))
  proof two_to_sum(position, overhang + 2 - @width)
  proof mul_monotonic(carried + 1, two_to(overhang + 2 - @width), two_to(position))
  proof two_to_grows(position + overhang + 2 - @width, 64 * (words.size - 1))
  spec multiple = number_in(@lift, @size(), @width)
  proof big.division_is_unique(limbs_value(words), two_to(@shift), number + multiple, 0)
  proof remainder_will_do(number, 1, multiple, @modulus.value())
  @remainder(words)
}

inline fn put_bits(edit words: [u64], position: Size, bits: u64) {
  proved require limbs_value(words) < two_to(position)
  claim limbs_value(words) == limbs_value(old words) + Int(bits) * two_to(position) by {
    bits_are_put(old words, words, position, bits)
  }

  edit pair = words[position / 64..][..2]
  pair[0] |= bits <<% (position % 64)
  pair[1] = bits >> 1 >> (63 - position % 64)
}

simd fn Finisher.remainder(self, take words: List<u64>) -> Nat {
  proved require limbs_value(words) < two_to(64 * (words.size - 1))
  claim result.value() == modulo(limbs_value(words) / two_to(@shift), @modulus.value()) by {
    shifted_remainder(limbs_value(words), @modulus.value(), two_to(@shift))
  }

  size = @divisor.size
  divide(edit words, @divisor)
  proof if words.size > size { short_number_fits(words, @divisor) }
  edit rest = words[..size + 1]
  shift_down(edit rest, @shift)

  var count = size
  while count > 0 and rest[count - 1] == 0 {
    invariant count <= size and limbs_value(rest[..count]) == limbs_value(rest[..size])

    count -= 1
    proof one_more_word(rest, count)
  }

  words.truncate(count)
  Nat { limbs: words }
}

// Moves a number down into all but its highest word, which is zero.
inline fn shift_down(edit words: [u64], shift: Shift) {
  proved require words.size > 0 and words[words.size - 1] == 0
  claim limbs_value(words[..words.size - 1]) == limbs_value(old words) / two_to(shift) by {
    words_move_down(old words, words[..words.size - 1], shift)
  }

  for i in 0..words.size - 1 { words[i] = window(words[i], words[i + 1], shift) }
}

// Replaces a number whose highest word is zero by its remainder.
inline fn divide(edit words: [u64], divisor: [u64]) {
  proved require divisor.size > 0 and divisor[divisor.size - 1] != 0
  proved require limbs_value(words) < two_to(64 * (words.size - 1))
  claim if words.size > divisor.size {
    limbs_value(words) == modulo(limbs_value(old words), limbs_value(divisor))
  }

  size = divisor.size
  spec modulus = limbs_value(divisor)
  proof if words.size > size { quotient_fits(words, divisor) }
  for at in reverse 0..words.size - size {
    invariant modulo(limbs_value(words), modulus) == modulo(limbs_value(old words), modulus)
    invariant if words.size > size { limbs_value(words[at..]) < modulus }

    spec before = words
    proof next_part_fits(words, at, divisor)
    edit part = words[at..][..size + 1]
    proof leading_words(part, divisor)
    if part[size] != 0 or part[size - 1] >= divisor[size - 1] { divide_step(edit part, divisor) }
    proof part_is_replaced(before, words, at, divisor)
  }
}

// Replaces a number by its remainder, if the quotient fits in a word. The highest words give a
// guess at that, which is never too small, and at most 2 too large (Knuth, 4.3.1, theorem B).
inline fn divide_step(edit part: [u64], divisor: [u64]) {
  require divisor.size >= 1, part.size == divisor.size + 1
  proved require limbs_value(part) < limbs_value(divisor) * (1 << 64)
  claim limbs_value(part) == modulo(limbs_value(old part), limbs_value(divisor))

  size = divisor.size
  highest = divisor[size - 1]
  guess = if part[size] < highest {
    part[size].div_wide(part[size - 1], highest).0
  } else {
    u64.max_value()
  }

  proof guess_is_enough(part, divisor, guess)
  proof one_more_word(part, size)
  owed = subtract_multiple(edit part[..size], divisor, guess)
  var excess = i128(part[size]) - owed
  spec var quotient: Int = Int(guess)
  while excess < 0 {
    spec rest = limbs_value(part[..size]) + Int(excess) * two_to(64 * size)

    invariant rest < limbs_value(divisor)
      and rest == limbs_value(old part) - quotient * limbs_value(divisor)

    proof words_split(part, size)
    excess += add_words(edit part[..size], divisor)
    spec quotient -= 1
  }

  part[size] = u64(excess)
  proof one_more_word(part, size)
  proof multiples_vanish(limbs_value(part), quotient, limbs_value(divisor))
}

// Returns what's owed to the word above.
inline fn subtract_multiple(edit words: [u64], other: [u64], factor: u64) -> u64 {
  require words.size == other.size
  claim limbs_value(words) - Int(result) * two_to(64 * words.size)
    == limbs_value(old words) - Int(factor) * limbs_value(other)

  var owed: u64 = 0
  for i, word in other {
    invariant limbs_value(words[..i]) - Int(owed) * two_to(64 * i)
      == limbs_value((old words)[..i]) - Int(factor) * limbs_value(other[..i])

    spec (done, exact) = (words[..i], Int(words[i]) - Int(factor) * Int(word) - Int(owed))
    low = factor *% word +% owed
    owed = factor.mul_high(word) + u64(low < owed) + u64(words[i] < low)
    words[i] = words[i] -% low
    proof big.multiply_both_sides(two_to(64 * i), Int(words[i]) - (Int(owed) << 64), exact)
    prove words[..i] == done
    proof {
      one_more_word(words, i)
      one_more_word(old words, i)
      one_more_word(other, i)
    }
  }

  owed
}

// Returns what's carried to the word above.
inline fn add_words(edit words: [u64], other: [u64]) -> i128 {
  require words.size == other.size
  claim limbs_value(words) + Int(result) * two_to(64 * words.size)
    == limbs_value(old words) + limbs_value(other)

  var carried: i128 = 0
  for i, word in other {
    invariant limbs_value(words[..i]) + Int(carried) * two_to(64 * i)
      == limbs_value((old words)[..i]) + limbs_value(other[..i])

    total = carried + words[i] + word
    words[i] = u64.wrap(total)
    carried = total >> 64
    proof big.multiply_both_sides(two_to(64 * i), Int(words[i]) + (Int(carried) << 64), Int(total))
    proof {
      one_more_word(words, i)
      one_more_word(old words, i)
      one_more_word(other, i)
    }
  }

  carried
}
