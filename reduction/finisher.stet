// Turns limbs into their true remainder. It packs them into 64-bit words, and divides those in
// place by long division. The quotient only has a word or two, so that's one allocation and a few
// passes.

import big { Nat }
import ../limbs/convert { bits_at }
import ../limbs/layout { Layout }
import ../limbs/rows { Width }
import ../limbs/triple { Limb }

// Limbs within max_bound come to less than this many bits above the highest one's place.
const overhang = 54

type Shift = Int where 0 <= it < 64
type LiftDigit = Int where 0 <= it < 1 << (overhang + 1)

pub type Finisher {
  width: Width,
  lift: List<LiftDigit>,  // These are the limbs of a multiple that makes any number positive.
  shift: Shift,           // The number and the modulus are moved up this far for the division.
  divisor: List<u64>,     // Its highest bit is set.
  word_count: Size,       // The highest of these words is always zero.
}

pub fn Finisher.new(modulus: Nat, layout: Layout) -> Finisher {
  require not modulus.is_zero()

  (width, size) = (layout.width, layout.size)
  top = (size - 1) * width
  multiple = modulus.shl(top + overhang + 1 - modulus.bit_length())
  var lift = List<LiftDigit>()
  for i in 0..size - 1 { lift.push(bits_at(multiple.limbs, i * width, width)) }
  lift.push(Int(multiple.shr(top).to_u64() else panic("that's 55 bits")))

  shift = (-modulus.bit_length()).floor_mod(64)
  word_count = (shift + top + overhang + 2) / 64 + 2
  Finisher { width, lift, shift, divisor: modulus.shl(shift).limbs, word_count }
}

// Returns the remainder of the limbs that `limb_at` gives.
pub inline fn Finisher.finish(self, limb_at: fn(Size) -> Limb) -> Nat {
  var words = List.filled(@word_count, u64(0)), position: Size = @shift, carried = 0
  for i, lift in @lift {
    total = limb_at(i) + lift + carried
    carried = total >> @width
    put_bits(edit words, position, u64(total & ((1 << @width) - 1)))
    position += @width
  }

  put_bits(edit words, position, u64(carried))
  @remainder(words)
}

// There mustn't be any bits set from `position` up.
inline fn put_bits(edit words: [u64], position: Size, bits: u64) {
  edit pair = words[position / 64..][..2]
  pair[0] |= bits <<% (position % 64)
  pair[1] = bits >> 1 >> (63 - position % 64)
}

simd fn Finisher.remainder(self, take words: List<u64>) -> Nat {
  size = @divisor.size
  for at in reverse 0..words.size - size {
    edit part = words[at..][..size + 1]
    if part[size] != 0 or part[size - 1] >= @divisor[size - 1] { divide_step(edit part, @divisor) }
  }

  edit rest = words[..size + 1]
  for i in 0..size {
    rest[i] = (rest[i] >> @shift) | ((rest[i + 1] <<% 1) <<% (63 - @shift))
  }

  var count = size
  while count > 0 and rest[count - 1] == 0 { count -= 1 }
  words.truncate(count)
  Nat { limbs: words }
}

// Replaces a number by its remainder, if the quotient fits in a word. The highest words give a
// guess at that, which is never too small, and at most 2 too large (Knuth, 4.3.1, theorem B).
inline fn divide_step(edit part: [u64], divisor: [u64]) {
  require divisor.size >= 1, part.size == divisor.size + 1

  size = divisor.size
  highest = divisor[size - 1]
  guess = if part[size] < highest {
    part[size].div_wide(part[size - 1], highest).0
  } else {
    u64.max_value()
  }

  var owed: u64 = 0
  for i, word in divisor {
    low = guess *% word +% owed
    owed = guess.mul_high(word) + u64(low < owed) + u64(part[i] < low)
    part[i] = part[i] -% low
  }

  var excess = i128(part[size]) - owed
  while excess < 0 {
    var carried: i128 = 0
    for i, word in divisor {
      total = carried + part[i] + word
      part[i] = u64.wrap(total)
      carried = total >> 64
    }

    excess += carried
  }

  part[size] = u64(excess)
}
