// Converts numbers to limbs.

import big { Integer, Nat }
import ./rows { Width, in_rows }

// Gives `put` each of `size` limbs, which is within half a base of zero. The number has to leave
// their highest bit free for the sign.
pub inline fn split(number: Nat, width: Width, size: Size, put: fn(Size, Int)) {
  require number.bit_length() < size * width

  var carried = 0
  for i in 0..size {
    digit = bits_at(number.limbs, i * width, width)
    borrowed = digit >> (width - 1)
    put(i, digit + carried - (borrowed << width))
    carried = borrowed
  }
}

// Returns `size` limbs, and zeros to fill their last row.
pub fn limbs_of(number: Integer, width: Width, size: Size) -> List<F64> {
  sign = if number.negative { -1 } else { 1 }
  var limbs = List.filled(in_rows(size), 0.0)
  split(number.magnitude, width, size, (i, limb) => { limbs[i] = F64(sign * limb) })
  limbs
}

pub inline fn bits_at(words: [u64], start: Size, width: Width) -> Int {
  // A number goes on with zeros above its highest word.
  word_at = start / 64
  offset = start % 64
  low = (words.get(word_at) else 0) >> offset
  high = ((words.get(word_at + 1) else 0) <<% 1) <<% (63 - offset)
  Int((low | high) & ((u64(1) << width) - 1))
}
