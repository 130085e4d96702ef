// Converts numbers to limbs and back.

import big { Integer, Nat }
import ./rows { Width, in_rows, max_bound }

// Sets the limbs to the number, with each within half a base of zero. The number has to leave their
// highest bit free for the sign.
pub fn split(number: Nat, width: Width, edit limbs: [F64]) {
  require number.bit_length() < limbs.size * width

  var carried = 0
  for i, edit limb in limbs {
    digit = bits_at(number.limbs, i * width, width)
    borrowed = digit >> (width - 1)
    limb = F64(digit + carried - (borrowed << width))
    carried = borrowed
  }
}

// Returns `size` limbs, and zeros to fill their last row.
pub fn limbs_of(number: Integer, width: Width, size: Size) -> List<F64> {
  var limbs = List.filled(in_rows(size), 0.0)
  split(number.magnitude, width, edit limbs[..size])
  if number.negative {
    for edit limb in limbs { limb = -limb }
  }

  limbs
}

inline fn bits_at(words: [u64], start: Size, width: Width) -> Int {
  // A number goes on with zeros above its highest word.
  word_at = start / 64
  offset = start % 64
  low = (words.get(word_at) else 0) >> offset
  high = ((words.get(word_at + 1) else 0) <<% 1) <<% (63 - offset)
  Int((low | high) & ((u64(1) << width) - 1))
}

// Returns the value of limbs that needn't have been carried.
pub fn join(limbs: [F64], width: Width) -> Integer {
  var words = List<u64>(), pending: i128 = 0, offset = 0
  words.reserve(limbs.size * width / 64)
  for limb in limbs {
    pending += i128(limb.to_int(-max_bound, max_bound) else panic("a limb has overflowed"))
      << offset
    offset += width
    if offset >= 64 {
      words.push(u64.wrap(pending))
      pending >>= 64
      offset -= 64
    }
  }

  Integer.from_i128(pending).shl(64 * words.size).add(Nat.from_limbs(words).to_integer())
}
