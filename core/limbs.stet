// Converts numbers to limbs and back, and carries between limbs. The lowest limb comes first.

import big { Integer, Nat }
import ./layout { Width, max_bound }
import ./products { are_within }

// Says whether every limb is within half a base of zero.
pub spec fn are_carried(limbs: [Int], width: Width) -> Bool { are_within(limbs, 1 << (width - 1)) }

// Returns what's carried out of the last limb.
pub fn carry(edit limbs: [Int], width: Width) -> Int {
  claim are_carried(limbs, width)

  half = 1 << (width - 1)
  mask = (1 << width) - 1
  var carried = 0
  for edit limb in limbs {
    total = limb + half + carried
    limb = (total & mask) - half
    carried = total >> width
  }

  carried
}

// Carries into the last limb, which keeps whatever reaches it, so that the value doesn't change.
pub fn carry_into_last(edit limbs: [Int], width: Width) {
  require limbs.size >= 1
  claim are_carried(limbs[..limbs.size - 1], width)

  last = limbs.size - 1
  carried = carry(edit limbs[..last], width)
  limbs[last] += carried
}

// Returns `size` carried limbs. The number has to leave their highest bit free for the sign.
pub fn split(number: Nat, width: Width, size: Size) -> List<Int> {
  require number.bit_length() < size * width

  var limbs = List.filled_by(size, i => bits_at(number.limbs, i * width, width))
  carry_into_last(edit limbs, width)
  limbs
}

fn bits_at(words: [u64], start: Size, width: Width) -> Int {
  // A number goes on with zeros above its highest word.
  word_at = start / 64
  offset = start % 64
  low = (words.get(word_at) else 0) >> offset
  high = if offset == 0 { 0 } else { (words.get(word_at + 1) else 0) <<% (64 - offset) }
  Int((low | high) & ((u64(1) << width) - 1))
}

// Returns the value of limbs that needn't have been carried.
pub fn join(limbs: [Int], width: Width) -> Integer {
  proved require are_within(limbs, max_bound)

  var words = List<u64>(), pending: i128 = 0, offset = 0
  words.reserve(limbs.size * width / 64)
  for limb in limbs {
    pending += i128(limb) << offset
    offset += width
    if offset >= 64 {
      words.push(u64.wrap(pending))
      pending >>= 64
      offset -= 64
    }
  }

  Integer.from_i128(pending).shl(64 * words.size).add(Nat.from_limbs(words).to_integer())
}
