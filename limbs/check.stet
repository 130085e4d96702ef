// Checks words against their tracked bound as the code runs. A float has no guard of its own, so
// one that outgrew its bound could go on to be rounded, with no panic.

import ./layout { Bound }
import ./rows { Row, lanes, row_at }

// This is all that's checked. Unlike `are_whole_within`, which is what's proved of shorter numbers,
// it doesn't say that the words are whole.
pub spec fn magnitudes_are_within(words: [F64], bound: Bound) -> Bool {
  every i in 0..words.size { words[i].abs() <= F64(bound) }
}

// Panics unless every word is within the bound.
pub simd fn check_bound(words: [F64], bound: Bound) {
  require words.size % lanes == 0
  claim magnitudes_are_within(words, bound)

  var outside: u8 = 0
  for index in 0..words.size / lanes {
    invariant outside != 0 or magnitudes_are_within(words[..index * lanes], bound)

    outside |= lanes_outside(row_at(words, index * lanes), F64(bound))
  }

  if outside != 0 { panic("a word has outgrown its tracked bound") }
}

// Returns a bit for each lane that's beyond the limit, or isn't a number.
inline fn lanes_outside(row: Row, limit: F64) -> u8 {
  claim result != 0 or every lane in 0..lanes { row[lane].abs() <= limit }

  var outside: u8 = 0
  for lane in 0..lanes {
    outside |= if row[lane].abs() <= limit { 0 } else { u8(1) << lane }
  }

  outside
}
