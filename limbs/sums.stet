// Sums and small multiples of limbs in floats, which go word by word.

import ./floats { floats_round_right, small_results }
import ./meaning { holds, is_whole, whole }
import ./rows { Row, fused, lanes, max_bound, minus, plus, put_row, row_at, splat, times, words_in }

// Says whether a word that's made from a and b is exact, as long as they're whole and it has room.
pub spec fn is_exact(word: F64, exact: Int, a: F64, b: F64) -> Bool {
  not (floats_round_right() and is_whole(a) and is_whole(b) and exact.abs() <= max_bound)
    or holds(word, exact)
}

pub spec fn are_sums(words: [F64], a: [F64], sign: Int, b: [F64]) -> Bool {
  words.size <= min(a.size, b.size) and every i in 0..words.size {
    is_exact(words[i], whole(a[i]) + sign * whole(b[i]), a[i], b[i])
  }
}

pub spec fn are_multiples(words: [F64], a: [F64], factor: Int) -> Bool {
  words.size <= a.size
    and every i in 0..words.size { is_exact(words[i], whole(a[i]) * factor, a[i], a[i]) }
}

proof fn word_is_exact(a: F64, factor: i32, b: F64) {
  claim is_exact(a + b, whole(a) + whole(b), a, b) and is_exact(a - b, whole(a) - whole(b), a, b)
  claim is_exact(a * F64(factor), whole(a) * factor, a, b)
  claim is_exact(b.mul_add(F64(factor), a), whole(a) + factor * whole(b), a, b)

  if floats_round_right() and is_whole(a) and is_whole(b) {
    small_results(a, b, b)
    small_results(a, F64(factor), a)
    small_results(b, F64(factor), a)
  }
}

// These are calls so that a row is stored whole, which is the only way that it's quick to load.
pub simd fn add_row(edit row: Row, other: Row) {
  claim are_sums(row, old row, 1, other)

  row = plus(row, other)
  prove every i, a in old row { is_exact(row[i], whole(a) + whole(other[i]), a, other[i]) } by {
    word_is_exact(a, 1, other[i])
  }
}

pub simd fn sub_row(edit row: Row, other: Row) {
  claim are_sums(row, old row, -1, other)

  row = minus(row, other)
  prove every i, a in old row { is_exact(row[i], whole(a) - whole(other[i]), a, other[i]) } by {
    word_is_exact(a, -1, other[i])
  }
}

pub simd fn scale_row(edit row: Row, factor: i32) {
  claim are_multiples(row, old row, factor)

  row = scaled(row, factor)
}

pub simd fn add_limbs(edit limbs: [F64], sign: i32, other: [F64]) {
  require other.size == limbs.size, limbs.size % lanes == 0
  claim are_sums(limbs, old limbs, sign, other)

  for index in 0..limbs.size / lanes {
    invariant are_sums(limbs[..index * lanes], old limbs, sign, other)
    invariant identical(limbs[index * lanes..], (old limbs)[index * lanes..])

    at = index * lanes
    put_row(edit limbs, at, signed_sum(row_at(limbs, at), sign, row_at(other, at)))
  }
}

// Adds or subtracts rows that are in registers.
pub inline fn add_rows<count>(edit limbs: [F64], sign: i32, rows: [Row; count]) {
  require limbs.size == count * lanes
  claim are_sums(limbs, old limbs, sign, words_in(rows))

  for index in 0..count {
    invariant are_sums(limbs[..index * lanes], old limbs, sign, words_in(rows))
    invariant identical(limbs[index * lanes..], (old limbs)[index * lanes..])

    at = index * lanes
    put_row(edit limbs, at, signed_sum(row_at(limbs, at), sign, rows[index]))
  }
}

pub simd fn scale_limbs(edit limbs: [F64], factor: i32) {
  require limbs.size % lanes == 0
  claim are_multiples(limbs, old limbs, factor)

  for index in 0..limbs.size / lanes {
    invariant are_multiples(limbs[..index * lanes], old limbs, factor)
    invariant identical(limbs[index * lanes..], (old limbs)[index * lanes..])

    put_row(edit limbs, index * lanes, scaled(row_at(limbs, index * lanes), factor))
  }
}

// Returns a + sign * b.
inline fn signed_sum(a: Row, sign: i32, b: Row) -> Row {
  claim every i in 0..lanes {
    is_exact(result[i], whole(a[i]) + sign * whole(b[i]), a[i], b[i])
  } by {
    word_is_exact(a[i], sign, b[i])
  }

  fused(b, splat(F64(sign)), a)
}

inline fn scaled(a: Row, factor: i32) -> Row {
  claim every i in 0..lanes { is_exact(result[i], whole(a[i]) * factor, a[i], a[i]) } by {
    word_is_exact(a[i], factor, a[i])
  }

  times(a, splat(F64(factor)))
}
