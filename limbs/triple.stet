// Numbers of three limbs, which are kept in Ints. They're too short to make up for the time that a
// vector unit takes to answer. They have the same bounds as limbs in floats.

import ./rows { max_bound }

pub const triple_width = 46
const half_base = 1 << (triple_width - 1)

pub type Limb = Int where -max_bound <= it <= max_bound
pub type Triple = [Limb; 3]

// The columns of a product, each of them whole.
pub type Wide = [i128; 5]

pub inline fn product(a: Triple, b: Triple) -> Wide {
  [
    i128(a[0]) * b[0],
    i128(a[0]) * b[1] + i128(a[1]) * b[0],
    i128(a[0]) * b[2] + i128(a[1]) * b[1] + i128(a[2]) * b[0],
    i128(a[1]) * b[2] + i128(a[2]) * b[1],
    i128(a[2]) * b[2],
  ]
}

pub inline fn square(a: Triple) -> Wide {
  (twice_low, twice_middle) = (2 * a[0], 2 * a[1])
  [
    i128(a[0]) * a[0],
    i128(twice_low) * a[1],
    i128(twice_low) * a[2] + i128(a[1]) * a[1],
    i128(twice_middle) * a[2],
    i128(a[2]) * a[2],
  ]
}

pub inline fn multiple(a: Triple, factor: i32) -> Wide {
  [i128(a[0]) * factor, i128(a[1]) * factor, i128(a[2]) * factor, 0, 0]
}

// Returns each column's low part, plus the high part of the one below. None waits for another.
pub inline fn spilled(wide: Wide) -> [Int; 6] {
  var columns = [0; 6], high = 0
  for k in 0..5 {
    columns[k] = low_bits(wide[k]) + high
    high = Int(wide[k] >> triple_width)
  }

  columns[5] = high
  columns
}

// The same with a full carry, which leaves all but the highest column under a base.
pub inline fn carried(wide: Wide) -> [Int; 6] {
  var columns = [0; 6], high: i128 = 0
  for k in 0..5 {
    total = wide[k] + high
    columns[k] = low_bits(total)
    high = total >> triple_width
  }

  // The guard on a conversion branches on the sign, so that's made certain.
  columns[5] = Int(high + max_bound) - max_bound
  columns
}

inline fn low_bits(column: i128) -> Int { Int.wrap(column) & (2 * half_base - 1) }

// These are the parts of a limb. The low one is within half a base of zero.
pub inline fn low_part(limb: Int) -> Int { ((limb + half_base) & (2 * half_base - 1)) - half_base }
pub inline fn high_part(limb: Int) -> Int { (limb + half_base) >> triple_width }

// A carry pass. What the highest limb would carry is dropped.
pub inline fn passed_up(low: Int, middle: Int, high: Int) -> Triple {
  [low_part(low), low_part(middle) + high_part(low), low_part(high) + high_part(middle)]
}

// A sum of products. Each takes six multiplications in place of nine, by Karatsuba's method, and
// they're only put together into columns at the end.
pub type TripleSum { alike: [i128; 3], across: [i128; 3] }

pub fn TripleSum.of(a: Triple) -> TripleSum {
  TripleSum { alike: [a[0], 0, 0], across: [a[1] - a[0], a[2] - a[0], 0] }
}

// Adds a * b, times a sign of 1 or -1.
pub inline fn TripleSum.add(edit self, sign: Int, a: Triple, b: Triple) {
  @alike[0] += wide_product(sign * a[0], b[0])
  @alike[1] += wide_product(sign * a[1], b[1])
  @alike[2] += wide_product(sign * a[2], b[2])
  @across[0] += wide_product(sign * (a[0] - a[1]), b[1] - b[0])
  @across[1] += wide_product(sign * (a[0] - a[2]), b[2] - b[0])
  @across[2] += wide_product(sign * (a[1] - a[2]), b[2] - b[1])
}

// Written in place, the differences are widened first, and then take three multiplications.
inline fn wide_product(a: Int, b: Int) -> i128 { i128(a) * i128(b) }

pub inline fn TripleSum.columns(self) -> Wide {
  [low, middle, high] = @alike
  [
    low,
    low + middle + @across[0],
    low + middle + high + @across[1],
    middle + high + @across[2],
    high,
  ]
}
