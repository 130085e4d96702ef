// Numbers of three limbs, which are kept in Ints. They're too short to make up for the time that a
// vector unit takes to answer. They have the same bounds as limbs in floats.

part lemmas/triple

import ./meaning { number_in }
import ./rows { carried_bound, max_bound }

pub const triple_width = 46
pub const triple_base = 1 << triple_width
const half_base = triple_base / 2

// Neither reduction can take a product of numbers whose limbs multiply to more than this.
pub const max_limb_product = i128(triple_base) << 49

pub type Limb = Int where -max_bound <= it <= max_bound
pub type Triple = [Limb; 3]

// The columns of a product, each of them whole.
pub type Wide = [i128; 5]

// The number that three limbs stand for. The highest may stand for further limbs.
pub spec fn joined(low: Int, middle: Int, high: Int) -> Int {
  low + triple_base * (middle + triple_base * high)
}

pub spec fn triple_value(a: Triple) -> Int { joined(a[0], a[1], a[2]) }

pub spec fn wide_value(wide: Wide) -> Int {
  joined(Int(wide[0]), Int(wide[1]), joined(Int(wide[2]), Int(wide[3]), Int(wide[4])))
}

pub spec fn columns_value(columns: [Int; 6]) -> Int {
  joined(
    columns[0],
    columns[1],
    columns[2] + triple_base * joined(columns[3], columns[4], columns[5]),
  )
}

// Says whether the columns are as small as if no product of two limbs were more than `limit`.
pub spec fn is_within(wide: Wide, limit: Int) -> Bool {
  Int(wide[4]).abs() <= limit and every k in 0..4 { Int(wide[k]).abs() <= 3 * limit }
}

// Says whether the columns are small enough for either reduction.
pub spec fn are_reducible(columns: [Int; 6]) -> Bool {
  max(columns[0].abs(), columns[1].abs()) <= 1 << 52
    and columns[2].abs() + columns[3].abs() + columns[4].abs() + columns[5].abs() <= 3 << 51
}

pub spec fn is_bounded(a: Triple, bound: Int) -> Bool {
  every i in 0..3 { a[i].abs() <= bound }
}

pub spec fn have_products_within(a: Triple, b: Triple, limit: Int) -> Bool {
  every i in 0..3 {
    every j in 0..3 { (a[i] * b[j]).abs() <= limit }
  }
}

pub inline fn product(a: Triple, b: Triple) -> Wide {
  claim never panics
  claim wide_value(result) == triple_value(a) * triple_value(b)

  [
    i128(a[0]) * b[0],
    i128(a[0]) * b[1] + i128(a[1]) * b[0],
    i128(a[0]) * b[2] + i128(a[1]) * b[1] + i128(a[2]) * b[0],
    i128(a[1]) * b[2] + i128(a[2]) * b[1],
    i128(a[2]) * b[2],
  ]
}

pub inline fn square(a: Triple) -> Wide {
  claim never panics
  claim result == product(a, a)

  (twice_low, twice_middle) = (2 * a[0], 2 * a[1])
  [
    i128(a[0]) * a[0],
    i128(twice_low) * a[1],
    i128(twice_low) * a[2] + i128(a[1]) * a[1],
    i128(twice_middle) * a[2],
    i128(a[2]) * a[2],
  ]
}

pub inline fn multiple(a: Triple, factor: i32) -> Wide {
  claim never panics
  claim wide_value(result) == triple_value(a) * factor and is_within(result, max_bound << 31)

  [i128(a[0]) * factor, i128(a[1]) * factor, i128(a[2]) * factor, 0, 0]
}

// Returns each column's low part, plus the high part of the one below. None waits for another.
pub inline fn spilled(wide: Wide) -> [Int; 6] {
  claim columns_value(result) == wide_value(wide)
  claim if is_within(wide, Int(max_limb_product)) { are_reducible(result) }

  var columns = [0; 6], high = 0
  for k in 0..5 {
    columns[k] = low_bits(wide[k]) + high
    high = Int(wide[k] >> triple_width)
  }

  columns[5] = high
  columns
}

// The same with a full carry, which leaves all but the highest column under a base.
pub inline fn carried(wide: Wide) -> [Int; 6] {
  claim columns_value(result) == wide_value(wide)
  claim if is_within(wide, triple_base * max_bound / 3) { are_reducible(result) }

  var columns = [0; 6], high: i128 = 0
  for k in 0..5 {
    total = wide[k] + high
    columns[k] = low_bits(total)
    high = total >> triple_width
  }

  // The guard on a conversion branches on the sign, so that's made certain.
  columns[5] = Int(high + max_bound) - max_bound
  columns
}

inline fn low_bits(column: i128) -> Int {
  claim 0 <= result < triple_base
    and Int(column) == result + triple_base * Int(column >> triple_width)

  Int.wrap(column) & (triple_base - 1)
}

// These are the parts of a limb. The low one is within half a base of zero.
pub inline fn low_part(limb: Int) -> Int {
  claim -half_base <= result < half_base and limb == result + triple_base * high_part(limb)

  ((limb + half_base) & (triple_base - 1)) - half_base
}

pub inline fn high_part(limb: Int) -> Int { (limb + half_base) >> triple_width }

// A carry pass. What the highest limb would carry is dropped.
pub inline fn passed_up(low: Int, middle: Int, high: Int) -> Triple {
  claim triple_value(result) == joined(low, middle, high - triple_base * high_part(high))
  claim if max(low.abs(), middle.abs()) <= max_bound {
    is_bounded(result, carried_bound(triple_width))
  }

  [low_part(low), low_part(middle) + high_part(low), low_part(high) + high_part(middle)]
}

// A sum of products. Each takes six multiplications in place of nine, by Karatsuba's method, and
// they're only put together into columns at the end.
pub type TripleSum { alike: [i128; 3], across: [i128; 3] }

// Says whether the sum is as small as one product whose limbs' products are within `limit`.
pub spec fn TripleSum.is_within(self, limit: Int) -> Bool {
  [low, middle, high] = @alike
  (every i in 0..3 { Int(@alike[i]).abs() <= limit })
    and Int(low + middle + @across[0]).abs() <= 3 * limit
    and Int(low + middle + high + @across[1]).abs() <= 3 * limit
    and Int(middle + high + @across[2]).abs() <= 3 * limit
}

pub spec fn TripleSum.value(self) -> Int {
  alike = joined(Int(@alike[0]), Int(@alike[1]), Int(@alike[2]))
  joined(alike, alike + joined(Int(@across[0]), Int(@across[1]), Int(@across[2])), alike)
}

pub fn TripleSum.of(a: Triple) -> TripleSum {
  claim result.value() == triple_value(a)

  TripleSum { alike: [a[0], 0, 0], across: [a[1] - a[0], a[2] - a[0], 0] }
}

// Adds a * b, times a sign of 1 or -1.
pub inline fn TripleSum.add(edit self, sign: Int, a: Triple, b: Triple) {
  proved require sign is 1 | -1
  claim @value() == (old self).value() + sign * (triple_value(a) * triple_value(b))

  claim every limit: i128 {
    every more: i128 {
      if (old self).is_within(Int(limit)) and have_products_within(a, b, Int(more)) {
        @is_within(Int(limit + more))
      }
    }
  }

  @alike[0] += wide_product(sign * a[0], b[0])
  @alike[1] += wide_product(sign * a[1], b[1])
  @alike[2] += wide_product(sign * a[2], b[2])
  @across[0] += wide_product(sign * (a[0] - a[1]), b[1] - b[0])
  @across[1] += wide_product(sign * (a[0] - a[2]), b[2] - b[0])
  @across[2] += wide_product(sign * (a[1] - a[2]), b[2] - b[1])
}

// Written in place, the differences are widened first, and then take three multiplications.
inline fn wide_product(a: Int, b: Int) -> i128 { i128(a) * i128(b) }

pub inline fn TripleSum.columns(self) -> Wide {
  claim wide_value(result) == @value()

  [low, middle, high] = @alike
  [
    low,
    low + middle + @across[0],
    low + middle + high + @across[1],
    middle + high + @across[2],
    high,
  ]
}
