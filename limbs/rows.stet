// Exact arithmetic on limbs that are kept in floats, eight at a time.
//
// A number's *limbs* are its signed digits in base B = 2^width, with the lowest first. They're kept
// in floats because a vector unit's widest multiplier is the one for those. A float holds every
// whole number up to 2^53, so here a word *overflows* if it would have to be rounded.

part lemmas/rows

import big
import ./floats {
  bases_in, cut_is_exact, floats_round_right, is_high, is_whole_within, offset_is_exact,
  spill_is_exact,
}
import ./meaning { is_whole, number_in, two_to, two_to_sum, whole, wholes }

pub const lanes = 8

// A word holds every whole number that's this close to zero.
pub const max_bound = 1 << 53

pub type Row = [F64; lanes]
pub const zero_row: Row = [0.0; lanes]

// Enough rows for n limbs. Unless a function says otherwise, the lanes above those are zero.
pub type Rows<n> = [Row; (n + lanes - 1) / lanes]

// Rounds a count of limbs up to whole rows.
pub fn in_rows(count: Size) -> Size { (count + lanes - 1) & -lanes }

// Says whether every word is a whole number within the bound. Only claims and tests ask.
pub fn are_whole_within(words: [F64], bound: Size) -> Bool {
  claim result == every i in 0..words.size { is_whole_within(words[i], bound) }

  words.all(
    word => word.to_int() is some(number) and word == F64(number) and -bound <= number <= bound
  )
}

pub const min_width = 30
pub type Width = Int where min_width <= it <= 48

// A carry pass leaves no limb further from zero than this: half a base, and what a full word
// carries.
pub fn carried_bound(width: Width) -> Int { (1 << (width - 1)) + (max_bound >> width) }

// A power of two that numbers are cut at. Floats near `offset` are that far apart, so adding it to
// a number of up to 2^51 times the power rounds that number to a multiple of the power.
pub type Base {
  pub readonly width: ProofOnly<Width>,
  pub readonly inverse: F64,
  pub readonly offset: F64,
}
  claim identical(@inverse, 1.0 / F64(1 << @width))
  claim identical(@offset, F64(1 << @width) * F64(3 << 51))

pub fn Base.new(width: Width) -> Base {
  power = F64(1 << width)
  Base { width: proof_only(width), inverse: 1.0 / power, offset: power * F64(3 << 51) }
}

pub inline fn row_at(limbs: [F64], at: Size) -> Row {
  claim at + lanes <= limbs.size
    and every lane in 0..lanes { identical(result[lane], limbs[at + lane]) }

  words = limbs[at..][..lanes]
  var row = zero_row
  for lane in 0..lanes { row[lane] = words[lane] }
  row
}

pub inline fn put_row(edit limbs: [F64], at: Size, row: Row) {
  claim at + lanes <= limbs.size
  claim every i in 0..limbs.size {
    identical(limbs[i], if at <= i < at + lanes { row[i - at] } else { (old limbs)[i] })
  }

  edit words = limbs[at..][..lanes]
  for lane in 0..lanes { words[lane] = row[lane] }
}

pub spec fn words_in(rows: [Row]) -> [F64] {
  opaque

  claim result.size == rows.size * lanes
  claim every i in 0..result.size { identical(result[i], rows[i / lanes][i % lanes]) }

  range_list(0, rows.size * lanes).map(i => (rows.get(i / lanes) else zero_row)[i.floor_mod(lanes)])
}

pub inline fn rows_of<count>(limbs: [F64]) -> [Row; count] {
  claim count * lanes <= limbs.size and identical(words_in(result), limbs[..count * lanes])

  words = limbs[..count * lanes]
  var rows = [zero_row; count]
  for index in 0..count { rows[index] = row_at(words, index * lanes) }

  rows
}

pub inline fn put_rows<count>(edit limbs: [F64], rows: [Row; count]) {
  claim count * lanes <= limbs.size
  claim every i in 0..limbs.size {
    identical(limbs[i], if i < count * lanes { words_in(rows)[i] } else { (old limbs)[i] })
  }

  claim if limbs.size == count * lanes { identical(limbs, words_in(rows)) }

  edit words = limbs[..count * lanes]
  for index in 0..count { put_row(edit words, index * lanes, rows[index]) }
}

pub inline fn plus(a: Row, b: Row) -> Row {
  claim every lane in 0..lanes { identical(result[lane], a[lane] + b[lane]) }

  var row = zero_row
  for lane in 0..lanes { row[lane] = a[lane] + b[lane] }
  row
}

pub inline fn minus(a: Row, b: Row) -> Row {
  claim every lane in 0..lanes { identical(result[lane], a[lane] - b[lane]) }

  var row = zero_row
  for lane in 0..lanes { row[lane] = a[lane] - b[lane] }
  row
}

pub inline fn negated(a: Row) -> Row {
  var row = zero_row
  for lane in 0..lanes { row[lane] = -a[lane] }
  row
}

pub inline fn times(a: Row, b: Row) -> Row {
  claim every lane in 0..lanes { identical(result[lane], a[lane] * b[lane]) }

  var row = zero_row
  for lane in 0..lanes { row[lane] = a[lane] * b[lane] }
  row
}

// Returns a * b + c, which is rounded only once.
pub inline fn fused(a: Row, b: Row, c: Row) -> Row {
  claim every lane in 0..lanes { identical(result[lane], a[lane].mul_add(b[lane], c[lane])) }

  var row = zero_row
  for lane in 0..lanes { row[lane] = a[lane].mul_add(b[lane], c[lane]) }
  row
}

pub inline fn splat(value: F64) -> Row { [value; lanes] }

// Moves a row's lanes up, and fills the gap from the top of the row below.
pub inline fn shifted(below: Row, above: Row, places: Size) -> Row {
  require places <= lanes
  claim every lane in 0..lanes {
    identical(result[lane], (below + above)[lanes + lane - places])
  }

  var row = zero_row
  for lane in 0..lanes {
    row[lane] = if lane < places { below[lanes + lane - places] } else { above[lane - places] }
  }

  row
}

// Sets every lane outside `start..end` to zero.
pub inline fn masked(row: Row, start: Int, end: Int) -> Row {
  claim every lane in 0..lanes {
    identical(result[lane], if start <= lane < end { row[lane] } else { 0.0 })
  }

  var kept = zero_row
  for lane in 0..lanes {
    kept[lane] = if start <= lane < end { row[lane] } else { 0.0 }
  }

  kept
}

// Sets the lanes above the first n to zero.
pub inline fn first_limbs<n>(take rows: Rows<n>) -> Rows<n> {
  claim every i in 0..result.size * lanes {
    identical(words_in(result)[i], if i < n { words_in(rows)[i] } else { 0.0 })
  }

  rows[(n - 1) / lanes] = masked(rows[(n - 1) / lanes], 0, (n - 1) % lanes + 1)
  rows
}

// A row of numbers in two parts, the first of which is a multiple of the base.
pub data Parts { high: Row, low: Row }

// One lane of those.
pub spec data Lane { high: F64, low: F64 }

pub spec fn Parts.lane(self, lane: Int) -> Lane {
  require 0 <= lane < lanes

  Lane { high: @high[lane], low: @low[lane] }
}

// Says whether the parts add up to `total` exactly, with the low one within `slack`.
pub spec fn Lane.is_sum(self, total: Int, slack: Int, width: Width) -> Bool {
  is_high(@high, width) and is_whole_within(@low, slack) and whole(@high) + whole(@low) == total
}

pub spec fn Lane.plus_product(self, a: F64, b: F64) -> Lane {
  high = a.mul_add(b, @high)
  Lane { high, low: @low + a.mul_add(b, @high - high) }
}

// A low part of zero may be replaced, instead of being added to.
pub spec fn Lane.adds_product(self, before: Lane, a: F64, b: F64) -> Bool {
  high = a.mul_add(b, before.high)
  identical(self, before.plus_product(a, b))
    or (identical(before.low, 0.0)
      and identical(self, Lane { high, low: a.mul_add(b, before.high - high) }))
}

pub spec fn Lane.plus(self, other: Lane) -> Lane {
  Lane { high: @high + other.high, low: @low + other.low }
}

pub inline fn Parts.plus(self, other: Parts) -> Parts {
  claim every i in 0..lanes { identical(result.lane(i), @lane(i).plus(other.lane(i))) }

  Parts { high: plus(@high, other.high), low: plus(@low, other.low) }
}

pub inline fn Base.cut(self, row: Row) -> Parts {
  high = minus(plus(row, splat(@offset)), splat(@offset))
  Parts { high, low: minus(row, high) }
}

// Moves each high part into the next limb. `below` has the high parts of the row below.
pub inline fn Base.spill(self, below: Row, parts: Parts) -> Row {
  fused(shifted(below, parts.high, 1), splat(@inverse), parts.low)
}

// Adds a * b exactly, to parts whose high one includes a base's offset, with either sign. That
// rounds the high part, and what it loses is at most half a base, which goes to the low one. The
// products' sizes have to add up to no more than 2^51 bases.
pub inline fn Parts.add_product(edit self, a: Row, b: Row) {
  claim every i in 0..lanes {
    identical(@lane(i), (old self).lane(i).plus_product(a[i], b[i]))
  }

  high = fused(a, b, @high)
  @low = plus(@low, fused(a, b, minus(@high, high)))
  @high = high
}

// The same if the low part is zero.
pub inline fn Parts.start_product(edit self, a: Row, b: Row) {
  proved require identical(@low, zero_row)
  claim every i in 0..lanes { @lane(i).adds_product((old self).lane(i), a[i], b[i]) }

  high = fused(a, b, @high)
  @low = fused(a, b, minus(@high, high))
  @high = high
}

pub spec fn Base.high_of(self, limb: F64) -> F64 { limb + @offset - @offset }

// What a carry pass makes of a limb, given the high part of the one below.
pub spec fn Base.carried_limb(self, below: F64, limb: F64) -> F64 {
  below.mul_add(@inverse, limb - @high_of(limb))
}

// Says whether a carry pass turns `before` into `after`.
pub spec fn Base.is_carry(self, before: [F64], after: [F64]) -> Bool {
  after.size == before.size and every i in 0..after.size {
    identical(
      after[i],
      @carried_limb(if i == 0 { 0.0 } else { @high_of(before[i - 1]) }, before[i]),
    )
  }
}

// What a carry pass moves out of the first `count` limbs.
pub spec fn Base.passed(self, limbs: [F64], count: Int) -> Int {
  if 0 < count <= limbs.size { bases_in(@high_of(limbs[count - 1]), @width) } else { 0 }
}

// Carries the next row of a number. `below` has the high parts of the row before.
pub inline fn Base.carried_row(self, edit below: Row, row: Row) -> Row {
  claim identical(below[lanes - 1], @high_of(row[lanes - 1]))
  claim every lane in 0..lanes {
    identical(
      result[lane],
      @carried_limb(
        if lane == 0 { (old below)[lanes - 1] } else { @high_of(row[lane - 1]) },
        row[lane],
      ),
    )
  }

  parts = @cut(row)
  carried = @spill(below, parts)
  below = parts.high
  carried
}

// A carry pass. No limb waits for its neighbor, so each may end up a little over half a base. What
// the last lane would carry is dropped.
pub simd fn carry(edit limbs: [F64], base: Base) {
  require limbs.size % lanes == 0
  claim base.is_carry(old limbs, limbs)

  var below = zero_row
  for index in 0..limbs.size / lanes {
    spec at = index * lanes

    invariant base.is_carry((old limbs)[..at], limbs[..at])
      and identical(limbs[at..], (old limbs)[at..])
    invariant identical(
      below[lanes - 1],
      if at == 0 { 0.0 } else { base.high_of((old limbs)[at - 1]) },
    )

    put_row(edit limbs, index * lanes, base.carried_row(edit below, row_at(limbs, index * lanes)))
  }
}

// What's taken from limb i, and what that limb becomes, if only the first `size` are carried out
// of.
spec fn Base.taken(self, limbs: [F64], size: Int, i: Int) -> F64 {
  if 0 <= i < min(size, limbs.size) { @high_of(limbs[i]) } else { 0.0 }
}

spec fn Base.carried_at(self, limbs: [F64], size: Int, i: Int) -> F64 {
  @taken(limbs, size, i - 1).mul_add(@inverse, (limbs.get(i) else 0.0) - @taken(limbs, size, i))
}

spec fn can_carry_into_last(limbs: [F64], count: Int) -> Bool {
  floats_round_right()
    and 0 < count <= limbs.size
    and is_whole_within(limbs[count - 1], max_bound / 2)
    and every i in 0..limbs.size {
      is_whole_within(limbs[i], if i < count { max_bound } else { 0 })
    }
}

// Says whether `count` limbs have kept their value, and all but the last are carried.
pub spec fn Base.is_carry_into_last(self, before: [F64], after: [F64], count: Int) -> Bool {
  if not can_carry_into_last(before, count) { return true }
  highest = whole(before[count - 1]).abs() + (max_bound >> @width)
  after.size == before.size
    and number_in(wholes(after), count, @width) == number_in(wholes(before), count, @width)
    and every i in 0..after.size {
      is_whole_within(
        after[i],
        if i < count - 1 { carried_bound(@width) } else if i < count { highest } else { 0 },
      )
    }
}

// A carry pass on rows that are in registers. Only the first `size` limbs are carried out of.
pub inline fn carried<count>(rows: [Row; count], size: Size, base: Base) -> [Row; count] {
  spec before = words_in(rows)
  claim if size == count * lanes { base.is_carry(before, words_in(result)) }
  claim if size < count * lanes { base.is_carry_into_last(before, words_in(result), size + 1) } by {
    last_limb_is_kept(base, before, words_in(result), size)
  }

  var limbs = [zero_row; count], below = zero_row
  for index in 0..count {
    invariant identical(below[lanes - 1], base.taken(before, size, index * lanes - 1))
    invariant every i in 0..index * lanes {
      identical(limbs[i / lanes][i % lanes], base.carried_at(before, size, i))
    }

    high = masked(base.cut(rows[index]).high, 0, size - index * lanes)
    prove every lane in 0..lanes {
      identical(high[lane], base.taken(before, size, index * lanes + lane))
    }

    limbs[index] = base.spill(below, Parts { high, low: minus(rows[index], high) })
    below = high
  }

  limbs
}

// Carries the first `count` limbs into the last of them, which keeps whatever reaches it, so that
// the value doesn't change.
pub inline fn carry_into_last(edit limbs: [F64], count: Size, base: Base) {
  claim base.is_carry_into_last(old limbs, limbs, count)
  claim every i in in_rows(count)..limbs.size { identical(limbs[i], (old limbs)[i]) }

  last = limbs[count - 1]
  is_large = base.carry_of(last) != 0.0
  if is_large { limbs[count - 1] = 0.0 }
  spec before = limbs[..min(in_rows(count), limbs.size)]
  carry(edit limbs[..in_rows(count)], base)
  spec after = limbs[..in_rows(count)]
  if is_large { limbs[count - 1] += last }
  proof last_limb_is_put_back(base, old limbs, before, after, limbs, count - 1, is_large)
}

// Returns what a carry pass takes from a limb to the next.
pub inline fn Base.carry_of(self, limb: F64) -> F64 { (limb + @offset - @offset) * @inverse }
