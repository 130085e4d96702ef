// What a column has been given, in exact arithmetic, and why its floats hold just that. Only proofs
// use this.

import ../limbs/floats {
  bases_in, floats_round_right, high_results, is_high, is_whole_within, small_results,
}
import ../limbs/meaning { holds, is_whole, number_in, two_to, whole, wholes }
import ../limbs/rows { Base, Lane, Width, lane_adds_product, max_bound }

pub const max_slots = 128

// It has one product for each slot. It's spoiled by a fraction, or by a slot that's taken twice.
pub spec data Tally { start: Int, terms: List<Int>, is_spoiled: Bool }

pub spec fn Tally.of(start: Int) -> Tally {
  opaque

  claim result.start == start and result.terms.size == max_slots and not result.is_spoiled
  claim every i in 0..max_slots { result.terms[i] == 0 }
  claim result.value() == start and result.mass() == 0 and result.count() == 0

  Tally { start, terms: range_list(0, max_slots).map(_ => 0), is_spoiled: false }
}

pub spec fn Tally.value(self) -> Int { @start + @terms.sum() }
pub spec fn Tally.mass(self) -> Int { @terms.sum(term => term.abs()) }
pub spec fn Tally.count(self) -> Int { @terms.count(term => term != 0) }

// Each product leaves up to half a base in the low part.
pub spec fn Tally.slack(self, width: Width) -> Int { @start.abs() + @count() * (1 << (width - 1)) }

pub spec fn Tally.plus(self, slot: Int, a: F64, b: F64) -> Tally {
  if not (is_whole(a) and is_whole(b) and @terms.get(slot) == 0) {
    return Tally { ..self, is_spoiled: true }
  }

  Tally { ..self, terms: @terms.with_item_at(slot, whole(a) * whole(b)) }
}

// Says whether the low part is within `low`, and the high part within `high` bases, all along.
pub spec fn Tally.fits(self, low: Int, high: Int, width: Width) -> Bool {
  not @is_spoiled
    and @slack(width) <= low
    and @start.abs() + @mass() + @slack(width) <= high * (1 << width)
}

pub spec fn Tally.has_room(self, width: Width) -> Bool {
  floats_round_right() and @fits(3 << 51, 1 << 51, width)
}

// What one of a column's sums holds, apart from its offset.
spec fn share(ways: [Lane], way: Int, width: Width) -> Int {
  lane = ways.get(way) else return 0
  whole(lane.high) + whole(lane.low) - offset_of(way, width)
}

spec fn offset_of(way: Int, width: Width) -> Int {
  if way % 2 == 0 { (3 << 51) * (1 << width) } else { -(3 << 51) * (1 << width) }
}

spec fn low_size(ways: [Lane], way: Int) -> Int {
  if ways.get(way) is some(lane) { whole(lane.low).abs() } else { 0 }
}

// Says whether up to four sums hold the tally between them, if it has room.
pub spec fn Tally.is_held(self, ways: [Lane], width: Width) -> Bool {
  opaque

  if not @has_room(width) { return true }
  (a, b, c, d) =
    (share(ways, 0, width), share(ways, 1, width), share(ways, 2, width), share(ways, 3, width))
  (every way in 0..ways.size { is_high(ways[way].high, width) and is_whole(ways[way].low) })
    and a + b + c + d == @value()
    and a.abs() + b.abs() + c.abs() + d.abs() <= @start.abs() + @mass()
    and low_size(ways, 0) + low_size(ways, 1) + low_size(ways, 2) + low_size(ways, 3)
      <= @slack(width)
}

pub proof fn start_is_held(ways: [Lane], base: Base) {
  require 1 <= ways.size <= 4,
    is_whole(ways[0].low),
    every way in 1..ways.size { identical(ways[way].low, 0.0) }
  require every way in 0..ways.size {
    identical(ways[way].high, if way % 2 == 0 { base.offset } else { -base.offset })
  }

  claim Tally.of(whole(ways[0].low)).is_held(ways, base.width)

  if floats_round_right() { floats.offset_is_exact(base.offset, base.width) }
}

pub proof fn one_more_term(tally: Tally, slot: Int, a: F64, b: F64, width: Width) {
  spec next = tally.plus(slot, a, b)
  spec product = whole(a) * whole(b)

  require not next.is_spoiled

  claim next.value() == tally.value() + product and next.mass() == tally.mass() + product.abs()
  claim next.slack(width) == tally.slack(width) + if product == 0 { 0 } else { 1 << (width - 1) }
}

pub proof fn product_is_held(
  tally: Tally,
  before: [Lane],
  after: [Lane],
  way: Int,
  slot: Int,
  a: F64,
  b: F64,
  width: Width,
) {
  require tally.is_held(before, width),
    0 <= way < before.size,
    before.size <= 4,
    after.size == before.size
  require every other in 0..before.size { other == way or identical(after[other], before[other]) }
  require after[way].adds_product(before[way], a, b)
  claim tally.plus(slot, a, b).is_held(after, width)

  if tally.plus(slot, a, b).has_room(width) {
    one_more_term(tally, slot, a, b, width)
    prove tally.has_room(width)
    unfold tally.is_held(before, width)
    prove share(before, way, width).abs() <= tally.start.abs() + tally.mass()
      and low_size(before, way) <= tally.slack(width)
    lane_adds_product(
      before[way],
      after[way],
      a,
      b,
      offset_of(way, width) + share(before, way, width),
      low_size(before, way),
      width,
    )
    prove share(after, way, width) == share(before, way, width) + whole(a) * whole(b)
    prove every other in 0..4 {
      other == way
        or (share(after, other, width) == share(before, other, width)
          and low_size(after, other) == low_size(before, other))
    }
  }

  unfold tally.plus(slot, a, b).is_held(after, width)
  cases way
}

pub spec fn total_of(ways: [Lane], base: Base) -> Lane {
  require ways.size is 1 | 2 | 4

  match ways.size {
    1 => Lane { high: ways[0].high - base.offset, low: ways[0].low }
    2 => ways[0].plus(ways[1])
    else => ways[0].plus(ways[1]).plus(ways[2].plus(ways[3]))
  }
}

proof fn lanes_add(a: Lane, b: Lane, width: Width) {
  spec total = whole(a.high) + whole(a.low) + whole(b.high) + whole(b.low)
  spec slack = whole(a.low).abs() + whole(b.low).abs()

  require floats_round_right(),
    is_high(a.high, width),
    is_high(b.high, width),
    is_whole(a.low),
    is_whole(b.low)
  require slack <= max_bound, total.abs() + slack <= max_bound * (1 << width)

  claim a.plus(b).is_sum(total, slack, width)

  prove (bases_in(a.high, width) + bases_in(b.high, width)).abs() <= max_bound
  high_results(a.high, b.high, width)
  small_results(a.low, b.low, a.low)
}

pub proof fn total_is_exact(tally: Tally, ways: [Lane], base: Base) {
  spec width = base.width
  spec total = total_of(ways, base)

  require ways.size is 1 | 2 | 4, tally.is_held(ways, width), tally.has_room(width)

  claim total.is_sum(tally.value(), tally.slack(width), width)
  claim tally.value().abs() <= tally.start.abs() + tally.mass()
  claim bases_in(total.high, width).abs() <= 1 << 51 by { cases width }

  unfold tally.is_held(ways, width)
  if ways.size == 1 {
    floats.offset_is_exact(base.offset, width)
    prove (bases_in(ways[0].high, width) - (3 << 51)).abs() <= max_bound by { cases width }
    high_results(ways[0].high, base.offset, width)
  } else {
    lanes_add(ways[0], ways[1], width)
  }

  if ways.size == 4 {
    lanes_add(ways[2], ways[3], width)
    lanes_add(ways[0].plus(ways[1]), ways[2].plus(ways[3]), width)
  }
}

// Says whether a word is the tally's low part, and the bases that it's passed from below.
pub spec fn Tally.has_spilled(
  self,
  word: F64,
  from_below: Int,
  passed_up: Int,
  width: Width,
) -> Bool {
  low = @value() - passed_up * (1 << width)
  holds(word, low + from_below)
    and low.abs() <= @slack(width)
    and @value().abs() <= @start.abs() + @mass()
}

// Some columns, the words that they've spilled into, and the bases that each was passed from below.
pub spec data Spill { tallies: List<Tally>, words: List<F64>, passed: List<Int> }

pub spec fn Spill.is_exact(self, width: Width) -> Bool {
  @tallies.size == @words.size
    and @passed.size == @words.size + 1
    and @passed[0] == 0
    and every k in 0..@words.size {
      if @tallies[k].has_room(width) and @tallies[max(k - 1, 0)].has_room(width) {
        @tallies[k].has_spilled(@words[k], @passed[k], @passed[k + 1], width)
      }
    }
}

pub spec fn values_of(tallies: [Tally]) -> [Int] {
  opaque

  claim result.size == tallies.size
    and every k in 0..tallies.size { result[k] == tallies[k].value() }

  tallies.map(tally => tally.value())
}

pub proof fn passes_up_little(
  tally: Tally,
  word: F64,
  from_below: Int,
  passed_up: Int,
  low: Int,
  high: Int,
  width: Width,
) {
  require tally.fits(low, high, width), tally.has_spilled(word, from_below, passed_up, width)
  claim passed_up.abs() <= high
}

// The first `count` words are small, and lose only what the last of them passes up.
pub proof fn spill_keeps_value(spill: Spill, count: Int, low: Int, high: Int, width: Width) {
  require floats_round_right(), spill.is_exact(width), 0 <= count <= spill.words.size
  require low <= 3 << 51,
    0 <= high <= 1 << 51,
    every k in 0..count { spill.tallies[k].fits(low, high, width) }
  claim spill.passed[count].abs() <= high
    and every k in 0..count { is_whole_within(spill.words[k], low + high) }
  claim every k in 0..count {
    spill.tallies[k].has_spilled(spill.words[k], spill.passed[k], spill.passed[k + 1], width)
  }

  claim number_in(wholes(spill.words), count, width) + spill.passed[count] * two_to(count * width)
    == number_in(values_of(spill.tallies), count, width)

  last = count - 1
  if count > 0 {
    (tally, word, passed) = (spill.tallies[last], spill.words[last], spill.passed)
    spill_keeps_value(spill, last, low, high, width)
    passes_up_little(tally, word, passed[last], passed[count], low, high, width)
    meaning.two_to_sum(last * width, width)
  }
}
