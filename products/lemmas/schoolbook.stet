// Why the schoolbook method's columns are exact.

part of schoolbook

proof fn fresh_ways_hold_zero(ways: [Parts; max_ways], lane: Int, count: Size, base: Base) {
  require 0 <= lane < lanes,
    every way in 0..max_ways { identical(ways[way], fresh_parts(base, way)) }
  claim Tally.of(0).is_held(ways_of(ways, lane, count), base.width)

  held = ways_of(ways, lane, count)
  prove identical(held[0].low, 0.0)
  tally.start_is_held(held, base)
}

spec fn with_row(tallies: [Tally], row: Int, slot: Int, a: Row, b: Row) -> [Tally] {
  opaque

  claim result.size == tallies.size
  claim every k in 0..tallies.size {
    result[k]
      == if k / lanes == row {
        tallies[k].plus(slot, a[k % lanes], b[k % lanes])
      } else {
        tallies[k]
      }
  }

  last = tallies.last() else return []
  k = tallies.size - 1
  with_row(tallies[..k], row, slot, a, b)
    + [if k / lanes == row { last.plus(slot, a[k % lanes], b[k % lanes]) } else { last }]
}

pub spec fn Sums.total_at(self, k: Int) -> Lane {
  if not (0 <= k < count * lanes) { return Lane { high: 0.0, low: 0.0 } }
  tally.total_of(ways_of(@parts[k / lanes], k % lanes, count), @base)
}

spec fn Sums.column_at(self, k: Int) -> F64 {
  @total_at(k - 1).high.mul_add(@base.inverse, @total_at(k).low)
}

pub spec fn Sums.spill(self, columns: [Row; count]) -> Spill {
  Spill { tallies: @tallies, words: words_in(columns), passed: @passed() }
}

spec fn Sums.passed(self) -> [Int] {
  opaque

  claim result.size == count * lanes + 1
  claim every k in 0..result.size { result[k] == bases_in(@total_at(k - 1).high, @base.width) }

  range_list(0, count * lanes + 1).map(k => bases_in(@total_at(k - 1).high, @base.width))
}

pub proof fn Sums.total_is_exact(self, k: Int) {
  spec width = @base.width

  require 0 <= k < count * lanes, @tallies[k].has_room(width)

  claim @total_at(k).is_sum(@tallies[k].value(), 3 << 51, width)
    and bases_in(@total_at(k).high, width).abs() <= 1 << 51

  tally.total_is_exact(@tallies[k], ways_of(@parts[k / lanes], k % lanes, count), @base)
}

proof fn column_spills<count>(sums: Sums<count>, k: Int) {
  spec width = sums.base.width

  require 0 <= k < count * lanes,
    sums.tallies[k].has_room(width),
    sums.tallies[max(k - 1, 0)].has_room(width)

  claim sums.tallies[k].has_spilled(
    sums.column_at(k),
    sums.passed()[k],
    sums.passed()[k + 1],
    width,
  )

  floats.offset_is_exact(sums.base.offset, width)
  tally.total_is_exact(sums.tallies[k], ways_of(sums.parts[k / lanes], k % lanes, count), sums.base)
  if k > 0 {
    tally.total_is_exact(
      sums.tallies[k - 1],
      ways_of(sums.parts[(k - 1) / lanes], (k - 1) % lanes, count),
      sums.base,
    )
  }

  floats.spill_is_exact(sums.total_at(k - 1).high, sums.total_at(k).low, width)
}

proof fn columns_spill<count>(sums: Sums<count>, columns: [Row; count]) {
  spec width = sums.base.width

  require every k in 0..count * lanes {
    identical(columns[k / lanes][k % lanes], sums.column_at(k))
  }

  claim sums.spill(columns).is_exact(width)

  prove every k in 0..count * lanes {
    if sums.tallies[k].has_room(width) and sums.tallies[max(k - 1, 0)].has_room(width) {
      sums.tallies[k].has_spilled(
        words_in(columns)[k],
        sums.passed()[k],
        sums.passed()[k + 1],
        width,
      )
    }
  } by {
    column_spills(sums, k)
  }
}

pub spec fn first_wholes(words: [F64], count: Int) -> [Int] {
  wholes(words)[..max(0, min(count, words.size))]
}

// Says whether the words below `end` are `size` limbs, and then zeros.
pub spec fn are_limbs(words: [F64], size: Int, end: Int) -> Bool {
  every i in 0..min(end, words.size) {
    is_whole_within(words[i], if i < size { max_bound } else { 0 })
  }
}

spec fn is_twice(word: F64, limb: Int) -> Bool { holds(word, 2 * limb) and limb.abs() <= max_bound }

proof fn share_is_exact(word: F64) {
  claim if floats_round_right() and is_twice(word, whole(word) / 2) {
    holds(word * 0.5, whole(word) / 2) and holds(word * 1.0, whole(word)) and holds(word * 0.0, 0)
  }

  if floats_round_right() { floats.doubling_is_exact(word) }
}

// The job of adding `end` columns of a * b, from column `first` on, to the tallies in `before`.
pub spec data Job {
  before: List<Tally>,
  a: List<Int>,
  b: List<Int>,
  first: Int,
  end: Int,
  is_square: Bool = false,
}

pub spec fn Job.is_fresh(self) -> Bool {
  @first >= 0
    and @end <= min(@before.size, max_slots)
    and @a.size <= max_slots
    and (not @is_square or (@a == @b and @first == 0))
    and every k in 0..@end {
      @before[k].terms.size == max_slots and every term in @before[k].terms { term == 0 }
    }
}

// Says whether a tally has all of column k.
pub spec fn has_column(tally: Tally, a: [Int], b: [Int], k: Int) -> Bool {
  tally.value() == tally.start + column(a, b, k, a.size)
    and tally.mass() == mass(a, b, k, a.size)
    and 0 <= tally.count() <= min(a.size, tally.mass())
}

spec fn Job.keeps_start(self, tallies: [Tally]) -> Bool {
  @end <= min(tallies.size, @before.size) and every k in 0..@end {
    tallies[k].start == @before[k].start and tallies[k].is_spoiled == @before[k].is_spoiled
  }
}

pub spec fn Job.is_done(self, tallies: [Tally]) -> Bool {
  @keeps_start(tallies) and every k in 0..@end { has_column(tallies[k], @a, @b, @first + k) }
}

// What limb i of a is multiplied by for tally k.
spec fn Job.partner(self, k: Int, i: Int) -> Int {
  limb = @b.get(@first + k - i) else 0
  if @is_square { counted(limb, k - 2 * i) } else { limb }
}

spec fn Job.wanted(self, k: Int, i: Int) -> Int {
  opaque

  claim result == 0 or (i < @a.size and @partner(k, i) != 0)

  (@a.get(i) else 0) * @partner(k, i)
}

// The loops go by a limb's lane, then by how many rows up its products land, and then by its row.
spec fn comes_before(k: Int, i: Int, lane: Int, distance: Int, a_row: Int) -> Bool {
  rows_up = k / lanes - i / lanes
  i % lanes < lane
    or (i % lanes == lane and (rows_up < distance or (rows_up == distance and i / lanes < a_row)))
}

spec fn Job.has_reached(self, tallies: [Tally], lane: Int, distance: Int, a_row: Int) -> Bool {
  @keeps_start(tallies) and every k in 0..@end {
    tallies[k].terms.size == max_slots and every i in 0..max_slots {
      tallies[k].terms[i]
        == if comes_before(k, i, lane, distance, a_row) { @wanted(k, i) } else { 0 }
    }
  }
}

proof fn turn_is_taken(
  job: Job,
  before: [Tally],
  after: [Tally],
  lane: Int,
  distance: Int,
  a_row: Size,
  factor: F64,
  limbs: Row,
) {
  spec slot = a_row * lanes + lane
  spec row = a_row + distance

  require job.has_reached(before, lane, distance, a_row),
    0 <= lane < lanes,
    after.size == before.size
  require slot < min(job.a.size, max_slots) and holds(factor, job.a[slot])
  require every k in 0..job.end {
    if k / lanes == row {
      holds(limbs[k % lanes], job.partner(k, slot))
        and after[k] == before[k].plus(slot, factor, limbs[k % lanes])
    } else {
      after[k] == before[k]
    }
  }

  claim job.has_reached(after, lane, distance, a_row + 1)
}

proof fn terms_are_few(terms: [Int]) {
  claim terms.count(term => term != 0) <= terms.sum(term => term.abs())
}

proof fn column_is_done(job: Job, tally: Tally, k: Size) {
  spec at = job.first + k

  require job.is_fresh(),
    k < job.end,
    tally.terms.size == max_slots,
    every i in 0..max_slots { tally.terms[i] == job.wanted(k, i) }

  claim has_column(tally, job.a, job.b, at)

  terms_are_few(tally.terms)
  columns.later_limbs_add_nothing(job.a, job.b, at, job.a.size)
  if job.is_square {
    columns.square_terms_add_up(tally.terms, job.a, k)
  } else {
    columns.terms_add_up(tally.terms, job.a, job.b, at)
  }
}

proof fn job_is_done(job: Job, tallies: [Tally]) {
  require job.is_fresh(), job.has_reached(tallies, lanes, 0, 0)
  claim job.is_done(tallies)

  prove every k in 0..job.end { has_column(tallies[k], job.a, job.b, job.first + k) } by {
    column_is_done(job, tallies[k], k)
  }
}

// Tallies that have a run of columns stand for those columns, and for what they started from.
pub proof fn tallies_add_up(
  tallies: [Tally],
  starts: [Int],
  a: [Int],
  b: [Int],
  first: Size,
  count: Int,
  width: Width,
) {
  require 0 <= count <= tallies.size
  require every k in 0..count {
    has_column(tallies[k], a, b, first + k) and tallies[k].start == (starts.get(k) else 0)
  }

  claim (number_in(tally.values_of(tallies), count, width) - number_in(starts, count, width))
      * meaning.two_to(first * width)
    == columns.columns_below(a, b, first + count, width) - columns.columns_below(a, b, first, width)
  claim starts.size > 0 or number_in(starts, count, width) == 0

  last = count - 1
  if count > 0 {
    place = meaning.two_to(last * width)
    (values, added) = (tally.values_of(tallies), column(a, b, first + last, a.size))
    tallies_add_up(tallies, starts, a, b, first, last, width)
    meaning.two_to_sum(first * width, last * width)
    big.multiply_both_sides(place, values[last], (starts.get(last) else 0) + added)
  }
}

pub proof fn column_fits(
  tally: Tally,
  a: [Int],
  b: [Int],
  k: Int,
  low: Int,
  high: Int,
  width: Width,
) {
  spec slack = tally.start.abs() + a.size * (1 << (width - 1))

  require has_column(tally, a, b, k), not tally.is_spoiled, slack <= low
  require tally.start.abs() + mass(a, b, k, a.size) + slack <= high * (1 << width)

  claim tally.fits(low, high, width)
}

spec fn have_product(tallies: [Tally], a: [Int], b: [Int]) -> Bool {
  every k in 0..tallies.size {
    has_column(tallies[k], a, b, k) and tallies[k].start == 0 and not tallies[k].is_spoiled
  }
}

proof fn product_is_exact(
  spill: Spill,
  bounds: FactorBounds,
  a: [F64],
  b: [F64],
  n: Size,
  width: Width,
) {
  spec x = first_wholes(a, n)
  spec y = first_wholes(b, n)
  spec count = spill.words.size

  require bounds.allow(a, b, n, width),
    spill.is_exact(width),
    0 < 2 * n <= count,
    n <= min(a.size, b.size)
  require if are_limbs(a, n, a.size) and are_limbs(b, n, b.size) {
    have_product(spill.tallies, x, y)
  }

  claim bounds.is_product(spill.words, a, b, n, width)

  (low, high, base) = (n * (1 << (width - 1)), n * (bounds.bases + 1), 1 << width)
  (tallies, words, passed) = (spill.tallies, spill.words, spill.passed)
  prove have_product(tallies, x, y)
  mul_monotonic(bounds.a * bounds.b, bounds.bases * base, n)
  prove every k in 0..count { tallies[k].fits(low, high, width) } by {
    columns.mass_is_within(x, y, k, n, bounds.a, bounds.b, 0)
    column_fits(tallies[k], x, y, k, low, high, width)
  }

  tally.spill_keeps_value(spill, count, low, high, width)
  prove every k in 2 * n - 1..count { tallies[k].value() == 0 and passed[k + 1] == 0 } by {
    columns.mass_is_within(x, y, k, n, bounds.a, bounds.b, 0)
  }

  last = 2 * n - 2
  prove passed[last + 1].abs() <= bounds.bases + n by {
    columns.mass_is_within(x, y, last, n, bounds.a, bounds.b, 0)
    tally.passes_up_little(
      tallies[last],
      words[last],
      passed[last],
      passed[last + 1],
      low,
      bounds.bases + n,
      width,
    )
  }

  prove tallies[last + 1].value() == 0 and passed[last + 1 + 1] == 0
  prove number_in(wholes(words), 2 * n, width)
      == number_in(wholes(a), n, width) * number_in(wholes(b), n, width) by {
    tally.spill_keeps_value(spill, 2 * n, low, high, width)
    tallies_add_up(tallies, [], x, y, 0, 2 * n, width)
    columns.columns_are_product(x, y, 2 * n, width)
    meaning.same_limbs(x, wholes(a), n, width)
    meaning.same_limbs(y, wholes(b), n, width)
  }
}
