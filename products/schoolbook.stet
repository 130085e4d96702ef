// Multiplies numbers whose size is known as the code is compiled, so that every sum stays in a
// register. Column k of a product is the sum of a[i] * b[j] for every i + j == k. It's returned as
// a low part, plus the high part of the column below.

part lemmas/schoolbook

import big
import ../limbs/floats { bases_in, floats_round_right, is_whole_within }
import ../limbs/meaning { holds, is_whole, number_in, whole, wholes }
import ../limbs/rows {
  Base, Lane, Parts, Row, Rows, Width, lanes, max_bound, minus, plus, row_at, rows_of, shifted,
  splat, times, words_in, zero_row,
}
import ./columns { column, counted, mass, term }
import ./tally { Spill, Tally, max_slots }

// A sum can only take a product every fourth cycle, so each row of columns has up to this many.
const max_ways = 4

// How many sums fit in the registers, beside the factors.
const max_sums = 12

// Sums for `count` rows of columns.
pub type Sums<count> {
  pub readonly base: Base,
  parts: [[Parts; max_ways]; count],
  has_low: [[Bool; max_ways]; count],  // The compiler works these out, and saves adding to a zero.
  pub readonly tallies: ProofOnly<List<Tally>>,
}
  claim @tallies.size == count * lanes
  claim every k in 0..count * lanes {
    @tallies[k].is_held(ways_of(@parts[k / lanes], k % lanes, count), @base.width)
  }
  claim every row in 0..count {
    every way in 0..max_ways {
      @has_low[row][way] or identical(@parts[row][way], fresh_parts(@base, way))
    }
  }

// One lane of each way that's in use.
spec fn ways_of(parts: [Parts; max_ways], lane: Int, count: Size) -> [Lane] {
  opaque

  require 0 <= lane < lanes
  claim result.size == ways_for(count)
  claim every way in 0..result.size { identical(result[way], parts[way].lane(lane)) }

  parts[..ways_for(count)].map(way => way.lane(lane))
}

// The offsets have alternate signs, so that they cancel when the ways are added up.
inline fn fresh_parts(base: Base, way: Size) -> Parts {
  Parts { high: splat(if way % 2 == 0 { base.offset } else { -base.offset }), low: zero_row }
}

pub inline fn Sums.new(base: Base) -> Sums<count> {
  claim identical(result.base, base)
  claim every k in 0..count * lanes { result.tallies[k] == Tally.of(0) }

  ways = [fresh_parts(base, 0), fresh_parts(base, 1), fresh_parts(base, 2), fresh_parts(base, 3)]
  prove every lane in 0..lanes { Tally.of(0).is_held(ways_of(ways, lane, count), base.width) } by {
    fresh_ways_hold_zero(ways, lane, count, base)
  }

  Sums {
    base,
    parts: [ways; count],
    has_low: [[false; max_ways]; count],
    tallies: proof_only(range_list(0, count * lanes).map(_ => Tally.of(0))),
  }
}

pub spec fn first_tally(limb: F64) -> Tally {
  Tally { ..Tally.of(whole(limb)), is_spoiled: not is_whole(limb) }
}

// Starts the sums from a number's low rows.
pub inline fn Sums.starting_at<count, size>(base: Base, limbs: [Row; size]) -> Sums<count> {
  require count <= size
  claim identical(result.base, base)
  claim every k in 0..count * lanes { result.tallies[k] == first_tally(words_in(limbs)[k]) }

  var parts = [[
    fresh_parts(base, 0),
    fresh_parts(base, 1),
    fresh_parts(base, 2),
    fresh_parts(base, 3),
  ]; count]
  for row in 0..count {
    invariant every k in 0..count {
      every way in 0..max_ways {
        identical(parts[k][way], Parts {
          ..fresh_parts(base, way),
          low: if k < row and way == 0 { limbs[k] } else { zero_row },
        })
      }
    }

    parts[row][0].low = limbs[row]
  }

  spec tallies = words_in(limbs)[..count * lanes].map(limb => first_tally(limb))
  prove every k in 0..count * lanes {
    tallies[k].is_held(ways_of(parts[k / lanes], k % lanes, count), base.width)
  } by {
    if is_whole(words_in(limbs)[k]) {
      tally.start_is_held(ways_of(parts[k / lanes], k % lanes, count), base)
    }
  }

  Sums { base, parts, has_low: [[true, false, false, false]; count], tallies: proof_only(tallies) }
}

inline fn ways_for(count: Size) -> Size {
  if 4 * count <= max_sums { 4 } else if 2 * count <= max_sums { 2 } else { 1 }
}

// Adds a * b to a row. Products with neighboring turns don't wait for each other. For proofs, each
// of a row's products has its own slot.
pub inline fn Sums.add(edit self, row: Size, turn: Size, a: Row, b: Row, slot: ProofOnly<Int>) {
  claim every k in 0..count * lanes {
    @tallies[k]
      == if k / lanes == row {
        (old @tallies)[k].plus(slot, a[k % lanes], b[k % lanes])
      } else {
        (old @tallies)[k]
      }
  }

  way = turn % ways_for(count)
  if @has_low[row][way] {
    @parts[row][way].add_product(a, b)
  } else {
    @parts[row][way].start_product(a, b)
  }

  @has_low[row][way] = true
  @tallies = proof_only(with_row(@tallies, row, slot, a, b))
  prove every k in row * lanes..row * lanes + lanes {
    @tallies[k].is_held(ways_of(@parts[row], k % lanes, count), @base.width)
  } by {
    (before, after) =
      (ways_of((old @parts)[row], k % lanes, count), ways_of(@parts[row], k % lanes, count))
    tally.product_is_held(
      (old @tallies)[k],
      before,
      after,
      way,
      slot,
      a[k % lanes],
      b[k % lanes],
      @base.width,
    )
  }
}

pub inline fn Sums.total(self, row: Size) -> Parts {
  claim row < count
    and every lane in 0..lanes { identical(result.lane(lane), @total_at(row * lanes + lane)) }

  ways = @parts[row]
  match ways_for(count) {
    1 => Parts { high: minus(ways[0].high, splat(@base.offset)), low: ways[0].low }
    2 => ways[0].plus(ways[1])
    else => ways[0].plus(ways[1]).plus(ways[2].plus(ways[3]))
  }
}

// The high part of the last lane is dropped.
pub inline fn Sums.columns(self) -> [Row; count] {
  claim @spill(result).is_exact(@base.width) by { columns_spill(self, result) }

  var columns = [zero_row; count], below = zero_row
  for row in 0..count {
    invariant identical(below[lanes - 1], @total_at(row * lanes - 1).high)
    invariant every k in 0..row * lanes { identical(columns[k / lanes][k % lanes], @column_at(k)) }

    total = @total(row)
    columns[row] = @base.spill(below, total)

    below = total.high
  }

  columns
}

// Returns the limbs from `start` on, with zeros for any that are outside the rows.
inline fn window<count>(rows: [Row; count], start: Int) -> Row {
  claim every lane in 0..lanes {
    identical(result[lane], words_in(rows).get(start + lane) else 0.0)
  }

  index = start >> 3
  below = if 0 <= index < count { rows[index] } else { zero_row }
  above = if 0 <= index + 1 < count { rows[index + 1] } else { zero_row }
  shifted(below, above, lanes - (start & 7))
}

// Adds `count` columns of a * b, starting from column `first`, to sums that have no products yet.
// The lanes above those mean nothing, unless the product ends there.
pub inline fn add_columns<a_size, b_size, first, count>(
  edit sums: Sums<(count + lanes - 1) / lanes>,
  a: [F64],
  b: Rows<b_size>,
) {
  spec end = if first + count >= a_size + b_size {
    (count + lanes - 1) / lanes * lanes
  } else {
    count
  }

  spec job = Job {
    before: old sums.tallies,
    a: first_wholes(a, a_size),
    b: first_wholes(words_in(b), b_size),
    first,
    end,
  }

  spec is_covered =
    job.is_fresh() and are_limbs(a, a_size, a_size) and are_limbs(words_in(b), b_size, first + end)
  claim identical(sums.base, old sums.base) and a.size >= a_size
  claim if is_covered { job.is_done(sums.tallies) } by { job_is_done(job, sums.tallies) }

  factors = a[..a_size]
  a_rows = (a_size + lanes - 1) / lanes
  rows = (count + lanes - 1) / lanes

  // Factors that are a row apart meet the same windows, so they go together.
  for lane in 0..lanes {
    invariant if is_covered { job.has_reached(sums.tallies, lane, 1 - a_rows, 0) }

    for distance in 1 - a_rows..rows {
      invariant if is_covered { job.has_reached(sums.tallies, lane, distance, 0) }

      start = first + distance * lanes - lane
      limbs = window(b, start)
      for a_row in 0..a_rows {
        invariant if is_covered { job.has_reached(sums.tallies, lane, distance, a_row) }

        spec before = sums.tallies
        (i, row) = (a_row * lanes + lane, a_row + distance)
        if i < a_size and 0 <= row < rows and -min(lanes, count - row * lanes) < start < b_size {
          sums.add(row, lane, splat(factors[i]), limbs, proof_only(i))
          proof if is_covered {
            turn_is_taken(job, before, sums.tallies, lane, distance, a_row, factors[i], limbs)
          }
        }
      }
    }
  }
}

// The bounds on a product's factors.
pub data FactorBounds { a: Size, b: Size, bases: Size }

// Says whether the factors are within their bounds, no product of limbs is over `bases` bases, and
// a column has room for n of those.
pub spec fn FactorBounds.allow(self, a: [F64], b: [F64], n: Size, width: Width) -> Bool {
  floats_round_right()
    and @a * @b <= @bases * (1 << width)
    and n * (@bases + 1) <= 1 << 51
    and n * (1 << (width - 1)) <= 3 << 51
    and (every i in 0..a.size {
      is_whole_within(a[i], if i < n { min(@a, max_bound) } else { 0 })
    })
    and every i in 0..b.size {
      is_whole_within(b[i], if i < n { min(@b, max_bound) } else { 0 })
    }
}

// Says whether the words are a product's columns exactly, and are as small as those bounds make
// them.
pub spec fn FactorBounds.is_product(
  self,
  words: [F64],
  a: [F64],
  b: [F64],
  n: Size,
  width: Width,
) -> Bool {
  bound = n * (1 << (width - 1)) + n * (@bases + 1)
  0 < 2 * n <= words.size
    and number_in(wholes(words), 2 * n, width)
      == number_in(wholes(a), n, width) * number_in(wholes(b), n, width)
    and (every k in 0..words.size {
      is_whole_within(words[k], if k < 2 * n { bound } else { 0 })
    })
    and whole(words[2 * n - 1]).abs() <= @bases + n
}

// Returns the columns of a * b, for numbers of n limbs.
pub inline fn product<n>(base: Base, a: [F64], b: [F64]) -> Rows<2 * n> {
  claim every bounds: FactorBounds {
    if bounds.allow(a, b, n, base.width) {
      bounds.is_product(words_in(result), a, b, n, base.width)
    }
  }

  var sums = Sums<(2 * n + lanes - 1) / lanes>.new(base)
  rows = rows_of<(n + lanes - 1) / lanes>(b)
  prove first_wholes(words_in(rows), n) == first_wholes(b, n)
  add_columns<n, n, 0, 2 * n>(edit sums, a, rows)

  columns = sums.columns()
  prove every bounds: FactorBounds {
    if bounds.allow(a, b, n, base.width) {
      bounds.is_product(words_in(columns), a, b, n, base.width)
    }
  } by {
    product_is_exact(sums.spill(columns), bounds, a, b, n, base.width)
  }

  columns
}

// Returns the columns of a * a, by doubling the products on one side of the diagonal.
pub inline fn square<n>(base: Base, a: [F64]) -> Rows<2 * n> {
  claim every bounds: FactorBounds {
    if bounds.allow(a, a, n, base.width) {
      bounds.is_product(words_in(result), a, a, n, base.width)
    }
  }

  var sums = Sums<(2 * n + lanes - 1) / lanes>.new(base)
  add_square<n>(edit sums, a)

  columns = sums.columns()
  prove every bounds: FactorBounds {
    if bounds.allow(a, a, n, base.width) {
      bounds.is_product(words_in(columns), a, a, n, base.width)
    }
  } by {
    product_is_exact(sums.spill(columns), bounds, a, a, n, base.width)
  }

  columns
}

inline fn add_square<n>(edit sums: Sums<(2 * n + lanes - 1) / lanes>, a: [F64]) {
  spec limbs_of_a = first_wholes(a, n)
  spec job = Job {
    before: old sums.tallies,
    a: limbs_of_a,
    b: limbs_of_a,
    first: 0,
    end: (old sums.tallies).size,
    is_square: true,
  }

  spec is_covered = floats_round_right() and job.is_fresh() and are_limbs(a, n, a.size)
  claim identical(sums.base, old sums.base) and a.size >= n
  claim if is_covered { job.is_done(sums.tallies) } by { job_is_done(job, sums.tallies) }

  factors = a[..n]
  a_rows = (n + lanes - 1) / lanes
  twice = doubled(rows_of<(n + lanes - 1) / lanes>(a))
  for lane in 0..lanes {
    invariant if is_covered { job.has_reached(sums.tallies, lane, 0, 0) }

    for distance in 0..a_rows + 1 {
      invariant if is_covered { job.has_reached(sums.tallies, lane, distance, 0) }

      start = distance * lanes - lane
      limbs = window(twice, start)
      prove every k in 0..lanes {
        if is_covered { is_twice(limbs[k], limbs_of_a.get(start + k) else 0) }
      } by {
        floats.doubling_is_exact(a.get(start + k) else 0.0)
      }

      for row in 0..a_rows {
        invariant if is_covered { job.has_reached(sums.tallies, lane, distance, row) }

        spec before = sums.tallies
        i = row * lanes + lane
        if i < n and i - lanes < start < n {
          share = share_of(limbs, start - i)
          sums.add(row + distance, lane, splat(factors[i]), share, proof_only(i))
          proof if is_covered {
            turn_is_taken(job, before, sums.tallies, lane, distance, row, factors[i], share)
          }
        }
      }
    }
  }
}

inline fn doubled<count>(rows: [Row; count]) -> [Row; count] {
  claim every i, word in words_in(rows) { identical(words_in(result)[i], word + word) }

  var twice = [zero_row; count]
  for row in 0..count { twice[row] = plus(rows[row], rows[row]) }

  twice
}

// Returns what counts of a row of doubled limbs, which starts `offset` places past the diagonal.
inline fn share_of(limbs: Row, offset: Int) -> Row {
  require offset > -lanes
  claim every k in 0..lanes {
    if floats_round_right() and is_twice(limbs[k], whole(limbs[k]) / 2) {
      holds(result[k], counted(whole(limbs[k]) / 2, offset + k))
    }
  } by {
    share_is_exact(limbs[k])
  }

  if offset > 0 { limbs } else { times(limbs, row_at(shares, 2 * lanes + offset)) }
}

// How much of each doubled product counts in a square, for a row that's read so that the diagonal
// crosses it at the 0.5.
pub const shares: List<F64> = List.filled(2 * lanes, 0.0) + [0.5] + List.filled(2 * lanes, 1.0)
