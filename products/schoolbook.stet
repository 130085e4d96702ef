// Multiplies numbers whose size is known as the code is compiled, so that every sum stays in a
// register. Column k of a product is the sum of a[i] * b[j] for every i + j == k. It's returned as
// a low part, plus the high part of the column below.

part proofs/schoolbook

import ../limbs/floats { bases_in }
import ../limbs/meaning { is_whole, whole }
import ../limbs/rows {
  Base, Lane, Parts, Row, Rows, lanes, masked, minus, plus, row_at, rows_of, shifted, splat, times,
  words_in, zero_row,
}
import ./tally { Spill, Tally }

// A sum can only take a product every fourth cycle, so each row of columns has up to this many.
const max_ways = 4

// How many sums fit in the registers, beside the factors.
const max_sums = 12

// Sums for `count` rows of columns.
pub type Sums<count> {
  pub readonly base: Base,
  parts: [[Parts; max_ways]; count],
  has_low: [[Bool; max_ways]; count],  // The compiler works these out, and saves adding to a zero.
  pub readonly tallies: ProofOnly<List<Tally>>,
}
  claim @tallies.size == count * lanes
  claim every k in 0..count * lanes {
    @tallies[k].is_held(ways_of(@parts[k / lanes], k % lanes, count), @base.width)
  }
  claim every row in 0..count {
    every way in 0..max_ways {
      @has_low[row][way] or identical(@parts[row][way], fresh_parts(@base, way))
    }
  }

// The offsets have alternate signs, so that they cancel when the ways are added up.
inline fn fresh_parts(base: Base, way: Size) -> Parts {
  Parts { high: splat(if way % 2 == 0 { base.offset } else { -base.offset }), low: zero_row }
}

pub inline fn Sums.new(base: Base) -> Sums<count> {
  claim identical(result.base, base)
  claim every k in 0..count * lanes { result.tallies[k] == Tally.of(0) }

  ways = [fresh_parts(base, 0), fresh_parts(base, 1), fresh_parts(base, 2), fresh_parts(base, 3)]
  prove every lane in 0..lanes { Tally.of(0).is_held(ways_of(ways, lane, count), base.width) } by {
    tally.start_is_held(ways_of(ways, lane, count), base)
  }

  Sums {
    base,
    parts: [ways; count],
    has_low: [[false; max_ways]; count],
    tallies: proof_only(range_list(0, count * lanes).map(_ => Tally.of(0))),
  }
}

// Starts the sums from a number's low rows.
pub inline fn Sums.starting_at<count, size>(base: Base, limbs: [Row; size]) -> Sums<count> {
  require count <= size
  claim identical(result.base, base)
  claim every k in 0..count * lanes { result.tallies[k] == first_tally(words_in(limbs)[k]) }

  var parts = [[
    fresh_parts(base, 0),
    fresh_parts(base, 1),
    fresh_parts(base, 2),
    fresh_parts(base, 3),
  ]; count]
  for row in 0..count {
    invariant every k in 0..count {
      every way in 0..max_ways {
        identical(parts[k][way], Parts {
          ..fresh_parts(base, way),
          low: if k < row and way == 0 { limbs[k] } else { zero_row },
        })
      }
    }

    parts[row][0].low = limbs[row]
  }

  spec tallies = words_in(limbs)[..count * lanes].map(limb => first_tally(limb))
  prove every k in 0..count * lanes {
    tallies[k].is_held(ways_of(parts[k / lanes], k % lanes, count), base.width)
  } by {
    if is_whole(words_in(limbs)[k]) {
      tally.start_is_held(ways_of(parts[k / lanes], k % lanes, count), base)
    }
  }

  Sums { base, parts, has_low: [[true, false, false, false]; count], tallies: proof_only(tallies) }
}

inline fn ways_for(count: Size) -> Size {
  if 4 * count <= max_sums { 4 } else if 2 * count <= max_sums { 2 } else { 1 }
}

// Adds a * b to a row. Products with neighboring turns don't wait for each other.
pub inline fn Sums.add(edit self, row: Size, turn: Size, a: Row, b: Row) {
  claim every k in 0..count * lanes {
    @tallies[k]
      == if k / lanes == row {
        (old @tallies)[k].plus(turn, a[k % lanes], b[k % lanes])
      } else {
        (old @tallies)[k]
      }
  }

  way = turn % ways_for(count)
  if @has_low[row][way] {
    @parts[row][way].add_product(a, b)
  } else {
    @parts[row][way].start_product(a, b)
  }

  @has_low[row][way] = true
  @tallies = proof_only(with_row(@tallies, row, turn, a, b))
  prove every k in row * lanes..row * lanes + lanes {
    @tallies[k].is_held(ways_of(@parts[row], k % lanes, count), @base.width)
  } by {
    (before, after) =
      (ways_of((old @parts)[row], k % lanes, count), ways_of(@parts[row], k % lanes, count))
    tally.product_is_held(
      (old @tallies)[k],
      before,
      after,
      way,
      turn,
      a[k % lanes],
      b[k % lanes],
      @base.width,
    )
  }
}

pub inline fn Sums.total(self, row: Size) -> Parts {
  claim row < count
    and every lane in 0..lanes { identical(result.lane(lane), @total_at(row * lanes + lane)) }

  ways = @parts[row]
  match ways_for(count) {
    1 => Parts { high: minus(ways[0].high, splat(@base.offset)), low: ways[0].low }
    2 => ways[0].plus(ways[1])
    else => ways[0].plus(ways[1]).plus(ways[2].plus(ways[3]))
  }
}

// The high part of the last lane is dropped.
pub inline fn Sums.columns(self) -> [Row; count] {
  claim @spill(result).is_exact(@base.width) by { columns_spill(self, result) }

  var columns = [zero_row; count], below = zero_row
  for row in 0..count {
    invariant identical(below[lanes - 1], @total_at(row * lanes - 1).high)
    invariant every k in 0..row * lanes { identical(columns[k / lanes][k % lanes], @column_at(k)) }

    total = @total(row)
    columns[row] = @base.spill(below, total)
    prove every k in row * lanes..row * lanes + lanes {
      identical(columns[row][k % lanes], @column_at(k))
    } by {
      prove identical(total.lane(k % lanes), @total_at(k))
      prove k % lanes == 0 or identical(total.lane(k % lanes - 1), @total_at(k - 1))
    }

    below = total.high
  }

  columns
}

// Returns the limbs from `start` on, with zeros for any that are outside the rows.
inline fn window<count>(rows: [Row; count], start: Int) -> Row {
  index = start >> 3
  below = if 0 <= index < count { rows[index] } else { zero_row }
  above = if 0 <= index + 1 < count { rows[index + 1] } else { zero_row }
  shifted(below, above, lanes - (start & 7))
}

// Returns `count` columns of a * b, starting from column `first`, which gets no high part from
// below. The lanes above those mean nothing, unless the product ends there.
pub inline fn some_columns<a_size, b_size, first, count>(
  base: Base,
  a: [F64],
  b: Rows<b_size>,
) -> Rows<count> {
  var sums = Sums<(count + lanes - 1) / lanes>.new(base)
  add_columns<a_size, b_size, first, count>(edit sums, a, b)
  sums.columns()
}

pub inline fn add_columns<a_size, b_size, first, count>(
  edit sums: Sums<(count + lanes - 1) / lanes>,
  a: [F64],
  b: Rows<b_size>,
) {
  factors = a[..a_size]
  a_rows = (a_size + lanes - 1) / lanes
  rows = (count + lanes - 1) / lanes

  // Factors that are a row apart meet the same windows, so they go together.
  for lane in 0..lanes {
    for distance in 1 - a_rows..rows {
      start = first + distance * lanes - lane
      limbs = window(b, start)
      for a_row in 0..a_rows {
        (i, row) = (a_row * lanes + lane, a_row + distance)
        if i < a_size and 0 <= row < rows and -min(lanes, count - row * lanes) < start < b_size {
          sums.add(row, lane, splat(factors[i]), limbs)
        }
      }
    }
  }
}

// Returns the columns of a * b, for numbers of n limbs.
pub inline fn product<n>(base: Base, a: [F64], b: [F64]) -> Rows<2 * n> {
  some_columns<n, n, 0, 2 * n>(base, a, rows_of<(n + lanes - 1) / lanes>(b))
}

// Returns the columns of a * a, by doubling the products on one side of the diagonal.
pub inline fn square<n>(base: Base, a: [F64]) -> Rows<2 * n> {
  factors = a[..n]
  a_rows = (n + lanes - 1) / lanes
  var doubled = rows_of<(n + lanes - 1) / lanes>(a)
  for row in 0..a_rows { doubled[row] = plus(doubled[row], doubled[row]) }

  var sums = Sums<(2 * n + lanes - 1) / lanes>.new(base)
  for lane in 0..lanes {
    for distance in 0..a_rows + 1 {
      start = distance * lanes - lane
      limbs = window(doubled, start)
      for row in 0..a_rows {
        i = row * lanes + lane
        if i < n and i - lanes < start < n {
          factor = splat(factors[i])
          share = if start > i {
            factor
          } else {
            times(factor, row_at(shares, 2 * lanes + start - i))
          }

          sums.add(row + distance, lane, share, limbs)
        }
      }
    }
  }

  sums.columns()
}

// How much of each doubled product counts in a square, for a row that's read so that the diagonal
// crosses it at the 0.5.
pub const shares: List<F64> = List.filled(2 * lanes, 0.0) + [0.5] + List.filled(2 * lanes, 1.0)
