// Multiplies numbers whose size is known as the code is compiled, so that every sum stays in a
// register. Column k of a product is the sum of a[i] * b[j] for every i + j == k. It's returned as
// a low part, plus the high part of the column below.

import ../limbs/rows {
  Base, Parts, Row, Rows, lanes, masked, minus, plus, row_at, rows_of, shifted, splat, times,
  zero_row,
}

// A sum can only take a product every fourth cycle, so each row of columns has up to this many.
const max_ways = 4

// How many sums fit in the registers, beside the factors.
const max_sums = 12

// Sums for `count` rows of columns.
pub type Sums<count> {
  base: Base,
  parts: [[Parts; max_ways]; count],
  has_low: [[Bool; max_ways]; count],  // The compiler works these out, and saves adding to a zero.
}

// The offsets have alternate signs, so that they cancel when the ways are added up.
pub inline fn Sums.new(base: Base) -> Sums<count> {
  up = Parts { high: splat(base.offset), low: zero_row }
  down = Parts { high: splat(-base.offset), low: zero_row }
  Sums { base, parts: [[up, down, up, down]; count], has_low: [[false; max_ways]; count] }
}

// Starts a row's sum from some limbs.
pub inline fn Sums.add_limbs(edit self, row: Size, limbs: Row) {
  @parts[row][0].low = limbs
  @has_low[row][0] = true
}

inline fn ways_for(count: Size) -> Size {
  if 4 * count <= max_sums { 4 } else if 2 * count <= max_sums { 2 } else { 1 }
}

// Adds a * b to a row. Products with neighboring turns don't wait for each other.
pub inline fn Sums.add(edit self, row: Size, turn: Size, a: Row, b: Row) {
  way = turn % ways_for(count)
  if @has_low[row][way] {
    @parts[row][way].add_product(a, b)
  } else {
    @parts[row][way].start_product(a, b)
  }

  @has_low[row][way] = true
}

pub inline fn Sums.total(self, row: Size) -> Parts {
  ways = @parts[row]
  match ways_for(count) {
    1 => Parts { high: minus(ways[0].high, splat(@base.offset)), low: ways[0].low }
    2 => ways[0].plus(ways[1])
    else => ways[0].plus(ways[1]).plus(ways[2].plus(ways[3]))
  }
}

// The high part of the last lane is dropped.
pub inline fn Sums.columns(self) -> [Row; count] {
  var columns = [zero_row; count], below = zero_row
  for row in 0..count {
    total = @total(row)
    columns[row] = @base.spill(below, total)
    below = total.high
  }

  columns
}

// Returns the limbs from `start` on, with zeros for any that are outside the rows.
inline fn window<count>(rows: [Row; count], start: Int) -> Row {
  index = start >> 3
  below = if 0 <= index < count { rows[index] } else { zero_row }
  above = if 0 <= index + 1 < count { rows[index + 1] } else { zero_row }
  shifted(below, above, lanes - (start & 7))
}

// Returns `count` columns of a * b, starting from column `first`, which gets no high part from
// below. The lanes above those mean nothing, unless the product ends there.
pub inline fn some_columns<a_size, b_size, first, count>(
  base: Base,
  a: [F64],
  b: Rows<b_size>,
) -> Rows<count> {
  var sums = Sums<(count + lanes - 1) / lanes>.new(base)
  add_columns<a_size, b_size, first, count>(edit sums, a, b)
  sums.columns()
}

pub inline fn add_columns<a_size, b_size, first, count>(
  edit sums: Sums<(count + lanes - 1) / lanes>,
  a: [F64],
  b: Rows<b_size>,
) {
  factors = a[..a_size]
  a_rows = (a_size + lanes - 1) / lanes
  rows = (count + lanes - 1) / lanes

  // Factors that are a row apart meet the same windows, so they go together.
  for lane in 0..lanes {
    for distance in 1 - a_rows..rows {
      start = first + distance * lanes - lane
      limbs = window(b, start)
      for a_row in 0..a_rows {
        (i, row) = (a_row * lanes + lane, a_row + distance)
        if i < a_size and 0 <= row < rows and -min(lanes, count - row * lanes) < start < b_size {
          sums.add(row, lane, splat(factors[i]), limbs)
        }
      }
    }
  }
}

// Returns the columns of a * b, for numbers of n limbs.
pub inline fn product<n>(base: Base, a: [F64], b: [F64]) -> Rows<2 * n> {
  some_columns<n, n, 0, 2 * n>(base, a, rows_of<(n + lanes - 1) / lanes>(b))
}

// Returns the columns of a * a, by doubling the products on one side of the diagonal.
pub inline fn square<n>(base: Base, a: [F64]) -> Rows<2 * n> {
  factors = a[..n]
  a_rows = (n + lanes - 1) / lanes
  var doubled = rows_of<(n + lanes - 1) / lanes>(a)
  for row in 0..a_rows { doubled[row] = plus(doubled[row], doubled[row]) }

  var sums = Sums<(2 * n + lanes - 1) / lanes>.new(base)
  for lane in 0..lanes {
    for distance in 0..a_rows + 1 {
      start = distance * lanes - lane
      limbs = window(doubled, start)
      for row in 0..a_rows {
        i = row * lanes + lane
        if i < n and i - lanes < start < n {
          factor = splat(factors[i])
          share = if start > i {
            factor
          } else {
            times(factor, row_at(shares, 2 * lanes + start - i))
          }

          sums.add(row + distance, lane, share, limbs)
        }
      }
    }
  }

  sums.columns()
}

// How much of each doubled product counts in a square, for a row that's read so that the diagonal
// crosses it at the 0.5.
pub const shares: List<F64> = List.filled(2 * lanes, 0.0) + [0.5] + List.filled(2 * lanes, 1.0)
