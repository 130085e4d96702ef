// The schoolbook method for numbers that are too long to unroll it for. The processor would spend
// longer decoding that much code than running it, so here a factor's lane is chosen by a loop. The
// columns are worked out a *tile* at a time, which is as many rows as the registers hold.

import ../limbs/rows { Base, Parts, Row, lanes, minus, put_row, row_at, splat, times, zero_row }
import ./schoolbook { shares }

// Up to this many limbs, it's quicker to unroll everything.
pub const max_unrolled = 31

// Zeros on each side of a number, so that a row can be read past either end.
const padding = lanes

pub fn padded(limbs: [F64]) -> List<F64> {
  List.filled(padding, 0.0) + limbs + List.filled(padding, 0.0)
}

// Copies n limbs, times a factor, between the zeros of a padded number.
pub inline fn set_padded<n>(edit words: [F64], limbs: [F64], factor: F64) {
  count = (n + lanes - 1) / lanes
  edit own = words[padding..][..count * lanes]
  source = limbs[..own.size]
  for row in 0..count {
    put_row(edit own, row * lanes, times(row_at(source, row * lanes), splat(factor)))
  }
}

// Two numbers of n limbs. Any words that fill out a's last row may be read, and b is padded.
pub data Factors<n> {
  a: [F64],
  b: [F64],
  // This is n again. The loops run up to it, since they'd be unrolled up to a constant.
  size: Size,
  is_square: Bool = false,  // Then b is twice a, and only one side of the diagonal is needed.
}

// Gives `put` each row of `count` columns, from column `first` on, as schoolbook.add_columns
// would work them out.
pub inline fn Factors.each_row(self, base: Base, first: Size, count: Size, put: fn(Size, Row)) {
  require count <= 3 * 8 * lanes

  var below = zero_row
  if count <= 11 * lanes {
    @tile<11>(base, first, 0, count, edit below, put)
  } else {
    @tile<8>(base, first, 0, count, edit below, put)
    @tile<8>(base, first, 8, count, edit below, put)
    if count > 16 * lanes { @tile<8>(base, first, 16, count, edit below, put) }
  }
}

// The sums for `count` columns from `first` on. The two rows from `longest` would wait for their
// own sums, so they have a spare one each.
data Tile<height> {
  first: Size,
  count: Size,
  longest: Int,
  sums: [Parts; height],
  spares: [Parts; height],
}

inline fn Factors.tile<n, height>(
  self,
  base: Base,
  first: Size,
  first_row: Size,
  count: Size,
  edit below: Row,
  put: fn(Size, Row),
) {
  rows = min(height, (count + lanes - 1) / lanes - first_row)
  var tile = Tile<height> {
    first: first + first_row * lanes,
    count: count - first_row * lanes,
    longest: if rows >= 8 { -2 } else if first + first_row == 0 { rows - 2 } else { 0 },
    sums: [Parts { high: splat(base.offset), low: zero_row }; height],
    spares: [Parts { high: splat(-base.offset), low: zero_row }; height],
  }

  for lane in 0..full_lanes(@size) { @add_lane(edit tile, lane, 0, full_lanes(n)) }
  if full_lanes(n) < lanes {
    for lane in full_lanes(@size)..lanes { @add_lane(edit tile, lane, full_lanes(n), lanes) }
  }

  for row in 0..height {
    if row >= rows { continue }
    total = if 0 <= row - tile.longest < 2 {
      tile.sums[row].plus(tile.spares[row])
    } else {
      Parts { high: minus(tile.sums[row].high, splat(base.offset)), low: tile.sums[row].low }
    }

    put(first_row + row, base.spill(below, total))
    below = total.high
  }
}

// Returns how many lanes have a limb in every row. One lane isn't worth a loop of its own.
inline fn full_lanes(size: Size) -> Size {
  if size % lanes is 0 | 7 { lanes } else { size % lanes }
}

// Adds the products of the limbs in one lane of a. The code is the same for each lane in
// `low..high`, so it has every product that any of those needs.
inline fn Factors.add_lane<n, height>(
  self,
  edit tile: Tile<height>,
  lane: Size,
  low: Size,
  high: Size,
) {
  // With these cut out first, every index below is a constant and needs no guard.
  a_rows = (n - low + lanes - 1) / lanes
  a = @a[lane..][..(a_rows - 1) * lanes + 1]
  b = @b[padding - lane..][..((n + lanes - 1) / lanes + 1) * lanes]
  diagonal = shares[2 * (lanes - lane)..][..2 * lanes]
  unrolled(a_rows, a_row => {
    i = a_row * lanes
    factor = splat(a[i])
    for row in 0..height {
      // Limb i + lane meets the `width` limbs of b from start - lane on.
      start = tile.first + row * lanes - i
      width = min(lanes, tile.count - row * lanes)
      lowest_needed = if @is_square { i + low } else { 0 }
      if width <= 0 or start - low + width <= lowest_needed or start - (high - 1) >= n { continue }

      var window = row_at(b, start)
      if @is_square and start - i <= 2 * (high - 1) {
        window = times(window, row_at(diagonal, start - i))
      }

      if 0 <= row - tile.longest < 2 and a_row % 2 == 1 {
        tile.spares[row].add_product(factor, window)
      } else {
        tile.sums[row].add_product(factor, window)
      }
    }
  })
}

// A `for` is only sure to be unrolled if its counter picks a row.
inline fn unrolled(count: Size, step: fn(Size)) {
  require count <= 12

  if count > 0 { step(0) }
  if count > 1 { step(1) }
  if count > 2 { step(2) }
  if count > 3 { step(3) }
  if count > 4 { step(4) }
  if count > 5 { step(5) }
  if count > 6 { step(6) }
  if count > 7 { step(7) }
  if count > 8 { step(8) }
  if count > 9 { step(9) }
  if count > 10 { step(10) }
  if count > 11 { step(11) }
}
