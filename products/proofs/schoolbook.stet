// Why the schoolbook method's columns are exact.

part of schoolbook

// One lane of each way that's in use.
spec fn ways_of(parts: [Parts; max_ways], lane: Int, count: Size) -> [Lane] {
  opaque

  require 0 <= lane < lanes
  claim result.size == ways_for(count)
  claim every way in 0..result.size { identical(result[way], parts[way].lane(lane)) }

  parts[..ways_for(count)].map(way => way.lane(lane))
}

pub spec fn first_tally(limb: F64) -> Tally {
  Tally { ..Tally.of(whole(limb)), is_spoiled: not is_whole(limb) }
}

spec fn with_row(tallies: [Tally], row: Int, turn: Int, a: Row, b: Row) -> [Tally] {
  opaque

  claim result.size == tallies.size
  claim every k in 0..tallies.size {
    result[k]
      == if k / lanes == row {
        tallies[k].plus(turn, a[k % lanes], b[k % lanes])
      } else {
        tallies[k]
      }
  }

  last = tallies.last() else return []
  k = tallies.size - 1
  with_row(tallies[..k], row, turn, a, b)
    + [if k / lanes == row { last.plus(turn, a[k % lanes], b[k % lanes]) } else { last }]
}

pub spec fn Sums.total_at(self, k: Int) -> Lane {
  if not (0 <= k < count * lanes) { return Lane { high: 0.0, low: 0.0 } }
  tally.total_of(ways_of(@parts[k / lanes], k % lanes, count), @base)
}

spec fn Sums.column_at(self, k: Int) -> F64 {
  @total_at(k - 1).high.mul_add(@base.inverse, @total_at(k).low)
}

pub spec fn Sums.spill(self, columns: [Row; count]) -> Spill {
  Spill { tallies: @tallies, words: words_in(columns), passed: @passed() }
}

spec fn Sums.passed(self) -> [Int] {
  opaque

  claim result.size == count * lanes + 1
  claim every k in 0..result.size { result[k] == bases_in(@total_at(k - 1).high, @base.width) }

  range_list(0, count * lanes + 1).map(k => bases_in(@total_at(k - 1).high, @base.width))
}

proof fn column_spills<count>(sums: Sums<count>, k: Int) {
  spec width = sums.base.width

  require 0 <= k < count * lanes,
    sums.tallies[k].has_room(width),
    sums.tallies[max(k - 1, 0)].has_room(width)

  claim sums.tallies[k].has_spilled(
    sums.column_at(k),
    sums.passed()[k],
    sums.passed()[k + 1],
    width,
  )

  floats.offset_is_exact(sums.base.offset, width)
  tally.total_is_exact(sums.tallies[k], ways_of(sums.parts[k / lanes], k % lanes, count), sums.base)
  if k > 0 {
    tally.total_is_exact(
      sums.tallies[k - 1],
      ways_of(sums.parts[(k - 1) / lanes], (k - 1) % lanes, count),
      sums.base,
    )
  }

  floats.spill_is_exact(sums.total_at(k - 1).high, sums.total_at(k).low, width)
}

proof fn columns_spill<count>(sums: Sums<count>, columns: [Row; count]) {
  spec width = sums.base.width

  require every k in 0..count * lanes {
    identical(columns[k / lanes][k % lanes], sums.column_at(k))
  }

  claim sums.spill(columns).is_exact(width)

  prove sums.passed()[0] == 0 by { unfold bases_in(0.0, width) }
  prove every k in 0..count * lanes {
    if sums.tallies[k].has_room(width) and sums.tallies[max(k - 1, 0)].has_room(width) {
      sums.tallies[k].has_spilled(
        words_in(columns)[k],
        sums.passed()[k],
        sums.passed()[k + 1],
        width,
      )
    }
  } by {
    column_spills(sums, k)
  }
}
