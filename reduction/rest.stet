// The last step of both reductions in registers. What remains of a number is small, so its low
// limbs are all of it.

import ../limbs/floats { floats_round_right, is_whole_within }
import ../limbs/layout { Layout }
import ../limbs/meaning { modulo, multiples_vanish, number_in, same_limbs, two_to, wholes }
import ../limbs/rows { Rows, carried, carry_is_exact, first_limbs, lanes, words_in }
import ../products/schoolbook { Sums }
import ../products/tally { Spill, Tally, spill_keeps_value, values_of }

// A column starts within `start`, and gets `terms` products of digits, and of limbs that add up to
// `total`.
pub spec data Load { start: Int, terms: Int, total: Int }

pub spec fn Load.covers(self, tally: Tally, layout: Layout) -> Bool {
  not tally.is_spoiled
    and tally.start.abs() <= @start
    and tally.count() <= @terms
    and tally.mass() <= (1 << (layout.width - 1)) * @total
}

// Says whether the first `count` tallies are within this load, and the layout has room for it.
pub spec fn Load.fits(self, tallies: [Tally], count: Int, layout: Layout) -> Bool {
  floats_round_right()
    and layout.has_room(@start, @terms, @total)
    and 0 <= count <= tallies.size
    and every k in 0..count { @covers(tallies[k], layout) }
}

// These are the bounds on a column's two parts.
pub spec fn Load.low(self, layout: Layout) -> Int { @start + @terms * (1 << (layout.width - 1)) }

pub spec fn Load.high(self, layout: Layout) -> Int {
  layout.spilled_bound(@start, @terms, @total) - @low(layout)
}

pub proof fn load_fits(load: Load, tally: Tally, layout: Layout) {
  require layout.has_room(load.start, load.terms, load.total)
  claim load.low(layout) <= 3 << 51 and 0 <= load.high(layout) <= 1 << 51
  claim load.low(layout) + load.high(layout) <= rows.max_bound
  claim if load.covers(tally, layout) {
    tally.fits(load.low(layout), load.high(layout), layout.width)
  }
}

pub proof fn load_spills(load: Load, spill: Spill, count: Int, layout: Layout) {
  spec width = layout.width

  require load.fits(spill.tallies, count, layout), spill.is_exact(width)

  claim layout.spilled_bound(load.start, load.terms, load.total) <= rows.max_bound
  claim every k in 0..count {
    is_whole_within(spill.words[k], layout.spilled_bound(load.start, load.terms, load.total))
  }

  claim count == 0 or is_whole_within(spill.words[0], load.low(layout))
  claim number_in(wholes(spill.words), count, width) + spill.passed[count] * two_to(count * width)
    == number_in(values_of(spill.tallies), count, width)

  load_fits(load, Tally.of(0), layout)
  prove every k in 0..count {
    spill.tallies[k].fits(load.low(layout), load.high(layout), width)
  } by {
    load_fits(load, spill.tallies[k], layout)
  }

  spill_keeps_value(spill, count, load.low(layout), load.high(layout), width)
}

// Says whether the words are carried limbs, which differ from a number only by a multiple of R.
pub spec fn are_low_limbs(words: [F64], number: Int, layout: Layout) -> Bool {
  radix = two_to(layout.size * layout.width)
  layout.is_number(words, layout.carried)
    and modulo(layout.number_in(words), radix) == modulo(number, radix)
}

pub proof fn small_number_is_whole(words: [F64], number: Int, layout: Layout) {
  spec radix = two_to(layout.size * layout.width)

  require are_low_limbs(words, number, layout), 8 * number.abs() <= 3 * radix

  claim layout.number_in(words) == number

  low = layout.number_in(words)
  meaning.low_limbs_are_all(
    wholes(words),
    layout.size,
    layout.width,
    number,
    number.floor_div(radix) - low.floor_div(radix),
  )
}

// Returns the low n limbs of the sums, carried.
pub inline fn low_limbs<n>(
  sums: Sums<(n + lanes - 1) / lanes>,
  layout: Layout,
  load: ProofOnly<Load>,
) -> Rows<n> {
  spec is_covered =
    layout.size == n and identical(sums.base, layout.base) and load.fits(sums.tallies, n, layout)
  claim if is_covered {
    are_low_limbs(words_in(result), number_in(values_of(sums.tallies), n, layout.width), layout)
  }

  columns = sums.columns()
  all = carried(columns, (n + lanes - 1) / lanes * lanes, layout.base)
  limbs = first_limbs<n>(all)
  proof if is_covered {
    load_spills(load, sums.spill(columns), n, layout)
    carry_is_exact(layout.base, words_in(columns), words_in(all), n)
    same_limbs(wholes(words_in(limbs)), wholes(words_in(all)), n, layout.width)
    lost = sums.spill(columns).passed[n] + layout.base.passed(words_in(columns), n)
    multiples_vanish(layout.number_in(words_in(limbs)), lost, two_to(n * layout.width))
  }

  limbs
}
