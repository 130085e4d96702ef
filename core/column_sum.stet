// A sum of products of limbs in floats, which hasn't been reduced.

part lemmas/column_sum

import ../limbs/floats { floats_round_right }
import ../limbs/layout { Bound, Layout, Weight }
import ../limbs/meaning {
  limbs_split, modulo, remainder_will_do, same_limbs, two_to, whole, wholes,
}
import ../limbs/rows { are_whole_within, carry, in_rows, max_bound, nothing_is_dropped }
import ../products/multiplier { is_unrolled, is_updated }
import ../products/transform { Complex, zero }
import ./vector_engine { VectorEngine }

// Long products wait in a spectrum, so that they share one inverse transform, until their rounding
// errors could add up to too much.
pub type ColumnSum {
  pub readonly columns: List<F64>,
  spectrum: List<Complex>,
  spectrum_weight: Weight,
}

// Says whether the columns are whole and within the bound, and are all of the sum.
pub spec fn ColumnSum.is_sound(self, bound: Int, layout: Layout) -> Bool {
  @spectrum_weight == 0
    and @columns.size == layout.work_size
    and layout.are_columns(@columns, bound)
}

pub spec fn ColumnSum.remainder(self, engine: VectorEngine) -> Int {
  modulo(engine.layout.columns_value(@columns), engine.modulus.value())
}

pub spec fn ColumnSum.is_zero(self, layout: Layout) -> Bool {
  @is_sound(0, layout) and layout.columns_value(@columns) == 0
}

// Says whether the spectrum has taken a product of this weight, and is no heavier than one product
// may be. What it held before still counts, unless there was no room for both.
pub spec fn ColumnSum.has_taken(self, before: ColumnSum, weight: Int, layout: Layout) -> Bool {
  both = before.spectrum_weight + weight
  weight <= @spectrum_weight <= layout.max_weight
    and (@spectrum_weight == both or both > layout.max_weight)
}

pub fn ColumnSum.zero(engine: VectorEngine) -> ColumnSum {
  claim result.is_zero(engine.layout) by { zeros_are_zero(result, engine.layout) }

  ColumnSum {
    columns: List.filled(engine.layout.work_size, 0.0),
    spectrum: if engine.multiplier is :fourier(long) { long.fourier.zeros() } else { [] },
    spectrum_weight: 0,
  }
}

pub inline fn ColumnSum.word_count(self) -> Size { @columns.size }

// Says whether the columns are whole and within a bound, with all that's in the spectrum. Only
// tests ask.
pub fn ColumnSum.is_whole_within(take self, bound: Bound, engine: VectorEngine) -> Bool {
  @empty_spectrum(bound, engine)
  are_whole_within(@columns, bound)
}

// Adds a * b times a sign. The columns' `bound` has to cover it, and all that's in the spectrum.
pub inline fn ColumnSum.add(
  edit self,
  sign: i32,
  a: [F64],
  b: [F64],
  weight: Weight,
  bound: Bound,
  edit engine: VectorEngine,
) {
  claim if is_unrolled(engine.layout) {
    @spectrum_weight == old @spectrum_weight
      and @columns.size == old @columns.size
      and is_updated(engine.layout, @columns, old @columns, :add(sign), a, b)
  }

  claim if engine.layout.method is :fourier(_) and weight <= engine.layout.max_weight {
    @has_taken(old self, weight, engine.layout)
  }

  if engine.multiplier is :schoolbook(_) {
    engine.add_to_columns(edit @columns, sign, a, b)
    engine.check_columns(@columns, bound)
  } else {
    @add_to_spectrum(sign, a, b, weight, bound, edit engine)
  }
}

fn ColumnSum.add_to_spectrum(
  edit self,
  sign: i32,
  a: [F64],
  b: [F64],
  weight: Weight,
  bound: Bound,
  edit engine: VectorEngine,
) {
  if @spectrum_weight + weight > engine.layout.max_weight { @empty_spectrum(bound, engine) }
  engine.add_to_spectrum(edit @spectrum, sign, a, b)
  @spectrum_weight += weight
}

fn ColumnSum.empty_spectrum(edit self, bound: Bound, engine: VectorEngine) {
  claim if old @spectrum_weight == 0 { identical(self, old self) }

  if @spectrum_weight == 0 { return }
  :fourier(long) = engine.multiplier else panic("only long numbers have a spectrum")
  long.fourier.invert(edit @spectrum)
  long.add_columns(edit @columns, @spectrum)
  engine.check_columns(@columns, bound)
  @spectrum.fill(zero)
  @spectrum_weight = 0
}

pub fn ColumnSum.carry(edit self, bound: Bound, engine: VectorEngine) {
  spec is_covered = floats_round_right() and (old self).is_sound(max_bound, engine.layout)
  claim if is_covered {
    @is_sound(engine.layout.carried, engine.layout)
      and @remainder(engine) == (old self).remainder(engine)
  }

  @empty_spectrum(bound, engine)
  (count, base) = (2 * engine.layout.size, engine.layout.base)
  if base.carry_of(@columns[count - 1]) != 0.0 { @trim(engine) }
  spec trimmed = @columns
  carry(edit @columns[..in_rows(count)], base)
  proof if is_covered {
    (before, after) = (trimmed[..in_rows(count)], @columns[..in_rows(count)])
    nothing_is_dropped(base, before, after, count)
    same_limbs(wholes(before), wholes(trimmed), count, base.width)
    same_limbs(wholes(after), wholes(@columns), count, base.width)
  }
}

// The high half of the columns is a number of the usual size, so it can be trimmed like one.
fn ColumnSum.trim(edit self, engine: VectorEngine) {
  spec layout = engine.layout
  spec last = 2 * layout.size - 1
  spec is_covered = floats_round_right() and (old self).is_sound(max_bound, layout)
  claim if is_covered {
    @is_sound(max_bound, layout) and @remainder(engine) == (old self).remainder(engine)
  }

  claim if is_covered {
    every k, column in @columns {
      (k != last and identical(column, (old @columns)[k]))
        or floats.is_whole_within(column, layout.carried)
    }
  }

  claim if is_covered and layout.base.carry_of((old @columns)[last]) != 0.0 {
    2 * whole(@columns[last]).abs() < 1 << layout.width
  }

  size = engine.layout.size
  var high = copy @columns[size..2 * size]
  high.grow_to(engine.layout.word_count, 0.0)
  proof if is_covered { halves_join(@columns, @columns, high, engine) }
  prove if is_covered { engine.trimmer.can_scale(high, 1) }
  engine.trimmer.carry(edit high)
  @columns[size..2 * size].copy_from(high[..size])
  proof if is_covered { halves_join(@columns, old @columns, high, engine) }
}

// Sets `limbs` to the sum's value, and leaves zero behind. The columns are within `bound`.
pub fn ColumnSum.drain(edit self, edit limbs: [F64], bound: Bound, edit engine: VectorEngine) {
  spec layout = old engine.layout
  spec is_covered =
    floats_round_right() and is_unrolled(layout) and (old self).is_sound(bound, layout)
  proved require bound >= layout.carried and limbs.size == layout.word_count
  claim if is_covered {
    layout.is_reduced(limbs, layout.columns_value(old @columns), engine.modulus.value())
  }

  claim if is_covered { @is_zero(layout) } by { zeros_are_zero(self, layout) }

  @empty_spectrum(bound, engine)
  if not engine.layout.can_reduce(@columns) { @trim(engine) }
  prove if is_covered { layout.are_reducible(@columns, bound) }
  engine.reduce(edit limbs, edit @columns, bound)
  @columns.fill(0.0)
}
