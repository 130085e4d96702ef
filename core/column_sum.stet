// A sum of products of limbs in floats, which hasn't been reduced.

import ../limbs/layout { Bound, Weight }
import ../limbs/rows { are_within, carry, in_rows }
import ../products/transform { Complex, zero }
import ./vector_engine { VectorEngine }

// Long products wait in a spectrum, so that they share one inverse transform, until their rounding
// errors could add up to too much.
pub type ColumnSum { columns: List<F64>, spectrum: List<Complex>, spectrum_weight: Weight }

pub fn ColumnSum.zero(engine: VectorEngine) -> ColumnSum {
  ColumnSum {
    columns: List.filled(engine.layout.work_size, 0.0),
    spectrum: if engine.multiplier is :fourier(long) { long.fourier.zeros() } else { [] },
    spectrum_weight: 0,
  }
}

pub inline fn ColumnSum.word_count(self) -> Size { @columns.size }

// Says whether the columns are within a bound, with all that's in the spectrum. Only tests ask.
pub fn ColumnSum.is_within(take self, bound: Bound, engine: VectorEngine) -> Bool {
  @empty_spectrum(engine)
  are_within(@columns, bound)
}

// Adds a * b times a sign. The columns have to have room for it, and for all that's in the
// spectrum.
pub inline fn ColumnSum.add(
  edit self,
  sign: i32,
  a: [F64],
  b: [F64],
  weight: Weight,
  edit engine: VectorEngine,
) {
  if engine.multiplier is :schoolbook(_) {
    engine.add_to_columns(edit @columns, sign, a, b)
  } else {
    @add_to_spectrum(sign, a, b, weight, edit engine)
  }
}

fn ColumnSum.add_to_spectrum(
  edit self,
  sign: i32,
  a: [F64],
  b: [F64],
  weight: Weight,
  edit engine: VectorEngine,
) {
  if @spectrum_weight + weight > engine.layout.max_weight { @empty_spectrum(engine) }
  engine.add_to_spectrum(edit @spectrum, sign, a, b)
  @spectrum_weight += weight
}

fn ColumnSum.empty_spectrum(edit self, engine: VectorEngine) {
  if @spectrum_weight == 0 { return }
  :fourier(long) = engine.multiplier else panic("only long numbers have a spectrum")
  long.fourier.invert(edit @spectrum)
  long.add_columns(edit @columns, @spectrum)
  @spectrum.fill(zero)
  @spectrum_weight = 0
}

pub fn ColumnSum.carry(edit self, engine: VectorEngine) {
  @empty_spectrum(engine)
  size = engine.layout.size
  if engine.layout.base.carry_of(@columns[2 * size - 1]) != 0.0 { @trim(engine) }
  carry(edit @columns[..in_rows(2 * size)], engine.layout.base)
}

// The high half of the columns is a number of the usual size, so it can be trimmed like one.
fn ColumnSum.trim(edit self, engine: VectorEngine) {
  size = engine.layout.size
  var high = copy @columns[size..2 * size]
  high.grow_to(engine.layout.word_count, 0.0)
  engine.trimmer.carry(edit high)
  @columns[size..2 * size].copy_from(high[..size])
}

// Sets `result` to the sum's value, and leaves zero behind. The columns are within `bound`.
pub fn ColumnSum.drain(edit self, edit result: [F64], bound: Bound, edit engine: VectorEngine) {
  @empty_spectrum(engine)
  if not engine.layout.can_reduce(@columns) { @trim(engine) }
  engine.reduce(edit result, edit @columns, bound)
  @columns.fill(0.0)
}
