// A sum of products that hasn't been reduced, with a bound on how far its columns have grown.

import hint
import /limbs/layout { Bound, Weight, max_highest_column }
import /limbs/rows { carry, in_rows }
import /products/transform { Complex, zero }
import ./engine { Engine }
import ./tracked { Sign, Tracked, product_bound, sum_bound }

// Long products wait in a spectrum, so that they share one inverse transform, until their rounding
// errors could add up to too much. The bound already counts the columns that they'll become.
pub type TrackedSum {
  pub readonly columns: List<F64>,
  bound: Bound,
  spectrum: List<Complex>,
  spectrum_weight: Weight,
}

pub fn TrackedSum.zero(engine: Engine) -> TrackedSum {
  TrackedSum {
    columns: List.filled(engine.layout.work_size, 0.0),
    bound: 0,
    spectrum: if engine.multiplier is :fourier(long) { long.fourier.zeros() } else { [] },
    spectrum_weight: 0,
  }
}

// Adds or subtracts a * b. Returns false, and does nothing, if the bounds don't allow it.
pub inline fn TrackedSum.try_add(
  edit self,
  sign: Sign,
  a: Tracked,
  b: Tracked,
  edit engine: Engine,
) -> Bool {
  growth = product_bound(a.bound, b.bound, engine.layout) else return false
  @bound = sum_bound(@bound, growth) else return false
  if edit engine.multiplier is :schoolbook(method) {
    method.put_product(edit @columns, :add(sign.factor), a.limbs(), b.limbs())
  } else {
    @add_to_spectrum(sign, a, b, edit engine)
  }

  true
}

fn TrackedSum.add_to_spectrum(edit self, sign: Sign, a: Tracked, b: Tracked, edit engine: Engine) {
  hint.no_inline()
  weight = engine.layout.weight(a.bound, b.bound)
  if @spectrum_weight + weight > engine.layout.max_weight { @empty_spectrum(engine) }
  :fourier(long) = edit engine.multiplier else panic("only long numbers have a spectrum")
  long.add_product(edit @spectrum, sign.factor, a.limbs(), b.limbs())
  @spectrum_weight += weight
}

fn TrackedSum.empty_spectrum(edit self, engine: Engine) {
  if @spectrum_weight == 0 { return }
  :fourier(long) = engine.multiplier else panic("only long numbers have a spectrum")
  long.fourier.invert(edit @spectrum)
  long.add_columns(edit @columns, @spectrum)
  @spectrum.fill(zero)
  @spectrum_weight = 0
}

pub fn TrackedSum.carry(edit self, engine: Engine) {
  @empty_spectrum(engine)
  size = engine.layout.size
  if engine.layout.base.carry_of(@columns[2 * size - 1]) != 0.0 { @trim(engine) }
  carry(edit @columns[..in_rows(2 * size)], engine.layout.base)
  @bound = engine.layout.carried
}

// The high half of the columns is a number of the usual size, so it can be trimmed like one.
fn TrackedSum.trim(edit self, engine: Engine) {
  size = engine.layout.size
  var high = copy @columns[size..2 * size]
  high.grow_to(engine.layout.word_count, 0.0)
  engine.trimmer.carry(edit high)
  @columns[size..2 * size].copy_from(high[..size])
}

// Returns the sum's value, and leaves zero behind.
pub fn TrackedSum.drain(edit self, edit engine: Engine) -> Tracked {
  @empty_spectrum(engine)
  if @columns[2 * engine.layout.size - 1].abs() > F64(max_highest_column) { @trim(engine) }
  number = Tracked.reduced(edit @columns, max(@bound, engine.layout.carried), edit engine)
  @columns.fill(0.0)
  @bound = 0
  number
}
