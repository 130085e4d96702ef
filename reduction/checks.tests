// What every reduction has to do.

import big { Nat }
import random { Rng }
import ../core/helpers { Pattern, remainder }
import ../limbs/layout { Layout }
import ../limbs/samples { largest, sample_words, value_of }

// Gives `reduce` a result to set, and columns that reach the bound. The highest is as large as a
// drained sum may leave it.
pub fn expect_reduces(
  edit rng: Rng,
  modulus: Nat,
  layout: Layout,
  pattern: Pattern,
  bound: Int,
  reduce: fn(edit [F64], edit [F64]),
) {
  (width, size) = (layout.width, layout.size)
  var columns = sample_words(edit rng, pattern, 2 * size, bound)
  columns.grow_to(layout.work_size, 0.0)
  highest = min(bound, layout.max_highest)
  columns[2 * size - 1] = F64(highest).copysign(columns[2 * size - 1])
  expected = remainder(value_of(columns, width), modulus)
  var result = List.filled(layout.word_count, 1.0)
  reduce(edit result, edit columns)
  expect remainder(value_of(result, width), modulus) == expected
  expect largest(result) <= layout.carried and largest(result[size..]) == 0
  expect value_of(result, width).magnitude.bit_length() <= size * width - 2
  expect largest(columns[(2 * size).round_up(8)..]) == 0
}
