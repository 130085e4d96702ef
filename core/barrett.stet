// Barrett reduction, which estimates a quotient by multiplying by a reciprocal.
//
// Below, B is 2^width and R is B^size. It divides by the multiple of the modulus that's from R/4 up
// to R/2. The quotient is rounded to the nearest, and the limbs and columns that the estimate
// leaves out move it by less than 1/16. So what remains is within 0.29 R of zero, and its low
// `size` limbs are all of it. The usual correcting subtractions aren't needed.

import big { Nat }
import ./layout { Layout, Width, max_width }
import ./limbs { are_carried, carry, carry_into_last, split }
import ./products { Padded, add_product, in_blocks }

pub type Barrett {
  pub readonly layout: Layout,
  negated_multiple: Padded,
  reciprocal: Padded,
  estimate: List<Int>,  // Scratch space.
}

pub fn Barrett.new(modulus: Nat, widest: Width = max_width) -> Barrett {
  require not modulus.is_zero()

  layout = Layout.holding(modulus.bit_length() + 1, widest)
  Layout { width, size } = layout
  multiple = modulus.shl(layout.bits() - 1 - modulus.bit_length())

  // The numerator is one limb longer than the longest number that's reduced.
  places = layout.product_size() + layout.spill() + 1
  division =
    Nat.from_u64(1).shl(places * width).div_rem(multiple) else panic("the multiple isn't 0")
  Barrett {
    layout,
    negated_multiple: Padded.of(split(multiple, width, size).map(limb => -limb)),
    reciprocal: Padded.of(split(division.quotient, width, places - size + 1)),
    estimate: List.filled(in_blocks(layout.spill() + size), 0),
  }
}

// Reduces the number in the first `count` columns to carried limbs in the first `layout.size`.
// Those columns have to be within max_bound, and the others zero.
pub fn Barrett.reduce(edit self, edit columns: [Int], count: Size) {
  require @layout.size <= count <= @layout.product_size(), columns.size == @layout.work_size()
  claim @layout == old @layout, are_carried(columns[..@layout.size], @layout.width)

  Layout { width, size } = @layout
  spill = @layout.spill()
  top = count + spill

  // Only the high limbs are carried, along with the few columns that spill into them.
  carry_into_last(edit columns[max(0, size - 1 - spill)..top], width)

  // The estimate has `spill` limbs below its point. A quotient limb from `size` up can't change the
  // low limbs of the result, so it's dropped.
  estimate_size = spill + min(size, top - size)
  edit estimate = @estimate[..in_blocks(estimate_size)]
  estimate.fill(0)
  add_product(edit estimate, columns[size - 1..top], @reciprocal, first: @reciprocal.size - spill)
  _ = carry(edit estimate[..estimate_size], width)

  add_product(edit columns[..in_blocks(size)], estimate[spill..estimate_size], @negated_multiple)
  _ = carry(edit columns[..size], width)
}
