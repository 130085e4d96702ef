// Chooses how a number is cut into limbs, which are its signed digits in base 2^width.
//
// Each limb has a 64-bit word to itself, but is narrow enough for a vector unit to multiply it as
// an i32, and for a word to hold a *column*, which is a sum of such products.

import ./products { block_size, in_blocks }

pub const max_width = 28

// A limb or a column may grow this far from zero. The word's last bit is left for a reduction,
// which adds products of its own to the columns.
pub const max_bound = 1 << 62

// A column has room for this many products of carried numbers.
const products_per_column = 16

// Below this width, a column spills into more than two of the limbs above it.
const comfortable_width = 22

pub type Width = Int where 8 <= it <= max_width

// A number has `size` limbs.
pub data Layout { width: Width, size: Size } where size >= 1 and has_headroom(width, size)

fn has_headroom(width: Width, size: Size) -> Bool {
  half = 1 << (width - 1)
  size <= max_bound / products_per_column / (half * half)
}

// Returns the layout with the fewest limbs that has room for `bits` bits. Of those, it's the one
// that leaves the most spare bits in each word.
pub fn Layout.holding(bits: Size, widest: Width = max_width) -> Layout {
  require bits >= 1

  var width: Width = widest
  while not has_headroom(width, bits.ceil_div(width)) { width -= 1 }
  size = bits.ceil_div(width)
  Layout { width: max(bits.ceil_div(size), min(width, comfortable_width)), size }
}

pub fn Layout.bits(self) -> Size { @size * @width }

// How many of the limbs above it a column can reach when it's carried. A full word is then at most
// an eighth of the next limb's place value.
pub fn Layout.spill(self) -> Size {
  if @width >= comfortable_width { 2 } else { 66.ceil_div(@width) - 1 }
}

// How many columns the product of two numbers has.
pub fn Layout.product_size(self) -> Size { 2 * @size - 1 }

// How many words a reduction works in: a carried product, and a block that may hang over its end.
pub fn Layout.work_size(self) -> Size { in_blocks(@product_size() + @spill()) + block_size }

// A reduction doesn't carry the low columns first. To each, it adds at most one product of a limb
// and a digit for every high limb, and there's room for those.
pub proof fn reduction_has_room(layout: Layout) {
  spec base = 1 << layout.width
  claim max_bound + (layout.size + layout.spill()) * base * (base / 2) < 1 << 63
}
