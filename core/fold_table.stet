// Folds each of a few high limbs straight to where it ends up, by a row of digits for each place.
// That multiplies by more zeros than a Rule does, but it takes just one step for any modulus.

import big { Nat }
import ./fold_rule { short_form }
import ./layout { Layout, max_width }
import ./products { add_multiple, block_size }

pub const max_rows = 64

// What the rows add is at most max_rows limbs times half the modulus. If a layout has this many
// bits more than the modulus, that's within 1/16 of what it holds.
pub const spare_bits = max_width + 9

// Row i is for the limb at `size + i`. Each strip has one block of every row.
pub type Table { size: Size, strips: List<List<[Int; block_size]>> }

pub fn Table.new(modulus: Nat, layout: Layout, row_count: Size) -> Table {
  require not modulus.is_zero(), row_count <= max_rows
  require row_count == 0 or layout.bits() >= modulus.bit_length() + spare_bits

  rows = List.filled_by(row_count, i => short_form(modulus, layout.width, layout.size + i))
  var strips = List<List<[Int; block_size]>>()
  for start in 0..layout.size by block_size {
    if rows.any(row => row.size > start) { strips.push(rows.map(row => block_at(row, start))) }
  }

  Table { size: layout.size, strips }
}

// A number goes on with zeros above its highest limb.
fn block_at(row: [Int], start: Size) -> [Int; block_size] {
  var block = [0; block_size]
  for lane in 0..min(block_size, row.size - start) { block[lane] = row[start + lane] }
  block
}

// Folds the carried limbs from `size` up to `top` into the columns below them. It wraps as
// add_product does.
pub simd fn Table.fold(self, edit columns: [Int], top: Size) {
  for index, strip in @strips {
    high = columns[@size..top]
    rows = strip[..high.size]
    var sums = [0; block_size]
    for at in 0..high.size { add_multiple(edit sums, high, at, rows[at]) }
    edit block = columns[index * block_size..][..block_size]
    for lane in 0..block_size { block[lane] = block[lane] +% sums[lane] }
  }
}
