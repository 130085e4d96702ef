// Multiplies long numbers by Karatsuba's method, with three products of halves in place of four.
// The sums of halves live in the spare bits, so there are still no carries.

import ./products { Padded, in_blocks }
import ./tracked { Tracked, product_bound, sum_bound }

// Below this many limbs, the extra sums cost more than they save.
pub const min_size = 256

// Returns the columns of a * b, for factors whose product_bound allows it. It splits them while
// they have at least `split_size` limbs and the bounds allow.
pub fn product(
  a: Tracked,
  b: Tracked,
  edit scratch: Padded,
  split_size: Size = min_size,
) -> List<Int> {
  require a.limbs.size == b.limbs.size, a.limbs.size >= 1, split_size >= 2
  decreases a.limbs.size

  size = a.limbs.size
  half = size.ceil_div(2)
  if size < split_size or not can_split(a, b, half) { return plain_product(a, b, edit scratch) }

  (a_low, a_high) = a.split_at(half)
  (b_low, b_high) = b.split_at(half)
  low = product(a_low, b_low, edit scratch, split_size)
  high = product(a_high, b_high, edit scratch, split_size)
  var middle = product(sum(a_low, a_high), sum(b_low, b_high), edit scratch, split_size)
  subtract(edit middle, low)
  subtract(edit middle, high)

  // If the size is odd, the middle's last column is zero by now.
  var columns = low
  columns.push(0)
  columns.append(high)
  add(edit columns[half..], middle[..size - 1])
  columns
}

fn can_split(a: Tracked, b: Tracked, half: Size) -> Bool {
  a_bound = sum_bound(a.bound, a.bound) else return false
  b_bound = sum_bound(b.bound, b.bound) else return false
  product_bound(a_bound, b_bound, half) is not none
}

fn plain_product(a: Tracked, b: Tracked, edit scratch: Padded) -> List<Int> {
  count = 2 * a.limbs.size - 1
  var columns = Tracked.zero(in_blocks(count))
  columns.add_product(:plus, a, b, edit scratch)
  columns.truncate(count)
  columns.limbs
}

fn sum(low: Tracked, take high: Tracked) -> Tracked {
  claim result.limbs.size == low.limbs.size

  high.grow_to(low.limbs.size)
  high.add(:plus, low)
  high
}

simd fn add(edit columns: [Int], other: [Int]) {
  require other.size <= columns.size

  for i, column in other { columns[i] += column }
}

simd fn subtract(edit columns: [Int], other: [Int]) {
  require other.size <= columns.size

  for i, column in other { columns[i] -= column }
}
