// Reduction by folding, which replaces a number's high limbs with shifted multiples of themselves.
//
// Below, n is the number of limbs and R is B^n. A *fold* takes the limbs from n - 1 up, and adds
// each one times the digits of the short number that its place leaves as a remainder. Multiplying
// by a digit does the shifts and adds for all of its signed bits at once, and rows of zero digits
// are skipped. The limbs add up to less than 2^52, and the short numbers are at most half the
// modulus, so what's left is within R/4 of zero.
//
// A long product is folded from the top, `stride` limbs at a time, by moving the same fold down.

import big { Integer, Nat }
import ../limbs/convert { limbs_of }
import ../limbs/layout { Bound, Layout, Sizes, max_fold_stride, max_highest_column, max_total }
import ../limbs/meaning {
  carried_number_is_small, modulo, modulo_of_natural, multiples_vanish, number_in,
  remainder_will_do, same_limbs, small_multiple_is_zero, two_to, two_to_grows, two_to_sum, wholes,
}
import ../limbs/rows {
  Parts, Row, Rows, carried, carry_into_last, first_limbs, lanes, masked, plus, put_row, row_at,
  shifted, splat, zero_row,
}
import ../products/schoolbook { Sums }

// A layout has this many bits more than the modulus.
const spare_bits = 53

// Neighboring limbs are folded this many at a time.
const group_size = 4

pub fn layout_for(modulus: Nat) -> Layout {
  claim has_spare_bits(result, modulus)

  Layout.holding(modulus.bit_length() + spare_bits)
}

// Limbs that add up to 2^52, times half the modulus, have to be within R/4.
pub spec fn has_spare_bits(layout: Layout, modulus: Nat) -> Bool {
  52 + (big.bit_size(modulus.value()) - 1) <= layout.size * layout.width - 2
}

// The groups from `start` up to `end` land on the row of columns that begins at `at`.
data Strip { at: Size, start: Size, end: Size }

pub type Folding {
  layout: Layout,
  stride: Size,
  highest_start: Size,  // How far up the first fold is moved.
  strips: List<Strip>,
  busy_strips: List<Strip>,  // Those that anything lands on or spills into.
  sources: List<Size>,  // Each group's first limb.
  digits: List<[Row; group_size]>,  // What each group's limbs are multiplied by.
  max_uncarried: Bound,  // Up to this bound, a whole product's columns need no carry pass.
}
  claim can_fold(@layout, @stride)
  claim if @layout.method is :schoolbook(_) {
    @stride == @layout.size
      and @layout.has_room(@max_uncarried, @stride + 1, (@stride + 1) * @max_uncarried)
  }

// Says whether carried columns can be folded `stride` limbs at a time. Each earlier fold of a long
// product may add to a limb that's yet to be folded, but no more than twice its stride.
spec fn can_fold(layout: Layout, stride: Int) -> Bool {
  carried = layout.carried_sizes()
  is_long = layout.method is :fourier(_)
  sizes = Sizes { ..carried, bound: carried.bound + if is_long { 2 * layout.size } else { 0 } }
  total = sizes.total(stride + 1)
  gain = (layout.spilled_bound(sizes.bound, stride + 1, total) >> layout.width) + 1
  stride > 0
    and layout.has_room(sizes.bound, stride + 1, total)
    and (not is_long or gain <= 2 * stride)
}

// Works for any modulus, but is quickest for one whose short numbers have few digits.
pub fn Folding.new(modulus: Nat, layout: Layout) -> Folding {
  require not modulus.is_zero(), layout.method is not :scalar
  proved require has_spare_bits(layout, modulus)

  stride = stride_for(layout)
  short_numbers = short_numbers_for(modulus, layout, stride + 1)
  var folding = Folding {
    layout,
    stride,
    highest_start: (layout.size - 1).round_down(stride),
    strips: [],
    busy_strips: [],
    sources: [],
    digits: [],
    max_uncarried: max_total / (layout.size + 1),
  }

  for at in 0..layout.size by lanes { folding.add_strip(short_numbers, at) }
  folding
}

// A long product's limbs may gain a little from each earlier fold, and still have to fit max_total.
fn stride_for(layout: Layout) -> Size {
  require layout.method is not :scalar
  claim can_fold(layout, result) by { cases layout.width }
  claim if layout.method is :schoolbook(_) { result == layout.size }

  if layout.method is :schoolbook(_) { return layout.size }
  most_limbs = (max_total - max_highest_column) / (layout.carried + 2 * layout.size)
  min(most_limbs - 1, max_fold_stride).round_down(lanes)
}

// Says whether a number can stand in for the place of limb `index`.
pub spec fn is_short_number(number: Int, index: Int, modulus: Int, width: Int) -> Bool {
  2 * number.abs() <= modulus and modulo(number, modulus) == modulo(two_to(index * width), modulus)
}

// Returns the limbs of the numbers nearest to zero that leave the same remainders as `count` places
// from B^(n - 1) up. Limb n - 1 is among those that stay, so its number also takes it away.
pub fn short_numbers_for(modulus: Nat, layout: Layout, count: Size) -> List<List<F64>> {
  require not modulus.is_zero()
  proved require has_spare_bits(layout, modulus)
  claim result.size == count
  claim every k, limbs in result {
    is_short_number(
      number_in(wholes(limbs), layout.size - 1, layout.width),
      layout.size - 1 + k,
      modulus.value(),
      layout.width,
    )
  }

  (width, size) = (layout.width, layout.size)
  var numbers = List<List<F64>>(), place = Nat.from_u64(1).shl((size - 1) * width)
  signed_modulus = modulus.to_integer()
  for index in 0..count {
    invariant modulo(place.value(), modulus.value())
      == modulo(two_to((size - 1 + index) * width), modulus.value())
    invariant numbers.size == index
    invariant every k, limbs in numbers {
      limbs.size >= size
        and is_short_number(
          number_in(wholes(limbs), size - 1, width),
          size - 1 + k,
          modulus.value(),
          width,
        )
    }

    below = (place.div_rem(modulus) else panic("the modulus isn't 0")).remainder
    above = below.to_integer().sub(signed_modulus)
    nearest = if below.compare(above.magnitude) <= 0 { below.to_integer() } else { above }
    numbers.push(limbs_of(nearest, width, size))
    proof {
      modulo_of_natural(place.value(), modulus.value())
      multiples_vanish(below.value(), -1, modulus.value())
      highest_limb_is_zero(wholes(numbers[index]), modulus, layout)
      remainder_will_do(0, two_to(width), two_to((size - 1 + index) * width), modulus.value())
      two_to_sum((size - 1 + index) * width, width)
    }

    place = below.shl(width)
  }

  spec before = numbers
  numbers[0][size - 1] = -1.0
  proof same_limbs(wholes(before[0]), wholes(numbers[0]), size - 1, width)
  numbers
}

proof fn highest_limb_is_zero(limbs: [Int], modulus: Nat, layout: Layout) {
  spec last = layout.size - 1

  require has_spare_bits(layout, modulus), limbs.size >= layout.size
  require every i in 0..last { limbs[i].abs() <= layout.carried }
  require number_in(limbs, layout.size, layout.width).abs() <= modulus.value()

  claim limbs[last] == 0

  carried_number_is_small(limbs, last, layout.width)
  two_to_sum(modulus.bit_length(), 2)
  two_to_grows(modulus.bit_length() + 2, last * layout.width)
  small_multiple_is_zero(limbs[last], two_to(last * layout.width))
}

fn Folding.add_strip(edit self, numbers: [List<F64>], at: Size) {
  // A short product is folded in registers, by every group.
  is_short = @layout.size <= 2 * lanes
  start = @sources.size
  var next = 0
  for index, number in numbers {
    if index < next or not is_short and row_at(number, at) == zero_row { continue }
    var group = [zero_row; group_size]
    for k in 0..min(group_size, numbers.size - index) { group[k] = row_at(numbers[index + k], at) }
    @sources.push(@layout.size - 1 + index)
    @digits.push(group)
    next = index + group_size
  }

  strip = Strip { at, start, end: @sources.size }
  @strips.push(strip)
  is_spilled_into = at > 0 and numbers.any(number => number[at - 1] != 0.0)
  if strip.end > start or is_spilled_into { @busy_strips.push(strip) }
}

// Sets `result` to carried limbs that leave the same remainder as the columns, which are used up.
pub simd fn Folding.reduce(self, edit result: [F64], edit columns: [F64]) {
  require @layout.can_reduce(columns)

  size = @layout.size
  carry_into_last(edit columns, 2 * size, @layout.base)
  var start = @highest_start
  while start > 0 {
    @fold_in_place(edit columns[start..])
    start -= @stride
  }

  var below = Passed { folded: zero_row, carried: zero_row }
  for strip in @strips {
    row = @folded_row(columns, strip, edit below)
    put_row(
      edit result,
      strip.at,
      if strip.at + lanes > size { masked(row, 0, size - strip.at) } else { row },
    )
  }
}

// The high parts of a row, before and after they've spilled into its own lanes.
data Passed { folded: Row, carried: Row }

// Leaves nothing useful above limb n - 1.
inline fn Folding.fold_in_place(self, edit columns: [F64]) {
  var below = Passed { folded: zero_row, carried: zero_row }, at: Size = 0
  for strip in @busy_strips {
    if strip.at != at {
      // The row that the last carry goes to isn't carried itself, until it's folded or landed on.
      gains = @layout.base.spill(below.carried, Parts { high: zero_row, low: row_at(columns, at) })
      put_row(edit columns, at, gains)
      below = Passed { folded: zero_row, carried: zero_row }
    }

    put_row(edit columns, strip.at, @folded_row(columns, strip, edit below))
    at = strip.at + lanes
  }
}

// Returns a row of the columns with all that lands on it, carried.
inline fn Folding.folded_row(self, columns: [F64], strip: Strip, edit below: Passed) -> Row {
  base = @layout.base
  var sums = Sums<1>.new(base)
  for group in strip.start..strip.end {
    limbs = columns[@sources[group]..][..group_size]
    for k in 0..group_size { sums.add(0, k, splat(limbs[k]), @digits[group][k]) }
  }

  var total = sums.total(0)
  total.low = plus(total.low, row_at(columns, strip.at))
  row = base.spill(below.folded, total)
  below.folded = total.high
  base.carried_row(edit below.carried, row)
}

// Reduces a short product in registers. Its columns are within `bound`.
pub inline fn Folding.reduced<n>(self, take columns: Rows<2 * n>, bound: Bound) -> Rows<n> {
  base = @layout.base
  if bound > @max_uncarried { columns = carried(columns, 2 * n - 1, base) }

  rows = (n + lanes - 1) / lanes
  groups = (n + group_size) / group_size
  digits = @digits[..rows * groups]
  var sums = Sums<(n + lanes - 1) / lanes>.starting_at(base, columns)
  for k in 0..n + 1 {
    limb = splat(columns[(n - 1 + k) / lanes][(n - 1 + k) % lanes])
    for row in 0..rows {
      sums.add(row, k, limb, digits[row * groups + k / group_size][k % group_size])
    }
  }

  first_limbs<n>(carried(sums.columns(), rows * lanes, base))
}
