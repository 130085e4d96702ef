// Limbs with a bound on how far they've grown. Each operation has a rule that says, from the bounds
// alone, whether it's safe to go ahead without a carry pass.

import ./layout { Layout, max_bound, max_width }
import ./plan { Reducer }
import ./products { Padded, add_product, are_within, column_of, in_blocks, max_factor }

pub type Bound = Int where 0 <= it <= max_bound
pub type Sign = plus | minus

spec fn signed(sign: Sign, n: Int) -> Int {
  if sign is :plus { n } else { -n }
}

// No limb is further from zero than this once it's been carried.
pub const max_carried = 1 << max_width

pub type Tracked { pub readonly limbs: List<Int>, pub readonly bound: Bound }
  claim are_within(@limbs, @bound)

// Returns the bound on a sum or a difference, or none if it might overflow.
pub fn sum_bound(a: Bound, b: Bound) -> Bound? {
  if a <= max_bound - b { a + b } else { none }
}

// Returns the bound on a multiple, or none if it might overflow.
pub fn multiple_bound(bound: Bound, factor: i32) -> Bound? {
  total = i128(bound) * Int(factor).abs()
  if total <= max_bound { Int(total) } else { none }
}

// Returns the bound on the columns of a product of two numbers of `size` limbs, or none if it might
// overflow. It leaves room to add the product to a carried number.
pub fn product_bound(a: Bound, b: Bound, size: Size) -> Bound? {
  if a > max_factor or b > max_factor { return none }
  total = i128(a * b) * size
  if total <= max_bound - max_carried { Int(total) } else { none }
}

// So one carry pass for each operand always makes room.
pub proof fn carried_numbers_are_safe(layout: Layout, a: Bound, b: Bound, factor: i32) {
  require a <= 1 << layout.width, b <= 1 << layout.width
  claim sum_bound(a, b) is not none, multiple_bound(a, factor) is not none
  claim product_bound(a, b, layout.size) is some(growth) and sum_bound(a, growth) is not none
}

pub fn Tracked.zero(size: Size) -> Tracked { Tracked { limbs: List.filled(size, 0), bound: 0 } }

pub fn Tracked.of(take limbs: List<Int>) -> Tracked {
  var bound: Bound = 0
  for limb in limbs { bound = max(bound, limb.abs()) }
  Tracked { limbs, bound }
}

// Adds zeros above the highest limb.
pub fn Tracked.grow_to(edit self, size: Size) {
  claim @limbs.size == max(old @limbs.size, size)

  @limbs.grow_to(size, 0)
}

pub fn Tracked.truncate(edit self, size: Size) { @limbs.truncate(size) }

// Returns the limbs below `at`, and the rest.
pub fn Tracked.split_at(self, at: Size) -> (Tracked, Tracked) {
  require at <= @limbs.size
  claim result.0.limbs.size == at, result.1.limbs.size == @limbs.size - at

  (Tracked { limbs: @limbs[..at], bound: @bound }, Tracked { limbs: @limbs[at..], bound: @bound })
}

// This and the next two only wrap to save a guard on each limb. Their claims show that they're
// exact.
pub simd fn Tracked.add(edit self, sign: Sign, other: Tracked) {
  require other.limbs.size == @limbs.size
  claim @limbs.size == old @limbs.size
  claim every i in 0..@limbs.size { @limbs[i] == old @limbs[i] + signed(sign, other.limbs[i]) }

  @bound = sum_bound(@bound, other.bound) else panic("a carry pass was due")
  match sign {
    :plus => for i, limb in other.limbs { @limbs[i] = @limbs[i] +% limb }
    :minus => for i, limb in other.limbs { @limbs[i] = @limbs[i] -% limb }
  }
}

pub simd fn Tracked.scale(edit self, factor: i32) {
  claim @limbs.size == old @limbs.size
  claim every i in 0..@limbs.size { @limbs[i] == old @limbs[i] * factor }

  @bound = multiple_bound(@bound, factor) else panic("a carry pass was due")
  for edit limb in @limbs { limb = limb *% Int(factor) }
}

// Adds or subtracts the columns of a * b.
pub fn Tracked.add_product(edit self, sign: Sign, a: Tracked, b: Tracked, edit scratch: Padded) {
  require a.limbs.size == b.limbs.size, a.limbs.size >= 1
  claim @limbs.size == old @limbs.size
  claim every k in 0..@limbs.size {
    @limbs[k] == old @limbs[k] + signed(sign, column_of(a.limbs, b.limbs, k))
  }

  size = a.limbs.size
  growth = product_bound(a.bound, b.bound, size) else panic("a carry pass was due")
  @bound = sum_bound(@bound, growth) else panic("a carry pass was due")
  scratch.set(b.limbs)
  if sign is :minus { scratch.negate() }
  prove every k in 0..@limbs.size {
    column_of(a.limbs, scratch.limbs(), k) == signed(sign, column_of(a.limbs, b.limbs, k))
  } by {
    if sign is :minus {
      products.terms_are_negated(a.limbs, b.limbs, scratch.limbs(), k, size)
    }
  }

  prove every k in 0..@limbs.size { -growth <= column_of(a.limbs, b.limbs, k) <= growth } by {
    products.terms_are_bounded(a.limbs, b.limbs, k, size, a.bound, b.bound)
  }

  add_product(edit @limbs[..in_blocks(2 * size - 1)], a.limbs, scratch)
}

// Reduces the first `count` columns to a carried number. The others have to be zero.
pub fn Tracked.reduce(edit self, edit reducer: Reducer, count: Size) {
  claim @bound <= 1 << reducer.layout().width

  Layout { width, size } = reducer.layout()
  reducer.reduce(edit @limbs, count)
  @limbs[size..].fill(0)

  // A fold may leave a little more than half a base in the highest limb.
  bound = max(1 << (width - 1), @limbs[size - 1].abs())
  if bound > 1 << width {
    panic("a reduction leaves less than a base in the highest limb")
  }

  @bound = bound
}

// Replaces the limbs of `target` with as many of the low ones, and leaves zero behind.
pub fn Tracked.move_to(edit self, edit target: Tracked) {
  require target.limbs.size <= @limbs.size

  target.limbs.copy_from(@limbs[..target.limbs.size])
  target.bound = @bound
  @limbs.fill(0)
  @bound = 0
}
