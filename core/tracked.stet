// Limbs with a bound on how far they've grown. Each operation has a rule that says, from the bounds
// alone, whether it's safe to go ahead without a carry pass.

import ./layout { Layout, max_bound, max_width }
import ./plan { Reducer }
import ./products { Padded, add_product, in_blocks, max_factor }

pub type Bound = Int where 0 <= it <= max_bound
pub type Sign = plus | minus

// No limb is further from zero than this once it's been carried.
pub const max_carried = 1 << max_width

// No limb is further from zero than `bound`.
pub type Tracked { pub readonly limbs: List<Int>, pub readonly bound: Bound }

// Returns the bound on a sum or a difference, or none if it might overflow.
pub fn sum_bound(a: Bound, b: Bound) -> Bound? {
  if a <= max_bound - b { a + b } else { none }
}

// Returns the bound on a multiple, or none if it might overflow.
pub fn multiple_bound(bound: Bound, factor: i32) -> Bound? {
  total = i128(bound) * Int(factor).abs()
  if total <= max_bound { Int(total) } else { none }
}

// Returns the bound on the columns of a product of two numbers of `size` limbs, or none if it might
// overflow. It leaves room to add the product to a carried number.
pub fn product_bound(a: Bound, b: Bound, size: Size) -> Bound? {
  if a > max_factor or b > max_factor { return none }
  total = i128(a * b) * size
  if total <= max_bound - max_carried { Int(total) } else { none }
}

pub fn Tracked.zero(size: Size) -> Tracked { Tracked { limbs: List.filled(size, 0), bound: 0 } }

pub fn Tracked.of(take limbs: List<Int>) -> Tracked {
  var bound: Bound = 0
  for limb in limbs { bound = max(bound, limb.abs()) }
  Tracked { limbs, bound }
}

// Adds zeros above the highest limb.
pub fn Tracked.grow_to(edit self, size: Size) { @limbs.grow_to(size, 0) }

pub fn Tracked.truncate(edit self, size: Size) { @limbs.truncate(size) }

// Returns the limbs below `at`, and the rest.
pub fn Tracked.split_at(self, at: Size) -> (Tracked, Tracked) {
  require at <= @limbs.size

  (Tracked { limbs: @limbs[..at], bound: @bound }, Tracked { limbs: @limbs[at..], bound: @bound })
}

// The caller has checked sum_bound, so nothing wraps.
pub simd fn Tracked.add(edit self, sign: Sign, other: Tracked) {
  require other.limbs.size == @limbs.size

  @bound = sum_bound(@bound, other.bound) else panic("a carry pass was due")
  match sign {
    :plus => for i, limb in other.limbs { @limbs[i] = @limbs[i] +% limb }
    :minus => for i, limb in other.limbs { @limbs[i] = @limbs[i] -% limb }
  }
}

pub simd fn Tracked.scale(edit self, factor: i32) {
  @bound = multiple_bound(@bound, factor) else panic("a carry pass was due")
  for edit limb in @limbs { limb = limb *% Int(factor) }
}

// Adds or subtracts the columns of a * b.
pub fn Tracked.add_product(edit self, sign: Sign, a: Tracked, b: Tracked, edit scratch: Padded) {
  require a.limbs.size == b.limbs.size, a.limbs.size >= 1

  size = a.limbs.size
  growth = product_bound(a.bound, b.bound, size) else panic("a carry pass was due")
  @bound = sum_bound(@bound, growth) else panic("a carry pass was due")
  scratch.set(b.limbs)
  if sign is :minus { scratch.negate() }
  add_product(edit @limbs[..in_blocks(2 * size - 1)], a.limbs, scratch)
}

// Reduces the first `count` columns to a carried number. The others have to be zero.
pub fn Tracked.reduce(edit self, edit reducer: Reducer, count: Size) {
  Layout { width, size } = reducer.layout()
  reducer.reduce(edit @limbs, count)
  @limbs[size..].fill(0)

  // A fold may leave a little more than half a base in the highest limb.
  bound = max(1 << (width - 1), @limbs[size - 1].abs())
  if bound > 1 << width {
    panic("a reduction leaves less than a base in the highest limb")
  }

  @bound = bound
}

// Replaces the limbs of `target` with as many of the low ones, and leaves zero behind.
pub fn Tracked.move_to(edit self, edit target: Tracked) {
  require target.limbs.size <= @limbs.size

  target.limbs.copy_from(@limbs[..target.limbs.size])
  target.bound = @bound
  @limbs.fill(0)
  @bound = 0
}
