// Does arithmetic on tracked limbs, and runs a carry pass first only if the bounds call for one.

import ./karatsuba
import ./layout { Layout }
import ./plan { Reducer }
import ./products { Padded }
import ./tracked { Bound, Sign, Tracked, multiple_bound, product_bound, sum_bound }

pub type Carrier {
  pub readonly layout: Layout,
  pub readonly passes: Int,  // This leaves out the reduction that finishes a product.
  reducer: Reducer,
  factor: Padded,  // Scratch space.
}

pub fn Carrier.new(take reducer: Reducer) -> Carrier {
  layout = reducer.layout()
  Carrier { layout, passes: 0, reducer, factor: Padded.with_room(layout.size) }
}

// What's carried out of the highest limb is reduced, so the number keeps its size.
pub fn Carrier.carry(edit self, edit number: Tracked) {
  number.grow_to(@layout.work_size())
  number.reduce(edit @reducer, @layout.size)
  number.truncate(@layout.size)
  @passes += 1
}

pub fn Carrier.add(edit self, edit a: Tracked, sign: Sign, b: Tracked) {
  if can_add(a.bound, b.bound) { return a.add(sign, b) }

  var other = copy b
  @carry_until(edit a, edit other, can_add)
  a.add(sign, other)
}

pub fn Carrier.scale(edit self, edit number: Tracked, factor: i32) {
  if multiple_bound(number.bound, factor) is none { @carry(edit number) }
  number.scale(factor)
}

// Adds or subtracts a * b.
pub fn Carrier.add_product(edit self, edit columns: Tracked, sign: Sign, a: Tracked, b: Tracked) {
  size = @layout.size
  if can_multiply(a.bound, b.bound, size) { return @add_safe_product(edit columns, sign, a, b) }

  var left = copy a, right = copy b
  @carry_until(edit left, edit right, (x, y) => can_multiply(x, y, size))
  @add_safe_product(edit columns, sign, left, right)
}

fn Carrier.add_safe_product(edit self, edit columns: Tracked, sign: Sign, a: Tracked, b: Tracked) {
  growth = product_bound(a.bound, b.bound, @layout.size) else panic("the factors were carried")
  if not can_add(columns.bound, growth) {
    @reduce(edit columns)
    @passes += 1
  }

  if @layout.size < karatsuba.min_size { return columns.add_product(sign, a, b, edit @factor) }

  var product = Tracked.of(karatsuba.product(a, b, edit @factor))
  product.grow_to(columns.limbs.size)
  columns.add(sign, product)
}

// Reduces the columns of products to a carried number.
pub fn Carrier.reduce(edit self, edit columns: Tracked) {
  columns.reduce(edit @reducer, @layout.product_size())
}

// Carries the number that has grown more, and then the other if that wasn't enough. Any operation
// is safe on two carried numbers.
fn Carrier.carry_until(
  edit self,
  edit a: Tracked,
  edit b: Tracked,
  is_safe: fn(Bound, Bound) -> Bool,
) {
  if a.bound >= b.bound {
    @carry(edit a)
    if not is_safe(a.bound, b.bound) { @carry(edit b) }
  } else {
    @carry(edit b)
    if not is_safe(a.bound, b.bound) { @carry(edit a) }
  }
}

fn can_add(a: Bound, b: Bound) -> Bool { sum_bound(a, b) is not none }

fn can_multiply(a: Bound, b: Bound, size: Size) -> Bool { product_bound(a, b, size) is not none }
