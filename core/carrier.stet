// Does arithmetic on tracked limbs, and runs a carry pass first only if the bounds call for one.

import /limbs/rows { max_bound }
import ./engine { Engine }
import ./tracked { Sign, Tracked, multiple_bound, product_weight, sum_bound }
import ./tracked_sum { TrackedSum }

pub type Carrier {
  pub readonly engine: Engine,
  pub readonly passes: Int,  // This leaves out the reduction that finishes a product.
}

pub fn Carrier.new(take engine: Engine) -> Carrier { Carrier { engine, passes: 0 } }

pub fn Carrier.carry(edit self, edit number: Tracked) {
  number.carry(@engine)
  @passes += 1
}

pub inline fn Carrier.add(edit self, edit a: Tracked, sign: Sign, b: Tracked) {
  if sum_bound(a.bound, b.bound) is none { return @add_grown(edit a, sign, b) }
  a.add(sign, b)
}

// An operand that had used up most of its spare bits would force another pass at once.
fn Carrier.add_grown(edit self, edit a: Tracked, sign: Sign, b: Tracked) {
  if a.bound > max_bound / 4 { @carry(edit a) }
  if b.bound <= max_bound / 4 { return a.add(sign, b) }

  var other = copy b
  @carry(edit other)
  a.add(sign, other)
}

pub inline fn Carrier.scale(edit self, edit number: Tracked, factor: i32) {
  if multiple_bound(number.bound, factor) is none { return @scale_grown(edit number, factor) }
  number.scale(factor)
}

// A large factor takes more than all the spare bits, so its product is carried as it's made.
fn Carrier.scale_grown(edit self, edit number: Tracked, factor: i32) {
  if number.bound > @engine.layout.carried { @carry(edit number) }
  if multiple_bound(number.bound, factor) is not none { return number.scale(factor) }
  number.scale_and_carry(factor, @engine)
  @passes += 1
}

pub fn Carrier.multiply(edit self, edit a: Tracked, b: Tracked) {
  if a.bound >= b.bound and not @can_multiply(a, b) { @carry(edit a) }
  if @can_multiply(a, b) { return a.multiply(b, edit @engine) }

  var other = copy b
  @carry_factors(edit a, edit other)
  a.multiply(other, edit @engine)
}

pub fn Carrier.square(edit self, edit a: Tracked) {
  if not @can_multiply(a, a) { @carry(edit a) }
  a.square(edit @engine)
}

// Adds or subtracts a * b.
pub fn Carrier.add_product(edit self, edit sum: TrackedSum, sign: Sign, a: Tracked, b: Tracked) {
  weight = product_weight(a.bound, b.bound, @engine.layout)
    else return @add_grown_product(edit sum, sign, a, b)

  if not sum.has_room(weight, @engine) {
    sum.carry(@engine)
    @passes += 1
  }

  sum.add(sign, a, b, edit @engine)
}

fn Carrier.add_grown_product(edit self, edit sum: TrackedSum, sign: Sign, a: Tracked, b: Tracked) {
  var left = copy a, right = copy b
  @carry_factors(edit left, edit right)
  @add_product(edit sum, sign, left, right)
}

pub fn Carrier.drain(edit self, edit sum: TrackedSum) -> Tracked { sum.drain(edit @engine) }

inline fn Carrier.can_multiply(self, a: Tracked, b: Tracked) -> Bool {
  product_weight(a.bound, b.bound, @engine.layout) is not none
}

// Carries the factor that has grown more, and then the other if that wasn't enough. Two carried
// numbers can always be multiplied.
fn Carrier.carry_factors(edit self, edit a: Tracked, edit b: Tracked) {
  if a.bound >= b.bound {
    @carry(edit a)
    if not @can_multiply(a, b) { @carry(edit b) }
  } else {
    @carry(edit b)
    if not @can_multiply(a, b) { @carry(edit a) }
  }
}
