// Does arithmetic on tracked limbs, and runs a carry pass first only if the bounds call for one.
// The functions that do so are `simd`, which also keeps them out of a caller's loop.

import ../limbs/rows { max_bound }
import ./engine { Engine }
import ./tracked { Sign, Tracked, product_bound }
import ./tracked_sum { TrackedSum }

pub type Carrier {
  pub readonly engine: Engine,
  pub readonly passes: Int,  // This leaves out the reduction that finishes a product.
}
  claim @engine.is_consistent()

pub fn Carrier.new(take engine: Engine) -> Carrier {
  proved require engine.is_consistent()

  Carrier { engine, passes: 0 }
}

// Each of these says that an answer is sound and has the right remainder, where that's proved and
// the operands are sound.
spec fn Carrier.stands_for_multiple(self, answer: Tracked, a: Tracked, factor: Int) -> Bool {
  not (@engine.has_proved_sums() and a.is_sound(@engine.layout))
    or answer.stands_for(a.remainder(@engine) * factor, @engine)
}

spec fn Carrier.stands_for_sum(self, answer: Tracked, a: Tracked, sign: Sign, b: Tracked) -> Bool {
  not (@engine.has_proved_sums() and a.is_sound(@engine.layout) and b.is_sound(@engine.layout))
    or answer.stands_for(a.remainder(@engine) + sign.unit * b.remainder(@engine), @engine)
}

spec fn Carrier.stands_for_product(self, answer: Tracked, a: Tracked, b: Tracked) -> Bool {
  not (@engine.has_proved_products() and a.is_sound(@engine.layout) and b.is_sound(@engine.layout))
    or answer.stands_for(a.remainder(@engine) * b.remainder(@engine), @engine)
}

spec fn Carrier.stands_for_total(
  self,
  answer: TrackedSum,
  sum: TrackedSum,
  sign: Sign,
  a: Tracked,
  b: Tracked,
) -> Bool {
  layout = @engine.layout
  product = a.remainder(@engine) * b.remainder(@engine)
  not (@engine.has_proved_products()
      and sum.is_sound(layout)
      and a.is_sound(layout)
      and b.is_sound(layout))
    or answer.stands_for(sum.remainder(@engine) + sign.unit * product, @engine)
}

pub fn Carrier.carry(edit self, edit number: Tracked) {
  claim number.bound == @engine.layout.carried and @stands_for_multiple(number, old number, 1)

  number.carry(@engine)
  @passes += 1
}

pub inline fn Carrier.add(edit self, edit a: Tracked, sign: Sign, b: Tracked) {
  claim @stands_for_sum(a, old a, sign, b)

  if not a.try_add(sign, b) { @add_grown(edit a, sign, b) }
}

// An operand that had used up most of its spare bits would force another pass at once.
simd fn Carrier.add_grown(edit self, edit a: Tracked, sign: Sign, b: Tracked) {
  claim @stands_for_sum(a, old a, sign, b)

  if a.bound > max_bound / 4 { @carry(edit a) }
  if b.bound <= max_bound / 4 { return must_fit(a.try_add(sign, b)) }

  var other = copy b
  @carry(edit other)
  must_fit(a.try_add(sign, other))
}

pub inline fn Carrier.scale(edit self, edit number: Tracked, factor: i32) {
  claim @stands_for_multiple(number, old number, factor)

  if not number.try_scale(factor) { @scale_grown(edit number, factor) }
}

// A large factor takes more than all the spare bits, so its product is carried as it's made.
simd fn Carrier.scale_grown(edit self, edit number: Tracked, factor: i32) {
  claim @stands_for_multiple(number, old number, factor)

  if number.bound > @engine.layout.carried { @carry(edit number) }
  if number.try_scale(factor) { return }
  number.scale_and_carry(factor, @engine)
  @passes += 1
}

pub inline fn Carrier.multiply(edit self, edit a: Tracked, b: Tracked) {
  claim @stands_for_product(a, old a, b)

  if not a.try_multiply(b, edit @engine) { @multiply_grown(edit a, b) }
}

// b is only copied if it has to be carried.
simd fn Carrier.multiply_grown(edit self, edit a: Tracked, b: Tracked) {
  claim @stands_for_product(a, old a, b)

  if a.bound >= b.bound {
    @carry(edit a)
    if a.try_multiply(b, edit @engine) { return }
  }

  var other = copy b
  @carry_factors(edit a, edit other)
  must_fit(a.try_multiply(other, edit @engine))
}

pub inline fn Carrier.square(edit self, edit a: Tracked) {
  claim @stands_for_product(a, old a, old a)

  if not a.try_square(edit @engine) { @square_grown(edit a) }
}

simd fn Carrier.square_grown(edit self, edit a: Tracked) {
  claim @stands_for_product(a, old a, old a)

  @carry(edit a)
  must_fit(a.try_square(edit @engine))
}

// Adds or subtracts a * b.
pub inline fn Carrier.add_product(
  edit self,
  edit sum: TrackedSum,
  sign: Sign,
  a: Tracked,
  b: Tracked,
) {
  claim @stands_for_total(sum, old sum, sign, a, b)

  if not sum.try_add(sign, a, b, edit @engine) { @add_grown_product(edit sum, sign, a, b) }
}

simd fn Carrier.add_grown_product(
  edit self,
  edit sum: TrackedSum,
  sign: Sign,
  a: Tracked,
  b: Tracked,
) {
  claim @stands_for_total(sum, old sum, sign, a, b)

  if @can_multiply(a, b) { return @add_to_full_sum(edit sum, sign, a, b) }

  var left = copy a, right = copy b
  @carry_factors(edit left, edit right)
  if not sum.try_add(sign, left, right, edit @engine) {
    @add_to_full_sum(edit sum, sign, left, right)
  }
}

fn Carrier.add_to_full_sum(edit self, edit sum: TrackedSum, sign: Sign, a: Tracked, b: Tracked) {
  proved require @can_multiply(a, b)
  claim @stands_for_total(sum, old sum, sign, a, b)

  sum.carry(@engine)
  @passes += 1
  must_fit(sum.try_add(sign, a, b, edit @engine))
}

// Once its operands have been carried, no operation is refused.
inline fn must_fit(fits: Bool) {
  proved require fits

  if not fits { panic("any operation is safe on carried numbers") }
}

pub fn Carrier.drain(edit self, edit sum: TrackedSum) -> Tracked { sum.drain(edit @engine) }

inline fn Carrier.can_multiply(self, a: Tracked, b: Tracked) -> Bool {
  product_bound(a.bound, b.bound, @engine.layout) is not none
}

// Carries the factor that has grown more, and then the other if that wasn't enough. Two carried
// numbers can always be multiplied.
fn Carrier.carry_factors(edit self, edit a: Tracked, edit b: Tracked) {
  claim @can_multiply(a, b)
    and @stands_for_multiple(a, old a, 1)
    and @stands_for_multiple(b, old b, 1)

  if a.bound >= b.bound {
    @carry(edit a)
    if not @can_multiply(a, b) { @carry(edit b) }
  } else {
    @carry(edit b)
    if not @can_multiply(a, b) { @carry(edit a) }
  }
}
