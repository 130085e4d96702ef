// Limbs with a bound on how far they've grown. Each operation has a rule that says, from the bounds
// alone, whether it's safe to go ahead without a carry pass.

import big { Nat }
import /limbs/convert { split }
import /limbs/layout { Bound, Layout }
import /limbs/rows {
  Row, Width, carried_bound, fused, lanes, max_bound, put_row, row_at, splat, times, zero_row,
}
import /reduction/finisher { Finisher }
import ./engine { Engine }

pub table Sign | factor: F64 {
  plus         | 1.0
  minus        | -1.0
}

// A short number needs no heap.
type Words = row(Row) | list(List<F64>)

pub type Tracked { words: Words, pub readonly bound: Bound }

// Says whether every limb is a whole number within the bound.
spec fn Tracked.is_sound(self) -> Bool {
  every limb in @limbs() { limb.abs() <= F64(@bound) and limb.floor() == limb }
}

spec fn Tracked.whole(self, i: Size) -> Int { @limbs()[i].to_int() else 0 }

// Returns the bound on a sum or a difference, or none if it might overflow.
pub fn sum_bound(a: Bound, b: Bound) -> Bound? {
  if a <= max_bound - b { a + b } else { none }
}

// Returns the bound on a multiple, or none if it might overflow.
pub fn multiple_bound(bound: Bound, factor: i32) -> Bound? {
  total = i128(bound) * Int(factor).abs()
  if total <= max_bound { Int(total) } else { none }
}

// So one carry pass for each operand always makes room for a sum.
pub proof fn carried_numbers_can_be_added(width: Width) {
  claim sum_bound(carried_bound(width), carried_bound(width)) is not none
}

// Returns the bound on a product's columns, or none if they might not be exact.
pub inline fn product_bound(a: Bound, b: Bound, layout: Layout) -> Bound? {
  weight = layout.weight(a, b)
  if weight <= layout.max_weight { layout.column_bound(weight) } else { none }
}

fn Words.zero(layout: Layout) -> Words {
  if layout.size <= lanes { :row(zero_row) } else { :list(List.filled(layout.word_count, 0.0)) }
}

inline fn Words.limbs(self) -> edit [F64] {
  match edit self {
    :row(row) => row[..]
    :list(list) => list[..]
  }
}

pub inline fn Tracked.limbs(self) -> [F64] { @words.limbs() }

inline fn Tracked.row(self) -> read Row {
  :row(row) = @words else panic("the numbers have different sizes")
  row
}

pub simd fn Tracked.of(is_negative: Bool, number: Nat, layout: Layout) -> Tracked {
  require number.bit_length() < layout.size * layout.width

  sign = if is_negative { -1.0 } else { 1.0 }
  var words = Words.zero(layout)
  edit limbs = words.limbs()[..layout.size]
  split(number, layout.width, limbs.size, (i, limb) => { limbs[i] = sign * F64(limb) })
  Tracked { words, bound: 1 << min(number.bit_length(), layout.width - 1) }
}

pub simd fn Tracked.finish(self, finisher: Finisher) -> Nat {
  limbs = @limbs()
  finisher.finish(i => limbs[i].to_int(-max_bound, max_bound) else panic("a limb has overflowed"))
}

// Reduces columns, as Engine.reduce does.
pub fn Tracked.reduced(edit columns: [F64], bound: Bound, edit engine: Engine) -> Tracked {
  var words = Words.zero(engine.layout)
  engine.reduce(edit words.limbs(), edit columns, bound)
  Tracked { words, bound: engine.layout.carried }
}

// This and the other methods that start with `try` return false, and do nothing, if the bounds
// don't allow it.
pub inline fn Tracked.try_add(edit self, sign: Sign, other: Tracked) -> Bool {
  tested claim if result and (old self).is_sound() and other.is_sound() {
    @is_sound() and every i in 0..@limbs().size {
      @whole(i)
        == (old self).whole(i) + if sign is :plus { other.whole(i) } else { -other.whole(i) }
    }
  }

  @bound = sum_bound(@bound, other.bound) else return false
  match edit @words {
    :row(row) => add_row(edit row, sign.factor, other.row())
    :list(list) => add_limbs(edit list, sign.factor, other.limbs())
  }

  true
}

simd fn add_row(edit row: Row, sign: F64, other: Row) { row = fused(other, splat(sign), row) }

simd fn add_limbs(edit limbs: [F64], sign: F64, other: [F64]) {
  require other.size == limbs.size, limbs.size % lanes == 0

  for index in 0..limbs.size / lanes {
    at = index * lanes
    put_row(edit limbs, at, fused(row_at(other, at), splat(sign), row_at(limbs, at)))
  }
}

pub inline fn Tracked.try_scale(edit self, factor: i32) -> Bool {
  tested claim if result and (old self).is_sound() {
    @is_sound() and every i in 0..@limbs().size { @whole(i) == (old self).whole(i) * factor }
  }

  @bound = multiple_bound(@bound, factor) else return false
  match edit @words {
    :row(row) => scale_row(edit row, F64(factor))
    :list(list) => scale_limbs(edit list, F64(factor))
  }

  true
}

simd fn scale_row(edit row: Row, factor: F64) { row = times(row, splat(factor)) }

simd fn scale_limbs(edit limbs: [F64], factor: F64) {
  require limbs.size % lanes == 0

  for index in 0..limbs.size / lanes {
    put_row(edit limbs, index * lanes, times(row_at(limbs, index * lanes), splat(factor)))
  }
}

pub fn Tracked.carry(edit self, engine: Engine) {
  engine.trimmer.carry(edit @words.limbs())
  @bound = engine.layout.carried
}

// Multiplies a carried number by any factor, and carries it again.
pub fn Tracked.scale_and_carry(edit self, factor: i32, engine: Engine) {
  require @bound <= engine.layout.carried

  engine.trimmer.scale(edit @words.limbs(), factor)
  @bound = engine.layout.carried
}

pub inline fn Tracked.try_multiply(edit self, other: Tracked, edit engine: Engine) -> Bool {
  bound = product_bound(@bound, other.bound, engine.layout) else return false
  engine.multiply(edit @words.limbs(), other.limbs(), bound)
  @bound = engine.layout.carried
  true
}

pub inline fn Tracked.try_square(edit self, edit engine: Engine) -> Bool {
  bound = product_bound(@bound, @bound, engine.layout) else return false
  engine.square(edit @words.limbs(), bound)
  @bound = engine.layout.carried
  true
}
