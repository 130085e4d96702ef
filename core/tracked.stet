// Limbs with a bound on how far they've grown. Each operation has a rule that says, from the bounds
// alone, whether it's safe to go ahead without a carry pass.

part lemmas/tracked

import big { Nat }
import ../limbs/convert { limb_in, limb_is_small, limb_of, limbs_add_up, split, split_into }
import ../limbs/floats { floats_round_right }
import ../limbs/layout { Bound, Layout, in_bases, weight_of }
import ../limbs/meaning {
  modulo, number_in, numbers_add, product_is_within, remainder_will_do, remainders_add,
  remainders_multiply, wholes,
}
import ../limbs/rows { Row, Width, are_whole_within, carried_bound, lanes, max_bound, zero_row }
import ../limbs/sums { add_limbs, add_row, scale_limbs, scale_row, sub_row }
import ../limbs/triple {
  Triple, Wide, high_part, limbs_join, passed_up, products_are_within, triple_base, triple_width,
  wide_value,
}
import ../products/multiplier { can_multiply, leave_room }
import ../products/schoolbook { FactorBounds }
import ../reduction/finisher { Finisher, Source }
import ./column_sum { ColumnSum }
import ./engine { Engine }

pub table Sign | unit: i32 {
  plus         | 1
  minus        | -1
}

// A number of up to one row needs no heap.
type Words = triple(Triple) | row(Row) | list(List<F64>)

pub type Tracked { words: Words, pub readonly bound: Bound }

pub spec fn Tracked.float_words(self) -> [F64] {
  match @words {
    :triple(_) => []
    :row(row) => row
    :list(list) => list
  }
}

pub spec fn Tracked.limbs(self) -> [Int] {
  if @words is :triple(limbs) { limbs } else { wholes(@float_words()) }
}

// The number that the limbs stand for, which may be negative or larger than the modulus.
pub spec fn Tracked.value(self, layout: Layout) -> Int {
  number_in(@limbs(), layout.size, layout.width)
}

// Says whether every limb is a whole number within the bound. Only claims and tests ask.
pub fn Tracked.is_whole_within_bound(self) -> Bool {
  if @words is :triple(limbs) { return limbs.all(limb => limb.abs() <= @bound) }
  are_whole_within(@floats(), @bound)
}

// Says whether the words and their bound are the kind that a layout uses, with whole limbs within
// that bound and zeros above them.
pub spec fn Tracked.is_sound(self, layout: Layout) -> Bool {
  (@words is :triple(_)) == (layout.method is :scalar)
    and (@words is :list(_)) == (layout.size > lanes)
    and @word_count() == layout.word_count
    and layout.covers_digits(@bound)
    and @is_whole_within_bound()
    and every i in layout.size..layout.word_count { @limbs()[i] == 0 }
}

pub spec fn Tracked.remainder(self, engine: Engine) -> Int { engine.reduced(@value(engine.layout)) }

pub spec fn Tracked.stands_for(self, number: Int, engine: Engine) -> Bool {
  @is_sound(engine.layout) and @remainder(engine) == engine.reduced(number)
}

// Returns the bound on a sum or a difference, or none if it might overflow.
pub fn sum_bound(a: Bound, b: Bound) -> Bound? {
  if a <= max_bound - b { a + b } else { none }
}

// Returns the bound on a multiple, or none if it might overflow.
pub fn multiple_bound(bound: Bound, factor: i32) -> Bound? {
  total = i128(bound) * Int(factor).abs()
  if total <= max_bound { Int(total) } else { none }
}

// So one carry pass for each operand always makes room for a sum.
pub proof fn carried_numbers_can_be_added(width: Width) {
  claim sum_bound(carried_bound(width), carried_bound(width)) is not none
}

// Returns the bound on a product's columns, or none if they might not be exact.
pub inline fn product_bound(a: Bound, b: Bound, layout: Layout) -> Bound? {
  spec base = 1 << layout.width

  // Two carried numbers can be multiplied, and any product can be added to a carried sum.
  claim if max(a, b) <= layout.carried { result is not none }
  claim if result is some(bound) { sum_bound(layout.carried, bound) is not none }

  // The product of the highest limbs leaves room for what the column below passes up.
  claim if result is not none { a * b <= (layout.max_highest - layout.carried) * base }

  // In the schoolbook method, a column's products add up to no more than 2^51 bases. The bound
  // covers their high parts, and half a base that each leaves behind.
  claim if result is some(bound) and layout.method is not :fourier(_) {
    layout.size * (a * b) <= base << 51
      and layout.size * (a * b) <= (bound - layout.size * layout.carried) * base
  }

  weight = weight_of(a, b)
  spec bases = in_bases(weight, layout.width)
  proof mul_monotonic(a * b, bases * base, layout.size)
  prove if layout.method is not :fourier(_) and weight <= layout.max_weight {
    layout.column_bound(weight) - layout.size * layout.carried == layout.size * bases
  }

  if weight <= layout.max_weight { layout.column_bound(weight) } else { none }
}

// Returns room for limbs in floats.
fn Words.zero(layout: Layout) -> Words {
  if layout.size <= lanes { :row(zero_row) } else { :list(List.filled(layout.word_count, 0.0)) }
}

inline fn Words.floats(self) -> edit [F64] {
  match edit self {
    :triple(_) => panic("the limbs are in Ints")
    :row(row) => row[..]
    :list(list) => list[..]
  }
}

pub inline fn Tracked.word_count(self) -> Size {
  match @words {
    :triple(_) => 3
    :row(_) => lanes
    :list(list) => list.size
  }
}

pub inline fn Tracked.floats(self) -> [F64] { @words.floats() }

pub inline fn Tracked.triple(self) -> read Triple {
  :triple(limbs) = @words else panic("the limbs are in floats")
  limbs
}

inline fn Tracked.row(self) -> read Row {
  :row(row) = @words else panic("the limbs aren't one row")
  row
}

pub simd fn Tracked.of(is_negative: Bool, number: Nat, layout: Layout) -> Tracked {
  require number.bit_length() < layout.size * layout.width
  claim result.value(layout) == if is_negative { -number.value() } else { number.value() }
  claim result.is_sound(layout)

  sign = if is_negative { -1 } else { 1 }
  bound = layout.bound_for(number.bit_length())
  if layout.method is :scalar {
    var limbs: Triple = [0; 3]
    split(number, triple_width, 3, (i, limb) => {
      invariant every k in 0..i { limbs[k] == sign * limb_of(number, k, triple_width) }

      limbs[i] = sign * limb
    })

    prove every i in 0..3 { limbs[i].abs() <= bound } by { limb_is_small(number, i, triple_width) }
    proof limbs_add_up(limbs, sign, number, triple_width, 3)
    return Tracked { words: :triple(limbs), bound }
  }

  var words = Words.zero(layout)
  split_into(edit words.floats(), sign, number, layout.width, layout.size)
  Tracked { words, bound }
}

// Reduces the columns of a sum or a multiple.
pub fn Tracked.of_wide(wide: Wide, engine: Engine) -> Tracked {
  claim result.bound == engine.layout.carried
  claim if triple.is_within(wide, triple_base * max_bound / 3) {
    result.stands_for(wide_value(wide), engine)
  } by {
    limbs_join(result.limbs())
  }

  Tracked {
    words: :triple(engine.scalar().reduce(triple.carried(wide))),
    bound: engine.layout.carried,
  }
}

// Drains a sum whose columns are within `bound`.
pub fn Tracked.of_columns(edit sum: ColumnSum, bound: Bound, edit engine: Engine) -> Tracked {
  spec layout = old engine.layout
  proved require engine.is_consistent() and bound >= layout.carried
  claim if engine.has_proved_products() and (old sum).is_sound(bound, layout) {
    result.stands_for(layout.columns_value(old sum.columns), engine) and sum.is_zero(layout)
  } by {
    floats_are_number(result, layout)
  }

  var words = Words.zero(engine.layout)
  sum.drain(edit words.floats(), bound, edit engine.vector())
  Tracked { words, bound: engine.layout.carried }
}

pub simd fn Tracked.finish(self, finisher: Finisher) -> Nat {
  proved require finisher.size() <= @word_count()
  claim result.value()
    == modulo(number_in(@limbs(), finisher.size(), finisher.width), finisher.modulus.value())

  spec source = Source { limbs: @limbs() }
  if @words is :triple(limbs) { return finisher.finish(i => limbs[i], proof_only(source)) }
  limbs = @floats()
  finisher.finish(i => limb_in(limbs[i]), proof_only(source))
}

// Says whether each word is exactly a's plus a factor times b's, and is within the bound, as long
// as theirs are within their own.
spec fn Tracked.is_wordwise_sum(self, a: Tracked, factor: Int, b: Tracked) -> Bool {
  if not (a.is_whole_within_bound()
      and b.is_whole_within_bound()
      and (a.words is :triple(_) or floats_round_right())) {
    return true
  }

  (@words is :triple(_)) == (a.words is :triple(_))
    and (@words is :list(_)) == (a.words is :list(_))
    and @word_count() == a.word_count()
    and @word_count() == b.word_count()
    and @is_whole_within_bound()
    and every i in 0..@word_count() { @limbs()[i] == a.limbs()[i] + factor * b.limbs()[i] }
}

// This and the other methods that start with `try` return false, and do nothing, if the bounds
// don't allow it.
pub inline fn Tracked.try_add(edit self, sign: Sign, other: Tracked) -> Bool {
  claim result == (sum_bound(old @bound, other.bound) is not none)
  claim if result {
    @is_wordwise_sum(old self, sign.unit, other)
  } else {
    identical(self, old self)
  }

  claim every engine: Engine {
    if result
        and engine.has_proved_sums()
        and (old self).is_sound(engine.layout)
        and other.is_sound(engine.layout) {
      @stands_for((old self).remainder(engine) + sign.unit * other.remainder(engine), engine)
    }
  } by {
    words_add_up(self, old self, sign.unit, other, engine)
  }

  @bound = sum_bound(@bound, other.bound) else return false
  match edit @words {
    :triple(limbs) => for i in 0..3 { limbs[i] += sign.unit * other.triple()[i] }
    :row(row) => if sign is :plus {
      add_row(edit row, other.row())
    } else {
      sub_row(edit row, other.row())
    }
    :list(list) => add_limbs(edit list, sign.unit, other.floats())
  }

  true
}

pub inline fn Tracked.try_scale(edit self, factor: i32) -> Bool {
  claim result == (multiple_bound(old @bound, factor) is not none)
  claim if result {
    @is_wordwise_sum(old self, Int(factor) - 1, old self)
  } else {
    identical(self, old self)
  }

  claim every engine: Engine {
    if result and engine.has_proved_sums() and (old self).is_sound(engine.layout) {
      @stands_for((old self).remainder(engine) * factor, engine)
    }
  } by {
    words_add_up(self, old self, Int(factor) - 1, old self, engine)
  }

  prove every limb in @limbs() {
    if limb.abs() <= @bound { (limb * factor).abs() <= @bound * Int(factor).abs() }
  } by {
    product_is_within(limb, factor, @bound, Int(factor).abs())
  }

  @bound = multiple_bound(@bound, factor) else return false
  match edit @words {
    :triple(limbs) => for i in 0..3 { limbs[i] *= factor }
    :row(row) => scale_row(edit row, factor)
    :list(list) => scale_limbs(edit list, factor)
  }

  true
}

pub fn Tracked.carry(edit self, engine: Engine) {
  claim @bound == engine.layout.carried
  claim if engine.has_proved_sums() and (old self).is_sound(engine.layout) {
    @stands_for((old self).remainder(engine), engine)
  } by {
    limbs_join(@limbs())
    limbs_join((old self).limbs())
    floats_are_number(self, engine.layout)
    floats_are_number(old self, engine.layout)
  }

  if edit @words is :triple(limbs) {
    if high_part(limbs[2]) != 0 { return @scale_and_carry(1, engine) }
    limbs = passed_up(limbs[0], limbs[1], limbs[2])
  } else {
    engine.vector().trimmer.carry(edit @words.floats())
  }

  @bound = engine.layout.carried
}

// Multiplies by any factor, and carries. Unless that's 1, the number has to be carried already.
pub fn Tracked.scale_and_carry(edit self, factor: i32, engine: Engine) {
  require factor == 1 or @bound <= engine.layout.carried
  claim @bound == engine.layout.carried
  claim if engine.has_proved_sums() and (old self).is_sound(engine.layout) {
    @stands_for((old self).remainder(engine) * factor, engine)
  } by {
    limbs_join((old self).limbs())
    floats_are_number(self, engine.layout)
    floats_are_number(old self, engine.layout)
    remainder_will_do(0, factor, (old self).value(engine.layout), engine.modulus.value())
  }

  if @words is :triple(limbs) {
    self = Tracked.of_wide(triple.multiple(limbs, factor), engine)
  } else {
    engine.vector().trimmer.scale(edit @words.floats(), factor)
    @bound = engine.layout.carried
  }
}

// The prover can work out that the engine stays consistent, but a program that trusts the package
// only goes by the claim. So keep that here, and on the other products.
pub inline fn Tracked.try_multiply(edit self, other: Tracked, edit engine: Engine) -> Bool {
  spec layout = old engine.layout
  claim result == (product_bound(old @bound, other.bound, layout) is not none)
  claim result or identical(self, old self)
  claim if (old engine).is_consistent() { engine.is_consistent() }
  claim if result
      and engine.has_proved_products()
      and (old self).is_sound(layout)
      and other.is_sound(layout) {
    @stands_for((old self).remainder(engine) * other.remainder(engine), engine)
  } by {
    factors_fit(old self, other, engine)
    limbs_join(@limbs())
    floats_are_number(self, engine.layout)
  }

  bound = product_bound(@bound, other.bound, engine.layout) else return false
  match edit @words {
    :triple(limbs) => engine.scalar().multiply(edit limbs, other.triple())
    :row(row) => engine.vector().multiply_short<7>(edit row, other.row(), bound)
    :list(list) => engine.vector().multiply(edit list, other.floats(), bound)
  }

  @bound = engine.layout.carried
  true
}

pub inline fn Tracked.try_square(edit self, edit engine: Engine) -> Bool {
  claim result == (product_bound(old @bound, old @bound, engine.layout) is not none)
  claim result or identical(self, old self)
  claim if (old engine).is_consistent() { engine.is_consistent() }
  claim if result and engine.has_proved_products() and (old self).is_sound(engine.layout) {
    @stands_for((old self).remainder(engine) * (old self).remainder(engine), engine)
  } by {
    factors_fit(old self, old self, engine)
    limbs_join(@limbs())
    floats_are_number(self, engine.layout)
  }

  bound = product_bound(@bound, @bound, engine.layout) else return false
  match edit @words {
    :triple(limbs) => engine.scalar().square(edit limbs)
    :row(row) => engine.vector().square_short<7>(edit row, bound)
    :list(list) => engine.vector().square(edit list, bound)
  }

  @bound = engine.layout.carried
  true
}
