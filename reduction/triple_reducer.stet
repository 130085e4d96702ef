// Both reductions, for three limbs in Ints. barrett.stet and folding.stet say why they work.

part lemmas/triple_reducer

import big { Nat }
import ../limbs/layout { Layout }
import ../limbs/meaning {
  modulo, number_in, product_is_within, remainder_will_do, same_limbs, two_to, two_to_grows,
  two_to_sum, wholes,
}
import ../limbs/rows { carried_bound }
import ../limbs/triple {
  Triple, are_reducible, columns_value, have_products_within, high_part, is_bounded, joined,
  limbs_join, low_part, max_limb_product, passed_up, triple_base, triple_value, triple_width,
}
import ./barrett { Divisor, is_reciprocal, quotient_is_close, slack_for }
import ./folding { has_spare_bits, is_short_number, short_numbers_for }

// Each digit is kept at the top of its word. The high word of a product with it is then the high
// part of that product, with no shift.
const lift = 64 - triple_width

pub type TripleReducer { pub readonly modulus: ProofOnly<Nat>, digits: Digits }
  claim match @digits {
    :folding(rows) => every k in 0..4 { is_fold(rows[k], k + 2, @modulus.value()) }
    :barrett(divisor) => is_divisor(divisor, @modulus.value())
  }

type Digits =
  | folding([[Int; 2]; 4])  // These are the short numbers for limbs 2 to 5.
  | barrett(Lifted)

data Lifted { reciprocal: [Int; 4], negated_multiple: [Int; 3] }

// R, which is the place above the highest limb.
spec fn radix() -> Int { joined(0, 0, triple_base) }

spec fn are_lifted(words: [Int]) -> Bool {
  every i in 0..words.size {
    words[i] == lowered(words)[i] << lift and 2 * lowered(words)[i].abs() <= triple_base
  }
}

spec fn lowered(words: [Int]) -> [Int] {
  opaque

  claim result.size == words.size and every i in 0..words.size { result[i] == words[i] >> lift }

  words.map(word => word >> lift)
}

spec fn short_number(row: [Int; 2]) -> Int { joined(lowered(row)[0], lowered(row)[1], 0) }

spec fn is_fold(row: [Int; 2], index: Int, modulus: Int) -> Bool {
  are_lifted(row)
    and lowered(row)[1].abs() <= 1 << 38
    and is_short_number(short_number(row), index, modulus, triple_width)
}

spec fn multiple_in(divisor: Lifted) -> Int {
  digits = lowered(divisor.negated_multiple)
  -joined(digits[0], digits[1], digits[2])
}

spec fn reciprocal_in(words: [Int; 4]) -> Int {
  digits = lowered(words)
  joined(digits[0], digits[1], joined(digits[2], digits[3], 0))
}

spec fn is_divisor(divisor: Lifted, modulus: Int) -> Bool {
  multiple = multiple_in(divisor)
  are_lifted(divisor.reciprocal)
    and are_lifted(divisor.negated_multiple)
    and modulo(multiple, modulus) == 0
    and 512 * multiple < radix()
    and is_reciprocal(reciprocal_in(divisor.reciprocal), multiple, radix() * radix())
}

pub fn TripleReducer.by_folding(modulus: Nat, layout: Layout) -> TripleReducer {
  require not modulus.is_zero(), layout.method is :scalar
  proved require has_spare_bits(layout, modulus)
  claim result.modulus == modulus

  numbers = short_numbers_for(modulus, layout, 4)
  proof {
    places()
    two_to_grows(modulus.bit_length(), 85)
    two_to_sum(46, 39)
  }

  rows = [
    lifted<2>(numbers[0]),
    lifted<2>(numbers[1]),
    lifted<2>(numbers[2]),
    lifted<2>(numbers[3]),
  ]
  prove every k in 0..4 { is_fold(rows[k], k + 2, modulus.value()) }

  TripleReducer { modulus: proof_only(modulus), digits: :folding(rows) }
}

pub fn TripleReducer.by_barrett(modulus: Nat, layout: Layout) -> TripleReducer {
  require not modulus.is_zero(), layout.method is :scalar
  claim result.modulus == modulus

  divisor = Divisor.new(modulus, layout, slack_for(layout))
  proof {
    places()
    two_to_sum(0, 9)
  }

  proof reciprocal_is_small(
    number_in(wholes(divisor.reciprocal), 4, triple_width),
    divisor.multiple(layout),
  )
  digits = Lifted {
    reciprocal: lifted<4>(divisor.reciprocal),
    negated_multiple: lifted<3>(divisor.negated_multiple),
  }

  proof {
    limbs_join(lowered(digits.reciprocal))
    limbs_join(lowered(digits.negated_multiple))
  }

  TripleReducer { modulus: proof_only(modulus), digits: :barrett(digits) }
}

// A digit of just half a base wouldn't fit, so it's carried. The highest is smaller than that.
fn lifted<n>(limbs: [F64]) -> [Int; n] {
  spec number = number_in(wholes(limbs), n, triple_width)
  claim are_lifted(result)
  claim if 4 * number.abs() <= two_to(n * triple_width) {
    number_in(lowered(result), n, triple_width) == number
  }

  var digits = [0; n], carried = 0
  for i in 0..n {
    invariant number_in(lowered(digits), i, triple_width) + carried * two_to(i * triple_width)
      == number_in(wholes(limbs), i, triple_width)

    spec before = lowered(digits)
    limb = (limbs[i].to_int() else panic("a digit is whole")) + carried
    digits[i] = low_part(limb) << lift
    carried = high_part(limb)
    proof {
      same_limbs(before, lowered(digits), i, triple_width)
      two_to_sum(i * triple_width, triple_width)
      big.multiply_both_sides(
        two_to(i * triple_width),
        limb,
        lowered(digits)[i] + carried * triple_base,
      )
    }
  }

  proof meaning.carried_number_is_small(lowered(digits), n, triple_width)
  proof meaning.small_multiple_is_zero(carried, two_to(n * triple_width))
  digits
}

// Sets a to a * b, reduced and carried.
pub fn TripleReducer.multiply(self, edit a: Triple, b: Triple) {
  claim if have_products_within(old a, b, Int(max_limb_product)) {
    @has_reduced(a, triple_value(old a) * triple_value(b))
  }

  a = @reduce(triple.spilled(triple.product(a, b)))
}

pub fn TripleReducer.square(self, edit a: Triple) {
  claim if have_products_within(old a, old a, Int(max_limb_product)) {
    @has_reduced(a, triple_value(old a) * triple_value(old a))
  }

  a = @reduce(triple.spilled(triple.square(a)))
}

// Says whether the limbs are carried, and leave the same remainder as a number.
pub spec fn TripleReducer.has_reduced(self, limbs: Triple, number: Int) -> Bool {
  is_bounded(limbs, carried_bound(triple_width))
    and modulo(triple_value(limbs), @modulus.value()) == modulo(number, @modulus.value())
}

pub inline fn TripleReducer.reduce(self, columns: [Int; 6]) -> Triple {
  claim if are_reducible(columns) { @has_reduced(result, columns_value(columns)) }

  rest = match @digits {
    :folding(rows) => folded(columns, rows)
    :barrett(divisor) =>
      less_multiple(columns, quotient_of(columns, divisor.reciprocal), divisor.negated_multiple)
  }

  // These come after the calls that they're about, since they need those to have returned.
  proof if are_reducible(columns) {
    if @digits is :folding(rows) { fold_keeps_remainder(columns, rows, @modulus.value()) }
    if @digits is :barrett(divisor) { division_keeps_remainder(columns, divisor, @modulus.value()) }
  }

  passed_up(rest[0], rest[1], rest[2])
}

inline fn folded(columns: [Int; 6], rows: [[Int; 2]; 4]) -> [Int; 3] {
  [c0, c1, c2, c3, c4, c5] = columns
  low = i128(c2) * rows[0][0]
    + i128(c3) * rows[1][0]
    + i128(c4) * rows[2][0]
    + i128(c5) * rows[3][0]
  high =
    i128(c2) * rows[0][1] + i128(c3) * rows[1][1] + i128(c4) * rows[2][1] + i128(c5) * rows[3][1]
  [c0 + stays(low), c1 + stays(high) + spills(low), spills(high)]
}

// Returns the low three limbs of an estimate of the quotient.
inline fn quotient_of(columns: [Int; 6], reciprocal: [Int; 4]) -> [Int; 3] {
  [_, _, c2, c3, c4, c5] = columns
  [r0, r1, r2, r3] = reciprocal
  guard = i128(c2) * r3 + i128(c3) * r2 + i128(c4) * r1 + i128(c5) * r0
  units = i128(c3) * r3 + i128(c4) * r2 + i128(c5) * r1
  bases = i128(c4) * r3 + i128(c5) * r2
  [stays(units) + spills(guard), stays(bases) + spills(units), stays(i128(c5) * r3) + spills(bases)]
}

// Returns the low three limbs of what the quotient leaves.
inline fn less_multiple(
  columns: [Int; 6],
  quotient: [Int; 3],
  negated_multiple: [Int; 3],
) -> [Int; 3] {
  [q0, q1, q2] = quotient
  [m0, m1, m2] = negated_multiple
  low = i128(q0) * m0
  middle = i128(q0) * m1 + i128(q1) * m0
  high = i128(q0) * m2 + i128(q1) * m1 + i128(q2) * m0
  [
    columns[0] + stays(low),
    columns[1] + stays(middle) + spills(low),
    columns[2] + stays(high) + spills(middle),
  ]
}

// These are the parts of a sum of products with lifted digits, which are just its two words.
inline fn stays(sum: i128) -> Int {
  claim 0 <= result < triple_base
  claim if sum % (1 << lift) == 0 { Int(sum) == (result + triple_base * spills(sum)) << lift }

  Int(u64.wrap(sum) >> lift)
}

inline fn spills(sum: i128) -> Int { Int.wrap(sum >> 64) }
