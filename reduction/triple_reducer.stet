// Both reductions, for three limbs in Ints. barrett.stet and folding.stet say why they work.

import big { Nat }
import ../limbs/layout { Layout }
import ../limbs/triple { Triple, high_part, low_part, passed_up, triple_width }
import ./barrett { Divisor, slack_for }
import ./folding { short_numbers_for }

// Each digit is kept at the top of its word. The high word of a product with it is then the high
// part of that product, with no shift.
const lift = 64 - triple_width

pub type TripleReducer =
  | folding([[Int; 2]; 4])  // These are the short numbers for limbs 2 to 5.
  | barrett(Lifted)

data Lifted { reciprocal: [Int; 4], negated_multiple: [Int; 3] }

pub fn TripleReducer.by_folding(modulus: Nat, layout: Layout) -> TripleReducer {
  require not modulus.is_zero(), layout.method is :scalar

  numbers = short_numbers_for(modulus, layout, 4)
  :folding([
    lifted<2>(numbers[0]),
    lifted<2>(numbers[1]),
    lifted<2>(numbers[2]),
    lifted<2>(numbers[3]),
  ])
}

pub fn TripleReducer.by_barrett(modulus: Nat, layout: Layout) -> TripleReducer {
  require not modulus.is_zero(), layout.method is :scalar

  divisor = Divisor.new(modulus, layout, slack_for(layout))
  :barrett(Lifted {
    reciprocal: lifted<4>(divisor.reciprocal),
    negated_multiple: lifted<3>(divisor.negated_multiple),
  })
}

// A digit of just half a base wouldn't fit, so it's carried. The highest is smaller than that.
fn lifted<n>(limbs: [F64]) -> [Int; n] {
  var digits = [0; n], carried = 0
  for i in 0..n {
    limb = (limbs[i].to_int() else panic("a digit is whole")) + carried
    digits[i] = low_part(limb) << lift
    carried = high_part(limb)
  }

  digits
}

// Sets a to a * b, reduced and carried.
pub fn TripleReducer.multiply(self, edit a: Triple, b: Triple) {
  a = @reduce(triple.spilled(triple.product(a, b)))
}

pub fn TripleReducer.square(self, edit a: Triple) { a = @reduce(triple.spilled(triple.square(a))) }

// Returns carried limbs that leave the same remainder as the columns, whose high four have to add
// up to about max_total at most.
pub inline fn TripleReducer.reduce(self, columns: [Int; 6]) -> Triple {
  [c0, c1, c2, c3, c4, c5] = columns
  rest = match self {
    :folding(rows) => {
      low = i128(c2) * rows[0][0]
        + i128(c3) * rows[1][0]
        + i128(c4) * rows[2][0]
        + i128(c5) * rows[3][0]
      high = i128(c2) * rows[0][1]
        + i128(c3) * rows[1][1]
        + i128(c4) * rows[2][1]
        + i128(c5) * rows[3][1]
      (c0 + stays(low), c1 + stays(high) + spills(low), spills(high))
    }
    :barrett(divisor) => {
      [r0, r1, r2, r3] = divisor.reciprocal
      guard = i128(c2) * r3 + i128(c3) * r2 + i128(c4) * r1 + i128(c5) * r0
      units = i128(c3) * r3 + i128(c4) * r2 + i128(c5) * r1
      bases = i128(c4) * r3 + i128(c5) * r2
      q0 = stays(units) + spills(guard)
      q1 = stays(bases) + spills(units)
      q2 = stays(i128(c5) * r3) + spills(bases)

      [m0, m1, m2] = divisor.negated_multiple
      low = i128(q0) * m0
      middle = i128(q0) * m1 + i128(q1) * m0
      high = i128(q0) * m2 + i128(q1) * m1 + i128(q2) * m0
      (c0 + stays(low), c1 + stays(middle) + spills(low), c2 + stays(high) + spills(middle))
    }
  }

  passed_up(rest.0, rest.1, rest.2)
}

// These are the parts of a sum of products with lifted digits, which are just its two words.
inline fn stays(sum: i128) -> Int { Int(u64.wrap(sum) >> lift) }
inline fn spills(sum: i128) -> Int { Int.wrap(sum >> 64) }
