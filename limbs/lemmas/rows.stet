// Why a product in two parts, and a carry pass, are exact.

part of rows

pub proof fn lane_adds_product(
  lane: Lane,
  after: Lane,
  a: F64,
  b: F64,
  total: Int,
  slack: Int,
  width: Width,
) {
  spec base = 1 << width
  spec product = whole(a) * whole(b)

  require floats_round_right(), lane.is_sum(total, slack, width), is_whole(a), is_whole(b)
  require ((total + product).abs() - (3 << 51) * base).abs() + slack <= (1 << 51) * base
  require product.abs() <= (1 << 52) * base, slack + base <= max_bound

  require after.adds_product(lane, a, b)

  claim after.is_sum(total + product, slack + (1 << (width - 1)), width)
  claim if product == 0 { after.is_sum(total, slack, width) }

  floats.product_is_exact(lane.high, a, b, width)
  floats.small_results(lane.low, a.mul_add(b, lane.high - a.mul_add(b, lane.high)), a)
}

// A carry pass leaves small limbs. The first `count` lose just what they pass up.
pub proof fn carry_is_exact(base: Base, before: [F64], after: [F64], count: Int) {
  spec width = base.width

  require floats_round_right(), base.is_carry(before, after), 0 <= count <= before.size
  require every i in 0..count { is_whole_within(before[i], max_bound) }

  claim every i in 0..count { is_whole_within(after[i], carried_bound(width)) }
  claim every i in 0..count {
    if whole(before[i]) == 0 {
      whole(after[i]) == base.passed(before, i) and base.passed(before, i + 1) == 0
    }
  }

  claim base.passed(before, count).abs() <= max_bound >> width
  claim if count > 0 and base.passed(before, count) == 0 {
    (whole(after[count - 1]) - whole(before[count - 1])).abs() <= max_bound >> width
  }

  claim number_in(wholes(after), count, width)
    == number_in(wholes(before), count, width) - base.passed(before, count) * two_to(count * width)

  if count > 0 {
    (last, limb) = (count - 1, before[count - 1])
    carry_is_exact(base, before, after, last)
    offset_is_exact(base.offset, width)
    cut_is_exact(limb, base.offset, width)
    floats.few_bases(base.passed(before, count), whole(limb), width)
    if last > 0 { cut_is_exact(before[last - 1], base.offset, width) }
    spill_is_exact(
      if last == 0 { 0.0 } else { base.high_of(before[last - 1]) },
      limb - base.high_of(limb),
      width,
    )
    two_to_sum(last * width, width)
    big.multiply_both_sides(
      two_to(last * width),
      whole(after[last]),
      whole(limb) + base.passed(before, last) - base.passed(before, count) * two_to(width),
    )
  }
}

// If the highest of `count` limbs has nothing to carry, a pass keeps their value and the zeros
// above.
pub proof fn nothing_is_dropped(base: Base, before: [F64], after: [F64], count: Int) {
  require floats_round_right(), base.is_carry(before, after), 0 < count <= before.size
  require every i in 0..before.size {
    is_whole_within(before[i], if i < count { max_bound } else { 0 })
  }

  require 2 * whole(before[count - 1]).abs() < 1 << base.width
    or base.carry_of(before[count - 1]) == 0.0
  claim (whole(after[count - 1]) - whole(before[count - 1])).abs() <= max_bound >> base.width
  claim every i in 0..after.size {
    is_whole_within(after[i], if i < count { carried_bound(base.width) } else { 0 })
  }

  claim number_in(wholes(after), count, base.width) == number_in(wholes(before), count, base.width)

  cut_is_exact(before[count - 1], base.offset, base.width)
  spill_is_exact(base.high_of(before[count - 1]), 0.0, base.width)
  carry_is_exact(base, before, after, count)
  floats.few_bases(base.passed(before, count), whole(before[count - 1]), base.width)
  prove base.passed(before, count) == 0
  carry_is_exact(base, before, after, before.size)
  prove every i in count..before.size { base.passed(before, i) == 0 }
}

proof fn last_limb_is_kept(base: Base, before: [F64], after: [F64], last: Size) {
  require after.size == before.size,
    every i in 0..after.size { identical(after[i], base.carried_at(before, last, i)) }
  claim base.is_carry_into_last(before, after, last + 1)

  width = base.width
  if can_carry_into_last(before, last + 1) {
    carry_is_exact(base, before[..last], after[..last], last)
    meaning.same_limbs(wholes(before[..last]), wholes(before), last, width)
    meaning.same_limbs(wholes(after[..last]), wholes(after), last, width)
    offset_is_exact(base.offset, width)
    if last > 0 { cut_is_exact(before[last - 1], base.offset, width) }
    prove every i in last..after.size {
      meaning.holds(
        after[i],
        whole(before[i]) + if i == last { base.passed(before, last) } else { 0 },
      )
    } by {
      floats.small_results(before[i], 0.0, 0.0)
      spill_is_exact(base.taken(before, last, i - 1), before[i] - 0.0, width)
    }

    big.multiply_both_sides(
      two_to(last * width),
      whole(after[last]),
      whole(before[last]) + base.passed(before[..last], last),
    )
  }
}

proof fn last_limb_is_put_back(
  base: Base,
  first: [F64],
  before: [F64],
  after: [F64],
  limbs: [F64],
  last: Size,
  is_large: Bool,
) {
  require base.is_carry(before, after), last < before.size <= first.size, limbs.size == first.size
  require is_large or base.carry_of(first[last]) == 0.0
  require every i in 0..before.size {
    identical(before[i], if is_large and i == last { 0.0 } else { first[i] })
  }

  require every i in 0..after.size {
    identical(limbs[i], if is_large and i == last { after[i] + first[i] } else { after[i] })
  }

  require every i in after.size..limbs.size { identical(limbs[i], first[i]) }
  claim base.is_carry_into_last(first, limbs, last + 1)

  if can_carry_into_last(first, last + 1) {
    nothing_is_dropped(base, before, after, last + 1)
    gain = whole(after[last]) - whole(before[last])
    prove meaning.holds(limbs[last], whole(first[last]) + gain) by {
      floats.small_results(after[last], first[last], 0.0)
    }

    meaning.same_limbs(wholes(before), wholes(first), last, base.width)
    meaning.same_limbs(wholes(after), wholes(limbs), last, base.width)
    big.multiply_both_sides(
      two_to(last * base.width),
      whole(limbs[last]) - whole(first[last]),
      gain,
    )
  }
}
