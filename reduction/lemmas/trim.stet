// Why trimming keeps a number's remainder.

part of trim

proof fn two_limbs_lead(high: Int, next: Int, lower: Int, place: Int, width: rows.Width) {
  spec base = 1 << width
  spec lead = high * 512 + next.floor_div(1 << (width - extra_bits))

  require place > 0, lower.abs() * (base - 1) <= max_bound * place

  claim (512 * ((high * base + next) * place + lower) - lead * (place * base)).abs()
    <= 6 * place * base

  lost = 512 * (high * base + next) - lead * base
  prove 0 <= lost <= base
}

// The leading part is out by no more than 6.
proof fn leading_is_close(limbs: [F64], layout: Layout) {
  spec place = two_to((layout.size - 1) * layout.width)

  require layout.is_number(limbs, max_bound)

  claim (512 * layout.number_in(limbs) - leading(limbs, layout) * place).abs() <= 6 * place
  claim two_to(layout.size * layout.width) == place * (1 << layout.width)

  (lower, width) = (layout.size - 2, layout.width)
  meaning.number_is_within(wholes(limbs), lower, width, max_bound)
  meaning.two_to_sum(lower * width, width)
  meaning.two_to_sum((lower + 1) * width, width)
  two_limbs_lead(
    whole(limbs[lower + 1]),
    whole(limbs[lower]),
    meaning.number_in(wholes(limbs), lower, width),
    two_to(lower * width),
    width,
  )
}

proof fn multiple_leads(limbs: [F64], layout: Layout) {
  spec multiple = -layout.number_in(limbs)

  require layout.is_number(limbs, max_bound),
    4 * multiple <= two_to(layout.size * layout.width) <= 8 * multiple

  claim 64 * (1 << layout.width) - 6 <= -leading(limbs, layout) <= 128 * (1 << layout.width) + 6

  leading_is_close(limbs, layout)
}

// Says whether what a quotient leaves is within 3/8 of what the limbs hold.
spec fn Trimmer.leaves_little(self, limbs: [F64], factor: Int, quotient: Int) -> Bool {
  rest = @layout.number_in(limbs) * factor - quotient * @multiple()
  quotient.abs() <= 1 << 34 and 8 * rest.abs() <= 3 * two_to(@layout.size * @layout.width)
}

// Rounding puts a quotient out by a half, and the reciprocal by less than an eighth.
proof fn nearest_quotient(number: Int, quotient: Int, reciprocal: Int, divisor: Int, unit: Int) {
  require unit > 0, barrett.is_reciprocal(reciprocal, divisor, unit), 8 * number.abs() <= unit
  require 2 * (number * reciprocal - quotient * unit).abs() <= unit
  claim 8 * (number - quotient * divisor).abs() <= 5 * divisor

  // This is Barrett's argument, counted in eighths: four for rounding, and one for the reciprocal.
  barrett.quotient_is_close(8 * number, 8 * quotient, reciprocal, divisor, unit, 4, 1)
}

proof fn quotient_is_small(number: Int, quotient: Int, divisor: Int) {
  require divisor > 0,
    number.abs() <= (3 << 32) * divisor,
    (number - quotient * divisor).abs() <= divisor
  claim quotient.abs() <= 1 << 34
}

proof fn quotient_leaves_little(trimmer: Trimmer, limbs: [F64], factor: i32, quotient: Int) {
  spec layout = trimmer.layout
  spec number = leading(limbs, layout) * factor
  spec unit = 1 << (layout.width + precision)

  require trimmer.can_scale(limbs, factor),
    2 * (number * trimmer.reciprocal - quotient * unit).abs() <= unit

  claim trimmer.leaves_little(limbs, factor, quotient)

  (base, divisor) = (1 << layout.width, -leading(trimmer.negated_multiple, layout))
  place = two_to((layout.size - 1) * layout.width)
  leading_is_close(limbs, layout)
  leading_is_close(trimmer.negated_multiple, layout)
  multiple_leads(trimmer.negated_multiple, layout)
  prove leading(limbs, layout).abs() <= if factor == 1 { 1 << 63 } else { 300 * base } by {
    cases layout.width
  }

  prove unit == base * (1 << precision) and base >= 1 << 30 by { cases layout.width }
  meaning.product_is_within(leading(limbs, layout), factor, 300 * base, 1 << 31)
  prove number.abs() <= (300 << 31) * base
  nearest_quotient(number, quotient, trimmer.reciprocal, divisor, unit)
  quotient_is_small(number, quotient, divisor)
  meaning.product_is_within(number - quotient * divisor, place, 81 * base, place)
  meaning.product_is_within(
    512 * layout.number_in(limbs) - leading(limbs, layout) * place,
    factor,
    6 * place,
    2 * base,
  )
  meaning.product_is_within(
    512 * trimmer.multiple() - divisor * place,
    quotient,
    6 * place,
    16 * base,
  )
}

// The parts that `combine` works out for limb i.
spec fn parts_at(a: [F64], factor: F64, b: [F64], times: F64, base: Base, i: Int) -> Lane {
  if not (0 <= i < min(a.size, b.size)) { return Lane { high: 0.0, low: 0.0 } }
  sum = Lane { high: base.offset, low: 0.0 }.plus_product(a[i], factor).plus_product(b[i], times)
  Lane { high: sum.high - base.offset, low: sum.low }
}

spec fn combined(a: [F64], factor: F64, b: [F64], times: F64, base: Base, i: Int) -> F64 {
  parts_at(a, factor, b, times, base, i - 1).high
    .mul_add(base.inverse, parts_at(a, factor, b, times, base, i).low)
}

spec fn can_combine(a: [F64], factor: F64, b: [F64], times: F64, base: Base) -> Bool {
  limit = (1 << 34) * (1 << base.width)
  floats_round_right()
    and a.size == b.size
    and meaning.is_whole(factor)
    and meaning.is_whole(times)
    and every i in 0..a.size {
      meaning.is_whole(a[i])
        and meaning.is_whole(b[i])
        and (whole(a[i]) * whole(factor)).abs() <= limit
        and (whole(b[i]) * whole(times)).abs() <= limit
    }
}

proof fn parts_are_exact(a: [F64], factor: F64, b: [F64], times: F64, base: Base, i: Int) {
  spec parts = parts_at(a, factor, b, times, base, i)

  require can_combine(a, factor, b, times, base), i < a.size

  claim parts.is_sum(
    if i < 0 { 0 } else { whole(a[i]) * whole(factor) + whole(b[i]) * whole(times) },
    1 << base.width,
    base.width,
  )
  claim bases_in(parts.high, base.width).abs() <= 1 << 36

  floats.offset_is_exact(base.offset, base.width)
  if i >= 0 {
    (start, offset) = (Lane { high: base.offset, low: 0.0 }, whole(base.offset))
    first = start.plus_product(a[i], factor)
    rows.lane_adds_product(start, first, a[i], factor, offset, 0, base.width)
    (total, half) = (offset + whole(a[i]) * whole(factor), 1 << (base.width - 1))
    rows.lane_adds_product(
      first,
      first.plus_product(b[i], times),
      b[i],
      times,
      total,
      half,
      base.width,
    )
    floats.high_results(first.plus_product(b[i], times).high, base.offset, base.width)
  }
}

proof fn combined_is_exact(
  a: [F64],
  factor: F64,
  b: [F64],
  times: F64,
  base: Base,
  words: [F64],
  count: Int,
) {
  spec width = base.width
  spec passed = bases_in(parts_at(a, factor, b, times, base, count - 1).high, width)

  require can_combine(a, factor, b, times, base), 0 <= count <= min(a.size, words.size)
  require every i in 0..count { identical(words[i], combined(a, factor, b, times, base, i)) }

  claim every i in 0..count { is_whole_within(words[i], max_bound) }
  claim meaning.number_in(wholes(words), count, width) + passed * two_to(count * width)
    == meaning.number_in(wholes(a), count, width) * whole(factor)
      + meaning.number_in(wholes(b), count, width) * whole(times)

  last = count - 1
  floats.offset_is_exact(base.offset, width)
  if count > 0 {
    (below, parts) =
      (parts_at(a, factor, b, times, base, last - 1), parts_at(a, factor, b, times, base, last))
    combined_is_exact(a, factor, b, times, base, words, last)
    parts_are_exact(a, factor, b, times, base, last)
    parts_are_exact(a, factor, b, times, base, last - 1)
    floats.spill_is_exact(below.high, parts.low, width)
    meaning.two_to_sum(last * width, width)
    big.multiply_both_sides(
      two_to(last * width),
      whole(words[last]) + passed * two_to(width),
      whole(a[last]) * whole(factor) + whole(b[last]) * whole(times) + bases_in(below.high, width),
    )
  }
}

proof fn rest_is_exact(
  trimmer: Trimmer,
  limbs: [F64],
  factor: i32,
  quotient: Int,
  spilled: [F64],
  carried: [F64],
) {
  spec layout = trimmer.layout
  spec other = trimmer.negated_multiple

  require trimmer.can_scale(limbs, factor), trimmer.leaves_little(limbs, factor, quotient)
  require spilled.size == limbs.size, layout.base.is_carry(spilled, carried)
  require every i in 0..limbs.size {
    identical(spilled[i], combined(limbs, F64(factor), other, F64(quotient), layout.base, i))
  }

  claim trimmer.is_trimmed(carried)
  claim every i in 0..layout.size { is_whole_within(carried[i], layout.carried) }
  claim modulo(layout.number_in(carried), trimmer.modulus.value())
    == modulo(layout.number_in(limbs) * factor, trimmer.modulus.value())

  (base, size, width) = (layout.base, layout.size, layout.width)
  meaning.float_holds(factor)
  meaning.float_holds(quotient)
  prove every i in 0..limbs.size {
    max((whole(limbs[i]) * factor).abs(), (whole(other[i]) * quotient).abs())
      <= (1 << 34) * (1 << width)
  } by {
    meaning.product_is_within(whole(limbs[i]), factor, 1 << width, 1 << 34)
    meaning.product_is_within(whole(other[i]), quotient, 1 << width, 1 << 34)
  }

  combined_is_exact(limbs, F64(factor), other, F64(quotient), base, spilled, size)
  carry_is_exact(base, spilled, carried, size)
  passed = bases_in(parts_at(limbs, F64(factor), other, F64(quotient), base, size - 1).high, width)
  product = layout.number_in(limbs) * factor
  meaning.low_limbs_are_all(
    wholes(carried),
    size,
    width,
    product - quotient * trimmer.multiple(),
    passed + base.passed(spilled, size),
  )
  meaning.remainder_will_do(product, -quotient, trimmer.multiple(), trimmer.modulus.value())
}
