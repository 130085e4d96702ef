// Why a Barrett quotient is close enough.

part of barrett

// An estimate of a number times the reciprocal is cut at `square`, which is R^2, to give a
// quotient. That's out by no more than the squares that the estimate has lost, and those in the
// number.
pub proof fn quotient_is_close(
  number: Int,
  quotient: Int,
  reciprocal: Int,
  multiple: Int,
  square: Int,
  lost: Int,
  height: Int,
) {
  require square > 0, is_reciprocal(reciprocal, multiple, square)
  require (number * reciprocal - quotient * square).abs() <= lost * square
  require number.abs() <= height * square
  claim (number - quotient * multiple).abs() <= (lost + height) * multiple

  (error, rest) = (number * reciprocal - quotient * square, square - reciprocal * multiple)
  product_is_within(error, multiple, lost * square, multiple)
  product_is_within(number, rest, height * square, multiple)
  prove (number - quotient * multiple) * square == error * multiple + number * rest
}

// Columns come to no more squares than the bases in their highest, and two.
pub proof fn columns_are_low(columns: [Int], width: rows.Width, bound: Int, extra: Int) {
  spec square = two_to(columns.size * width)

  require columns.size > 0, are_bounded(columns, bound, extra), bound <= rows.max_bound

  claim number_in(columns, columns.size, width).abs() <= (((bound + extra) >> width) + 2) * square

  last = columns.size - 1
  (place, base) = (two_to(last * width), 1 << width)
  meaning.number_is_within(columns, last, width, rows.max_bound)
  two_to_sum(last * width, width)
  prove number_in(columns, last, width).abs() <= place * base by { cases width }
  prove columns[last].abs() <= (((bound + extra) >> width) + 1) * base by { cases width }
  product_is_within(columns[last], place, (((bound + extra) >> width) + 1) * base, place)
}

proof fn left_out_is_small(left_out: Int, total: Int, place: Int, width: rows.Width) {
  spec base = 1 << width

  require 0 <= total <= 1 << 52,
    place > 0,
    left_out.abs() * (base - 1) <= (1 << (width - 1)) * total * place

  claim left_out.abs() <= ((total >> (width + 1)) + 2) * base * place

  limit = ((total >> (width + 1)) + 2) * base
  prove (1 << (width - 1)) * total <= limit * (base - 1) by { cases width }
  mul_monotonic((1 << (width - 1)) * total, limit * (base - 1), place)
  if left_out.abs() > limit * place { mul_monotonic(limit * place + 1, left_out.abs(), base - 1) }
}

// An estimate leaves out the columns below 2n - 1, and that column's `low` part. If there's room,
// what its quotient leaves is within R/4 of zero.
pub proof fn estimate_leaves_little(
  layout: Layout,
  sizes: Sizes,
  columns: [Int],
  reciprocal: [Int],
  multiple: Int,
  quotient: Int,
  low: Int,
) {
  spec n = layout.size
  spec width = layout.width
  spec number = number_in(columns, 2 * n, width)
  spec radix = two_to(n * width)
  spec place = two_to((2 * n - 1) * width)
  spec left_out = columns_below(reciprocal, columns, 2 * n - 1, width)

  require is_close(layout, sizes),
    columns.size == 2 * n,
    are_bounded(columns, sizes.bound, sizes.extra)
  require reciprocal.size == n + 1, are_bounded(reciprocal, 1 << (width - 1), 0)
  require is_reciprocal(number_in(reciprocal, n + 1, width), multiple, radix * radix),
    multiple * two_to(slack_for(layout)) < radix
  require number * number_in(reciprocal, n + 1, width)
    == quotient * (radix * radix) + low * place + left_out
  require low.abs() <= (n + 1) * (1 << (width - 1))

  claim 4 * (number - quotient * multiple).abs() <= radix

  (total, half) = (sizes.total(n + 1), 1 << (width - 1))
  prove every k in 0..2 * n - 1 { mass(reciprocal, columns, k, n + 1) <= half * total } by {
    mass_is_within(reciprocal, columns, k, n + 1, half, sizes.bound, sizes.extra)
  }

  low_columns_are_within(reciprocal, columns, 2 * n - 1, width, half * total)
  left_out_is_small(left_out, total, place, width)
  two_to_sum((2 * n - 1) * width, width)
  two_to_sum(n * width, n * width)
  prove low.abs() <= (n / 2 + 1) * (1 << width) by { cases width }
  product_is_within(low, place, (n / 2 + 1) * (1 << width), place)
  columns_are_low(columns, width, sizes.bound, sizes.extra)
  (lost, height) =
    (n / 2 + 1 + (total >> (width + 1)) + 2, ((sizes.bound + sizes.extra) >> width) + 2)
  big.multiply_both_sides(lost, radix * radix, place * (1 << width))
  quotient_is_close(
    number,
    quotient,
    number_in(reciprocal, n + 1, width),
    multiple,
    radix * radix,
    lost,
    height,
  )
  two_to_sum(0, slack_for(layout))
  mul_monotonic(4 * (lost + height), two_to(slack_for(layout)), multiple)
}

proof fn layout_has_room(layout: Layout, bound: Int) {
  spec terms = layout.size + 1
  spec max_quotient = max_total / layout.size - 2 * (rows.max_bound >> layout.width)

  require layout.method is :schoolbook(_)

  claim can_take(layout, layout.carried_sizes(), true) by { cases layout.size }
  claim if 0 <= bound <= min(max_total / terms, 2 * (max_quotient / terms - layout.carried)) {
    can_take(layout, Sizes { bound, extra: 0 }, false)
  } by {
    cases layout.size
  }

  prove 7 <= layout.size <= 95
}
