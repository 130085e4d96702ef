// Why a long Barrett quotient is close enough. This is about exact arithmetic, and only tests show
// that the transforms do just that.

part of long_barrett

// An estimate loses less than one quotient by leaving out the low columns, and less than another by
// rounding. Whatever columns `reduce` accepts, what remains is then within R/4 of zero.
pub proof fn quotient_leaves_little(
  layout: Layout,
  columns: [Int],
  reciprocal: Int,
  multiple: Int,
  quotient: Int,
) {
  spec sizes = layout.carried_sizes()
  spec number = number_in(columns, columns.size, layout.width)
  spec radix = two_to(layout.size * layout.width)

  require layout.method is :fourier(_),
    columns.size == 2 * layout.size,
    are_bounded(columns, sizes.bound, sizes.extra)
  require is_reciprocal(reciprocal, multiple, radix * radix), multiple * two_to(slack) < radix
  require (number * reciprocal - quotient * (radix * radix)).abs() <= 2 * (radix * radix)

  claim 4 * (number - quotient * multiple).abs() <= radix

  height = ((sizes.bound + sizes.extra) >> layout.width) + 2
  prove height <= 10
  columns_are_low(columns, layout.width, sizes.bound, sizes.extra)
  two_to_sum(layout.size * layout.width, layout.size * layout.width)
  quotient_is_close(number, quotient, reciprocal, multiple, radix * radix, 2, 10)
}
