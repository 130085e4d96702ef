import random
import ../core/helpers { Pattern }
import ./samples { int_of, largest, sample_words, value_of }

test "carrying keeps the value, and leaves each limb about half a base from zero" (
  seed: u64,
  pattern: Pattern,
  size: u8,
  width: Width,
) {
  var rng = random.new(seed)
  before = sample_words(edit rng, pattern, size, max_bound) + List.filled(lanes, 0.0)
  var limbs = copy before
  carry(edit limbs, Base.new(width))
  expect value_of(limbs, width) == value_of(before, width)
  expect largest(limbs) <= carried_bound(width)
}

test "rows in registers are carried as those in memory are" (seed: u64, width: Width) {
  var rng = random.new(seed)
  var limbs = sample_words(edit rng, :scattered, 21, 1 << each(20, 52))
  rows = carried(rows_of<3>(limbs), 20, Base.new(width))
  carry_into_last(edit limbs, 21, Base.new(width))
  expect rows == rows_of<3>(limbs)
}

test "the two parts hold a sum of products exactly, up to 2^51 bases" (
  seed: u64,
  pattern: Pattern,
  width: Width,
) {
  var rng = random.new(seed)
  offset = each(1.0, -1.0) * Base.new(width).offset
  var parts = Parts { high: splat(offset), low: zero_row }, exact = [i128(0); lanes]
  for _ in 0..16 {
    a = row_at(sample_words(edit rng, pattern, lanes, (1 << 47) - 1), 0)
    b = row_at(sample_words(edit rng, pattern, lanes, (1 << width) - 1), 0)
    parts.add_product(a, b)
    for lane in 0..lanes { exact[lane] += i128(int_of(a[lane])) * int_of(b[lane]) }
  }

  for lane in 0..lanes {
    high = int_of((parts.high[lane] - offset) / F64(1 << width))
    expect (i128(high) << width) + int_of(parts.low[lane]) == exact[lane]
    expect int_of(parts.low[lane]).abs() <= 8 << width
  }
}
