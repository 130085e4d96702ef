import random { Rng }
import ../core/helpers { Pattern }
import ../limbs/samples { sample_words }

// The limbs are small enough that no column has a high part.
fn expect_same_columns<n, first, count>(edit rng: Rng, pattern: Pattern, is_square: Bool) {
  base = Base.new(46)
  a = sample_words(edit rng, pattern, n, 1 << 18)
  b = if is_square { copy a } else { sample_words(edit rng, :scattered, n, 1 << 18) }
  var other = padded(List.filled(b.size, 0.0)), columns = List<F64>()
  set_padded<n>(edit other, b, if is_square { 2.0 } else { 1.0 })
  factors = Factors<n> { a, b: other, size: n, is_square }
  factors.each_row(base, first, count, (_, row) => columns.extend(row))
  for k in 0..count {
    var expected = 0.0
    for i in 0..n { expected += a[i] * (b.get(first + k - i) else 0.0) }
    expect columns[k] == expected
  }
}

test "one, two or three tiles give a product's columns" (
  seed: u64,
  pattern: Pattern,
  is_square: Bool,
) {
  var rng = random.new(seed)
  expect_same_columns<44, 0, 88>(edit rng, pattern, is_square)
  expect_same_columns<49, 0, 98>(edit rng, pattern, is_square)
  expect_same_columns<95, 0, 190>(edit rng, pattern, is_square)
}

test "either half of a product can be worked out alone" (seed: u64, pattern: Pattern) {
  var rng = random.new(seed)
  expect_same_columns<44, 0, 44>(edit rng, pattern, false)
  expect_same_columns<45, 44, 45>(edit rng, pattern, false)
}
