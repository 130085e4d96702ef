import random
import ../core/helpers { Pattern }
import ../limbs/samples { sample_words, value_of }

test "every method gives a product's columns, whatever was multiplied before" (
  seed: u64,
  pattern: Pattern,
) {
  var rng = random.new(seed)
  layout = Layout.holding(each(140, 300, 500, 1000, 1400, 2000, 2300, 3000, 4000, 4400))
  var multiplier = Multiplier.new(layout), columns = List.filled(layout.work_size, 0.0)
  a = sample_words(edit rng, pattern, layout.size, layout.carried)
  b = sample_words(edit rng, :scattered, layout.size, layout.carried)
  var almost_b = copy b
  almost_b[layout.size - 1] = 0.0
  for factor in [b, b, almost_b] {
    multiplier.multiply(edit columns, a, factor)
    expected = value_of(a, layout.width).mul(value_of(factor, layout.width))
    expect value_of(columns, layout.width) == expected
  }

  multiplier.square(edit columns, b)
  expect value_of(columns, layout.width) == value_of(b, layout.width).pow(2)
}

test "the highest column of a long product keeps what it has grown to" {
  layout = Layout.holding(each(5500, 5760))
  var multiplier = Multiplier.new(layout), columns = List.filled(layout.work_size, 0.0)
  var a = List.filled(layout.word_count, 0.0)
  a[layout.size - 1] = F64(2 << layout.width)
  multiplier.square(edit columns, a)
  expect columns[2 * layout.size - 1..][..2] == [F64(4 << layout.width), 0.0]
}
