import random { Rng }
import ../core/helpers { Pattern }
import ../limbs/layout { Layout, Span }
import ../limbs/rows { put_rows }
import ../limbs/samples { heaviest_factor, largest, sample_words, value_of }

fn words<count>(rows: [Row; count]) -> List<F64> {
  var all = List.filled(count * lanes, 0.0)
  put_rows(edit all, rows)
  all
}

fn expect_exact<n>(edit rng: Rng, span: Span, width: Width, pattern: Pattern) {
  layout = Layout.new(min(width, span.widest), n, :schoolbook(span))
  bound = heaviest_factor(layout)
  a = sample_words(edit rng, pattern, n, bound)
  b = sample_words(edit rng, pattern, n, bound)
  (x, y) = (value_of(a, layout.width), value_of(b, layout.width))
  for (columns, exact) in [
    (words(product<n>(layout.base, a, b)), x.mul(y)),
    (words(square<n>(layout.base, a)), x.mul(x)),
  ] {
    expect value_of(columns[..2 * n], layout.width) == exact
    expect largest(columns[2 * n..]) == 0
    expect largest(columns) <= layout.column_bound(layout.max_weight)
  }
}

test "the heaviest products and squares are exact" (seed: u64, width: Width, pattern: Pattern) {
  var rng = random.new(seed)
  expect_exact<7>(edit rng, :of_7, width, pattern)
  expect_exact<14>(edit rng, :of_14, width, pattern)
  expect_exact<31>(edit rng, :of_31, width, pattern)
}

test "a range of columns may start and end inside a row" {
  a = List.filled(10, 1.0)
  b = rows_of<2>(List.filled(13, 1.0) + [0.0, 0.0, 0.0])
  var sums = Sums<2>.new(Base.new(30))
  add_columns<10, 13, 7, 9>(edit sums, a, b)
  columns = words(sums.columns())
  expect columns[..9] == [8.0, 9.0, 10.0, 10.0, 10.0, 10.0, 9.0, 8.0, 7.0]
}
