import ./samples { heaviest_factor }

fn shape(bits: Size) -> (Int, Int, Method) {
  layout = Layout.holding(bits)
  (layout.width, layout.size, layout.method)
}

test shape {
  1      => (46, 3, :scalar)
  138    => (46, 3, :scalar)
  139    => (30, 7, :schoolbook(:of_7))
  2303   => (47, 49, :schoolbook(:of_49))
  4370   => (46, 95, :schoolbook(:of_95))
  4371   => (36, 122, :fourier(Grid { planes: 2, points: 128 }))
  5000   => (42, 120, :fourier(Grid { planes: 3, points: 128 }))
  44_550 => (45, 990, :fourier(Grid { planes: 3, points: 1024 }))
}

test "a layout of any length holds its bits, and has room for carried numbers" (
  seed: u32,
  extra: Bool,
) {
  bits = (Int(seed) << 1 >> each(0..32)) + 1
  layout = Layout.holding(bits, Int(extra))
  expect (layout.size + Int(extra)) * layout.width >= bits
  expect weight_of(layout.carried, layout.carried) <= layout.max_weight
  expect layout.carried + layout.column_bound(layout.max_weight) <= max_bound
}

test "the schoolbook method's carried columns can all meet in a reduction" {
  span = each(Span.all)
  expect (span.size + 1) * carried_bound(span.widest) + max_highest_column <= max_total
}

test "the tests' heaviest factor is allowed, and one step more isn't" {
  layout = Layout.holding(each(1, 139, 2303, 4371, 5000, 44_550))
  (heaviest, next) = (heaviest_factor(layout), heaviest_factor(layout) + (1 << 24))
  expect weight_of(heaviest, heaviest) <= layout.max_weight < weight_of(next, next)
}
