import ../core/helpers { expect_panic }
import ./rows { max_bound }

test "words may reach their bound, but one that passes it panics, wherever it is" {
  bound = max_bound - 1
  var words = List.filled_by(5 * lanes, i => F64(if i % 2 == 0 { bound } else { -bound }))
  check_bound(words, bound)
  words[each(0..5 * lanes)] = each(F64(max_bound), -F64(max_bound), F64.infinity(), 0.0 / 0.0)
  expect_panic(() => check_bound(words, bound))
}
