import random
import ./helpers { Pattern, plain_column, sample_limbs }

type FewLimbs = Int where 0 <= it <= 50

test "any range of a product's columns is added to what was there" (
  seed: u64,
  pattern: Pattern,
  a_size: FewLimbs,
  b_size: FewLimbs,
  first: FewLimbs,
  count: FewLimbs,
) {
  var rng = random.new(seed)
  a = sample_limbs(edit rng, pattern, a_size, max_factor)
  b = sample_limbs(edit rng, :scattered, b_size, 1 << 25)
  before = sample_limbs(edit rng, :scattered, in_blocks(count), 1 << 60)
  var columns = copy before
  add_product(edit columns, a, Padded.of(b), first)
  expect columns == List.filled_by(before.size, k => before[k] + plain_column(a, b, first + k))
}

test "the largest factors keep their signs" {
  var columns = [0; block_size]
  add_product(edit columns, [max_factor, -max_factor], Padded.of([-max_factor]))
  expect columns[..3] == [-max_factor * max_factor, max_factor * max_factor, 0]
}

test "limbs that were replaced leave nothing behind" {
  var padded = Padded.of(List.filled(40, 7)), columns = [0; 3 * block_size]
  padded.set([2, 3])
  add_product(edit columns, List.filled(30, 1), padded)
  expect columns[..] == [2] + List.filled(29, 5) + [3] + List.filled(17, 0)
}
