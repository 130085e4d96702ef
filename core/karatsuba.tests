import random
import ./helpers { Pattern, plain_column, sample_limbs }

type FewLimbs = Int where 1 <= it <= 50

test "splitting gives the same columns, and stops when the spare bits run out" (
  seed: u64,
  pattern: Pattern,
  size: FewLimbs,
) {
  var rng = random.new(seed), scratch = Padded.with_room(size)
  (a_bound, b_bound) = each((1 << 20, 1 << 20), (1 << 28, 1 << 27), (1 << 29, 1))
  a = sample_limbs(edit rng, pattern, size, a_bound)
  b = sample_limbs(edit rng, each(pattern, :scattered), size, b_bound)
  columns = product(Tracked.of(a), Tracked.of(b), edit scratch, split_size: 2)
  expect columns == List.filled_by(2 * size - 1, k => plain_column(a, b, k))
}
