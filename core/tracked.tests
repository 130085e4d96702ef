import random
import ./helpers { Pattern, from_powers, plain_column, sample_limbs }
import ./plan { Plan }

test sum_bound {
  3, 4                 => 7
  max_bound - 1, 1     => max_bound
  max_bound, 1         => none
  max_bound, max_bound => none
}

test multiple_bound {
  5, -3                       => 15
  1 << 31, -0x8000_0000       => max_bound
  (1 << 31) + 1, -0x8000_0000 => none
  max_bound, 0                => 0
}

test product_bound {
  3, 4, 5              => 60
  max_factor, 1, 1     => max_factor
  max_factor + 1, 1, 1 => none
  1, max_factor + 1, 1 => none
  1 << 29, 1 << 29, 15 => 0x3c00_0000_0000_0000
  1 << 29, 1 << 29, 16 => none
}

fn is_within_bound(number: Tracked) -> Bool { number.limbs.all(limb => limb.abs() <= number.bound) }

test "sums and multiples that reach the limit are exact" {
  var number = Tracked.of([1 << 60, -(1 << 60), 5])
  number.add(:plus, Tracked.of([1 << 59, -(1 << 59), 1]))
  number.add(:minus, Tracked.of([-(1 << 59), 1 << 59, 0]))
  number.scale(-2)
  expect number.limbs == [-max_bound, max_bound, -12]
  expect number.bound == max_bound
}

test "the largest product that's allowed is exact" (seed: u64, pattern: Pattern, extra: u8) {
  var rng = random.new(seed)
  size = Int(extra) % 40 + 1
  limit = ((max_bound - max_carried) / size).isqrt()
  a = sample_limbs(edit rng, pattern, size, limit)
  b = sample_limbs(edit rng, pattern, size, limit)
  var columns = Tracked.zero(in_blocks(2 * size)), scratch = Padded.with_room(size)
  columns.add_product(:plus, Tracked.of(a), Tracked.of(b), edit scratch)
  expect columns.limbs == List.filled_by(columns.limbs.size, k => plain_column(a, b, k))
  expect is_within_bound(columns)
}

test "a reduced number moves out, and leaves zero behind" {
  var reducer = Reducer.new(from_powers([100, 0]), each(Plan.all))
  size = reducer.layout().size
  var columns = Tracked.of(List.filled(size, max_bound)), target = Tracked.zero(size)
  columns.grow_to(reducer.layout().work_size())
  columns.reduce(edit reducer, size)
  expect is_within_bound(columns)
  columns.move_to(edit target)
  expect is_within_bound(target) and target.bound <= max_carried
  expect columns.bound == 0 and is_within_bound(columns)
}
