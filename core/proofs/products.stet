// Why add_product gives the columns of a product, and how large those can be.

part of products

// What a lane of add_block has added up after `count` steps.
spec fn steps(factors: [Int], window: [Int], lane: Int, count: Int) -> Int {
  decreases count

  if count <= 0 { return 0 }
  last = limb_at(factors, factors.size - count) * limb_at(window, count - 1 + lane)
  steps(factors, window, lane, count - 1) + last
}

// The same, `pairs` pairs of steps into the group that starts after `done`.
spec fn paired_steps(factors: [Int], window: [Int], lane: Int, done: Int, pairs: Int) -> Int {
  halfway = done + block_size / 2
  later = steps(factors, window, lane, halfway + pairs) - steps(factors, window, lane, halfway)
  steps(factors, window, lane, done + pairs) + later
}

// The steps add up a column's terms, starting from the last.
proof fn steps_are_terms(factors: [Int], window: [Int], lane: Int, count: Int) {
  require 0 <= count <= factors.size

  spec k = factors.size - 1 + lane
  claim steps(factors, window, lane, count) + first_terms(factors, window, k, factors.size - count)
    == column_of(factors, window, k)
}

// A column can be worked out from just the limbs of a that have partners, and a window onto those.
proof fn same_column(a: [Int], b: [Int], k: Int, start: Int, end: Int, window: [Int], at: Int) {
  require 0 <= start <= end <= a.size
  require start == 0 or k - start + 1 >= b.size, end == a.size or k < end
  require every i in 0..end - start { limb_at(window, at - i) == limb_at(b, k - start - i) }
  claim column_of(a[start..end], window, at) == column_of(a, b, k)
}

pub proof fn terms_are_bounded(a: [Int], b: [Int], k: Int, count: Int, a_bound: Int, b_bound: Int) {
  require a_bound >= 0, b_bound >= 0, count >= 0, are_within(a, a_bound), are_within(b, b_bound)
  claim -a_bound * b_bound * count <= first_terms(a, b, k, count) <= a_bound * b_bound * count
}

pub proof fn terms_are_negated(a: [Int], b: [Int], negated: [Int], k: Int, count: Int) {
  require negated.size == b.size, every i in 0..b.size { negated[i] == -b[i] }
  claim first_terms(a, negated, k, count) == -first_terms(a, b, k, count)
}
