// What a product's columns are, in exact arithmetic. Only proofs use this.

import ../limbs/meaning { number_in, product_is_within, two_to, two_to_sum }
import ../limbs/rows { Width }

// What limb i of a adds to column k.
pub spec fn term(a: [Int], b: [Int], k: Int, i: Int) -> Int {
  (a.get(i) else 0) * (b.get(k - i) else 0)
}

// What a's first `count` limbs add to column k.
pub spec fn column(a: [Int], b: [Int], k: Int, count: Int) -> Int {
  if count <= 0 { 0 } else { column(a, b, k, count - 1) + term(a, b, k, count - 1) }
}

// The number that the columns below `end` stand for.
pub spec fn columns_below(a: [Int], b: [Int], end: Int, width: Int) -> Int {
  if end <= 0 { return 0 }
  columns_below(a, b, end - 1, width) + column(a, b, end - 1, a.size) * two_to((end - 1) * width)
}

// The same, a limb of a at a time.
spec fn rows_below(a: [Int], b: [Int], end: Int, count: Int, width: Int) -> Int {
  if count <= 0 { return 0 }
  last = count - 1
  rows_below(a, b, end, last, width)
    + (a.get(last) else 0) * two_to(last * width) * number_in(b, end - last, width)
}

proof fn rows_gain_a_column(a: [Int], b: [Int], k: Int, count: Int, width: Width) {
  require k >= 0
  claim rows_below(a, b, k + 1, count, width)
    == rows_below(a, b, k, count, width) + column(a, b, k, count) * two_to(k * width)
  claim rows_below(a, b, 0, count, width) == 0

  last = count - 1
  if count > 0 {
    rows_gain_a_column(a, b, k, last, width)
    if last <= k { two_to_sum(last * width, (k - last) * width) }
  }
}

proof fn columns_are_rows(a: [Int], b: [Int], end: Int, width: Width) {
  require end >= 0
  claim columns_below(a, b, end, width) == rows_below(a, b, end, a.size, width)

  rows_gain_a_column(a, b, max(end - 1, 0), a.size, width)
  if end > 0 { columns_are_rows(a, b, end - 1, width) }
}

proof fn no_more_limbs(limbs: [Int], count: Int, width: Int) {
  require count >= limbs.size
  claim number_in(limbs, count, width) == number_in(limbs, limbs.size, width)

  if count > limbs.size { no_more_limbs(limbs, count - 1, width) }
}

proof fn rows_are_whole(a: [Int], b: [Int], end: Int, count: Int, width: Width) {
  require end >= count + b.size - 1
  claim rows_below(a, b, end, count, width)
    == number_in(a, count, width) * number_in(b, b.size, width)

  if count > 0 {
    rows_are_whole(a, b, end, count - 1, width)
    no_more_limbs(b, end - (count - 1), width)
  }
}

// All the columns stand for the product.
pub proof fn columns_are_product(a: [Int], b: [Int], end: Int, width: Width) {
  require end >= max(a.size + b.size - 1, 0)
  claim columns_below(a, b, end, width) == number_in(a, a.size, width) * number_in(b, b.size, width)

  columns_are_rows(a, b, end, width)
  rows_are_whole(a, b, end, a.size, width)
}

// The number that the columns from `start` up stand for, in units of that one's place.
pub spec fn columns_from(a: [Int], b: [Int], start: Int, width: Int) -> Int {
  decreases max(a.size + b.size - start, 0)

  if start >= a.size + b.size { return 0 }
  column(a, b, start, a.size) + two_to(width) * columns_from(a, b, start + 1, width)
}

pub proof fn columns_split(a: [Int], b: [Int], at: Int, width: Width) {
  require at >= 0
  decreases max(a.size + b.size - at, 0)
  claim columns_below(a, b, at, width) + columns_from(a, b, at, width) * two_to(at * width)
    == number_in(a, a.size, width) * number_in(b, b.size, width)

  if at >= a.size + b.size {
    columns_are_product(a, b, at, width)
  } else {
    columns_split(a, b, at + 1, width)
    two_to_sum(at * width, width)
  }
}

// Says whether the limbs are within a bound, which the highest may pass by `extra`.
pub spec fn are_bounded(limbs: [Int], bound: Int, extra: Int) -> Bool {
  min(bound, extra) >= 0 and every i in 0..limbs.size {
    limbs[i].abs() <= bound + if i == limbs.size - 1 { extra } else { 0 }
  }
}

// The sizes of what a's first `count` limbs add to column k.
pub spec fn mass(a: [Int], b: [Int], k: Int, count: Int) -> Int {
  claim result >= column(a, b, k, count).abs()

  if count <= 0 { 0 } else { mass(a, b, k, count - 1) + term(a, b, k, count - 1).abs() }
}

pub proof fn mass_is_within(
  a: [Int],
  b: [Int],
  k: Int,
  count: Int,
  a_bound: Int,
  b_bound: Int,
  extra: Int,
) {
  require are_bounded(a, a_bound, 0), are_bounded(b, b_bound, extra), count >= 0
  claim mass(a, b, k, count)
    <= count * (a_bound * b_bound) + if k - count < b.size - 1 { a_bound * extra } else { 0 }
  claim if k >= count + b.size - 1 { mass(a, b, k, count) == 0 }
  claim if k == count + b.size - 2 { mass(a, b, k, count) <= a_bound * (b_bound + extra) }
  claim a_bound * extra >= 0

  last = count - 1
  if count > 0 {
    mass_is_within(a, b, k, last, a_bound, b_bound, extra)
    product_is_within(a.get(last) else 0, b.get(k - last) else 0, a_bound, b_bound)
    product_is_within(a.get(last) else 0, b.get(k - last) else 0, a_bound, b_bound + extra)
  }
}

pub proof fn low_columns_are_within(a: [Int], b: [Int], end: Int, width: Width, bound: Int) {
  require end >= 0, bound >= 0, every k in 0..end { mass(a, b, k, a.size) <= bound }
  claim columns_below(a, b, end, width).abs() * ((1 << width) - 1) <= bound * two_to(end * width)

  if end > 0 {
    place = two_to((end - 1) * width)
    low_columns_are_within(a, b, end - 1, width, bound)
    two_to_sum((end - 1) * width, width)
    prove mass(a, b, end - 1, a.size) <= bound
    product_is_within(column(a, b, end - 1, a.size), place, bound, place)
  }
}

// In a square, a product counts twice if it's past the diagonal, and not at all if it's before it.
pub spec fn counted(number: Int, past_diagonal: Int) -> Int {
  if past_diagonal > 0 { 2 * number } else if past_diagonal == 0 { number } else { 0 }
}

pub spec fn square_term(a: [Int], k: Int, i: Int) -> Int { counted(term(a, a, k, i), k - 2 * i) }

pub proof fn later_limbs_add_nothing(a: [Int], b: [Int], k: Int, count: Int) {
  spec end = min(a.size, k + 1)

  require count >= end, k >= 0

  claim column(a, b, k, count) == column(a, b, k, end)
    and mass(a, b, k, count) == mass(a, b, k, end)

  if count > end { later_limbs_add_nothing(a, b, k, count - 1) }
}

proof fn square_is_symmetric(a: [Int], k: Int, count: Int) {
  require 0 <= count <= k + 1
  claim column(a, a, k, k + 1) == column(a, a, k, count) + column(a, a, k, k + 1 - count)
  claim mass(a, a, k, k + 1) == mass(a, a, k, count) + mass(a, a, k, k + 1 - count)

  if count > 0 { square_is_symmetric(a, k, count - 1) }
}

pub proof fn terms_add_up(terms: [Int], a: [Int], b: [Int], k: Int) {
  require every i in 0..terms.size { terms[i] == term(a, b, k, i) }
  claim terms.sum() == column(a, b, k, terms.size)
    and terms.sum(each => each.abs()) == mass(a, b, k, terms.size)
  claim terms.count(each => each != 0) <= a.size

  if terms.size > 0 { terms_add_up(terms[..terms.size - 1], a, b, k) }
}

proof fn half_adds_up(terms: [Int], a: [Int], k: Int) {
  spec before = min(terms.size, (k + 1) / 2)
  spec up_to = min(terms.size, k / 2 + 1)

  require k >= 0, every i in 0..terms.size { terms[i] == square_term(a, k, i) }

  claim terms.sum() == column(a, a, k, before) + column(a, a, k, up_to)
  claim terms.sum(each => each.abs()) == mass(a, a, k, before) + mass(a, a, k, up_to)
  claim terms.count(each => each != 0) <= a.size

  if terms.size > 0 { half_adds_up(terms[..terms.size - 1], a, k) }
}

pub proof fn square_terms_add_up(terms: [Int], a: [Int], k: Int) {
  require 0 <= k < terms.size, every i in 0..terms.size { terms[i] == square_term(a, k, i) }
  claim terms.sum() == column(a, a, k, k + 1)
    and terms.sum(each => each.abs()) == mass(a, a, k, k + 1)
  claim terms.count(each => each != 0) <= a.size

  half_adds_up(terms, a, k)
  square_is_symmetric(a, k, (k + 1) / 2)
}
