// Why both reductions of three limbs keep a number's remainder.

part of triple_reducer

proof fn places() {
  claim two_to(2 * triple_width) == joined(0, 0, 1) and two_to(3 * triple_width) == radix()
  claim two_to(4 * triple_width) == joined(0, radix(), 0)
    and two_to(5 * triple_width) == joined(0, 0, radix())
  claim two_to(triple_width) == triple_base
}

proof fn reciprocal_is_small(reciprocal: Int, multiple: Int) {
  require is_reciprocal(reciprocal, multiple, radix() * radix()), 1024 * multiple >= radix()
  claim 0 <= reciprocal <= 1024 * radix()

  if reciprocal < 0 {
    mul_monotonic(reciprocal, -1, multiple)
  } else {
    mul_monotonic(radix(), 1024 * multiple, reciprocal)
  }
}

// Says whether a carry pass of `rest`, which drops what's above it, gives the number's remainder.
spec fn will_do(rest: [Int; 3], number: Int, modulus: Int) -> Bool {
  dropped = (rest[2] + triple_base / 2) >> triple_width
  max(rest[0].abs(), rest[1].abs()) <= 1 << 53
    and modulo(joined(rest[0], rest[1], rest[2] - triple_base * dropped), modulus)
      == modulo(number, modulus)
}

spec fn dot(limbs: [Int], digits: [Int]) -> Int {
  require limbs.size == 4, digits.size == 4

  limbs[0] * digits[0] + limbs[1] * digits[1] + limbs[2] * digits[2] + limbs[3] * digits[3]
}

proof fn dot_is_within(limbs: [Int], digits: [Int], total: Int, bound: Int) {
  require limbs.size == 4, digits.size == 4, every i in 0..4 { digits[i].abs() <= bound }
  require limbs[0].abs() + limbs[1].abs() + limbs[2].abs() + limbs[3].abs() <= total
  claim -total * bound <= dot(limbs, digits) <= total * bound

  product_is_within(limbs[0], digits[0], limbs[0].abs(), bound)
  product_is_within(limbs[1], digits[1], limbs[1].abs(), bound)
  product_is_within(limbs[2], digits[2], limbs[2].abs(), bound)
  product_is_within(limbs[3], digits[3], limbs[3].abs(), bound)
}

// One term of a sum can be given another factor that has the same remainder.
proof fn factor_is_replaced(others: Int, limb: Int, a: Int, b: Int, modulus: Int) {
  require modulo(a, modulus) == modulo(b, modulus)
  claim modulo(others + limb * a, modulus) == modulo(others + limb * b, modulus)

  remainder_will_do(others, limb, a, modulus)
  remainder_will_do(others, limb, b, modulus)
}

spec fn fold_of(columns: [Int; 6], shorts: [Int]) -> Int {
  require shorts.size == 4

  joined(columns[0], columns[1], 0) + dot(columns[2..], shorts)
}

proof fn short_numbers_stand_in(columns: [Int; 6], shorts: [Int], modulus: Int) {
  require shorts.size == 4,
    every k in 0..4 { is_short_number(shorts[k], k + 2, modulus, triple_width) }
  claim modulo(fold_of(columns, shorts), modulus) == modulo(columns_value(columns), modulus)

  (p2, p3, p4, p5) = (
    two_to(2 * triple_width),
    two_to(3 * triple_width),
    two_to(4 * triple_width),
    two_to(5 * triple_width),
  )
  (s2, s3, s4, s5) = (shorts[0], shorts[1], shorts[2], shorts[3])
  factor_is_replaced(fold_of(columns, [0, s3, s4, s5]), columns[2], s2, p2, modulus)
  factor_is_replaced(fold_of(columns, [p2, 0, s4, s5]), columns[3], s3, p3, modulus)
  factor_is_replaced(fold_of(columns, [p2, p3, 0, s5]), columns[4], s4, p4, modulus)
  factor_is_replaced(fold_of(columns, [p2, p3, p4, 0]), columns[5], s5, p5, modulus)
}

proof fn fold_keeps_remainder(columns: [Int; 6], rows: [[Int; 2]; 4], modulus: Int) {
  require are_reducible(columns), every k in 0..4 { is_fold(rows[k], k + 2, modulus) }
  require folded(columns, rows) returns _
  claim will_do(folded(columns, rows), columns_value(columns), modulus)

  (a, b, c, d) = (lowered(rows[0]), lowered(rows[1]), lowered(rows[2]), lowered(rows[3]))
  dot_is_within(columns[2..], [a[0], b[0], c[0], d[0]], 3 << 51, triple_base / 2)
  dot_is_within(columns[2..], [a[1], b[1], c[1], d[1]], 3 << 51, 1 << 38)
  shorts: [Int] = [
    short_number(rows[0]),
    short_number(rows[1]),
    short_number(rows[2]),
    short_number(rows[3]),
  ]
  rest = folded(columns, rows)
  prove joined(rest[0], rest[1], rest[2]) == fold_of(columns, shorts)
  prove 2 * rest[2].abs() < triple_base
  short_numbers_stand_in(columns, shorts, modulus)
}

// The quotient, with the fourth limb that the code has no need for.
spec fn whole_quotient(columns: [Int; 6], reciprocal: [Int; 4]) -> Int {
  (high, r) = (columns[2..], lowered(reciprocal))
  (dot(high, [r[3], r[2], r[1], r[0]]) >> triple_width)
    + joined(dot(high, [0, r[3], r[2], r[1]]), dot(high, [0, 0, r[3], r[2]]), columns[5] * r[3])
}

proof fn quotient_has_low_limbs(columns: [Int; 6], reciprocal: [Int; 4]) {
  spec limbs = quotient_of(columns, reciprocal)
  spec r = lowered(reciprocal)

  require are_reducible(columns), are_lifted(reciprocal)
  require quotient_of(columns, reciprocal) returns _

  claim whole_quotient(columns, reciprocal)
    == joined(limbs[0], limbs[1], limbs[2]) + radix() * ((columns[5] * r[3]) >> triple_width)
  claim max(limbs[0].abs(), limbs[1].abs()) <= (3 << 50) + triple_base

  dot_is_within(columns[2..], [r[3], r[2], r[1], r[0]], 3 << 51, triple_base / 2)
  dot_is_within(columns[2..], [0, r[3], r[2], r[1]], 3 << 51, triple_base / 2)
}

// The estimate leaves out the five lowest columns of the product, and the low part of the sixth.
proof fn estimate_loses_little(columns: [Int; 6], reciprocal: [Int; 4]) {
  spec square = radix() * radix()

  require are_reducible(columns), are_lifted(reciprocal)

  claim (
    columns_value(columns) * reciprocal_in(reciprocal)
      - whole_quotient(columns, reciprocal) * square
  ).abs() <= 82 * square

  r = lowered(reciprocal)
  digits: [Int] = [r[3], r[2], r[1], r[0]]
  dot_is_within(columns[1..5], digits, 5 << 51, triple_base / 2)
}

// What's left of a number once its high limbs have been dropped, in units of R.
spec fn above_radix(columns: [Int; 6], q: [Int; 3], m: [Int]) -> Int {
  require m.size == 3

  joined(columns[3], columns[4], columns[5])
    + ((q[0] * m[2] + q[1] * m[1] + q[2] * m[0]) >> triple_width)
    + joined(q[1] * m[2] + q[2] * m[1], q[2] * m[2], 0)
}

proof fn rest_has_low_limbs(columns: [Int; 6], q: [Int; 3], divisor: Lifted) {
  spec rest = less_multiple(columns, q, divisor.negated_multiple)
  spec m = lowered(divisor.negated_multiple)

  require are_reducible(columns), are_lifted(divisor.negated_multiple)
  require max(q[0].abs(), q[1].abs()) <= (3 << 50) + triple_base
  require less_multiple(columns, q, divisor.negated_multiple) returns _

  claim max(rest[0].abs(), rest[1].abs()) <= 1 << 53
  claim columns_value(columns) - joined(q[0], q[1], q[2]) * multiple_in(divisor)
    == joined(rest[0], rest[1], rest[2]) + radix() * above_radix(columns, q, m)

  dot_is_within([q[0], 0, 0, 0], [m[0], 0, 0, 0], 7 << 50, triple_base / 2)
  dot_is_within([q[0], q[1], 0, 0], [m[1], m[0], 0, 0], 7 << 50, triple_base / 2)
}

// A small number is all in its low three limbs.
proof fn low_limbs_will_do(rest: [Int; 3], above: Int, number: Int, modulus: Int) {
  spec small = joined(rest[0], rest[1], rest[2]) + radix() * above

  require max(rest[0].abs(), rest[1].abs()) <= 1 << 53, 8 * small.abs() <= 3 * radix()
  require modulo(small, modulus) == modulo(number, modulus)

  claim will_do(rest, number, modulus)

  prove (rest[2] + triple_base / 2) >> triple_width == -above
}

// The quotient is out by at most 179, where the multiple is under R/512.
proof fn quotient_leaves_little(columns: [Int; 6], divisor: Lifted, modulus: Int) {
  spec number = columns_value(columns)
  spec quotient = whole_quotient(columns, divisor.reciprocal)
  spec rest = number - quotient * multiple_in(divisor)

  require are_reducible(columns), is_divisor(divisor, modulus)

  claim 8 * rest.abs() <= 3 * radix() and modulo(rest, modulus) == modulo(number, modulus)

  estimate_loses_little(columns, divisor.reciprocal)
  quotient_is_close(
    number,
    quotient,
    reciprocal_in(divisor.reciprocal),
    multiple_in(divisor),
    radix() * radix(),
    82,
    97,
  )
  remainder_will_do(number, -quotient, multiple_in(divisor), modulus)
}

proof fn division_keeps_remainder(columns: [Int; 6], divisor: Lifted, modulus: Int) {
  spec q = quotient_of(columns, divisor.reciprocal)
  spec rest = less_multiple(columns, q, divisor.negated_multiple)

  require are_reducible(columns), is_divisor(divisor, modulus)
  require quotient_of(columns, divisor.reciprocal) returns _
  require less_multiple(columns, q, divisor.negated_multiple) returns _

  claim will_do(rest, columns_value(columns), modulus)

  quotient_has_low_limbs(columns, divisor.reciprocal)
  rest_has_low_limbs(columns, q, divisor)
  quotient_leaves_little(columns, divisor, modulus)
  fourth = (columns[5] * lowered(divisor.reciprocal)[3]) >> triple_width
  big.multiply_both_sides(
    multiple_in(divisor),
    whole_quotient(columns, divisor.reciprocal),
    joined(q[0], q[1], q[2]) + radix() * fourth,
  )
  above = above_radix(columns, q, lowered(divisor.negated_multiple)) - fourth * multiple_in(divisor)
  low_limbs_will_do(rest, above, columns_value(columns), modulus)
}
