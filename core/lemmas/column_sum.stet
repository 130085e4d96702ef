// Lemmas for column_sum.stet.

part of column_sum

proof fn zeros_are_zero(sum: ColumnSum, layout: Layout) {
  require sum.is_sound(0, layout)
  claim sum.is_zero(layout)
}

// The columns' remainder depends only on their low half, and on the remainder of their high half.
proof fn halves_join(columns: [F64], low: [F64], high: [F64], engine: VectorEngine) {
  spec layout = engine.layout
  spec n = layout.size
  spec modulus = engine.modulus.value()
  spec radix = two_to(n * layout.width)

  require columns.size >= 2 * n, min(low.size, high.size) >= n
  require every i in 0..n {
    identical(columns[i], low[i]) and identical(columns[n + i], high[i])
  }

  claim modulo(layout.columns_value(columns), modulus)
    == modulo(layout.number_in(low) + radix * modulo(layout.number_in(high), modulus), modulus)

  limbs_split(wholes(columns), n, 2 * n, layout.width)
  same_limbs(wholes(columns), wholes(low), n, layout.width)
  same_limbs(wholes(columns)[n..], wholes(high), n, layout.width)
  remainder_will_do(layout.number_in(low), radix, layout.number_in(high), modulus)
}
