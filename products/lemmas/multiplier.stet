// Lemmas for multiplier.stet.

part of multiplier

proof fn rows_are_added(
  layout: Layout,
  after: [F64],
  before: [F64],
  sign: i32,
  product: [F64],
  a: [F64],
  b: [F64],
  bound: Bound,
) {
  require product.size <= after.size, after.size == before.size
  require every growth: Bound { is_product(layout, product, a, b, growth) }
  require are_sums(after[..product.size], before[..product.size], sign, product)
  require every k in product.size..after.size { identical(after[k], before[k]) }
  claim every growth: Bound { has_grown(layout, after, before, sign, a, b, bound, growth) } by {
    prove is_product(layout, product, a, b, growth)
    prove every k in 0..product.size {
      meaning.holds(after[k], meaning.whole(before[k]) + sign * meaning.whole(product[k]))
    }

    numbers_add(wholes(after), wholes(before), sign, wholes(product), 2 * layout.size, layout.width)
  }
}

proof fn rows_are_put(
  layout: Layout,
  after: [F64],
  before: [F64],
  update: Update,
  product: [F64],
  a: [F64],
  b: [F64],
) {
  require product.size == (2 * layout.size + lanes - 1) / lanes * lanes
  require product.size <= after.size, after.size == before.size
  require every bound: Bound { is_product(layout, product, a, b, bound) }
  require every k in product.size..after.size { identical(after[k], before[k]) }
  require match update {
    :set => every k in 0..product.size { identical(after[k], product[k]) }
    :add(sign) => are_sums(after[..product.size], before[..product.size], sign, product)
  }

  claim is_updated(layout, after, before, update, a, b)

  if update is :add(sign) {
    prove every bound: Bound {
      every growth: Bound { has_grown(layout, after, before, sign, a, b, bound, growth) }
    } by {
      rows_are_added(layout, after, before, sign, product, a, b, bound)
    }
  } else {
    same_limbs(wholes(after), wholes(product), 2 * layout.size, layout.width)
  }
}
