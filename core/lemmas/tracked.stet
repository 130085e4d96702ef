// What follows from the tracked bounds.

part of tracked

// What being sound comes to, for limbs in floats.
proof fn floats_are_number(a: Tracked, layout: Layout) {
  claim if a.words is not :triple(_) {
    a.value(layout) == layout.number_in(a.float_words())
      and a.is_sound(layout)
        == (layout.method is not :scalar
          and (a.words is :list(_)) == (layout.size > lanes)
          and layout.covers_digits(a.bound)
          and layout.is_number(a.float_words(), a.bound))
  }
}

// Working word by word gives a sum's remainder, or a multiple's.
proof fn words_add_up(total: Tracked, a: Tracked, factor: Int, b: Tracked, engine: Engine) {
  spec layout = engine.layout
  spec is_covered = engine.has_proved_sums()
    and a.is_sound(layout)
    and b.is_sound(layout)
    and total.is_wordwise_sum(a, factor, b)
    and layout.covers_digits(total.bound)
  claim if is_covered {
    total.stands_for(a.remainder(engine) + factor * b.remainder(engine), engine)
  }

  if is_covered {
    numbers_add(total.limbs(), a.limbs(), factor, b.limbs(), layout.size, layout.width)
    remainders_add(a.value(layout), factor, b.value(layout), engine.modulus.value())
  }
}

proof fn bounds_leave_room(a: [F64], b: [F64], a_bound: Bound, b_bound: Bound, layout: Layout) {
  spec weight = weight_of(a_bound, b_bound)

  require floats_round_right(), layout.method is :schoolbook(_), weight <= layout.max_weight
  require layout.is_number(a, a_bound), layout.is_number(b, b_bound)

  claim can_multiply(layout, a, b, layout.column_bound(weight))

  bases = in_bases(weight, layout.width)
  prove leave_room(
    FactorBounds { a: a_bound, b: b_bound, bases },
    layout,
    a,
    b,
    layout.column_bound(weight),
  )
}

// What a product can rely on, from its factors' bounds.
pub proof fn factors_fit(a: Tracked, b: Tracked, engine: Engine) {
  spec product = a.value(engine.layout) * b.value(engine.layout)

  require a.is_sound(engine.layout), b.is_sound(engine.layout)

  claim engine.reduced(product) == engine.reduced(a.remainder(engine) * b.remainder(engine))
  claim if a.words is :triple(x) and b.words is :triple(y) {
    triple.have_products_within(x, y, a.bound * b.bound)
      and product == triple.triple_value(x) * triple.triple_value(y)
  }

  claim if a.words is :triple(x)
      and b.words is :triple(y)
      and product_bound(a.bound, b.bound, engine.layout) is not none {
    triple.have_products_within(x, y, Int(triple.max_limb_product))
  }

  claim if floats_round_right()
      and engine.layout.method is :schoolbook(_)
      and product_bound(a.bound, b.bound, engine.layout) is some(bound) {
    can_multiply(engine.layout, a.float_words(), b.float_words(), bound)
  } by {
    bounds_leave_room(a.float_words(), b.float_words(), a.bound, b.bound, engine.layout)
  }

  remainders_multiply(a.value(engine.layout), b.value(engine.layout), engine.modulus.value())
  if a.words is :triple(x) and b.words is :triple(y) {
    products_are_within(x, y, a.bound, b.bound)
    limbs_join(x)
    limbs_join(y)
  }
}
