// Lemmas for triple.stet.

part of triple

pub proof fn limbs_join(limbs: [Int]) {
  claim if limbs.size >= 2 {
    number_in(limbs, 2, triple_width) == joined(limbs[0], limbs[1], 0)
  }

  claim if limbs.size >= 3 {
    number_in(limbs, 3, triple_width) == joined(limbs[0], limbs[1], limbs[2])
  }

  claim if limbs.size >= 4 {
    number_in(limbs, 4, triple_width) == joined(limbs[0], limbs[1], joined(limbs[2], limbs[3], 0))
  }
}

pub proof fn products_are_within(a: Triple, b: Triple, a_bound: Int, b_bound: Int) {
  require is_bounded(a, a_bound), is_bounded(b, b_bound)
  claim have_products_within(a, b, a_bound * b_bound)
}
