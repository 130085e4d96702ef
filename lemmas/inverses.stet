// The terms and lemmas for inverting a list. A *running product* is that of the first few values.

part of modfit

// Says whether the residues are sound, and stand for the values.
spec fn Modulus.list_stands_for(self, residues: [Residue], values: [Int]) -> Bool {
  opaque

  residues.size == values.size and every i in 0..residues.size {
    @is_sound(residues[i]) and @value_of(residues[i]) == values[i]
  }
}

// `list_stands_for` is opaque, so a loop takes one item's share of it at a time.
proof fn Modulus.item_has_its_value(self, residues: [Residue], values: [Int], i: Int) {
  require 0 <= i < residues.size
  claim if @list_stands_for(residues, values) {
    values.size == residues.size and @is_sound(residues[i]) and @value_of(residues[i]) == values[i]
  }
}

// Says whether a residue is sound, and is the product of the first `count` values.
spec fn Modulus.is_running_product(self, a: Residue, values: [Int], count: Int) -> Bool {
  @is_sound(a) and @value_of(a) == product_of(values, count, @value.value())
}

proof fn Modulus.product_grows(self, a: Residue, values: [Int], count: Int) {
  claim if 0 <= count < values.size
      and @holds(a, product_of(values, count, @value.value()) * values[count]) {
    @is_running_product(a, values, count + 1)
  }
}

spec fn Modulus.are_running_products(self, products: [Residue], values: [Int], count: Int) -> Bool {
  count <= products.size and every i in 0..count { @is_running_product(products[i], values, i) }
}

spec fn Modulus.inverts_product(self, a: Residue, values: [Int], count: Int) -> Bool {
  @is_sound(a)
    and are_inverses(product_of(values, count, @value.value()), @value_of(a), @value.value())
}
