// Inverts a whole list for the cost of one inverse.

part of modfit

// Names the first residue in a list that has no inverse. Its position is counted from 0, and the
// divisor is the greatest that it and the modulus have in common.
pub data NoInverseAt { position: Size, divisor: Nat }

NoInverseAt is Shown {
  fn text(self) -> Text {
    "residue {@position} has no inverse, since it shares the divisor {@divisor} with the modulus"
  }
}

// Returns each residue's inverse, or fails for the first that has none. It only inverts their
// product, and gets the rest by three products each, which is Montgomery's trick.
pub fn Modulus.inverses(edit self, residues: [Residue]) -> List<Residue> fails NoInverseAt {
  spec is_covered = (old self).has_proved_products()
    and every a in residues { (old self).is_sound(a) }
  spec values = (old self).values_of(residues)
  spec modulus = (old @value).value()
  require residues.all(a => @owns(a))
  claim if succeeds { result.size == residues.size }
  claim if succeeds and is_covered {
    every i, a in residues { @inverts(result[i], a) }
  }

  claim if fails NoInverseAt(failure) and is_covered { failure.is_first_of(values, modulus) }

  // The two passes are proved apart, since one proof of both is too long for a caller to repeat.
  prove if is_covered { @list_stands_for(residues, values) }

  // Each answer starts as the product of the residues before it.
  var answers = List<Residue>()
  product = @push_products(edit answers, residues)
  inverse = @inverse(product) catch _ { fail @first_failure(residues, answers) }
  @turn_into_inverses(edit answers, residues, inverse)
  answers
}

// Pushes the product of the residues before each one, and returns the product of them all.
fn Modulus.push_products(edit self, edit products: List<Residue>, residues: [Residue]) -> Residue {
  spec values = (old self).values_of(residues)
  spec is_covered =
    (old self).has_proved_products() and (old self).list_stands_for(residues, values)
  proved require products.size == 0
  claim products.size == residues.size
  claim if is_covered {
    @are_running_products(products, values, residues.size)
      and @is_running_product(result, values, residues.size)
  }

  var product = @load_int(1)
  products.reserve(residues.size)
  for i, a in residues {
    invariant products.size == i
    invariant if is_covered { @are_running_products(products, values, i) }
    invariant if is_covered { @is_running_product(product, values, i) }

    proof @item_has_its_value(residues, values, i)
    products.push(product)
    product = @mul(product, a)
    proof @product_grows(product, values, i)
  }

  product
}

// Turns those products into the residues' inverses, given the inverse of the product of them all.
fn Modulus.turn_into_inverses(
  edit self,
  edit answers: List<Residue>,
  residues: [Residue],
  take inverse: Residue,
) {
  spec values = (old self).values_of(residues)
  spec is_covered = (old self).has_proved_products()
    and (old self).list_stands_for(residues, values)
    and (old self).are_running_products(old answers, values, residues.size)
    and (old self).inverts_product(old inverse, values, residues.size)
  proved require answers.size == residues.size
  claim answers.size == residues.size
  claim if is_covered {
    every i in 0..residues.size { @inverts(answers[i], residues[i]) }
  }

  for i in reverse 0..residues.size {
    invariant answers.size == residues.size
    invariant if is_covered { @are_running_products(answers, values, i) }
    invariant if is_covered { @inverts_product(inverse, values, i) }
    invariant if is_covered {
      every k in i..residues.size { @inverts(answers[k], residues[k]) }
    }

    proof @item_has_its_value(residues, values, i)
    @take_factor(edit answers[i], edit inverse, residues[i])
  }
}

// Takes a factor out of the inverse of `product * factor`. That leaves the product's inverse, and
// the factor's own goes in the product's place.
inline fn Modulus.take_factor(
  edit self,
  edit product: Residue,
  edit inverse: Residue,
  factor: Residue,
) {
  spec modulus = (old @value).value()
  spec product_value = (old self).value_of(old product)
  spec factor_value = (old self).value_of(factor)
  spec inverse_value = (old self).value_of(old inverse)
  claim if @has_proved_products()
      and @is_sound(old product)
      and @is_sound(old inverse)
      and @is_sound(factor)
      and are_inverses(modulo(product_value * factor_value, modulus), inverse_value, modulus) {
    @inverts(product, factor)
      and @is_sound(inverse)
      and are_inverses(product_value, @value_of(inverse), modulus)
  }

  proof {
    inverse_of_factor(factor_value, product_value, inverse_value, modulus)
    inverse_of_factor(product_value, factor_value, inverse_value, modulus)
  }

  // The inverse is on the right of both, so that a long one is only transformed once.
  product = @mul(product, inverse)
  inverse = @mul(factor, inverse)
}

// Finds the first residue with no inverse, by bisecting the products of those before each one.
fn Modulus.first_failure(self, residues: [Residue], products: [Residue]) -> NoInverseAt {
  spec values = @values_of(residues)
  spec modulus = @value.value()
  spec is_covered = @are_running_products(products, values, residues.size)
    and gcd(product_of(values, values.size, modulus), modulus) != 1
  claim if is_covered { result.is_first_of(values, modulus) }

  var low = 0, high = residues.size
  while high - low > 1 {
    invariant 0 <= low <= high <= residues.size
    invariant if is_covered {
      gcd(product_of(values, low, modulus), modulus) == 1
        and gcd(product_of(values, high, modulus), modulus) != 1
    }

    middle = (low + high) / 2
    if @bezout(products[middle]).is_inverse() { low = middle } else { high = middle }
  }

  proof coprime_factors(values, low, modulus)
  proof coprime_factors(values, high, modulus)
  NoInverseAt { position: low, divisor: @bezout(residues[low]).divisor }
}
