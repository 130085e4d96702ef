// Inverses, division and halving.

part of modfit

// The divisor is the greatest that the residue and the modulus have in common, and is more than 1.
pub data NoInverse { divisor: Nat }

NoInverse is Shown {
  fn text(self) -> Text {
    "the residue has no inverse, since it shares the divisor {@divisor} with the modulus"
  }
}

// The same for the first such residue in a list, whose position is counted from 0.
pub data NoInverseAt { position: Size, divisor: Nat }

NoInverseAt is Shown {
  fn text(self) -> Text {
    "residue {@position} has no inverse, since it shares the divisor {@divisor} with the modulus"
  }
}

// Under an even modulus, twice any number leaves an even remainder.
pub data NoHalf {}

NoHalf is Shown {
  fn text(self) -> Text {
    "the residue has no half, since it's odd and the modulus is even"
  }
}

// Returns the residue that gives 1 when it's multiplied by a.
pub fn Modulus.inverse(self, a: Residue) -> Residue fails NoInverse {
  require @owns(a)
  claim fails == (@divisor_of(a) != 1)
  claim if fails NoInverse(failure) { failure.divisor.value() == @divisor_of(a) }
  claim if succeeds { @inverts(result, a) }

  found = @bezout(a)
  if not found.is_inverse() { fail NoInverse { divisor: found.divisor } }
  proof remainder_will_do(0, @value_of(a), found.factor.value(), @value.value())
  @load_integer(found.factor)
}

// Multiplies a by the inverse of b. It fails if there's none, even where some quotient would fit.
pub fn Modulus.div(edit self, take a: Residue, b: Residue) -> Residue fails NoInverse {
  require @owns(a), @owns(b)
  claim fails == (@divisor_of(b) != 1)
  claim if fails NoInverse(failure) { failure.divisor.value() == @divisor_of(b) }
  claim if succeeds and @has_proved_products() and @is_sound(a) {
    @is_sound(result) and @reduced(@value_of(result) * @value_of(b)) == @value_of(a)
  }

  inverse = @inverse(b)
  proof divisors.quotient_times_divisor(
    @value_of(a),
    @value_of(b),
    @value_of(inverse),
    @value.value(),
  )
  @mul(a, inverse)
}

// Halves the true remainder, after adding the modulus if that remainder is odd. So of the two
// halves that an even remainder has under an even modulus, it returns the smaller.
pub fn Modulus.halve(self, a: Residue) -> Residue fails NoHalf {
  spec number = @value_of(a)
  spec modulus = @value.value()
  require @owns(a)
  claim fails == (number % 2 == 1 and modulus % 2 == 0)
  claim if succeeds {
    @is_sound(result) and @value_of(result) == (number + number % 2 * modulus) / 2
  }

  // Twice a half is what was halved, and the call only fails if no number would do.
  claim if succeeds { @reduced(2 * @value_of(result)) == number }
  claim if fails {
    every half: Int { @reduced(2 * half) != number }
  }

  remainder = @finish(a)
  even = if remainder.is_odd() { remainder.add(@value) } else { remainder }
  if even.is_odd() { fail NoHalf {} }
  @load(even.shr(1))
}

// Returns each residue's inverse, or fails for the first that has none. It only inverts their
// product, and gets the rest by three products each, which is Montgomery's trick.
pub fn Modulus.inverses(edit self, residues: [Residue]) -> List<Residue> fails NoInverseAt {
  spec is_covered = (old self).has_proved_products()
    and every a in residues { (old self).is_sound(a) }
  spec values = (old self).values_of(residues)
  spec modulus = (old @value).value()
  require residues.all(a => @owns(a))
  claim if succeeds { result.size == residues.size }
  claim if succeeds and is_covered {
    every i, a in residues { @inverts(result[i], a) }
  }

  claim if fails NoInverseAt(failure) and is_covered { failure.is_first_of(values, modulus) }

  // The two passes are proved apart, since one proof of both is too long for a caller to repeat.
  prove if is_covered { @hold_values(residues, values) }

  // Each answer starts as the product of the residues before it.
  var answers = List<Residue>()
  product = @push_products(edit answers, residues)
  inverse = @inverse(product) catch _ { fail @first_failure(residues, answers) }
  @turn_into_inverses(edit answers, residues, inverse)
  answers
}

// Pushes the product of the residues before each one, and returns the product of them all.
fn Modulus.push_products(edit self, edit products: List<Residue>, residues: [Residue]) -> Residue {
  spec values = (old self).values_of(residues)
  spec is_covered = (old self).has_proved_products() and (old self).hold_values(residues, values)
  proved require products.size == 0
  claim products.size == residues.size
  claim if is_covered {
    @hold_products(products, values, residues.size) and @is_product(result, values, residues.size)
  }

  var product = @load_int(1)
  products.reserve(residues.size)
  for i, a in residues {
    invariant products.size == i
    invariant if is_covered { @hold_products(products, values, i) }
    invariant if is_covered { @is_product(product, values, i) }

    proof @holds_value(residues, values, i)
    products.push(product)
    product = @mul(product, a)
    proof @product_grows(product, values, i)
  }

  product
}

// Turns those products into the residues' inverses, given the inverse of the product of them all.
fn Modulus.turn_into_inverses(
  edit self,
  edit answers: List<Residue>,
  residues: [Residue],
  take inverse: Residue,
) {
  spec values = (old self).values_of(residues)
  spec is_covered = (old self).has_proved_products()
    and (old self).hold_values(residues, values)
    and (old self).hold_products(old answers, values, residues.size)
    and (old self).inverts_product(old inverse, values, residues.size)
  proved require answers.size == residues.size
  claim answers.size == residues.size
  claim if is_covered {
    every i in 0..residues.size { @inverts(answers[i], residues[i]) }
  }

  for i in reverse 0..residues.size {
    invariant answers.size == residues.size
    invariant if is_covered { @hold_products(answers, values, i) }
    invariant if is_covered { @inverts_product(inverse, values, i) }
    invariant if is_covered {
      every k in i..residues.size { @inverts(answers[k], residues[k]) }
    }

    proof @holds_value(residues, values, i)
    @take_factor(edit answers[i], edit inverse, residues[i])
  }
}

// Takes a factor out of the inverse of `product * factor`. That leaves the product's inverse, and
// the factor's own goes in the product's place.
inline fn Modulus.take_factor(
  edit self,
  edit product: Residue,
  edit inverse: Residue,
  factor: Residue,
) {
  spec modulus = (old @value).value()
  spec product_value = (old self).value_of(old product)
  spec factor_value = (old self).value_of(factor)
  spec inverse_value = (old self).value_of(old inverse)
  claim if @has_proved_products()
      and @is_sound(old product)
      and @is_sound(old inverse)
      and @is_sound(factor)
      and are_inverses(modulo(product_value * factor_value, modulus), inverse_value, modulus) {
    @inverts(product, factor)
      and @is_sound(inverse)
      and are_inverses(product_value, @value_of(inverse), modulus)
  }

  proof {
    inverse_of_factor(factor_value, product_value, inverse_value, modulus)
    inverse_of_factor(product_value, factor_value, inverse_value, modulus)
  }

  // The inverse is on the right of both, so that a long one is only transformed once.
  product = @mul(product, inverse)
  inverse = @mul(factor, inverse)
}

// Says whether the residues are sound, and stand for the values.
spec fn Modulus.hold_values(self, residues: [Residue], values: [Int]) -> Bool {
  opaque

  residues.size == values.size and every i in 0..residues.size {
    @is_sound(residues[i]) and @value_of(residues[i]) == values[i]
  }
}

proof fn Modulus.holds_value(self, residues: [Residue], values: [Int], i: Int) {
  require 0 <= i < residues.size
  claim if @hold_values(residues, values) {
    values.size == residues.size and @is_sound(residues[i]) and @value_of(residues[i]) == values[i]
  }
}

// Says whether a residue is sound, and is the product of the first `count` values.
spec fn Modulus.is_product(self, a: Residue, values: [Int], count: Int) -> Bool {
  @is_sound(a) and @value_of(a) == product_of(values, count, @value.value())
}

proof fn Modulus.product_grows(self, a: Residue, values: [Int], count: Int) {
  claim if 0 <= count < values.size
      and @holds(a, product_of(values, count, @value.value()) * values[count]) {
    @is_product(a, values, count + 1)
  }
}

spec fn Modulus.hold_products(self, products: [Residue], values: [Int], count: Int) -> Bool {
  count <= products.size and every i in 0..count { @is_product(products[i], values, i) }
}

spec fn Modulus.inverts_product(self, a: Residue, values: [Int], count: Int) -> Bool {
  @is_sound(a)
    and are_inverses(product_of(values, count, @value.value()), @value_of(a), @value.value())
}

// Finds the first residue with no inverse, by bisecting the products of those before each one.
fn Modulus.first_failure(self, residues: [Residue], products: [Residue]) -> NoInverseAt {
  spec values = @values_of(residues)
  spec modulus = @value.value()
  spec is_covered = @hold_products(products, values, residues.size)
    and gcd(product_of(values, values.size, modulus), modulus) != 1
  claim if is_covered { result.is_first_of(values, modulus) }

  var low = 0, high = residues.size
  while high - low > 1 {
    invariant 0 <= low <= high <= residues.size
    invariant if is_covered {
      gcd(product_of(values, low, modulus), modulus) == 1
        and gcd(product_of(values, high, modulus), modulus) != 1
    }

    middle = (low + high) / 2
    if @bezout(products[middle]).is_inverse() { low = middle } else { high = middle }
  }

  proof coprime_factors(values, low, modulus)
  proof coprime_factors(values, high, modulus)
  NoInverseAt { position: low, divisor: @bezout(residues[low]).divisor }
}

fn Modulus.bezout(self, a: Residue) -> Bezout { extended_gcd(@finish(a), @value) }
