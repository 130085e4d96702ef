// A caller that loads two numbers, multiplies them and finishes the product.

import big { Nat }
import modfit { Modulus }

fn product(edit m: Modulus, a: Nat, b: Nat) -> Nat {
  claim if m.value.bit_length() <= 85 { result.value() == a.value() * b.value() % m.value.value() }

  m.finish(m.mul(m.load(a), m.load(b)))
}

fn main() {
  var m = Modulus.new(Nat.from_u64(101))
  Console.print("{product(edit m, Nat.from_u64(20), Nat.from_u64(30))}")
}
