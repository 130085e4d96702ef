// A caller that loads a number, squares it and finishes it.

import big { Nat }
import modfit { Modulus }

fn square(edit m: Modulus, n: Nat) -> Nat {
  claim if m.value.bit_length() <= 85 { result.value() == n.value() * n.value() % m.value.value() }

  m.finish(m.square(m.load(n)))
}

fn main() {
  var m = Modulus.new(Nat.from_u64(101))
  Console.print("{square(edit m, Nat.from_u64(12))}")
}
