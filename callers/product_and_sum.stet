// A caller whose claim is about residues that it's passed, under a modulus that may be in floats.

import big { Nat }
import modfit { Modulus, Residue, floats_round_right }

// Returns t * x + c, which is a step of Horner's rule.
fn step(edit m: Modulus, t: Residue, x: Residue, c: Residue) -> Residue {
  spec are_sound = (old m).is_sound(t) and (old m).is_sound(x) and (old m).is_sound(c)
  claim if are_sound and m.value.bit_length() <= 1373 and floats_round_right() {
    m.is_sound(result)
      and m.value_of(result) == (m.value_of(t) * m.value_of(x) + m.value_of(c)) % m.value.value()
  }

  m.add(m.mul(t, x), c)
}

fn main() {
  var m = Modulus.new(Nat.from_u64(101))
  (t, x, c) = (m.load_int(20), m.load_int(30), m.load_int(7))
  Console.print("{m.finish(step(edit m, t, x, c))}")
}
