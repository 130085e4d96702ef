// Plain arithmetic and sample data for limbs in floats. Nothing here calls the code that it checks.

import big { Integer }
import random { Rng }
import ../core/helpers { Pattern, sample_limbs }

pub fn int_of(limb: F64) -> Int {
  number = limb.to_int() else panic("a limb is too large")
  if F64(number) != limb { panic("a limb has a fraction") }
  number
}

pub fn value_of(limbs: [F64], width: Size) -> Integer {
  var value = Integer.from_int(0)
  for limb in reverse limbs { value = value.shl(width).add_int(int_of(limb)) }
  value
}

pub fn largest(limbs: [F64]) -> Int { limbs.map(limb => int_of(limb).abs()).max() else 0 }

// Returns `size` limbs, and zeros to fill their last row.
pub fn sample_words(edit rng: Rng, pattern: Pattern, size: Size, bound: Int) -> List<F64> {
  var words = sample_limbs(edit rng, pattern, size, bound).map(limb => F64(limb))
  words.grow_to(size.round_up(8), 0.0)
  words
}
