// Plain arithmetic and sample data for limbs. Nothing here calls the code that it checks.

import big { Integer }
import random { Rng }
import ../core/helpers { Pattern, sample_limbs }
import ./layout { Layout }

pub fn int_of(limb: F64) -> Int {
  number = limb.to_int() else panic("a limb is too large")
  if F64(number) != limb { panic("a limb has a fraction") }
  number
}

pub fn value_of_ints(limbs: [Int], width: Size) -> Integer {
  var value = Integer.from_int(0)
  for limb in reverse limbs { value = value.shl(width).add_int(limb) }
  value
}

pub fn value_of(limbs: [F64], width: Size) -> Integer { value_of_ints(limbs.map(int_of), width) }

pub fn largest(limbs: [F64]) -> Int { limbs.map(limb => int_of(limb).abs()).max() else 0 }

// Returns `size` limbs, and zeros to fill their last row.
pub fn sample_words(edit rng: Rng, pattern: Pattern, size: Size, bound: Int) -> List<F64> {
  var words = sample_limbs(edit rng, pattern, size, bound).map(limb => F64(limb))
  words.grow_to(size.round_up(8), 0.0)
  words
}

// Returns the largest bound, in steps of 2^24, that both factors of a product may have. Their
// weight is that bound squared, in units of 2^48, and then 1 more for what's rounded off.
pub fn heaviest_factor(layout: Layout) -> Int { Int(u64(layout.max_weight - 1).isqrt() << 24) }
