import random { Rng }
import ../core/helpers { Pattern, Shape, remainder, sample_limbs, sample_modulus }
import ../limbs/rows { max_bound }
import ../limbs/samples { heaviest_factor, value_of_ints }
import ./barrett
import ./folding

type TinyBits = Int where 1 <= it <= 129

// Reduces the heaviest columns of a product, and those of a full sum once they're carried.
fn expect_reduces_any(edit rng: Rng, modulus: Nat, pattern: Pattern) {
  (long, short) = (barrett.layout_for(modulus), folding.layout_for(modulus))
  var reducers: List<TripleReducer> = [TripleReducer.by_barrett(modulus, long)]
  if short.method is :scalar { reducers.push(TripleReducer.by_folding(modulus, short)) }

  bound = heaviest_factor(long)
  a = sample_limbs(edit rng, pattern, 3, bound)
  b = sample_limbs(edit rng, pattern, 3, bound)
  var full_sum: triple.Wide = [0; 5]
  for k, bases in sample_limbs(edit rng, pattern, 5, max_bound) {
    full_sum[k] = i128(bases) << triple_width
  }

  for reducer in reducers {
    for columns in [
      triple.spilled(triple.product([a[0], a[1], a[2]], [b[0], b[1], b[2]])),
      triple.carried(full_sum),
    ] {
      limbs = reducer.reduce(columns)
      expected = remainder(value_of_ints(columns, triple_width), modulus)
      expect remainder(value_of_ints(limbs, triple_width), modulus) == expected
      expect limbs.all(limb => limb.abs() <= long.carried)
    }
  }
}

test "the fullest columns keep their remainder" (
  seed: u64,
  shape: Shape,
  bits: TinyBits,
  pattern: Pattern,
) {
  var rng = random.new(seed)
  modulus = sample_modulus(edit rng, shape, bits)

  // Some shapes come out a little longer, and barrett.tests has those.
  expect (barrett.layout_for(modulus).method is :scalar) == (modulus.bit_length() <= 129)
  if modulus.bit_length() <= 129 { expect_reduces_any(edit rng, modulus, pattern) }
}

test "a modulus may be tiny, or fill three limbs under either plan" {
  var rng = random.new(1)
  modulus = sample_modulus(edit rng, each(Shape.power_of_two, :all_ones, :dense), each(1, 85, 129))
  expect_reduces_any(edit rng, modulus, each(Pattern.all))
}

test "a digit of just half a base is carried" {
  half = 1 << (triple_width - 1)
  expect lifted<2>([F64(half), 3.0]) == [-half << lift, 4 << lift]
}
