import random { Rng }
import ../core/helpers { Pattern, Shape, sample_modulus }
import ../limbs/layout { Span }
import ../limbs/rows { max_bound }
import ./checks { expect_reduces }

// Shorter moduli have three limbs, and triple_reducer.tests has those.
const shortest = 130
type ShortBits = Int where shortest <= it <= 3000

// Reduces full columns, and the largest that go without a carry pass.
fn expect_reduces_any(edit rng: Rng, modulus: Nat, pattern: Pattern) {
  layout = layout_for(modulus)
  var barrett = Barrett.new(modulus, layout)
  for bound in [max_bound, max(barrett.max_uncarried, 1)] {
    expect_reduces(edit rng, modulus, layout, pattern, bound, (edit result, edit columns) => {
      barrett.reduce(edit result, edit columns, bound)
    })
  }
}

test "full columns keep their remainder" (
  seed: u64,
  shape: Shape,
  bits: ShortBits,
  pattern: Pattern,
) {
  var rng = random.new(seed)
  expect_reduces_any(edit rng, sample_modulus(edit rng, shape, bits), pattern)
}

test "a modulus may be short, or fill a layout that has no headroom to spare" {
  var rng = random.new(1)
  span = each(Span.all)
  bits = each(shortest, (span.size + 1) * span.widest - spare_bits)
  modulus = sample_modulus(edit rng, each(Shape.power_of_two, :all_ones, :dense), bits)
  expect_reduces_any(edit rng, modulus, each(Pattern.all))
}
