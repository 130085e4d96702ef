import random { Rng }
import ../core/helpers { ModulusBits, Pattern, Shape, sample_modulus }
import ../limbs/rows { max_bound }
import ../products/multiplier { Multiplier }
import ./barrett { layout_for }
import ./checks { expect_reduces }

fn expect_reduces_any(edit rng: Rng, modulus: Nat, pattern: Pattern) {
  layout = layout_for(modulus)
  :fourier(fresh) = Multiplier.new(layout) else panic("the modulus is long")
  var transformer = copy fresh, barrett = LongBarrett.new(modulus, layout, fresh.fourier)
  for bound in [max_bound, layout.carried] {
    expect_reduces(edit rng, modulus, layout, pattern, bound, (edit result, edit columns) => {
      barrett.reduce(edit result, edit columns, edit transformer)
    })
  }
}

test "full columns keep their remainder" (
  seed: u64,
  shape: Shape,
  bits: ModulusBits,
  pattern: Pattern,
) {
  var rng = random.new(seed)
  expect_reduces_any(edit rng, sample_modulus(edit rng, shape, 4370 + 4 * bits), pattern)
}

test "a modulus may fill a layout" {
  var rng = random.new(1)
  bits = each(128 * 36, 128 * 48, 256 * 36) - 55
  modulus = sample_modulus(edit rng, each(Shape.power_of_two, :all_ones, :dense), bits)
  expect_reduces_any(edit rng, modulus, each(Pattern.all))
}
