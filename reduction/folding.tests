import random { Rng }
import ../core/helpers { ModulusBits, Pattern, Shape, from_powers, sample_modulus }
import ../core/plan { plan_for }
import ../limbs/layout { Span }
import ../limbs/rows { max_bound, put_rows, rows_of }
import ./checks { expect_reduces }

// Shorter moduli have three limbs, and triple_reducer.tests has those.
const shortest = 86

fn folding_for(modulus: Nat) -> Folding { Folding.new(modulus, layout_for(modulus)) }

// Reduces full columns. For a short product it does so in registers too, along with the largest
// that go without a carry pass.
fn expect_reduces_any(edit rng: Rng, modulus: Nat, pattern: Pattern) {
  folding = folding_for(modulus)
  layout = folding.layout
  expect_reduces(edit rng, modulus, layout, pattern, max_bound, (edit result, edit columns) => {
    folding.reduce(edit result, edit columns)
  })

  if layout.size > 2 * lanes { return }
  for bound in [max_bound, folding.max_uncarried] {
    expect_reduces(edit rng, modulus, layout, pattern, bound, (edit result, edit columns) => {
      if layout.size == 7 {
        put_rows(edit result, folding.reduced<7>(rows_of<2>(columns), bound))
      } else {
        put_rows(edit result, folding.reduced<14>(rows_of<4>(columns), bound))
      }
    })
  }
}

test "full columns keep their remainder" (
  seed: u64,
  shape: Shape,
  bits: ModulusBits,
  pattern: Pattern,
) {
  var rng = random.new(seed)
  expect_reduces_any(
    edit rng,
    sample_modulus(edit rng, shape, shortest + each(1, 3) * bits),
    pattern,
  )
}

test "a long product is folded a stride at a time" (
  seed: u64,
  shape: Shape,
  bits: ModulusBits,
  pattern: Pattern,
) {
  var rng = random.new(seed)
  modulus = sample_modulus(edit rng, shape, 4320 + 8 * bits)
  expect_reduces_any(edit rng, modulus, pattern)
}

test "a modulus may be short, or fill a layout that has no headroom to spare" {
  var rng = random.new(1)
  fullest = Span.all.map(span => span.size * span.widest) + [127 * 36, 127 * 48]
  bits = each([shortest] + fullest.map(bits => bits - spare_bits))
  modulus = sample_modulus(edit rng, each(Shape.power_of_two, :all_ones, :dense), bits)
  expect_reduces_any(edit rng, modulus, each(Pattern.all))
}

test "2^308 folds to 19 * 2^53 under 2^255 - 19" {
  folding = folding_for(from_powers([255], [4, 1, 0]))
  expect folding.layout.width * folding.layout.size == 308
  expect folding.groups.digits[0][1] == [0.0, 19.0 * 512.0, 0.0, 0.0, 0.0, 0.0, 0.0, 0.0]
}

test "rows of zero digits are skipped" {
  mersenne = folding_for(from_powers([9689], [0]))
  expect mersenne.groups.digits.size <= mersenne.stride / group_size + 2
  expect mersenne.groups.busy_strips.size <= mersenne.stride / lanes + 2
}

// A modulus with few signed bits may need a stride of digits for each of them.
const max_digits_per_limb = 600

test "where folding is chosen, its work on a limb doesn't grow with the modulus" (
  seed: u64,
  shape: Shape,
) {
  var rng = random.new(seed)
  bits = rng.between(50_000, 100_000)
  stray_bits: List<Size> = List.filled_by(each(0, rng.below(300)), _ => rng.below(bits / 2))
  modulus = sample_modulus(edit rng, shape, bits).add(from_powers(stray_bits))
  if plan_for(modulus) is :barrett { return }

  folding = folding_for(modulus)
  expect folding.groups.digits.size * group_size * lanes / folding.stride <= max_digits_per_limb
}

test "a power of two drops its high limbs" {
  folding = folding_for(from_powers([1000]))
  expect folding.groups.sources == [folding.layout.size - 1]
}
