import random
import ./helpers { from_powers, random_number }

test "well-known special primes are folded" {
  modulus = each(
    from_powers([127], [0]),
    from_powers([255], [4, 1, 0]),               // Curve25519
    from_powers([256], [32, 9, 8, 7, 6, 4, 0]),  // secp256k1
    from_powers([256, 192, 96], [224, 0]),       // P-256
    from_powers([384, 32], [128, 96, 0]),        // P-384
    from_powers([448], [224, 0]),                // Curve448
    from_powers([2209, 2208, 0]),                // 3 * 2^2208 + 1
  )

  expect plan_for(modulus) == :folding
}

test "close means that the distance has at most half as many bits" {
  var rng = random.new(1)
  power = from_powers([399])
  expect plan_for(power.add(random_number(edit rng, 200))) == :folding
  expect plan_for(power.add(random_number(edit rng, 201))) == :barrett
  expect plan_for(try power.shl(1).checked_sub(random_number(edit rng, 200))) == :folding
  expect plan_for(try power.shl(1).checked_sub(random_number(edit rng, 201))) == :barrett
}

test "a long modulus isn't folded if its whole low half is busy" {
  var rng = random.new(1)
  expect plan_for(from_powers([262_144]).add(random_number(edit rng, 131_072))) == :barrett
}

test "a close modulus's distance has signed bits in at most 32 words, however far apart" {
  gap = each(64, 640)
  places: List<Size> = List.filled_by(33, i => i * gap)
  expect plan_for(from_powers([50_000], places[..32])) == :folding
  expect plan_for(from_powers([50_000], places)) == :barrett
}

test "few means at most eight signed bits" {
  expect plan_for(from_powers([900, 700, 500, 300], [800, 600, 400, 200])) == :folding
  expect plan_for(from_powers([900, 700, 500, 300, 1], [800, 600, 400, 200])) == :barrett
}

fn fewest_powers(n: Int) -> Int {
  if n <= 1 { return n }
  if n % 2 == 0 {
    fewest_powers(n / 2)
  } else {
    1 + min(fewest_powers(n - 1), fewest_powers(n + 1))
  }
}

test "signed bits are counted as a search would count them" (n: u16) {
  expect signed_bits(Nat.from_u64(n)).count_ones() == fewest_powers(n)
}
