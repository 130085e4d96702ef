import big { Nat }
import modfit { Modulus, Plan, ZeroModulus }
import ../core/helpers { from_powers }
import ./common { nat }

test "zero isn't a modulus" { expect Modulus.new(Nat.zero()) fails ZeroModulus {} }

test "the plan fits the modulus, unless another is asked for" {
  mersenne = from_powers([521], [0])
  expect Modulus.new(mersenne).plan == :folding
  expect Modulus.new(mersenne, :barrett).plan == :barrett
  expect Modulus.new(nat(10).pow(100)).plan == :barrett
  expect Modulus.new(nat(10).pow(100), :folding).plan == :folding
}

test "2^127 - 1 is folded, though Barrett is quicker and gives the same answer" {
  value = from_powers([127], [0])
  expect Modulus.new(value).plan == :folding

  var modulus = Modulus.new(value, each(Plan.all))
  expect modulus.finish(modulus.square(modulus.load(nat(1).shl(64)))) == nat(2)
}
