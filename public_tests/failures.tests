import modfit { Modulus, Plan }
import ./common { nat }

// Returns how a call's failure reads, or none if it succeeds.
fn message_from<E: Shown>(call: fn() fails E) -> Text? {
  call() catch failure { return "{failure}" }
  none
}

test "a zero modulus's failure says so, under either plan" {
  plan = each(Plan.all)
  expect message_from(() => { _ = Modulus.new(nat(0), plan) }) == "the modulus can't be zero"
}

test "a failure to invert or to halve says why" {
  var modulus = Modulus.new(nat(1000), each(Plan.all))
  [three, seven, twelve] = [modulus.load_int(3), modulus.load_int(7), modulus.load_int(12)]
  expect message_from(() => { _ = modulus.inverse(modulus.load_int(15)) })
    == "the residue has no inverse, since it shares the divisor 5 with the modulus"
  expect message_from(() => { _ = modulus.inverses([three, seven, twelve]) })
    == "residue 2 has no inverse, since it shares the divisor 4 with the modulus"
  expect message_from(() => { _ = modulus.halve(seven) })
    == "the residue has no half, since it's odd and the modulus is even"
}
