test "Mersenne primes are told from the others" {
  expect is_mersenne_prime(each(3, 7, 61, 127, 521))
  expect not is_mersenne_prime(each(11, 67, 257))
}

test "Fibonacci number 300 is right to sixty digits" {
  var modulus = Modulus.new(Nat.from_u64(10).pow(60))
  expect fibonacci(edit modulus, 300).decimal()
    == "232244629420445529739893461909967206666939096499764990979600"
}
