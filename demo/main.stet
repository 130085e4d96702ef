// Finds Mersenne primes, and the last digits of a huge Fibonacci number.

import big { Nat }
import modfit { Modulus }

// The Lucas-Lehmer test: for an odd prime p, 2^p - 1 is prime if p - 2 steps of s * s - 2 take 4
// to 0.
fn is_mersenne_prime(exponent: Size) -> Bool {
  power = Nat.from_u64(1).shl(exponent)
  var modulus = Modulus.new(power.to_integer().sub_int(1).magnitude)
  two = modulus.load_int(2)
  var s = modulus.load_int(4)
  for _ in 0..exponent - 2 { s = modulus.sub(modulus.square(s), two) }
  modulus.is_zero(s)
}

fn is_prime(n: Int) -> Bool {
  for divisor in 2..=n.isqrt() {
    if n % divisor == 0 { return false }
  }

  n >= 2
}

// Doubles n by F(2n) = F(n) * (2 F(n + 1) - F(n)) and F(2n + 1) = F(n)^2 + F(n + 1)^2.
fn fibonacci(edit modulus: Modulus, n: Size) -> Nat {
  var current = modulus.load_int(0), next = modulus.load_int(1), squares = modulus.new_sum()
  for bit in reverse 0..n.bit_width() {
    modulus.add_product(edit squares, current, current)
    modulus.add_product(edit squares, next, next)
    current = modulus.mul(modulus.sub(modulus.scale(next, 2), current), current)
    next = modulus.drain(edit squares)
    if (n >> bit) % 2 == 1 { (current, next) = (next, modulus.add(current, next)) }
  }

  modulus.finish(current)
}

fn main() {
  var exponents = List<Int>()
  for exponent in 3..2500 {
    if is_prime(exponent) and is_mersenne_prime(exponent) { exponents.push(exponent) }
  }

  Console.print("2^p - 1 is prime for p in {exponents}")

  var modulus = Modulus.new(Nat.from_u64(10).pow(60))
  digits = fibonacci(edit modulus, 1_000_000_000_000_000).decimal().pad_start(60, '0')
  Console.print("Fibonacci number 10^15 ends in {digits}")
  Console.print("That used the {modulus.plan} plan and {modulus.carry_passes()} extra carry passes")
}
