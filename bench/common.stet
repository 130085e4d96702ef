// What the benchmarks of single calls share.

import big { Nat }
import random

pub fn power(exponent: Size) -> Nat { Nat.from_u64(1).shl(exponent) }

pub fn minus(a: Nat, b: Nat) -> Nat { a.checked_sub(b) else panic("b is the smaller") }

pub fn dense(bits: Size, seed: Int = 0) -> Nat {
  var rng = random.new(seed)
  Nat.from_bytes(rng.bytes(bits.ceil_div(8))).low_bits(bits - 1).add(power(bits - 1))
}

pub fn moduli() -> List<(Text, Nat)> {
  one = power(0)
  var named: List<(Text, Nat)> = [
    ("2^61 - 1", minus(power(61), one)),
    ("2^255 - 19", minus(power(255), Nat.from_u64(19))),
    ("P-256", minus(power(256).add(power(192)).add(power(96)), power(224).add(one))),
    ("2^448 - 2^224 - 1", minus(power(448), power(224).add(one))),
    ("2^521 - 1", minus(power(521), one)),
    ("2^2203 - 1", minus(power(2203), one)),
    ("3 * 2^2208 + 1", power(2209).add(power(2208)).add(one)),
    ("2^44497 - 1", minus(power(44_497), one)),
  ]

  for bits in [64, 256, 1024, 2048, 4096, 16_384, 65_536] {
    named.push(("{bits} random bits", dense(bits)))
  }

  named
}

pub fn elapsed(run: fn()) -> Duration {
  start = Clock.monotonic()
  run()
  Clock.monotonic() - start
}
