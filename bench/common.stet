// The moduli, the timing and the tables that the benchmarks share.

import big { Nat }
import random { Rng }
import unicode

pub fn power(exponent: Size) -> Nat { Nat.from_u64(1).shl(exponent) }

pub fn minus(a: Nat, b: Nat) -> Nat { a.checked_sub(b) else panic("b is the smaller") }

pub fn random_bits(edit rng: Rng, bits: Size) -> Nat {
  Nat.from_bytes(rng.bytes(bits.ceil_div(8))).low_bits(bits)
}

// Returns a random number of exactly `bits` bits.
pub fn dense(bits: Size, seed: Int = 0) -> Nat {
  var rng = random.new(seed)
  random_bits(edit rng, bits).low_bits(bits - 1).add(power(bits - 1))
}

// Both whole jobs and single calls are timed under these, which are all folded.
pub fn well_known_moduli() -> List<(Text, Nat)> {
  one = power(0)
  [
    ("2^255 - 19", minus(power(255), Nat.from_u64(19))),
    ("P-256", minus(power(256).add(power(192)).add(power(96)), power(224).add(one))),
    ("2^521 - 1", minus(power(521), one)),
    ("2^2203 - 1", minus(power(2203), one)),
    ("3 * 2^2208 + 1", power(2209).add(power(2208)).add(one)),
    ("2^44497 - 1", minus(power(44_497), one)),
  ]
}

pub fn moduli_for_calls() -> List<(Text, Nat)> {
  one = power(0)
  var named = well_known_moduli()
  named.push(("2^61 - 1", minus(power(61), one)))
  named.push(("2^448 - 2^224 - 1", minus(power(448), power(224).add(one))))
  named.sort_by(((_, value)) => value.bit_length())
  for bits in [64, 256, 1024, 2048, 4096, 16_384, 65_536] {
    named.push(("{bits} random bits", dense(bits)))
  }

  named
}

// Returns the average time of `count` calls. Each is told how many came before it.
pub fn nanoseconds(count: Size, call: fn(Size)) -> F64 {
  start = Clock.monotonic()
  for i in 0..count { call(i) }
  (Clock.monotonic() - start).float_seconds() * 1e9 / F64(count)
}

// Returns the best of each time that a round gives, which is the one that was least disturbed. The
// calls in a round take turns, so that a busy spell on the machine slows them all alike.
pub fn best_times<n>(rounds: Size, time_round: fn(Size) -> [F64; n]) -> [F64; n] {
  var best = [F64.infinity(); n]
  for round in 0..rounds {
    for i, time in time_round(round) { best[i] = min(best[i], time) }
  }

  best
}

// The first few columns are labels, which line up on the left. The rest line up on the right.
pub fn table_of(rows: [List<Text>], labels: Size) -> Text {
  alignments: List<unicode.Align> =
    List.filled_by(rows[0].size, column => if column < labels { :left } else { :right })
  unicode.format_table(rows, alignments)
}
