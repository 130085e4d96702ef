// Times each plan on moduli of several shapes, beside big's multiplication and division. Each time
// is in nanoseconds for one operation, in a chain where it needs the result of the one before.

import big { Nat }
import modfit { Modulus, Plan }
import random
import unicode

const rounds = 200
const round_time = 400us

fn power(exponent: Size) -> Nat { Nat.from_u64(1).shl(exponent) }

fn minus(a: Nat, b: Nat) -> Nat { a.checked_sub(b) else panic("b is the smaller") }

fn dense(bits: Size, seed: Int = 0) -> Nat {
  var rng = random.new(seed)
  Nat.from_bytes(rng.bytes(bits.ceil_div(8))).low_bits(bits - 1).add(power(bits - 1))
}

fn moduli() -> List<(Text, Nat)> {
  one = power(0)
  var named: List<(Text, Nat)> = [
    ("2^255 - 19", minus(power(255), Nat.from_u64(19))),
    ("P-256", minus(power(256).add(power(192)).add(power(96)), power(224).add(one))),
    ("2^448 - 2^224 - 1", minus(power(448), power(224).add(one))),
    ("2^521 - 1", minus(power(521), one)),
    ("2^2203 - 1", minus(power(2203), one)),
    ("3 * 2^2208 + 1", power(2209).add(power(2208)).add(one)),
    ("2^44497 - 1", minus(power(44_497), one)),
  ]

  for bits in [64, 256, 1024, 2048, 4096, 16_384, 65_536] {
    named.push(("{bits} random bits", dense(bits)))
  }

  named
}

// `run` is given how many operations to do. The best round is the one that was least disturbed.
fn nanoseconds(run: fn(Int)) -> Text {
  var count = 1
  while elapsed(() => run(count)) < round_time { count *= 2 }
  var best = elapsed(() => run(count))
  for _ in 1..rounds { best = min(best, elapsed(() => run(count))) }
  (best.micros() * 1000 / count).with_commas()
}

fn elapsed(run: fn()) -> Duration {
  start = Clock.monotonic()
  run()
  Clock.monotonic() - start
}

fn row(name: Str, value: Nat) -> List<Text> {
  var modulus = Modulus.new(value) catch _ { panic("no modulus here is 0") }
  other_plan: Plan = if modulus.plan is :folding { :barrett } else { :folding }
  var other = Modulus.new(value, other_plan) catch _ { panic("no modulus here is 0") }
  var number = dense(value.bit_length(), seed: 1)
  var x = modulus.load(number), other_x = other.load(number), sum = modulus.new_sum()
  y = modulus.square(x)
  other_y = other.square(other_x)
  factor = modulus.finish(y)
  [
    name,
    modulus.plan.name,
    nanoseconds(count => for _ in 0..count { x = modulus.mul(x, y) }),
    nanoseconds(count => for _ in 0..count { x = modulus.square(x) }),
    nanoseconds(count => for _ in 0..count { modulus.add_product(edit sum, x, y) }),
    nanoseconds(count => for _ in 0..count { x = modulus.add(x, y) }),
    nanoseconds(count => for _ in 0..count { other_x = other.mul(other_x, other_y) }),
    nanoseconds(
      count => for _ in 0..count {
        number = big.mul_mod(number, factor, value) else panic("no modulus here is 0")
      }
    ),
  ]
}

fn main() {
  var rows: List<List<Text>> = [
    ["modulus", "plan", "mul", "square", "add_product", "add", "other plan's mul", "big.mul_mod"],
  ]

  for (name, value) in moduli() { rows.push(row(name, value)) }
  alignments: List<unicode.Align> =
    List.filled_by(8, column => if column < 2 { :left } else { :right })
  Console.print(unicode.format_table(rows, alignments))
}
