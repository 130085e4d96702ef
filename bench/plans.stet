// Times a product under folding, as a multiple of its time under Barrett reduction, for shapes of
// modulus that are folded. Pass the lengths to try, in bits.

import big { Nat }
import modfit { Modulus, Plan }
import ./common { best_times, dense, minus, nanoseconds, power, table_of }

const rounds = 30

fn shapes(bits: Size) -> List<(Text, Nat)> {
  [
    ("2^n - 1", minus(power(bits), power(0))),
    ("3 * 2^n + 1", power(bits - 1).add(power(bits - 2)).add(power(0))),
    ("5 signed bits", sparse(bits, 5)),
    ("8 signed bits", sparse(bits, 8)),
    ("1 word", less_words(bits, 1)),
    ("4 words", less_words(bits, 4)),
    ("8 words", less_words(bits, 8)),
    ("32 words", less_words(bits, 32)),
  ]
}

// Returns a number with `count` signed bits. Two are at the top, and the rest are evenly spread.
fn sparse(bits: Size, count: Size) -> Nat {
  var value = minus(power(bits), power(bits - 7))
  for i in 0..count - 2 { value = value.add(power(i * bits / (count - 2))) }
  value
}

// Returns 2^bits, less up to `count` random words that are spread over its lower half.
fn less_words(bits: Size, count: Size) -> Nat {
  room = max(bits / 128, 1)
  words = min(count, room)
  var value = power(bits)
  for i in 0..words {
    value = minus(value, dense(min(bits / 2, 64) - 1, seed: i).shl(64 * (i * room / words)))
  }

  value
}

fn product_time(edit modulus: Modulus, count: Size) -> F64 {
  var x = modulus.load(dense(modulus.value.bit_length(), seed: 1))
  y = modulus.square(x)
  nanoseconds(count, _ => { x = modulus.mul(x, y) })
}

fn multiple(value: Nat) -> Text {
  var chosen = Modulus.new(value), barrett = Modulus.new(value, :barrett)
  if chosen.plan is :barrett { return "not folded" }

  count = Int(1_000_000).ceil_div(value.bit_length()) + 3
  [best_chosen, best_barrett] =
    best_times(rounds, _ => [product_time(edit chosen, count), product_time(edit barrett, count)])

  (best_chosen / best_barrett).to_fixed(1)
}

fn main() {
  var rows: List<List<Text>> = [["bits"] + shapes(64).map(shape => shape.0)]
  for arg in Env.args() {
    bits = arg.to_int() else panic("each argument is a number of bits")
    rows.push(["{bits}"] + shapes(bits).map(shape => multiple(shape.1)))
  }

  Console.print(table_of(rows, labels: 0))
}
