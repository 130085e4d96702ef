// Times each plan on moduli of several shapes, beside big's multiplication and division. Each time
// is in nanoseconds for one operation, in a chain where it needs the result of the one before.

import big { Nat }
import modfit { Modulus, Plan }
import unicode
import ./common { dense, elapsed, moduli }

const rounds = 200
const round_time = 400us

// `run` is given how many operations to do. The best round is the one that was least disturbed.
fn nanoseconds(run: fn(Int)) -> Text {
  var count = 1
  while elapsed(() => run(count)) < round_time { count *= 2 }
  var best = elapsed(() => run(count))
  for _ in 1..rounds { best = min(best, elapsed(() => run(count))) }
  (best.micros() * 1000 / count).with_commas()
}

fn row(name: Str, value: Nat) -> List<Text> {
  var modulus = Modulus.new(value) catch _ { panic("no modulus here is 0") }
  other_plan: Plan = if modulus.plan is :folding { :barrett } else { :folding }
  var other = Modulus.new(value, other_plan) catch _ { panic("no modulus here is 0") }
  var number = dense(value.bit_length(), seed: 1)
  var x = modulus.load(number), other_x = other.load(number), sum = modulus.new_sum()
  y = modulus.square(x)
  other_y = other.square(other_x)
  factor = modulus.finish(y)
  [
    name,
    modulus.plan.name,
    nanoseconds(count => for _ in 0..count { x = modulus.mul(x, y) }),
    nanoseconds(count => for _ in 0..count { x = modulus.square(x) }),
    nanoseconds(count => for _ in 0..count { modulus.add_product(edit sum, x, y) }),
    nanoseconds(count => for _ in 0..count { x = modulus.add(x, y) }),
    nanoseconds(count => for _ in 0..count { other_x = other.mul(other_x, other_y) }),
    nanoseconds(
      count => for _ in 0..count {
        number = big.mul_mod(number, factor, value) else panic("no modulus here is 0")
      }
    ),
  ]
}

fn main() {
  var rows: List<List<Text>> = [
    ["modulus", "plan", "mul", "square", "add_product", "add", "other plan's mul", "big.mul_mod"],
  ]

  for (name, value) in moduli() { rows.push(row(name, value)) }
  alignments: List<unicode.Align> =
    List.filled_by(8, column => if column < 2 { :left } else { :right })
  Console.print(unicode.format_table(rows, alignments))
}
