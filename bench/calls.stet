// Times single calls on moduli of several shapes, beside big's multiplication and division. Each
// time is in nanoseconds for one call, in a chain where it needs the result of the one before.

import big { Nat }
import modfit { Modulus, Plan }
import ./common { best_times, dense, moduli_for_calls, nanoseconds, table_of }

const rounds = 200
const round_nanoseconds = 400_000.0

// Finds how many calls fill a round, and returns the time for one in the best round.
fn time_of(call: fn()) -> Text {
  var count = 1
  while nanoseconds(count, _ => call()) * F64(count) < round_nanoseconds { count *= 2 }
  [best] = best_times(rounds, _ => [nanoseconds(count, _ => call())])
  (best.to_int() else panic("a time is finite")).with_commas()
}

fn row(name: Str, value: Nat) -> List<Text> {
  var modulus = Modulus.new(value) catch _ { panic("no modulus here is 0") }
  other_plan: Plan = if modulus.plan is :folding { :barrett } else { :folding }
  var other = Modulus.new(value, other_plan) catch _ { panic("no modulus here is 0") }
  var number = dense(value.bit_length(), seed: 1)
  var x = modulus.load(number), other_x = other.load(number), sum = modulus.new_sum()
  y = modulus.square(x)
  other_y = other.square(other_x)
  factor = modulus.finish(y)
  [
    name,
    modulus.plan.name,
    time_of(() => { x = modulus.mul(x, y) }),
    time_of(() => { x = modulus.square(x) }),
    time_of(() => { modulus.add_product(edit sum, x, y) }),
    time_of(() => { x = modulus.add(x, y) }),
    time_of(() => { other_x = other.mul(other_x, other_y) }),
    time_of(() => {
      number = big.mul_mod(number, factor, value) else panic("no modulus here is 0")
    }),
  ]
}

fn main() {
  var rows: List<List<Text>> = [
    ["modulus", "plan", "mul", "square", "add_product", "add", "other plan's mul", "big.mul_mod"],
  ]

  for (name, value) in moduli_for_calls() { rows.push(row(name, value)) }
  Console.print(table_of(rows, labels: 2))
}
