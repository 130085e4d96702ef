// Times halving, beside dividing by a loaded 2, which should take at least twice as long under an
// odd modulus above 1.

import big { Nat }
import modfit { Modulus, Plan }
import ./common { best_times, dense, moduli_for_calls, nanoseconds, table_of }

const rounds = 100

fn row(name: Str, value: Nat, plan: Plan) -> List<Text> {
  var modulus = Modulus.new(value, plan) catch _ { panic("no modulus here is 0") }
  repeats = Int(200_000).ceil_div(value.bit_length())
  two = modulus.load_int(2)
  var x = modulus.load(dense(value.bit_length(), seed: 1))
  [halve, div] = best_times(rounds, _ => [
    nanoseconds(repeats, _ => {
      x = modulus.halve(x) catch _ { panic("the modulus is odd") }
    }),
    nanoseconds(repeats, _ => {
      x = modulus.div(x, two) catch _ { panic("the modulus is odd") }
    }),
  ])

  [name, plan.name, halve.to_fixed(0), div.to_fixed(0), (halve / div).to_fixed(2)]
}

fn main() {
  var rows: List<List<Text>> = [["modulus", "plan", "halve ns", "div ns", "share"]]
  for (name, value) in moduli_for_calls() {
    // Nothing can be divided by 2 under an even modulus.
    odd = if value.is_odd() { value } else { value.add(Nat.from_u64(1)) }
    for plan in Plan.all { rows.push(row(name, odd, plan)) }
  }

  Console.print(table_of(rows, labels: 2))
}
