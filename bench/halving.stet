// Times halving, beside dividing by a loaded 2, which should take at least twice as long under an
// odd modulus above 1.

import big { Nat }
import modfit { Modulus, Plan }
import unicode
import ./common { dense, elapsed, moduli }

const rounds = 100

// These are the best times so far, in nanoseconds.
data Times { halve: F64, div: F64 }

fn nanoseconds(count: Size, run: fn()) -> F64 {
  elapsed(() => for _ in 0..count { run() }).float_seconds() * 1e9 / F64(count)
}

// The calls take turns, so that a busy spell on the machine slows them both alike.
fn times(take modulus: Modulus) -> Times {
  bits = modulus.value.bit_length()
  repeats = Int(200_000).ceil_div(bits)
  two = modulus.load_int(2)
  var best = Times { halve: F64.infinity(), div: F64.infinity() }
  var x = modulus.load(dense(bits, seed: 1))
  for _ in 0..rounds {
    halve = nanoseconds(repeats, () => {
      x = modulus.halve(x) catch _ { panic("the modulus is odd") }
    })

    div = nanoseconds(repeats, () => {
      x = modulus.div(x, two) catch _ { panic("the modulus is odd") }
    })

    best = Times { halve: min(best.halve, halve), div: min(best.div, div) }
  }

  best
}

fn row(name: Str, value: Nat, plan: Plan) -> List<Text> {
  best = times(Modulus.new(value, plan) catch _ { panic("no modulus here is 0") })
  [
    name,
    plan.name,
    best.halve.to_fixed(0),
    best.div.to_fixed(0),
    (best.halve / best.div).to_fixed(2),
  ]
}

fn main() {
  var rows: List<List<Text>> = [["modulus", "plan", "halve ns", "div ns", "share"]]
  for (name, value) in moduli() {
    // Nothing can be divided by 2 under an even modulus.
    odd = if value.is_odd() { value } else { value.add(Nat.from_u64(1)) }
    for plan in Plan.all { rows.push(row(name, odd, plan)) }
  }

  alignments: List<unicode.Align> =
    List.filled_by(5, column => if column < 2 { :left } else { :right })
  Console.print(unicode.format_table(rows, alignments))
}
