// Times powers and inverses, and compares each with what it should take no longer than.

import big { Nat }
import modfit { Modulus, Residue }
import unicode
import ./common { dense, elapsed, moduli }

const rounds = 25
const exponent_bits = 1024
const list_size = 2000

// These are the best times so far, in nanoseconds.
data Times { mul: F64, pow: F64, inverse: F64, list: F64 }

fn nanoseconds(count: Size, run: fn(Size)) -> F64 {
  elapsed(() => for i in 0..count { run(i) }).float_seconds() * 1e9 / F64(count)
}

// Returns different residues, which all have inverses.
fn units(edit modulus: Modulus) -> List<Residue> {
  bits = modulus.value.bit_length()
  var seed = 1
  while dense(bits, seed).gcd(modulus.value).to_u64() != 1 { seed += 1 }

  var powers: List<Residue> = [modulus.load(dense(bits, seed))]
  for i in 1..list_size { powers.push(modulus.mul(powers[i - 1], powers[0])) }
  powers
}

// The calls take turns, so that a busy spell on the machine slows them all alike. Each round has
// new exponents and residues, whose branches the processor can't have learned.
fn times(take modulus: Modulus) -> Times {
  residues = units(edit modulus)
  repeats = Int(4096).ceil_div(modulus.value.bit_length())
  slowest = F64.infinity()
  var best = Times { mul: slowest, pow: slowest, inverse: slowest, list: slowest }
  var x = copy residues[0]
  for round in 0..rounds {
    first = round * repeats
    exponents = List.filled_by(repeats, i => dense(exponent_bits, first + i))
    mul = nanoseconds(repeats * 1000, _ => { x = modulus.mul(x, residues[1]) })
    pow = nanoseconds(repeats, i => { x = modulus.pow(residues[first + i], exponents[i]) })
    inverse = nanoseconds(repeats, i => {
      x = modulus.inverse(residues[first + i]) catch _ { panic("each has an inverse") }
    })

    list = nanoseconds(1, _ => {
      x = (modulus.inverses(residues) catch _ { panic("each has an inverse") })[0]
    })

    best = Times {
      mul: min(best.mul, mul),
      pow: min(best.pow, pow),
      inverse: min(best.inverse, inverse),
      list: min(best.list, list),
    }
  }

  best
}

fn row(name: Str, value: Nat) -> List<Text> {
  best = times(Modulus.new(value) catch _ { panic("no modulus here is 0") })
  per_bit = best.pow / F64(exponent_bits)
  [
    name,
    best.mul.to_fixed(0),
    (best.pow / 1000.0).to_fixed(0),
    (per_bit / best.mul).to_fixed(2),
    (best.inverse / 1000.0).to_fixed(1),
    (best.inverse / (per_bit * F64(value.bit_length()))).to_fixed(3),
    ((best.list - best.inverse) / F64(list_size) / best.mul).to_fixed(1),
  ]
}

fn main() {
  var rows: List<List<Text>> = [
    ["modulus", "mul ns", "pow us", "muls a bit", "inverse us", "of a full power", "muls an item"],
  ]

  for (name, value) in moduli() { rows.push(row(name, value)) }
  alignments: List<unicode.Align> =
    List.filled_by(7, column => if column == 0 { :left } else { :right })
  Console.print(unicode.format_table(rows, alignments))
}
