// Times powers and inverses, and compares each with what it should take no longer than.

import big { Nat }
import modfit { Modulus, Residue }
import ./common { best_times, dense, moduli_for_calls, nanoseconds, table_of }

const rounds = 25
const exponent_bits = 1024
const list_size = 2000

// Returns different residues, which all have inverses.
fn units(edit modulus: Modulus) -> List<Residue> {
  bits = modulus.value.bit_length()
  var seed = 1
  while dense(bits, seed).gcd(modulus.value).to_u64() != 1 { seed += 1 }

  var powers: List<Residue> = [modulus.load(dense(bits, seed))]
  for i in 1..list_size { powers.push(modulus.mul(powers[i - 1], powers[0])) }
  powers
}

fn row(name: Str, value: Nat) -> List<Text> {
  var modulus = Modulus.new(value) catch _ { panic("no modulus here is 0") }
  residues = units(edit modulus)
  repeats = Int(4096).ceil_div(value.bit_length())
  var x = copy residues[0]
  [mul, pow, inverse, list] = best_times(rounds, round => {
    // Each round has new exponents and residues, whose branches the processor can't have learned.
    first = round * repeats
    exponents = List.filled_by(repeats, i => dense(exponent_bits, first + i))
    [
      nanoseconds(repeats * 1000, _ => { x = modulus.mul(x, residues[1]) }),
      nanoseconds(repeats, i => { x = modulus.pow(residues[first + i], exponents[i]) }),
      nanoseconds(repeats, i => {
        x = modulus.inverse(residues[first + i]) catch _ { panic("each has an inverse") }
      }),
      nanoseconds(1, _ => {
        x = (modulus.inverses(residues) catch _ { panic("each has an inverse") })[0]
      }),
    ]
  })

  per_bit = pow / F64(exponent_bits)
  [
    name,
    mul.to_fixed(0),
    (pow / 1000.0).to_fixed(0),
    (per_bit / mul).to_fixed(2),
    (inverse / 1000.0).to_fixed(1),
    (inverse / (per_bit * F64(value.bit_length()))).to_fixed(3),
    ((list - inverse) / F64(list_size) / mul).to_fixed(1),
  ]
}

fn main() {
  var rows: List<List<Text>> = [
    ["modulus", "mul ns", "pow us", "muls a bit", "inverse us", "of a full power", "muls an item"],
  ]

  for (name, value) in moduli_for_calls() { rows.push(row(name, value)) }
  Console.print(table_of(rows, labels: 1))
}
