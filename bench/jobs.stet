// Times what a computer algebra program does with the package: four jobs under each of 19 moduli,
// from loading the inputs to finishing every result.
//
// It prints a checksum of the results, and logs how many microseconds each job took at best. Give
// it a word to run only the moduli that have that word in their names.

import big { Nat }
import modfit { Modulus, Residue }
import random { Rng }
import xxh
import ./common { power, random_bits, table_of, well_known_moduli }

// Each job is repeated until it has had this long.
const share = 60ms

const chain_steps = 10_000
const degree = 1000
const point_count = 10
const matrix_size = 24
const curve_steps = 1000

table Job | input_count: Size {
  chain   | 2
  horner  | degree + 1 + point_count
  matrix  | 2 * matrix_size * matrix_size
  curve   | 4
}

fn run(job: Job, edit modulus: Modulus, inputs: [Nat]) -> List<Nat> {
  residues = inputs.map(number => modulus.load(number))
  match job {
    :chain => [chain(edit modulus, residues[0], residues[1])]
    :horner => residues[..point_count].map(x => horner(edit modulus, residues[point_count..], x))
    :matrix =>
      matrix_product(edit modulus, residues[..inputs.size / 2], residues[inputs.size / 2..])
    :curve => doublings(edit modulus, residues[..3], residues[3])
  }
}

fn chain(edit modulus: Modulus, take x: Residue, constant: Residue) -> Nat {
  for _ in 0..chain_steps { x = modulus.sub(modulus.square(x), constant) }
  modulus.finish(x)
}

fn horner(edit modulus: Modulus, coefficients: [Residue], x: Residue) -> Nat {
  var total = copy coefficients[0]
  for coefficient in coefficients[1..] { total = modulus.add(modulus.mul(total, x), coefficient) }
  modulus.finish(total)
}

fn matrix_product(edit modulus: Modulus, a: [Residue], b: [Residue]) -> List<Nat> {
  var entries = List<Nat>(), sum = modulus.new_sum()
  for row in 0..matrix_size {
    for column in 0..matrix_size {
      for k in 0..matrix_size {
        modulus.add_product(edit sum, a[row * matrix_size + k], b[k * matrix_size + column])
      }

      entries.push(modulus.finish(modulus.drain(edit sum)))
    }
  }

  entries
}

// Doubles a point on y^2 = x^3 + a x + b again and again, in Jacobian coordinates.
fn doublings(edit modulus: Modulus, point: [Residue], a: Residue) -> List<Nat> {
  var x = copy point[0], y = copy point[1], z = copy point[2]
  for _ in 0..curve_steps {
    xx = modulus.square(x)
    yy = modulus.square(y)
    zz = modulus.square(z)
    s = modulus.scale(modulus.mul(x, yy), 4)
    slope = modulus.add(modulus.scale(xx, 3), modulus.mul(modulus.square(zz), a))
    z = modulus.scale(modulus.mul(z, y), 2)
    x = modulus.sub(modulus.sub(modulus.square(slope), s), s)
    y = modulus.sub(modulus.mul(modulus.sub(s, x), slope), modulus.scale(modulus.square(yy), 8))
  }

  [modulus.finish(x), modulus.finish(y), modulus.finish(z)]
}

fn random_below(edit rng: Rng, limit: Nat) -> Nat {
  loop {
    number = random_bits(edit rng, limit.bit_length())
    if number.compare(limit) < 0 { return number }
  }
}

fn moduli_for_jobs() -> List<(Text, Nat)> {
  one = power(0)
  var named = well_known_moduli()
  named.push(("10^300", Nat.from_u64(10).pow(300)))

  var rng = random.new(1)
  for bits in [128, 256, 1024, 2048, 4096, 16_384] {
    named.push(
      ("{bits} bits, odd", random_bits(edit rng, bits - 2).shl(1).add(power(bits - 1)).add(one))
    )
    named.push(("{bits} bits, even", random_bits(edit rng, bits - 2).shl(1).add(power(bits - 1))))
  }

  named
}

// Returns the job's best time, and a checksum of its results.
fn measure(job: Job, edit modulus: Modulus) -> (Duration, u64) {
  var rng = random.new(2)
  inputs = List.filled_by(job.input_count, _ => random_below(edit rng, modulus.value))
  var best: Duration? = none, spent = 0s, checksum: u64 = 0
  while spent < share {
    start = Clock.monotonic()
    results = run(job, edit modulus, inputs)
    time = Clock.monotonic() - start
    if best is none {
      for number in results {
        checksum = checksum.rotate_left(1) ^ xxh.xxh64(number.bytes())
      }
    }

    best = min(best else time, time)
    spent += time
  }

  (best else panic("the job has run"), checksum)
}

fn main() {
  word = Env.args().first() else ""
  var rows: List<List<Text>> = [["modulus", "chain", "horner", "matrix", "curve"]]
  var checksum: u64 = 0
  for (name, value) in moduli_for_jobs() {
    if not name.contains(word) { continue }
    var modulus = Modulus.new(value), row: List<Text> = [name]
    for job in Job.all {
      (time, results) = measure(job, edit modulus)
      row.push(time.micros().with_commas())
      checksum = checksum.rotate_left(1) ^ results
    }

    rows.push(row)
  }

  for line in table_of(rows, labels: 1).lines() { Log.line("{line}") }

  Console.print(checksum.hex(16))
}
