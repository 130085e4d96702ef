// A rule for folding. With B for 2^width, it says that B^place leaves the same remainder as some
// shorter number, so a limb at or above `place` can be replaced by shifted copies of itself.

import big { Nat }
import ./layout { Width }
import ./limbs { split }

// The shorter number leaves this many bits of its highest limb free, so that what's folded down
// adds at most 1/16 of itself to the limb that becomes the highest.
const slack_bits = 4

// Multiplying by this many zero digits costs about as much as starting a new run.
const max_zeros_in_run = 4

// Neighboring digits of the shorter number, starting at limb `position`. Multiplying by a digit
// does the shifts and adds for all of its signed bits at once.
pub data Run { position: Size, digits: List<Int> }

// The shorter number is the sum of the runs. A fold moves a limb down by at least `drop` places.
pub data Rule { place: Size, drop: Int, runs: List<Run> }

pub fn Rule.new(modulus: Nat, width: Width, place: Size) -> Rule {
  require not modulus.is_zero()

  digits = short_form(modulus, width, place)
  Rule { place, drop: place - digits.size, runs: runs_of(digits) }
}

// Returns the limbs of the number nearest to zero that leaves the same remainder as B^place.
pub fn short_form(modulus: Nat, width: Width, place: Size) -> List<Int> {
  require not modulus.is_zero()

  division = Nat.from_u64(1).shl(place * width).div_rem(modulus) else panic("the modulus isn't 0")
  below = division.remainder
  above = modulus.checked_sub(below) else panic("a remainder is less than its divisor")
  (distance, sign) = if below.compare(above) <= 0 { (below, 1) } else { (above, -1) }
  size = (distance.bit_length() + slack_bits).ceil_div(width)
  split(distance, width, size).map(digit => sign * digit)
}

// Returns how many limbs are left after one fold of a number that has `size`. The limbs above those
// are the most that can be folded with none landing on another.
pub fn Rule.size_after(self, size: Size) -> Size { max(@place, size - @drop) }

fn runs_of(digits: [Int]) -> List<Run> {
  var runs = List<Run>()
  for position, digit in digits {
    if digit == 0 { continue }
    if edit runs.last() is some(run) and position - run.end() <= max_zeros_in_run {
      run.digits.extend(digits[run.end()..position + 1])
    } else {
      runs.push(Run { position, digits: [digit] })
    }
  }

  runs
}

fn Run.end(self) -> Size { @position + @digits.size }
