// What limbs stand for. These are the terms that claims use, and the lemmas about them.

import big { limbs_value, power }
import ./rows { Width, carried_bound }

pub spec fn two_to(exponent: Int) -> Int {
  claim result > 0

  power(2, exponent)
}

pub proof fn two_to_sum(a: Int, b: Int) {
  require a >= 0, b >= 0
  claim two_to(a + b) == two_to(a) * two_to(b)
  claim if b <= 64 { two_to(b) == 1 << b }
}

pub proof fn two_to_grows(low: Int, high: Int) {
  require 0 <= low <= high
  claim two_to(low) <= two_to(high)
}

pub proof fn product_is_within(a: Int, b: Int, a_bound: Int, b_bound: Int) {
  claim if a.abs() <= a_bound and b.abs() <= b_bound { (a * b).abs() <= a_bound * b_bound }
}

// The true remainder, which is never negative.
pub spec fn modulo(number: Int, modulus: Int) -> Int {
  opaque

  claim if modulus > 0 { 0 <= result < modulus }
  claim if 0 <= number < modulus { result == number }

  if modulus > 0 { number.floor_mod(modulus) } else { 0 }
}

pub proof fn modulo_of_natural(number: Int, modulus: Int) {
  claim if number >= 0 and modulus > 0 { modulo(number, modulus) == number % modulus }
}

pub proof fn multiples_vanish(number: Int, times: Int, modulus: Int) {
  claim modulo(number + times * modulus, modulus) == modulo(number, modulus)
}

// A term or a factor can be replaced by its remainder.
pub proof fn remainder_will_do(start: Int, factor: Int, number: Int, modulus: Int) {
  claim modulo(start + factor * number, modulus)
    == modulo(start + factor * modulo(number, modulus), modulus)

  if modulus > 0 {
    multiples_vanish(
      start + factor * modulo(number, modulus),
      factor * number.floor_div(modulus),
      modulus,
    )
  }
}

pub proof fn remainders_add(a: Int, sign: Int, b: Int, modulus: Int) {
  claim modulo(a + sign * b, modulus)
    == modulo(modulo(a, modulus) + sign * modulo(b, modulus), modulus)

  remainder_will_do(a, sign, b, modulus)
  remainder_will_do(sign * modulo(b, modulus), 1, a, modulus)
}

pub proof fn remainders_multiply(a: Int, b: Int, modulus: Int) {
  claim modulo(a * b, modulus) == modulo(modulo(a, modulus) * modulo(b, modulus), modulus)

  remainder_will_do(0, a, b, modulus)
  remainder_will_do(0, modulo(b, modulus), a, modulus)
}

// The number that the first `count` limbs stand for.
pub spec fn number_in(limbs: [Int], count: Int, width: Int) -> Int {
  if count <= 0 { return 0 }
  number_in(limbs, count - 1, width) + (limbs.get(count - 1) else 0) * two_to((count - 1) * width)
}

pub proof fn same_limbs(a: [Int], b: [Int], count: Int, width: Int) {
  require count <= a.size, count <= b.size, every i in 0..count { a[i] == b[i] }
  claim number_in(a, count, width) == number_in(b, count, width)

  if count > 0 { same_limbs(a, b, count - 1, width) }
}

pub proof fn numbers_add(total: [Int], a: [Int], factor: Int, b: [Int], count: Int, width: Int) {
  require count <= min(total.size, min(a.size, b.size))
  require every i in 0..count { total[i] == a[i] + factor * b[i] }
  claim number_in(total, count, width)
    == number_in(a, count, width) + factor * number_in(b, count, width)

  if count > 0 { numbers_add(total, a, factor, b, count - 1, width) }
}

pub proof fn limbs_split(limbs: [Int], at: Int, count: Int, width: Width) {
  require 0 <= at <= count <= limbs.size
  claim number_in(limbs, count, width)
    == number_in(limbs, at, width) + number_in(limbs[at..], count - at, width) * two_to(at * width)

  if count > at {
    last = count - 1
    limbs_split(limbs, at, last, width)
    two_to_sum(at * width, (last - at) * width)
  }
}

// Limbs that are within a bound come to a little more than that bound in the highest one's place.
pub proof fn number_is_within(limbs: [Int], count: Int, width: Width, bound: Int) {
  require 0 <= count <= limbs.size, bound >= 0, every i in 0..count { limbs[i].abs() <= bound }
  claim number_in(limbs, count, width).abs() * ((1 << width) - 1) <= bound * two_to(count * width)

  if count > 0 {
    place = two_to((count - 1) * width)
    number_is_within(limbs, count - 1, width, bound)
    two_to_sum((count - 1) * width, width)
    product_is_within(limbs[count - 1], place, bound, place)
  }
}

// Carried limbs come to little more than half of the place above them.
pub proof fn carried_number_is_small(limbs: [Int], count: Int, width: Width) {
  require 0 <= count <= limbs.size, every i in 0..count { limbs[i].abs() <= carried_bound(width) }
  claim 16 * number_in(limbs, count, width).abs() <= 9 * two_to(count * width)

  number_is_within(limbs, count, width, carried_bound(width))
}

// A multiple that's smaller than what it's a multiple of is zero.
pub proof fn small_multiple_is_zero(times: Int, place: Int) {
  claim if (times * place).abs() < place { times == 0 }
}

// Carried limbs that differ from a small number only above their highest place are all of it.
pub proof fn low_limbs_are_all(limbs: [Int], count: Int, width: Width, number: Int, above: Int) {
  require 0 <= count <= limbs.size, every i in 0..count { limbs[i].abs() <= carried_bound(width) }
  require number == number_in(limbs, count, width) + above * two_to(count * width)
  require 8 * number.abs() <= 3 * two_to(count * width)
  claim number_in(limbs, count, width) == number
  claim count == 0 or 2 * limbs[count - 1].abs() < 1 << width

  if count > 0 and 2 * limbs[count - 1].abs() >= 1 << width {
    carried_number_is_small(limbs, count - 1, width)
    two_to_sum((count - 1) * width, width)
  }

  // The limbs and the number are both small, so they can't differ by a whole place.
  carried_number_is_small(limbs, count, width)
  small_multiple_is_zero(above, two_to(count * width))
}

// The whole numbers that some floats hold.
pub spec fn wholes(words: [F64]) -> [Int] {
  claim result.size == words.size
  claim every i in 0..words.size { result[i] == whole(words[i]) }

  words.map(word => whole(word))
}

// A float that's too large for an Int is read from its bits.
pub spec fn whole(word: F64) -> Int {
  opaque

  claim if word.to_int() is some(number) { result == number } else { result.abs() > 1 << 62 }

  if word.to_int() is some(number) { return number }
  exponent = Int(word.bits() >> 52) % 2048 - 1075
  size = ((1 << 52) + Int(word.bits()) % (1 << 52)) * 2048 * two_to(exponent - 11)
  if word < 0.0 { -size } else { size }
}

pub spec fn is_whole(word: F64) -> Bool {
  opaque

  claim if identical(word, 0.0) { result }

  if word.to_int() is some(number) { word == F64(number) } else { word.is_finite() }
}

// Says whether a float is just this number.
pub spec fn holds(word: F64, number: Int) -> Bool { is_whole(word) and whole(word) == number }

pub proof fn float_holds(number: Int) {
  require number.abs() < 1 << 53
  claim holds(F64(number), number)
}

// Cuts a number that's kept in 64-bit words.
pub proof fn words_split(words: [u64], at: Int) {
  require 0 <= at <= words.size
  claim limbs_value(words) == limbs_value(words[..at]) + two_to(64 * at) * limbs_value(words[at..])
  claim limbs_value(words[..at]) < two_to(64 * at)

  if at > 0 {
    words_split(words[1..], at - 1)
    two_to_sum(64 * (at - 1), 64)
  }
}
