// Lemmas for finisher.stet.

part of finisher

proof fn one_more_digit(number: Int, start: Int, width: Width) {
  require number >= 0, start >= 0
  claim number % two_to(start + width)
    == number % two_to(start) + number / two_to(start) % (1 << width) * two_to(start)

  two_to_sum(start, width)
}

proof fn one_more_word(words: [u64], at: Int) {
  require 0 <= at < words.size
  claim limbs_value(words[..at + 1]) == limbs_value(words[..at]) + Int(words[at]) * two_to(64 * at)
  claim limbs_value(words[..at]) < two_to(64 * at)
  claim two_to(64 * (at + 1)) == two_to(64 * at) * (1 << 64)

  words_split(words[..at + 1], at)
  two_to_sum(64 * at, 64)
}

proof fn total_splits(total: Int, carried: Int, width: Width) {
  spec limit = 1 << (overhang + 2 - width)

  require total - carried <= 5 << (overhang - 1), carried < limit

  claim total == (total >> width) * (1 << width) + (total & ((1 << width) - 1))
  claim 0 <= total & ((1 << width) - 1) < 1 << width and total >> width < limit
}

// The words above a number's highest bit are all zero.
proof fn high_words_vanish(words: [u64], at: Int) {
  require 0 <= at <= words.size, limbs_value(words) < two_to(64 * at)
  claim limbs_value(words[at..]) == 0 and limbs_value(words[..at]) == limbs_value(words)

  words_split(words, at)
}

proof fn bits_join(word: u64, bits: u64, offset: Shift) {
  require word < 1 << offset
  claim Int(word | (bits <<% offset)) + (Int(bits >> 1 >> (63 - offset)) << 64)
    == Int(word) + Int(bits) * (1 << offset)
}

proof fn bits_are_put(before: [u64], after: [u64], position: Size, bits: u64) {
  spec at = position / 64
  spec offset = position % 64

  require limbs_value(before) < two_to(position), after.size == before.size, at + 2 <= after.size
  require after[..at] == before[..at], after[at + 2..] == before[at + 2..]
  require after[at] == before[at] | (bits <<% offset), after[at + 1] == bits >> 1 >> (63 - offset)

  claim limbs_value(after) == limbs_value(before) + Int(bits) * two_to(position)

  words_split(before, at)
  words_split(after, at)
  two_to_sum(64 * at, offset)
  if limbs_value(before[at..]) >= two_to(offset) {
    mul_monotonic(two_to(offset), limbs_value(before[at..]), two_to(64 * at))
  }

  prove limbs_value(after[at + 1..]) == after[at + 1]
  bits_join(before[at], bits, offset)
  big.multiply_both_sides(
    two_to(64 * at),
    limbs_value(after[at..]),
    limbs_value(before[at..]) + Int(bits) * two_to(offset),
  )
}

// Moving a number and its modulus up together moves the remainder up too.
proof fn shifted_remainder(number: Int, modulus: Int, power: Int) {
  require number >= 0, modulus > 0, power > 0
  claim modulo(number, modulus * power) / power == modulo(number / power, modulus)

  big.division_by_product(number, power, modulus)
}

proof fn short_number_fits(words: [u64], divisor: [u64]) {
  require words.size > divisor.size, limbs_value(words) < limbs_value(divisor)
  claim words[divisor.size] == 0 and limbs_value(words[..divisor.size + 1]) == limbs_value(words)

  words_split(divisor, divisor.size)
  high_words_vanish(words, divisor.size)
}

proof fn words_move_down(before: [u64], after: [u64], shift: Shift) {
  require before.size == after.size + 1, before[after.size] == 0
  require every i in 0..after.size { after[i] == window(before[i], before[i + 1], shift) }
  claim limbs_value(before) == limbs_value(after) * (1 << shift) + before[0] % (1 << shift)
  claim limbs_value(after) == limbs_value(before) / two_to(shift)

  if after.size > 0 {
    words_move_down(before[1..], after[1..], shift)
    prove before[1] == Int(before[1] >> shift) * (1 << shift) + before[1] % (1 << shift)
  }

  two_to_sum(0, shift)
}

// A divisor is within one of its highest word times that word's place, and likewise for a part.
proof fn leading_words(part: [u64], divisor: [u64]) {
  require divisor.size > 0, part.size == divisor.size + 1

  spec last = divisor.size - 1
  spec leading = (Int(part[last + 1]) << 64) + Int(part[last])
  claim limbs_value(part) < (leading + 1) * two_to(64 * last)
  claim limbs_value(divisor) >= Int(divisor[last]) * two_to(64 * last)
  claim if leading < divisor[last] { limbs_value(part) < limbs_value(divisor) }

  one_more_word(part, last)
  one_more_word(part, last + 1)
  one_more_word(divisor, last)
}

proof fn guess_is_enough(part: [u64], divisor: [u64], guess: u64) {
  require divisor.size > 0, part.size == divisor.size + 1

  spec last = divisor.size - 1
  spec leading = (Int(part[last + 1]) << 64) + Int(part[last])

  require limbs_value(part) < limbs_value(divisor) * (1 << 64)
  require guess == u64.max_value() or leading < (Int(guess) + 1) * Int(divisor[last])

  claim limbs_value(part) < (Int(guess) + 1) * limbs_value(divisor)

  if guess != u64.max_value() {
    leading_words(part, divisor)
    mul_monotonic(Int(divisor[last]) * two_to(64 * last), limbs_value(divisor), Int(guess) + 1)
  }
}

// Long division can start at the top.
proof fn quotient_fits(words: [u64], divisor: [u64]) {
  require 0 < divisor.size < words.size, divisor[divisor.size - 1] != 0
  require limbs_value(words) < two_to(64 * (words.size - 1))
  claim limbs_value(words[words.size - divisor.size..]) < limbs_value(divisor)

  at = words.size - divisor.size
  words_split(words, at)
}

// What's been left so far, with one more word brought down, has a quotient of one word.
proof fn next_part_fits(words: [u64], at: Int, divisor: [u64]) {
  require 0 <= at < words.size - divisor.size, limbs_value(words[at + 1..]) < limbs_value(divisor)
  claim limbs_value(words[at..][..divisor.size + 1]) == limbs_value(words[at..])
  claim limbs_value(words[at..][divisor.size + 1..]) == 0
  claim limbs_value(words[at..]) < limbs_value(divisor) * (1 << 64)

  words_split(divisor, divisor.size)
  two_to_sum(64 * divisor.size, 64)
  high_words_vanish(words[at..], divisor.size + 1)
}

proof fn part_is_replaced(before: [u64], after: [u64], at: Int, divisor: [u64]) {
  spec size = divisor.size + 1
  spec modulus = limbs_value(divisor)

  require after.size == before.size, 0 <= at <= before.size - size
  require limbs_value(before[at + 1..]) < modulus
  require after[..at] == before[..at], after[at..][size..] == before[at..][size..]
  require limbs_value(after[at..][..size]) == modulo(limbs_value(before[at..][..size]), modulus)

  claim limbs_value(after[at..]) < modulus
  claim modulo(limbs_value(after), modulus) == modulo(limbs_value(before), modulus)

  next_part_fits(before, at, divisor)
  words_split(after[at..], size)
  words_split(before, at)
  words_split(after, at)
  remainder_will_do(limbs_value(before[..at]), two_to(64 * at), limbs_value(before[at..]), modulus)
}
