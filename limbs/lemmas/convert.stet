// Lemmas for convert.stet.

part of convert

// The low bits of a number don't depend on what's above its lowest word.
proof fn low_bits_of_word(word: u64, above: Int, width: Width) {
  require above >= 0
  claim (Int(word) + above * (1 << 64)) % (1 << width) == word & ((u64(1) << width) - 1) by {
    cases width
  }
}

proof fn words_from(words: [u64], at: Int) {
  require at >= 0
  claim limbs_value(words) / two_to(64 * at) == limbs_value(words[min(at, words.size)..])

  end = min(at, words.size)
  words_split(words, end)
  two_to_grows(64 * end, 64 * at)
}

proof fn window_of_words(words: [u64], start: Size, width: Width, bits: u64) {
  require bits == window(words.get(start / 64) else 0, words.get(start / 64 + 1) else 0, start % 64)
  claim limbs_value(words) / two_to(start) % (1 << width) == bits & ((u64(1) << width) - 1)

  (at, offset) = (start / 64, start % 64)
  (low, high) = (words.get(at) else 0, words.get(at + 1) else 0)
  above = limbs_value(words[min(at + 2, words.size)..])
  words_from(words, at)
  prove limbs_value(words[min(at + 1, words.size)..]) == high + above * (1 << 64)
  two_to_sum(64 * at, offset)
  big.division_by_product(limbs_value(words), two_to(64 * at), two_to(offset))
  two_to_sum(64 - offset, offset)
  rest = Int(high >> offset) + above * two_to(64 - offset)
  big.division_is_unique(
    limbs_value(words[min(at, words.size)..]),
    two_to(offset),
    Int(bits) + rest * (1 << 64),
    low % (1 << offset),
  )
  low_bits_of_word(bits, rest, width)
}

proof fn highest_bit_of_digit(rest: Int, width: Width) {
  require rest >= 0
  claim (rest % (1 << width)) >> (width - 1) == rest / (1 << (width - 1)) % 2
}

// One step of `split`.
proof fn limb_from_digit(number: Nat, i: Size, width: Width, digit: Int, carried: Int) {
  require digit == number.value() / two_to(i * width) % (1 << width)
  require rounded(number.value(), i * width) == number.value() / two_to(i * width) + carried
  claim rounded(number.value(), (i + 1) * width)
    == number.value() / two_to((i + 1) * width) + (digit >> (width - 1))
  claim limb_of(number, i, width) == digit + carried - (digit >> (width - 1) << width)
  claim 0 <= digit >> (width - 1) <= 1

  two_to_sum(i * width, width)
  big.division_by_product(number.value(), two_to(i * width), two_to(width))
  big.division_by_product(number.value(), two_to(i * width), two_to(width - 1))
  highest_bit_of_digit(number.value() / two_to(i * width), width)
}

pub proof fn limb_is_small(number: Nat, i: Size, width: Width) {
  claim limb_of(number, i, width).abs() <= 1 << min(number.bit_length(), width - 1)

  rest = number.value() / two_to(i * width)
  carried = rounded(number.value(), i * width) - rest
  limb_from_digit(number, i, width, rest % (1 << width), carried)
  two_to_sum(0, number.bit_length())
}

proof fn low_limbs_add_up(limbs: [Int], sign: Int, number: Nat, width: Width, count: Size) {
  require sign is 1 | -1, count <= limbs.size
  require every i in 0..count { limbs[i] == sign * limb_of(number, i, width) }
  claim sign * number_in(limbs, count, width)
    == number.value() - rounded(number.value(), count * width) * two_to(count * width)

  if count > 0 {
    low_limbs_add_up(limbs, sign, number, width, count - 1)
    two_to_sum((count - 1) * width, width)
  }
}

pub proof fn limbs_add_up(limbs: [Int], sign: Int, number: Nat, width: Width, size: Size) {
  require sign is 1 | -1, size <= limbs.size, number.bit_length() < size * width
  require every i in 0..size { limbs[i] == sign * limb_of(number, i, width) }
  claim number_in(limbs, size, width) == sign * number.value()

  low_limbs_add_up(limbs, sign, number, width, size)
  two_to_grows(number.bit_length(), size * width - 1)
}
