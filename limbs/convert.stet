// Converts numbers to limbs.

part lemmas/convert

import big { Integer, Nat, limbs_value }
import ./floats { is_whole_within }
import ./meaning { holds, number_in, two_to, two_to_grows, two_to_sum, whole, wholes, words_split }
import ./rows { Width, in_rows, lanes, max_bound }
import ./triple { Limb }

// A number over 2^bits, rounded to the nearest.
spec fn rounded(number: Int, bits: Int) -> Int {
  number / two_to(bits) + if bits > 0 { number / two_to(bits - 1) % 2 } else { 0 }
}

// One of the limbs that a number is split into.
pub spec fn limb_of(number: Nat, i: Int, width: Width) -> Int {
  opaque

  rounded(number.value(), i * width) - (rounded(number.value(), i * width + width) << width)
}

// Gives `put` each of `size` limbs, which is within half a base of zero. The number has to leave
// their highest bit free for the sign.
pub inline fn split(number: Nat, width: Width, size: Size, put: fn(Int, Int)) {
  require number.bit_length() < size * width

  var carried = 0
  for i in 0..size {
    invariant 0 <= carried <= 1
    invariant rounded(number.value(), i * width) == number.value() / two_to(i * width) + carried

    digit = bits_at(number.limbs, i * width, width)
    borrowed = digit >> (width - 1)
    proof limb_from_digit(number, i, width, digit, carried)
    put(i, digit + carried - (borrowed << width))
    carried = borrowed
  }
}

// Returns `size` limbs, and zeros to fill their last row.
pub fn limbs_of(number: Integer, width: Width, size: Size) -> List<F64> {
  claim result.size == (size + lanes - 1) / lanes * lanes
    and number_in(wholes(result), size, width) == number.value()
  claim every i in 0..result.size {
    is_whole_within(result[i], if i < size { 1 << (width - 1) } else { 0 })
  }

  var limbs = List.filled(in_rows(size), 0.0)
  split_into(edit limbs, if number.negative { -1 } else { 1 }, number.magnitude, width, size)
  limbs
}

// Sets the first `size` words to the limbs of a number times a sign.
pub inline fn split_into(edit words: [F64], sign: Int, number: Nat, width: Width, size: Size) {
  proved require sign is 1 | -1
  claim size <= words.size and number_in(wholes(words), size, width) == sign * number.value()
  claim every i in 0..size { holds(words[i], whole(words[i])) }
  claim every i in 0..size {
    whole(words[i]).abs() <= 1 << min(number.bit_length(), width - 1)
  }

  claim every i in size..words.size { identical(words[i], (old words)[i]) }

  prove every i in 0..size {
    limb_of(number, i, width).abs() <= 1 << min(number.bit_length(), width - 1)
  } by {
    limb_is_small(number, i, width)
  }

  edit limbs = words[..size]
  split(number, width, limbs.size, (i, limb) => {
    invariant every k in 0..i { holds(limbs[k], sign * limb_of(number, k, width)) }

    limbs[i] = F64(sign * limb)
  })

  proof limbs_add_up(wholes(words), sign, number, width, size)
}

pub inline fn bits_at(words: [u64], start: Size, width: Width) -> Int {
  claim result == limbs_value(words) / two_to(start) % (1 << width)

  // A number goes on with zeros above its highest word.
  word_at = start / 64
  bits = window(words.get(word_at) else 0, words.get(word_at + 1) else 0, start % 64)
  proof window_of_words(words, start, width, bits)
  Int(bits & ((u64(1) << width) - 1))
}

// Returns 64 bits of a pair of words, from `offset` up.
pub inline fn window(low: u64, high: u64, offset: Size) -> u64 {
  require offset < 64
  claim Int(low) + (Int(high) << 64)
    == (Int(result) + (Int(high >> offset) << 64)) * (1 << offset) + low % (1 << offset)

  (low >> offset) | ((high <<% 1) <<% (63 - offset))
}

pub inline fn limb_in(word: F64) -> Limb {
  claim result == whole(word)

  word.to_int(-max_bound, max_bound) else panic("a limb has overflowed")
}
