// Multiplies limbs into columns, with no carries. Column k of a product is the sum of a[i] * b[j]
// for every i + j == k.

part proofs/products

// How many columns are worked out side by side.
pub const block_size = 16

// A limb has to be this close to zero to be multiplied.
pub const max_factor = (1 << 31) - 1

pub spec fn are_within(limbs: [Int], bound: Int) -> Bool {
  every limb in limbs { -bound <= limb <= bound }
}

// Column k of a * b.
pub spec fn column_of(a: [Int], b: [Int], k: Int) -> Int { first_terms(a, b, k, a.size) }

// The terms of column k that come from the first `count` limbs of a.
pub spec fn first_terms(a: [Int], b: [Int], k: Int, count: Int) -> Int {
  decreases count

  if count <= 0 { return 0 }
  first_terms(a, b, k, count - 1) + limb_at(a, count - 1) * limb_at(b, k - (count - 1))
}

pub spec fn limb_at(limbs: [Int], i: Int) -> Int {
  if 0 <= i < limbs.size { limbs[i] } else { 0 }
}

// What a word holds for a number that may not fit.
pub spec fn wrapped(n: Int) -> Int { (n + (1 << 63)).floor_mod(1 << 64) - (1 << 63) }

// Rounds a count of columns up to whole blocks.
pub fn in_blocks(count: Size) -> Size { count.round_up(block_size) }

// Limbs with a block of zeros on each side, so that a block can be read past either end.
pub type Padded { words: List<Int>, pub readonly size: Size }
  where words.size >= size + 2 * block_size
  claim every i in 0..block_size { @words[i] == 0 }
  claim every i in block_size + @size..2 * block_size + @size { @words[i] == 0 }

pub spec fn Padded.limbs(self) -> [Int] { @words[block_size..block_size + @size] }

pub fn Padded.with_room(room: Size) -> Padded {
  Padded { words: List.filled(room + 2 * block_size, 0), size: 0 }
}

pub fn Padded.of(limbs: [Int]) -> Padded {
  var padded = Padded.with_room(limbs.size)
  padded.set(limbs)
  padded
}

pub inline fn Padded.set(edit self, limbs: [Int]) {
  require limbs.size + 2 * block_size <= @words.size
  claim @limbs() == limbs

  @size = limbs.size
  @words[block_size..][..limbs.size].copy_from(limbs)
  @words[block_size + limbs.size..][..block_size].fill(0)
}

pub fn Padded.negate(edit self) {
  claim @size == old @size
  claim every i in 0..@size { @limbs()[i] == -(old self).limbs()[i] }

  for edit limb in @words[block_size..][..@size] { limb = -limb }
}

// Adds the columns of a * b to `columns`, starting from the product's column `first`.
//
// The arithmetic wraps because a guard would cost more than the work does. The caller has to know
// that each limb is within max_factor, and that each column's total fits in a word.
pub simd fn add_product(edit columns: [Int], a: [Int], b: Padded, first: Size = 0) {
  require columns.size % block_size == 0
  spec are_factors = are_within(a, max_factor) and are_within(b.limbs(), max_factor)
  claim if are_factors {
    every k in 0..columns.size {
      columns[k] == wrapped(old columns[k] + column_of(a, b.limbs(), first + k))
    }
  }

  for index in 0..columns.size / block_size {
    invariant every k in index * block_size..columns.size { columns[k] == old columns[k] }
    invariant if are_factors {
      every k in 0..index * block_size {
        columns[k] == wrapped(old columns[k] + column_of(a, b.limbs(), first + k))
      }
    }

    at = index * block_size
    column = first + at

    // Only these limbs of a have a partner in b for some column of the block.
    start = max(0, column + 1 - b.size)
    end = min(a.size, column + block_size)
    if start >= end { return }

    window = b.words[block_size + column + 1 - end..][..end - start + block_size - 1]
    prove every lane in 0..block_size {
      column_of(a[start..end], window, end - start - 1 + lane)
        == column_of(a, b.limbs(), column + lane)
    } by {
      same_column(a, b.limbs(), column + lane, start, end, window, end - start - 1 + lane)
    }

    add_block(edit columns[at..at + block_size], a[start..end], window)
  }
}

// The last factor meets the window's first block, and each earlier one the block one limb later.
inline fn add_block(edit block: [Int], factors: [Int], window: [Int]) {
  require block.size == block_size, window.size == factors.size + block_size - 1
  spec are_factors = are_within(factors, max_factor) and are_within(window, max_factor)
  claim if are_factors {
    every lane in 0..block_size {
      block[lane] == wrapped(old block[lane] + column_of(factors, window, factors.size - 1 + lane))
    }
  }

  var sums = [0; block_size], done: Size = 0

  // Loads are the bottleneck. Steps that are half a block apart share one, so they go in pairs.
  while done + block_size <= factors.size {
    invariant done <= factors.size
    invariant if are_factors {
      every lane in 0..block_size { sums[lane] == wrapped(steps(factors, window, lane, done)) }
    }

    group = factors[factors.size - done - block_size..][..block_size]
    nearby = window[done..][..2 * block_size - 1]
    for step in 0..block_size / 2 {
      invariant if are_factors {
        every lane in 0..block_size {
          sums[lane] == wrapped(paired_steps(factors, window, lane, done, step))
        }
      }

      later = step + block_size / 2
      add_multiple(edit sums, group, block_size - 1 - step, nearby[step..])
      add_multiple(edit sums, group, block_size - 1 - later, nearby[later..])
    }

    done += block_size
  }

  for step in done..factors.size {
    invariant if are_factors {
      every lane in 0..block_size { sums[lane] == wrapped(steps(factors, window, lane, step)) }
    }

    add_multiple(edit sums, factors, factors.size - 1 - step, window[step..])
  }

  prove every lane in 0..block_size {
    steps(factors, window, lane, factors.size)
      == column_of(factors, window, factors.size - 1 + lane)
  } by {
    steps_are_terms(factors, window, lane, factors.size)
  }

  for lane in 0..block_size { block[lane] = block[lane] +% sums[lane] }
}

// Adds a block of limbs times factors[at]. The factor is read inside the loop so that it's
// broadcast straight from memory.
pub inline fn add_multiple(edit sums: [Int; block_size], factors: [Int], at: Size, limbs: [Int]) {
  require at < factors.size, limbs.size >= block_size
  claim if are_within(factors, max_factor) and are_within(limbs, max_factor) {
    every lane in 0..block_size {
      sums[lane] == wrapped(old sums[lane] + factors[at] * limbs[lane])
    }
  }

  for lane in 0..block_size {
    sums[lane] = sums[lane] +% Int(i32.wrap(factors[at])) * Int(i32.wrap(limbs[lane]))
  }
}
