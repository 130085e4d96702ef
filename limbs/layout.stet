// Chooses how a number is cut into limbs and how those are multiplied, and says how large the
// factors of a product may be.

import ./floats { is_whole_within }
import ./meaning { wholes }
import ./rows { Base, Width, carried_bound, in_rows, lanes, max_bound, min_width }
import ./triple { triple_width }

pub type Bound = Int where 0 <= it <= max_bound

// A bound on the product of two limbs, in units of 2^48.
pub type Weight = Int where 0 <= it <= (1 << 58) + 1

// A reduction multiplies limbs by digits of up to half a base. That's exact if the limbs that meet
// in a column add up to no more than this.
pub const max_total = 15 << 48

// The highest column of a product isn't carried out of. In no layout is it more than this, before
// what it's passed.
pub const max_highest_column = 1 << 49

// The schoolbook method is compiled for these counts of limbs. Up to 31, the limbs are narrow
// enough to multiply two sums without a carry pass.
pub table Span | size: Size | widest: Width {
  of_7         | 7          | 46
  of_14        | 14         | 46
  of_23        | 23         | 46
  of_31        | 31         | 46
  of_44        | 44         | 47
  of_49        | 49         | 47
  of_68        | 68         | 46
  of_95        | 95         | 46
}

// Each limb is cut into `planes` digits, and each plane has a transform of `points` complex
// numbers.
pub data Grid { planes: Size, points: Size }

// A fold takes no more than this many limbs of a long product at a time.
pub const max_fold_stride = 64

// A spectrum holds no more than this many products.
const max_spectrum_products = 32

pub type Method = scalar | schoolbook(Span) | fourier(Grid)

pub type Layout {
  pub readonly width: Width,
  pub readonly size: Size,
  pub readonly method: Method,
  pub readonly base: Base,
  pub readonly carried: Bound,
  pub readonly max_weight: Weight,  // No heavier product is exact.
  pub readonly word_count: Size,    // How many words a number is kept in.

  // One product's highest column is within this, and a reduction can't take one that's larger.
  pub readonly max_highest: Bound,

  // How many words a product's columns are kept in. Those above the columns are zero, and let a
  // reduction read whole rows.
  pub readonly work_size: Size,

  // A product's columns are within the first of these, and the second for each unit of its weight.
  column_floor: Bound,
  column_slope: u32,
}
  claim is_shape(@width, @size, @method)
  claim @carried == carried_bound(@width) and @base.width == @width
  claim @word_count == if @method is :scalar { @size } else { (@size + lanes - 1) / lanes * lanes }
  claim @work_size >= 2 * @size + lanes

  // Two carried numbers can be multiplied, and any product can be added to a carried sum.
  claim weight_of(@carried, @carried) <= @max_weight
  claim @carried + @column_floor + @max_weight * @column_slope <= max_bound

  claim allows(@width, @size, @method, @max_weight)
  claim @max_highest == in_bases(@max_weight, @width) + @carried
  claim if @method is :fourier(_) {
    2 * weight_of(@carried, @carried) <= @max_weight
  } else {
    @column_floor == @size * @carried and @column_slope == in_bases(@size, @width)
  }

// Says whether a method is ever used on limbs of this width and number.
pub spec fn is_shape(width: Width, size: Size, method: Method) -> Bool {
  match method {
    :scalar => width == triple_width and size == 3
    :schoolbook(span) => width <= span.widest and size == span.size
    :fourier(grid) => grid.planes is 2 | 3 | 6
      and width % grid.planes == 0
      and 90 <= size < grid.points
      and 64 * size <= 1 << width
  }
}

pub spec fn in_bases(weight: Int, width: Width) -> Int { weight * (1 << (48 - width)) }

// What a method needs of a product's weight, if the product is to be exact and then be reduced.
pub spec fn allows(width: Width, size: Size, method: Method, weight: Int) -> Bool {
  bases = in_bases(weight, width)
  bases <= max_highest_column
    and if method is :fourier(grid) {
      bases <= 8 << width and is_rounded_right(grid, width, size, weight)
    } else {
      size * (bases + 1) <= 1 << 51
    }
}

// Percival's bound, which max_transformed_weight explains. With D for a digit's base, no digit is
// more than (D + 2) / B times its limb's bound.
spec fn is_rounded_right(grid: Grid, width: Width, size: Size, weight: Int) -> Bool {
  opaque

  if grid.planes == 0 { return false }
  digit = (1 << (width / grid.planes)) + 2

  // This doesn't call error_factor, so that a slip there fails a proof.
  factor = 19 * grid.points.trailing_zeros() + 16 + max_spectrum_products
  weight * (digit * digit * (size * grid.planes) * factor) < 1 << (2 * width + 52 - 48)
}

// Returns the quickest layout that would hold `bits` bits if it had `extra_limbs` more limbs. Of
// those, it's the one that leaves the most spare bits in each word.
pub fn Layout.holding(bits: Size, extra_limbs: Size = 0) -> Layout {
  require extra_limbs <= 1
  claim (result.size + extra_limbs) * result.width >= bits
  claim (result.method is :scalar) == (bits <= (3 + extra_limbs) * triple_width)
  claim if bits <= (31 + extra_limbs) * 46 { result.size <= 31 }

  if bits <= (3 + extra_limbs) * triple_width { return Layout.new(triple_width, 3, :scalar) }
  for at, span in Span.all {
    invariant at == 0 or bits > (Span.all[at - 1].size + extra_limbs) * Span.all[at - 1].widest

    width = max(bits.ceil_div(span.size + extra_limbs), min_width)
    if width <= span.widest { return Layout.new(width, span.size, :schoolbook(span)) }
  }

  var points = 64
  loop {
    // Six planes are only for numbers so long that a third of any limb is too wide a digit.
    for (planes, count) in [(2, points), (3, points), (6, points / 2)] {
      if fitted(Grid { planes, points: count }, bits, extra_limbs) is some(layout) { return layout }
    }

    points *= 2
  }
}

fn fitted(grid: Grid, bits: Size, extra_limbs: Size) -> Layout? {
  require grid.planes is 2 | 3 | 6
  proved require bits > (89 + extra_limbs) * 48
  claim if result is some(layout) {
    layout.method is :fourier(_) and (layout.size + extra_limbs) * layout.width >= bits
  }

  // Barrett reduction multiplies by one more limb than a number has. A fold may add 1 to a limb
  // for each of the others, which has to be small beside the base.
  max_size = grid.points - 1
  narrowest = max(min_width, max_size.bit_width() + 6)
  width = try Width.of(max(bits.ceil_div(max_size + extra_limbs), narrowest).round_up(grid.planes))
  size = bits.ceil_div(width) - extra_limbs
  carried = carried_bound(width)
  if max_weight_for(width, size, :fourier(grid)) < 2 * weight_of(carried, carried) { return none }
  Layout.new(width, size, :fourier(grid))
}

pub fn Layout.new(width: Width, size: Size, method: Method) -> Layout {
  proved require is_shape(width, size, method)
  proved require if method is :fourier(_) {
    max_weight_for(width, size, method) >= 2 * weight_of(carried_bound(width), carried_bound(width))
  }

  claim result.width == width and result.size == size and result.method == method

  carried = carried_bound(width)
  unit = 1 << (48 - width)  // This is a weight of 1, in bases.
  (column_floor, terms, work_size) = match method {
    // Each of a column's products leaves up to half a base behind.
    :scalar | :schoolbook(_) => (size * carried, size, in_rows(2 * size + 3) + lanes)

    // A coefficient is under 2^46 or it wouldn't be exact, and each plane leaves half a base
    // behind.
    :fourier(grid) => (
      (1 << 46) + grid.planes * carried,
      1,
      max(2 * in_rows(size) + max_fold_stride + lanes, grid.points),
    )
  }

  max_weight = max_weight_for(width, size, method)
  Layout {
    width,
    size,
    method,
    base: Base.new(width),
    carried,
    max_weight,
    word_count: if method is :scalar { size } else { in_rows(size) },
    max_highest: max_weight * unit + carried,
    work_size,
    column_floor,
    column_slope: u32(terms * unit),
  }
}

fn max_weight_for(width: Width, size: Size, method: Method) -> Weight {
  claim if is_shape(width, size, method) { allows(width, size, method, result) }
  claim if is_shape(width, size, method) and method is not :fourier(_) {
    result >= weight_of(carried_bound(width), carried_bound(width))
  }

  // In the schoolbook method, a column's products may add up to 2^51 bases.
  limit = if method is :fourier(grid) {
    max_transformed_weight(grid, width, size)
  } else {
    (8 << width) / size
  }

  max(0, min(limit, max_highest_column >> (48 - width)) - 1)
}

// Percival showed that a product by transforms in floats is out by at most the factors' Euclidean
// lengths times 2^-53 times a factor that grows with the levels (Math. Comp. 72, 2003, theorem
// 5.1). Rounding gives the exact product while that's under 1/2.
fn max_transformed_weight(grid: Grid, width: Width, size: Size) -> Int {
  claim every weight in 0..max(result, 1) { is_rounded_right(grid, width, size, weight) }
  claim in_bases(result, width) <= 8 << width

  digit = i128(1 << (width / grid.planes)) + 2
  error = digit * digit * (size * grid.planes) * error_factor(grid)
  room = i128(1) << (2 * width + 52 - 48)
  heaviest = room / error

  // A caller's search doesn't find the proof without this step.
  prove every weight in 0..max(heaviest, 1) { weight * error < room } by {
    mul_monotonic(weight + 1, max(heaviest, 1), error)
  }

  Int(min(heaviest, max_spectrum_products << (2 * width - 50)))
}

// Each level of each of the three transforms adds 1 + sqrt(5) to the factor, and 3 for its roots.
// The step between them adds less than 16, and each further product in a spectrum 1.
fn error_factor(grid: Grid) -> Size {
  19 * grid.points.trailing_zeros() + 16 + max_spectrum_products
}

// Says whether a bound on limbs limits their digits as is_rounded_right takes it to. A transform
// cuts limbs into digits, and even a small limb may have large ones.
pub spec fn Layout.covers_digits(self, bound: Int) -> Bool {
  @method is not :fourier(_) or bound == 0 or 2 * bound >= 1 << @width
}

// Returns the bound on the limbs of a number that's just been split, which covers their digits.
pub inline fn Layout.bound_for(self, bits: Size) -> Bound {
  if @method is :fourier(_) { @carried } else { 1 << min(bits, @width - 1) }
}

pub inline fn weight_of(a: Bound, b: Bound) -> Weight { Int((i128(a) * b) >> 48) + 1 }

// Returns the bound on the columns of a product that's no heavier than max_weight.
pub inline fn Layout.column_bound(self, weight: Weight) -> Bound {
  @column_floor + weight * @column_slope
}

// Says whether the words are a number's limbs, each within the bound, and then zeros.
pub spec fn Layout.is_number(self, words: [F64], bound: Int) -> Bool {
  @size <= words.size and words.size == @word_count and every i in 0..words.size {
    is_whole_within(words[i], if i < @size { bound } else { 0 })
  }
}

pub spec fn Layout.number_in(self, words: [F64]) -> Int {
  meaning.number_in(wholes(words), @size, @width)
}

// Says whether the words are columns within the bound, and then zeros.
pub spec fn Layout.are_columns(self, words: [F64], bound: Int) -> Bool {
  2 * @size <= words.size and every k in 0..words.size {
    is_whole_within(words[k], if k < 2 * @size { bound } else { 0 })
  }
}

pub spec fn Layout.columns_value(self, words: [F64]) -> Int {
  meaning.number_in(wholes(words), 2 * @size, @width)
}

// All that a reduction needs of its columns.
pub spec fn Layout.are_reducible(self, words: [F64], bound: Int) -> Bool {
  floats.floats_round_right()
    and @are_columns(words, bound)
    and is_whole_within(words[2 * @size - 1], @max_highest)
}

// Says whether the words are carried limbs that leave the same remainder as a number.
pub spec fn Layout.is_reduced(self, words: [F64], number: Int, modulus: Int) -> Bool {
  @is_number(words, @carried)
    and meaning.modulo(@number_in(words), modulus) == meaning.modulo(number, modulus)
}

// Says whether the highest of the columns is small enough for a reduction.
pub inline fn Layout.can_reduce(self, columns: [F64]) -> Bool {
  claim columns.size >= 2 * @size
  claim if result and is_whole_within(columns[2 * @size - 1], max_bound) {
    is_whole_within(columns[2 * @size - 1], @max_highest)
  }

  columns[2 * @size - 1].abs() <= F64(@max_highest)
}

// How large the columns that a reduction works on may be. The highest may pass the bound by
// `extra`.
pub spec data Sizes { bound: Int, extra: Int }

// What `count` of them may add up to.
pub spec fn Sizes.total(self, count: Int) -> Int { count * @bound + @extra }

pub spec fn Layout.have_sizes(self, words: [F64], sizes: Sizes) -> Bool {
  sizes.extra >= 0
    and @are_columns(words, sizes.bound + sizes.extra)
    and every k in 0..2 * @size - 1 { is_whole_within(words[k], sizes.bound) }
}

// Their sizes once all but the highest have been carried.
pub spec fn Layout.carried_sizes(self) -> Sizes {
  Sizes { bound: @carried, extra: @max_highest + (max_bound >> @width) - @carried }
}

// A reduction's column starts within `start`, and gets `terms` products. Those are of digits, and
// of limbs that add up to `total`. This is its bound once it has spilled.
pub spec fn Layout.spilled_bound(self, start: Int, terms: Int, total: Int) -> Int {
  start + terms * @carried + total / 2 + 2 * (max_bound >> @width)
}

// Says whether such a column is exact.
pub spec fn Layout.has_room(self, start: Int, terms: Int, total: Int) -> Bool {
  0 <= total <= max_total
    and start >= 0
    and 0 < terms <= 128
    and start + terms * @carried <= 3 << 51
}
