// A fast Fourier transform of several polynomials at once, which are called planes.
//
// It evaluates each at the roots of x^points = i. Each level splits a remainder by x^2k - r^2 into
// those by x^k - r and x^k + r, so the splits form a tree in which each node has one root r. Node 1
// is the top, and node v's children are 2v and 2v + 1. The values come out in an order of their
// own, which only the inverse has to know.
//
// Row j of plane p is item j * planes + p. The *coarse* levels are passes over all of those. The
// last five, which are the *fine* ones, work on a *block* of four rows in registers.

import math { pi }
import ../limbs/rows { Row, fused, lanes, minus, negated, plus, splat, times, zero_row }

pub data Complex { re: Row, im: Row }
pub const zero = Complex { re: zero_row, im: zero_row }

pub const block_rows = 4

// Neighboring rows of every plane.
pub type Block<planes> = [[Complex; planes]; block_rows]

data Root { re: F64, im: F64 }

inline fn Root.splat(self) -> Complex { Complex { re: splat(@re), im: splat(@im) } }

pub type Transform {
  pub readonly points: Size,
  row_roots: List<Root>,           // These are for the nodes that split whole rows, from node 1 on.
  lane_roots: List<[Complex; 3]>,  // For each pair of rows, these are for the last three levels.
}

pub fn Transform.new(points: Size) -> Transform {
  require points >= block_rows * lanes, points.is_power_of_two()

  rows = points / lanes
  Transform {
    points,
    row_roots: List.filled_by(rows - 1, i => root_of(i + 1)),
    lane_roots: List.filled_by(rows / 2, pair => lane_roots_of(rows + 2 * pair)),
  }
}

pub inline fn Transform.block_count(self) -> Size { @points / (block_rows * lanes) }

// The root is within 3 * 2^-53 of the true one, as layout.stet assumes. For that, the angle is
// brought under pi / 4 before anything is rounded.
fn root_of(node: Size) -> Root {
  require node >= 1

  depth = node.bit_width() - 1
  half_turn = 4 << depth
  angle = 1 + 4 * Int(u64(node).reverse_bits() >> 1 >> (63 - depth))
  acute = min(angle, half_turn - angle)
  small = min(acute, half_turn / 2 - acute)
  radians = pi * F64(small) / F64(half_turn)
  (re, im) = if small == acute {
    (radians.cos(), radians.sin())
  } else {
    (radians.sin(), radians.cos())
  }

  Root { re: if acute == angle { re } else { -re }, im }
}

// The pair's rows are the remainders at `node` and the one after it.
fn lane_roots_of(node: Size) -> [Complex; 3] {
  var roots = [zero; 3]
  for level in 0..3 {
    for lane in 0..lanes {
      root = root_of((node << level) + (lane >> (2 - level)))
      (roots[level].re[lane], roots[level].im[lane]) = (root.re, root.im)
    }
  }

  roots
}

pub inline fn Complex.plus(self, other: Complex) -> Complex {
  Complex { re: plus(@re, other.re), im: plus(@im, other.im) }
}

pub inline fn Complex.minus(self, other: Complex) -> Complex {
  Complex { re: minus(@re, other.re), im: minus(@im, other.im) }
}

pub inline fn Complex.times(self, other: Complex) -> Complex {
  Complex {
    re: fused(negated(@im), other.im, times(@re, other.re)),
    im: fused(@im, other.re, times(@re, other.im)),
  }
}

pub inline fn Complex.plus_product(self, a: Complex, b: Complex) -> Complex {
  Complex {
    re: fused(negated(a.im), b.im, fused(a.re, b.re, @re)),
    im: fused(a.im, b.re, fused(a.re, b.im, @im)),
  }
}

inline fn Complex.times_conjugate(self, other: Complex) -> Complex {
  Complex {
    re: fused(@im, other.im, times(@re, other.re)),
    im: fused(negated(@re), other.im, times(@im, other.re)),
  }
}

inline fn forward_step(a: Complex, b: Complex, root: Complex) -> (Complex, Complex) {
  turned = b.times(root)
  (a.plus(turned), a.minus(turned))
}

// Undoes forward_step, apart from a factor of two.
inline fn inverse_step(a: Complex, b: Complex, root: Complex) -> (Complex, Complex) {
  (a.plus(b), a.minus(b).times_conjugate(root))
}

// Runs the coarse levels that are left once there are `nodes` nodes. Each pass over memory does two
// of them, or the last three.
pub fn Transform.coarse_forward(self, edit items: [Complex], nodes: Size = 1) {
  match @block_count() / nodes {
    1 => {}
    2 => @pass<1, 0>(edit items, nodes)
    8 => @pass<3, 0>(edit items, nodes)
    else => {
      @pass<2, 0>(edit items, nodes)

      // allow(may-not-terminate): there are four times the nodes, and never more than the blocks.
      @coarse_forward(edit items, 4 * nodes)
    }
  }
}

pub fn Transform.coarse_inverse(self, edit items: [Complex], nodes: Size = 1) {
  match @block_count() / nodes {
    1 => {}
    2 => @pass<1, 1>(edit items, nodes)
    8 => @pass<3, 1>(edit items, nodes)
    else => {
      // allow(may-not-terminate): as in coarse_forward.
      @coarse_inverse(edit items, 4 * nodes)
      @pass<2, 1>(edit items, nodes)
    }
  }
}

// Runs some levels, of which the highest has `nodes` nodes. They're undone if `inverse` is 1.
simd fn Transform.pass<levels, inverse>(self, edit items: [Complex], nodes: Size) {
  ways = 1 << levels
  stride = items.size >> (nodes.trailing_zeros() + levels)
  for index in 0..nodes {
    roots = @roots_below<levels>(nodes + index)
    edit group = items[index * ways * stride..][..ways * stride]
    for at in 0..stride {
      var values = [zero; 8]
      for way in 0..ways { values[way] = group[way * stride + at] }
      values = stepped<levels, inverse>(values, roots)
      for way in 0..ways { group[way * stride + at] = values[way] }
    }
  }
}

// Returns the roots of a node and of some levels below it, numbered as if it were node 1.
inline fn Transform.roots_below<levels>(self, node: Size) -> [Complex; 8] {
  var roots = [zero; 8]
  for level in 0..levels {
    own = @row_roots[(node << level) - 1..][..1 << level]
    for k in 0..1 << level { roots[(1 << level) + k] = own[k].splat() }
  }

  roots
}

// Runs some levels on the first 2^levels rows.
inline fn stepped<levels, inverse>(take values: [Complex; 8], roots: [Complex; 8]) -> [Complex; 8] {
  ways = 1 << levels
  for step in 0..levels {
    level = if inverse == 1 { levels - 1 - step } else { step }
    gap = ways >> (level + 1)
    for low in 0..ways {
      if low & gap != 0 { continue }
      (a, b, root) = (values[low], values[low + gap], roots[(ways + low) >> (levels - level)])
      (values[low], values[low + gap]) = if inverse == 1 {
        inverse_step(a, b, root)
      } else {
        forward_step(a, b, root)
      }
    }
  }

  values
}

pub inline fn block_at<planes>(items: [Complex], index: Size) -> Block<planes> {
  own = items[block_rows * planes * index..][..block_rows * planes]
  var block = [[zero; planes]; block_rows]
  for row in 0..block_rows {
    for plane in 0..planes { block[row][plane] = own[row * planes + plane] }
  }

  block
}

pub inline fn put_block<planes>(edit items: [Complex], index: Size, block: Block<planes>) {
  edit own = items[block_rows * planes * index..][..block_rows * planes]
  for row in 0..block_rows {
    for plane in 0..planes { own[row * planes + plane] = block[row][plane] }
  }
}

// Once it's transformed, a block's even rows are the values at these roots, and the row after each
// has those at their negations.
pub inline fn Transform.last_roots(self, index: Size, row: Size) -> Complex {
  @lane_roots[2 * index..][..2][row / 2][2]
}

pub inline fn Transform.fine_forward<planes>(
  self,
  take block: Block<planes>,
  index: Size,
) -> Block<planes> {
  roots = @lane_roots[2 * index..][..2]
  block = @row_levels<planes, 0>(block, index)
  for level in 0..3 {
    for pair in 0..2 {
      for plane in 0..planes {
        (a, b) = exchanged(block[2 * pair][plane], block[2 * pair + 1][plane], 4 >> level)
        (block[2 * pair][plane], block[2 * pair + 1][plane]) =
          forward_step(a, b, roots[pair][level])
      }
    }
  }

  block
}

pub inline fn Transform.fine_inverse<planes>(
  self,
  take block: Block<planes>,
  index: Size,
) -> Block<planes> {
  roots = @lane_roots[2 * index..][..2]
  for step in 0..3 {
    for pair in 0..2 {
      for plane in 0..planes {
        (a, b) =
          inverse_step(block[2 * pair][plane], block[2 * pair + 1][plane], roots[pair][2 - step])
        (block[2 * pair][plane], block[2 * pair + 1][plane]) = exchanged(a, b, 1 << step)
      }
    }
  }

  @row_levels<planes, 1>(block, index)
}

inline fn Transform.row_levels<planes, inverse>(
  self,
  take block: Block<planes>,
  index: Size,
) -> Block<planes> {
  roots = @roots_below<2>(@block_count() + index)
  for plane in 0..planes {
    var values = [zero; 8]
    for row in 0..block_rows { values[row] = block[row][plane] }
    values = stepped<2, inverse>(values, roots)
    for row in 0..block_rows { block[row][plane] = values[row] }
  }

  block
}

// Swaps every second run of `gap` lanes in a with the run before that in b. Lanes that were `gap`
// apart in one row are then level with each other.
inline fn exchanged(a: Complex, b: Complex, gap: Size) -> (Complex, Complex) {
  (low_re, high_re) = exchanged_rows(a.re, b.re, gap)
  (low_im, high_im) = exchanged_rows(a.im, b.im, gap)
  (Complex { re: low_re, im: low_im }, Complex { re: high_re, im: high_im })
}

inline fn exchanged_rows(a: Row, b: Row, gap: Size) -> (Row, Row) {
  var low = zero_row, high = zero_row
  for lane in 0..lanes {
    low[lane] = if lane & gap == 0 { a[lane] } else { b[lane - gap] }
  }

  for lane in 0..lanes {
    high[lane] = if lane & gap == 0 { a[lane + gap] } else { b[lane] }
  }

  (low, high)
}
