// A fast Fourier transform of several polynomials at once, which are called planes.
//
// It evaluates each at the roots of x^points = i. Each level splits a remainder by x^2k - r^2 into
// those by x^k - r and x^k + r, so the splits form a tree in which each node has one root r. Node 1
// is the top, and node v's children are 2v and 2v + 1. The values come out in an order of their
// own, which only the inverse has to know.
//
// Row j of plane p is item j * planes + p. The *coarse* levels combine whole rows. The last three,
// which are the *fine* ones, work within a pair of rows.

import math { pi }
import /limbs/rows { Row, fused, lanes, minus, negated, plus, splat, times, zero_row }

pub data Complex { re: Row, im: Row }
pub const zero = Complex { re: zero_row, im: zero_row }

// Two neighboring rows of every plane.
pub type Pair<planes> = [[Complex; planes]; 2]

// The roots of a pair's lanes, at each fine level. The pair ends up as the values at the last of
// these and at its negation.
pub type FineRoots = [Complex; 3]

data Root { re: F64, im: F64 }

pub type Transform {
  pub readonly points: Size,
  coarse: List<Root>,
  pub readonly fine: List<FineRoots>,
}

pub fn Transform.new(points: Size) -> Transform {
  require points >= 4 * lanes, points.is_power_of_two()

  rows = points / lanes
  Transform {
    points,
    coarse: List.filled_by(rows - 1, i => root_of(i + 1)),
    fine: List.filled_by(rows / 2, pair => fine_roots(rows + 2 * pair)),
  }
}

// The root is within 3 * 2^-53 of the true one, as layout.stet assumes. For that, the angle is
// brought under pi / 4 before anything is rounded.
fn root_of(node: Size) -> Root {
  require node >= 1

  depth = node.bit_width() - 1
  half_turn = 4 << depth
  angle = 1 + 4 * Int(u64(node).reverse_bits() >> 1 >> (63 - depth))
  acute = min(angle, half_turn - angle)
  small = min(acute, half_turn / 2 - acute)
  radians = pi * F64(small) / F64(half_turn)
  (re, im) = if small == acute {
    (radians.cos(), radians.sin())
  } else {
    (radians.sin(), radians.cos())
  }

  Root { re: if acute == angle { re } else { -re }, im }
}

// The pair's rows are the remainders at `node` and the one after it.
fn fine_roots(node: Size) -> FineRoots {
  var roots = [zero; 3]
  for level in 0..3 {
    for lane in 0..lanes {
      root = root_of((node << level) + (lane >> (2 - level)))
      (roots[level].re[lane], roots[level].im[lane]) = (root.re, root.im)
    }
  }

  roots
}

pub inline fn Complex.plus(self, other: Complex) -> Complex {
  Complex { re: plus(@re, other.re), im: plus(@im, other.im) }
}

pub inline fn Complex.minus(self, other: Complex) -> Complex {
  Complex { re: minus(@re, other.re), im: minus(@im, other.im) }
}

pub inline fn Complex.times(self, other: Complex) -> Complex {
  Complex {
    re: fused(negated(@im), other.im, times(@re, other.re)),
    im: fused(@im, other.re, times(@re, other.im)),
  }
}

pub inline fn Complex.plus_product(self, a: Complex, b: Complex) -> Complex {
  Complex {
    re: fused(negated(a.im), b.im, fused(a.re, b.re, @re)),
    im: fused(a.im, b.re, fused(a.re, b.im, @im)),
  }
}

inline fn Complex.times_conjugate(self, other: Complex) -> Complex {
  Complex {
    re: fused(@im, other.im, times(@re, other.re)),
    im: fused(negated(@re), other.im, times(@im, other.re)),
  }
}

inline fn forward_step(a: Complex, b: Complex, root: Complex) -> (Complex, Complex) {
  turned = b.times(root)
  (a.plus(turned), a.minus(turned))
}

// Undoes forward_step, apart from a factor of two.
inline fn inverse_step(a: Complex, b: Complex, root: Complex) -> (Complex, Complex) {
  (a.plus(b), a.minus(b).times_conjugate(root))
}

// Runs the coarse levels. Each pass over memory does two of them, or three if their count is odd.
pub fn Transform.coarse_forward(self, edit items: [Complex]) {
  rows = @points / lanes
  var nodes = 1
  while nodes < rows {
    if 8 * nodes == rows { return @pass<3, 0>(edit items, nodes) }
    @pass<2, 0>(edit items, nodes)
    nodes *= 4
  }
}

pub fn Transform.coarse_inverse(self, edit items: [Complex]) {
  var nodes = @points / lanes
  if nodes.trailing_zeros() % 2 == 1 {
    nodes /= 8
    @pass<3, 1>(edit items, nodes)
  }

  while nodes > 1 {
    nodes /= 4
    @pass<2, 1>(edit items, nodes)
  }
}

// Runs some levels, of which the highest has `nodes` nodes. They're undone if `inverse` is 1.
simd fn Transform.pass<levels, inverse>(self, edit items: [Complex], nodes: Size) {
  ways = 1 << levels
  stride = items.size >> (nodes.trailing_zeros() + levels)
  for index in 0..nodes {
    var roots = [zero; 8]
    for level in 0..levels {
      for k in 0..1 << level {
        root = @coarse[((nodes + index) << level) + k - 1]
        roots[(1 << level) + k] = Complex { re: splat(root.re), im: splat(root.im) }
      }
    }

    edit group = items[index * ways * stride..][..ways * stride]
    for at in 0..stride {
      var values = [zero; 8]
      for way in 0..ways { values[way] = group[way * stride + at] }
      for step in 0..levels {
        level = if inverse == 1 { levels - 1 - step } else { step }
        gap = ways >> (level + 1)
        for low in 0..ways {
          if low & gap != 0 { continue }
          (a, b, root) = (values[low], values[low + gap], roots[(ways + low) >> (levels - level)])
          (values[low], values[low + gap]) = if inverse == 1 {
            inverse_step(a, b, root)
          } else {
            forward_step(a, b, root)
          }
        }
      }

      for way in 0..ways { group[way * stride + at] = values[way] }
    }
  }
}

pub inline fn pair_at<planes>(items: [Complex], index: Size) -> Pair<planes> {
  own = items[2 * planes * index..][..2 * planes]
  var pair = [[zero; planes]; 2]
  for side in 0..2 {
    for plane in 0..planes { pair[side][plane] = own[side * planes + plane] }
  }

  pair
}

pub inline fn put_pair<planes>(edit items: [Complex], index: Size, pair: Pair<planes>) {
  edit own = items[2 * planes * index..][..2 * planes]
  for side in 0..2 {
    for plane in 0..planes { own[side * planes + plane] = pair[side][plane] }
  }
}

pub inline fn fine_forward<planes>(take pair: Pair<planes>, roots: FineRoots) -> Pair<planes> {
  for level in 0..3 {
    for plane in 0..planes {
      (a, b) = exchanged(pair[0][plane], pair[1][plane], 4 >> level)
      (pair[0][plane], pair[1][plane]) = forward_step(a, b, roots[level])
    }
  }

  pair
}

pub inline fn fine_inverse<planes>(take pair: Pair<planes>, roots: FineRoots) -> Pair<planes> {
  for step in 0..3 {
    for plane in 0..planes {
      (a, b) = inverse_step(pair[0][plane], pair[1][plane], roots[2 - step])
      (pair[0][plane], pair[1][plane]) = exchanged(a, b, 1 << step)
    }
  }

  pair
}

// Swaps every second run of `gap` lanes in a with the run before that in b. Lanes that were `gap`
// apart in one row are then level with each other.
inline fn exchanged(a: Complex, b: Complex, gap: Size) -> (Complex, Complex) {
  (low_re, high_re) = exchanged_rows(a.re, b.re, gap)
  (low_im, high_im) = exchanged_rows(a.im, b.im, gap)
  (Complex { re: low_re, im: low_im }, Complex { re: high_re, im: high_im })
}

inline fn exchanged_rows(a: Row, b: Row, gap: Size) -> (Row, Row) {
  var low = zero_row, high = zero_row
  for lane in 0..lanes {
    low[lane] = if lane & gap == 0 { a[lane] } else { b[lane - gap] }
  }

  for lane in 0..lanes {
    high[lane] = if lane & gap == 0 { a[lane + gap] } else { b[lane] }
  }

  (low, high)
}
