import big { Integer }
import random

const precision = 100

fn fixed(x: F64) -> Integer {
  Integer.from_float(x * 2.0.powi(precision)) else panic("it's finite")
}

// Checks a node's root against half-angle formulas in long fixed point, and returns the cosine of
// its angle. `cosine` is that of twice the angle.
fn expect_root(node: Size, cosine: Integer) -> Integer {
  one = fixed(1.0)
  is_wide = node > 1 and node % 2 == 1  // Then the angle is over a quarter turn.
  re = Integer.from_sign_and_magnitude(is_wide, one.add(cosine).magnitude.shl(precision - 1).sqrt())
  im = one.sub(cosine).magnitude.shl(precision - 1).sqrt().to_integer()
  root = root_of(node)
  error = re.sub(fixed(root.re)).pow(2).add(im.sub(fixed(root.im)).pow(2))
  expect error.compare(Integer.from_int(3 << (precision - 53)).pow(2)) < 0
  re
}

// The same for a node and those below it.
fn expect_roots(node: Size, cosine: Integer) {
  if node >= 2048 { return }
  re = expect_root(node, cosine)
  expect_roots(2 * node, re)
  expect_roots(2 * node + 1, re.neg())
}

test "the roots are as accurate as the bound on errors assumes" { expect_roots(1, fixed(0.0)) }

test "the roots of the longest transforms are as accurate" (path: u32) {
  var node = 1, cosine = expect_root(1, fixed(0.0))
  for level in 0..32 {
    side = Int(path >> level) % 2
    node = 2 * node + side
    cosine = expect_root(node, if side == 0 { cosine } else { cosine.neg() })
  }
}

fn forward(transform: Transform, edit items: [Complex]) {
  transform.coarse_forward(edit items)
  for index in 0..transform.block_count() {
    put_block(edit items, index, transform.fine_forward(block_at<2>(items, index), index))
  }
}

test "the polynomial x takes the value of each point's root" {
  transform = Transform.new(each(32, 64, 128, 256, 1024))
  var items = List.filled(2 * transform.points / lanes, zero)
  items[1].re[1] = 1.0
  forward(transform, edit items)
  for index in 0..transform.block_count() {
    for row, values in block_at<2>(items, index) {
      root = transform.last_roots(index, row)
      expect values == [zero, if row % 2 == 0 { root } else { zero.minus(root) }]
    }
  }
}

test "the inverse gives back each coefficient times the number of points" (seed: u64) {
  var rng = random.new(seed)
  transform = Transform.new(each(32, 64, 128, 256, 1024))
  var items = List.filled(2 * transform.points / lanes, zero)
  for edit item in items {
    for lane in 0..lanes { (item.re[lane], item.im[lane]) = (rng.float(), rng.float()) }
  }

  before = copy items
  forward(transform, edit items)
  for index in 0..transform.block_count() {
    put_block(edit items, index, transform.fine_inverse(block_at<2>(items, index), index))
  }

  transform.coarse_inverse(edit items)
  for index, item in items {
    for lane in 0..lanes {
      expect (item.re[lane] / F64(transform.points) - before[index].re[lane]).abs() < 1e-14
      expect (item.im[lane] / F64(transform.points) - before[index].im[lane]).abs() < 1e-14
    }
  }
}
