// Arithmetic under one long modulus, with a reduction that's fitted to it.
//
// Load numbers into a Modulus, work on the Residues that it returns, and finish those whose values
// you need. An operation takes its first operand and reuses its memory for the result, so
// `x = modulus.mul(x, y)` doesn't allocate. If you use that operand again, it's copied first.

pub module

import big { Integer, Nat }
import xxh
import ./core/barrett { Barrett }
import ./core/layout { Layout }
import ./core/limbs { join, split }
import ./core/products { Padded }
import ./core/tracked { Tracked }

// It holds scratch space, so each thread needs a copy of its own. Copies can share residues.
pub type Modulus {
  pub readonly value: Nat,
  fingerprint: u64,
  layout: Layout,
  barrett: Barrett,
  work: Tracked,  // This is zero between calls.
  factor: Padded,
}

// A number under a modulus. One value has many forms, so finish two residues to compare them.
// Passing one to a different modulus, or to one with a different plan, panics.
pub type Residue { fingerprint: u64, number: Tracked }

pub data ZeroModulus {}

ZeroModulus is Shown {
  fn text(self) -> Text { "the modulus can't be zero" }
}

pub fn Modulus.new(value: Nat) -> Modulus fails ZeroModulus {
  if value.is_zero() { fail ZeroModulus {} }

  barrett = Barrett.new(value)
  layout = barrett.layout
  Modulus {
    value,
    fingerprint: xxh.xxh64(value.bytes(), seed: u64(layout.bits())),
    layout,
    barrett,
    work: Tracked.zero(layout.work_size()),
    factor: Padded.with_room(layout.size),
  }
}

// The number may be larger than the modulus.
pub fn Modulus.load(self, number: Nat) -> Residue { @load_integer(number.to_integer()) }

pub fn Modulus.load_int(self, number: Int) -> Residue { @load_integer(Integer.from_int(number)) }

pub fn Modulus.load_integer(self, number: Integer) -> Residue {
  limbs = split(@remainder(number), @layout.width, @layout.size)
  Residue { fingerprint: @fingerprint, number: Tracked.of(limbs) }
}

// Returns the true remainder, from zero up to one less than the modulus.
pub fn Modulus.finish(self, a: Residue) -> Nat {
  require @owns(a)

  @remainder(join(a.number.limbs, @layout.width))
}

// Says whether a residue can be used with this modulus.
pub fn Modulus.owns(self, a: Residue) -> Bool {
  a.fingerprint == @fingerprint and a.number.limbs.size == @layout.size
}

pub fn Modulus.mul(edit self, take a: Residue, b: Residue) -> Residue {
  require @owns(a), @owns(b)

  @work.add_product(a.number, b.number, edit @factor)
  @reduce_work(@layout.product_size(), edit a)
  a
}

pub fn Modulus.square(edit self, take a: Residue) -> Residue {
  require @owns(a)

  @work.add_product(a.number, a.number, edit @factor)
  @reduce_work(@layout.product_size(), edit a)
  a
}

fn Modulus.reduce_work(edit self, count: Size, edit target: Residue) {
  @work.reduce(edit @barrett, count)
  @work.move_to(edit target.number)
}

fn Modulus.remainder(self, number: Integer) -> Nat {
  division = number.div_rem_floor(@value.to_integer()) else panic("the modulus isn't 0")
  division.remainder.magnitude
}
