// Arithmetic under one long modulus, with a reduction that's fitted to it.
//
// Load numbers into a Modulus, work on the Residues that it returns, and finish those whose values
// you need. An operation takes its first operand and reuses its memory for the result, so
// `x = modulus.mul(x, y)` doesn't copy x. If you use that operand again, it's copied first.
//
// More calls are in powers.stet, division.stet and inverses.stet. The terms that the claims use are
// in terms.stet.

pub module

part division, inverses, powers, terms, lemmas/callers, lemmas/inverses, lemmas/terms

import big { Integer, Nat }
import xxh
import ./core/carrier { Carrier }
import ./core/divisors { are_inverses, coprime_factors, gcd, inverse_of_factor, product_of }
import ./core/engine { Engine, is_proved_length }
import ./core/euclid { Bezout, extended_gcd }
import ./core/exponents {
  bits_from, lookahead, mask_reads_bits, power_of, powers_multiply, powers_of_inverses,
  window_is_read,
}
import ./core/plan as planning
import ./core/tracked { Tracked }
import ./core/tracked_sum { TrackedSum }
import ./limbs/convert { bits_at }
import ./limbs/floats
import ./limbs/layout { Layout }
import ./limbs/meaning { modulo, remainder_will_do, two_to, two_to_sum }
import ./reduction/finisher { Finisher }

// How products are reduced, which is `:folding` or `:barrett`. Both give the same answers.
pub type Plan = planning.Plan

// It holds scratch space, so each thread needs a copy of its own. Copies can share residues.
pub type Modulus {
  pub readonly value: Nat,
  pub readonly plan: Plan,
  fingerprint: u64,
  carrier: Carrier,
  finisher: Finisher,
}
  claim @finisher.modulus == @value and @carrier.engine.modulus == @value
  claim @finisher.width == @carrier.engine.layout.width
    and @finisher.size() == @carrier.engine.layout.size
  claim if floats_round_right() { @has_proved_sums() }
  claim if is_proved_length(@value.bit_length(), @plan) { @has_proved_products() }

  // No call changes what the residues and sums that it wasn't given stand for.
  claim every method {
    @value == old @value
      and @plan == old @plan
      and @fingerprint == old @fingerprint
      and identical(@carrier.engine.layout, old @carrier.engine.layout)
  }

// A number under a modulus. One value has many forms, so compare two residues by `are_equal`.
// Passing one to a different modulus, or to one with a different plan, panics.
pub type Residue { fingerprint: u64, number: Tracked }

// A sum of products, which are reduced together instead of one at a time.
pub type ProductSum { fingerprint: u64, products: TrackedSum }

pub data ZeroModulus {}

ZeroModulus is Shown {
  fn text(self) -> Text { "the modulus can't be zero" }
}

// Plans folding if the value is close to a power of two or has few signed bits, and otherwise
// Barrett reduction. You may ask for either plan instead, whatever the value.
pub fn Modulus.new(value: Nat, plan: Plan? = none) -> Modulus fails ZeroModulus {
  claim fails == value.is_zero()
  claim if succeeds {
    result.value == value and (plan is none or plan == result.plan)
  }

  claim if succeeds and is_proved_length(value.bit_length(), result.plan) {
    result.has_proved_products()
  }

  if value.is_zero() { fail ZeroModulus {} }

  chosen = plan else planning.plan_for(value)
  engine = Engine.new(value, chosen)
  Modulus {
    value,
    plan: chosen,
    fingerprint: xxh.xxh64(concat([value.bytes(), chosen.name])),
    finisher: Finisher.new(value, engine.layout),
    carrier: Carrier.new(engine),
  }
}

// The number may be larger than the modulus.
pub fn Modulus.load(self, number: Nat) -> Residue {
  claim @holds(result, number.value())

  @load_signed(false, number)
}

pub fn Modulus.load_int(self, number: Int) -> Residue {
  claim @holds(result, number)

  @load_integer(Integer.from_int(number))
}

pub fn Modulus.load_integer(self, number: Integer) -> Residue {
  claim @holds(result, number.value())

  @load_signed(number.negative, number.magnitude)
}

fn Modulus.load_signed(self, is_negative: Bool, magnitude: Nat) -> Residue {
  spec sign = if is_negative { -1 } else { 1 }
  claim @holds(result, sign * magnitude.value()) by {
    remainder_will_do(0, sign, magnitude.value(), @value.value())
  }

  layout = @carrier.engine.layout
  number = if magnitude.bit_length() < layout.size * layout.width {
    Tracked.of(is_negative, magnitude, layout)
  } else {
    Tracked.of(is_negative, @remainder(magnitude), layout)
  }

  Residue { fingerprint: @fingerprint, number }
}

// Returns the true remainder, from zero up to one less than the modulus.
pub fn Modulus.finish(self, a: Residue) -> Nat {
  require @owns(a)
  claim result.value() < @value.value()
  claim result.value() == @value_of(a)

  a.number.finish(@finisher)
}

// Says whether the true remainder is zero.
pub fn Modulus.is_zero(self, a: Residue) -> Bool {
  require @owns(a)
  claim result == (@value_of(a) == 0)

  @finish(a).is_zero()
}

// Says whether the true remainders are the same.
pub fn Modulus.are_equal(self, a: Residue, b: Residue) -> Bool {
  require @owns(a), @owns(b)
  claim result == (@value_of(a) == @value_of(b))

  @finish(a).compare(@finish(b)) == 0
}

// Says whether a residue can be used with this modulus.
pub inline fn Modulus.owns(self, a: Residue) -> Bool {
  a.fingerprint == @fingerprint and a.number.word_count() == @carrier.engine.layout.word_count
}

pub inline fn Modulus.add(edit self, take a: Residue, b: Residue) -> Residue {
  require @owns(a), @owns(b)
  claim if @has_proved_sums() and @is_sound(a) and @is_sound(b) {
    @holds(result, @value_of(a) + @value_of(b))
  } by {
    @reduced_is_modulo(@value_of(a) + @value_of(b))
  }

  @carrier.add(edit a.number, :plus, b.number)
  a
}

pub inline fn Modulus.sub(edit self, take a: Residue, b: Residue) -> Residue {
  require @owns(a), @owns(b)
  claim if @has_proved_sums() and @is_sound(a) and @is_sound(b) {
    @holds(result, @value_of(a) - @value_of(b))
  } by {
    @reduced_is_modulo(@value_of(a) - @value_of(b))
  }

  @carrier.add(edit a.number, :minus, b.number)
  a
}

pub inline fn Modulus.neg(edit self, take a: Residue) -> Residue {
  claim if @has_proved_sums() and @is_sound(a) { @holds(result, -@value_of(a)) }

  @scale(a, -1)
}

// Multiplies by a small number, for about the cost of a sum.
pub inline fn Modulus.scale(edit self, take a: Residue, factor: i32) -> Residue {
  require @owns(a)
  claim if @has_proved_sums() and @is_sound(a) { @holds(result, @value_of(a) * factor) } by {
    @reduced_is_modulo(@value_of(a) * factor)
  }

  @carrier.scale(edit a.number, factor)
  a
}

pub inline fn Modulus.mul(edit self, take a: Residue, b: Residue) -> Residue {
  require @owns(a), @owns(b)
  claim if @has_proved_products() and @is_sound(a) and @is_sound(b) {
    @holds(result, @value_of(a) * @value_of(b))
  } by {
    @reduced_is_modulo(@value_of(a) * @value_of(b))
  }

  @carrier.multiply(edit a.number, b.number)
  a
}

pub inline fn Modulus.square(edit self, take a: Residue) -> Residue {
  require @owns(a)
  claim if @has_proved_products() and @is_sound(a) {
    @holds(result, @value_of(a) * @value_of(a))
  } by {
    @reduced_is_modulo(@value_of(a) * @value_of(a))
  }

  @carrier.square(edit a.number)
  a
}

// Returns a sum of no products, which is zero.
pub fn Modulus.new_sum(self) -> ProductSum {
  claim if @has_proved_products() { @holds_total(result, 0) }

  ProductSum { fingerprint: @fingerprint, products: TrackedSum.zero(@carrier.engine) }
}

// Says whether a sum can be used with this modulus.
pub inline fn Modulus.owns_sum(self, sum: ProductSum) -> Bool {
  sum.fingerprint == @fingerprint and sum.products.fits(@carrier.engine.layout)
}

pub inline fn Modulus.add_product(edit self, edit sum: ProductSum, a: Residue, b: Residue) {
  require @owns_sum(sum), @owns(a), @owns(b)
  claim if @has_proved_products() and @is_sound_sum(old sum) and @is_sound(a) and @is_sound(b) {
    @holds_total(sum, @total_of(old sum) + @value_of(a) * @value_of(b))
  } by {
    @reduced_is_modulo(@total_of(old sum) + @value_of(a) * @value_of(b))
  }

  @carrier.add_product(edit sum.products, :plus, a.number, b.number)
}

pub inline fn Modulus.sub_product(edit self, edit sum: ProductSum, a: Residue, b: Residue) {
  require @owns_sum(sum), @owns(a), @owns(b)
  claim if @has_proved_products() and @is_sound_sum(old sum) and @is_sound(a) and @is_sound(b) {
    @holds_total(sum, @total_of(old sum) - @value_of(a) * @value_of(b))
  } by {
    @reduced_is_modulo(@total_of(old sum) - @value_of(a) * @value_of(b))
  }

  @carrier.add_product(edit sum.products, :minus, a.number, b.number)
}

// Returns the sum's value and sets the sum to zero, so that it can be used again.
pub fn Modulus.drain(edit self, edit sum: ProductSum) -> Residue {
  require @owns_sum(sum)
  claim if @has_proved_products() and @is_sound_sum(old sum) {
    @holds(result, @total_of(old sum)) and @holds_total(sum, 0)
  }

  Residue { fingerprint: @fingerprint, number: @carrier.drain(edit sum.products) }
}

// Runs a carry pass now. That's never needed for a right answer, but it saves time if a long sum is
// about to be a factor of many products, since each would carry a copy of it.
pub fn Modulus.carry(edit self, take a: Residue) -> Residue {
  require @owns(a)
  claim if @has_proved_sums() and @is_sound(a) { @holds(result, @value_of(a)) }
  claim result.number.bound <= @carrier.engine.layout.carried

  @carrier.carry(edit a.number)
  a
}

// How many carry passes have run, apart from those in the reduction that finishes a product or a
// sum of them.
pub fn Modulus.carry_passes(self) -> Int { @carrier.passes }

fn Modulus.remainder(self, take number: Nat) -> Nat {
  claim @value.value() > 0 and result.value() == number.value() % @value.value()

  if number.compare(@value) < 0 { return number }
  (number.div_rem(@value) else panic("the modulus isn't 0")).remainder
}
