// The rules that are about many calls. They show that modfit.stet's claims fit together.

import big { Integer, Nat }
import ./core/engine { is_proved_length }
import ./limbs/meaning { modulo }
import ./modfit { Modulus, Plan, ProductSum, Residue, ZeroModulus }

// Each step works on two residues, x and y, and on a sum of products. If x has no half, halving
// leaves it as it is.
pub type Step =
  | load(Integer)
  | swap
  | add
  | sub
  | neg
  | scale(i32)
  | halve
  | mul
  | square
  | pow(Nat)
  | carry
  | add_product
  | sub_product
  | drain

spec data Plain { x: Int = 0, y: Int = 0, sum: Int = 0 }

spec fn Plain.after(self, step: Step, modulus: Int) -> Plain {
  match step {
    :load(number) => Plain { ..self, x: modulo(number.value(), modulus) }
    :swap => Plain { ..self, x: @y, y: @x }
    :add => Plain { ..self, x: modulo(@x + @y, modulus) }
    :sub => Plain { ..self, x: modulo(@x - @y, modulus) }
    :neg => Plain { ..self, x: modulo(-@x, modulus) }
    :scale(factor) => Plain { ..self, x: modulo(@x * factor, modulus) }
    :halve => Plain { ..self, x: plain_half(@x, modulus) else @x }
    :mul => Plain { ..self, x: modulo(@x * @y, modulus) }
    :square => Plain { ..self, x: modulo(@x * @x, modulus) }
    :pow(exponent) => Plain { ..self, x: modulo(@x.power(exponent.value()), modulus) }
    :carry => self
    :add_product => Plain { ..self, sum: modulo(@sum + @x * @y, modulus) }
    :sub_product => Plain { ..self, sum: modulo(@sum - @x * @y, modulus) }
    :drain => Plain { ..self, x: @sum, sum: 0 }
  }
}

spec fn plain_half(remainder: Int, modulus: Int) -> Int? {
  even = if remainder % 2 == 0 { remainder } else { remainder + modulus }
  if even % 2 == 0 { even / 2 } else { none }
}

spec fn plain_chain(steps: [Step], modulus: Int) -> Plain {
  last = steps.last() else return Plain {}
  plain_chain(steps[..steps.size - 1], modulus).after(last, modulus)
}

data Registers { x: Residue, y: Residue, sum: ProductSum }

spec fn Registers.hold(self, plain: Plain, modulus: Modulus) -> Bool {
  modulus.is_sound(@x)
    and modulus.is_sound(@y)
    and modulus.is_sound_sum(@sum)
    and plain
      == Plain { x: modulus.value_of(@x), y: modulus.value_of(@y), sum: modulus.total_of(@sum) }
}

fn Registers.take_step(edit self, step: Step, edit modulus: Modulus, plain: ProofOnly<Plain>) {
  claim if modulus.has_proved_products() and (old self).hold(plain, old modulus) {
    @hold(plain.after(step, modulus.value.value()), modulus)
  }

  match step {
    :load(number) => @x = modulus.load_integer(number)
    :swap => swap(edit @x, edit @y)
    :add => @x = modulus.add(@x, @y)
    :sub => @x = modulus.sub(@x, @y)
    :neg => @x = modulus.neg(@x)
    :scale(factor) => @x = modulus.scale(@x, factor)
    :halve => @x = modulus.halve(@x) catch _ { @x }
    :mul => @x = modulus.mul(@x, @y)
    :square => @x = modulus.square(@x)
    :pow(exponent) => @x = modulus.pow(@x, exponent)
    :carry => @x = modulus.carry(@x)
    :add_product => modulus.add_product(edit @sum, @x, @y)
    :sub_product => modulus.sub_product(edit @sum, @x, @y)
    :drain => @x = modulus.drain(edit @sum)
  }
}

// Any chain of steps finishes with the true remainder.
pub fn finish_chain(value: Nat, plan: Plan, steps: [Step]) -> Nat fails ZeroModulus {
  claim fails == value.is_zero()
  claim if succeeds and is_proved_length(value.bit_length(), plan) {
    result.value() == plain_chain(steps, value.value()).x
  }

  var modulus = Modulus.new(value, plan)
  var registers = Registers {
    x: modulus.load_int(0),
    y: modulus.load_int(0),
    sum: modulus.new_sum(),
  }

  spec is_covered = modulus.has_proved_products()
  for at, step in steps {
    spec plain = plain_chain(steps[..at], value.value())

    invariant if is_covered { registers.hold(plain, modulus) }

    registers.take_step(step, edit modulus, proof_only(plain))
  }

  modulus.finish(registers.x)
}

// Folding and Barrett reduction give the same answers.
pub proof fn plans_agree(value: Nat, steps: [Step]) {
  require is_proved_length(value.bit_length(), :folding), steps.size <= Size.max_items()
  claim if finish_chain(value, :folding, steps) returns folded
      and finish_chain(value, :barrett, steps) returns divided {
    folded.value() == divided.value()
  }
}

// Equal residues have equal halves, or else neither has one.
pub proof fn halves_agree(modulus: Modulus, a: Residue, b: Residue) {
  require modulus.owns(a), modulus.owns(b), modulus.are_equal(a, b)
  claim if modulus.halve(b) fails _ { not (modulus.halve(a) returns _) }
  claim if modulus.halve(a) returns half and modulus.halve(b) returns other {
    modulus.value_of(half) == modulus.value_of(other)
  }
}
