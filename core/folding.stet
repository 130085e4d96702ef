// Reduction by folding, which replaces a number's high limbs with shifted multiples of themselves.
//
// Below, B is 2^width. Before each fold, the number has `top` limbs and is within 0.7 B^top of
// zero. The limbs that stay come to at most 1/2 of the new B^top, the uncarried columns under them
// to 1/8, and the folded limbs to 0.7/16, so that holds again afterward. Each place is folded only
// once, so a column gains no more than one product for each high limb.

import big { Nat }
import ./fold_rule { Rule }
import ./layout { Layout, Width, max_width }
import ./limbs { carry_into_last }
import ./products { Padded, add_product, in_blocks }

pub type Folding {
  pub readonly layout: Layout,
  rule: Rule,
  high: Padded,  // Scratch space.
}

// Works for any modulus, but is quickest for one whose rule has few digits.
pub fn Folding.new(modulus: Nat, widest: Width = max_width) -> Folding {
  require not modulus.is_zero()

  // A modulus with signed bits just under its highest one gets a few more limbs than it fills, so
  // that one fold is enough for a carry pass.
  var bits = modulus.bit_length() + 1
  loop {
    layout = Layout.holding(bits, widest)
    rule = Rule.new(modulus, layout.width, layout.size)
    if rule.drop >= layout.spill() {
      return Folding { layout, rule, high: Padded.with_room(layout.size + layout.spill()) }
    }

    bits += layout.width
  }
}

// Reduces the number in the first `count` columns to carried limbs in the first `layout.size`.
// Those columns have to be within max_bound, and the others zero.
pub fn Folding.reduce(edit self, edit columns: [Int], count: Size) {
  require @layout.size <= count <= @layout.product_size(), columns.size == @layout.work_size()

  Layout { width, size } = @layout
  spill = @layout.spill()
  var top = count + spill
  while top > size {
    kept = @rule.size_after(top)

    // Only the high limbs are carried, along with the few columns that spill into them.
    carry_into_last(edit columns[max(0, kept - spill)..top], width)
    @high.set(columns[kept..top])
    for run in @rule.runs {
      edit landing = columns[kept - @rule.place + run.position..]
      add_product(edit landing[..in_blocks(@high.size + run.digits.size - 1)], run.digits, @high)
    }

    top = kept
  }

  carry_into_last(edit columns[..size], width)
}
