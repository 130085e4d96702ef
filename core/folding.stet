// Reduction by folding, which replaces a number's high limbs with shifted multiples of themselves.
//
// Below, B is 2^width. Before each fold, the number has `top` limbs and is within 0.7 B^top of
// zero. The limbs that stay come to at most 1/2 of the new B^top, the uncarried columns under them
// to 1/8, and the folded limbs to 0.7/16, so that holds again afterward. Each place is folded only
// once, so a column gains no more than one product for each high limb.

import big { Nat }
import ./fold_rule { Rule }
import ./fold_table { Table, spare_bits }
import ./layout { Layout, Width, max_width }
import ./limbs { are_carried, carry_into_last }
import ./products { Padded, add_product, in_blocks }

// Up to this many limbs, it's quickest to do all the folding by a table.
const max_table_size = 32

// A rule is only worth its fixed costs if it folds this many limbs at a time.
const min_drop = 16

// The rule folds the limbs from its place up, and the table those that are left below it.
pub type Folding {
  pub readonly layout: Layout,
  rule: Rule,
  table: Table,
  high: Padded,  // Scratch space.
} where rule.drop >= 1

// Works for any modulus, but is quickest for one whose rule has few digits.
pub fn Folding.new(modulus: Nat, widest: Width = max_width) -> Folding {
  require not modulus.is_zero()

  roomy = Layout.holding(modulus.bit_length() + spare_bits, widest)
  if roomy.size <= max_table_size {
    return Folding.with_rows(modulus, roomy, roomy.size - 1 + roomy.spill())
  }

  // If there are signed bits just under the highest one, a rule has to start further up to drop
  // far.
  tight = Layout.holding(modulus.bit_length() + 1, widest)
  if Rule.new(modulus, tight.width, tight.size).drop >= min_drop {
    Folding.with_rows(modulus, tight, 0)
  } else {
    Folding.with_rows(modulus, roomy, min_drop)
  }
}

fn Folding.with_rows(modulus: Nat, layout: Layout, row_count: Size) -> Folding {
  Folding {
    layout,
    rule: Rule.new(modulus, layout.width, layout.size + row_count),
    table: Table.new(modulus, layout, row_count),
    high: Padded.with_room(layout.size + layout.spill()),
  }
}

// Reduces the number in the first `count` columns to carried limbs in the first `layout.size`.
// Those columns have to be within max_bound, and the others zero.
pub fn Folding.reduce(edit self, edit columns: [Int], count: Size) {
  require @layout.size <= count <= @layout.product_size(), columns.size == @layout.work_size()
  claim @layout == old @layout, are_carried(columns[..@layout.size - 1], @layout.width)

  Layout { width, size } = @layout
  spill = @layout.spill()
  var top = count + spill
  while top > @rule.place {
    decreases top

    kept = @rule.size_after(top)

    // Only the high limbs are carried, along with the few columns that spill into them.
    carry_into_last(edit columns[max(0, kept - spill)..top], width)
    @high.set(columns[kept..top])
    for run in @rule.runs {
      edit landing = columns[kept - @rule.place + run.position..]
      add_product(edit landing[..in_blocks(@high.size + run.digits.size - 1)], run.digits, @high)
    }

    top = kept
  }

  if top > size {
    carry_into_last(edit columns[max(0, size - spill)..top], width)
    @table.fold(edit columns, top)
  }

  carry_into_last(edit columns[..size], width)
}
