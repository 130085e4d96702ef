test Layout.holding {
  1    => Layout { width: 22, size: 1 }
  256  => Layout { width: 26, size: 10 }
  448  => Layout { width: 28, size: 16 }
  449  => Layout { width: 27, size: 17 }
  2049 => Layout { width: 26, size: 79 }
}

test "a layout holds its bits, and has no limb to spare" (less: u32, widest: Width) {
  bits = Int(less) + 1
  layout = Layout.holding(bits, widest)
  expect layout.bits() - layout.width < bits <= layout.bits()
  expect layout.width <= widest
}

test "a column spills into two limbs, for a modulus of up to a million bits" {
  expect Layout.holding(each(1, 64, 448, 4096, 1_000_000)).spill() == 2
}
