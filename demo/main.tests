// Firmware's own tests, on the package's fake chip.

import factory_marks { FakeChip, Geometry }

with factory_marks

test "formatting erases every good block" with Chip = FakeChip.new("a", marked: [0, 3, 9]) {
  format_chip()
  expect Chip.erased == [1, 2, 4, 5, 6, 7, 8, 10, 11, 12, 13, 14, 15]
}

const one_gigabyte = Geometry { blocks: 8192, pages_per_block: 64, data_size: 2048, spare_size: 64 }

test "a chip of a real size is formatted" with Chip = FakeChip.new("a", [77, 8191], one_gigabyte) {
  format_chip()
  expect Chip.erased.size == 8190 and not Chip.erased.has(77) and not Chip.erased.has(8191)
}

test "formatting stops if the chip is write-protected" {
  Chip.is_write_protected = true
  expect format_chip() fails factory_marks.ChipFault { .. }
}
