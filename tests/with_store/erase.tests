// Only a good block of the record's own chip is erased.

import factory_marks { Chip, ChipFault, FakeChip, Geometry, WentBad, scan, small_geometry }
import ../support/entries { factory_bad, factory_marked, retired }

with factory_marks
with Chip = FakeChip.new("a", [3])

test "a good block is erased, and no other" {
  var record = scan()
  for block in [4, 5] { Chip.set_spare_byte(block, 1, 2, 0) }
  record.erase(4)
  expect Chip.erased == [4]
  expect Chip.read_spare(4, 1)[2] == 0xff and Chip.read_spare(5, 1)[2] == 0
  expect record.bad_blocks() == factory_bad([3])
}

test "a factory-bad block isn't erased, even once it reads clean" {
  var record = scan()
  Chip.set_marker(3, each(0, 0xff))
  expect record.erase(3) fails :bad_block(factory_marked(3))
  expect Chip.erased == []
}

test "a record is no good for another chip, even one with the same marks" {
  var record = scan()
  with Chip = FakeChip.new("b", [3]) {
    expect record.erase(4) fails :wrong_chip
    expect Chip.erased == []
  }

  expect record.erase(4) succeeds
}

test "a record is no good once the driver looks for markers somewhere else" {
  var record = scan()
  with Chip = FakeChip.new("a", [4], Geometry { ..small_geometry, marker_offset: 5 }) {
    expect record.erase(4) fails :wrong_chip
  }
}

test "nothing is erased if the chip won't say which one it is" {
  var record = scan()
  Chip.is_connected = false
  expect record.erase(4) fails ChipFault { .. }
  expect Chip.erase never called
}

test "the last block is erased, and the one after it is refused" {
  var record = scan()
  record.erase(15)
  expect record.erase(16) fails :no_such_block(16)
  expect Chip.erased == [15]
}

test "a block whose erase fails joins the table, and isn't tried again" {
  var record = scan()
  Chip.failing_erases.add(9)
  entry = retired(9, :erase_failed)
  expect record.erase(9) fails WentBad { block: 9, reason: :erase_failed }
  expect record.bad_blocks() == factory_bad([3]) + [entry]
  expect record.erase(9) fails :bad_block(entry)
  expect Chip.erased == [9]
}

test "a fault in the driver retires nothing" {
  var record = scan()
  Chip.is_write_protected = true
  expect record.erase(9) fails ChipFault { .. }
  Chip.is_write_protected = false
  expect record.erase(9) succeeds
}
