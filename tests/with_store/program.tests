// Only a good block is programmed, and never over its marker.

import factory_marks { Chip, ChipFault, FakeChip, Geometry, WentBad, scan, small_geometry }
import ../support/entries { factory_bad, factory_marked, retired }

with factory_marks
with Chip = FakeChip.new("a", [3], Geometry { ..small_geometry, marker_offset: 2 })

fn ones(size: Size) -> List<u8> { List.filled(size, u8(0xff)) }

test "a page holds what was programmed until its block is erased" {
  var record = scan()
  record.program(4, 3, [1, 2], [7])
  expect Chip.read_data(4, 3) == concat([[1, 2], ones(30)])
  expect Chip.read_spare(4, 3) == concat([[7], ones(7)])
  expect Chip.read_data(4, 2) == ones(32)
  record.erase(4)
  expect Chip.read_data(4, 3) == ones(32) and Chip.read_spare(4, 3) == ones(8)
}

test "programming a page again only clears more bits" {
  var record = scan()
  record.program(4, 0, [0b1100])
  record.program(4, 0, [0b1010])
  expect Chip.read_data(4, 0)[0] == 0b1000
}

test "a factory-bad block isn't programmed, even once it reads clean" {
  var record = scan()
  Chip.set_marker(3, each(0, 0xff))
  expect record.program(3, 1, "x") fails :bad_block(factory_marked(3))
  expect Chip.program never called
}

test "another chip isn't programmed" {
  var record = scan()
  with Chip = FakeChip.new("b", [3], Chip.info.geometry) {
    expect record.program(4, 0, "x") fails :wrong_chip
    expect Chip.read_data(4, 0) == ones(32)
  }
}

test "a page may be filled, but nothing goes past its end or the chip's" {
  var record = scan()
  expect record.program(16, 0, "x") fails :no_such_block(16)
  expect record.program(15, 4, "x") fails :no_such_page(4)
  expect record.program(15, 3, ones(33)) fails :data_too_long
  expect record.program(15, 3, "x", ones(9)) fails :spare_too_long
  expect Chip.program never called
  expect record.program(15, 3, ones(32), ones(8)) succeeds
}

test "a caller's bytes can't pass for a factory mark" {
  var record = scan()
  expect record.program(4, 0, "x", [0, 0, 0xfe]) fails :overwrites_marker
  record.program(5, 0, [0, 0, 0], [0, 0, 0xff, 0])
  record.program(6, 0, [0, 0, 0], [0, 0])
  record.program(7, 1, [0, 0, 0], [0, 0, 0])
  expect scan().bad_blocks() == factory_bad([3])
}

test "a block whose program fails joins the table, and its pages can still be read" {
  var record = scan()
  record.program(9, 0, "kept")
  Chip.failing_programs.add(9)
  entry = retired(9, :program_failed)
  expect record.program(9, 1, "x") fails WentBad { block: 9, reason: :program_failed }
  expect record.bad_blocks() == factory_bad([3]) + [entry]
  expect record.erase(9) fails :bad_block(entry)
  expect Chip.read_data(9, 0).starts_with("kept")
}

test "a fault in the driver retires nothing" {
  var record = scan()
  Chip.is_write_protected = true
  expect record.program(9, 0, "x") fails ChipFault { .. }
  expect record.bad_blocks() == factory_bad([3])
}
