// A scan lists exactly the marked blocks, in any order.

import factory_marks {
  Chip, ChipFault, FakeChip, Geometry, UnlistedBlock, scan, scan_in_order, small_geometry,
}
import ../support/entries { factory_bad }

with factory_marks

const four_blocks = Geometry { ..small_geometry, blocks: 4 }

test "a chip with no marks has an empty table" {
  record = scan()
  expect record.bad_blocks() == []
  expect record.chip() == Chip.info
}

test "a scan lists the marked blocks" with Chip = FakeChip.new("a", [15, 0, 7]) {
  record = scan()
  expect record.bad_blocks() == factory_bad([0, 7, 15])
  expect record.cause(7) == :factory_mark
  expect record.cause(8) is none
}

test "every block may be marked" with Chip = FakeChip.new("a", [0, 1, 2, 3], four_blocks) {
  expect scan().bad_blocks() == factory_bad([0, 1, 2, 3])
}

test "any marker but all ones is a mark" {
  marker = u8(each(0..256))
  Chip.set_marker(3, marker)
  expect scan().bad_blocks() == if marker == 0xff { [] } else { factory_bad([3]) }
}

test "only the marker byte of the first page counts"
    with Chip = FakeChip.new("a", [], Geometry { ..small_geometry, marker_offset: 5 }) {
  (page, offset) = (each(0..4), each(0..8))
  Chip.set_spare_byte(3, page, offset, 0)
  expect scan().bad_blocks() == if page == 0 and offset == 5 { factory_bad([3]) } else { [] }
}

test "a scan reads each first page's spare area once, and no data" {
  _ = scan()
  expect Chip.read_spare.calls.map(call => (Int(call.args.block), Int(call.args.page)))
    == List.filled_by(16, block => (Int(block), 0))
  expect Chip.read_data never called
}

test "there's no record if a marker can't be read" {
  block = each(0, 9, 15)
  Chip.unreadable.add(block)
  expect scan() fails UnlistedBlock(unlisted) and unlisted.block == block
}

test "there's no record if a spare area has the wrong size" {
  size = each(0, 7, 9)
  Chip.read_spare.answer_next(List.filled(size, u8(0xff)))
  expect scan() fails ChipFault(fault) and fault.reason == "a spare area had {size} bytes, not 8"
}

test "every order gives the same table, unless it leaves a block out"
    with Chip = FakeChip.new("a", [3, 1], four_blocks) {
  order: List<Size> = [each(0..4), each(0..4), each(0..4), each(0..4)]
  if order.sorted() == [0, 1, 2, 3] {
    expect scan_in_order(order).bad_blocks() == factory_bad([1, 3])
    expect Chip.read_spare.calls.map(call => call.args.block) == order
  } else {
    expect scan_in_order(order) fails :left_out_of_order(_)
    expect Chip.read_spare never called
  }
}

test "a refused order says which block is wrong" with Chip = FakeChip.new("a", [], four_blocks) {
  expect scan_in_order([]) fails :left_out_of_order(0)
  expect scan_in_order([3, 0, 1]) fails :left_out_of_order(2)
  expect scan_in_order([0, 1, 2, 3, 4]) fails :no_such_block(4)
}

test "a block that's read twice is listed if either read shows a mark" {
  with Chip = FakeChip.new("a", [2], four_blocks) {
    Chip.read_spare.answer_next(List.filled(8, u8(0xff)))
    expect scan_in_order([2, 0, 1, 3, 2]).bad_blocks() == factory_bad([2])
  }
}
