// A scan meets a block that isn't listed, and can't read it.

import factory_marks {
  Chip, ChipFault, FakeChip, Geometry, Store, StoreFault, scan, small_geometry,
}
import ../support/entries { factory_marked, retired }
import ../support/scans { failed_scan, scan_16 }

with factory_marks
with Chip = FakeChip.new("a")

test "a scan says which block it couldn't read, even if the driver doesn't" {
  fault = ChipFault { reason: "too many bit errors" }
  for _ in 0..5 { Chip.read_spare.answer_next(List.filled(8, u8(0xff))) }
  for _ in 0..2 { Chip.read_spare.answer_next(fault) }
  unlisted = failed_scan()
  expect unlisted.chip == Chip.info and unlisted.block == 5
  expect unlisted.problem == :unreadable(fault)
  expect "{unlisted}" == "block 5 of chip a couldn't be read: too many bit errors"
}

test "a read fault that passes costs no block" {
  Chip.unreadable.add(5)
  expect failed_scan(each(false, true)).block == 5
  expect Store.put never called

  Chip.unreadable.clear()
  var record = scan()
  expect record.bad_blocks() == []
  expect record.erase(5) succeeds
}

test "a scan in either order gets past the blocks that are listed as unreadable"
    with Chip = FakeChip.new("a", [3, 9]) {
  Chip.unreadable = Set.of([5, 12])
  is_backward = each(false, true)

  first = failed_scan(is_backward)
  expect first.chip.serial == "a" and first.problem is :unreadable(_)
  expect first.block == if is_backward { 12 } else { 5 }
  expect Store.causes.keys().map(key => key.1) == if is_backward { [] } else { [3] }
  first.list()

  second = failed_scan(is_backward)
  expect second.block == if is_backward { 5 } else { 12 }
  second.list()

  var record = scan_16(is_backward)
  expect record.bad_blocks()
    == [factory_marked(3), retired(5, :read_failed), factory_marked(9), retired(12, :read_failed)]
  record.erase(4)
  expect record.erase(5) fails :bad_block(retired(5, :read_failed))
  expect Chip.erased == [4] and Chip.program never called
}

test "a block is listed only while its own chip is connected, and only once" {
  Chip.unreadable.add(5)
  unlisted = failed_scan()
  other = if each(true, false) {
    FakeChip.new("b")
  } else {
    FakeChip.new("a", [], Geometry { ..small_geometry, blocks: 32 })
  }

  with Chip = take other { expect unlisted.list() fails :wrong_chip }
  expect Store.causes.is_empty()

  unlisted.list()
  unlisted.list()
  expect Store.put.calls.size == 1
  expect scan().bad_blocks() == [retired(5, :read_failed)]
}

test "listing a block can be repeated if the chip or the store fails" {
  Chip.unreadable.add(5)
  unlisted = failed_scan()
  Chip.is_connected = false
  expect unlisted.list() fails ChipFault { .. }
  Chip.is_connected = true
  if each(true, false) { Store.is_readable = false } else { Store.is_writable = false }
  expect unlisted.list() fails StoreFault { .. }
  expect Store.causes.is_empty()

  Store.is_readable = true
  Store.is_writable = true
  unlisted.list()
  expect scan().bad_blocks() == [retired(5, :read_failed)]
}

test "a block that was saved since the scan failed keeps that cause" {
  var record = scan()
  Chip.unreadable.add(5)
  unlisted = failed_scan()
  record.retire(5, :worn_out)
  unlisted.list()
  expect scan().bad_blocks() == [retired(5, :worn_out)]
}

test "a record from before a block died refuses it once it's listed" {
  var record = scan()
  Chip.unreadable.add(5)
  failed_scan().list()
  expect record.erase(5) fails :bad_block(retired(5, :read_failed))
}
