// A scan reads a mark, and the store can't save it.

import factory_marks { Chip, ChipFault, FakeChip, Store, StoreFault, scan }
import ../support/entries { factory_bad, factory_marked }
import ../support/scans { failed_scan }

with factory_marks
with Chip = FakeChip.new("a", [3])

const store_fault = StoreFault { reason: "the store can't be written" }

test "a mark that the store failed to save can be listed after it has faded" {
  Store.is_writable = false
  unlisted = failed_scan(each(false, true))
  expect unlisted.chip == Chip.info and unlisted.block == 3
  expect unlisted.problem == :mark_not_saved(store_fault)
  expect "{unlisted}"
    == "block 3 of chip a has a mark that couldn't be saved: the store can't be written"

  Chip.set_marker(3, 0xff)
  expect unlisted.list() fails StoreFault { .. }
  Store.is_writable = true
  unlisted.list()

  var record = scan()
  expect record.bad_blocks() == factory_bad([3])
  expect record.erase(3) fails :bad_block(factory_marked(3))
  expect Chip.erased == []
}

test "a mark is named even if the chip stops answering just after it's read" {
  // The scan identifies the chip at its start, and after each of blocks 0 to 2.
  for _ in 0..4 { Chip.identify.answer_next(Chip.info) }
  Chip.identify.answer_next(ChipFault { reason: "no answer" })
  Store.is_writable = false
  unlisted = failed_scan()
  expect unlisted.block == 3 and unlisted.problem == :mark_not_saved(store_fault)
}
