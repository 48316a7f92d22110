// A carry-over reads a mark on its source.

import factory_marks { BadBlock, Chip, Memory, Store, StoreFault, WentBad, scan }
import ./either_record { Record, either_record }
import ./on_chip_helpers { new_chip, retired }

with factory_marks
with Chip = new_chip()

const marked_4 = BadBlock { block: 4, cause: :factory_mark }

// A record of either kind, whose block 4 has data in its first page.
fn record_with_data() -> Record {
  var record = either_record()
  record.program(4, 0, "ab")
  record
}

test "the source is listed, and isn't erased even once its mark has faded" {
  var record = record_with_data()
  Chip.set_marker(4, 0)
  record.carry_over(4, 5, 1)
  expect Chip.read_data(5, 0).starts_with("ab") and Chip.read_spare(5, 0)[0] == 0xff
  expect record.bad_blocks() == [marked_4]
  expect record.erase(4) fails :bad_block(marked_4)

  Chip.set_marker(4, 0xff)
  Memory.restart()
  record = record.another()
  expect record.bad_blocks() == [marked_4]
  expect record.erase(4) fails :bad_block(marked_4)
}

test "the source is listed though the destination goes bad" {
  var record = record_with_data()
  Chip.set_marker(4, 0)
  Chip.failing_programs.add(5)
  expect record.carry_over(4, 5, 1) fails WentBad { block: 5, reason: :program_failed }

  Chip.set_marker(4, 0xff)
  expect record.table_after_restart() == [marked_4, retired(5, :program_failed)]
}

test "a source that was retired keeps its cause, whichever record retired it" {
  var record = record_with_data(), second = record.another()
  if each(false, true) { second.retire(4, :worn_out) } else { record.retire(4, :worn_out) }
  Chip.set_marker(4, 0)
  record.carry_over(4, 5, 1)
  expect record.erase(4) fails :bad_block(retired(4, :worn_out))
  expect record.table_after_restart() == [retired(4, :worn_out)]
}

test "the record refuses a source whose mark the store couldn't save" {
  var record = scan()
  Chip.set_marker(4, 0)
  Store.is_writable = false
  expect record.carry_over(4, 5, 1) fails StoreFault { .. }
  expect record.erase(4) fails StoreFault { .. }

  Store.is_writable = true
  expect record.erase(4) fails :bad_block(marked_4)
  expect Chip.erased == [5]
}

test "with no pages, no marker is read" {
  var record = record_with_data()
  Chip.set_marker(4, 0)
  reads = Chip.read_spare.calls.size
  record.carry_over(4, 5, 0)
  expect Chip.read_spare.calls.size == reads and record.bad_blocks() == []
}
