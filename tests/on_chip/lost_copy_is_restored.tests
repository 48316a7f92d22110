// A copy that's damaged or can't be read is written again, and the last whole one is never erased.

import factory_marks { Chip, Memory, Ram, StoreFault, start }
import ../support/on_chip { holders, table_after_restart, used_chip, used_table, with_7, zero_data }
import ../support/writes { writes }

with Chip = used_chip(), Memory = Ram.new()

test "a start restores a copy that has a byte changed" {
  block = each(12, 13)
  offset = each(0..31)
  Chip.set_data_byte(block, 0, offset, Chip.read_data(block, 0)[offset] ^ 1)
  expect holders(Chip.snapshot(), used_table).size == 1
  expect start().bad_blocks() == used_table
  expect holders(Chip.snapshot(), used_table) == [12, 13]
}

test "a start replaces a copy that it can't read, in a block that it can" {
  block = each(12, 13)
  Chip.unreadable_data.add(block)
  expect start().bad_blocks() == used_table

  if each(false, true) { Chip.unreadable_data.clear() }
  expect holders(Chip.snapshot(), used_table) == [25 - block, 14]
  before = writes()
  expect table_after_restart() == used_table and writes() == before
}

test "the last whole copy isn't erased for one that doesn't read back" {
  var record = start()
  record.retire(14, :worn_out)
  entries = record.bad_blocks()
  block = each(12, 13)
  Chip.unreadable_data.add(block)

  erases = Chip.erased.size
  expect record.retire(7, :worn_out) fails StoreFault { .. }
  expect Chip.erased[erases..] == [block, block]
  expect table_after_restart() == entries
}

test "a chip whose table blocks are all zeros has no table" {
  var chip = used_chip()
  for block in 12..16 { zero_data(edit chip, block) }
  before = writes()
  with Chip = edit chip { expect start() fails :no_table }
  expect writes() == before
}

test "a save restores both copies if they're lost while the firmware runs" {
  var record = start()
  for block in [12, 13] { Chip.set_data_byte(block, 0, 0, 0) }
  record.retire(7, :worn_out)
  expect holders(Chip.snapshot(), with_7) == [12, 13]
}
