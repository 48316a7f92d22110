// Setting a chip up to keep its own table, and starting it again.

import factory_marks { Chip, ChipFault, FakeChip, Geometry, Memory, Ram, StoreFault, start }
import ../support/entries { factory_bad, retired }
import ../support/on_chip { geometry, holders, new_chip, table_after_restart }
import ../support/writes { writes }

// There's no store.
with Chip = new_chip([3, 15]), Memory = Ram.new()

test "a new chip is refused as having no table" {
  expect start() fails :no_table
  expect writes() == 0
}

test "setting up saves the marks in two of the last four blocks" {
  record = start(set_up: true)
  expect record.chip() == Chip.info and record.cause(3) == :factory_mark
  expect record.bad_blocks() == factory_bad([3, 15])
  expect record.reserved_blocks() == [12, 13, 14, 15]
  expect Chip.erased == [12, 13]
  expect holders(Chip.snapshot(), factory_bad([3, 15])) == [12, 13]
}

test "a later start or set-up has the marks that faded, and writes nothing" {
  _ = start(set_up: true)
  for block in [3, 15] { Chip.set_marker(block, 0xff) }
  Memory.restart()

  before = writes()
  expect start(set_up: each(false, true)).bad_blocks() == factory_bad([3, 15])
  expect writes() == before
}

test "a start saves a mark that's new, even on a block that holds a copy" {
  _ = start(set_up: true)
  block = each(5, 12, 13)
  Chip.set_marker(block, 0)
  Memory.restart()

  entries = factory_bad([3, block, 15])
  expect start().bad_blocks() == entries
  expect not Chip.erased[2..].has(block)
  Chip.set_marker(block, 0xff)
  expect holders(Chip.snapshot(), entries).size == 2
}

test "a chip needs four blocks" {
  blocks = each(0..=4)
  with Chip = FakeChip.new("a", [], Geometry { ..geometry, blocks }) {
    if blocks < 4 {
      expect start(set_up: each(false, true)) fails :too_few_blocks
    } else {
      expect start(set_up: true).reserved_blocks() == [0, 1, 2, 3]
    }
  }
}

test "setting up replaces what the table blocks held" {
  for block in 12..15 { Chip.set_data_byte(block, 0, 0, 0) }
  _ = start(set_up: true)
  Chip.set_marker(3, 0xff)
  expect table_after_restart() == factory_bad([3, 15])
}

test "setting up needs two good table blocks" with Chip = new_chip([12, 13, 14]) {
  expect start(set_up: true) fails StoreFault { reason: "fewer than two table blocks are good" }
  expect writes() == 0
}

test "setting up fails if the driver can't write, and the marks are held" {
  Chip.is_write_protected = true
  expect start(set_up: true) fails StoreFault { reason: "the chip is write-protected" }

  Chip.is_write_protected = false
  Chip.set_marker(3, 0xff)
  expect start(set_up: true).bad_blocks() == factory_bad([3, 15])
}

test "a table block that fails in the set-up is retired, and another is used" {
  is_erase = each(false, true)
  block = each(12, 13)
  if is_erase { Chip.failing_erases.add(block) } else { Chip.failing_programs.add(block) }

  failed = retired(block, if is_erase { :erase_failed } else { :program_failed })
  entries = factory_bad([3]) + [failed] + factory_bad([15])
  expect start(set_up: true).bad_blocks() == entries
  expect holders(Chip.snapshot(), entries) == [25 - block, 14]
}

test "a start that can't save a new mark fails until it can, though the mark fades" {
  _ = start(set_up: true)
  Chip.set_marker(5, 0)
  Chip.is_write_protected = true
  expect start() fails StoreFault { .. }
  Chip.set_marker(5, 0xff)
  expect start() fails StoreFault { .. }

  Chip.is_write_protected = false
  _ = start()
  expect table_after_restart() == factory_bad([3, 5, 15])
}

test "a data area of the wrong size isn't taken for a chip with no table" {
  for _ in 0..2 { Chip.read_data.answer_next([0xff]) }
  expect start(set_up: true) fails ChipFault { reason: "a data area had 1 bytes, not 64" }
  expect writes() == 0
}
