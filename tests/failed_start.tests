// A start that can't read a block, and what's held in memory until the next one.

import factory_marks { Chip, ChipFault, FakeChip, Memory, Ram, start }
import ./support/entries { factory_bad, factory_marked, retired }
import ./support/glitchy { shaky_markers }
import ./support/on_chip {
  failed_start, geometry, holders, new_chip, start_up, table_after_restart, used_chip, used_table,
}
import ./support/writes { writes }

with Chip = new_chip([3]), Memory = Ram.new()

test "a mark and a listing are held until a set-up saves them" {
  Chip.unreadable.add(5)
  unlisted = failed_start(set_up: true)
  expect unlisted.chip == Chip.info and unlisted.block == 5
  expect unlisted.problem == :unreadable(ChipFault { reason: "block 5 can't be read" })

  Chip.set_marker(3, 0xff)
  unlisted.list_in_memory()
  expect writes() == 0
  _ = start(set_up: true)
  expect table_after_restart() == factory_bad([3]) + [retired(5, :read_failed)]
}

test "a start that's refused as having no table holds the marks that it saw" {
  expect start() fails :no_table
  Chip.set_marker(3, 0xff)
  expect start(set_up: true).bad_blocks() == factory_bad([3])
}

test "what's held is for that chip alone" {
  Chip.unreadable.add(5)
  unlisted = failed_start(set_up: true)
  with Chip = FakeChip.new("b", [], geometry) { expect unlisted.list_in_memory() fails :wrong_chip }

  unlisted.list_in_memory()
  with Chip = FakeChip.new("b", [], geometry) { expect start(set_up: true).bad_blocks() == [] }
  expect start(set_up: true).bad_blocks() == factory_bad([3]) + [retired(5, :read_failed)]
}

test "with no whole copy, a table block whose data can't be read is named" {
  block = each(12..16)
  Chip.unreadable_data.add(block)
  unlisted = failed_start(set_up: each(false, true))
  expect unlisted.block == block and unlisted.problem is :unreadable(_)
  expect writes() == 0

  unlisted.list_in_memory()
  expect start() fails :no_table
  expect start(set_up: true).bad_blocks() == factory_bad([3]) + [retired(block, :read_failed)]
  expect not Chip.erased.has(block)
}

test "a table block isn't named if the chip has gone since its read" {
  Chip.unreadable_data.add(12)
  Chip.identify.answer_next(Chip.info)
  Chip.identify.answer_next(ChipFault { reason: "no answer" })
  expect start(set_up: true) fails ChipFault { reason: "block 12's data can't be read" }
  expect writes() == 0
}

test "a marked table block needn't be readable" with Chip = new_chip([12]) {
  Chip.unreadable_data.add(12)
  expect start(set_up: true).bad_blocks() == factory_bad([12])
}

test "a table that's out of sight isn't replaced, and its causes come first"
    with Chip = used_chip() {
  before = writes()
  Chip.unreadable_data = Set.of([12, 13])
  Chip.set_marker(6, 0)
  expect failed_start(set_up: true).block == 12

  Chip.unreadable_data.clear()
  expect start(set_up: true).bad_blocks() == used_table
  expect writes() == before
}

test "an earlier record doesn't write to a block that a failed start holds" {
  var record = start(set_up: true)
  for block in [4, 12] { Chip.set_marker(block, 0) }
  Chip.unreadable.add(13)
  failed_start().list_in_memory()
  for block in [4, 12] { Chip.set_marker(block, 0xff) }

  expect record.erase(4) fails :bad_block(factory_marked(4))
  expect Chip.erased == [12, 13, 14, 15]
  expect holders(Chip.snapshot(), factory_bad([3, 4, 12]) + [retired(13, :read_failed)]) == [14, 15]
}

test "start-up gets past dead blocks" {
  Chip.unreadable = Set.of([5, 12])
  entries = factory_bad([3]) + [retired(5, :read_failed), retired(12, :read_failed)]
  expect start_up(true).bad_blocks() == entries

  Memory.restart()
  Chip.unreadable.add(13)
  expect start_up(false).bad_blocks() == entries + [retired(13, :read_failed)]
}

test "start-up loses no block to one failed read, or to one failed start" {
  fault = ChipFault { reason: "too many bit errors" }
  is_marker = each(false, true)
  for _ in 0..each(1..=3) {
    if is_marker { Chip.read_spare.answer_next(fault) } else { Chip.read_data.answer_next(fault) }
  }

  expect start_up(true).bad_blocks() == factory_bad([3])
}

test "start-up lists no block whose failed reads always pass" with Chip = new_chip() {
  _ = start(set_up: true)
  Memory.restart()
  with Chip = shaky_markers() { expect start_up(false).bad_blocks() == [] }
}

test "start-up doesn't set a chip up unasked" { expect start_up(false) fails :no_table }
