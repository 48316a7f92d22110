// The marks that a failed start saw, and what's then listed, are held in memory until a save.

import factory_marks { Chip, ChipFault, FakeChip, Memory, Ram, start }
import ../support/entries { factory_bad, factory_marked, retired }
import ../support/on_chip { failed_start, geometry, holders, new_chip, table_after_restart }
import ../support/writes { writes }

with Chip = new_chip([3]), Memory = Ram.new()

test "a mark and a listing are held until a set-up saves them" {
  Chip.unreadable.add(5)
  unlisted = failed_start(set_up: true)
  expect unlisted.chip == Chip.info and unlisted.block == 5
  expect unlisted.problem == :unreadable(ChipFault { reason: "block 5 can't be read" })

  Chip.set_marker(3, 0xff)
  unlisted.list_in_memory()
  expect writes() == 0
  _ = start(set_up: true)
  expect table_after_restart() == factory_bad([3]) + [retired(5, :read_failed)]
}

test "a start that's refused as having no table holds the marks that it saw" {
  expect start() fails :no_table
  Chip.set_marker(3, 0xff)
  expect start(set_up: true).bad_blocks() == factory_bad([3])
}

test "what's held is for that chip alone" {
  Chip.unreadable.add(5)
  unlisted = failed_start(set_up: true)
  with Chip = FakeChip.new("b", [], geometry) { expect unlisted.list_in_memory() fails :wrong_chip }

  unlisted.list_in_memory()
  with Chip = FakeChip.new("b", [], geometry) { expect start(set_up: true).bad_blocks() == [] }
  expect start(set_up: true).bad_blocks() == factory_bad([3]) + [retired(5, :read_failed)]
}

test "an earlier record doesn't write to a block that a failed start holds" {
  var record = start(set_up: true)
  for block in [4, 12] { Chip.set_marker(block, 0) }
  Chip.unreadable.add(13)
  failed_start().list_in_memory()
  for block in [4, 12] { Chip.set_marker(block, 0xff) }

  expect record.erase(4) fails :bad_block(factory_marked(4))
  expect Chip.erased == [12, 13, 14, 15]
  expect holders(Chip.snapshot(), factory_bad([3, 4, 12]) + [retired(13, :read_failed)]) == [14, 15]
}
