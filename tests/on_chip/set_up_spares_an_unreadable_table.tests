// With no whole copy in sight, a table block that can't be read may hold one, so it isn't replaced.

import factory_marks { Chip, ChipFault, Memory, Ram, start }
import ../support/entries { factory_bad, retired }
import ../support/on_chip { failed_start, new_chip, used_chip, used_table }
import ../support/writes { writes }

with Chip = new_chip([3]), Memory = Ram.new()

test "with no whole copy, a table block whose data can't be read is named" {
  block = each(12..16)
  Chip.unreadable_data.add(block)
  unlisted = failed_start(set_up: each(false, true))
  expect unlisted.block == block and unlisted.problem is :unreadable(_)
  expect writes() == 0

  unlisted.list_in_memory()
  expect start() fails :no_table
  expect start(set_up: true).bad_blocks() == factory_bad([3]) + [retired(block, :read_failed)]
  expect not Chip.erased.has(block)
}

test "a table block isn't named if the chip has gone since its read" {
  Chip.unreadable_data.add(12)
  Chip.identify.answer_next(Chip.info)
  Chip.identify.answer_next(ChipFault { reason: "no answer" })
  expect start(set_up: true) fails ChipFault { reason: "block 12's data can't be read" }
  expect writes() == 0
}

test "a marked table block needn't be readable" with Chip = new_chip([12]) {
  Chip.unreadable_data.add(12)
  expect start(set_up: true).bad_blocks() == factory_bad([12])
}

test "a table that's out of sight isn't replaced, and its causes come first"
    with Chip = used_chip() {
  before = writes()
  Chip.unreadable_data = Set.of([12, 13])
  Chip.set_marker(6, 0)
  expect failed_start(set_up: true).block == 12

  Chip.unreadable_data.clear()
  expect start(set_up: true).bad_blocks() == used_table
  expect writes() == before
}
