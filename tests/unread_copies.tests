// A start sees a whole copy, but can't read other table blocks, which may have a newer one.

import factory_marks { Chip, Memory, Ram, UnlistedBlock, start }
import ./helpers { factory_bad }
import ./on_chip_helpers { failed_start, new_chip, retired, start_up }

with Chip = new_chip(), Memory = Ram.new()

const worn_6 = retired(6, :worn_out)

fn writes() -> Size { Chip.erase.calls.size + Chip.program.calls.size }

test "an old copy isn't trusted while the two current ones can't be read" {
  marked: List<Size> = if each(true, false) { [15] } else { [] }
  for block in marked { Chip.set_marker(block, 0) }
  var record = start(set_up: true)
  for block in [12, 6] { record.retire(block, :worn_out) }
  Memory.restart()

  before = writes()
  Chip.unreadable_data = Set.of([13, 14])
  if each(false, true) { Chip.unreadable = Set.of([13, 14]) }
  for set_up in [false, true] {
    expect start(set_up) fails UnlistedBlock(unlisted) and unlisted.block == 13
    expect start_up(set_up) fails _
  }

  Chip.unreadable_data.clear()
  Chip.unreadable.clear()
  expect start().bad_blocks() == [worn_6, retired(12, :worn_out)] + factory_bad(marked)
  expect writes() == before
}

test "firmware gets past two unreadable table blocks by listing one" {
  var record = start(set_up: true)
  record.retire(6, :worn_out)
  Memory.restart()

  Chip.unreadable_data = Set.of([14, 15])
  unlisted = failed_start()
  expect unlisted.block == 14
  unlisted.list_in_memory()
  expect start().bad_blocks() == [worn_6, retired(14, :read_failed)]
}

test "one unreadable table block doesn't stop a start" {
  var record = start(set_up: true)
  record.retire(6, :worn_out)
  Memory.restart()

  Chip.unreadable_data.add(15)
  expect start().bad_blocks() == [worn_6]
}
