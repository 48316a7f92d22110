// A power cut at any write of a save loses no saved entry, and doesn't stop the next start.

import factory_marks { Chip, FakeChip, Memory, Progress, Ram, StoreFault, start }
import ../support/entries { factory_bad }
import ../support/on_chip {
  geometry, holders, narrow, table_after_restart, used_chip, used_table, with_7,
}
import ../support/writes { writes }

with Chip = used_chip(), Memory = Ram.new()

test "a cut in a retire, and another in the next start, lose nothing" {
  var record = start()
  Chip.cut_power(each(0..4), each(Progress.all))
  expect record.retire(7, :worn_out) fails StoreFault { reason: "the chip has lost power" }

  // A start makes at most two writes here, so the last of these cuts never comes.
  Chip.restore_power()
  Memory.restart()
  Chip.cut_power(each(0..3), each(Progress.all))
  first = start().bad_blocks()
  expect first == used_table or first == with_7

  Chip.restore_power()
  Memory.restart()
  expect start().bad_blocks() == first
  expect holders(Chip.snapshot(), first) == [12, 13]
}

test "a retire makes just the four writes that are cut above" {
  var record = start()
  before = writes()
  record.retire(7, :worn_out)
  expect writes() == before + 4 and table_after_restart() == with_7
}

test "a cut in the first set-up doesn't stop the next" {
  (shape, count) = each((geometry, 4), (narrow, 8))
  with Chip = FakeChip.new("a", [3], shape) {
    Chip.cut_power(each(0..count), each(Progress.all))
    expect start(set_up: true) fails StoreFault { .. }

    Chip.restore_power()
    Memory.restart()
    expect start(set_up: true).bad_blocks() == factory_bad([3])
    expect holders(Chip.snapshot(), factory_bad([3])) == [12, 13]
  }
}
