// A read of a table block's data goes wrong, and the next one is right.

import factory_marks { Chip, Memory, Ram, StoreFault, start }
import ./glitches { Glitch, glitch_in_data }
import ./helpers { factory_bad }
import ./on_chip_helpers { new_chip, retired, table_after_restart }

with Chip = new_chip(), Memory = Ram.new()

const worn_6 = retired(6, :worn_out)

fn each_glitch() -> Glitch { each(:fault, :flip(9), :too_short, :too_long) }

test "a start doesn't take an old copy for the table, after a cut has left one that's current" {
  var record = start(set_up: true)
  Chip.failing_erases.add(12)
  record.retire(6, :worn_out)
  Chip.set_marker(3, 0)
  Memory.restart()
  record = start()
  Chip.set_marker(3, 0xff)
  Chip.cut_power(0, :done)
  expect record.retire(7, :worn_out) fails StoreFault { .. }
  Chip.restore_power()

  erases = Chip.erased.size
  var driver = glitch_in_data(14, each_glitch())
  for _ in 0..2 {
    Memory.restart()
    record = with Chip = edit driver { start() }
    expect record.bad_blocks() == factory_bad([3]) + [worn_6, retired(12, :erase_failed)]
    for block in [3, 6] { expect record.erase(block) fails :bad_block(_) }
  }

  expect not Chip.erased[erases..].has(14)
}

test "a start doesn't erase the copy in the last good table block" with Chip = new_chip([15]) {
  var record = start(set_up: true)
  Chip.failing_erases.add(12)
  record.retire(6, :worn_out)
  Chip.failing_programs.add(13)
  expect record.retire(7, :worn_out) fails StoreFault { .. }
  _ = table_after_restart()

  erases = Chip.erased.size
  entries = with Chip = glitch_in_data(14, each_glitch()) { table_after_restart() }
  expect entries.map(entry => entry.block) == [6, 12, 13, 15]
  expect not Chip.erased[erases..].has(14)
}

test "a retire doesn't erase the last whole copy" with Chip = new_chip([3]) {
  var record = start(set_up: true)
  record.retire(6, :worn_out)
  Chip.set_marker(3, 0xff)
  Chip.cut_power(2, :done)
  expect record.retire(7, :worn_out) fails StoreFault { .. }
  Chip.restore_power()

  erases = Chip.erased.size
  Chip.cut_power(0, :done)
  with Chip = glitch_in_data(12, each_glitch()) {
    expect record.retire(7, :worn_out) fails StoreFault { .. }
  }

  Chip.restore_power()
  expect not Chip.erased[erases..].has(12)
  expect table_after_restart() == factory_bad([3]) + [worn_6, retired(7, :worn_out)]
}
