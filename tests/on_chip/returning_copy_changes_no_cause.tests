// A copy that an unfinished save left out of sight changes no cause when it can be read again.

import factory_marks { Chip, Memory, Ram, StoreFault, start }
import ../support/entries { retired }
import ../support/on_chip { failed_start, new_chip, table_after_restart, used_chip }

with Chip = used_chip(), Memory = Ram.new()

test "a copy from an unfinished save that comes back into sight changes no cause" {
  var record = start()
  Chip.cut_power(2, :undone)
  expect record.retire(7, :worn_out) fails StoreFault { .. }

  // Block 12 has the only copy that lists block 7, and can now be neither read nor erased.
  Chip.restore_power()
  Memory.restart()
  Chip.unreadable_data.add(12)
  Chip.failing_erases.add(12)
  record = start()
  record.retire(7, :read_failed)

  Chip.restore_power()
  Memory.restart()
  Chip.unreadable_data.clear()
  Chip.set_data_byte(each(13, 14), 0, 0, 0)
  expect start().cause(7) == :retired(:read_failed)
}

test "nor do copies that a failed save left in two unreadable blocks" with Chip = new_chip() {
  var record = start(set_up: true)
  Chip.unreadable_data = Set.of([12, 14])
  expect record.retire(15, :erase_failed) fails StoreFault { .. }
  expect record.retire(7, :worn_out) fails StoreFault { .. }

  Memory.restart()
  failed_start().list_in_memory()
  record = start()
  record.retire(7, :read_failed)
  Chip.unreadable_data.clear()
  expect table_after_restart()
    == [retired(7, :read_failed), retired(12, :read_failed), retired(15, :erase_failed)]
}
