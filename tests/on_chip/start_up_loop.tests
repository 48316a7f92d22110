// The start-up loop that README.md shows for a chip with its own table.

import factory_marks { Chip, ChipFault, Memory, Ram, start }
import ../support/entries { factory_bad, retired }
import ../support/glitchy { shaky_markers }
import ../support/on_chip { new_chip, start_up }

with Chip = new_chip([3]), Memory = Ram.new()

test "start-up gets past dead blocks" {
  Chip.unreadable = Set.of([5, 12])
  entries = factory_bad([3]) + [retired(5, :read_failed), retired(12, :read_failed)]
  expect start_up(true).bad_blocks() == entries

  Memory.restart()
  Chip.unreadable.add(13)
  expect start_up(false).bad_blocks() == entries + [retired(13, :read_failed)]
}

test "start-up loses no block to one failed read, or to one failed start" {
  fault = ChipFault { reason: "too many bit errors" }
  is_marker = each(false, true)
  for _ in 0..each(1..=3) {
    if is_marker { Chip.read_spare.answer_next(fault) } else { Chip.read_data.answer_next(fault) }
  }

  expect start_up(true).bad_blocks() == factory_bad([3])
}

test "start-up lists no block whose failed reads always pass" with Chip = new_chip() {
  _ = start(set_up: true)
  Memory.restart()
  with Chip = shaky_markers() { expect start_up(false).bad_blocks() == [] }
}

test "start-up doesn't set a chip up unasked" { expect start_up(false) fails :no_table }
