// The fake chip's power cuts, and its ways of losing data.

import factory_marks { Chip, ChipFault, Progress, scan }

with factory_marks

fn first_bytes(block: Size) -> List<u8> { copy Chip.read_data(block, 0)[..4] }

test "a cut leaves a program undone, half done or done" {
  progress = each(Progress.all)
  var record = scan()
  Chip.cut_power(0, progress)
  expect record.program(4, 0, [1, 2, 3, 4]) fails ChipFault { .. }

  Chip.restore_power()
  expect first_bytes(4) == match progress {
    :undone => [255, 255, 255, 255]
    :half_done => [1, 2, 255, 255]
    :done => [1, 2, 3, 4]
  }
}

test "a cut leaves an erase undone, half done or done" {
  progress = each(Progress.all)
  var record = scan()
  Chip.cut_power(1, progress)
  record.program(4, 0, [1, 2, 3, 4])
  expect record.erase(4) fails ChipFault { .. }

  Chip.restore_power()
  expect first_bytes(4) == match progress {
    :undone => [1, 2, 3, 4]
    :half_done => [255, 2, 255, 4]
    :done => [255, 255, 255, 255]
  }
}

test "the chip answers nothing from the cut until the power is back" {
  var record = scan()
  Chip.cut_power(0, :done)
  expect record.erase(4) fails ChipFault { reason: "the chip has lost power" }
  expect not Chip.has_power
  expect Chip.identify() fails ChipFault { .. }
  expect Chip.read_spare(4, 0) fails ChipFault { .. }

  Chip.restore_power()
  record.erase(4)
  expect record.bad_blocks() == []
}

test "restoring the power calls off a cut that hasn't come" {
  var record = scan()
  Chip.cut_power(0, :undone)
  Chip.restore_power()
  expect record.erase(4) succeeds
}

test "a block's data can be changed or unreadable, while its marker is good" {
  Chip.set_data_byte(4, 0, 1, 7)
  Chip.unreadable_data.add(5)
  expect first_bytes(4) == [255, 7, 255, 255]
  expect Chip.read_data(5, 0) fails ChipFault { .. }
  expect scan().bad_blocks() == []
}
