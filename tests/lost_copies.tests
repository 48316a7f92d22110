// Power cuts in a save, and copies that are damaged or can't be read.

import factory_marks {
  Chip, ChipFault, ChipInfo, FakeChip, Geometry, Memory, Progress, Ram, StoreFault, start,
}
import ./support/entries { factory_bad, retired }
import ./support/on_chip {
  failed_start, geometry, holders, new_chip, table_after_restart, used_chip, used_table, zero_data,
}
import ./support/socket { Socket }
import ./support/writes { writes }

with Chip = used_chip(), Memory = Ram.new()

const with_7 = used_table[..2] + [retired(7, :worn_out)] + used_table[2..]

test "a cut in a retire, and another in the next start, lose nothing" {
  var record = start()
  Chip.cut_power(each(0..4), each(Progress.all))
  expect record.retire(7, :worn_out) fails StoreFault { reason: "the chip has lost power" }

  // A start makes at most two writes here, so the last of these cuts never comes.
  Chip.restore_power()
  Memory.restart()
  Chip.cut_power(each(0..3), each(Progress.all))
  first = start().bad_blocks()
  expect first == used_table or first == with_7

  Chip.restore_power()
  Memory.restart()
  expect start().bad_blocks() == first
  expect holders(Chip.snapshot(), first) == [12, 13]
}

test "a retire makes just the four writes that are cut above" {
  var record = start()
  before = writes()
  record.retire(7, :worn_out)
  expect writes() == before + 4 and table_after_restart() == with_7
}

// With 8 bytes to a page, a copy of one entry takes an erase and three programs.
const narrow = Geometry { ..geometry, data_size: 8 }

test "a cut in the first set-up doesn't stop the next" {
  (shape, count) = each((geometry, 4), (narrow, 8))
  with Chip = FakeChip.new("a", [3], shape) {
    Chip.cut_power(each(0..count), each(Progress.all))
    expect start(set_up: true) fails StoreFault { .. }

    Chip.restore_power()
    Memory.restart()
    expect start(set_up: true).bad_blocks() == factory_bad([3])
    expect holders(Chip.snapshot(), factory_bad([3])) == [12, 13]
  }
}

test "a start restores a copy that has a byte changed" {
  block = each(12, 13)
  offset = each(0..31)
  Chip.set_data_byte(block, 0, offset, Chip.read_data(block, 0)[offset] ^ 1)
  expect holders(Chip.snapshot(), used_table).size == 1
  expect start().bad_blocks() == used_table
  expect holders(Chip.snapshot(), used_table) == [12, 13]
}

test "a start replaces a copy that it can't read, in a block that it can" {
  block = each(12, 13)
  Chip.unreadable_data.add(block)
  expect start().bad_blocks() == used_table

  if each(false, true) { Chip.unreadable_data.clear() }
  expect holders(Chip.snapshot(), used_table) == [25 - block, 14]
  before = writes()
  expect table_after_restart() == used_table and writes() == before
}

test "the last whole copy isn't erased for one that doesn't read back" {
  var record = start()
  record.retire(14, :worn_out)
  entries = record.bad_blocks()
  block = each(12, 13)
  Chip.unreadable_data.add(block)

  erases = Chip.erased.size
  expect record.retire(7, :worn_out) fails StoreFault { .. }
  expect Chip.erased[erases..] == [block, block]
  expect table_after_restart() == entries
}

test "a chip whose table blocks are all zeros has no table" {
  var chip = used_chip()
  for block in 12..16 { zero_data(edit chip, block) }
  before = writes()
  with Chip = edit chip { expect start() fails :no_table }
  expect writes() == before
}

test "a chip with another's copies has no table" {
  var other = FakeChip.new("b", [], geometry)
  for block in 12..16 {
    for page in 0..4 {
      for offset, byte in Chip.read_data(block, page) {
        other.set_data_byte(block, page, offset, byte)
      }
    }
  }

  before = writes()
  with Chip = edit other { expect start() fails :no_table }
  expect writes() == before
}

test "a save restores both copies if they're lost while the firmware runs" {
  var record = start()
  for block in [12, 13] { Chip.set_data_byte(block, 0, 0, 0) }
  record.retire(7, :worn_out)
  expect holders(Chip.snapshot(), with_7) == [12, 13]
}

test "a copy from an unfinished save that comes back into sight changes no cause" {
  var record = start()
  Chip.cut_power(2, :undone)
  expect record.retire(7, :worn_out) fails StoreFault { .. }

  // Block 12 has the only copy that lists block 7, and can now be neither read nor erased.
  Chip.restore_power()
  Memory.restart()
  Chip.unreadable_data.add(12)
  Chip.failing_erases.add(12)
  record = start()
  record.retire(7, :read_failed)

  Chip.restore_power()
  Memory.restart()
  Chip.unreadable_data.clear()
  Chip.set_data_byte(each(13, 14), 0, 0, 0)
  expect start().cause(7) == :retired(:read_failed)
}

test "nor do copies that a failed save left in two unreadable blocks" with Chip = new_chip() {
  var record = start(set_up: true)
  Chip.unreadable_data = Set.of([12, 14])
  expect record.retire(15, :erase_failed) fails StoreFault { .. }
  expect record.retire(7, :worn_out) fails StoreFault { .. }

  Memory.restart()
  failed_start().list_in_memory()
  record = start()
  record.retire(7, :read_failed)
  Chip.unreadable_data.clear()
  expect table_after_restart()
    == [retired(7, :read_failed), retired(12, :read_failed), retired(15, :erase_failed)]
}

test "a start that sees only an old copy leaves the two that it can't read" with Chip = new_chip() {
  var record = start(set_up: true)
  record.retire(12, :worn_out)
  Chip.unreadable_data = Set.of([13, 14])
  expect failed_start().block == 13

  Chip.unreadable_data.clear()
  expect table_after_restart() == [retired(12, :worn_out)]
}

test "a save stops as soon as another chip answers" {
  var record = start()
  before = writes()

  // The retire asks once, and once after each of eight reads. Each copy then takes an erase, a
  // program and two reads.
  (answers, made) =
    each((1, 0), (9, 0), (10, 1), (11, 2), (12, 2), (13, 2), (14, 3), (15, 4), (16, 4))
  for _ in 0..answers { Chip.identify.answer_next(Chip.info) }
  Chip.identify.answer_next(ChipInfo { serial: "b", geometry })
  expect record.retire(7, :worn_out) fails StoreFault { reason: "another chip answered" }
  expect writes() == before + made
}

test "a chip that's put in between the pages of a copy isn't written"
    with Chip = FakeChip.new("a", [], narrow) {
  var record = start(set_up: true)
  with Chip = Socket { other: FakeChip.new("b", [], narrow), swap: :after_writes(each(1..=8)) } {
    expect record.retire(6, :worn_out) fails StoreFault { reason: "another chip answered" }
    expect Chip.other == FakeChip.new("b", [], narrow)
  }
}

test "a start doesn't trust a table block that another chip may have given" {
  for _ in 0..each(1..=8) { Chip.identify.answer_next(Chip.info) }
  Chip.identify.answer_next(ChipInfo { serial: "b", geometry })
  expect start(set_up: true) fails ChipFault { reason: "another chip answered" }
}
