// The calls of a record whose table is on the chip.

import factory_marks { Chip, FakeChip, Geometry, Memory, Ram, StoreFault, WentBad, start }
import ../support/entries { factory_bad, factory_marked, retired, worn_6 }
import ../support/on_chip { geometry, holders, new_chip, table_after_restart, used_table }
import ../support/writes { writes }

with Chip = new_chip(), Memory = Ram.new()

test "marks and a retired block outlast a restart with no store" with Chip = new_chip([3, 15]) {
  var record = start(set_up: true)
  record.erase(4)
  expect record.erase(12) fails :reserved(12)
  expect record.program(13, 0, "x") fails :reserved(13)
  record.retire(6, :worn_out)
  for block in [3, 15] { Chip.set_marker(block, 0xff) }

  before = writes()
  for set_up in [false, true] {
    Memory.restart()
    record = start(set_up)
    expect record.bad_blocks() == used_table
    expect record.erase(3) fails :bad_block(factory_marked(3))
    expect record.program(6, 0, "x") fails :bad_block(worn_6)
  }

  expect writes() == before
  expect Chip.erased == [12, 13, 4, 12, 13]
  expect [3, 6, 15].all(block => Chip.read_data(block, 0) == List.filled(64, u8(0xff)))
}

test "a start and a retire make no more reads and writes than they need" {
  var record = start(set_up: true)
  record.retire(6, :worn_out)
  Memory.restart()

  (data, spare, written) = (Chip.read_data.calls.size, Chip.read_spare.calls.size, writes())
  record = start()
  expect Chip.read_data.calls.size == data + 8 and Chip.read_spare.calls.size == spare + 15
  expect writes() == written

  record.retire(7, :worn_out)
  expect Chip.read_data.calls.size == data + 8 + 12 and Chip.read_spare.calls.size == spare + 15
  expect writes() == written + 4
}

test "only the last four blocks are reserved, good or bad" with Chip = new_chip([15]) {
  var record = start(set_up: true)
  before = writes()
  block = each(12..16)
  expect record.erase(block) fails :reserved(block)
  expect record.program(block, 0, "x") fails :reserved(block)
  expect record.erase(16) fails :no_such_block(16)
  expect writes() == before

  reads = Chip.read_data.calls.size
  record.erase(11)
  record.program(11, 1, "x", "y")
  expect Chip.read_data.calls.size == reads
  expect Chip.read_data(11, 1).starts_with("x") and Chip.read_spare(11, 1).starts_with("y")
}

test "a block that goes bad is in both copies when the call ends" {
  var record = start(set_up: true)
  Chip.failing_erases.add(4)
  Chip.failing_programs.add(5)
  expect record.erase(4) fails WentBad { block: 4, reason: :erase_failed }
  expect holders(Chip.snapshot(), [retired(4, :erase_failed)]) == [12, 13]
  expect record.program(5, 0, "x") fails WentBad { block: 5, reason: :program_failed }
  expect holders(Chip.snapshot(), [retired(4, :erase_failed), retired(5, :program_failed)])
    == [12, 13]
}

test "the copies move off a table block that fails, and one that's retired" {
  var record = start(set_up: true)
  is_erase = each(false, true)
  if is_erase { Chip.erase.answer_next(:failed) } else { Chip.program.answer_next(:failed) }
  record.retire(6, :worn_out)
  failed = retired(12, if is_erase { :erase_failed } else { :program_failed })
  expect record.bad_blocks() == [worn_6, failed]

  holder = each(13, 14)
  expect holders(Chip.snapshot(), record.bad_blocks()) == [13, 14]
  record.retire(holder, :read_failed)
  record.retire(7, :read_failed)

  entries = [worn_6, retired(7, :read_failed), failed, retired(holder, :read_failed)]
  expect table_after_restart() == entries
  expect holders(Chip.snapshot(), entries) == [27 - holder, 15]
}

test "with one good table block a retire fails, but a start doesn't"
    with Chip = new_chip([12, 13]) {
  var record = start(set_up: true)
  block = each(14, 15)
  if each(false, true) { Chip.failing_erases.add(block) }
  Chip.failing_programs.add(block)
  expect record.retire(6, :worn_out) fails StoreFault { .. }
  expect record.erase(6) fails StoreFault { .. }
  expect start().cause(6) == :retired(:worn_out)

  Memory.restart()
  record = start()
  expect record.bad_blocks().filter(entry => entry.cause == :factory_mark) == factory_bad([12, 13])
  expect record.erase(4) succeeds
  expect not Chip.erased.has(6)
}

test "a chip that's down to one copy still refuses a bad block as bad" with Chip = new_chip([3]) {
  _ = start(set_up: true)
  Chip.set_data_byte(12, 0, 0, 0)
  Chip.is_write_protected = true
  Memory.restart()

  var record = start()
  expect record.erase(3) fails :bad_block(factory_marked(3))
  expect record.retire(3, :worn_out) fails StoreFault { .. }
}

test "the next call that names a block saves it, if the first couldn't" {
  var record = start(set_up: true)
  Chip.cut_power(each(0..4), :undone)
  expect record.retire(6, :worn_out) fails StoreFault { .. }
  Chip.restore_power()

  match each(0..3) {
    0 => expect record.erase(6) fails :bad_block(worn_6)
    1 => expect record.program(6, 0, "x") fails :bad_block(worn_6)
    else => record.retire(6, :read_failed)
  }

  expect holders(Chip.snapshot(), [worn_6]) == [12, 13]
}

test "two records see each other's entries" {
  var first = start(set_up: true), second = start()
  first.retire(6, :worn_out)
  second.retire(7, :read_failed)
  expect second.erase(6) fails :bad_block(worn_6)
  expect first.erase(7) fails :bad_block(retired(7, :read_failed))
  expect table_after_restart() == [worn_6, retired(7, :read_failed)]
}

test "a record saves nothing with another chip put in" {
  var records = [start(set_up: true), start()]
  edit record = records[each(0, 1)]
  before = writes()
  var other = FakeChip.new("b", [], geometry)
  with Chip = edit other {
    expect record.retire(8, :worn_out) fails :wrong_chip
    expect record.erase(each(8, 12)) fails :wrong_chip
  }

  expect other == FakeChip.new("b", [], geometry)
  expect writes() == before and table_after_restart() == []
}

test "a table that won't fit fails to save, and the last one that did is kept"
    with Chip = FakeChip.new("a", [], Geometry { ..geometry, blocks: 64 }) {
  var record = start(set_up: true)
  for block in 0..48 { record.retire(block, :worn_out) }
  full = record.bad_blocks()
  before = writes()
  expect record.retire(48, :worn_out) fails StoreFault {
    reason: "a table of 49 entries won't fit in a block",
  }

  expect writes() == before
  expect holders(Chip.snapshot(), full) == [60, 61]
  expect start().cause(48) == :retired(:worn_out)
}

const one_chip = Geometry { blocks: 4096, pages_per_block: 64, data_size: 2048, spare_size: 64 }

test "a chip of a real size keeps 280 entries" with Chip = FakeChip.new("a", [], one_chip) {
  marked = List.filled_by(80, at => Size(at * 50))
  worn = List.filled_by(200, at => Size(at * 10 + 1))
  for block in marked { Chip.set_marker(block, 0) }
  var record = start(set_up: true)
  for block in worn { record.retire(block, :worn_out) }
  for block in marked { Chip.set_marker(block, 0xff) }

  before = writes()
  entries = factory_bad(marked) + worn.map(block => retired(block, :worn_out))
  expect table_after_restart() == entries.sorted_by(entry => entry.block)
  expect writes() == before
}
