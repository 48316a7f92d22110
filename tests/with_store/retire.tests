// A retired block joins the table for good, and keeps its first cause.

import factory_marks { Chip, FakeChip, Reason, Store, StoreFault, scan }
import ../support/entries { factory_bad, retired, worn_6 }

with factory_marks
with Chip = FakeChip.new("a", [3])

test "a retired block joins the factory's in the table, and isn't written again" (reason: Reason) {
  var record = scan()
  record.retire(1, reason)
  entry = retired(1, reason)
  expect record.bad_blocks() == [entry] + factory_bad([3])
  expect record.erase(1) fails :bad_block(entry)
  expect record.program(1, 0, "x") fails :bad_block(entry)
  expect Chip.erase never called and Chip.program never called
}

test "retiring a listed block leaves it in the table, with its first cause" {
  var record = scan()
  record.retire(5, :read_failed)
  record.retire(each(3, 5), :worn_out)
  expect record.bad_blocks() == factory_bad([3]) + [retired(5, :read_failed)]
}

test "only a block of the record's own chip is retired" {
  var record = scan()
  expect record.retire(16, :worn_out) fails :no_such_block(16)
  with Chip = FakeChip.new("b") { expect record.retire(5, :worn_out) fails :wrong_chip }
  expect record.bad_blocks() == factory_bad([3])
}

test "a retire counts even if the store can't be read, and the next call saves it" {
  var record = scan()
  Store.is_readable = false
  expect record.retire(6, :worn_out) fails StoreFault { .. }
  expect record.cause(6) == :retired(:worn_out)

  Store.is_readable = true
  match each(0..3) {
    0 => expect record.erase(6) fails :bad_block(worn_6)
    1 => expect record.program(6, 0, "x") fails :bad_block(worn_6)
    else => record.retire(6, :read_failed)
  }

  expect scan().bad_blocks() == factory_bad([3]) + [worn_6]
  expect Chip.erase never called and Chip.program never called
}

test "a record lists a block at once, though the store turns out to have another cause" {
  var first = scan(), second = scan()
  first.retire(6, :read_failed)
  Store.is_readable = false
  expect second.retire(6, :worn_out) fails StoreFault { .. }
  expect second.bad_blocks() == factory_bad([3]) + [worn_6]

  Store.is_readable = true
  expect second.erase(6) fails :bad_block(worn_6)
  expect scan().cause(6) == :retired(:read_failed)
}
