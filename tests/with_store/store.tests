// The store keeps a chip's table from one scan to the next, and its faults lose no entry.

import factory_marks {
  BadBlock, Chip, ChipFault, FakeChip, Geometry, Store, StoreFault, UnlistedBlock, scan,
  small_geometry,
}
import ../support/entries { factory_bad, factory_marked, retired }

with factory_marks
with Chip = FakeChip.new("a", [3])

const marked_3 = factory_marked(3)
const worn_5 = retired(5, :worn_out)

test "scanning again after a mark has faded doesn't make its block erasable" {
  _ = scan()
  Chip.set_marker(3, 0xff)
  var record = scan()
  expect record.bad_blocks() == [marked_3]
  expect record.erase(3) fails :bad_block(marked_3)
  expect Chip.erased == []
}

test "a retired block keeps its cause after a restart, whatever its marker reads" {
  var record = scan()
  record.retire(5, :worn_out)
  Chip.set_marker(5, each(0, 0xff))
  expect scan().bad_blocks() == [marked_3, worn_5]
}

test "a block that was retired as unreadable doesn't stop the next start" {
  var record = scan()
  Chip.unreadable.add(5)
  expect Chip.read_data(5, 0) fails ChipFault { .. }
  record.retire(5, :read_failed)
  expect scan().bad_blocks() == [marked_3, retired(5, :read_failed)]
}

test "one store keeps several chips apart" {
  _ = scan()
  with Chip = FakeChip.new("b", [7]) { expect scan().bad_blocks() == factory_bad([7]) }
  expect scan().bad_blocks() == [marked_3]
}

test "an older record doesn't write to what a newer one found bad" {
  var older = scan()
  Chip.set_marker(8, 0)
  var newer = scan()
  newer.retire(5, :worn_out)
  expect older.erase(8) fails :bad_block(factory_marked(8))
  expect older.program(5, 0, "x") fails :bad_block(worn_5)
  expect older.bad_blocks() == newer.bad_blocks()
}

test "there's no record until the marks are saved" {
  if each(true, false) {
    Store.is_readable = false
    expect scan() fails StoreFault { .. }
  } else {
    Store.is_writable = false
    expect scan() fails UnlistedBlock { block: 3, problem: :mark_not_saved(_), .. }
  }
}

test "a scan that's cut short keeps the marks that it saw" {
  Chip.unreadable.add(9)
  expect scan() fails UnlistedBlock { block: 9, .. }
  Chip.unreadable.clear()
  Chip.set_marker(3, 0xff)
  expect scan().bad_blocks() == [marked_3]
}

test "nothing is written while the store can't be read" {
  var record = scan()
  Store.is_readable = false
  expect record.erase(4) fails StoreFault { .. }
  expect record.program(4, 0, "x") fails StoreFault { .. }
  expect Chip.erase never called and Chip.program never called
}

test "a block that couldn't be saved is refused, and is saved by the next call that names it" {
  var record = scan()
  entry = retired(5, :erase_failed)
  Chip.failing_erases.add(5)
  Store.is_writable = false
  expect record.erase(5) fails StoreFault { .. }
  expect record.bad_blocks() == [marked_3, entry]

  Store.is_writable = true
  if each(true, false) {
    expect record.erase(5) fails :bad_block(entry)
  } else {
    record.retire(5, :worn_out)
  }

  expect scan().bad_blocks() == [marked_3, entry]
  expect Chip.erased == [5]
}

test "a record still refuses a block that the store has lost" {
  var record = scan()
  Chip.set_marker(3, 0xff)
  Store.causes.clear()
  expect record.erase(3) fails :bad_block(marked_3)
}

test "only what went bad is put, and only once" {
  _ = scan()
  var record = scan()
  Chip.failing_erases.add(7)
  for _ in 0..2 {
    record.erase(4)
    record.program(4, 0, "x")
    record.retire(3, :worn_out)
    record.retire(5, :worn_out)
    expect record.erase(7) fails _
  }

  expect Store.put.calls.map(call => BadBlock { block: call.args.block, cause: call.args.cause })
    == [marked_3, worn_5, retired(7, :erase_failed)]
}

// Generated lives seldom reach one particular block or size of chip, so this tries each in turn.
test "on a chip of any size, the store ends up with just the bad blocks" {
  blocks = each(1..=130)
  all: List<Size> = List.filled_by(blocks, block => block)
  marked = all.filter(block => block % 3 == blocks % 3)
  with Chip = FakeChip.new("a", marked, Geometry { ..small_geometry, blocks }) {
    _ = scan()
    for block in marked { Chip.set_marker(block, 0xff) }

    var record = scan()
    for block in all {
      if marked.has(block) {
        expect record.erase(block) fails :bad_block(_)
        record.retire(block, :worn_out)
      } else {
        record.erase(block)
        record.program(block, 0, "x")
      }
    }

    expect Chip.erased == all.filter(block => not marked.has(block))
    expect Store.causes.size == marked.size
    expect scan().bad_blocks() == factory_bad(marked)
  }
}
