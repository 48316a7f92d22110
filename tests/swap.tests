// The chip is changed partway through a scan, and the driver doesn't notice.

import factory_marks {
  Chip, ChipFault, ChipInfo, FakeChip, Geometry, ScanRecord, Store, scan, scan_in_order,
  small_geometry,
}
import ./support/entries { factory_bad }
import ./support/scans { scan_16 }

with factory_marks

// Gives the first commands to one chip, and the rest to another.
type Socket { first: FakeChip, second: FakeChip, commands_to_first: Size, commands: Size = 0 }

fn Socket.next_chip(edit self) -> edit FakeChip {
  @commands += 1
  if @commands <= @commands_to_first { @first } else { @second }
}

Socket is Chip {
  forward read_data, erase, program

  fn identify(edit self) -> ChipInfo fails ChipFault {
    with Chip = edit @next_chip() { Chip.identify() }
  }

  fn read_spare(edit self, block: Size, page: Size) -> List<u8> fails ChipFault {
    with Chip = edit @next_chip() { Chip.read_spare(block, page) }
  }
}

test "one chip's markers don't go into another's record" {
  first = FakeChip.new("a", [9])
  with Chip = Socket { first, second: FakeChip.new("b", [7]), commands_to_first: each(2, 5) } {
    expect scan() fails ChipFault { reason: "another chip answered during the scan" }
  }

  with Chip = take first { expect scan().bad_blocks() == factory_bad([9]) }
}

const three_blocks = Geometry { ..small_geometry, blocks: 3 }

fn any_marks() -> List<Size> {
  var marks = List<Size>()
  for block in 0..3 {
    if each(false, true) { marks.push(block) }
  }

  marks
}

fn either_scan() -> ScanRecord {
  if each(false, true) { scan() } else { scan_in_order([2, 1, 0]) }
}

test "whenever the chip is changed, only its own marks are listed or saved" {
  marks = any_marks()
  first = FakeChip.new("a", marks, three_blocks)
  second = FakeChip.new("b", any_marks(), three_blocks)
  with Chip = Socket { first, second, commands_to_first: each(1..=8) } {
    record: ScanRecord? = either_scan() catch ChipFault(_) { none }
    was_changed = Chip.commands > Chip.commands_to_first
    expect record?.bad_blocks() == if was_changed { none } else { factory_bad(marks) }
  }

  expect Store.causes.all((key, _) => key.0 == "a" and marks.has(key.1))
}

test "a mark is kept if the chip is pulled just after it's read" {
  var empty = FakeChip.new("b")
  empty.is_connected = false
  with Chip = Socket { first: FakeChip.new("a", [0]), second: empty, commands_to_first: 2 } {
    expect scan() fails ChipFault { reason: "the chip isn't connected" }
  }

  // By the time it's back, the mark has faded.
  with Chip = FakeChip.new("a") { expect scan().bad_blocks() == factory_bad([0]) }
}

test "a block isn't blamed for a read that failed because the chip was pulled" {
  var empty = FakeChip.new("a")
  empty.is_connected = false

  // The scan identifies the chip, and then gives two commands for each of blocks 0 to 6.
  with Chip = Socket { first: FakeChip.new("a"), second: empty, commands_to_first: 15 } {
    expect scan() fails ChipFault { reason: "the chip isn't connected" }
  }

  with Chip = FakeChip.new("a") { expect scan().bad_blocks() == [] }
}

test "a block isn't blamed for a failed read unless the same chip answers afterwards" {
  var first = FakeChip.new("a")
  var second = match each(0..3) {
    0 => FakeChip.new("b")
    1 => FakeChip.new("a", [], Geometry { ..small_geometry, marker_offset: 5 })
    else => FakeChip.new("a")
  }

  second.is_connected = second.info != first.info
  first.unreadable = Set.of([0, 15])

  // The chip is changed just after the first failed read, or the second.
  with Chip = Socket { first, second, commands_to_first: each(2, 4) } {
    is_backward = each(false, true)
    reason = "block {if is_backward { 15 } else { 0 }} can't be read"
    expect scan_16(is_backward) fails ChipFault(fault) and fault.reason == reason
  }
}
