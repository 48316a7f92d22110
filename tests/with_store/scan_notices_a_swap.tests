// The chip is changed partway through a scan, and the driver doesn't notice.

import factory_marks {
  Chip, ChipFault, FakeChip, Geometry, ScanRecord, Store, scan, scan_in_order, small_geometry,
}
import ../support/entries { factory_bad }
import ../support/scans { scan_16 }
import ../support/socket { Socket }

with factory_marks
with Chip = FakeChip.new("a")

test "one chip's markers don't go into another's record" with Chip = FakeChip.new("a", [9]) {
  with Chip = Socket { other: FakeChip.new("b", [7]), swap: :after_questions(each(2, 5)) } {
    expect scan() fails ChipFault { reason: "another chip answered during the scan" }
  }

  expect scan().bad_blocks() == factory_bad([9])
}

const three_blocks = Geometry { ..small_geometry, blocks: 3 }

fn any_marks() -> List<Size> {
  var marks = List<Size>()
  for block in 0..3 {
    if each(false, true) { marks.push(block) }
  }

  marks
}

fn either_scan() -> ScanRecord {
  if each(false, true) { scan() } else { scan_in_order([2, 1, 0]) }
}

test "whenever the chip is changed, only its own marks are listed or saved" {
  marks = any_marks()
  first = FakeChip.new("a", marks, three_blocks)
  other = FakeChip.new("b", any_marks(), three_blocks)
  with Chip = take first, Chip = Socket { other, swap: :after_questions(each(1..=8)) } {
    record: ScanRecord? = either_scan() catch ChipFault(_) { none }
    expect record?.bad_blocks() == if Chip.is_swapped() { none } else { factory_bad(marks) }
  }

  expect Store.causes.all((key, _) => key.0 == "a" and marks.has(key.1))
}

test "a mark is kept if the chip is pulled just after it's read"
    with Chip = FakeChip.new("a", [0]) {
  var empty = FakeChip.new("b")
  empty.is_connected = false
  with Chip = Socket { other: empty, swap: :after_questions(2) } {
    expect scan() fails ChipFault { reason: "the chip isn't connected" }
  }

  // By the time it's back, the mark has faded.
  Chip.set_marker(0, 0xff)
  expect scan().bad_blocks() == factory_bad([0])
}

test "a block isn't blamed for a read that failed because the chip was pulled" {
  var empty = FakeChip.new("a")
  empty.is_connected = false

  // The scan identifies the chip, and then asks two questions for each of blocks 0 to 6.
  with Chip = Socket { other: empty, swap: :after_questions(15) } {
    expect scan() fails ChipFault { reason: "the chip isn't connected" }
  }

  expect scan().bad_blocks() == []
}

test "a block isn't blamed for a failed read unless the same chip answers afterwards" {
  var other = match each(0..3) {
    0 => FakeChip.new("b")
    1 => FakeChip.new("a", [], Geometry { ..small_geometry, marker_offset: 5 })
    else => FakeChip.new("a")
  }

  other.is_connected = other.info != Chip.info
  Chip.unreadable = Set.of([0, 15])

  // The chip is changed just after the first failed read, or the second.
  with Chip = Socket { other, swap: :after_questions(each(2, 4)) } {
    is_backward = each(false, true)
    reason = "block {if is_backward { 15 } else { 0 }} can't be read"
    expect scan_16(is_backward) fails ChipFault(fault) and fault.reason == reason
  }
}
