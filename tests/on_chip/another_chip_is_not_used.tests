// Nothing is written to a chip that takes this one's place, and no other chip's copy is believed.

import factory_marks { Chip, ChipFault, ChipInfo, FakeChip, Memory, Ram, StoreFault, start }
import ../support/on_chip { geometry, narrow, used_chip }
import ../support/socket { Socket }
import ../support/writes { writes }

with Chip = used_chip(), Memory = Ram.new()

test "a chip with another's copies has no table" {
  var other = FakeChip.new("b", [], geometry)
  for block in 12..16 {
    for page in 0..4 {
      for offset, byte in Chip.read_data(block, page) {
        other.set_data_byte(block, page, offset, byte)
      }
    }
  }

  before = writes()
  with Chip = edit other { expect start() fails :no_table }
  expect writes() == before
}

test "a save stops as soon as another chip answers" {
  var record = start()
  before = writes()

  // The retire asks once, and once after each of eight reads. Each copy then takes an erase, a
  // program and two reads.
  (answers, made) =
    each((1, 0), (9, 0), (10, 1), (11, 2), (12, 2), (13, 2), (14, 3), (15, 4), (16, 4))
  for _ in 0..answers { Chip.identify.answer_next(Chip.info) }
  Chip.identify.answer_next(ChipInfo { serial: "b", geometry })
  expect record.retire(7, :worn_out) fails StoreFault { reason: "another chip answered" }
  expect writes() == before + made
}

test "a chip that's put in between the pages of a copy isn't written"
    with Chip = FakeChip.new("a", [], narrow) {
  var record = start(set_up: true)
  with Chip = Socket { other: FakeChip.new("b", [], narrow), swap: :after_writes(each(1..=8)) } {
    expect record.retire(6, :worn_out) fails StoreFault { reason: "another chip answered" }
    expect Chip.other == FakeChip.new("b", [], narrow)
  }
}

test "a start doesn't trust a table block that another chip may have given" {
  for _ in 0..each(1..=8) { Chip.identify.answer_next(Chip.info) }
  Chip.identify.answer_next(ChipInfo { serial: "b", geometry })
  expect start(set_up: true) fails ChipFault { reason: "another chip answered" }
}
