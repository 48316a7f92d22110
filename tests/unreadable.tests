// A scan meets a block that isn't listed, and can't read it.

import factory_marks { Chip, ChipFault, FakeChip, Store, scan }
import ./helpers { failed_scan }

with factory_marks
with Chip = FakeChip.new("a")

test "a scan says which block it couldn't read, even if the driver doesn't" {
  fault = ChipFault { reason: "too many bit errors" }
  for _ in 0..5 { Chip.read_spare.answer_next(List.filled(8, u8(0xff))) }
  Chip.read_spare.answer_next(fault)
  unlisted = failed_scan()
  expect unlisted.chip == Chip.info and unlisted.block == 5
  expect unlisted.problem == :unreadable(fault)
  expect "{unlisted}" == "block 5 of chip a couldn't be read: too many bit errors"
}

test "a read fault that passes costs no block" {
  Chip.unreadable.add(5)
  expect failed_scan(each(false, true)).block == 5
  expect Store.put never called

  Chip.unreadable.clear()
  var record = scan()
  expect record.bad_blocks() == []
  expect record.erase(5) succeeds
}
