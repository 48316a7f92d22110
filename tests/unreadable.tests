// A scan meets a block that isn't listed, and can't read it.

import factory_marks { Chip, ChipFault, FakeChip, scan }

with factory_marks
with Chip = FakeChip.new("a")

test "a scan says which block it couldn't read, even if the driver doesn't" {
  for _ in 0..5 { Chip.read_spare.answer_next(List.filled(8, u8(0xff))) }
  Chip.read_spare.answer_next(ChipFault { reason: "too many bit errors" })
  _ = scan() catch failure {
    expect "{failure}".contains("block 5") and "{failure}".contains("too many bit errors")
    return
  }

  panic("the scan should have failed")
}
