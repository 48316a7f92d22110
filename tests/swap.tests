// The chip is changed partway through a scan, and the driver doesn't notice.

import factory_marks { Chip, ChipFault, ChipInfo, FakeChip, GoodBlock, scan }
import ./helpers { factory_bad }

with factory_marks

// Gives the first commands to one chip, and the rest to another.
type Socket { first: FakeChip, second: FakeChip, commands_to_first: Size, commands: Size = 0 }

fn Socket.next_chip(edit self) -> edit FakeChip {
  @commands += 1
  if @commands <= @commands_to_first { @first } else { @second }
}

Socket is Chip {
  forward read_data, erase, program

  fn identify(edit self) -> ChipInfo fails ChipFault {
    with Chip = edit @next_chip() { Chip.identify() }
  }

  fn read_spare(edit self, block: Size, page: Size) -> List<u8> fails ChipFault {
    with Chip = edit @next_chip() { Chip.read_spare(block, page) }
  }
}

test "one chip's markers don't go into another's record" {
  first = FakeChip.new("a", [9])
  with Chip = Socket { first, second: FakeChip.new("b", [7]), commands_to_first: 5 } {
    expect scan() fails ChipFault { .. }
  }

  with Chip = take first { expect scan().bad_blocks() == factory_bad([9]) }
}
