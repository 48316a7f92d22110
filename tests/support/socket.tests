// A driver whose chip is swapped for another partway through a call, and that doesn't notice.

import factory_marks { Chip, ChipFault, ChipInfo, FakeChip, GoodBlock }

// A question is an `identify` or a read. A swap that's counted in those comes just before the next
// one, so it's never between an `identify` and its write, where the package couldn't see it.
pub type Swap = after_questions(Size) | after_writes(Size)

// Gives commands to the test's chip until the swap, and the rest to the other one.
pub data Socket { other: FakeChip, swap: Swap, questions: Size = 0, written: Size = 0 }

pub fn Socket.is_swapped(self) -> Bool {
  match @swap {
    :after_questions(count) => @questions > count
    :after_writes(count) => @written >= count
  }
}

pub Socket is Chip {
  fn identify(edit self) -> ChipInfo fails ChipFault {
    @questions += 1
    if not @is_swapped() { return Chip.identify() }
    with Chip = edit @other { Chip.identify() }
  }

  fn read_data(edit self, block: Size, page: Size) -> List<u8> fails ChipFault {
    @questions += 1
    if not @is_swapped() { return Chip.read_data(block, page) }
    with Chip = edit @other { Chip.read_data(block, page) }
  }

  fn read_spare(edit self, block: Size, page: Size) -> List<u8> fails ChipFault {
    @questions += 1
    if not @is_swapped() { return Chip.read_spare(block, page) }
    with Chip = edit @other { Chip.read_spare(block, page) }
  }

  fn erase(edit self, target: GoodBlock) -> Chip.erase fails ChipFault {
    if @is_swapped() {
      return with Chip = edit @other { Chip.erase(target) }
    }

    @written += 1
    Chip.erase(target)
  }

  fn program(edit self, target: GoodBlock, page: Size, data: [u8], spare: [u8]) -> Chip.program
      fails ChipFault {
    if @is_swapped() {
      return with Chip = edit @other { Chip.program(target, page, data, spare) }
    }

    @written += 1
    Chip.program(target, page, data, spare)
  }
}
