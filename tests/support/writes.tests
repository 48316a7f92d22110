// Ways to see which writes reach the chip.

import factory_marks { Chip, GoodBlock }

// How many erases and programs the test's chip has been given so far.
pub fn writes() -> Size { Chip.erase.calls.size + Chip.program.calls.size }

pub type Write = erase(Size) | program(Size, Size)  // With the block, and then the page.

pub fn Write.block(self) -> Size {
  match self {
    :erase(block) | :program(block, _) => block
  }
}

// A driver that lists each write that it passes on.
pub data Spy { seen: List<Write> = [] }

pub Spy is Chip {
  forward identify, read_data, read_spare

  fn erase(edit self, target: GoodBlock) -> Chip.erase {
    @seen.push(:erase(target.block))
    Chip.erase(target)
  }

  fn program(edit self, target: GoodBlock, page: Size, data: [u8], spare: [u8]) -> Chip.program {
    @seen.push(:program(target.block, page))
    Chip.program(target, page, data, spare)
  }
}
