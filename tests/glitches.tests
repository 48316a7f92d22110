// A driver whose reads go wrong now and then, though the chip itself is unchanged.

import factory_marks { Chip, ChipFault }

pub type Glitch = fault | too_short | too_long | flip(u8)

// Each block has a list of what happens to its next reads, where none is a read that's right.
pub data Glitchy { data_reads: Map<Size, List<Glitch?>> = Map() }

pub fn glitch_in_data(block: Size, glitch: Glitch) -> Glitchy {
  var driver = Glitchy {}
  driver.data_reads[block] = [glitch]
  driver
}

pub Glitchy is Chip {
  forward identify, read_spare, erase, program

  fn read_data(edit self, block: Size, page: Size) -> List<u8> fails ChipFault {
    bytes = Chip.read_data(block, page)
    glitch = next_glitch(edit @data_reads, block) else return bytes
    spoil(bytes, glitch)
  }
}

fn next_glitch(edit reads: Map<Size, List<Glitch?>>, block: Size) -> Glitch? {
  edit coming = reads.get(block) else return none
  if coming.is_empty() { none } else { coming.remove(0) }
}

fn spoil(take bytes: List<u8>, glitch: Glitch) -> List<u8> {
  match glitch {
    :fault => fail ChipFault { reason: "too many bit errors" }
    :too_short => _ = bytes.pop()
    :too_long => bytes.push(0xff)
    :flip(at) => bytes[Int(at) % bytes.size] ^= 1
  }

  bytes
}
