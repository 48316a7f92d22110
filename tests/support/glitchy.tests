// A driver whose reads go wrong now and then, though the chip itself is unchanged.

import factory_marks { Chip, ChipFault }

// With `from`, the read gives that page of another table block, as a driver's stale buffer would.
pub type Glitch = fault | too_short | too_long | flip(u8) | from(u8)

// Each block has a list of what happens to its next reads, where none is a read that's right.
pub data Glitchy {
  data_reads: Map<Size, List<Glitch?>> = Map(),
  spare_reads: Map<Size, List<Glitch?>> = Map(),
}

pub fn glitch_in_data(block: Size, glitch: Glitch) -> Glitchy {
  var driver = Glitchy {}
  driver.data_reads[block] = [glitch]
  driver
}

pub Glitchy is Chip {
  forward identify, erase, program

  fn read_data(edit self, block: Size, page: Size) -> List<u8> fails ChipFault {
    spoil(next_glitch(edit @data_reads, block), block, source => Chip.read_data(source, page))
  }

  fn read_spare(edit self, block: Size, page: Size) -> List<u8> fails ChipFault {
    spoil(next_glitch(edit @spare_reads, block), block, source => Chip.read_spare(source, page))
  }
}

fn spoil(
  glitch: Glitch?,
  block: Size,
  read_area: fn(Size) -> List<u8> fails ChipFault,
) -> List<u8> {
  var bytes = read_area(block)
  match (glitch else return bytes) {
    :fault => fail ChipFault { reason: "too many bit errors" }
    :too_short => _ = bytes.pop()
    :too_long => bytes.push(0xff)
    :flip(at) => bytes[Int(at) % bytes.size] ^= 1
    :from(other) => bytes = read_area(Chip.identify().geometry.blocks - 1 - other % 4)
  }

  bytes
}

fn next_glitch(edit reads: Map<Size, List<Glitch?>>, block: Size) -> Glitch? {
  edit coming = reads.get(block) else return none
  if coming.is_empty() { none } else { coming.remove(0) }
}

// The first and third reads of block 5's marker fail, and so does the first of block 9's.
pub fn shaky_markers() -> Glitchy {
  var driver = Glitchy {}
  driver.spare_reads[5] = [:fault, none, :fault]
  driver.spare_reads[9] = [:fault]
  driver
}
