// A chip's table of bad blocks, which only ever grows.

// Why a block went bad after it left the factory.
pub type Reason = erase_failed | program_failed | read_failed | worn_out

pub type Cause = factory_mark | retired(Reason)

pub data BadBlock { block: Size, cause: Cause }

// A block that its table doesn't list. Only `Table.good_block` makes one.
pub check GoodBlock { pub block: Size }

// There's a slot for each block of the chip, so a table has no trace of the order it was filled in.
// The serial lets a proof show that one chip's table is never used for another.
pub type Table { causes: List<Cause?>, pub readonly serial: ProofOnly<Text> }
  // No block leaves the table, and none has its cause rewritten.
  claim every method { @keeps_all_of(old self) }

pub spec fn Table.keeps_all_of(self, earlier: Table) -> Bool {
  @serial == earlier.serial and @blocks() == earlier.blocks() and every block: Size {
    earlier.cause(block) is none or @cause(block) == earlier.cause(block)
  }
}

// Returns an empty table for a chip with this many blocks.
pub fn Table.new(serial: Str, blocks: Size) -> Table {
  claim result.serial == serial and result.blocks() == blocks
  claim every block: Size { result.cause(block) is none }

  Table { causes: List<Cause?>.filled(blocks, none), serial: proof_only(serial) }
}

// The number of blocks on the chip, good or bad.
pub fn Table.blocks(self) -> Size { @causes.size }

// Returns why a block is bad, or none if it isn't in the table.
pub fn Table.cause(self, block: Size) -> Cause? {
  claim result is none or block < @blocks()

  try @causes.get(block)
}

// Fails with the block's entry, if it has one.
pub fn Table.good_block(self, block: Size) -> GoodBlock fails BadBlock {
  require block < @blocks()

  claim succeeds == (@cause(block) is none)
  claim if succeeds { result.block == block }

  if @causes[block] is some(cause) { fail BadBlock { block, cause } }
  GoodBlock { block }
}

// Adds a block. One that's already in the table keeps its first cause.
pub fn Table.add(edit self, block: Size, cause: Cause) {
  require block < @blocks()

  claim @cause(block) == ((old self).cause(block) else cause)
  claim every other: Size { other == block or @cause(other) == (old self).cause(other) }

  if @causes[block] is none { @causes[block] = cause }
}

// Lists the bad blocks, lowest first.
pub fn Table.entries(self) -> List<BadBlock> {
  claim every entry in result { @cause(entry.block) == entry.cause }
  claim every block: Size {
    @cause(block) is none or result.any(entry => entry.block == block)
  }

  claim every i in 1..result.size { result[i - 1].block < result[i].block }

  var entries = List<BadBlock>()
  for block, slot in @causes {
    if slot is some(cause) { entries.push(BadBlock { block, cause }) }
  }

  entries
}
