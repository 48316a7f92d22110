// Reads and writes the copies of the table, in the chip's last four blocks.

part of factory_marks

const table_block_count = 4

fn table_blocks_of(chip: ChipInfo) -> List<Size> {
  proved require chip.geometry.blocks >= table_block_count

  List.filled_by(table_block_count, at => chip.geometry.blocks - table_block_count + at)
}

// Reads each table block, and adds what the whole copies list to the memory.
fn load_table(chip: ChipInfo) -> List<TableBlock> {
  proved require chip.geometry.blocks >= table_block_count

  blocks = table_blocks_of(chip).map(block => TableBlock { block, content: read_copy(chip, block) })
  for entries in table_blocks.copies_by_trust(blocks) {
    for entry in entries {
      if Memory.get(chip, entry.block) is some(known) and known.is_on_chip() { continue }
      Memory.put(chip, entry.block, Entry { cause: entry.cause, standing: :in_a_copy })
    }
  }

  blocks
}

fn read_copy(chip: ChipInfo, block: Size) -> Content {
  size = chip.geometry.data_size
  var bytes = List<u8>()
  for page in 0..chip.geometry.pages_per_block {
    data = Chip.read_data(block, page) catch fault {
      // If the chip has gone or changed, the failed read says nothing about the block.
      confirm(chip) catch _ { fail fault }
      return :unreadable(fault)
    }

    confirm(chip)
    if data.size != size {
      return :misread(ChipFault { reason: "a data area had {data.size} bytes, not {size}" })
    }

    bytes.extend(data)
    if not copy_format.needs_more(bytes) { break }
  }

  if copy_format.decode(chip, bytes) is some(entries) { :whole(entries) } else { :no_copy }
}

fn confirm(chip: ChipInfo) {
  if Chip.identify() != chip { fail ChipFault { reason: "another chip answered" } }
}

// Leaves two good table blocks with a whole copy of all that the record and the memory list, and
// writes nothing if they have that already. `found` is what `load_table` has just given.
fn ScanRecord.save(edit self, take found: List<TableBlock>) {
  @write_copies(found) catch ChipFault(fault) { fail StoreFault { reason: fault.reason } }
}

fn ScanRecord.write_copies(edit self, take found: List<TableBlock>) {
  chip = @chip()
  var blocks = found
  loop {
    // A table block that has just failed is in the entries from here on, and no longer good.
    entries = @merge_with_memory()
    good = blocks.filter(one => @cause(one.block) is none)
    if good.size < 2 {
      fail StoreFault { reason: "fewer than two table blocks are good" }
    }

    bytes = copy_format.encode(chip, entries)
      else fail StoreFault { reason: "a table of {entries.size} entries won't fit in a block" }

    step = table_blocks.next_step(good, entries)
    block = match step {
      :write(block) | :clear(block) => block
      :finish => return note_saved(chip, entries)
      :give_up => fail StoreFault { reason: "no table block can safely take a copy" }
    }

    if not @erase_table_block(block) { continue }
    edit target = blocks.first_where(one => one.block == block) else never
    target.note_erased()

    // The other copy is erased next, so this one has to be known to be whole.
    if step is :write(_) and @program_table_block(block, bytes) {
      target.note_read_back(read_copy(chip, block), entries)
    }
  }
}

// Gives the record and the memory each other's blocks, and returns the memory's, lowest first.
fn ScanRecord.merge_with_memory(edit self) -> List<BadBlock> {
  chip = @chip()
  for entry in @bad_blocks() {
    if Memory.get(chip, entry.block) is none {
      Memory.put(chip, entry.block, Entry { cause: entry.cause, standing: :added_later })
    }
  }

  entries = Memory.entries(chip).map((block, entry) => BadBlock { block, cause: entry.cause })
  for entry in entries {
    if entry.block < chip.geometry.blocks { reveal @findings.bad.add(entry.block, entry.cause) }
  }

  entries.sorted_by(entry => entry.block)
}

fn note_saved(chip: ChipInfo, entries: [BadBlock]) {
  for entry in entries {
    Memory.put(chip, entry.block, Entry { cause: entry.cause, standing: :in_both_copies })
  }
}

// These two return false, and retire the block, if the chip reports that it failed.
fn ScanRecord.erase_table_block(edit self, block: Size) -> Bool {
  proved require block < @chip().geometry.blocks and @cause(block) is none

  confirm(@chip())
  if Chip.erase(@table().good_block(block) catch _ { never }) is :done { return true }

  reveal @findings.bad.add(block, :retired(:erase_failed))
  false
}

fn ScanRecord.program_table_block(edit self, block: Size, bytes: [u8]) -> Bool {
  proved require block < @chip().geometry.blocks and @cause(block) is none
  proved require @chip().geometry.data_size > 0

  var page = 0
  for data in bytes.chunks(@chip().geometry.data_size) {
    confirm(@chip())
    if Chip.program(@table().good_block(block) catch _ { never }, page, data, []) is :failed {
      reveal @findings.bad.add(block, :retired(:program_failed))
      return false
    }

    page += 1
  }

  true
}
