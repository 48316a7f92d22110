// Writes the copies of the table to the chip's last four blocks.

part of factory_marks

// Leaves two good table blocks with a whole copy of all that the record and the memory list, and
// writes nothing if they have that already. `found` is what `load_table` has just given.
fn ScanRecord.save(edit self, take found: List<TableBlock>) {
  proved require are_reserved(@chip(), found)

  @write_copies(found) catch ChipFault(fault) { fail StoreFault { reason: fault.reason } }
}

// Each pass retires a block, clears it, sets it aside or brings it up to date, so there are few.
fn ScanRecord.write_copies(edit self, take found: List<TableBlock>) {
  proved require are_reserved(@chip(), found)

  claim before Chip.erase(target) { (old self).may_hold_a_copy(target.block) }
  claim before Chip.program(target, page, data, spare) {
    (old self).may_hold_a_copy(target.block)
      and is_page_of_a_copy((old self).chip(), page, data, spare)
  }

  chip = @chip()
  var blocks = found
  loop {
    invariant are_reserved(chip, blocks) and @keeps_all_of(old self)

    // A table block that has just failed is in the entries from here on, and no longer good.
    entries = @merge_with_memory()
    good = blocks.filter(one => @cause(one.block) is none)
    if good.size < 2 {
      fail StoreFault { reason: "fewer than two table blocks are good" }
    }

    bytes = copy_format.encode(chip, entries)
      else fail StoreFault { reason: "a table of {entries.size} entries won't fit in a block" }

    step = table_blocks.next_step(good, entries)
    block = match step {
      :write(block) | :clear(block) => block
      :finish => return note_saved(chip, entries)
      :give_up => fail StoreFault { reason: "no table block can safely take a copy" }
    }

    if not @erase_table_block(block) { continue }

    // The step names one of these blocks.
    edit target = blocks.first_where(one => one.block == block) else never
    target.note_erased()

    // The other copy is erased next, so this one has to be known to be whole.
    if step is :write(_) and @program_table_block(block, bytes) {
      target.note_read_back(read_copy(chip, block), entries)
    }
  }
}

// Gives the record and the memory each other's blocks, and returns the memory's, lowest first.
fn ScanRecord.merge_with_memory(edit self) -> List<BadBlock> {
  spec scanned = (old self).chip()

  claim last Memory.entries(scanned) returned known and every block in 0..scanned.geometry.blocks {
    not known.has(block) or @cause(block) is not none
  }

  chip = @chip()
  for entry in @bad_blocks() {
    if Memory.get(chip, entry.block) is none {
      Memory.put(chip, entry.block, Entry { cause: entry.cause, standing: :added_later })
    }
  }

  var entries = List<BadBlock>()
  for block, entry in Memory.entries(chip) {
    if block >= chip.geometry.blocks { continue }
    reveal @findings.bad.add(block, entry.cause)
    entries.push(BadBlock { block, cause: entry.cause })
  }

  entries.sorted_by(entry => entry.block)
}

fn note_saved(chip: ChipInfo, entries: [BadBlock]) {
  for entry in entries {
    Memory.put(chip, entry.block, Entry { cause: entry.cause, standing: :in_both_copies })
  }
}

// A save only chooses blocks that the record doesn't list, so there's no refusal to pass on.
fn ScanRecord.good_table_block(self, block: Size) -> GoodBlock {
  proved require block < @chip().geometry.blocks and @cause(block) is none

  @table().good_block(block) catch _ { never }
}

// These two return false, and retire the block, if the chip reports that it failed.
fn ScanRecord.erase_table_block(edit self, block: Size) -> Bool {
  proved require block < @chip().geometry.blocks and @cause(block) is none

  ask_who_answers(@chip()).confirm()
  if Chip.erase(@good_table_block(block)) is :done { return true }

  reveal @findings.bad.add(block, :retired(:erase_failed))
  false
}

fn ScanRecord.program_table_block(edit self, block: Size, bytes: [u8]) -> Bool {
  proved require block < @chip().geometry.blocks and @cause(block) is none
  proved require copy_format.fits(@chip().geometry, bytes.size)

  claim before Chip.program(_, page, data, spare) {
    is_page_of_a_copy((old self).chip(), page, data, spare)
  }

  size = @chip().geometry.data_size
  for page in 0..bytes.size.ceil_div(size) {
    data = bytes[page * size..].first_items(size)
    ask_who_answers(@chip()).confirm()
    if Chip.program(@good_table_block(block), page, data, []) is :failed {
      reveal @findings.bad.add(block, :retired(:program_failed))
      return false
    }
  }

  true
}
