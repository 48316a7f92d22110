// Reads and writes the copies of the table, in the chip's last four blocks.

part of factory_marks

const table_block_count = 4

fn table_blocks_of(chip: ChipInfo) -> List<Size> {
  proved require chip.geometry.blocks >= table_block_count

  List.filled_by(table_block_count, at => chip.geometry.blocks - table_block_count + at)
}

// Reads each table block, and adds what the whole copies list to the memory.
fn load_table(chip: ChipInfo) -> List<TableBlock> {
  proved require chip.geometry.blocks >= table_block_count

  claim if succeeds { are_reserved(chip, result) }

  blocks = table_blocks_of(chip).map(block => TableBlock { block, content: read_copy(chip, block) })
  for entries in table_blocks.copies_by_trust(blocks) {
    for entry in entries {
      if Memory.get(chip, entry.block) is some(known) and known.is_on_chip() { continue }
      Memory.put(chip, entry.block, Entry { cause: entry.cause, standing: :in_a_copy })
    }
  }

  blocks
}

// What's erased depends on this, so no single read is believed.
fn read_copy(chip: ChipInfo, block: Size) -> Content {
  // These only differ if the reads of a page never agree, and then the checksum chooses.
  var versions = [List<u8>(), List<u8>()]
  for page in 0..chip.geometry.pages_per_block {
    areas = match read_until_settled(chip, block, page) {
      (:data(earlier), :data(later)) => [earlier, later]
      (:data(area), _) | (_, :data(area)) => [area, area]
      (:unreadable(fault), _) => return :unreadable(fault)
      (:misread(fault), _) => return :misread(fault)
    }

    for at, area in areas {
      versions[at].extend(area)
      if copy_format.decode(chip, versions[at]) is some(entries) { return :whole(entries) }
    }

    if not versions.any(bytes => copy_format.needs_more(bytes)) { break }
  }

  :no_copy
}

type Reading = data(List<u8>) | unreadable(ChipFault) | misread(ChipFault)

// Returns the last two readings of a page, which is read again while they give different bytes.
// Four reads are enough for two in a row to agree, wherever a bad one comes.
fn read_until_settled(chip: ChipInfo, block: Size, page: Size) -> (Reading, Reading) {
  var earlier = read_page_of_copy(chip, block, page), later = read_page_of_copy(chip, block, page)
  for _ in 2..4 {
    if earlier is not :data(_) or later is not :data(_) or earlier == later { break }
    earlier = replace(edit later, read_page_of_copy(chip, block, page))
  }

  (earlier, later)
}

// Leaves two good table blocks with a whole copy of all that the record and the memory list, and
// writes nothing if they have that already. `found` is what `load_table` has just given.
fn ScanRecord.save(edit self, take found: List<TableBlock>) {
  proved require are_reserved(@chip(), found)

  @write_copies(found) catch ChipFault(fault) { fail StoreFault { reason: fault.reason } }
}

// Each pass retires a block, clears it, sets it aside or brings it up to date, so there are few.
fn ScanRecord.write_copies(edit self, take found: List<TableBlock>) {
  proved require are_reserved(@chip(), found)

  claim before Chip.erase(target) { (old self).may_hold_a_copy(target.block) }
  claim before Chip.program(target, page, data, spare) {
    (old self).may_hold_a_copy(target.block)
      and is_page_of_a_copy((old self).chip(), page, data, spare)
  }

  chip = @chip()
  var blocks = found
  loop {
    invariant are_reserved(chip, blocks) and @keeps_all_of(old self)

    // A table block that has just failed is in the entries from here on, and no longer good.
    entries = @merge_with_memory()
    good = blocks.filter(one => @cause(one.block) is none)
    if good.size < 2 {
      fail StoreFault { reason: "fewer than two table blocks are good" }
    }

    bytes = copy_format.encode(chip, entries)
      else fail StoreFault { reason: "a table of {entries.size} entries won't fit in a block" }

    step = table_blocks.next_step(good, entries)
    block = match step {
      :write(block) | :clear(block) => block
      :finish => return note_saved(chip, entries)
      :give_up => fail StoreFault { reason: "no table block can safely take a copy" }
    }

    if not @erase_table_block(block) { continue }
    edit target = blocks.first_where(one => one.block == block) else never
    target.note_erased()

    // The other copy is erased next, so this one has to be known to be whole.
    if step is :write(_) and @program_table_block(block, bytes) {
      target.note_read_back(read_copy(chip, block), entries)
    }
  }
}

// Gives the record and the memory each other's blocks, and returns the memory's, lowest first.
fn ScanRecord.merge_with_memory(edit self) -> List<BadBlock> {
  spec scanned = (old self).chip()

  claim last Memory.entries(scanned) returned known and every block in 0..scanned.geometry.blocks {
    not known.has(block) or @cause(block) is not none
  }

  chip = @chip()
  for entry in @bad_blocks() {
    if Memory.get(chip, entry.block) is none {
      Memory.put(chip, entry.block, Entry { cause: entry.cause, standing: :added_later })
    }
  }

  var entries = List<BadBlock>()
  for block, entry in Memory.entries(chip) {
    if block >= chip.geometry.blocks { continue }
    reveal @findings.bad.add(block, entry.cause)
    entries.push(BadBlock { block, cause: entry.cause })
  }

  entries.sorted_by(entry => entry.block)
}

fn note_saved(chip: ChipInfo, entries: [BadBlock]) {
  for entry in entries {
    Memory.put(chip, entry.block, Entry { cause: entry.cause, standing: :in_both_copies })
  }
}

// These two return false, and retire the block, if the chip reports that it failed.
fn ScanRecord.erase_table_block(edit self, block: Size) -> Bool {
  proved require block < @chip().geometry.blocks and @cause(block) is none

  ask_who_answers(@chip()).confirm()
  if Chip.erase(@table().good_block(block) catch _ { never }) is :done { return true }

  reveal @findings.bad.add(block, :retired(:erase_failed))
  false
}

fn ScanRecord.program_table_block(edit self, block: Size, bytes: [u8]) -> Bool {
  proved require block < @chip().geometry.blocks and @cause(block) is none
  proved require copy_format.fits(@chip().geometry, bytes.size)

  claim before Chip.program(_, page, data, spare) {
    is_page_of_a_copy((old self).chip(), page, data, spare)
  }

  size = @chip().geometry.data_size
  for page in 0..bytes.size.ceil_div(size) {
    data = bytes[page * size..].first_items(size)
    ask_who_answers(@chip()).confirm()
    if Chip.program(@table().good_block(block) catch _ { never }, page, data, []) is :failed {
      reveal @findings.bad.add(block, :retired(:program_failed))
      return false
    }
  }

  true
}
