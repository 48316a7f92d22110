// Reads the copies of the table from the chip's last four blocks.

part of factory_marks

const table_block_count = 4

fn table_blocks_of(chip: ChipInfo) -> List<Size> {
  proved require chip.geometry.blocks >= table_block_count

  List.filled_by(table_block_count, at => chip.geometry.blocks - table_block_count + at)
}

// Reads each table block, and adds what the whole copies list to the memory.
fn load_table(chip: ChipInfo) -> List<TableBlock> {
  proved require chip.geometry.blocks >= table_block_count

  claim if succeeds { are_reserved(chip, result) }

  blocks = table_blocks_of(chip).map(block => TableBlock { block, content: read_copy(chip, block) })
  for entries in table_blocks.copies_by_trust(blocks) {
    for entry in entries {
      if Memory.get(chip, entry.block) is some(known) and known.is_on_chip() { continue }
      Memory.put(chip, entry.block, Entry { cause: entry.cause, standing: :in_a_copy })
    }
  }

  blocks
}

// Reads pages until they make a whole copy, or can't be the start of one.
fn read_copy(chip: ChipInfo, block: Size) -> Content {
  var so_far = Reading.undisputed([])
  for page in 0..chip.geometry.pages_per_block {
    next = read_until_two_agree(chip, block, page) catch Unread(why) { return :unread(why) }
    so_far.append(next)
    if so_far.decode(chip) is some(entries) { return :whole(entries) }
    if not so_far.needs_more() { break }
  }

  :no_copy
}

// That's enough for two in a row to agree, wherever one bad read comes.
const max_reads_of_a_page = 4

// What's erased depends on this, so no single read is believed while another can be had.
fn read_until_two_agree(chip: ChipInfo, block: Size, page: Size) -> Reading {
  // If the first read gives nothing, the second is all there is to go by.
  var earlier = read_page_of_copy(chip, block, page) catch Unread(why) {
    return Reading.undisputed(read_page_of_copy(chip, block, page) catch Unread(_) { fail why })
  }

  var reads = 1
  loop {
    decreases max_reads_of_a_page - reads

    later = read_page_of_copy(chip, block, page) catch Unread(_) { break }
    reads += 1
    if later == earlier { break }
    if reads >= max_reads_of_a_page { return Reading { bytes: earlier, rival: later } }
    earlier = later
  }

  Reading.undisputed(earlier)
}

// The bytes of one or more pages. If the reads of a page never agreed, `bytes` has its last read
// but one and `rival` has its last, and the copy's checksum chooses between them.
data Reading { bytes: List<u8>, rival: List<u8>? }

fn Reading.undisputed(take bytes: List<u8>) -> Reading { Reading { bytes, rival: none } }

fn Reading.append(edit self, page: Reading) {
  if @rival is none and page.rival is not none { @rival = @bytes }
  if edit @rival is some(rival) { rival.extend(page.rival else page.bytes) }
  @bytes.extend(page.bytes)
}

fn Reading.decode(self, chip: ChipInfo) -> List<BadBlock>? {
  copy_format.decode(chip, @bytes) else copy_format.decode(chip, try @rival)
}

fn Reading.needs_more(self) -> Bool {
  copy_format.needs_more(@bytes) or (@rival is some(rival) and copy_format.needs_more(rival))
}
