// The terms that the claims about a chip's own table use.

part of factory_marks

spec fn is_reserved(chip: ChipInfo, block: Size) -> Bool {
  chip.geometry.blocks - 4 <= block < chip.geometry.blocks
}

spec fn are_reserved(chip: ChipInfo, blocks: [TableBlock]) -> Bool {
  every one in blocks { is_reserved(chip, one.block) }
}

// The record's chip has just identified itself, and this is one of its table blocks that neither
// the record nor the memory lists.
spec fn ScanRecord.may_hold_a_copy(self, block: Size) -> Bool {
  chip = @chip()
  @is_on_this_chip(block)
    and is_reserved(chip, block)
    and @cause(block) is none
    and last Memory.entries(chip) returned known
    and not known.has(block)
}

// It fits the page, and leaves the spare area alone, with the marker in it.
spec fn is_page_of_a_copy(chip: ChipInfo, page: Size, data: [u8], spare: [u8]) -> Bool {
  suits_page(chip.geometry, page, data, spare) and spare.is_empty()
}

// Every block has been listed or read clean, and the chip has a table or is being set up.
spec fn start_may_write(block: Size, set_up: Bool) -> Bool {
  has_table = any load_table returned found { found.any(one => one.is_whole()) }
  (has_table or set_up) and any read_marks returned scanned {
    scanned.may_hold_a_copy(block) and not may_have_missed_the_table(scanned)
  }
}

// Two table blocks that the scan didn't list gave no data.
spec fn may_have_missed_the_table(scanned: ScanRecord) -> Bool {
  any load_table returned found {
    any one in found {
      any other in found {
        one.block != other.block and is_unseen(one, scanned) and is_unseen(other, scanned)
      }
    }
  }
}

spec fn is_unseen(one: TableBlock, scanned: ScanRecord) -> Bool {
  one.content is :unread(_) and scanned.cause(one.block) is none
}

// It's the good block that the firmware named, or it's a table block that's written to save.
spec fn ChipRecord.may_write(self, written: Size, named: Size) -> Bool {
  chip = @chip()
  is_firmwares = written == named
    and @scanned.is_on_this_chip(named)
    and not is_reserved(chip, named)
    and @cause(named) is none
    and last Memory.get(chip, named) returned none
  is_firmwares or (written != named and @scanned.may_hold_a_copy(written))
}
