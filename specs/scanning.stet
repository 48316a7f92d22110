// The terms that a scan's claims use.

part of factory_marks

spec fn is_what_was_read(record: ScanRecord) -> Bool {
  chip = record.chip()
  Chip.identify returned chip and lists_the_marks(record)
}

// No block was left out. The order of the reads doesn't come into it.
spec fn lists_the_marks(record: ScanRecord) -> Bool {
  chip = record.chip()
  every block in 0..chip.geometry.blocks {
    was_checked(chip, block) and is_right_entry(chip, block, record.cause(block))
  }
}

spec fn was_checked(chip: ChipInfo, block: Int) -> Bool {
  Chip.read_spare(block, 0) returned _ or Store.get(chip.serial, block) returned some(_)
}

// A saved block has its saved cause. Any other is listed just if its marker wasn't all ones, and is
// then saved.
spec fn is_right_entry(chip: ChipInfo, block: Int, cause: Cause?) -> Bool {
  is_marked = was_read_as_marked(block, chip.geometry)
  is_new = Store.get(chip.serial, block) returned none
    and not Store.get(chip.serial, block) returned some(_)
  is_clean = cause is none and is_new and not is_marked
  is_new_mark = cause == :factory_mark
    and is_new
    and is_marked
    and Store.put(chip.serial, block, :factory_mark) returned _
  is_as_saved = cause is not none and Store.get(chip.serial, block) returned cause
  is_clean or is_new_mark or is_as_saved
}

spec fn each_mark_was_offered() -> Bool {
  every Chip.identify returned chip { not a_mark_was_dropped(chip) }
}

// A mark was read that the store neither had nor was given, even in a scan that's cut short.
spec fn a_mark_was_dropped(chip: ChipInfo) -> Bool {
  any Chip.read_spare(block, _) returned spare {
    spare.size == chip.geometry.spare_size
      and spare[chip.geometry.marker_offset] != 0xff
      and not Store.get(chip.serial, block) returned some(_)
      and Store.put(chip.serial, block) never called
  }
}

spec fn is_first_page(block: Size, page: Size) -> Bool {
  last Chip.identify returned chip and block < chip.geometry.blocks and page == 0
}

// The chip was asked who it is after every read so far, and it has never named another.
spec fn reads_were_confirmed() -> Bool {
  not the_chip_changed() and after Chip.read_spare returned _ { Chip.identify called }
}

spec fn the_chip_changed() -> Bool {
  any Chip.identify returned one {
    any Chip.identify returned other { one != other }
  }
}

// A bad block may give any answer or none, so a scan that depended on one could fail for good.
spec fn may_be_good(block: Size) -> Bool {
  last Chip.identify returned chip and is_new_entry(chip.serial, block)
}

// Saving anything else in a scan would lose a good block for good.
spec fn is_mark_that_was_read(serial: Str, block: Size, cause: Cause) -> Bool {
  any Chip.identify returned chip {
    serial == chip.serial
      and block < chip.geometry.blocks
      and cause == :factory_mark
      and was_read_as_marked(block, chip.geometry)
      and not a_spare_was_misread()
  }
}

spec fn a_scan_went_wrong() -> Bool {
  identify_or_store_failed() or a_read_failed_twice() or a_spare_was_misread() or the_chip_changed()
}

// A read failed, the same block's failed again, and none has worked since the first.
spec fn a_read_failed_twice() -> Bool {
  not after Chip.read_spare(block, _) failed _ {
    Chip.read_spare(block) never failed or Chip.read_spare returned _
  }
}

// Two reads in a row failed, though the chip never stopped answering as itself.
spec fn a_block_is_to_blame() -> Bool {
  a_read_failed_twice() and Chip.identify never failed and not the_chip_changed()
}

// It names the chip and the block that the trouble was with, and keeps the port's own fault.
spec fn is_what_stopped_the_scan(unlisted: UnlistedBlock) -> Bool {
  chip = unlisted.chip
  Chip.identify returned chip and not the_chip_changed() and match unlisted.problem {
    :unreadable(fault) => Chip.read_spare(unlisted.block, 0) failed fault
      and after Chip.read_spare(block, _) failed _ {
        block == unlisted.block or Chip.read_spare returned _
      }
    :mark_not_saved(fault) => Store.put(chip.serial, unlisted.block, :factory_mark) failed fault
    :may_hide_table(_) => false
  }
}

spec fn a_spare_was_misread() -> Bool {
  any Chip.identify returned chip { a_spare_did_not_fit(chip.geometry) }
}

spec fn was_read_as_marked(block: Int, geometry: Geometry) -> Bool {
  any Chip.read_spare(read_block, page) returned spare {
    read_block == block and page == 0 and spare.get(geometry.marker_offset) != 0xff
  }
}

spec fn covers(order: [Size], blocks: Size) -> Bool {
  every block in order { block < blocks } and every block in 0..blocks { order.has(block) }
}
