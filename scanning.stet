// Reads a chip's markers into a record, and saves the marks.

part of factory_marks

// Reads every block's marker, and returns the chip's record once its marks are in the store. If the
// chip was scanned before, the table also has all that was saved for it, and those aren't read.
pub fn scan() -> ScanRecord fails UnlistedBlock | ChipFault | StoreFault
    uses Chip.identify, Chip.read_spare, Store {
  // It adds nothing to `scan_chip` and hides nothing, so the claims there hold here too.
  claim never uses Chip except [scan_chip]
  claim never uses Store except [scan_chip]
  claim scan_chip.calls.size == 1
  claim if succeeds { is_what_was_read(result) and scan_chip returned _ }
  claim if fails UnlistedBlock(unlisted) { scan_chip failed UnlistedBlock(unlisted) }
  claim if fails ChipFault(fault) { scan_chip failed ChipFault(fault) }
  claim if fails StoreFault(fault) { scan_chip failed StoreFault(fault) }

  // Only an order can be refused.
  scan_chip(none) catch Refusal(_) { never }
}

// Scans the blocks in the given order, which has to name them all. A block that's named twice is
// read again unless it's listed by then, so it's listed if either read shows a mark.
pub fn scan_in_order(order: [Size]) -> ScanRecord
    fails Refusal | UnlistedBlock | ChipFault | StoreFault
    uses Chip.identify, Chip.read_spare, Store {
  // It adds nothing to `scan_chip` and hides nothing, so the claims there hold here too.
  claim never uses Chip except [scan_chip]
  claim never uses Store except [scan_chip]
  claim scan_chip.calls.size == 1
  claim if succeeds { is_what_was_read(result) and scan_chip returned _ }
  claim if fails failure { scan_chip failed failure }

  claim if fails Refusal(_) {
    any Chip.identify returned chip { not covers(order, chip.geometry.blocks) }
  }

  scan_chip(order)
}

// Scans in the given order, or from the lowest block up if there's none.
fn scan_chip(order: [Size]?) -> ScanRecord {
  // The table is what was read, and only the marks that were read are saved.
  claim if succeeds { is_what_was_read(result) }
  claim before Store.put(serial, block, cause) {
    is_new_entry(serial, block) and is_mark_that_was_read(serial, block, cause)
  }

  // Only markers are read, and not those of the blocks that are saved.
  claim never uses Chip except [Chip.identify, Chip.read_spare]
  claim before Chip.read_spare(block, page) { is_first_page(block, page) and may_be_good(block) }

  // After each read the chip is asked who it is, and a mark is offered to the store.
  claim before Chip.read_spare { reads_were_confirmed() and each_mark_was_offered() }
  claim before Store.put { reads_were_confirmed() }
  claim if succeeds { reads_were_confirmed() }
  claim after Chip.read_spare failed _ { Chip.identify called }
  claim each_mark_was_offered() or the_chip_changed()

  // It fails just if something went wrong, and names a block just if that's where the trouble was.
  claim (fails UnlistedBlock(_) or fails ChipFault(_) or fails StoreFault(_)) == a_scan_went_wrong()
  claim (fails UnlistedBlock(_)) == (a_block_is_to_blame() or Store.put failed _)
  claim if fails UnlistedBlock(unlisted) { is_what_stopped_the_scan(unlisted) }
  claim every Store.put(_, block, _) failed _ {
    fails UnlistedBlock(unlisted)
      and unlisted.block == block
      and unlisted.problem is :mark_not_saved(_)
  }

  chip = Chip.identify()
  given = order else return read_marks(chip, lowest_first(chip))
  check_order(given, chip.geometry.blocks)
  read_marks(chip, given)
}

fn lowest_first(chip: ChipInfo) -> List<Size> {
  List.filled_by(chip.geometry.blocks, block => block)
}

// A block that was left out would be taken for good, and lose its mark to the first erase.
fn check_order(order: [Size], blocks: Size) {
  claim succeeds == covers(order, blocks)

  var is_named = List.filled(blocks, false)
  for at, block in order {
    invariant every each in 0..blocks { is_named[each] == order[..at].has(each) }

    if block >= blocks { fail Refusal.no_such_block(block) }
    is_named[block] = true
  }

  if is_named.find(false) is some(block) { fail Refusal.left_out_of_order(block) }
}

fn read_marks(chip: ChipInfo, order: [Size]) -> ScanRecord {
  proved require covers(order, chip.geometry.blocks)

  claim if succeeds { result.chip() == chip and lists_the_marks(result) }
  claim before Store.put(serial, block, _) { is_new_entry(serial, block) }
  claim another_chip_answered(chip) or not a_mark_was_dropped(chip)
  claim fails
    == (identify_or_store_failed()
      or a_read_failed_twice()
      or a_spare_did_not_fit(chip.geometry)
      or another_chip_answered(chip))

  var bad = Table.new(chip.serial, chip.geometry.blocks)
  for block in 0..chip.geometry.blocks {
    // The table has what the store gave for each block so far, and the rest haven't been asked for.
    invariant every each in 0..chip.geometry.blocks {
      if each < block {
        is_right_entry(chip, each, bad.cause(each))
          and (bad.cause(each) is not none or is_new_entry(chip.serial, each))
      } else {
        bad.cause(each) is none and Store.get(chip.serial, each) never called
      }
    }

    if Store.get(chip.serial, block) is some(cause) { bad.add(block, cause) }
  }

  // Each mark is saved as it's found, so a scan that's cut short doesn't lose it.
  for at, block in order {
    // The table is right for the markers that have been read so far.
    invariant every each in 0..chip.geometry.blocks {
      is_right_entry(chip, each, bad.cause(each))
        and (bad.cause(each) is not none or is_new_entry(chip.serial, each))
    }

    invariant every each in order[..at] { was_checked(chip, each) }
    invariant not a_mark_was_dropped(chip)
    invariant after Chip.read_spare failed _ { Chip.read_spare returned _ }
    invariant not a_spare_did_not_fit(chip.geometry) and not another_chip_answered(chip)

    // A listed block stays listed whatever its marker says, and it may not be readable at all.
    if bad.cause(block) is not none { continue }

    if save_if_marked(chip, block) { bad.add(block, :factory_mark) }
  }

  ScanRecord { findings: Issued(Findings { chip, bad }) }
}

// Reads an unlisted block's marker, and returns whether it's a mark.
fn save_if_marked(chip: ChipInfo, block: Size) -> Bool {
  proved require block < chip.geometry.blocks

  // A read fault may pass, so it takes two in a row to name the block.
  is_marked = read_marker(chip, block) catch UnlistedBlock(_) { read_marker(chip, block) }

  answer = ask_who_answers(chip)
  if is_marked and answer.lets_a_mark_count() { save_mark(chip, block) }
  answer.confirm("another chip answered during the scan")
  is_marked
}

// The mark may fade before the next scan, and then this failure is all that's left of it.
fn save_mark(chip: ChipInfo, block: Size) {
  proved require block < chip.geometry.blocks

  Store.put(chip.serial, block, :factory_mark) catch fault {
    fail UnlistedBlock { chip, block, problem: :mark_not_saved(fault) }
  }
}
