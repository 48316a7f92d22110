// The way to start for a board that has no lasting memory but the chip itself.

part of factory_marks

// Reads the chip's saved table and its markers, saves anything new, and returns the chip's record.
// A chip with no table is refused, unless `set_up` allows its table blocks to be written over.
pub fn start(set_up: Bool = false) -> ChipRecord
    fails Refusal | UnlistedBlock | ChipFault | StoreFault uses Chip, Memory {
  // It writes only to save the table, and never while a newer one may be out of sight.
  claim before Chip.erase(target) { start_may_write(target.block, set_up) }
  claim before Chip.program(target, _, _, spare) {
    start_may_write(target.block, set_up) and spare.is_empty()
  }

  claim if fails Refusal(_) or fails UnlistedBlock(_) or fails ChipFault(_) { wrote_nothing() }
  claim if succeeds {
    any read_marks returned scanned {
      result.scanned.keeps_all_of(scanned) and not may_have_missed_the_table(scanned)
    }
  }

  chip = Chip.identify()
  if chip.geometry.blocks < table_block_count { fail Refusal.too_few_blocks }

  // The copies come first, so that the scan doesn't read the blocks that they list.
  found = load_table(chip)
  has_table = found.any(one => one.is_whole())
  outcome = scan_into_memory(chip)

  // This comes before the scan's own failure, or firmware that lists dead blocks would list its way
  // to an old table.
  if has_table {
    if outcome is :stopped(_) { hold_marks_of_unread_table_blocks(chip, found) }
    check_before_trusting_a_copy(chip, without_listed_blocks(chip, found, outcome))
  }

  var scanned = match take outcome {
    :finished(record) => record
    :stopped(unlisted) => fail unlisted
  }

  if not has_table {
    check_before_assuming_no_table(scanned, found)
    if not set_up { fail Refusal.no_table }
  }

  // A set-up has to be saved, and so does a new mark or listing, which a restart would lose. Any
  // other save only restores a copy, or repeats one whose failure a record has already reported. A
  // chip that can't be written should still start, so that failure is dropped.
  must_save =
    not has_table or Memory.entries(chip).any((_, entry) => entry.standing == :found_by_start)
  prove not may_have_missed_the_table(scanned)
  scanned.save(found) catch fault {
    if must_save { fail fault }
  }

  ChipRecord { scanned }
}

type ScanOutcome = finished(ScanRecord) | stopped(UnlistedBlock)

// Scans the chip with the memory as its store, so each mark is held there even if the scan stops.
fn scan_into_memory(chip: ChipInfo) -> ScanOutcome {
  with Store = store_for_start(chip) {
    :finished(read_marks(chip, lowest_first(chip)) catch UnlistedBlock(unlisted) {
      return :stopped(unlisted)
    })
  }
}

// A scan that stopped gave no record, but all that it listed is in the memory.
fn without_listed_blocks(
  chip: ChipInfo,
  found: [TableBlock],
  outcome: ScanOutcome,
) -> List<TableBlock> {
  match outcome {
    :finished(scanned) => found.filter(one => scanned.cause(one.block) is none)
    :stopped(_) => found.filter(one => Memory.get(chip, one.block) is none)
  }
}

// A marked block needn't be readable, but a scan that stopped may not have reached these markers.
// So this reads them, and lists any mark in memory. One that can't be read counts as no mark.
fn hold_marks_of_unread_table_blocks(chip: ChipInfo, found: [TableBlock]) {
  proved require are_reserved(chip, found)

  with Store = store_for_start(chip) {
    for one in found {
      if one.is_unread() and Memory.get(chip, one.block) is none {
        _ = save_if_marked(chip, one.block) catch UnlistedBlock(_) {}
      }
    }
  }
}

// With a whole copy in sight, it takes two unreadable good blocks to hide a newer table, since each
// table is saved twice. This names the lowest of them.
fn check_before_trusting_a_copy(chip: ChipInfo, good: [TableBlock]) {
  proved require are_reserved(chip, good)

  claim succeeds == every one in good {
    every other in good {
      one.block == other.block or not (one.is_unread() and other.is_unread())
    }
  }

  for one in good {
    :unread(why) = one.content else continue
    if good.any(other => other.block != one.block and other.is_unread()) {
      fail UnlistedBlock { chip, block: one.block, problem: :may_hide_table(why.fault) }
    }
  }
}

// With no whole copy in sight, even one unreadable good block may hold the table, which setting up
// would replace.
fn check_before_assuming_no_table(scanned: ScanRecord, found: [TableBlock]) {
  proved require are_reserved(scanned.chip(), found)

  claim succeeds == every one in found { not is_unseen(one, scanned) }

  for one in found {
    :unread(why) = one.content else continue
    if scanned.cause(one.block) is not none { continue }

    // The wrong size is the driver's doing, so firmware isn't invited to list the block for it.
    if why.had_wrong_size { fail why.fault }
    fail UnlistedBlock { chip: scanned.chip(), block: one.block, problem: :unreadable(why.fault) }
  }
}
