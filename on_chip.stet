// The way to start for a board that has no lasting memory but the chip itself.

part of factory_marks

// The record of a chip that keeps its own table. It has a ScanRecord's calls, which need no store.
pub type ChipRecord { scanned: ScanRecord }
  claim @scanned.chip().geometry.blocks >= table_block_count
  // However a call ends, the record is for the same chip, and no entry is lost or rewritten.
  claim every method { @scanned.keeps_all_of((old self).scanned) }

// Reads the chip's saved table and its markers, saves anything new, and returns the chip's record.
// A chip with no table is refused, unless `set_up` allows its table blocks to be written over.
pub fn start(set_up: Bool = false) -> ChipRecord
    fails Refusal | UnlistedBlock | ChipFault | StoreFault uses Chip, Memory {
  claim before Chip.erase(target) { start_may_write(target.block, set_up) }
  claim before Chip.program(target, _, _, spare) {
    start_may_write(target.block, set_up) and spare.is_empty()
  }

  claim if fails Refusal(_) or fails UnlistedBlock(_) or fails ChipFault(_) { wrote_nothing() }
  claim if succeeds {
    any read_marks returned scanned {
      result.scanned.keeps_all_of(scanned) and not may_have_missed_the_table(scanned)
    }
  }

  chip = Chip.identify()
  if chip.geometry.blocks < table_block_count { fail Refusal.too_few_blocks }

  found = load_table(chip)
  has_table = found.any(one => one.is_whole())
  order: List<Size> = List.filled_by(chip.geometry.blocks, block => block)
  var scanned = with Store = MemoryStore { chip, standing: :found_by_start } {
    read_marks(chip, order) catch UnlistedBlock(unlisted) {
      // This comes first, or firmware that lists dead blocks would list its way to an old table.
      if has_table {
        check_for_newer_table(chip, unread_and_unmarked(chip, found))
      }

      fail unlisted
    }
  }

  if has_table {
    check_for_newer_table(chip, found.filter(one => scanned.cause(one.block) is none))
  } else {
    check_for_unread_table(scanned, found)
    if not set_up { fail Refusal.no_table }
  }

  prove not may_have_missed_the_table(scanned)
  has_news = Memory.entries(chip).any((_, entry) => entry.standing == :found_by_start)
  scanned.save(found) catch fault {
    if has_news or not has_table { fail fault }
  }

  ChipRecord { scanned }
}

// Two good blocks that couldn't be read may be both the copies of a newer table than is in sight.
fn check_for_newer_table(chip: ChipInfo, good: [TableBlock]) {
  proved require are_reserved(chip, good)

  claim succeeds == every one in good {
    every other in good {
      one.block == other.block or not (one.is_unread() and other.is_unread())
    }
  }

  for one in good {
    :unreadable(fault) | :misread(fault) = one.content else continue
    if good.any(other => other.block != one.block and other.is_unread()) {
      fail UnlistedBlock { chip, block: one.block, problem: :may_hide_table(fault) }
    }
  }
}

// The unlisted table blocks that couldn't be read. A scan that stopped may not have reached their
// markers, so those are read here, and one that can't be read counts as no mark.
fn unread_and_unmarked(chip: ChipInfo, found: [TableBlock]) -> List<TableBlock> {
  proved require are_reserved(chip, found)

  var unread = List<TableBlock>()
  for one in found {
    if not one.is_unread() or Memory.get(chip, one.block) is not none { continue }
    has_mark = save_if_marked(chip, one.block) catch UnlistedBlock(_) { false }
    if not has_mark { unread.push(one) }
  }

  unread
}

// A good block that couldn't be read may hold the table, which setting up would replace.
fn check_for_unread_table(scanned: ScanRecord, found: [TableBlock]) {
  proved require are_reserved(scanned.chip(), found)

  claim succeeds == every one in found { not is_unseen(one, scanned) }

  for one in found {
    if scanned.cause(one.block) is not none { continue }

    match one.content {
      :unreadable(fault) => {
        fail UnlistedBlock { chip: scanned.chip(), block: one.block, problem: :unreadable(fault) }
      }
      :misread(fault) => fail fault
      :whole(_) | :no_copy => {}
    }
  }
}

// The chip that was started.
pub fn ChipRecord.chip(self) -> ChipInfo { @scanned.chip() }

// Returns why a block is bad, or none if it isn't in the table.
pub fn ChipRecord.cause(self, block: Size) -> Cause? { @scanned.cause(block) }

// Lists the table, lowest block first.
pub fn ChipRecord.bad_blocks(self) -> List<BadBlock> { @scanned.bad_blocks() }

// The four blocks that are kept for the table, good or bad, lowest first.
pub fn ChipRecord.reserved_blocks(self) -> List<Size> { table_blocks_of(@chip()) }

// Erases a good block. If the chip reports a failure, the block is retired.
pub fn ChipRecord.erase(edit self, block: Size) fails Refusal | WentBad | ChipFault | StoreFault
    uses Chip, Memory {
  claim before Chip.erase(target) { (old self).may_write(target.block, block) }
  claim before Chip.program(target, _, _, _) { (old self).scanned.may_hold_a_copy(target.block) }
  claim if is_reserved(@chip(), block) { fails and wrote_nothing() }
  claim if fails Refusal(:reserved(named)) { named == block and is_reserved(@chip(), block) }
  claim if fails WentBad(_) { @cause(block) is not none }

  @check_not_reserved(block)
  with Store = @store() {
    @scanned.erase(block) catch failure {
      if failure is WentBad(_) | Refusal(:bad_block(_)) { @save_if_held(block) }
      fail failure
    }
  }
}

// Programs a page of a good block. If the chip reports a failure, the block is retired.
pub fn ChipRecord.program(edit self, block: Size, page: Size, data: [u8], spare: [u8] = [])
    fails Refusal | WentBad | ChipFault | StoreFault uses Chip, Memory {
  claim before Chip.erase(target) { (old self).scanned.may_hold_a_copy(target.block) }
  claim before Chip.program(target, _, _, _) { (old self).may_write(target.block, block) }
  claim if is_reserved(@chip(), block) { fails and wrote_nothing() }
  claim if fails Refusal(:reserved(named)) { named == block and is_reserved(@chip(), block) }
  claim if fails WentBad(_) { @cause(block) is not none }

  @check_not_reserved(block)
  with Store = @store() {
    @scanned.program(block, page, data, spare) catch failure {
      if failure is WentBad(_) | Refusal(:bad_block(_)) { @save_if_held(block) }
      fail failure
    }
  }
}

// Erases the destination, and gives it the source's first pages. Neither may be a table block.
pub fn ChipRecord.carry_over(edit self, source: Size, destination: Size, pages: Size)
    fails Refusal | WentBad | ChipFault | StoreFault uses Chip, Memory {
  claim before Chip.erase(target) {
    target.block != source and (old self).may_write(target.block, destination)
  }

  claim before Chip.program(target, _, _, _) {
    target.block != source and (old self).may_write(target.block, destination)
  }

  claim if is_reserved(@chip(), source) or is_reserved(@chip(), destination) {
    fails and wrote_nothing()
  }

  claim if fails Refusal(:reserved(named)) {
    (named == source or named == destination) and is_reserved(@chip(), named)
  }

  claim if fails WentBad(_) { @cause(destination) is not none }

  // So what's proved of the pages for a ScanRecord holds here too.
  claim if succeeds {
    ScanRecord.carry_over(_, source, destination, pages) returned _
      and (ScanRecord.save never called or @cause(source) == :factory_mark)
  }

  claim if @scanned.was_shown_a_mark(source) and not another_chip_answered(@chip()) {
    @cause(source) is not none
  }

  @check_not_reserved(source)
  @check_not_reserved(destination)
  prove not is_reserved(@chip(), source) and not is_reserved(@chip(), destination)
  with Store = @store() {
    @scanned.carry_over(source, destination, pages) catch failure {
      prove @scanned.keeps_all_of((old self).scanned)
      if failure is WentBad(_) | Refusal(:bad_block(_)) { @save_if_held(destination) }
      prove @scanned.keeps_all_of((old self).scanned)
      if failure is not Refusal(_) { @save_mark_of(source, pages) }
      fail failure
    }
  }

  prove @scanned.keeps_all_of((old self).scanned)
  @save_mark_of(source, pages)
}

// Takes a block out of use for good, even a table block. A listed one keeps its first cause.
pub fn ChipRecord.retire(edit self, block: Size, reason: Reason)
    fails Refusal | ChipFault | StoreFault uses Chip, Memory {
  claim before Chip.erase(target) {
    target.block != block and (old self).scanned.may_hold_a_copy(target.block)
  }

  claim before Chip.program(target, _, _, _) {
    target.block != block and (old self).scanned.may_hold_a_copy(target.block)
  }

  claim if succeeds or fails StoreFault(_) { @cause(block) is not none }

  with Store = @store() { @scanned.retire(block, reason) }
  if Memory.get(@chip(), block)?.standing != :in_both_copies { @save() }
}

fn ChipRecord.store(self) -> MemoryStore { MemoryStore { chip: @chip(), standing: :added_later } }

fn ChipRecord.check_not_reserved(self, block: Size) {
  if block < @chip().geometry.blocks - table_block_count { return }

  @scanned.check_block(block)
  fail Refusal.reserved(block)
}

// One copy will do here, so that a chip that's down to one still refuses its bad blocks as bad.
fn ChipRecord.save_if_held(edit self, block: Size) {
  if Memory.get(@chip(), block) is some(entry) and not entry.is_on_chip() { @save() }
}

// A retired source is left as it is, so that its pages can be rescued while nothing can be saved.
fn ChipRecord.save_mark_of(edit self, source: Size, pages: Size) {
  if pages > 0 and @cause(source) == :factory_mark { @save_if_held(source) }
}

// The table blocks are read again, since a copy may have been lost since the last save.
fn ChipRecord.save(edit self) {
  claim before Chip.erase(target) { (old self).scanned.may_hold_a_copy(target.block) }
  claim before Chip.program(target, _, _, _) { (old self).scanned.may_hold_a_copy(target.block) }

  found = load_table(@chip()) catch fault { fail StoreFault { reason: fault.reason } }
  @scanned.save(found)
}
