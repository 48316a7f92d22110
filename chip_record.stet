// The record that a start returns, whose calls save the table on the chip.

part of factory_marks

// The record of a chip that keeps its own table. It has a ScanRecord's calls, which need no store.
pub type ChipRecord { scanned: ScanRecord }
  claim @scanned.chip().geometry.blocks >= table_block_count
  // However a call ends, the record is for the same chip, and no entry is lost or rewritten.
  claim every method { @scanned.keeps_all_of((old self).scanned) }

// The chip that was started.
pub fn ChipRecord.chip(self) -> ChipInfo { @scanned.chip() }

// Returns why a block is bad, or none if it isn't in the table.
pub fn ChipRecord.cause(self, block: Size) -> Cause? { @scanned.cause(block) }

// Lists the table, lowest block first.
pub fn ChipRecord.bad_blocks(self) -> List<BadBlock> { @scanned.bad_blocks() }

// The four blocks that are kept for the table, good or bad, lowest first.
pub fn ChipRecord.reserved_blocks(self) -> List<Size> { table_blocks_of(@chip()) }

// Erases a good block. If the chip reports a failure, the block is retired.
pub fn ChipRecord.erase(edit self, block: Size) fails Refusal | WentBad | ChipFault | StoreFault
    uses Chip, Memory {
  claim before Chip.erase(target) { (old self).may_write(target.block, block) }
  claim before Chip.program(target, _, _, _) { (old self).scanned.may_hold_a_copy(target.block) }
  claim if is_reserved(@chip(), block) { fails and wrote_nothing() }
  claim if fails Refusal(:reserved(named)) { named == block and is_reserved(@chip(), block) }
  claim if fails WentBad(_) { @cause(block) is not none }

  @check_not_reserved(block)
  with Store = @store() {
    @scanned.erase(block) catch failure {
      @save_if_found_bad(block, () => fail failure)
      fail failure
    }
  }
}

// Programs a page of a good block. If the chip reports a failure, the block is retired.
pub fn ChipRecord.program(edit self, block: Size, page: Size, data: [u8], spare: [u8] = [])
    fails Refusal | WentBad | ChipFault | StoreFault uses Chip, Memory {
  claim before Chip.erase(target) { (old self).scanned.may_hold_a_copy(target.block) }
  claim before Chip.program(target, _, _, _) { (old self).may_write(target.block, block) }
  claim if is_reserved(@chip(), block) { fails and wrote_nothing() }
  claim if fails Refusal(:reserved(named)) { named == block and is_reserved(@chip(), block) }
  claim if fails WentBad(_) { @cause(block) is not none }

  @check_not_reserved(block)
  with Store = @store() {
    @scanned.program(block, page, data, spare) catch failure {
      @save_if_found_bad(block, () => fail failure)
      fail failure
    }
  }
}

// Erases the destination, and gives it the source's first pages. Neither may be a table block.
pub fn ChipRecord.carry_over(edit self, source: Size, destination: Size, pages: Size)
    fails Refusal | WentBad | ChipFault | StoreFault uses Chip, Memory {
  // It writes only to the destination, or to a table block to save, and never to the source.
  claim before Chip.erase(target) {
    target.block != source and (old self).may_write(target.block, destination)
  }

  claim before Chip.program(target, _, _, _) {
    target.block != source and (old self).may_write(target.block, destination)
  }

  // A table block is refused, and no other block is refused as one.
  claim if is_reserved(@chip(), source) or is_reserved(@chip(), destination) {
    fails and wrote_nothing()
  }

  claim if fails Refusal(:reserved(named)) {
    (named == source or named == destination) and is_reserved(@chip(), named)
  }

  // If it succeeds, what's proved of the pages for a ScanRecord holds here too.
  claim if succeeds {
    ScanRecord.carry_over(_, source, destination, pages) returned _
      and (ScanRecord.save never called or @cause(source) == :factory_mark)
  }

  // A destination that goes bad is listed, and so is a source that shows a mark.
  claim if fails WentBad(_) { @cause(destination) is not none }
  claim if @scanned.was_shown_a_mark(source) and not another_chip_answered(@chip()) {
    @cause(source) is not none
  }

  @check_not_reserved(source)
  @check_not_reserved(destination)
  prove not is_reserved(@chip(), source) and not is_reserved(@chip(), destination)
  with Store = @store() {
    @scanned.carry_over(source, destination, pages) catch failure {
      @save_if_found_bad(destination, () => fail failure)
      if failure is not Refusal(_) { @save_mark_of(source, pages) }
      fail failure
    }
  }

  @save_mark_of(source, pages)
}

// Takes a block out of use for good, even a table block. A listed one keeps its first cause.
pub fn ChipRecord.retire(edit self, block: Size, reason: Reason)
    fails Refusal | ChipFault | StoreFault uses Chip, Memory {
  claim before Chip.erase(target) {
    target.block != block and (old self).scanned.may_hold_a_copy(target.block)
  }

  claim before Chip.program(target, _, _, _) {
    target.block != block and (old self).scanned.may_hold_a_copy(target.block)
  }

  claim if succeeds or fails StoreFault(_) { @cause(block) is not none }

  with Store = @store() { @scanned.retire(block, reason) }
  if Memory.get(@chip(), block)?.standing != :in_both_copies { @save() }
}

fn ChipRecord.store(self) -> MemoryStore { MemoryStore { chip: @chip(), standing: :added_later } }

fn ChipRecord.check_not_reserved(self, block: Size) {
  if block < @chip().geometry.blocks - table_block_count { return }

  @scanned.check_block(block)
  fail Refusal.reserved(block)
}

// A failure that says the block is in the table has to be true of the chip's table too. It's passed
// as a function, since a parameter can't have several types.
fn ChipRecord.save_if_found_bad(
  edit self,
  block: Size,
  failed: fn() fails Refusal | WentBad | ChipFault | StoreFault,
) {
  failed() catch failure {
    if failure is WentBad(_) | Refusal(:bad_block(_)) { @save_if_held(block) }
  }
}

// One copy will do here, so that a chip that's down to one still refuses its bad blocks as bad.
fn ChipRecord.save_if_held(edit self, block: Size) {
  if Memory.get(@chip(), block) is some(entry) and not entry.is_on_chip() { @save() }
}

// A retired source is left as it is, so that its pages can be rescued while nothing can be saved.
fn ChipRecord.save_mark_of(edit self, source: Size, pages: Size) {
  if pages > 0 and @cause(source) == :factory_mark { @save_if_held(source) }
}

// The table blocks are read again, since a copy may have been lost since the last save.
fn ChipRecord.save(edit self) {
  claim before Chip.erase(target) { (old self).scanned.may_hold_a_copy(target.block) }
  claim before Chip.program(target, _, _, _) { (old self).scanned.may_hold_a_copy(target.block) }

  found = load_table(@chip()) catch fault { fail StoreFault { reason: fault.reason } }
  @scanned.save(found)
}
