// A chip's record, and its calls that erase, program and retire a block.

part of factory_marks

sealed Issued

type Findings { chip: ChipInfo, bad: Table }

// Shows that a chip was scanned, and holds its table of bad blocks. Only a scan or a start makes
// one, and a start keeps its own inside a ChipRecord.
pub type ScanRecord { findings: Issued<Findings> }
  claim @table().serial == @chip().serial and @table().blocks() == @chip().geometry.blocks
  // However a call ends, the record is for the same chip, and no entry is lost or rewritten.
  claim every method { @keeps_all_of(old self) }

pub spec fn ScanRecord.keeps_all_of(self, earlier: ScanRecord) -> Bool {
  @chip() == earlier.chip() and every block: Size {
    earlier.cause(block) is none or @cause(block) == earlier.cause(block)
  }
}

fn ScanRecord.table(self) -> read Table { reveal @findings.bad }

// The chip that was scanned.
pub fn ScanRecord.chip(self) -> ChipInfo { reveal @findings.chip }

// Returns why a block is bad, or none if it isn't in the table.
pub fn ScanRecord.cause(self, block: Size) -> Cause? { reveal @findings.bad.cause(block) }

// Lists the table, lowest block first.
pub fn ScanRecord.bad_blocks(self) -> List<BadBlock> {
  claim every entry in result { @cause(entry.block) == entry.cause }
  claim every block: Size {
    @cause(block) is none or result.any(entry => entry.block == block)
  }

  claim every i in 1..result.size { result[i - 1].block < result[i].block }

  reveal @findings.bad.entries()
}

// Erases a good block. If the chip reports a failure, the block is retired.
pub fn ScanRecord.erase(edit self, block: Size) fails Refusal | WentBad | ChipFault | StoreFault
    uses Chip.identify, Chip.erase, Store {
  claim before Chip.erase(target) { target.block == block and (old self).may_write(block) }
  claim before Chip.erase(target) { (old self).cause(target.block) != :factory_mark }
  claim before Store.put(serial, saved, cause) {
    went_bad = Chip.erase returned :failed and cause == :retired(:erase_failed)
    saved == block
      and (old self).may_save(serial, block)
      and (went_bad or cause == (old self).cause(block))
  }

  claim if fails Refusal(_) { Chip.erase never called and (old self).must_not_write(block) }
  claim if fails Refusal(refusal) { @bears_out(refusal, block) }
  claim succeeds == (Chip.erase returned :done)
  claim Chip.erase.calls.size <= 1
  claim (fails ChipFault(_) or fails StoreFault(_))
    == (identify_or_store_failed() or Chip.erase failed _)
  claim if fails WentBad(_) { Chip.erase returned :failed and @is_saved(block) }
  claim if fails WentBad(bad) { bad.block == block and bad.reason == :erase_failed }
  claim Chip.erase returned :failed or @learned_only_from_store(block, old self)
  claim if Chip.erase returned :failed { @cause(block) == :retired(:erase_failed) }
  claim if succeeds { @cause(block) is none and Store.put never called }
  claim @differs_only_at(block, old self)

  @check_block(block)
  @sync(block)
  if Chip.erase(@good_block(block)) is :failed { @give_up_on(block, :erase_failed) }
}

// Programs a page of a good block. If the chip reports a failure, the block is retired.
pub fn ScanRecord.program(edit self, block: Size, page: Size, data: [u8], spare: [u8] = [])
    fails Refusal | WentBad | ChipFault | StoreFault uses Chip.identify, Chip.program, Store {
  spec is_valid = suits_page((old self).chip().geometry, page, data, spare)

  claim before Chip.program(target, _, _, _) {
    target.block == block and (old self).may_write(block) and is_valid
  }

  claim before Chip.program(_, sent_page, sent_data, sent_spare) {
    sent_page == page and sent_data == data and sent_spare == spare
  }

  claim before Store.put(serial, saved, cause) {
    went_bad = Chip.program returned :failed and cause == :retired(:program_failed)
    saved == block
      and (old self).may_save(serial, block)
      and (went_bad or cause == (old self).cause(block))
  }

  claim if fails Refusal(_) {
    Chip.program never called and ((old self).must_not_write(block) or not is_valid)
  }

  claim if fails Refusal(refusal) {
    @bears_out(refusal, block) or page_bears_out(refusal, @chip().geometry, page, data, spare)
  }

  claim succeeds == (Chip.program returned :done)
  claim Chip.program.calls.size <= 1
  claim (fails ChipFault(_) or fails StoreFault(_))
    == (identify_or_store_failed() or Chip.program failed _)
  claim if fails WentBad(_) { Chip.program returned :failed and @is_saved(block) }
  claim if fails WentBad(bad) { bad.block == block and bad.reason == :program_failed }
  claim Chip.program returned :failed or @learned_only_from_store(block, old self)
  claim if Chip.program returned :failed { @cause(block) == :retired(:program_failed) }
  claim if succeeds { @cause(block) is none and Store.put never called }
  claim @differs_only_at(block, old self)

  @check_block(block)
  @sync(block)
  target = @good_block(block)
  check_page(@chip().geometry, page, data, spare)
  if Chip.program(target, page, data, spare) is :failed { @give_up_on(block, :program_failed) }
}

fn check_page(geometry: Geometry, page: Size, data: [u8], spare: [u8]) {
  if page >= geometry.pages_per_block { fail Refusal.no_such_page(page) }
  if data.size > geometry.data_size { fail Refusal.data_too_long }
  if spare.size > geometry.spare_size { fail Refusal.spare_too_long }

  // The next scan would take any other value for a factory mark.
  if page == 0 and spare.get(geometry.marker_offset) is some(marker) and marker != 0xff {
    fail Refusal.overwrites_marker
  }
}

// Takes a block out of use for good. One that's already in the table keeps its first cause.
pub fn ScanRecord.retire(edit self, block: Size, reason: Reason)
    fails Refusal | ChipFault | StoreFault uses Chip.identify, Store {
  claim before Store.put(serial, saved, cause) {
    saved == block
      and (old self).may_save(serial, block)
      and cause == ((old self).cause(block) else :retired(reason))
  }

  claim if succeeds { (old self).is_on_this_chip(block) and @is_saved(block) }
  claim if fails Refusal(_) { (old self).is_elsewhere(block) }
  claim if fails Refusal(refusal) { @bears_out(refusal, block) }
  claim (fails ChipFault(_) or fails StoreFault(_)) == identify_or_store_failed()

  // Once the chip has answered, the block is in the table, whatever the store does.
  claim before Store.get { (old self).is_on_this_chip(block) }
  claim if (old self).is_on_this_chip(block) { @cause(block) is not none }

  // A good block gets the caller's reason, unless the store has shown another.
  claim if (old self).is_on_this_chip(block) and not (old self).must_not_write(block) {
    @cause(block) == :retired(reason)
  } else {
    @learned_only_from_store(block, old self)
  }

  claim if fails Refusal(_) or fails ChipFault(_) { Store.get never called }
  claim @differs_only_at(block, old self)

  @check_block(block)
  @add_unless_listed(block, :retired(reason))
}

// Puts a block in the table and the store. A cause that either has already comes first.
fn ScanRecord.add_unless_listed(edit self, block: Size, cause: Cause) {
  proved require block < @chip().geometry.blocks

  @sync(block) catch fault {
    // This record has to refuse the block even so. Its next call that names the block saves it.
    reveal @findings.bad.add(block, cause)
    fail fault
  }

  if @cause(block) is none { @add_entry(block, cause) }
}

// The chip is asked each time, since it may have been swapped since the last call.
fn ScanRecord.check_block(self, block: Size) {
  if Chip.identify() != @chip() { fail Refusal.wrong_chip }
  if block >= @chip().geometry.blocks { fail Refusal.no_such_block(block) }
}

// Brings the table and the store into line on one block. Another record of this chip may have added
// it to the store, or this one may have failed to save it.
fn ScanRecord.sync(edit self, block: Size) {
  proved require block < @chip().geometry.blocks

  if Store.get(@chip().serial, block) is some(saved) {
    reveal @findings.bad.add(block, saved)
  } else if @cause(block) is some(unsaved) {
    Store.put(@chip().serial, block, unsaved)
  }
}

// The table decides, and not the marker, which may read clean by now.
fn ScanRecord.good_block(self, block: Size) -> GoodBlock {
  proved require block < @chip().geometry.blocks

  @table().good_block(block) catch entry { fail Refusal.bad_block(entry) }
}

fn ScanRecord.give_up_on(edit self, block: Size, reason: Reason) {
  proved require block < @chip().geometry.blocks

  @add_entry(block, :retired(reason))
  fail WentBad { block, reason }
}

// The table comes first, so that this record refuses the block even if the store fails.
fn ScanRecord.add_entry(edit self, block: Size, cause: Cause) {
  proved require block < @chip().geometry.blocks

  reveal @findings.bad.add(block, cause)
  Store.put(@chip().serial, block, cause)
}
