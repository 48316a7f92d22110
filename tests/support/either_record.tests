// For the tests that both kinds of record have to pass.

import factory_marks { BadBlock, ChipRecord, Memory, Ram, Reason, ScanRecord, scan, start }

pub type Record = with_store(ScanRecord) | on_chip(ChipRecord)

// Runs the rest of the test once for a scan, and once for a set-up.
pub fn either_record() -> Record {
  if each(false, true) { :on_chip(start(set_up: true)) } else { :with_store(scan()) }
}

// A second record of the same kind.
pub fn Record.another(self) -> Record {
  if self is :on_chip(_) { :on_chip(start()) } else { :with_store(scan()) }
}

// The table that a scan or a start with nothing in memory gives.
pub fn Record.table_after_restart(self) -> List<BadBlock> {
  with Memory = Ram.new() { @another().bad_blocks() }
}

pub fn Record.bad_blocks(self) -> List<BadBlock> {
  match self {
    :with_store(record) => record.bad_blocks()
    :on_chip(record) => record.bad_blocks()
  }
}

pub fn Record.erase(edit self, block: Size) {
  match edit self {
    :with_store(record) => record.erase(block)
    :on_chip(record) => record.erase(block)
  }
}

pub fn Record.program(edit self, block: Size, page: Size, data: [u8], spare: [u8] = []) {
  match edit self {
    :with_store(record) => record.program(block, page, data, spare)
    :on_chip(record) => record.program(block, page, data, spare)
  }
}

pub fn Record.carry_over(edit self, source: Size, destination: Size, pages: Size) {
  match edit self {
    :with_store(record) => record.carry_over(source, destination, pages)
    :on_chip(record) => record.carry_over(source, destination, pages)
  }
}

pub fn Record.retire(edit self, block: Size, reason: Reason) {
  match edit self {
    :with_store(record) => record.retire(block, reason)
    :on_chip(record) => record.retire(block, reason)
  }
}
