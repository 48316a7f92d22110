// Rules about several calls. Only tests call these functions, which are here for their claims.

import ./factory_marks {
  Cause, Chip, ChipInfo, Reason, ScanRecord, Store, StoreFault, UnlistedBlock, WentBad,
}

// A call that firmware can make. A write or a retire starts with which of its records it uses, and
// `list` has which of its failed scans.
pub type Step =
  | scan
  | scan_in_order(List<Size>)
  | list(Size)
  | erase(Size, Size)
  | program(Size, Size, Size, List<u8>, List<u8>)
  | carry_over(Size, Size, Size, Size)
  | retire(Size, Size, Reason)
  | restart

// Takes any steps, with any records, and carries on after each failure. At each step the driver may
// be for another chip, and any marker may read differently. It ends with the next start's scan.
// The claims are about one block of one chip, which may be any.
pub fn live(serial: Str, block: Size, take records: List<ScanRecord>, steps: [Step]) -> ScanRecord {
  // Once the block has been found bad, no record of any age erases or programs it.
  claim before Chip.erase(target) { is_harmless(target.block, serial, block) }
  claim before Chip.program(target, _, _, _) { is_harmless(target.block, serial, block) }

  // At the next start it's still in the table, with the cause that any earlier scan gave it.
  claim if succeeds and store_remembers(serial, block) and has_block(result, serial, block) {
    not was_found_bad(serial, block) or result.cause(block) is not none
  }

  claim if succeeds and store_remembers(serial, block) and has_block(result, serial, block) {
    not store_has_one_cause(serial, block) or every cause: Cause {
      not was_listed(serial, block, cause) or result.cause(block) == cause
    }
  }

  var held = records, failures = List<UnlistedBlock>()
  for step in steps {
    invariant not was_found_bad(serial, block) or was_saved(serial, block)
    invariant every cause: Cause {
      not was_listed(serial, block, cause) or was_saved_as(serial, block, cause)
    }

    take_step(edit held, edit failures, step) catch _ {}
  }

  factory_marks.scan()
}

// The same life, for firmware that has just one chip. Its claims start from the marker itself.
pub fn live_on_one_chip(
  chip: ChipInfo,
  block: Size,
  take records: List<ScanRecord>,
  steps: [Step],
) {
  // Once a scan or a carry-over has read a block's mark, even one that then failed, the block is
  // never written, unless the firmware was told that it isn't saved, and it hasn't been since.
  claim before Chip.erase(target) { spares_the_mark(target.block, chip, block) }
  claim before Chip.program(target, _, _, _) { spares_the_mark(target.block, chip, block) }

  var held = records, failures = List<UnlistedBlock>()
  for step in steps {
    invariant not has_shown_mark(chip, block)
      or was_saved(chip.serial, block)
      or was_named_as_unsaved(chip, block)
      or note_maybe_unsaved(block) called
    invariant not was_listed_on_request(chip.serial, block) or was_saved(chip.serial, block)

    take_step(edit held, edit failures, step) catch _ {}
  }
}

fn take_step(edit records: List<ScanRecord>, edit failures: List<UnlistedBlock>, step: Step) {
  // A write goes by what the store has just said, and its block's marker isn't read in that step.
  claim before Chip.erase(target) { is_clear_to_write(target.block) }
  claim before Chip.program(target, _, _, _) { is_clear_to_write(target.block) }

  match step {
    :scan => records.push(factory_marks.scan())
    :scan_in_order(order) => records.push(factory_marks.scan_in_order(order))
    :list(at) => if failures.get(at) is some(unlisted) { unlisted.list() }
    :erase(at, block) => if edit records.get(at) is some(record) {
      record.erase(block) catch WentBad(_) { note_went_bad(record.chip().serial, block) }
    }
    :program(at, block, page, data, spare) => if edit records.get(at) is some(record) {
      record.program(block, page, data, spare) catch WentBad(_) {
        note_went_bad(record.chip().serial, block)
      }
    }
    :carry_over(at, source, destination, pages) => if edit records.get(at) is some(record) {
      carry_over(edit record, source, destination, pages)
    }
    :retire(at, block, reason) => if edit records.get(at) is some(record) {
      record.retire(block, reason)
    }
    :restart => {
      records.clear()
      failures.clear()
    }
  } catch UnlistedBlock(unlisted) {
    note_unlisted(unlisted)
    failures.push(unlisted)
  }
}

fn carry_over(edit record: ScanRecord, source: Size, destination: Size, pages: Size) {
  claim before Chip.erase(target) { is_clear_to_write(target.block) }
  claim before Chip.program(target, _, _, _) { is_clear_to_write(target.block) }
  claim every chip: ChipInfo {
    every block: Size {
      not has_shown_mark(chip, block)
        or was_saved(chip.serial, block)
        or note_maybe_unsaved(block) called
    }
  }

  // A retired source is left to the call that retired it, which failed if it didn't save it.
  if record.cause(source) is some(:retired(_)) { note_maybe_unsaved(source) }
  record.carry_over(source, destination, pages) catch failure {
    if failure is WentBad(_) { note_went_bad(record.chip().serial, destination) }
    if failure is StoreFault(_) { note_maybe_unsaved(source) }
  }
}

// The claims look back at these calls.
fn note_went_bad(_serial: Str, _block: Size) {}
fn note_maybe_unsaved(_source: Size) {}
fn note_unlisted(_unlisted: UnlistedBlock) {}

spec fn is_clear_to_write(block: Size) -> Bool {
  every Chip.read_spare(read_block, _) returned _ { read_block != block }
    and last Chip.identify returned chip
    and last Store.get(chip.serial, block) returned none
    and not was_saved(chip.serial, block)
}

spec fn is_harmless(written: Size, serial: Str, block: Size) -> Bool {
  is_elsewhere = written != block or last Chip.identify returned chip and chip.serial != serial
  is_elsewhere or not store_remembers(serial, block) or not was_found_bad(serial, block)
}

spec fn spares_the_mark(written: Size, chip: ChipInfo, block: Size) -> Bool {
  was_ignored = was_named_as_unsaved(chip, block) and not was_listed_on_request(chip.serial, block)
  was_left_unsaved = note_maybe_unsaved(block) called and not was_saved(chip.serial, block)
  written != block
    or not store_remembers(chip.serial, block)
    or not has_shown_mark(chip, block)
    or was_ignored
    or was_left_unsaved
}

spec fn has_shown_mark(chip: ChipInfo, block: Size) -> Bool {
  is_marked = any Chip.read_spare(read_block, page) returned spare {
    read_block == block
      and page == 0
      and spare.size == chip.geometry.spare_size
      and spare[chip.geometry.marker_offset] != 0xff
  }

  is_only_chip(chip) and is_marked
}

spec fn is_only_chip(chip: ChipInfo) -> Bool {
  every Chip.identify returned connected { connected == chip }
}

spec fn was_named_as_unsaved(chip: ChipInfo, block: Size) -> Bool {
  any note_unlisted(unlisted) returned _ {
    unlisted.chip == chip and unlisted.block == block and unlisted.problem is :mark_not_saved(_)
  }
}

spec fn was_listed_on_request(serial: Str, block: Size) -> Bool {
  any UnlistedBlock.list(unlisted) returned _ {
    unlisted.chip.serial == serial and unlisted.block == block
  }
}

spec fn has_block(record: ScanRecord, serial: Str, block: Size) -> Bool {
  record.chip().serial == serial and block < record.chip().geometry.blocks
}

// A call has told the firmware that the block is in the table.
spec fn was_found_bad(serial: Str, block: Size) -> Bool {
  was_retired = any ScanRecord.retire(record, named, _) returned _ {
    record.chip().serial == serial and named == block
  }

  was_retired
    or was_listed_on_request(serial, block)
    or note_went_bad(serial, block) called
    or any cause: Cause { was_listed(serial, block, cause) }
}

spec fn was_listed(serial: Str, block: Size, cause: Cause) -> Bool {
  by_scan = any factory_marks.scan returned record {
    record.chip().serial == serial and record.cause(block) == cause
  }

  by_scan or any factory_marks.scan_in_order returned record {
    record.chip().serial == serial and record.cause(block) == cause
  }
}

spec fn was_saved(serial: Str, block: Size) -> Bool {
  Store.put(serial, block) returned _ or Store.get(serial, block) returned some(_)
}

// What's assumed of the store: once it has taken or shown an entry, it doesn't say that there's
// none. It may fail at any time, even in a put that it has carried out.
spec fn store_remembers(serial: Str, block: Size) -> Bool {
  keeps_puts = after Store.put(put_serial, put_block, _) returned _ {
    put_serial != serial or put_block != block or not Store.get(serial, block) returned none
  }

  keeps_puts
    and after Store.get(got_serial, got_block) returned some(_) {
      got_serial != serial or got_block != block or not Store.get(serial, block) returned none
    }
}

// Nor does it take or show one cause for the block, and also another.
spec fn store_has_one_cause(serial: Str, block: Size) -> Bool {
  every first: Cause {
    every second: Cause {
      first == second
        or not (was_saved_as(serial, block, first) and was_saved_as(serial, block, second))
    }
  }
}

spec fn was_saved_as(serial: Str, block: Size, cause: Cause) -> Bool {
  Store.put(serial, block, cause) returned _ or Store.get(serial, block) returned some(cause)
}

// Two scans of one chip give the same table, whatever their orders, if they find the same entries
// in the store. That's so for two first scans, each with a new store.
pub fn scan_twice(first: [Size], second: [Size]) -> (ScanRecord, ScanRecord) {
  claim if succeeds {
    was_scanned(first, result.0) and was_scanned(second, result.1)
  }

  claim if succeeds and chip_is_steady() and store_is_steady() {
    every block: Size { result.0.cause(block) == result.1.cause(block) }
  }

  (factory_marks.scan_in_order(first), factory_marks.scan_in_order(second))
}

spec fn was_scanned(order: [Size], record: ScanRecord) -> Bool {
  any factory_marks.scan_in_order(given) returned scanned {
    given == order and identical(scanned, record)
  }
}

spec fn store_is_steady() -> Bool {
  every Store.get(serial_a, block_a) returned a {
    every Store.get(serial_b, block_b) returned b {
      serial_a != serial_b or block_a != block_b or a == b
    }
  }
}

// The chip gave the same answer each time that it was asked the same thing.
spec fn chip_is_steady() -> Bool {
  is_one_chip = every Chip.identify returned a {
    every Chip.identify returned b { a == b }
  }

  is_one_chip
    and every Chip.read_spare(block_a, page_a) returned a {
      every Chip.read_spare(block_b, page_b) returned b {
        block_a != block_b or page_a != page_b or a == b
      }
    }
}
