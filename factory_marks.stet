// Records a raw flash chip's factory bad-block marks before the first erase destroys them.

pub module

must not panic

part carry_over, memory, on_chip, saving

import ./bad_blocks { Table }
import ./copy_format
import ./table_blocks { Content, TableBlock }

// The claims on a function say nothing of the next one that's added. These hold for the whole
// package, and leave no way to change a chip or the store but by the functions they name. They
// limit the calls of a table's methods too, but not code that replaces a table or edits its fields.
claim never uses Chip.erase except [ScanRecord.erase, ScanRecord.save]
claim never uses Chip.program except [ScanRecord.program, ScanRecord.save]

claim never uses Store.put except [
  scan,
  scan_in_order,
  start,
  UnlistedBlock.list,
  ScanRecord.erase,
  ScanRecord.program,
  ScanRecord.carry_over,
  ScanRecord.retire,
]

claim never uses Table.add except [
  scan,
  scan_in_order,
  start,
  ScanRecord.erase,
  ScanRecord.program,
  ScanRecord.carry_over,
  ScanRecord.retire,
  ScanRecord.save,
]

// With a GoodBlock, a caller could give the driver an erase of its own.
claim never uses Table.good_block except [ScanRecord.erase, ScanRecord.program, ScanRecord.save]

// A record needs a table, so there's no making a blank one.
claim never uses Table.new except [scan, scan_in_order, start]

pub type Reason = bad_blocks.Reason
pub type Cause = bad_blocks.Cause
pub type BadBlock = bad_blocks.BadBlock

// Tells one chip from every other, as ONFI's unique ID does. A part number won't do.
pub type Serial = Text where it.size > 0

pub data Geometry {
  blocks: Size,
  pages_per_block: Size,
  data_size: Size,          // The bytes in a page's data area.
  spare_size: Size,         // The bytes in a page's spare area.
  marker_offset: Size = 0,  // Where the marker is in the spare area of a block's first page.
} where pages_per_block > 0 and marker_offset < spare_size

pub data ChipInfo { serial: Serial, geometry: Geometry }

// The driver couldn't carry out a command. That says nothing about the block, so it retires none.
pub data ChipFault { reason: Text }

// A block that the chip's record doesn't list as bad. Only the package can make one, so no other
// code can go around the record by calling the driver itself.
pub type GoodBlock = bad_blocks.GoodBlock

// A driver for a real or a simulated chip. `failed` is the chip's own report that the block is bad.
pub port Chip {
  identify() -> ChipInfo fails ChipFault
  read_data(block: Size, page: Size) -> List<u8> fails ChipFault
  read_spare(block: Size, page: Size) -> List<u8> fails ChipFault
  erase(target: GoodBlock) -> done | failed fails ChipFault

  // `data` and `spare` go at the start of their areas, and may be shorter than those.
  program(target: GoodBlock, page: Size, data: [u8], spare: [u8]) -> done | failed fails ChipFault
}

pub data StoreFault { reason: Text }

// Keeps each chip's table from one scan to the next. Without it, the scan after a restart would
// miss a mark that has faded, and every block that was retired.
pub port Store {
  // Returns what was put for this block. If the store can't tell, it has to fail and not say none.
  get(serial: Str, block: Size) -> Cause? fails StoreFault

  // Once this returns, the entry has to outlast a power cut. It's only called for a new entry.
  put(serial: Str, block: Size, cause: Cause) fails StoreFault
}

// The package turned the call down, and the block that it named is as it was.
pub type Refusal =
  | wrong_chip
  | bad_block(BadBlock)
  | no_such_block(Size)
  | no_such_page(Size)
  | data_too_long
  | spare_too_long
  | overwrites_marker
  | left_out_of_order(Size)
  | reserved(Size)
  | too_few_blocks
  | no_table
  | same_block(Size)
  | too_many_pages(Size)

// The chip couldn't erase or program this block, which is now in the table.
pub data WentBad { block: Size, reason: Reason }

// Why a scan or a start couldn't get past a block, with the reason that it was given.
pub type Problem =
  | unreadable(ChipFault)
  | mark_not_saved(StoreFault)
  | may_hide_table(ChipFault)  // To list this table block is to accept a table that may be old.

// A scan stopped at this block, which `list` can add to the chip's table. Only a scan makes one, so
// there's no listing any other block without a record.
pub type UnlistedBlock {
  pub readonly chip: ChipInfo,
  pub readonly block: Size,
  pub readonly problem: Problem,
}
  claim @block < @chip.geometry.blocks

Refusal is Shown {
  fn text(self) -> Text {
    match self {
      :wrong_chip => "the scan record is for another chip"
      :bad_block(entry) => "block {entry.block} is bad: {entry.cause}"
      :no_such_block(block) => "the chip has no block {block}"
      :no_such_page(page) => "a block has no page {page}"
      :data_too_long => "the data doesn't fit in a page"
      :spare_too_long => "the spare bytes don't fit in a page's spare area"
      :overwrites_marker => "the marker byte of a block's first page has to stay all ones"
      :left_out_of_order(block) => "the scan's order leaves out block {block}"
      :reserved(block) => "block {block} is reserved for the bad-block table"
      :too_few_blocks => "the chip has fewer than the four blocks that its table needs"
      :no_table => "the chip has no bad-block table"
      :same_block(block) => "block {block} can't be carried over to itself"
      :too_many_pages(pages) => "a block has fewer than {pages} pages"
    }
  }
}

WentBad is Shown {
  fn text(self) -> Text { "block {@block} went bad: {@reason}" }
}

UnlistedBlock is Shown {
  fn text(self) -> Text {
    match @problem {
      :unreadable(fault) => "block {@block} of chip {@chip.serial} couldn't be read: {fault.reason}"
      :mark_not_saved(fault) => {
        "block {@block} of chip {@chip.serial} has a mark that couldn't be saved: {fault.reason}"
      }
      :may_hide_table(fault) => {
        "block {@block} of chip {@chip.serial} couldn't be read, and may have a newer table: "
          + fault.reason
      }
    }
  }
}

ChipFault is Shown {
  fn text(self) -> Text { "the chip's driver failed: {@reason}" }
}

StoreFault is Shown {
  fn text(self) -> Text { "the bad-block store failed: {@reason}" }
}

sealed Issued

type Findings { chip: ChipInfo, bad: Table }

// Shows that a chip was scanned, and holds its table of bad blocks. Only a scan makes one.
pub type ScanRecord { findings: Issued<Findings> }
  claim @table().serial == @chip().serial and @table().blocks() == @chip().geometry.blocks
  // However a call ends, the record is for the same chip, and no entry is lost or rewritten.
  claim every method { @keeps_all_of(old self) }

pub spec fn ScanRecord.keeps_all_of(self, earlier: ScanRecord) -> Bool {
  @chip() == earlier.chip() and every block: Size {
    earlier.cause(block) is none or @cause(block) == earlier.cause(block)
  }
}

spec fn ScanRecord.differs_only_at(self, block: Size, earlier: ScanRecord) -> Bool {
  every other: Size { other == block or @cause(other) == earlier.cause(other) }
}

fn ScanRecord.table(self) -> read Table { reveal @findings.bad }

// The chip that was scanned.
pub fn ScanRecord.chip(self) -> ChipInfo { reveal @findings.chip }

// Returns why a block is bad, or none if it isn't in the table.
pub fn ScanRecord.cause(self, block: Size) -> Cause? { reveal @findings.bad.cause(block) }

// Lists the table, lowest block first.
pub fn ScanRecord.bad_blocks(self) -> List<BadBlock> {
  claim every entry in result { @cause(entry.block) == entry.cause }
  claim every block: Size {
    @cause(block) is none or result.any(entry => entry.block == block)
  }

  claim every i in 1..result.size { result[i - 1].block < result[i].block }

  reveal @findings.bad.entries()
}

// Reads every block's marker, and returns the chip's record once its marks are in the store. If the
// chip was scanned before, the table also has all that was saved for it, and those aren't read.
pub fn scan() -> ScanRecord fails UnlistedBlock | ChipFault | StoreFault
    uses Chip.identify, Chip.read_spare, Store {
  claim if succeeds { is_what_was_read(result) }
  claim before Store.put(serial, block, cause) {
    is_new_entry(serial, block) and is_mark_that_was_read(serial, block, cause)
  }

  claim each_mark_was_offered() or the_chip_changed()
  claim before Chip.read_spare(block, page) { is_first_page(block, page) and may_be_good(block) }
  claim before Chip.read_spare { reads_were_confirmed() and each_mark_was_offered() }
  claim before Store.put { reads_were_confirmed() }
  claim if succeeds { reads_were_confirmed() }
  claim (fails UnlistedBlock(_) or fails ChipFault(_) or fails StoreFault(_)) == a_scan_went_wrong()
  claim (fails UnlistedBlock(_)) == (a_block_is_to_blame() or Store.put failed _)
  claim if fails UnlistedBlock(unlisted) { is_what_stopped_the_scan(unlisted) }
  claim after Chip.read_spare failed _ { Chip.identify called }
  claim every Store.put(_, block, _) failed _ {
    fails UnlistedBlock(unlisted)
      and unlisted.block == block
      and unlisted.problem is :mark_not_saved(_)
  }

  claim never uses Chip except [Chip.identify, Chip.read_spare]

  chip = Chip.identify()
  read_marks(chip, List.filled_by(chip.geometry.blocks, block => block))
}

// Scans the blocks in the given order, which has to name them all. A block that's named twice is
// read again unless it's listed by then, so it's listed if either read shows a mark.
pub fn scan_in_order(order: [Size]) -> ScanRecord
    fails Refusal | UnlistedBlock | ChipFault | StoreFault
    uses Chip.identify, Chip.read_spare, Store {
  claim if succeeds { is_what_was_read(result) }
  claim before Store.put(serial, block, cause) {
    is_new_entry(serial, block) and is_mark_that_was_read(serial, block, cause)
  }

  claim each_mark_was_offered() or the_chip_changed()
  claim before Chip.read_spare(block, page) { is_first_page(block, page) and may_be_good(block) }
  claim before Chip.read_spare { reads_were_confirmed() and each_mark_was_offered() }
  claim before Store.put { reads_were_confirmed() }
  claim if succeeds { reads_were_confirmed() }
  claim (fails UnlistedBlock(_) or fails ChipFault(_) or fails StoreFault(_)) == a_scan_went_wrong()
  claim (fails UnlistedBlock(_)) == (a_block_is_to_blame() or Store.put failed _)
  claim if fails UnlistedBlock(unlisted) { is_what_stopped_the_scan(unlisted) }
  claim after Chip.read_spare failed _ { Chip.identify called }
  claim every Store.put(_, block, _) failed _ {
    fails UnlistedBlock(unlisted)
      and unlisted.block == block
      and unlisted.problem is :mark_not_saved(_)
  }

  claim if fails Refusal(_) {
    any Chip.identify returned chip { not covers(order, chip.geometry.blocks) }
  }

  claim never uses Chip except [Chip.identify, Chip.read_spare]

  chip = Chip.identify()
  check_order(order, chip.geometry.blocks)
  read_marks(chip, order)
}

spec fn is_what_was_read(record: ScanRecord) -> Bool {
  chip = record.chip()
  Chip.identify returned chip and lists_the_marks(record)
}

// No block was left out. The order of the reads doesn't come into it.
spec fn lists_the_marks(record: ScanRecord) -> Bool {
  chip = record.chip()
  every block in 0..chip.geometry.blocks {
    was_checked(chip, block) and is_right_entry(chip, block, record.cause(block))
  }
}

spec fn was_checked(chip: ChipInfo, block: Int) -> Bool {
  Chip.read_spare(block, 0) returned _ or Store.get(chip.serial, block) returned some(_)
}

// A saved block has its saved cause. Any other is listed just if its marker wasn't all ones, and is
// then saved.
spec fn is_right_entry(chip: ChipInfo, block: Int, cause: Cause?) -> Bool {
  is_marked = was_read_as_marked(block, chip.geometry)
  is_new = Store.get(chip.serial, block) returned none
    and not Store.get(chip.serial, block) returned some(_)
  is_clean = cause is none and is_new and not is_marked
  is_new_mark = cause == :factory_mark
    and is_new
    and is_marked
    and Store.put(chip.serial, block, :factory_mark) returned _
  is_as_saved = cause is not none and Store.get(chip.serial, block) returned cause
  is_clean or is_new_mark or is_as_saved
}

spec fn each_mark_was_offered() -> Bool {
  every Chip.identify returned chip { not a_mark_was_dropped(chip) }
}

// A mark was read that the store neither had nor was given, even in a scan that's cut short.
spec fn a_mark_was_dropped(chip: ChipInfo) -> Bool {
  any Chip.read_spare(block, _) returned spare {
    spare.size == chip.geometry.spare_size
      and spare[chip.geometry.marker_offset] != 0xff
      and not Store.get(chip.serial, block) returned some(_)
      and Store.put(chip.serial, block) never called
  }
}

spec fn is_first_page(block: Size, page: Size) -> Bool {
  last Chip.identify returned chip and block < chip.geometry.blocks and page == 0
}

// The chip was asked who it is after every read so far, and it has never named another.
spec fn reads_were_confirmed() -> Bool {
  not the_chip_changed() and after Chip.read_spare returned _ { Chip.identify called }
}

spec fn the_chip_changed() -> Bool {
  any Chip.identify returned one {
    any Chip.identify returned other { one != other }
  }
}

// A bad block may give any answer or none, so a scan that depended on one could fail for good.
spec fn may_be_good(block: Size) -> Bool {
  last Chip.identify returned chip and is_new_entry(chip.serial, block)
}

// The store has just said that it has nothing for this block, so no cause is overwritten.
spec fn is_new_entry(serial: Str, block: Size) -> Bool {
  last Store.get(serial, block) returned none and Store.put(serial, block) never called
}

// Saving anything else in a scan would lose a good block for good.
spec fn is_mark_that_was_read(serial: Str, block: Size, cause: Cause) -> Bool {
  any Chip.identify returned chip {
    serial == chip.serial
      and block < chip.geometry.blocks
      and cause == :factory_mark
      and was_read_as_marked(block, chip.geometry)
      and not a_spare_was_misread()
  }
}

spec fn a_scan_went_wrong() -> Bool {
  a_port_failed() or a_read_failed_twice() or a_spare_was_misread() or the_chip_changed()
}

// A read failed, the same block's failed again, and none has worked since the first.
spec fn a_read_failed_twice() -> Bool {
  not after Chip.read_spare(block, _) failed _ {
    Chip.read_spare(block) never failed or Chip.read_spare returned _
  }
}

// Two reads in a row failed, though the chip never stopped answering as itself.
spec fn a_block_is_to_blame() -> Bool {
  a_read_failed_twice() and Chip.identify never failed and not the_chip_changed()
}

// It names the chip and the block that the trouble was with, and keeps the port's own fault.
spec fn is_what_stopped_the_scan(unlisted: UnlistedBlock) -> Bool {
  chip = unlisted.chip
  Chip.identify returned chip and not the_chip_changed() and match unlisted.problem {
    :unreadable(fault) => Chip.read_spare(unlisted.block, 0) failed fault
      and after Chip.read_spare(block, _) failed _ {
        block == unlisted.block or Chip.read_spare returned _
      }
    :mark_not_saved(fault) => Store.put(chip.serial, unlisted.block, :factory_mark) failed fault
    :may_hide_table(_) => false
  }
}

spec fn another_chip_answered(chip: ChipInfo) -> Bool {
  any Chip.identify returned other { other != chip }
}

spec fn a_spare_was_misread() -> Bool {
  any Chip.identify returned chip { a_spare_did_not_fit(chip.geometry) }
}

spec fn a_spare_did_not_fit(geometry: Geometry) -> Bool {
  any Chip.read_spare returned spare { spare.size != geometry.spare_size }
}

// This leaves out the reads and the writes, which each call has its own claims about.
spec fn a_port_failed() -> Bool {
  Chip.identify failed _ or Store.get failed _ or Store.put failed _
}

spec fn was_read_as_marked(block: Int, geometry: Geometry) -> Bool {
  any Chip.read_spare(read_block, page) returned spare {
    read_block == block and page == 0 and spare.get(geometry.marker_offset) != 0xff
  }
}

// A block that was left out would be taken for good, and lose its mark to the first erase.
fn check_order(order: [Size], blocks: Size) {
  claim succeeds == covers(order, blocks)

  var is_named = List.filled(blocks, false)
  for at, block in order {
    invariant every each in 0..blocks { is_named[each] == order[..at].has(each) }

    if block >= blocks { fail Refusal.no_such_block(block) }
    is_named[block] = true
  }

  if is_named.find(false) is some(block) { fail Refusal.left_out_of_order(block) }
}

spec fn covers(order: [Size], blocks: Size) -> Bool {
  every block in order { block < blocks } and every block in 0..blocks { order.has(block) }
}

fn read_marks(chip: ChipInfo, order: [Size]) -> ScanRecord {
  proved require covers(order, chip.geometry.blocks)

  claim if succeeds { result.chip() == chip and lists_the_marks(result) }
  claim before Store.put(serial, block, _) { is_new_entry(serial, block) }
  claim another_chip_answered(chip) or not a_mark_was_dropped(chip)
  claim fails
    == (a_port_failed()
      or a_read_failed_twice()
      or a_spare_did_not_fit(chip.geometry)
      or another_chip_answered(chip))

  var bad = Table.new(chip.serial, chip.geometry.blocks)
  for block in 0..chip.geometry.blocks {
    // The table has what the store gave for each block so far, and the rest haven't been asked for.
    invariant every each in 0..chip.geometry.blocks {
      if each < block {
        is_right_entry(chip, each, bad.cause(each))
          and (bad.cause(each) is not none or is_new_entry(chip.serial, each))
      } else {
        bad.cause(each) is none and Store.get(chip.serial, each) never called
      }
    }

    if Store.get(chip.serial, block) is some(cause) { bad.add(block, cause) }
  }

  // Each mark is saved as it's found, so a scan that's cut short doesn't lose it.
  for at, block in order {
    // The table is right for the markers that have been read so far.
    invariant every each in 0..chip.geometry.blocks {
      is_right_entry(chip, each, bad.cause(each))
        and (bad.cause(each) is not none or is_new_entry(chip.serial, each))
    }

    invariant every each in order[..at] { was_checked(chip, each) }
    invariant not a_mark_was_dropped(chip)
    invariant after Chip.read_spare failed _ { Chip.read_spare returned _ }
    invariant not a_spare_did_not_fit(chip.geometry) and not another_chip_answered(chip)

    // A listed block stays listed whatever its marker says, and it may not be readable at all.
    if bad.cause(block) is not none { continue }

    if save_if_marked(chip, block) { bad.add(block, :factory_mark) }
  }

  ScanRecord { findings: Issued(Findings { chip, bad }) }
}

// Reads an unlisted block's marker, and returns whether it's a mark.
fn save_if_marked(chip: ChipInfo, block: Size) -> Bool {
  proved require block < chip.geometry.blocks

  // A read fault may pass, so it takes two in a row to name the block.
  shows_mark = is_marked(chip, block) catch UnlistedBlock(_) { is_marked(chip, block) }

  // The marker may have come from another chip, or from an empty socket. A chip that just doesn't
  // answer may still be this one, and it's safer to lose a good block than a mark.
  connected = Chip.identify() catch fault {
    if shows_mark { save_mark(chip, block) }
    fail fault
  }

  if connected != chip {
    fail ChipFault { reason: "another chip answered during the scan" }
  }

  if shows_mark { save_mark(chip, block) }
  shows_mark
}

fn is_marked(chip: ChipInfo, block: Size) -> Bool {
  proved require block < chip.geometry.blocks

  geometry = chip.geometry
  spare = Chip.read_spare(block, 0) catch fault {
    // If the chip has gone or changed, the failed read says nothing about the block.
    connected = Chip.identify() catch _ { fail fault }
    if connected != chip { fail fault }
    fail UnlistedBlock { chip, block, problem: :unreadable(fault) }
  }

  // In an answer of another size, there's no telling which byte is the marker.
  if spare.size != geometry.spare_size {
    fail ChipFault { reason: "a spare area had {spare.size} bytes, not {geometry.spare_size}" }
  }

  spare[geometry.marker_offset] != 0xff
}

// The mark may fade before the next scan, and then this failure is all that's left of it.
fn save_mark(chip: ChipInfo, block: Size) {
  proved require block < chip.geometry.blocks

  Store.put(chip.serial, block, :factory_mark) catch fault {
    fail UnlistedBlock { chip, block, problem: :mark_not_saved(fault) }
  }
}

// Saves the block in its chip's table, so that the next scan gets past it. One that's already saved
// keeps its first cause. If this fails, it can be repeated.
pub fn UnlistedBlock.list(self) fails Refusal | ChipFault | StoreFault uses Chip.identify, Store {
  spec chip = @chip

  claim before Store.put(serial, block, cause) {
    last Chip.identify returned chip
      and serial == chip.serial
      and block == @block
      and is_new_entry(serial, block)
      and cause
        == if @problem is :mark_not_saved(_) { :factory_mark } else { :retired(:read_failed) }
  }

  claim if succeeds {
    last Chip.identify returned chip
      and (Store.get(chip.serial, @block) returned some(_)
        or Store.put(chip.serial, @block) returned _)
  }

  claim (fails Refusal(_)) == another_chip_answered(chip)
  claim if fails Refusal(refusal) { refusal == :wrong_chip and Store.get never called }
  claim (fails ChipFault(_)) == (Chip.identify failed _)
  claim (fails StoreFault(_)) == (Store.get failed _ or Store.put failed _)
  claim never uses Chip except [Chip.identify]

  if Chip.identify() != @chip { fail Refusal.wrong_chip }
  if Store.get(@chip.serial, @block) is not none { return }

  match @problem {
    :unreadable(_) | :may_hide_table(_) => Store.put(@chip.serial, @block, :retired(:read_failed))
    :mark_not_saved(_) => Store.put(@chip.serial, @block, :factory_mark)
  }
}

// Erases a good block. If the chip reports a failure, the block is retired.
pub fn ScanRecord.erase(edit self, block: Size) fails Refusal | WentBad | ChipFault | StoreFault
    uses Chip.identify, Chip.erase, Store {
  claim before Chip.erase(target) { target.block == block and (old self).may_write(block) }
  claim before Chip.erase(target) { (old self).cause(target.block) != :factory_mark }
  claim before Store.put(serial, saved, cause) {
    went_bad = Chip.erase returned :failed and cause == :retired(:erase_failed)
    saved == block
      and (old self).may_save(serial, block)
      and (went_bad or cause == (old self).cause(block))
  }

  claim if fails Refusal(_) { Chip.erase never called and (old self).must_not_write(block) }
  claim if fails Refusal(refusal) { @bears_out(refusal, block) }
  claim succeeds == (Chip.erase returned :done)
  claim Chip.erase.calls.size <= 1
  claim (fails ChipFault(_) or fails StoreFault(_)) == (a_port_failed() or Chip.erase failed _)
  claim if fails WentBad(_) { Chip.erase returned :failed and @is_saved(block) }
  claim if fails WentBad(bad) { bad.block == block and bad.reason == :erase_failed }
  claim Chip.erase returned :failed or @learned_only_from_store(block, old self)
  claim if Chip.erase returned :failed { @cause(block) == :retired(:erase_failed) }
  claim if succeeds { @cause(block) is none and Store.put never called }
  claim @differs_only_at(block, old self)

  @check_block(block)
  @sync(block)
  if Chip.erase(@good_block(block)) is :failed { @give_up_on(block, :erase_failed) }
}

// Programs a page of a good block. If the chip reports a failure, the block is retired.
pub fn ScanRecord.program(edit self, block: Size, page: Size, data: [u8], spare: [u8] = [])
    fails Refusal | WentBad | ChipFault | StoreFault uses Chip.identify, Chip.program, Store {
  spec is_valid = suits_page((old self).chip().geometry, page, data, spare)

  claim before Chip.program(target, _, _, _) {
    target.block == block and (old self).may_write(block) and is_valid
  }

  claim before Chip.program(_, sent_page, sent_data, sent_spare) {
    sent_page == page and sent_data == data and sent_spare == spare
  }

  claim before Store.put(serial, saved, cause) {
    went_bad = Chip.program returned :failed and cause == :retired(:program_failed)
    saved == block
      and (old self).may_save(serial, block)
      and (went_bad or cause == (old self).cause(block))
  }

  claim if fails Refusal(_) {
    Chip.program never called and ((old self).must_not_write(block) or not is_valid)
  }

  claim if fails Refusal(refusal) {
    @bears_out(refusal, block) or page_bears_out(refusal, @chip().geometry, page, data, spare)
  }

  claim succeeds == (Chip.program returned :done)
  claim Chip.program.calls.size <= 1
  claim (fails ChipFault(_) or fails StoreFault(_)) == (a_port_failed() or Chip.program failed _)
  claim if fails WentBad(_) { Chip.program returned :failed and @is_saved(block) }
  claim if fails WentBad(bad) { bad.block == block and bad.reason == :program_failed }
  claim Chip.program returned :failed or @learned_only_from_store(block, old self)
  claim if Chip.program returned :failed { @cause(block) == :retired(:program_failed) }
  claim if succeeds { @cause(block) is none and Store.put never called }
  claim @differs_only_at(block, old self)

  @check_block(block)
  @sync(block)
  target = @good_block(block)
  check_page(@chip().geometry, page, data, spare)
  if Chip.program(target, page, data, spare) is :failed { @give_up_on(block, :program_failed) }
}

// The bytes fit the page, and leave the block's marker all ones.
spec fn suits_page(geometry: Geometry, page: Size, data: [u8], spare: [u8]) -> Bool {
  page < geometry.pages_per_block
    and data.size <= geometry.data_size
    and spare.size <= geometry.spare_size
    and (page > 0 or spare.size <= geometry.marker_offset or spare[geometry.marker_offset] == 0xff)
}

spec fn page_bears_out(
  refusal: Refusal,
  geometry: Geometry,
  page: Size,
  data: [u8],
  spare: [u8],
) -> Bool {
  match refusal {
    :no_such_page(named) => named == page and page >= geometry.pages_per_block
    :data_too_long => data.size > geometry.data_size
    :spare_too_long => spare.size > geometry.spare_size
    :overwrites_marker => page == 0 and (spare.get(geometry.marker_offset) else 0xff) != 0xff
    else => false
  }
}

fn check_page(geometry: Geometry, page: Size, data: [u8], spare: [u8]) {
  if page >= geometry.pages_per_block { fail Refusal.no_such_page(page) }
  if data.size > geometry.data_size { fail Refusal.data_too_long }
  if spare.size > geometry.spare_size { fail Refusal.spare_too_long }

  // The next scan would take any other value for a factory mark.
  if page == 0 and spare.get(geometry.marker_offset) is some(marker) and marker != 0xff {
    fail Refusal.overwrites_marker
  }
}

// Takes a block out of use for good. One that's already in the table keeps its first cause.
pub fn ScanRecord.retire(edit self, block: Size, reason: Reason)
    fails Refusal | ChipFault | StoreFault uses Chip.identify, Store {
  claim before Store.put(serial, saved, cause) {
    saved == block
      and (old self).may_save(serial, block)
      and cause == ((old self).cause(block) else :retired(reason))
  }

  claim if succeeds { (old self).is_on_this_chip(block) and @is_saved(block) }
  claim if fails Refusal(_) { (old self).is_elsewhere(block) }
  claim if fails Refusal(refusal) { @bears_out(refusal, block) }
  claim (fails ChipFault(_) or fails StoreFault(_)) == a_port_failed()

  // Once the chip has answered, the block is in the table, whatever the store does.
  claim before Store.get { (old self).is_on_this_chip(block) }
  claim if (old self).is_on_this_chip(block) { @cause(block) is not none }

  // A good block gets the caller's reason, unless the store has shown another.
  claim if (old self).is_on_this_chip(block) and not (old self).must_not_write(block) {
    @cause(block) == :retired(reason)
  } else {
    @learned_only_from_store(block, old self)
  }

  claim if fails Refusal(_) or fails ChipFault(_) { Store.get never called }
  claim @differs_only_at(block, old self)

  @check_block(block)
  @list(block, :retired(reason))
}

// Puts a block in the table and the store. A cause that either has already comes first.
fn ScanRecord.list(edit self, block: Size, cause: Cause) {
  proved require block < @chip().geometry.blocks

  @sync(block) catch fault {
    // This record has to refuse the block even so. Its next call that names the block saves it.
    reveal @findings.bad.add(block, cause)
    fail fault
  }

  if @cause(block) is none { @add_entry(block, cause) }
}

// The chip that's connected is the one that was scanned, and it has this block.
spec fn ScanRecord.is_on_this_chip(self, block: Size) -> Bool {
  scanned = @chip()
  last Chip.identify returned scanned and block < scanned.geometry.blocks
}

// Neither this record nor the store lists the block.
spec fn ScanRecord.may_write(self, block: Size) -> Bool {
  @is_on_this_chip(block)
    and @cause(block) is none
    and last Store.get(@chip().serial, block) returned none
}

spec fn ScanRecord.may_save(self, serial: Str, block: Size) -> Bool {
  @is_on_this_chip(block) and serial == @chip().serial and is_new_entry(serial, block)
}

// These two are grounds for a refusal. Just negating the ones above would also excuse a call that
// refused without asking the chip or the store.
spec fn ScanRecord.is_elsewhere(self, block: Size) -> Bool {
  block >= @chip().geometry.blocks or any Chip.identify returned chip { chip != @chip() }
}

spec fn ScanRecord.must_not_write(self, block: Size) -> Bool {
  @is_elsewhere(block)
    or @cause(block) is not none
    or Store.get(@chip().serial, block) returned some(_)
}

// What the refusal says is true. A block that's refused as bad is in the store by then, even if an
// earlier call failed to save it.
spec fn ScanRecord.bears_out(self, refusal: Refusal, block: Size) -> Bool {
  match refusal {
    :wrong_chip => any Chip.identify returned chip { chip != @chip() }
    :no_such_block(named) => named == block and block >= @chip().geometry.blocks
    :bad_block(entry) => entry.block == block and @cause(block) == entry.cause and @is_saved(block)
    else => false
  }
}

// The block's entry is as it was, or is the one that the store gave.
spec fn ScanRecord.learned_only_from_store(self, block: Size, earlier: ScanRecord) -> Bool {
  cause = @cause(block)
  cause == earlier.cause(block) or Store.get(@chip().serial, block) returned cause
}

// The block is in the table, and the store has an entry for it.
spec fn ScanRecord.is_saved(self, block: Size) -> Bool {
  serial = @chip().serial
  @cause(block) is some(cause)
    and (Store.get(serial, block) returned some(_) or Store.put(serial, block, cause) returned _)
}

// The chip is asked each time, since it may have been swapped since the last call.
fn ScanRecord.check_block(self, block: Size) {
  if Chip.identify() != @chip() { fail Refusal.wrong_chip }
  if block >= @chip().geometry.blocks { fail Refusal.no_such_block(block) }
}

// Brings the table and the store into line on one block. Another record of this chip may have added
// it to the store, or this one may have failed to save it.
fn ScanRecord.sync(edit self, block: Size) {
  proved require block < @chip().geometry.blocks

  if Store.get(@chip().serial, block) is some(saved) {
    reveal @findings.bad.add(block, saved)
  } else if @cause(block) is some(unsaved) {
    Store.put(@chip().serial, block, unsaved)
  }
}

// The table decides, and not the marker, which may read clean by now.
fn ScanRecord.good_block(self, block: Size) -> GoodBlock {
  proved require block < @chip().geometry.blocks

  @table().good_block(block) catch entry { fail Refusal.bad_block(entry) }
}

fn ScanRecord.give_up_on(edit self, block: Size, reason: Reason) {
  proved require block < @chip().geometry.blocks

  @add_entry(block, :retired(reason))
  fail WentBad { block, reason }
}

// The table comes first, so that this record refuses the block even if the store fails.
fn ScanRecord.add_entry(edit self, block: Size, cause: Cause) {
  proved require block < @chip().geometry.blocks

  reveal @findings.bad.add(block, cause)
  Store.put(@chip().serial, block, cause)
}
