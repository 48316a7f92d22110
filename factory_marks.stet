// Records a raw flash chip's factory bad-block marks before the first erase destroys them.

pub module

must not panic

// This file has the ports, and the rules for the whole package. The calls are in these parts.
part failures, reading, scanning, listing, record, carry_over
part memory, starting, chip_record, loading, saving

// The claims' spec functions are kept apart from the code that they check.
part specs/ports, specs/scanning, specs/record, specs/carry_over, specs/on_chip

import ./bad_blocks { Table }
import ./copy_format
import ./table_blocks { Content, TableBlock, Unread }

// The claims on a function say nothing of the next one that's added. These hold for the whole
// package, and leave no way to change a chip or the store but by the functions they name. They
// limit the calls of a table's methods too, but not code that replaces a table or edits its fields.
claim never uses Chip.erase except [ScanRecord.erase, ScanRecord.save]
claim never uses Chip.program except [ScanRecord.program, ScanRecord.save]

claim never uses Store.put except [
  scan,
  scan_in_order,
  start,
  UnlistedBlock.list,
  ScanRecord.erase,
  ScanRecord.program,
  ScanRecord.carry_over,
  ScanRecord.retire,
]

claim never uses Table.add except [
  scan,
  scan_in_order,
  start,
  ScanRecord.erase,
  ScanRecord.program,
  ScanRecord.carry_over,
  ScanRecord.retire,
  ScanRecord.save,
]

// With a GoodBlock, a caller could give the driver an erase of its own.
claim never uses Table.good_block except [ScanRecord.erase, ScanRecord.program, ScanRecord.save]

// A record needs a table, so there's no making a blank one.
claim never uses Table.new except [scan, scan_in_order, start]

pub type Reason = bad_blocks.Reason
pub type Cause = bad_blocks.Cause
pub type BadBlock = bad_blocks.BadBlock

// Tells one chip from every other, as ONFI's unique ID does. A part number won't do.
pub type Serial = Text where it.size > 0

pub data Geometry {
  blocks: Size,
  pages_per_block: Size,
  data_size: Size,          // The bytes in a page's data area.
  spare_size: Size,         // The bytes in a page's spare area.
  marker_offset: Size = 0,  // Where the marker is in the spare area of a block's first page.
} where pages_per_block > 0 and marker_offset < spare_size

pub data ChipInfo { serial: Serial, geometry: Geometry }

// A block that the chip's record doesn't list as bad. Only the package can make one, so no other
// code can go around the record by calling the driver itself.
pub type GoodBlock = bad_blocks.GoodBlock

// A driver for a real or a simulated chip. `failed` is the chip's own report that the block is bad.
pub port Chip {
  identify() -> ChipInfo fails ChipFault
  read_data(block: Size, page: Size) -> List<u8> fails ChipFault
  read_spare(block: Size, page: Size) -> List<u8> fails ChipFault
  erase(target: GoodBlock) -> done | failed fails ChipFault

  // `data` and `spare` go at the start of their areas, and may be shorter than those.
  program(target: GoodBlock, page: Size, data: [u8], spare: [u8]) -> done | failed fails ChipFault
}

// Keeps each chip's table from one scan to the next. Without it, the scan after a restart would
// miss a mark that has faded, and every block that was retired.
pub port Store {
  // Returns what was put for this block. If the store can't tell, it has to fail and not say none.
  get(serial: Str, block: Size) -> Cause? fails StoreFault

  // Once this returns, the entry has to outlast a power cut. It's only called for a new entry.
  put(serial: Str, block: Size, cause: Cause) fails StoreFault
}
