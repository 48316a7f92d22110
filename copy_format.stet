// The bytes of one copy of a chip's table, which run through the data areas of a block's pages.
// Chips keep these for years, so another layout needs another magic number. Numbers are big-endian.
//
//   4 bytes      "FMT1"
//   4 bytes      the number of entries
//   5 bytes each a block's number, and the code of its cause
//   8 bytes      a CRC-64 of the chip's identity and all the bytes above

import crc
import ./bad_blocks { BadBlock, Cause }
import ./factory_marks { ChipInfo, Geometry }

const magic = "FMT1"
const header_size = 8
const entry_size = 5
const checksum_size = 8

table code_of(cause: Cause) -> u8 {
  :factory_mark             => 0
  :retired(:erase_failed)   => 1
  :retired(:program_failed) => 2
  :retired(:read_failed)    => 3
  :retired(:worn_out)       => 4
}

table cause_of(code: u8) -> Cause? {
  0    => :factory_mark
  1    => :retired(:erase_failed)
  2    => :retired(:program_failed)
  3    => :retired(:read_failed)
  4    => :retired(:worn_out)
  else => none
}

// Returns the copy of these entries, or none if it won't fit in a block of this chip.
pub fn encode(chip: ChipInfo, entries: [BadBlock]) -> List<u8>? {
  claim if result is some(bytes) { fits(chip.geometry, bytes.size) }

  count = try u32.of(entries.size)
  geometry = chip.geometry
  if geometry.data_size == 0 { return none }
  if copy_size(count).ceil_div(geometry.data_size) > geometry.pages_per_block { return none }

  var bytes = copy magic.bytes
  bytes.put_be32(count)
  for at, entry in entries {
    invariant bytes.size == header_size + at * entry_size

    bytes.put_be32(try u32.of(entry.block))
    bytes.push(code_of(entry.cause))
  }

  bytes.put_be64(checksum(chip, bytes))
  bytes
}

pub spec fn fits(geometry: Geometry, size: Int) -> Bool {
  geometry.data_size > 0 and size <= geometry.data_size * geometry.pages_per_block
}

// Says whether a block that starts with these bytes may hold a copy that goes on past them.
pub fn needs_more(bytes: [u8]) -> Bool {
  count = bytes.be32(magic.size) else return true
  bytes.starts_with(magic) and bytes.size < copy_size(count)
}

// Returns the entries, if the bytes start with a whole copy that was made for this chip.
pub fn decode(chip: ChipInfo, bytes: [u8]) -> List<BadBlock>? {
  if not bytes.starts_with(magic) { return none }
  count = try bytes.be32(magic.size)
  end = copy_size(count) - checksum_size
  stated = try bytes.be64(end)
  if stated != checksum(chip, bytes[..end]) { return none }

  var entries = List<BadBlock>()
  for index in 0..Int(count) {
    at = header_size + index * entry_size
    block = Int(try bytes.be32(at))
    if block >= chip.geometry.blocks { return none }
    entries.push(BadBlock { block, cause: try cause_of(bytes[at + 4]) })
  }

  entries
}

fn copy_size(count: u32) -> Size { header_size + Int(count) * entry_size + checksum_size }

// The chip's identity is summed but not written, so a long serial takes no room from the entries.
fn checksum(chip: ChipInfo, bytes: [u8]) -> u64 {
  geometry = chip.geometry
  identity = "{geometry.blocks} {geometry.pages_per_block} {geometry.data_size} "
    + "{geometry.spare_size} {geometry.marker_offset} {chip.serial}"
  crc.crc64(crc.crc64(0, identity), bytes)
}
