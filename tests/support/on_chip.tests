// For the tests of a chip that keeps its own table.

import factory_marks {
  BadBlock, Chip, ChipRecord, FakeChip, Geometry, Memory, Ram, UnlistedBlock, small_geometry, start,
}
import ./entries { factory_marked, retired }

pub const geometry = Geometry { ..small_geometry, data_size: 64 }

pub fn new_chip(marked: [Size] = []) -> FakeChip { FakeChip.new("a", marked, geometry) }

// The table that a start with nothing in memory gives. It may write to the chip.
pub fn table_after_restart() -> List<BadBlock> {
  with Memory = Ram.new() { start().bad_blocks() }
}

pub fn zero_data(edit chip: FakeChip, block: Size) {
  for page in 0..chip.info.geometry.pages_per_block {
    for offset in 0..chip.info.geometry.data_size { chip.set_data_byte(block, page, offset, 0) }
  }
}

// The unlisted table blocks that would each give this table if the other three were lost. It only
// changes copies of the chip.
pub fn holders(chip: FakeChip, entries: [BadBlock]) -> List<Size> {
  reserved = List.filled_by(4, at => Size(chip.info.geometry.blocks - 4 + at))
  reserved.filter(block => {
    var alone = chip
    alone.is_write_protected = true
    for other in reserved {
      if other != block { zero_data(edit alone, other) }
    }

    given = with Chip = edit alone { table_after_restart() } catch _ { return false }
    given == entries and entries.all(entry => entry.block != block)
  })
}

// The table of a chip that has been in use, with a mark on a table block and on one other.
pub const used_table: List<BadBlock> = [
  factory_marked(3),
  retired(6, :worn_out),
  factory_marked(15),
]

// A chip that has that table in blocks 12 and 13, and whose marks have faded.
pub fn used_chip() -> FakeChip {
  var chip = new_chip([3, 15])
  with Chip = edit chip, Memory = Ram.new() {
    var record = start(set_up: true)
    record.erase(4)
    record.retire(6, :worn_out)
  }

  for block in [3, 15] { chip.set_marker(block, 0xff) }
  chip
}

// Makes a start that has to fail naming a block, and returns that failure.
pub fn failed_start(set_up: Bool = false) -> UnlistedBlock {
  _ = start(set_up) catch UnlistedBlock(unlisted) { return unlisted }
  panic("the start should have failed")
}

// The start-up loop that README.md shows. If you change it in one place, change it in the other.
pub fn start_up(is_new_chip: Bool) -> ChipRecord {
  var retried = Set<Size>()
  loop {
    return factory_marks.start(set_up: is_new_chip) catch UnlistedBlock(unlisted) {
      // Listing this block would accept a table that may be old.
      if unlisted.problem is :may_hide_table(_) { fail unlisted }

      // A read fault may pass, so its block gets a second try.
      if not retried.add(unlisted.block) { unlisted.list_in_memory() }
      continue
    }
  }
}

// With 8 bytes to a page, a copy of one entry takes an erase and three programs.
pub const narrow = Geometry { ..geometry, data_size: 8 }

// The used table once block 7 has been retired too.
pub const with_7 = used_table[..2] + [retired(7, :worn_out)] + used_table[2..]
