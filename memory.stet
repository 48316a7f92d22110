// What the package holds in memory about each chip that keeps its own table.

part of factory_marks

// How far an entry has got toward being saved.
type Standing =
  | found_by_start  // A mark or a listing, which a start has to save before it gives a record.
  | added_later     // A record's entry, which isn't on the chip yet.
  | in_a_copy
  | in_both_copies

data Entry { cause: Cause, standing: Standing }

fn Entry.is_on_chip(self) -> Bool { @standing is :in_a_copy | :in_both_copies }

// Lets a chip's starts and records see each other's entries, even those that aren't saved yet, and
// spares them a read of the table before each write. Firmware provides it with a `Ram`.
pub port Memory {
  internal get(chip: ChipInfo, block: Size) -> Entry?
  internal put(chip: ChipInfo, block: Size, entry: Entry)
  internal entries(chip: ChipInfo) -> Map<Size, Entry>
}

// Firmware makes one as it boots, and uses it for all its starts and records.
pub type Ram { chips: Map<ChipInfo, Map<Size, Entry>> }

pub fn Ram.new() -> Ram { Ram { chips: Map() } }

// Drops all that's held, as a restart does. It's for tests, which should drop their records too.
pub fn Ram.restart(edit self) { @chips.clear() }

pub Ram is Memory {
  fn get(self, chip: ChipInfo, block: Size) -> Entry? { (try @chips.get(chip)).get(block) }

  fn put(edit self, chip: ChipInfo, block: Size, entry: Entry) {
    @chips.get_or_insert(chip, Map())[block] = entry
  }

  fn entries(self, chip: ChipInfo) -> Map<Size, Entry> { @chips.get(chip) else Map() }
}

// A Ram that the tasks of one thread can share.
pub shared type SharedRam { ram: Ram }

pub fn SharedRam.new() -> SharedRam { SharedRam { ram: Ram.new() } }

pub SharedRam is Memory {
  fn get(edit self, chip: ChipInfo, block: Size) -> Entry? {
    with Memory = edit @ram { Memory.get(chip, block) }
  }

  fn put(edit self, chip: ChipInfo, block: Size, entry: Entry) {
    with Memory = edit @ram { Memory.put(chip, block, entry) }
  }

  fn entries(edit self, chip: ChipInfo) -> Map<Size, Entry> {
    with Memory = edit @ram { Memory.entries(chip) }
  }
}

// Stands in for the firmware's store, so that a chip with no store is scanned and written by the
// same code as any other. What's put here is only held, until `ScanRecord.save`.
type MemoryStore { chip: ChipInfo, standing: Standing }

MemoryStore is Store {
  fn get(self, _serial: Str, block: Size) -> Cause? { Memory.get(@chip, block)?.cause }

  fn put(self, _serial: Str, block: Size, cause: Cause) {
    Memory.put(@chip, block, Entry { cause, standing: @standing })
  }
}

fn store_for_start(chip: ChipInfo) -> MemoryStore {
  MemoryStore { chip, standing: :found_by_start }
}
