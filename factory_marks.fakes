// A simulated chip and store, for the tests of this package and of the programs that use it.

// A chip that's small enough to print.
pub const small_geometry = Geometry { blocks: 16, pages_per_block: 4, data_size: 32, spare_size: 8 }

// How far an erase or a program gets before the power goes. Half an erase blanks every other byte
// of the block, and half a program writes the first half of the data and of the spare bytes.
pub type Progress = undone | half_done | done

data PowerCut { writes_before: Size, progress: Progress }

// Only the areas that aren't blank are kept, by block and page, so a large chip costs little.
pub type FakeChip {
  pub readonly info: ChipInfo,
  pub is_connected: Bool = true,            // If it isn't, every command fails with a ChipFault.
  pub is_write_protected: Bool = false,     // If it is, every write fails with a ChipFault.
  pub unreadable: Set<Size> = Set(),        // Reading one of these blocks fails with a ChipFault.
  pub unreadable_data: Set<Size> = Set(),   // The same, but their spare areas can still be read.
  pub failing_erases: Set<Size> = Set(),    // The chip reports that erasing one of these failed.
  pub failing_programs: Set<Size> = Set(),  // The same, for programming a page of one.
  pub readonly erased: List<Size> = [],     // The block of each erase so far, even one that failed.
  pub readonly has_power: Bool = true,      // If it hasn't, every command fails with a ChipFault.
  power_cut: PowerCut? = none,
  data_areas: Map<(Size, Size), List<u8>> = Map(),
  spare_areas: Map<(Size, Size), List<u8>> = Map(),
}

// Returns a chip as it leaves the factory: blank, apart from a marker of 0 in each marked block.
pub fn FakeChip.new(
  serial: Serial,
  marked: [Size] = [],
  geometry: Geometry = small_geometry,
) -> FakeChip {
  var chip = FakeChip { info: ChipInfo { serial, geometry } }
  for block in marked { chip.set_marker(block, 0) }
  chip
}

// Returns a separate chip in the same state, on which a test can try something out.
pub fn FakeChip.snapshot(self) -> FakeChip { self }

// Sets a block's marker to any value. With 0xff, a mark fades and the block reads clean.
pub fn FakeChip.set_marker(edit self, block: Size, marker: u8) {
  @set_spare_byte(block, 0, @info.geometry.marker_offset, marker)
}

pub fn FakeChip.set_spare_byte(edit self, block: Size, page: Size, offset: Size, value: u8) {
  @check_address(block, page)
  @spare_areas.get_or_insert((block, page), blank(@info.geometry.spare_size))[offset] = value
}

pub fn FakeChip.set_data_byte(edit self, block: Size, page: Size, offset: Size, value: u8) {
  @check_address(block, page)
  @data_areas.get_or_insert((block, page), blank(@info.geometry.data_size))[offset] = value
}

// Lets this many more erases and programs through, and cuts the power in the next. That one fails
// with a ChipFault however far it gets, as does every command until `restore_power`.
pub fn FakeChip.cut_power(edit self, writes_before: Size, progress: Progress) {
  @power_cut = PowerCut { writes_before, progress }
}

// Brings the chip back as the cut left it, or calls off a cut that hasn't come yet.
pub fn FakeChip.restore_power(edit self) {
  @has_power = true
  @power_cut = none
}

pub FakeChip is Chip {
  fn identify(self) -> ChipInfo {
    @check_connected()
    @info
  }

  fn read_data(self, block: Size, page: Size) -> List<u8> {
    @check_readable(block, page)
    if @unreadable_data.has(block) {
      fail ChipFault { reason: "block {block}'s data can't be read" }
    }

    @data_areas.get((block, page)) else blank(@info.geometry.data_size)
  }

  fn read_spare(self, block: Size, page: Size) -> List<u8> {
    @check_readable(block, page)
    @spare_areas.get((block, page)) else blank(@info.geometry.spare_size)
  }

  // As on a real chip, this wipes a factory mark too.
  fn erase(edit self, target: GoodBlock) -> Chip.erase {
    @check_writable(target.block, 0)
    @erased.push(target.block)
    progress = @begin_write()
    is_failing = @failing_erases.has(target.block)
    if not is_failing {
      for page in 0..@info.geometry.pages_per_block {
        erase_area(edit @data_areas, (target.block, page), progress)
        erase_area(edit @spare_areas, (target.block, page), progress)
      }
    }

    @check_connected()
    if is_failing { :failed } else { :done }
  }

  fn program(edit self, target: GoodBlock, page: Size, data: [u8], spare: [u8]) -> Chip.program {
    @check_writable(target.block, page)
    progress = @begin_write()
    is_failing = @failing_programs.has(target.block)
    if not is_failing {
      address = (target.block, page)
      geometry = @info.geometry
      clear_bits(edit @data_areas.get_or_insert(address, blank(geometry.data_size)), data, progress)
      clear_bits(
        edit @spare_areas.get_or_insert(address, blank(geometry.spare_size)),
        spare,
        progress,
      )
    }

    @check_connected()
    if is_failing { :failed } else { :done }
  }
}

// Counts a write toward the power cut, and returns how far it gets.
fn FakeChip.begin_write(edit self) -> Progress {
  cut = @power_cut else return :done
  if cut.writes_before > 0 {
    @power_cut = PowerCut { ..cut, writes_before: cut.writes_before - 1 }
    return :done
  }

  @has_power = false
  cut.progress
}

fn FakeChip.check_connected(self) {
  if not @is_connected { fail ChipFault { reason: "the chip isn't connected" } }
  if not @has_power { fail ChipFault { reason: "the chip has lost power" } }
}

fn FakeChip.check_writable(self, block: Size, page: Size) {
  @check_connected()
  @check_address(block, page)
  if @is_write_protected { fail ChipFault { reason: "the chip is write-protected" } }
}

fn FakeChip.check_readable(self, block: Size, page: Size) {
  @check_connected()
  @check_address(block, page)
  if @unreadable.has(block) { fail ChipFault { reason: "block {block} can't be read" } }
}

fn FakeChip.check_address(self, block: Size, page: Size) {
  if block >= @info.geometry.blocks or page >= @info.geometry.pages_per_block {
    panic("the fake chip has no page {page} in block {block}")
  }
}

fn erase_area(edit areas: Map<(Size, Size), List<u8>>, address: (Size, Size), progress: Progress) {
  match progress {
    :undone => {}
    :half_done => if edit areas.get(address) is some(area) {
      for at in 0..area.size by 2 { area[at] = 0xff }
    }
    :done => _ = areas.swap_remove(address)
  }
}

// Programming only turns ones into zeros. It takes an erase to turn them back.
fn clear_bits(edit area: List<u8>, bytes: [u8], progress: Progress) {
  written = match progress {
    :undone => 0
    :half_done => bytes.size / 2
    :done => bytes.size
  }

  for at, byte in bytes[..written] { area[at] &= byte }
}

fn blank(size: Size) -> List<u8> { List.filled(size, u8(0xff)) }

// Keeps the tables in memory. To simulate a restart, drop the record and scan again.
pub data FakeStore {
  causes: Map<(Text, Size), Cause> = Map(),  // By serial and block.
  is_readable: Bool = true,
  is_writable: Bool = true,
}

pub FakeStore is Store {
  fn get(self, serial: Str, block: Size) -> Cause? {
    if not @is_readable { fail StoreFault { reason: "the store can't be read" } }
    @causes.get((copy serial, block))
  }

  fn put(edit self, serial: Str, block: Size, cause: Cause) {
    if not @is_writable { fail StoreFault { reason: "the store can't be written" } }
    if @causes.has((copy serial, block)) { panic("block {block} is in the store already") }
    @causes[(copy serial, block)] = cause
  }
}

// A test that says `with factory_marks` gets an empty store, an empty memory and a chip with no
// marks. It can provide its own in place of any of them.
with Chip = replaceable(FakeChip.new("fake-chip")), Store = replaceable(FakeStore {})
with Memory = replaceable(Ram.new())
