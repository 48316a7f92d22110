// Carrying a block's pages over to another block.

import factory_marks {
  Chip, ChipFault, ChipInfo, FakeChip, Geometry, GoodBlock, Memory, Progress, Store, StoreFault,
  WentBad, scan, small_geometry, start,
}
import ./support/drivers { writes }
import ./support/either_record { Record, either_record }
import ./support/entries { factory_bad, retired, worn_6 }
import ./support/on_chip { holders }

with factory_marks
with Chip = FakeChip.new("a")

data Page { data: List<u8>, spare: List<u8> }

fn padded(bytes: [u8], size: Size) -> List<u8> {
  concat([bytes, List.filled(size - bytes.size, u8(0xff))])
}

fn page_of(data: [u8], spare: [u8] = []) -> Page {
  Page { data: padded(data, 32), spare: padded(spare, 8) }
}

const blank = page_of([])

fn pages_of(block: Size) -> List<Page> {
  List.filled_by(4, page => {
    Page { data: Chip.read_data(block, page), spare: Chip.read_spare(block, page) }
  })
}

fn fill(edit record: Record, block: Size, pages: Size) {
  for page in 0..pages {
    record.program(block, page, "page {page} of {block}", [255, 1, 2])
  }
}

// Notes the pages that are programmed, apart from those of a save in the last four blocks.
type Spy { pages: List<Size> = [] }

Spy is Chip {
  forward identify, read_data, read_spare, erase

  fn program(edit self, target: GoodBlock, page: Size, data: [u8], spare: [u8]) -> Chip.program {
    if target.block < 12 { @pages.push(page) }
    Chip.program(target, page, data, spare)
  }
}

// Makes a carry-over, and returns the pages that it programmed, in order.
fn carry(edit record: Record, source: Size, destination: Size, pages: Size) -> List<Size> {
  var spy = Spy {}
  with Chip = edit spy { record.carry_over(source, destination, pages) }
  spy.pages
}

test "the pages before a failed program are carried over, with their spare areas" {
  var record = either_record()
  record.program(4, 0, "ab", [255, 1, 2])
  record.program(4, 1, "cd", [7, 8, 9])
  Chip.failing_programs.add(4)
  expect record.program(4, 2, "ef") fails WentBad { block: 4, reason: :program_failed }
  for page in 0..4 { Chip.set_data_byte(5, page, 0, 0) }

  erases = Chip.erased.size
  expect carry(edit record, 4, 5, 2) == [0, 1]
  expect Chip.erased[erases..] == [5]
  expect pages_of(5) == [page_of("ab", [255, 1, 2]), page_of("cd", [7, 8, 9]), blank, blank]
  expect pages_of(4) == pages_of(5)
  expect record.table_after_restart() == [retired(4, :program_failed)]
}

test "a blank page isn't programmed, and with no pages the call only erases" {
  var record = either_record()
  record.program(4, 0, "ab")
  record.program(4, 2, [], [7])
  record.program(4, 3, "cd")
  expect carry(edit record, 4, 5, 4) == [0, 2, 3]
  expect pages_of(5) == pages_of(4)

  before = writes()
  record.carry_over(4, 6, 0)
  expect Chip.erased.last() == 6 and writes() == before + 1
  expect record.bad_blocks() == [] and record.table_after_restart() == []
}

test "a refused carry-over writes nothing" {
  var record = either_record(), second = record.another()
  fill(edit record, 4, 1)
  second.retire(6, :worn_out)

  before = writes()
  expect record.carry_over(4, 6, 1) fails :bad_block(worn_6)
  expect record.carry_over(4, 4, 1) fails :same_block(4)
  expect record.carry_over(16, 5, 1) fails :no_such_block(16)
  expect record.carry_over(16, 5, 0) fails :no_such_block(16)
  expect record.carry_over(4, 16, 1) fails :no_such_block(16)
  expect record.carry_over(4, 5, 5) fails :too_many_pages(5)

  var other = FakeChip.new("b")
  with Chip = edit other { expect record.carry_over(4, 5, 1) fails :wrong_chip }
  expect other == FakeChip.new("b") and writes() == before
}

test "a destination that fails is retired, and another can be tried" {
  var record = either_record()
  fill(edit record, 4, 1)
  Chip.failing_erases.add(5)
  Chip.failing_programs.add(6)
  expect record.carry_over(4, 5, 1) fails WentBad { block: 5, reason: :erase_failed }
  expect record.carry_over(4, 6, 1) fails WentBad { block: 6, reason: :program_failed }
  expect record.table_after_restart() == [retired(5, :erase_failed), retired(6, :program_failed)]

  record.carry_over(4, 7, 1)
  expect pages_of(7) == pages_of(4)
  expect record.table_after_restart() == [retired(5, :erase_failed), retired(6, :program_failed)]
}

type Area = data | spare
type Flaw = unreadable | too_short | too_long

// A driver that can't read one area of page 1 of block 4 properly.
type Flawed { area: Area, flaw: Flaw }

fn Flawed.spoil(self, area: Area, block: Size, page: Size, bytes: [u8]) -> List<u8> {
  if area != @area or block != 4 or page != 1 { return copy bytes }

  match @flaw {
    :unreadable => fail ChipFault { reason: "too many bit errors" }
    :too_short => copy bytes[1..]
    :too_long => padded(bytes, bytes.size + 1)
  }
}

Flawed is Chip {
  forward identify, erase, program

  fn read_data(self, block: Size, page: Size) -> List<u8> fails ChipFault {
    @spoil(:data, block, page, Chip.read_data(block, page))
  }

  fn read_spare(self, block: Size, page: Size) -> List<u8> fails ChipFault {
    @spoil(:spare, block, page, Chip.read_spare(block, page))
  }
}

test "a page that can't be read, or has the wrong size, stops the call and retires nothing" {
  var record = either_record()
  fill(edit record, 4, 3)
  with Chip = Flawed { area: each(Area.all), flaw: each(Flaw.all) } {
    expect record.carry_over(4, 5, 3) fails ChipFault { .. }
    expect pages_of(5) == [page_of("page 0 of 4", [255, 1, 2]), blank, blank, blank]
    expect record.bad_blocks() == [] and record.table_after_restart() == []
    expect record.carry_over(4, 5, 1) succeeds
  }
}

test "after a power cut at any write, the source is whole and the call can be repeated" {
  var record = either_record()
  fill(edit record, 4, 4)
  source = pages_of(4)
  Chip.cut_power(each(0..5), each(Progress.all))
  expect record.carry_over(4, 5, 4) fails ChipFault { reason: "the chip has lost power" }

  Chip.restore_power()
  Memory.restart()
  record = record.another()
  expect record.bad_blocks() == [] and pages_of(4) == source
  record.carry_over(4, 5, 4)
  expect pages_of(5) == source
}

// Gives the first commands to the chip, and the rest to a blank one that takes its place.
type Socket { commands_left: Int }

fn Socket.is_swapped(edit self) -> Bool {
  @commands_left -= 1
  @commands_left < 0
}

Socket is Chip {
  // A swap between `identify` and a write is one that the package can't see.
  forward erase, program

  fn identify(edit self) -> ChipInfo fails ChipFault {
    if @is_swapped() { FakeChip.new("b").info } else { Chip.identify() }
  }

  fn read_data(edit self, block: Size, page: Size) -> List<u8> fails ChipFault {
    if @is_swapped() { blank.data } else { Chip.read_data(block, page) }
  }

  fn read_spare(edit self, block: Size, page: Size) -> List<u8> fails ChipFault {
    if @is_swapped() { blank.spare } else { Chip.read_spare(block, page) }
  }
}

test "another chip's blank pages don't pass for the source's" {
  var record = either_record()
  fill(edit record, 4, 2)

  // The chip is identified twice before the erase, and each page takes five more commands.
  commands = each(2..12)
  with Chip = Socket { commands_left: commands } {
    expect record.carry_over(4, 5, 2) fails ChipFault { .. }
  }

  expect pages_of(5) == [if commands < 7 { blank } else { pages_of(4)[0] }, blank, blank, blank]
  expect record.table_after_restart() == []
}

const late_marker = Geometry { ..small_geometry, marker_offset: 2 }

test "the source's mark isn't carried over" with Chip = FakeChip.new("a", [3], late_marker) {
  Chip.set_spare_byte(3, 0, 0, 7)
  Chip.set_spare_byte(3, 1, 2, 8)
  var record = either_record()
  record.carry_over(3, 5, 2)
  expect pages_of(5) == [page_of([], [7]), page_of([], [255, 255, 8]), blank, blank]
  expect record.table_after_restart() == factory_bad([3])
}

test "a page with nothing but a mark is blank, and its block is listed" {
  var record = either_record()
  Chip.set_marker(4, 0)
  expect carry(edit record, 4, 5, 4) == []
  expect record.bad_blocks() == factory_bad([4])
  expect record.table_after_restart() == factory_bad([4])
}

type Offset = Int where 0 <= it < 8
type Pages = Int where 0 <= it <= 4

// One byte that isn't left blank. With few of these, many pages are blank or nearly so.
data Stain { is_in_source: Bool, page: Int, area: Area, offset: Offset, value: u8 }
  where 0 <= page < 4

test "the destination gets the source's pages, whatever either held" (
  marker_offset: Offset,
  stains: List<Stain>,
  pages: Pages,
) with Chip = FakeChip.new("a", [], Geometry { ..small_geometry, marker_offset }) {
  var record = either_record()
  for stain in stains {
    block = if stain.is_in_source { 4 } else { 5 }
    match stain.area {
      :data => Chip.set_data_byte(block, stain.page, 31 - stain.offset, stain.value)
      :spare => Chip.set_spare_byte(block, stain.page, stain.offset, stain.value)
    }
  }

  source = pages_of(4)
  var expected = List.filled_by(4, page => if page < pages { source[page] } else { blank })
  expected[0].spare[marker_offset] = 0xff

  expect carry(edit record, 4, 5, pages) == [0, 1, 2, 3].filter(page => expected[page] != blank)
  expect pages_of(5) == expected and pages_of(4) == source
  expect record.table_after_restart().all(entry => entry.block == 4)
}

const large = Geometry { blocks: 2048, pages_per_block: 256, data_size: 4096, spare_size: 224 }

test "a full block of a real size is carried over" with Chip = FakeChip.new("a", [], large) {
  var record = either_record()
  for page in 0..256 { record.program(4, page, "page {page}", [255, u8(page)]) }
  record.carry_over(4, 2043, 256)
  for page in 0..256 {
    expect Chip.read_data(2043, page) == padded("page {page}", 4096)
    expect Chip.read_spare(2043, page) == padded([255, u8(page)], 224)
  }
}

test "a carry-over writes nothing while the store can't be read" {
  var record = Record.with_store(scan())
  Store.is_readable = false
  expect record.carry_over(4, 5, 1) fails StoreFault { .. }
  expect writes() == 0
}

test "a destination that fails is refused, even if the store couldn't save it" {
  var record = Record.with_store(scan())
  fill(edit record, 4, 1)
  Chip.failing_programs.add(5)
  Store.is_writable = false
  expect record.carry_over(4, 5, 1) fails StoreFault { .. }

  Store.is_writable = true
  expect record.carry_over(4, 5, 1) fails :bad_block(retired(5, :program_failed))
  expect Chip.erased == [5] and scan().bad_blocks() == [retired(5, :program_failed)]
}

test "a destination that the store comes to list partway isn't programmed" {
  var record = Record.with_store(scan())
  fill(edit record, 4, 2)
  Store.get.answer_next(none)
  Store.causes[("a", 5)] = :retired(:worn_out)
  expect record.carry_over(4, 5, 2) fails ChipFault {
    reason: "the carry-over stopped at page 0: block 5 is bad: retired(worn_out)",
  }

  expect Chip.erased == [5] and pages_of(5) == List.filled(4, blank)
}

test "a table block is refused as the source or the destination"
    with Chip = FakeChip.new("a", [15]) {
  var record = start(set_up: true)
  before = writes()
  block = each(12..16)
  expect record.carry_over(4, block, 1) fails :reserved(block)
  expect record.carry_over(block, 5, each(0, 1)) fails :reserved(block)
  with Chip = FakeChip.new("b") { expect record.carry_over(block, 5, 1) fails :wrong_chip }
  expect writes() == before
  expect record.carry_over(11, 10, 4) succeeds
}

test "a refusal saves a destination that was only held, but never into the source" {
  var record = start(set_up: true)
  Chip.is_write_protected = true
  expect record.retire(6, :worn_out) fails StoreFault { .. }
  Chip.is_write_protected = false

  before = writes()
  expect record.carry_over(12, 6, 1) fails :reserved(12)
  expect writes() == before
  expect record.carry_over(4, 6, 1) fails :bad_block(worn_6)
  expect holders(Chip.snapshot(), [worn_6]) == [12, 13]
}
