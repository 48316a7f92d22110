// Carrying a block's pages over to another block.

import factory_marks {
  Chip, ChipFault, FakeChip, Geometry, Memory, Progress, Store, StoreFault, WentBad, scan,
  small_geometry, start,
}
import ../support/either_record { Record, either_record }
import ../support/entries { factory_bad, retired, worn_6 }
import ../support/glitchy { Glitch, Glitchy }
import ../support/on_chip { holders }
import ../support/socket { Socket }
import ../support/writes { Spy, writes }

with factory_marks
with Chip = FakeChip.new("a")

data Page { data: List<u8>, spare: List<u8> }

fn padded(bytes: [u8], size: Size) -> List<u8> {
  concat([bytes, List.filled(size - bytes.size, u8(0xff))])
}

fn page_of(data: [u8], spare: [u8] = []) -> Page {
  Page { data: padded(data, 32), spare: padded(spare, 8) }
}

const blank = page_of([])

fn pages_of(block: Size) -> List<Page> {
  List.filled_by(4, page => {
    Page { data: Chip.read_data(block, page), spare: Chip.read_spare(block, page) }
  })
}

fn fill(edit record: Record, block: Size, pages: Size) {
  for page in 0..pages {
    record.program(block, page, "page {page} of {block}", [255, 1, 2])
  }
}

// Makes a carry-over, and returns the pages that it programmed, in order. That leaves out those of
// a save, in the last four blocks.
fn carry(edit record: Record, source: Size, destination: Size, pages: Size) -> List<Size> {
  var spy = Spy {}
  with Chip = edit spy { record.carry_over(source, destination, pages) }
  spy.seen.filter_map(write => if write is :program(block, page) and block < 12 {
    page
  } else {
    none
  })
}

test "the pages before a failed program are carried over, with their spare areas" {
  var record = either_record()
  record.program(4, 0, "ab", [255, 1, 2])
  record.program(4, 1, "cd", [7, 8, 9])
  Chip.failing_programs.add(4)
  expect record.program(4, 2, "ef") fails WentBad { block: 4, reason: :program_failed }
  for page in 0..4 { Chip.set_data_byte(5, page, 0, 0) }

  erases = Chip.erased.size
  expect carry(edit record, 4, 5, 2) == [0, 1]
  expect Chip.erased[erases..] == [5]
  expect pages_of(5) == [page_of("ab", [255, 1, 2]), page_of("cd", [7, 8, 9]), blank, blank]
  expect pages_of(4) == pages_of(5)
  expect record.table_after_restart() == [retired(4, :program_failed)]
}

test "a blank page isn't programmed, and with no pages the call only erases" {
  var record = either_record()
  record.program(4, 0, "ab")
  record.program(4, 2, [], [7])
  record.program(4, 3, "cd")
  expect carry(edit record, 4, 5, 4) == [0, 2, 3]
  expect pages_of(5) == pages_of(4)

  before = writes()
  record.carry_over(4, 6, 0)
  expect Chip.erased.last() == 6 and writes() == before + 1
  expect record.bad_blocks() == [] and record.table_after_restart() == []
}

test "a refused carry-over writes nothing" {
  var record = either_record(), second = record.another()
  fill(edit record, 4, 1)
  second.retire(6, :worn_out)

  before = writes()
  expect record.carry_over(4, 6, 1) fails :bad_block(worn_6)
  expect record.carry_over(4, 4, 1) fails :same_block(4)
  expect record.carry_over(16, 5, 1) fails :no_such_block(16)
  expect record.carry_over(16, 5, 0) fails :no_such_block(16)
  expect record.carry_over(4, 16, 1) fails :no_such_block(16)
  expect record.carry_over(4, 5, 5) fails :too_many_pages(5)

  var other = FakeChip.new("b")
  with Chip = edit other { expect record.carry_over(4, 5, 1) fails :wrong_chip }
  expect other == FakeChip.new("b") and writes() == before
}

test "a destination that fails is retired, and another can be tried" {
  var record = either_record()
  fill(edit record, 4, 1)
  Chip.failing_erases.add(5)
  Chip.failing_programs.add(6)
  expect record.carry_over(4, 5, 1) fails WentBad { block: 5, reason: :erase_failed }
  expect record.carry_over(4, 6, 1) fails WentBad { block: 6, reason: :program_failed }
  expect record.table_after_restart() == [retired(5, :erase_failed), retired(6, :program_failed)]

  record.carry_over(4, 7, 1)
  expect pages_of(7) == pages_of(4)
  expect record.table_after_restart() == [retired(5, :erase_failed), retired(6, :program_failed)]
}

type Area = data | spare

test "a page that can't be read, or has the wrong size, stops the call and retires nothing" {
  var record = either_record()
  fill(edit record, 4, 3)

  // The block's first read is of page 0, and those after it go wrong.
  reads =
    List<Glitch?>.filled(1, none) + List<Glitch?>.filled(4, each(:fault, :too_short, :too_long))
  var driver = Glitchy {}
  if each(Area.all) is :data { driver.data_reads[4] = reads } else { driver.spare_reads[4] = reads }

  with Chip = copy driver { expect record.carry_over(4, 5, 3) fails ChipFault { .. } }
  expect pages_of(5) == [page_of("page 0 of 4", [255, 1, 2]), blank, blank, blank]
  expect record.bad_blocks() == [] and record.table_after_restart() == []
  with Chip = take driver { expect record.carry_over(4, 5, 1) succeeds }
}

test "after a power cut at any write, the source is whole and the call can be repeated" {
  var record = either_record()
  fill(edit record, 4, 4)
  source = pages_of(4)
  Chip.cut_power(each(0..5), each(Progress.all))
  expect record.carry_over(4, 5, 4) fails ChipFault { reason: "the chip has lost power" }

  Chip.restore_power()
  Memory.restart()
  record = record.another()
  expect record.bad_blocks() == [] and pages_of(4) == source
  record.carry_over(4, 5, 4)
  expect pages_of(5) == source
}

test "another chip's blank pages don't pass for the source's" {
  var record = either_record()
  fill(edit record, 4, 2)

  // The chip is identified twice before the erase, and each page takes five more questions.
  questions = each(2..12)
  with Chip = Socket { other: FakeChip.new("b"), swap: :after_questions(questions) } {
    expect record.carry_over(4, 5, 2) fails ChipFault { .. }
    expect Chip.other == FakeChip.new("b")
  }

  expect pages_of(5) == [if questions < 7 { blank } else { pages_of(4)[0] }, blank, blank, blank]
  expect record.table_after_restart() == []
}

const late_marker = Geometry { ..small_geometry, marker_offset: 2 }

test "the source's mark isn't carried over" with Chip = FakeChip.new("a", [3], late_marker) {
  Chip.set_spare_byte(3, 0, 0, 7)
  Chip.set_spare_byte(3, 1, 2, 8)
  var record = either_record()
  record.carry_over(3, 5, 2)
  expect pages_of(5) == [page_of([], [7]), page_of([], [255, 255, 8]), blank, blank]
  expect record.table_after_restart() == factory_bad([3])
}

test "a page with nothing but a mark is blank, and its block is listed" {
  var record = either_record()
  Chip.set_marker(4, 0)
  expect carry(edit record, 4, 5, 4) == []
  expect record.bad_blocks() == factory_bad([4])
  expect record.table_after_restart() == factory_bad([4])
}

type Offset = Int where 0 <= it < 8
type Pages = Int where 0 <= it <= 4

// One byte that isn't left blank. With few of these, many pages are blank or nearly so.
data Stain { is_in_source: Bool, page: Int, area: Area, offset: Offset, value: u8 }
  where 0 <= page < 4

test "the destination gets the source's pages, whatever either held" (
  marker_offset: Offset,
  stains: List<Stain>,
  pages: Pages,
) with Chip = FakeChip.new("a", [], Geometry { ..small_geometry, marker_offset }) {
  var record = either_record()
  for stain in stains {
    block = if stain.is_in_source { 4 } else { 5 }
    match stain.area {
      :data => Chip.set_data_byte(block, stain.page, 31 - stain.offset, stain.value)
      :spare => Chip.set_spare_byte(block, stain.page, stain.offset, stain.value)
    }
  }

  source = pages_of(4)
  var expected = List.filled_by(4, page => if page < pages { source[page] } else { blank })
  expected[0].spare[marker_offset] = 0xff

  expect carry(edit record, 4, 5, pages) == [0, 1, 2, 3].filter(page => expected[page] != blank)
  expect pages_of(5) == expected and pages_of(4) == source
  expect record.table_after_restart().all(entry => entry.block == 4)
}

const large = Geometry { blocks: 2048, pages_per_block: 256, data_size: 4096, spare_size: 224 }

test "a full block of a real size is carried over" with Chip = FakeChip.new("a", [], large) {
  var record = either_record()
  for page in 0..256 { record.program(4, page, "page {page}", [255, u8(page)]) }
  record.carry_over(4, 2043, 256)
  for page in 0..256 {
    expect Chip.read_data(2043, page) == padded("page {page}", 4096)
    expect Chip.read_spare(2043, page) == padded([255, u8(page)], 224)
  }
}

test "a carry-over writes nothing while the store can't be read" {
  var record = Record.with_store(scan())
  Store.is_readable = false
  expect record.carry_over(4, 5, 1) fails StoreFault { .. }
  expect writes() == 0
}

test "a destination that fails is refused, even if the store couldn't save it" {
  var record = Record.with_store(scan())
  fill(edit record, 4, 1)
  Chip.failing_programs.add(5)
  Store.is_writable = false
  expect record.carry_over(4, 5, 1) fails StoreFault { .. }

  Store.is_writable = true
  expect record.carry_over(4, 5, 1) fails :bad_block(retired(5, :program_failed))
  expect Chip.erased == [5] and scan().bad_blocks() == [retired(5, :program_failed)]
}

test "a destination that the store comes to list partway isn't programmed" {
  var record = Record.with_store(scan())
  fill(edit record, 4, 2)
  Store.get.answer_next(none)
  Store.causes[("a", 5)] = :retired(:worn_out)
  expect record.carry_over(4, 5, 2) fails ChipFault {
    reason: "the carry-over stopped at page 0: block 5 is bad: retired(worn_out)",
  }

  expect Chip.erased == [5] and pages_of(5) == List.filled(4, blank)
}

test "a table block is refused as the source or the destination"
    with Chip = FakeChip.new("a", [15]) {
  var record = start(set_up: true)
  before = writes()
  block = each(12..16)
  expect record.carry_over(4, block, 1) fails :reserved(block)
  expect record.carry_over(block, 5, each(0, 1)) fails :reserved(block)
  with Chip = FakeChip.new("b") { expect record.carry_over(block, 5, 1) fails :wrong_chip }
  expect writes() == before
  expect record.carry_over(11, 10, 4) succeeds
}

test "a refusal saves a destination that was only held, but never into the source" {
  var record = start(set_up: true)
  Chip.is_write_protected = true
  expect record.retire(6, :worn_out) fails StoreFault { .. }
  Chip.is_write_protected = false

  before = writes()
  expect record.carry_over(12, 6, 1) fails :reserved(12)
  expect writes() == before
  expect record.carry_over(4, 6, 1) fails :bad_block(worn_6)
  expect holders(Chip.snapshot(), [worn_6]) == [12, 13]
}
