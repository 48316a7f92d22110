// A carry-over reads a mark on its source.

import factory_marks {
  Chip, ChipFault, ChipInfo, GoodBlock, Memory, Progress, Store, StoreFault, WentBad, scan, start,
}
import ../support/either_record { Record, either_record }
import ../support/entries { factory_bad, factory_marked, retired }
import ../support/on_chip { new_chip }
import ../support/writes { writes }

with factory_marks
with Chip = new_chip()

const marked_4 = factory_marked(4)

// A record of either kind, whose block 4 has data in its first page.
fn record_with_data() -> Record {
  var record = either_record()
  record.program(4, 0, "ab")
  record
}

fn is_blank(block: Size) -> Bool {
  [0, 1, 2, 3].all(page => {
    (Chip.read_data(block, page) + Chip.read_spare(block, page)).all(byte => byte == 0xff)
  })
}

test "the source is listed, and isn't erased even once its mark has faded" {
  var record = record_with_data()
  Chip.set_marker(4, 0)
  record.carry_over(4, 5, 1)
  expect Chip.read_data(5, 0).starts_with("ab") and Chip.read_spare(5, 0)[0] == 0xff
  expect record.bad_blocks() == [marked_4]
  expect record.erase(4) fails :bad_block(marked_4)

  Chip.set_marker(4, 0xff)
  Memory.restart()
  record = record.another()
  expect record.bad_blocks() == [marked_4]
  expect record.erase(4) fails :bad_block(marked_4)
}

test "the source is listed though the destination goes bad" {
  var record = record_with_data()
  Chip.set_marker(4, 0)
  Chip.failing_programs.add(5)
  expect record.carry_over(4, 5, 1) fails WentBad { block: 5, reason: :program_failed }

  Chip.set_marker(4, 0xff)
  expect record.table_after_restart() == [marked_4, retired(5, :program_failed)]
}

test "a source that was retired keeps its cause, whichever record retired it" {
  var record = record_with_data(), second = record.another()
  if each(false, true) { second.retire(4, :worn_out) } else { record.retire(4, :worn_out) }
  Chip.set_marker(4, 0)
  record.carry_over(4, 5, 1)
  expect record.erase(4) fails :bad_block(retired(4, :worn_out))
  expect record.table_after_restart() == [retired(4, :worn_out)]
}

test "the record refuses a source whose mark the store couldn't save" {
  var record = scan()
  record.program(4, 0, "ab")
  Chip.set_marker(4, 0)
  Store.is_writable = false
  expect record.carry_over(4, 5, 1) fails StoreFault { .. }
  expect is_blank(5) and record.bad_blocks() == [marked_4]
  expect record.erase(4) fails StoreFault { .. }

  Store.is_writable = true
  expect record.erase(4) fails :bad_block(marked_4)
  expect Chip.erased == [5]
}

test "the pages are carried over before the chip's own table fails to save the mark"
    with Chip = new_chip([14, 15]) {
  var record = start(set_up: true)
  record.program(4, 0, "ab")
  Chip.set_marker(4, 0)
  Chip.failing_erases.add(12)
  expect record.carry_over(4, 5, 1) fails StoreFault {
    reason: "fewer than two table blocks are good",
  }

  expect Chip.read_data(5, 0).starts_with("ab")
  expect record.bad_blocks() == [marked_4, retired(12, :erase_failed)] + factory_bad([14, 15])
}

test "repeating the call saves a mark that it couldn't, though that has faded" {
  var record = record_with_data()
  Chip.set_marker(4, 0)
  if record is :on_chip(_) {
    Chip.cut_power(each(1..6), :undone)
  } else if each(false, true) {
    Store.is_writable = false
  } else {
    Store.get.answer_next(none)
    Store.get.answer_next(StoreFault { reason: "no answer" })
  }

  expect record.carry_over(4, 5, 1) fails StoreFault { .. }
  expect record.bad_blocks() == [marked_4]

  Chip.restore_power()
  Store.is_writable = true
  Chip.set_marker(4, 0xff)
  record.carry_over(4, 5, 1)
  expect record.table_after_restart() == [marked_4]
}

test "the pages of a retired source are rescued while its entry can't be saved"
    with Chip = new_chip([12, 13]) {
  var record = record_with_data()
  Store.is_writable = false
  Chip.failing_erases.add(14)
  expect record.retire(4, :worn_out) fails StoreFault { .. }

  Chip.set_marker(4, 0)
  record.carry_over(4, 5, 1)
  expect Chip.read_data(5, 0).starts_with("ab")
}

test "a marker isn't believed in a spare area of the wrong size" {
  var record = record_with_data()
  size = each(0, 7, 9)
  Chip.read_spare.answer_next(List.filled(size, u8(0)))
  expect record.carry_over(4, 5, 1) fails ChipFault(fault)
    and fault.reason == "an area of a page had {size} bytes, not 8"
  expect record.bad_blocks() == [] and record.table_after_restart() == []
}

// The chip is identified twice before the erase, and once after the read of the data.
fn answer_until_the_marker_is_read() {
  for _ in 0..3 { Chip.identify.answer_next(Chip.info) }
}

test "a mark isn't believed if another chip answers just after it's read" {
  var record = record_with_data()
  Chip.read_spare.answer_next(List.filled(8, u8(0)))
  answer_until_the_marker_is_read()
  Chip.identify.answer_next(ChipInfo { ..Chip.info, serial: "b" })
  expect record.carry_over(4, 5, 1) fails ChipFault { reason: "another chip answered" }
  expect record.bad_blocks() == [] and record.table_after_restart() == []
}

test "a mark counts if the chip doesn't answer just after it's read" {
  var record = record_with_data()
  Chip.set_marker(4, 0)
  answer_until_the_marker_is_read()
  Chip.identify.answer_next(ChipFault { reason: "no answer" })
  expect record.carry_over(4, 5, 1) fails ChipFault { reason: "no answer" }
  expect is_blank(5)

  Chip.set_marker(4, 0xff)
  expect record.table_after_restart() == [marked_4]
}

test "with no pages, no marker is read" {
  var record = record_with_data()
  Chip.set_marker(4, 0)
  reads = Chip.read_spare.calls.size
  record.carry_over(4, 5, 0)
  expect Chip.read_spare.calls.size == reads and record.bad_blocks() == []
}

// A driver that stops the test at any write to a block whose mark it has given, to any call.
type Witness {
  shown: Set<Size> = Set(),
  stalls_after_a_mark: Bool = false,  // If so, the next `identify` after a mark gets no answer.
  is_stalled: Bool = false,
}

Witness is Chip {
  forward read_data

  fn identify(edit self) -> ChipInfo fails ChipFault {
    if replace(edit @is_stalled, false) { fail ChipFault { reason: "no answer" } }
    Chip.identify()
  }

  fn read_spare(edit self, block: Size, page: Size) -> List<u8> fails ChipFault {
    spare = Chip.read_spare(block, page)
    if page == 0 and spare[0] != 0xff {
      @shown.add(block)
      @is_stalled = replace(edit @stalls_after_a_mark, false)
    }

    spare
  }

  fn erase(self, target: GoodBlock) -> Chip.erase fails ChipFault {
    if @shown.has(target.block) { panic("marked block {target.block} was erased") }
    Chip.erase(target)
  }

  fn program(self, target: GoodBlock, page: Size, data: [u8], spare: [u8]) -> Chip.program
      fails ChipFault {
    if @shown.has(target.block) { panic("marked block {target.block} was programmed") }
    Chip.program(target, page, data, spare)
  }
}

type Block = Int where 0 <= it < 4
type Few = Int where 0 <= it <= 4

// What goes wrong in one carry-over.
type Trouble = nothing | stall | failing_program | failing_store | cut(Few, Progress)

type Step =
  | mark(Block)
  | fade(Block)
  | carry_over(Block, Block, Few, Trouble)
  | erase(Block)
  | restart

type Life = List<Step> where it.size <= 30

test "no block is written once its mark has been read, and no other is listed as marked" (
  marked: Block,
  steps: Life,
) {
  var record = either_record(), witness = Witness {}, unsaved = Set<Size>()
  for block in 0..4 { record.program(block, 0, "data") }

  var had_mark = Set<Size>()
  for step in [Step.mark(marked)] + steps {
    match step {
      :mark(block) => {
        Chip.set_marker(block, 0)
        had_mark.add(block)
      }
      :fade(block) => Chip.set_marker(block, 0xff)
      :carry_over(source, destination, pages, trouble) => {
        witness.stalls_after_a_mark = trouble is :stall
        if trouble is :failing_program { Chip.failing_programs.add(destination) }
        Store.is_writable = trouble is not :failing_store
        if trouble is :cut(writes, progress) { Chip.cut_power(writes, progress) }

        {
          with Chip = edit witness { record.carry_over(source, destination, pages) }
          if pages > 0 { _ = unsaved.swap_remove(source) }
        } catch failure {
          if failure is StoreFault(_) { unsaved.add(source) }
        }

        witness.stalls_after_a_mark = false
        Chip.failing_programs.clear()
        Store.is_writable = true
        Chip.restore_power()
      }
      :erase(block) => with Chip = edit witness { record.erase(block) } catch _ {}
      :restart => {
        // Firmware was told of a fault in the store, and didn't repeat the call.
        witness.shown.retain(block => not unsaved.has(block))
        Memory.restart()
        record = with Chip = edit witness { record.another() }
        unsaved.clear()
      }
    }

    expect record.bad_blocks()
      .all(entry => entry.cause != :factory_mark or had_mark.has(entry.block))
  }
}
