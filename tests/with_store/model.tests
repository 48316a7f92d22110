// Runs a chip through a generated life, beside a plain list that follows SPEC.md's words.

import factory_marks {
  BadBlock, Cause, Chip, ChipFault, FakeChip, Geometry, Reason, Refusal, ScanRecord, Store,
  StoreFault, WentBad, scan, small_geometry,
}
import ../support/scans { failed_scan }
import ../support/writes { writes }

with factory_marks

// With so few blocks, steps often meet at the same one.
type Block = Int where 0 <= it < 4
const four_blocks = Geometry { ..small_geometry, blocks: 4 }

// Two parts of the firmware each hold their own record of the chip.
type Holder = boot_loader | file_system

type Step =
  | erase(Holder, Block)
  | program(Holder, Block)
  | carry_over(Holder, Block, Block)
  | retire(Holder, Block, Reason)
  | restart(Holder)
  | fade(Block)
  | wear_out(Block)
  | stop_reading(Block)

type Model { bad: List<BadBlock> = [], worn: List<Block> = [], erased: List<Size> = [] }

fn Model.cause(self, block: Size) -> Cause? {
  @bad.first_where(entry => entry.block == block)?.cause
}

fn Model.add(edit self, block: Size, cause: Cause) {
  if @cause(block) is none { @bad.push(BadBlock { block, cause }) }
}

type Outcome = done | refused(BadBlock) | went_bad(Size, Reason)

fn Model.write(edit self, block: Block, reason: Reason) -> Outcome {
  if @cause(block) is some(cause) { return :refused(BadBlock { block, cause }) }
  if reason == :erase_failed { @erased.push(block) }
  if not @worn.has(block) { return :done }
  @add(block, :retired(reason))
  :went_bad(block, reason)
}

fn outcome(call: fn() fails Refusal | WentBad | ChipFault | StoreFault) -> Outcome {
  call() catch e {
    return match e {
      WentBad(failed) => :went_bad(failed.block, failed.reason)
      Refusal(:bad_block(entry)) => :refused(entry)
      else => panic("no step gives cause for this: {e}")
    }
  }

  :done
}

test "the package agrees with a plain list" (markers: [u8?; 4], steps: List<Step>)
    with Chip = FakeChip.new("a", [], four_blocks) {
  var model = Model {}
  for block in 0..4 {
    if markers[block] is some(marker) {
      Chip.set_marker(block, marker)
      if marker != 255 { model.add(block, :factory_mark) }
    }
  }

  var records: List<ScanRecord> = [scan(), scan()]
  for step in steps {
    match step {
      :erase(holder, block) => {
        expect outcome(() => records[Int(holder)].erase(block)) == model.write(block, :erase_failed)
      }
      :program(holder, block) => {
        expect outcome(() => records[Int(holder)].program(block, 0, [0, 0]))
          == model.write(block, :program_failed)
      }
      :carry_over(holder, source, destination) => {
        edit record = records[Int(holder)]
        if source == destination {
          expect record.carry_over(source, destination, 1) fails :same_block(source)
        } else {
          // A worn block fails the erase first, and a dead source only matters if it's read.
          pages = if Chip.unreadable.has(source) { 0 } else { 4 }
          expect outcome(() => record.carry_over(source, destination, pages))
            == model.write(destination, :erase_failed)
        }
      }
      :retire(holder, block, reason) => {
        records[Int(holder)].retire(block, reason)
        model.add(block, :retired(reason))
        expect records[Int(holder)].cause(block) == model.cause(block)
      }
      :restart(holder) => records[Int(holder)] = scan()
      :fade(block) => Chip.set_marker(block, 255)
      :wear_out(block) => {
        Chip.failing_erases.add(block)
        Chip.failing_programs.add(block)
        model.worn.push(block)
      }
      :stop_reading(block) => {
        Chip.unreadable.add(block)
        if model.cause(block) is none { failed_scan().list() }
        model.add(block, :retired(:read_failed))
      }
    }

    expect Chip.erased == model.erased
    expect scan().bad_blocks() == model.bad.sorted_by(entry => entry.block)
  }
}

type Trouble =
  | erase(Block)
  | carry_over(Block, Block)
  | retire(Block)
  | restart
  | fade(Block)
  | store_is(Bool, Bool)
  | chip_is_connected(Bool)

// This one doesn't say what each call should do, only what must never come of them.
test "whatever goes wrong, a factory-bad block isn't erased" (
  marked: Block,
  troubles: List<Trouble>,
) with Chip = FakeChip.new("a", [], four_blocks) {
  Chip.set_marker(marked, 0)
  var record = scan()
  for trouble in troubles {
    match trouble {
      :erase(block) => record.erase(block) catch _ {}
      :carry_over(source, destination) => record.carry_over(source, destination, 4) catch _ {}
      :retire(block) => record.retire(block, :worn_out) catch _ {}
      :restart => {
        record = scan() catch _ { continue }
      }
      :fade(block) => Chip.set_marker(block, 255)
      :store_is(is_readable, is_writable) => {
        Store.is_readable = is_readable
        Store.is_writable = is_writable
      }
      :chip_is_connected(is_connected) => Chip.is_connected = is_connected
    }

    expect not Chip.erased.has(marked)
    expect record.cause(marked) == :factory_mark
  }
}

type Mishap =
  | erase(Block)
  | program(Block)
  | carry_over(Block, Block)
  | retire(Block, Reason)
  | store_is(Bool, Bool)
  | wipe_store

test "whatever the store does, a record doesn't write to a block that it was asked to retire" (
  mishaps: List<Mishap>,
) with Chip = FakeChip.new("a", [], four_blocks) {
  var record = scan(), retired = Set<Size>()
  for mishap in mishaps {
    before = writes()
    match mishap {
      :erase(block) => record.erase(block) catch _ {}
      :program(block) => record.program(block, 0, "x") catch _ {}
      :carry_over(source, destination) => record.carry_over(source, destination, 4) catch _ {}
      :retire(block, reason) => {
        record.retire(block, reason) catch StoreFault(_) {}
        retired.add(block)
      }
      :store_is(is_readable, is_writable) => {
        Store.is_readable = is_readable
        Store.is_writable = is_writable
      }
      :wipe_store => Store.causes.clear()
    }

    if mishap is :erase(block) | :program(block) | :carry_over(_, block) and retired.has(block) {
      expect writes() == before
    }
  }
}
