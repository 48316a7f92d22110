// Several tasks share one chip and one store, and each holds a record of its own.

import factory_marks {
  BadBlock, Cause, Chip, ChipFault, ChipInfo, FakeChip, FakeStore, Geometry, GoodBlock, Memory,
  Reason, SharedRam, Store, StoreFault, UnlistedBlock, WentBad, scan, small_geometry, start,
}
import tasks
import ../support/either_record { Record, either_record }
import ../support/entries { factory_bad, retired }
import ../support/on_chip { holders, new_chip }

shared type Board { chip: FakeChip, store: FakeStore = FakeStore {}, saved: List<Size> = [] }

Board is Chip {
  fn identify(self) -> ChipInfo { @chip.info }

  fn read_data(edit self, block: Size, page: Size) -> List<u8> fails ChipFault {
    with Chip = edit @chip { Chip.read_data(block, page) }
  }

  fn read_spare(edit self, block: Size, page: Size) -> List<u8> fails ChipFault {
    with Chip = edit @chip { Chip.read_spare(block, page) }
  }

  fn erase(edit self, target: GoodBlock) -> Chip.erase fails ChipFault {
    with Chip = edit @chip { Chip.erase(target) }
  }

  fn program(edit self, target: GoodBlock, page: Size, data: [u8], spare: [u8]) -> Chip.program
      fails ChipFault {
    with Chip = edit @chip { Chip.program(target, page, data, spare) }
  }
}

Board is Store {
  fn get(edit self, serial: Str, block: Size) -> Cause? fails StoreFault {
    with Store = edit @store { Store.get(serial, block) }
  }

  fn put(edit self, serial: Str, block: Size, cause: Cause) fails StoreFault {
    @saved.push(block)
    with Store = edit @store { Store.put(serial, block, cause) }
  }
}

with Chip, Store = Board { chip: FakeChip.new("a", [1], Geometry { ..small_geometry, blocks: 3 }) }

// Returns the cause that the task's record ends up with for block 2.
fn start_up(reason: Reason) -> Cause? {
  var record = scan()
  Chip.chip.set_marker(1, 0xff)
  _ = tasks.sleep(1ms)
  record.retire(2, reason)
  _ = tasks.sleep(1ms)
  record.erase(0)
  expect record.erase(1) fails :bad_block(_)
  expect record.erase(2) fails :bad_block(_)
  record.cause(2)
}

test "tasks that scan, retire and erase at the same time agree on one table" {
  reasons: List<Reason> = [:worn_out, :read_failed, :program_failed]
  causes = simulate(only: [], () => tasks.map(reasons, reason => start_up(reason)))
  expect Chip.chip.erased == [0, 0, 0]
  expect Store.saved == [1, 2]
  record = scan()
  expect record.cause(1) == :factory_mark
  expect causes.all(cause => cause is some(:retired(_)) and cause == record.cause(2))
}

// Lists the block that its first scan names, unless another task has already.
fn recover() -> List<BadBlock> {
  record = scan() catch UnlistedBlock(unlisted) {
    _ = tasks.sleep(1ms)
    unlisted.list()
    scan()
  }

  record.bad_blocks()
}

test "tasks that list the same block at the same time save it once" {
  Chip.chip.unreadable.add(2)
  tables = simulate(only: [], () => tasks.map([0, 1, 2], _ => recover()))
  expect Store.saved == [1, 2]
  expect scan().cause(2) == :retired(:read_failed)
  expect tables == List.filled(3, scan().bad_blocks())
}

// Returns the table that the task's record ends up with.
fn use_chip_table(own: Size, reason: Reason) -> List<BadBlock> {
  var record = start(set_up: true)
  Chip.chip.set_marker(3, 0xff)
  for block in [own, 7, 12] {
    _ = tasks.sleep(1ms)
    record.retire(block, reason)
  }

  _ = tasks.sleep(1s)
  for block in [0, 1, 2, 3, 7] { expect record.erase(block) fails :bad_block(_) }
  record.bad_blocks()
}

test "tasks that set up and retire at the same time agree on the chip's own table"
    with Chip = Board { chip: new_chip([3]) }, Memory = SharedRam.new() {
  jobs: List<(Size, Reason)> = [(0, :worn_out), (1, :read_failed), (2, :program_failed)]
  tables = simulate(only: [], () => tasks.map(jobs, ((own, reason)) => use_chip_table(own, reason)))
  expect tables[0].map(entry => entry.block) == [0, 1, 2, 3, 7, 12]
  expect tables.all(entries => entries == tables[0])
  expect holders(Chip.chip, tables[0]) == [13, 14]
}

// Returns the table that the task's record ends up with.
fn move_marked_block(first: Record, destination: Size) -> List<BadBlock> {
  var record = first.another()
  _ = tasks.sleep(1ms)
  Chip.chip.set_marker(3, 0)
  _ = tasks.sleep(1ms)
  record.carry_over(3, destination, 1)
  _ = tasks.sleep(1ms)
  expect record.erase(3) fails :bad_block(_)
  record.bad_blocks()
}

test "tasks that read the same mark at the same time save it once"
    with Chip, Store = Board { chip: new_chip() }, Memory = SharedRam.new() {
  first = either_record()
  destinations: List<Size> = [4, 5, 6]
  tables = simulate(only: [], () => tasks.map(destinations, to => move_marked_block(first, to)))
  expect tables == List.filled(3, factory_bad([3])) and Store.saved.size <= 1
  Chip.chip.set_marker(3, 0xff)
  expect first.table_after_restart() == factory_bad([3])
}

// Tries block 7 first, as the other tasks do. Returns whether this is the task that saw it go bad.
fn move_block(first: Record, source: Size) -> Bool {
  var record = first.another(), saw_it_fail = false
  record.program(source, 0, "from {source}")
  _ = tasks.sleep(1ms)
  record.carry_over(source, 7, 1) catch failure { saw_it_fail = failure is WentBad(_) }

  _ = tasks.sleep(1ms)
  record.carry_over(source, source + 4, 1)
  saw_it_fail
}

test "tasks that carry pages over at the same time write to a failing block once"
    with Chip, Store = Board { chip: new_chip() }, Memory = SharedRam.new() {
  first = either_record()
  Chip.chip.failing_programs.add(7)
  sources: List<Size> = [0, 1, 2]
  saw_it_fail = simulate(only: [], () => tasks.map(sources, source => move_block(first, source)))
  expect saw_it_fail.count(saw => saw) == 1 and Chip.chip.erased.count(block => block == 7) == 1
  expect sources.all(source => Chip.read_data(source + 4, 0).starts_with("from {source}"))
  expect first.table_after_restart() == [retired(7, :program_failed)]
}
