// Runs a chip that keeps its own table through a generated life. This doesn't say what each call
// should do, only what must never come of them.

import factory_marks {
  BadBlock, Cause, Chip, ChipFault, ChipInfo, ChipRecord, FakeChip, GoodBlock, Memory, Progress,
  Ram, Reason, StoreFault, UnlistedBlock, WentBad, start,
}
import ../support/on_chip { table_after_restart }
import ../support/seven_blocks { Block, Own, Reserved, Writes, seven_blocks }
import ../support/writes { writes }

const reserved: List<Size> = [3, 4, 5, 6]

type Holder = boot_loader | file_system

// A chip that stops the test at any write which breaks the rules.
type Watched {
  chip: FakeChip,
  saved: Map<Size, Cause> = Map(),        // The entries that have been in two copies.
  programmed: Set<(Size, Size)> = Set(),  // By block and page, since the block's last whole erase.
}

Watched is Chip {
  fn identify(edit self) -> ChipInfo fails ChipFault {
    with Chip = edit @chip { Chip.identify() }
  }

  fn read_data(edit self, block: Size, page: Size) -> List<u8> fails ChipFault {
    with Chip = edit @chip { Chip.read_data(block, page) }
  }

  fn read_spare(edit self, block: Size, page: Size) -> List<u8> fails ChipFault {
    with Chip = edit @chip { Chip.read_spare(block, page) }
  }

  fn erase(edit self, target: GoodBlock) -> Chip.erase fails ChipFault {
    if @saved.has(target.block) { panic("listed block {target.block} was erased") }
    outcome = with Chip = edit @chip { Chip.erase(target) }
    if outcome is :done { @programmed.retain(address => address.0 != target.block) }
    outcome
  }

  fn program(edit self, target: GoodBlock, page: Size, data: [u8], spare: [u8]) -> Chip.program
      fails ChipFault {
    if @saved.has(target.block) { panic("listed block {target.block} was programmed") }
    if not @programmed.add((target.block, page)) { panic("a page was programmed twice") }
    if spare.any(byte => byte != 0xff) { panic("a spare area was programmed") }
    with Chip = edit @chip { Chip.program(target, page, data, spare) }
  }
}

// The table of a start that can't write, sees no marks and finds no copy in the hidden blocks or
// the unreadable ones, or none if it fails. This only changes a copy of the chip.
fn table_on(chip: FakeChip, hidden: [Size]) -> List<BadBlock>? {
  var trial = chip
  trial.is_write_protected = true
  trial.unreadable_data.clear()
  for block in hidden + chip.unreadable_data.keys() { trial.set_data_byte(block, 0, 0, 0) }
  for block in 0..7 { trial.set_marker(block, 0xff) }
  with Chip = edit trial { table_after_restart() } catch _ { none }
}

fn gives(chip: FakeChip, hidden: [Size], entries: Map<Size, Cause>) -> Bool {
  table_on(chip, hidden) is some(listed)
    and entries.all((block, cause) => listed.has(BadBlock { block, cause }))
}

fn has_two_copies(chip: FakeChip, entries: Map<Size, Cause>) -> Bool {
  reserved.count(block => gives(chip, reserved.filter(other => other != block), entries)) >= 2
}

type Call =
  | retire(Holder, Block, Reason)
  | erase(Holder, Own)
  | carry_over(Holder, Own, Own)
  | start(Holder)

type Step =
  | call(Call)
  | cut(Call, Writes, Progress)
  | restart
  | mark(Block)
  | fade(Block)
  | fail_erases(Block)
  | fail_programs(Reserved)
  | damage(Reserved)
  | hide(Reserved)
  | show_all

type Life = List<Step> where it.size <= 30

test "no cut or lost copy loses a saved entry, changes its cause or stops a start" (steps: Life)
    with Chip = Watched { chip: FakeChip.new("a", [], seven_blocks) }, Memory = Ram.new() {
  set_time_limit(120s)
  var records = [start(set_up: true), start()], may_be_bad = Set<Size>()
  for step in steps {
    var promised: Size? = none
    if step is :cut(_, writes, progress) { Chip.chip.cut_power(writes, progress) }

    match step {
      :call(call) | :cut(call, _, _) => {
        if call is :retire(_, block, _) { may_be_bad.add(block) }
        if call is :carry_over(_, source, _) { Chip.chip.set_data_byte(source, 0, 0, 0) }

        promised = make(call, edit records, edit may_be_bad)
      }
      :restart => {}
      :mark(block) => {
        may_be_bad.add(block)
        Chip.chip.set_marker(block, 0)
      }
      :fade(block) => Chip.chip.set_marker(block, 0xff)
      :fail_erases(block) => {
        may_be_bad.add(block)
        Chip.chip.failing_erases.add(block)
      }
      :fail_programs(block) => {
        may_be_bad.add(block)
        Chip.chip.failing_programs.add(block)
      }

      // Either copy may be lost, but not both.
      :damage(block) => if has_two_copies(Chip.chip, Chip.saved) {
        Chip.chip.set_data_byte(block, 0, 0, 0)
      }
      :hide(block) => if has_two_copies(Chip.chip, Chip.saved) {
        Chip.chip.unreadable_data.add(block)
      }
      :show_all => Chip.chip.unreadable_data.clear()
    }

    must_restart = step is :restart or not Chip.chip.has_power
    Chip.chip.restore_power()
    expect gives(Chip.chip, [], Chip.saved)

    if must_restart {
      Memory.restart()
      var listed = Set<Size>()
      records = ([start_anyway(edit listed), start()]) catch StoreFault(_) {
        // Only a new mark or listing that can't be saved may stop a start, and the life is over.
        expect not listed.is_empty() or List.filled_by(7, block => Size(block)).any(block => {
          Chip.read_spare(block, 0)[0] != 0xff and not Chip.saved.has(block)
        })

        return
      }

      may_be_bad.add_all(listed)
      expect Chip.saved.all((block, cause) => records[0].cause(block) == cause)
    }

    expect records.all(record => record.bad_blocks().all(entry => may_be_bad.has(entry.block)))
    for entry in (table_on(Chip.chip, []) else panic("the table is lost")) {
      expect may_be_bad.has(entry.block)
      if Chip.saved.has(entry.block) { continue }
      if has_two_copies(Chip.chip, Map.of_pairs([(entry.block, entry.cause)])) {
        Chip.saved[entry.block] = entry.cause
      }
    }

    if promised is some(block) { expect Chip.saved.has(block) }
  }
}

fn is_hidden(block: Size) -> Bool {
  _ = Chip.read_data(block, 0) catch _ { return true }
  false
}

// Starts, and lists each block that's named for as long as two table blocks can't be read.
fn start_anyway(edit listed: Set<Size>) -> ChipRecord {
  loop {
    return start() catch UnlistedBlock(unlisted) {
      hidden = reserved.filter(block => is_hidden(block))
      expect unlisted.problem is :may_hide_table(_) and hidden.has(unlisted.block)
      expect hidden.any(other => other > unlisted.block)
      unlisted.list_in_memory()
      listed.add(unlisted.block)
      continue
    }
  }
}

// Returns the block that the call says is now in both copies, if any.
fn make(call: Call, edit records: [ChipRecord], edit may_be_bad: Set<Size>) -> Size? {
  match call {
    :retire(holder, block, reason) => {
      records[Int(holder)].retire(block, reason) catch StoreFault(_) { return none }
      return block
    }
    :erase(holder, block) => records[Int(holder)].erase(block) catch failure {
      if failure is WentBad(_) { return block }
    }
    :carry_over(holder, source, destination) => {
      records[Int(holder)].carry_over(source, destination, 4) catch failure {
        if failure is WentBad(_) { return destination }
      }
    }
    :start(holder) => {
      records[Int(holder)] = start_anyway(edit may_be_bad) catch StoreFault(_) { return none }
    }
  }

  none
}
