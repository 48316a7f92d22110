// A read of a table block's data goes wrong, and the next one is right.

import factory_marks {
  Chip, ChipRecord, FakeChip, Geometry, Memory, Progress, Ram, StoreFault, start,
}
import ../support/entries { factory_bad, retired, worn_6 }
import ../support/glitchy { Glitch, Glitchy, glitch_in_data }
import ../support/on_chip { geometry, new_chip, table_after_restart }
import ../support/seven_blocks { Block, Reserved, Writes, seven_blocks }
import ../support/writes { writes }

with Chip = new_chip(), Memory = Ram.new()

fn each_glitch() -> Glitch { each(:fault, :flip(9), :too_short, :too_long) }

test "a start doesn't take an old copy for the table, after a cut has left one that's current" {
  var record = start(set_up: true)
  Chip.failing_erases.add(12)
  record.retire(6, :worn_out)
  Chip.set_marker(3, 0)
  Memory.restart()
  record = start()
  Chip.set_marker(3, 0xff)
  Chip.cut_power(0, :done)
  expect record.retire(7, :worn_out) fails StoreFault { .. }
  Chip.restore_power()

  erases = Chip.erased.size
  var driver = glitch_in_data(14, each_glitch())
  for _ in 0..2 {
    Memory.restart()
    record = with Chip = edit driver { start() }
    expect record.bad_blocks() == factory_bad([3]) + [worn_6, retired(12, :erase_failed)]
    for block in [3, 6] { expect record.erase(block) fails :bad_block(_) }
  }

  expect not Chip.erased[erases..].has(14)
}

test "a start doesn't erase the copy in the last good table block" with Chip = new_chip([15]) {
  var record = start(set_up: true)
  Chip.failing_erases.add(12)
  record.retire(6, :worn_out)
  Chip.failing_programs.add(13)
  expect record.retire(7, :worn_out) fails StoreFault { .. }
  _ = table_after_restart()

  erases = Chip.erased.size
  entries = with Chip = glitch_in_data(14, each_glitch()) { table_after_restart() }
  expect entries.map(entry => entry.block) == [6, 12, 13, 15]
  expect not Chip.erased[erases..].has(14)
}

test "a retire doesn't erase the last whole copy" with Chip = new_chip([3]) {
  var record = start(set_up: true)
  record.retire(6, :worn_out)
  Chip.set_marker(3, 0xff)
  Chip.cut_power(2, :done)
  expect record.retire(7, :worn_out) fails StoreFault { .. }
  Chip.restore_power()

  erases = Chip.erased.size
  Chip.cut_power(0, :done)
  with Chip = glitch_in_data(12, each_glitch()) {
    expect record.retire(7, :worn_out) fails StoreFault { .. }
  }

  Chip.restore_power()
  expect not Chip.erased[erases..].has(12)
  expect table_after_restart() == factory_bad([3]) + [worn_6, retired(7, :worn_out)]
}

test "a copy is found though every other read of it goes wrong"
    with Chip = FakeChip.new("a", [3], Geometry { ..geometry, data_size: each(8, 64) }) {
  _ = start(set_up: true)
  Chip.set_marker(3, 0xff)
  Chip.set_data_byte(13, 0, 0, 0)

  var driver = Glitchy {}
  (glitch, parity) = (each_glitch(), each(0, 1))
  driver.data_reads[12] = List.filled_by(20, at => if at % 2 == parity { glitch } else { none })
  expect (with Chip = edit driver { table_after_restart() }) == factory_bad([3])
  expect Chip.erased == [12, 13, 13]
}

type Call = retire(Block) | erase(Block) | start(Bool) | restart

type Board { chip: FakeChip, ram: Ram, record: ChipRecord }

fn Board.new() -> Board {
  var chip = FakeChip.new("a", [], seven_blocks), ram = Ram.new()
  record = with Chip = edit chip, Memory = edit ram { start(set_up: true) }
  Board { chip, ram, record }
}

// Returns the call's failure, or else the record's table.
fn Board.answer(edit self, call: Call, take driver: Glitchy) -> Text {
  with Chip = edit @chip, Chip = edit driver, Memory = edit @ram {
    match call {
      :retire(block) => @record.retire(block, :worn_out)
      :erase(block) => @record.erase(block)
      :start(set_up) => @record = start(set_up)
      :restart => {
        Memory.restart()
        @record = start()
      }
    }
  } catch failure {
    return "{failure}"
  }

  "{@record.bad_blocks()}"
}

// A bad read, and how many right ones of that block come before it.
type Gap = Int where 0 <= it < 4
data BadRead { block: Reserved, gap: Gap, glitch: Glitch }

// The read after each bad one is right. A block may fail or have the wrong size any number of
// times, but gives wrong bytes just once.
fn driver_with(bad_reads: [BadRead]) -> Glitchy {
  var driver = Glitchy {}, has_lied = Set<Size>()
  for bad in bad_reads {
    if bad.glitch is :flip(_) | :from(_) and not has_lied.add(bad.block) { continue }
    edit coming = driver.data_reads.get_or_insert(bad.block, [])
    coming.grow_by(bad.gap, none)
    coming.extend([bad.glitch, none])
  }

  driver
}

type BadReads = List<BadRead> where it.size <= 12

type Step =
  | call(Call, BadReads)
  | cut(Writes, Progress)
  | mark(Block)
  | fade(Block)
  | fail_erases(Block)
  | fail_programs(Reserved)
  | damage(Reserved)
  | hide(Reserved)
  | show_all

type Life = List<Step> where it.size <= 30

test "a bad read changes no answer and no write, if the next is right" (steps: Life) {
  var steady = Board.new(), shaky = Board.new()
  for step in steps {
    match step {
      :call(call, bad_reads) => {
        expect shaky.answer(call, driver_with(bad_reads)) == steady.answer(call, Glitchy {})
        expect shaky.record.bad_blocks() == steady.record.bad_blocks()
        expect shaky.chip == steady.chip
        steady.chip.restore_power()
      }
      :cut(writes, progress) => steady.chip.cut_power(writes, progress)
      :mark(block) => steady.chip.set_marker(block, 0)
      :fade(block) => steady.chip.set_marker(block, 0xff)
      :fail_erases(block) => steady.chip.failing_erases.add(block)
      :fail_programs(block) => steady.chip.failing_programs.add(block)
      :damage(block) => steady.chip.set_data_byte(block, 0, 0, 0)
      :hide(block) => steady.chip.unreadable_data.add(block)
      :show_all => steady.chip.unreadable_data.clear()
    }

    shaky.chip = steady.chip
  }
}
