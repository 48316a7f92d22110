// A start sees a whole copy, but can't read other table blocks, which may have a newer one.

import factory_marks { BadBlock, Chip, Memory, Ram, StoreFault, UnlistedBlock, start }
import ../support/entries { factory_bad, retired, worn_6 }
import ../support/glitchy { Glitch, Glitchy }
import ../support/on_chip { failed_start, new_chip, start_up, table_after_restart }
import ../support/writes { writes }

with Chip = new_chip(), Memory = Ram.new()

test "an old copy isn't trusted while the two current ones can't be read" {
  marked: List<Size> = if each(true, false) { [15] } else { [] }
  for block in marked { Chip.set_marker(block, 0) }
  var record = start(set_up: true)
  for block in [12, 6] { record.retire(block, :worn_out) }
  Memory.restart()

  before = writes()
  Chip.unreadable_data = Set.of([13, 14])
  if each(false, true) { Chip.unreadable = Set.of([13, 14]) }
  for set_up in [false, true] {
    expect start(set_up) fails UnlistedBlock(unlisted) and unlisted.block == 13
    expect start_up(set_up) fails UnlistedBlock(unlisted) and unlisted.block == 13
  }

  Chip.unreadable_data.clear()
  Chip.unreadable.clear()
  expect start().bad_blocks() == [worn_6, retired(12, :worn_out)] + factory_bad(marked)
  expect writes() == before
}

test "a start that sees only an old copy leaves the two that it can't read" {
  var record = start(set_up: true)
  record.retire(12, :worn_out)
  Chip.unreadable_data = Set.of([13, 14])
  expect failed_start().block == 13

  Chip.unreadable_data.clear()
  expect table_after_restart() == [retired(12, :worn_out)]
}

test "firmware gets past two unreadable table blocks by listing one" {
  var record = start(set_up: true)
  record.retire(6, :worn_out)
  Memory.restart()

  Chip.unreadable_data = Set.of([14, 15])
  unlisted = failed_start()
  expect unlisted.block == 14 and unlisted.problem is :may_hide_table(_)
  expect "{unlisted}"
    == "block 14 of chip a couldn't be read, and may have a newer table: "
      + "block 14's data can't be read"

  unlisted.list_in_memory()
  expect start().bad_blocks() == [worn_6, retired(14, :read_failed)]
}

test "a table block whose data keeps the wrong size counts as unreadable" {
  var record = start(set_up: true)
  record.retire(6, :worn_out)
  Memory.restart()

  before = writes()
  unlisted = with Chip = driver_with([:sound, :sound, :wrong_size, :wrong_size]) { failed_start() }
  expect "{unlisted}"
    == "block 14 of chip a couldn't be read, and may have a newer table: "
      + "a data area had 63 bytes, not 64"
  expect writes() == before
}

test "one unreadable table block doesn't stop a start" {
  var record = start(set_up: true)
  record.retire(6, :worn_out)
  Memory.restart()

  Chip.unreadable_data.add(15)
  expect start().bad_blocks() == [worn_6]
}

test "a table block that's listed or marked doesn't count, wherever the scan stops" {
  var record = start(set_up: true)
  if each(false, true) { record.retire(15, :worn_out) } else { Chip.set_marker(15, 0) }
  Memory.restart()

  dead = each(5, 14)
  Chip.unreadable.add(dead)
  Chip.unreadable_data = Set.of([14, 15])
  expect failed_start().problem is :unreadable(_)
  expect start_up(false).bad_blocks().map(entry => entry.block) == [dead, 15]
}

test "a mark on an unreadable table block is held, though the scan stopped short of it" {
  _ = start(set_up: true)
  Memory.restart()

  Chip.set_marker(15, 0)
  Chip.unreadable.add(5)
  Chip.unreadable_data = Set.of([14, 15])
  unlisted = failed_start()
  expect unlisted.block == 5 and unlisted.problem is :unreadable(_)

  Chip.set_marker(15, 0xff)
  Chip.unreadable.clear()
  expect start().bad_blocks() == factory_bad([15])
}

test "the table block is named before a dead marker, and the marks that were read are held" {
  _ = start(set_up: true)
  Memory.restart()

  Chip.set_marker(3, 0)
  Chip.unreadable.add(5)
  Chip.unreadable_data = Set.of([13, 15])
  expect start_up(false) fails UnlistedBlock(unlisted) and unlisted.block == 13

  Chip.set_marker(3, 0xff)
  Chip.unreadable.clear()
  Chip.unreadable_data.clear()
  expect start().bad_blocks() == factory_bad([3])
}

type Reserved = Int where 12 <= it < 16
type Block = Int where 9 <= it < 16

// A retire leaves an old copy in a table block that it names, or that it can't read.
data Retire { block: Block, hidden: [Reserved?; 2] }
type History = List<Retire> where it.size <= 4

type Trouble = sound | data_fails | all_reads_fail | wrong_size

// A driver that has these troubles with the four table blocks, for longer than any start lasts.
fn driver_with(troubles: [Trouble]) -> Glitchy {
  var driver = Glitchy {}
  for at, trouble in troubles {
    if trouble is :sound { continue }
    glitch: Glitch = if trouble is :wrong_size { :too_short } else { :fault }
    driver.data_reads[12 + at] = List<Glitch?>.filled(100, glitch)
    if trouble is :all_reads_fail {
      driver.spare_reads[12 + at] = List<Glitch?>.filled(100, glitch)
    }
  }

  driver
}

test "whichever table blocks can't be read, start-up has every entry or gives no record" (
  history: History,
  troubles: [Trouble; 4],
) {
  var record = start(set_up: true)
  for retire in history {
    Chip.unreadable_data =
      Set.of(retire.hidden.filter_map(block => block).map(block => Size(block)))
    record.retire(retire.block, :worn_out) catch StoreFault(_) {}
  }

  // Only what's in both copies is promised, so the history ends with a save that works.
  Chip.unreadable_data.clear()
  record.retire(0, :worn_out) catch StoreFault(_) { return }
  saved = record.bad_blocks()
  Memory.restart()

  var driver = driver_with(troubles)
  given: List<BadBlock>? = with Chip = edit driver { start_up(false).bad_blocks() } catch _ { none }
  if given is some(entries) { expect saved.all(entry => entries.has(entry)) }

  kept = table_after_restart()
  expect saved.all(entry => kept.has(entry))
}
