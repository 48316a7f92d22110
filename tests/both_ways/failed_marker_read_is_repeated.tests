// A read of a marker fails, and the next one may work.

import factory_marks {
  BadBlock, Chip, FakeChip, Geometry, UnlistedBlock, scan, scan_in_order, start,
}
import ../support/either_record { either_record }
import ../support/entries { factory_bad, retired }
import ../support/glitchy { Glitchy }
import ../support/on_chip { geometry, new_chip }

with factory_marks

test "one scan or start is enough, though the first read of every marker fails"
    with Chip = FakeChip.new("a", [], Geometry { ..geometry, blocks: 4096 }) {
  record = either_record()
  var driver = Glitchy {}
  for block in 0..4096 { driver.spare_reads[block] = [:fault] }
  with Chip = edit driver { expect record.table_after_restart() == [] }
}

test "a marker that shows a mark isn't read again, even after a failed read" {
  var driver = Glitchy {}
  driver.spare_reads[5] = if each(false, true) { [:fault, :flip(0)] } else { [:flip(0)] }
  with Chip = edit driver { expect either_record().bad_blocks() == factory_bad([5]) }
}

type Block = Int where 0 <= it < 16
type Own = Int where 0 <= it < 12
type Way = scan | scan_in_order(List<Block>) | set_up

// Lists every block that it's told of, with no second try.
fn table_of_hasty_firmware(way: Way) -> List<BadBlock> {
  loop {
    return match way {
      :scan => scan().bad_blocks()
      :scan_in_order(first) => {
        scan_in_order(first.map(block => Size(block)) + List.filled_by(16, at => Size(at)))
          .bad_blocks()
      }
      :set_up => start(set_up: true).bad_blocks()
    } catch UnlistedBlock(unlisted) {
      if way is :set_up { unlisted.list_in_memory() } else { unlisted.list() }
      continue
    }
  }
}

// A failed read, and how many of that block's reads work before it.
type Gap = Int where 0 <= it < 3
data PassingFault { block: Block, gap: Gap }

test "whichever reads fail and then work, just the marked blocks and the dead one are listed" (
  way: Way,
  marked: Set<Own>,
  dead: Block?,
  faults: List<PassingFault>,
) with Chip = new_chip() {
  var expected = List<BadBlock>()
  for block in 0..16 {
    if Own.of(block) is some(own) and marked.has(own) { Chip.set_marker(block, 0) }
    if dead == block {
      Chip.unreadable.add(block)
      expected.push(retired(block, :read_failed))
    } else if Chip.read_spare(block, 0)[0] == 0 {
      expected += factory_bad([block])
    }
  }

  var driver = Glitchy {}
  for fault in faults {
    edit coming = driver.spare_reads.get_or_insert(fault.block, [])
    coming.grow_by(fault.gap, none)
    coming.extend([:fault, none])
  }

  with Chip = edit driver { expect table_of_hasty_firmware(way) == expected }
}
