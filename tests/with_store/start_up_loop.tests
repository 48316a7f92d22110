// The start-up loop that README.md shows. If you change it in one place, change it in the other.

import factory_marks { Chip, ChipFault, FakeChip, ScanRecord, Store, StoreFault, UnlistedBlock }
import tasks
import ../support/entries { factory_bad, retired }
import ../support/glitchy { shaky_markers }

with factory_marks

fn start_up() -> ScanRecord {
  var retried = Set<Size>()
  loop {
    return factory_marks.scan() catch UnlistedBlock(unlisted) {
      // A read fault may pass, so its block gets a second try. A mark may fade, so it doesn't.
      may_pass = unlisted.problem is :unreadable(_) and retried.add(unlisted.block)
      if not may_pass { keep_listing(unlisted) }
      continue
    }
  }
}

// The failure may be all that's left of a mark, so this holds it until the block is listed.
fn keep_listing(unlisted: UnlistedBlock) {
  loop {
    return unlisted.list() catch failure {
      Log.line("can't list block {unlisted.block} yet: {failure}")
      if tasks.sleep(1s) is not :woke { fail unlisted }
      continue
    }
  }
}

test "start-up gets past dead blocks" with Chip = FakeChip.new("a", [3]) {
  Chip.unreadable = Set.of([5, 12])
  expect start_up().bad_blocks()
    == factory_bad([3]) + [retired(5, :read_failed), retired(12, :read_failed)]
}

test "start-up loses no block to one failed read, or to one failed scan" {
  for _ in 0..each(1..=3) {
    Chip.read_spare.answer_next(ChipFault { reason: "too many bit errors" })
  }

  expect start_up().bad_blocks() == []
}

test "start-up lists no block whose failed reads always pass" {
  with Chip = shaky_markers() { expect start_up().bad_blocks() == [] }
}

test "start-up keeps a mark that fades while the store is down" {
  // Only the first read of block 0 shows its mark.
  Chip.read_spare.answer_next(List.filled(8, u8(0)))
  for _ in 0..each(1..=3) { Store.put.answer_next(StoreFault { reason: "no answer" }) }
  expect start_up().bad_blocks() == factory_bad([0])
}

test "start-up fails if there's no chip" {
  Chip.is_connected = false
  expect start_up() fails ChipFault { .. }
}
