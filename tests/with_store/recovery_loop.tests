// The recovery from a failed program that README.md shows. If you change it in one place, change it
// in the other.

import factory_marks { Chip, ChipFault, FakeChip, Refusal, ScanRecord, WentBad, scan }
import ../support/entries { factory_bad, retired }

with factory_marks

// Programs a page, and returns the block that now has it and the pages before it.
fn program_or_move(
  edit record: ScanRecord,
  edit free_blocks: List<Size>,
  block: Size,
  page: Size,
  data: [u8],
  spare: [u8],
) -> Size {
  var target = block
  loop {
    {
      // The pages always come from the first block, since a later one may have only some of them.
      if target != block { record.carry_over(block, target, page) }
      record.program(target, page, data, spare)
    } catch failure {
      if failure is not WentBad(_) | Refusal(:bad_block(_)) { fail failure }
      target = free_blocks.pop() else fail failure
      continue
    }

    return target
  }
}

test "a program that works stays in its block" {
  var record = scan(), free_blocks: List<Size> = [5]
  expect program_or_move(edit record, edit free_blocks, 4, 0, "ab", []) == 4
  expect free_blocks == [5] and Chip.erased == []
}

test "a failed program moves its block, past those that are bad or go bad"
    with Chip = FakeChip.new("a", [5]) {
  var record = scan(), free_blocks: List<Size> = [9, 8, 7, 6, 5]
  record.program(4, 0, "ab", [255, 1])
  Chip.failing_programs = Set.of([4, 7])
  Chip.failing_erases.add(6)

  expect program_or_move(edit record, edit free_blocks, 4, 1, "cd", [2]) == 8
  expect Chip.read_data(8, 0).starts_with("ab") and Chip.read_spare(8, 0).starts_with([255, 1])
  expect Chip.read_data(8, 1).starts_with("cd") and Chip.read_spare(8, 1).starts_with([2])
  expect free_blocks == [9]
  expect scan().bad_blocks()
    == [retired(4, :program_failed)]
      + factory_bad([5])
      + [retired(6, :erase_failed), retired(7, :program_failed)]
}

test "recovery fails when the free blocks run out" {
  var record = scan(), free_blocks: List<Size> = [5]
  Chip.failing_programs = Set.of([4, 5])
  expect program_or_move(edit record, edit free_blocks, 4, 0, "ab", []) fails WentBad {
    block: 5,
    ..,
  }
}

test "recovery doesn't use up the free blocks on a source that can't be read" {
  var record = scan(), free_blocks: List<Size> = [6, 5]
  Chip.failing_programs.add(4)
  Chip.unreadable.add(4)
  expect program_or_move(edit record, edit free_blocks, 4, 1, "cd", []) fails ChipFault { .. }
  expect free_blocks == [6]
}
