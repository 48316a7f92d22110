// A claim whose condition is never met proves nothing, so these check that real runs meet them.
// Each helper takes a record, which can't be generated, so that its claim is tried on the fakes
// alone, and not on made-up answers.

import ./factory_marks { FakeChip, FakeStore, Geometry, scan, small_geometry }

with Chip = FakeChip.new("a", [1], Geometry { ..small_geometry, blocks: 3 })

// Block 0 was retired. Nothing that's put is kept, so each scan finds the same.
type FixedStore {}

FixedStore is Store {
  fn get(self, _serial: Str, block: Size) -> Cause? {
    if block == 0 { :retired(:worn_out) } else { none }
  }

  fn put(self, _serial: Str, _block: Size, _cause: Cause) {}
}

fn both_orders_agree_with(record: ScanRecord) -> Bool {
  tested claim chip_is_steady() and store_is_steady()

  (one, other) = scan_twice([0, 1, 2], [2, 1, 0])
  one.bad_blocks() == record.bad_blocks() and other.bad_blocks() == record.bad_blocks()
}

test "two real scans meet the claim's conditions" with Store = FixedStore {} {
  record = scan()
  expect record.bad_blocks().map(entry => entry.cause) == [:retired(:worn_out), :factory_mark]
  expect both_orders_agree_with(record)
}

const every_kind_of_step: List<Step> = [
  :scan,
  :retire(0, 0, :worn_out),
  :program(1, 2, 0, [7], []),
  :carry_over(0, 1, 0, 4),
  :restart,
  :scan_in_order([2, 1, 0]),
  :erase(0, 1),
]

fn live_with(take record: ScanRecord, block: Size, steps: [Step]) -> ScanRecord {
  tested claim store_remembers("a", block) and store_has_one_cause("a", block)

  live("a", block, [record], steps)
}

test "a real life meets the claims' conditions" (more: List<Step>) with Store = FakeStore {} {
  Chip.failing_programs.add(2)
  record = live_with(scan(), each(0..3), every_kind_of_step + more)
  expect record.bad_blocks().map(entry => entry.cause)
    == [:retired(:worn_out), :factory_mark, :retired(:program_failed)]
}

test "a real life lists a block that its scan couldn't read" with Store = FakeStore {} {
  record = scan()
  Chip.unreadable.add(2)
  expect live_with(record, 2, [:scan, :list(0), :erase(0, 2)]).cause(2) == :retired(:read_failed)
  expect Chip.erased == []
}

fn live_on_one_chip_with(take record: ScanRecord, chip: ChipInfo) {
  tested claim store_remembers("a", 1) and has_shown_mark(chip, 1)

  live_on_one_chip(chip, 1, [record], every_kind_of_step)
}

test "a real life on one chip meets the claims' conditions" with Store = FakeStore {} {
  // A saved block isn't read, so the mark has to be new to the life's first scan.
  Chip.set_marker(1, 0xff)
  record = scan()
  Chip.set_marker(1, 0)

  live_on_one_chip_with(record, Chip.info)
  expect Chip.erase never called and Chip.program.calls.size == 1
}

fn live_after_unsaved_mark(take record: ScanRecord, chip: ChipInfo) {
  tested claim store_remembers("a", 1) and has_shown_mark(chip, 1)
  tested claim was_named_as_unsaved(chip, 1) and was_listed_on_request("a", 1)

  live_on_one_chip(chip, 1, [record], [:scan, :list(0), :erase(0, 1)])
}

test "a real life lists a mark that its scan couldn't save" with Store = FakeStore {} {
  Chip.set_marker(1, 0xff)
  record = scan()
  Chip.set_marker(1, 0)
  Store.put.answer_next(StoreFault { reason: "no answer" })

  live_after_unsaved_mark(record, Chip.info)
  expect Chip.erase never called
}

fn live_after_carry_over(take record: ScanRecord, chip: ChipInfo) {
  tested claim store_remembers("a", 2) and has_shown_mark(chip, 2)
  tested claim note_maybe_unsaved never called

  live_on_one_chip(chip, 2, [record], [:carry_over(0, 2, 0, 1), :erase(0, 2)])
}

test "a real life lists a mark that only a carry-over read" with Store = FakeStore {} {
  record = scan()
  Chip.set_marker(2, 0)
  live_after_carry_over(record, Chip.info)
  expect Chip.erased == [0]
}
