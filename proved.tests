import ./factory_marks { ChipInfo, FakeStore, Geometry, GoodBlock }

// Block 1 has a mark, and block 2 can't be written. A tested claim is also tried on generated
// providers, and a generated FakeChip may have more blocks than there's memory for.
type ThreeBlocks {}

ThreeBlocks is Chip {
  fn identify(self) -> ChipInfo {
    geometry = Geometry { blocks: 3, pages_per_block: 1, data_size: 1, spare_size: 1 }
    ChipInfo { serial: "a", geometry }
  }

  fn read_data(self, _block: Size, _page: Size) -> List<u8> { [0xff] }

  fn read_spare(self, block: Size, _page: Size) -> List<u8> {
    [if block == 1 { 0 } else { 0xff }]
  }

  fn erase(self, target: GoodBlock) -> Chip.erase {
    if target.block == 2 { :failed } else { :done }
  }

  fn program(self, target: GoodBlock, _page: Size, _data: [u8], _spare: [u8]) -> Chip.program {
    if target.block == 2 { :failed } else { :done }
  }
}

with Chip = ThreeBlocks {}

// Block 0 was retired. Nothing that's put is kept, so each scan finds the same.
type FixedStore {}

FixedStore is Store {
  fn get(self, _serial: Str, block: Size) -> Cause? {
    if block == 0 { :retired(:worn_out) } else { none }
  }

  fn put(self, _serial: Str, _block: Size, _cause: Cause) {}
}

fn scan_both_ways() -> (ScanRecord, ScanRecord) {
  tested claim chip_is_steady() and store_is_steady()

  scan_twice([0, 1, 2], [2, 1, 0])
}

test "two real scans meet the claim's conditions" with Store = FixedStore {} {
  (one, other) = scan_both_ways()
  expect one.bad_blocks().map(entry => entry.cause) == [:retired(:worn_out), :factory_mark]
  expect other.bad_blocks() == one.bad_blocks()
}

fn live_on_a_sound_store(block: Size, steps: [Step]) -> ScanRecord {
  tested claim store_remembers("a", block) and store_has_one_cause("a", block)

  live("a", block, [], steps)
}

const every_kind_of_step: List<Step> = [
  :scan,
  :retire(0, 0, :worn_out),
  :program(0, 2, 0, [7], []),
  :restart,
  :scan_in_order([2, 1, 0]),
  :erase(0, 1),
]

test "a real life meets the claims' conditions" (more: List<Step>) with Store = FakeStore {} {
  record = live_on_a_sound_store(each(0..3), every_kind_of_step + more)
  expect record.bad_blocks().map(entry => entry.cause)
    == [:retired(:worn_out), :factory_mark, :retired(:program_failed)]
}

fn live_on_three_blocks() {
  spec chip = ThreeBlocks {}.identify()

  tested claim if Store.get never failed and Store.put never failed {
    store_remembers("a", 1) and has_shown_mark(chip, 1)
  }

  live_on_one_chip(ThreeBlocks {}.identify(), 1, [], every_kind_of_step)
}

test "a real life on one chip meets the claims' conditions" with Store = FakeStore {} {
  live_on_three_blocks()
  expect Chip.erase never called and Chip.program.calls.size == 1
}
