// Firmware that formats a chip at each start, with a driver and a store of its own. Between the two
// starts a factory mark fades, and its block still isn't erased.

import factory_marks { Cause, Chip, ChipFault, ChipInfo, Geometry, GoodBlock, Store }

fn format_chip() {
  var record = factory_marks.scan()
  for block in 0..record.chip().geometry.blocks {
    record.erase(block) catch e {
      match e {
        // Neither of these is a reason to stop: the firmware does without the block.
        factory_marks.Refusal(:bad_block(_)) | factory_marks.WentBad(_) => {
          Console.print("  skipped: {e}")
          continue
        }
        else => fail e
      }
    }

    Console.print("  erased block {block}")
  }
}

// A toy chip that keeps only its markers. A real driver sends each command over the bus.
type ToyChip { markers: List<u8>, worn_block: Size }

ToyChip is Chip {
  fn identify(self) -> ChipInfo {
    geometry = Geometry { blocks: @markers.size, pages_per_block: 1, data_size: 0, spare_size: 1 }
    ChipInfo { serial: "toy-0001", geometry }
  }

  fn read_data(self, _block: Size, _page: Size) -> List<u8> { [] }

  fn read_spare(self, block: Size, _page: Size) -> List<u8> {
    @check_address(block)
    [@markers[block]]
  }

  fn erase(edit self, target: GoodBlock) -> Chip.erase {
    @check_address(target.block)
    if target.block == @worn_block { return :failed }
    @markers[target.block] = 0xff
    :done
  }

  fn program(self, target: GoodBlock, _page: Size, _data: [u8], _spare: [u8]) -> Chip.program {
    if target.block == @worn_block { :failed } else { :done }
  }
}

fn ToyChip.check_address(self, block: Size) {
  if block >= @markers.size { fail ChipFault { reason: "there's no block {block}" } }
}

// Real firmware keeps this where it outlasts a power cut, such as in an EEPROM.
type ToyStore { causes: Map<(Text, Size), Cause> = Map() }

ToyStore is Store {
  fn get(self, serial: Str, block: Size) -> Cause? { @causes.get((copy serial, block)) }
  fn put(edit self, serial: Str, block: Size, cause: Cause) {
    @causes[(copy serial, block)] = cause
  }
}

fn main() {
  var chip = ToyChip { markers: [0xff, 0x00, 0xff, 0xff], worn_block: 3 }
  var store = ToyStore {}

  Console.print("First start:")
  with Chip = edit chip, Store = edit store { format_chip() }

  chip.markers[1] = 0xff
  Console.print("Second start, and block 1 now reads clean:")
  with Chip = edit chip, Store = edit store { format_chip() }
}
