import codec
import ./factory_marks { small_geometry }

const chip = ChipInfo { serial: "a", geometry: Geometry { ..small_geometry, blocks: 512 } }

const every_cause: List<BadBlock> = [
  BadBlock { block: 3, cause: :factory_mark },
  BadBlock { block: 4, cause: :retired(:erase_failed) },
  BadBlock { block: 5, cause: :retired(:program_failed) },
  BadBlock { block: 6, cause: :retired(:read_failed) },
  BadBlock { block: 300, cause: :retired(:worn_out) },
]

fn copy_of(entries: [BadBlock]) -> List<u8> { encode(chip, entries) else panic("it should fit") }

fn marks(count: Size) -> List<BadBlock> {
  List.filled_by(count, block => BadBlock { block, cause: :factory_mark })
}

// These bytes were worked out apart from the code. Chips that are in use rely on them.
test "the layout stays as it is" {
  expect codec.hex(copy_of(every_cause))
    == "464d543100000005"
      + "00000003000000000401000000050200000006030000012c04"
      + "050d0d736fad938e"
}

test "a copy reads back, whatever follows it" (listed: List<(u8, Cause)>, rest: List<u8>) {
  entries = listed.first_items(22).map(((block, cause)) => BadBlock { block, cause })
  expect decode(chip, copy_of(entries) + rest) == entries
}

test "a copy with any byte changed is none" {
  var bytes = copy_of(every_cause)
  bytes[each(0..bytes.size)] ^= each(u8(1), 0x80, 0xff)
  expect decode(chip, bytes) is none
}

test "a copy that's cut short needs more, and is none" {
  bytes = copy_of(every_cause)
  start = bytes[..each(0..bytes.size)]
  expect needs_more(start) and not needs_more(bytes)
  expect decode(chip, start) is none
  expect decode(chip, concat([start, List.filled(128, u8(0xff))])) is none
}

test "a blank or zeroed block has no copy, as its first bytes show" {
  bytes = List.filled(8, each(u8(0), 0xff))
  expect not needs_more(bytes) and decode(chip, bytes) is none
}

test "another chip's copy is none" {
  geometry = chip.geometry
  other = each(
    ChipInfo { ..chip, serial: "b" },
    ChipInfo { ..chip, geometry: Geometry { ..geometry, blocks: 513 } },
    ChipInfo { ..chip, geometry: Geometry { ..geometry, marker_offset: 5 } },
  )
  expect decode(other, copy_of(every_cause)) is none
}

test "a copy that names a block which the chip hasn't got is none" {
  expect decode(chip, copy_of([BadBlock { block: 512, cause: :factory_mark }])) is none
}

test "a block of 128 bytes holds 22 entries" {
  expect copy_of(marks(22)).size == 126
  expect encode(chip, marks(23)) is none
}

test "a copy may fill its block, but needs 16 bytes" {
  data_size = each(0, 3, 4)
  tiny = ChipInfo { ..chip, geometry: Geometry { ..small_geometry, data_size } }
  expect (encode(tiny, []) is not none) == (data_size == 4)
}
