// Reads one area of a page, for a scan, a carry-over or a copy of the table. Each reader asks
// whether the same chip still answers, even after a blank area, which is how another chip or an
// empty socket may read. Each checks the size too. They differ only in these ways:
//
//                     A scan's marker      A carry-over's page   A page of a copy
//   The read fails    Names the block      Fails the call        Counts as unread
//   The wrong size    Fails the call       Fails the call        Counts as unread
//   Checked first     The size             The chip              The chip
//
// A carry-over can't do without a page, but a copy has a twin. The order only decides which fault
// is given when both apply. Each reader also has its own words for a fault, which firmware may log.

part of factory_marks

// Returns whether the block shows a mark. The caller asks the chip who it is next, since the answer
// decides whether a mark is saved.
fn read_marker(chip: ChipInfo, block: Size) -> Bool {
  proved require block < chip.geometry.blocks

  spare = Chip.read_spare(block, 0) catch fault {
    check_block_is_to_blame(chip, fault)
    fail UnlistedBlock { chip, block, problem: :unreadable(fault) }
  }

  check_size("a spare area", spare, chip.geometry.spare_size)
  shows_mark(chip.geometry, spare)
}

// A carry-over makes the read itself, since it has to list a mark before these checks can fail.
fn check_carried_area(chip: ChipInfo, area: [u8], size: Size) {
  ask_who_answers(chip).confirm()
  check_size("an area of a page", area, size)
}

fn read_page_of_copy(chip: ChipInfo, block: Size, page: Size) -> List<u8> {
  data = Chip.read_data(block, page) catch fault {
    check_block_is_to_blame(chip, fault)
    fail Unread { fault, had_wrong_size: false }
  }

  ask_who_answers(chip).confirm()
  check_size("a data area", data, chip.geometry.data_size) catch fault {
    fail Unread { fault, had_wrong_size: true }
  }

  data
}

type Answer = same_chip | another_chip | no_answer(ChipFault)

fn ask_who_answers(chip: ChipInfo) -> Answer {
  connected = Chip.identify() catch fault { return :no_answer(fault) }
  if connected == chip { :same_chip } else { :another_chip }
}

// Fails unless the same chip answered.
fn Answer.confirm(self, reason_if_swapped: Str = "another chip answered") {
  match self {
    :same_chip => {}
    :another_chip => fail ChipFault { reason: reason_if_swapped }
    :no_answer(fault) => fail fault
  }
}

// Says whether a mark that has just been read is this chip's. A chip that just doesn't answer may
// still be this one, and it's safer to lose a good block than a mark.
fn Answer.lets_a_mark_count(self) -> Bool { self is not :another_chip }

// If the chip has gone or changed, a failed read says nothing about the block, so its fault stands.
fn check_block_is_to_blame(chip: ChipInfo, read_fault: ChipFault) {
  if ask_who_answers(chip) is not :same_chip { fail read_fault }
}

fn check_size(name: Str, area: [u8], size: Size) {
  if area.size != size {
    fail ChipFault { reason: "{name} had {area.size} bytes, not {size}" }
  }
}

// In a spare area of another size, there's no telling which byte is the marker.
fn shows_mark(geometry: Geometry, spare: [u8]) -> Bool {
  spare.size == geometry.spare_size and spare[geometry.marker_offset] != 0xff
}
