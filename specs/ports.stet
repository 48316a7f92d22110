// What the ports have answered so far, in terms that the claims of several calls share.

part of factory_marks

// The store has just said that it has nothing for this block, so no cause is overwritten.
spec fn is_new_entry(serial: Str, block: Size) -> Bool {
  last Store.get(serial, block) returned none and Store.put(serial, block) never called
}

spec fn another_chip_answered(chip: ChipInfo) -> Bool {
  any Chip.identify returned other { other != chip }
}

spec fn a_spare_did_not_fit(geometry: Geometry) -> Bool {
  any Chip.read_spare returned spare { spare.size != geometry.spare_size }
}

// Each call has its own claims about the reads and the writes that fail.
spec fn identify_or_store_failed() -> Bool {
  Chip.identify failed _ or Store.get failed _ or Store.put failed _
}

spec fn wrote_nothing() -> Bool { Chip.erase never called and Chip.program never called }
