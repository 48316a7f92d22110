// The terms that a record's claims use.

part of factory_marks

spec fn ScanRecord.differs_only_at(self, block: Size, earlier: ScanRecord) -> Bool {
  every other: Size { other == block or @cause(other) == earlier.cause(other) }
}

// The bytes fit the page, and leave the block's marker all ones.
spec fn suits_page(geometry: Geometry, page: Size, data: [u8], spare: [u8]) -> Bool {
  page < geometry.pages_per_block
    and data.size <= geometry.data_size
    and spare.size <= geometry.spare_size
    and (page > 0 or spare.size <= geometry.marker_offset or spare[geometry.marker_offset] == 0xff)
}

spec fn page_bears_out(
  refusal: Refusal,
  geometry: Geometry,
  page: Size,
  data: [u8],
  spare: [u8],
) -> Bool {
  match refusal {
    :no_such_page(named) => named == page and page >= geometry.pages_per_block
    :data_too_long => data.size > geometry.data_size
    :spare_too_long => spare.size > geometry.spare_size
    :overwrites_marker => page == 0 and (spare.get(geometry.marker_offset) else 0xff) != 0xff
    else => false
  }
}

// The chip that's connected is the one that was scanned, and it has this block.
spec fn ScanRecord.is_on_this_chip(self, block: Size) -> Bool {
  scanned = @chip()
  last Chip.identify returned scanned and block < scanned.geometry.blocks
}

// Neither this record nor the store lists the block.
spec fn ScanRecord.may_write(self, block: Size) -> Bool {
  @is_on_this_chip(block)
    and @cause(block) is none
    and last Store.get(@chip().serial, block) returned none
}

spec fn ScanRecord.may_save(self, serial: Str, block: Size) -> Bool {
  @is_on_this_chip(block) and serial == @chip().serial and is_new_entry(serial, block)
}

// These two are grounds for a refusal. Just negating the ones above would also excuse a call that
// refused without asking the chip or the store.
spec fn ScanRecord.is_elsewhere(self, block: Size) -> Bool {
  block >= @chip().geometry.blocks or any Chip.identify returned chip { chip != @chip() }
}

spec fn ScanRecord.must_not_write(self, block: Size) -> Bool {
  @is_elsewhere(block)
    or @cause(block) is not none
    or Store.get(@chip().serial, block) returned some(_)
}

// What the refusal says is true. A block that's refused as bad is in the store by then, even if an
// earlier call failed to save it.
spec fn ScanRecord.bears_out(self, refusal: Refusal, block: Size) -> Bool {
  match refusal {
    :wrong_chip => any Chip.identify returned chip { chip != @chip() }
    :no_such_block(named) => named == block and block >= @chip().geometry.blocks
    :bad_block(entry) => entry.block == block and @cause(block) == entry.cause and @is_saved(block)
    else => false
  }
}

// The block's entry is as it was, or is the one that the store gave.
spec fn ScanRecord.learned_only_from_store(self, block: Size, earlier: ScanRecord) -> Bool {
  cause = @cause(block)
  cause == earlier.cause(block) or Store.get(@chip().serial, block) returned cause
}

// The block is in the table, and the store has an entry for it.
spec fn ScanRecord.is_saved(self, block: Size) -> Bool {
  serial = @chip().serial
  @cause(block) is some(cause)
    and (Store.get(serial, block) returned some(_) or Store.put(serial, block, cause) returned _)
}
