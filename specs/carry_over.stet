// The terms that a carry-over's claims use.

part of factory_marks

// The erase and each earlier program worked, and this is a later page of the source.
spec fn is_next_page_to_carry(
  geometry: Geometry,
  source: Size,
  page: Size,
  data: [u8],
  spare: [u8],
) -> Bool {
  last Chip.erase returned :done
    and Chip.program never failed
    and programmed_only_pages_before(page)
    and suits_page(geometry, page, data, spare)
    and is_page_that_was_read(geometry, source, page, data, spare)
}

spec fn programmed_only_pages_before(page: Int) -> Bool {
  every Chip.program(_, earlier, _, _) returned outcome { earlier < page and outcome == :done }
}

// Those pages are done, and no read has gone wrong.
spec fn has_carried_the_pages_before(chip: ChipInfo, source: Size, page: Int) -> Bool {
  every done in 0..page { was_carried(chip.geometry, source, done) }
    and programmed_only_pages_before(page)
    and read_only_spares_of(source)
    and not a_page_was_unreadable(chip.geometry)
    and not another_chip_answered(chip)
}

// The destination is still good, and all that was put in the store is the source's entry.
spec fn ScanRecord.has_listed_at_most_the_source(
  self,
  source: Size,
  destination: Size,
  earlier: ScanRecord,
) -> Bool {
  @keeps_all_of(earlier)
    and @differs_only_at_either(source, destination, earlier)
    and @cause(destination) is none
    and @is_unsaved(destination)
    and Store.put never failed
    and every Store.put(_, saved, _) returned _ { saved == source }
    and (@cause(source) is not none or Store.put never called)
}

// These are the bytes that the source's page has just given, apart from the marker, and they
// aren't all ones.
spec fn is_page_that_was_read(
  geometry: Geometry,
  source: Size,
  page: Size,
  data: [u8],
  spare: [u8],
) -> Bool {
  last Chip.read_data(source, page) returned source_data
    and last Chip.read_spare(source, page) returned source_spare
    and data == source_data
    and spare.size == source_spare.size
    and every at in 0..spare.size {
      is_marker(geometry, page, at) or spare[at] == source_spare[at]
    }
    and (any byte in data { byte != 0xff } or any byte in spare { byte != 0xff })
}

// The page was read, and it was programmed unless it's all ones apart from the marker.
spec fn was_carried(geometry: Geometry, source: Size, page: Int) -> Bool {
  has_no_data = any Chip.read_data(block, read_page) returned data {
    block == source and read_page == page and every byte in data { byte == 0xff }
  }

  has_no_spare = any Chip.read_spare(block, read_page) returned spare {
    block == source
      and read_page == page
      and every at in 0..spare.size { is_marker(geometry, page, at) or spare[at] == 0xff }
  }

  Chip.program(_, page) returned :done or (has_no_data and has_no_spare)
}

spec fn read_only_spares_of(source: Size) -> Bool {
  every Chip.read_spare(block, _) returned _ { block == source }
}

spec fn ScanRecord.differs_only_at_either(self, one: Size, two: Size, earlier: ScanRecord) -> Bool {
  every other: Size {
    other == one or other == two or @cause(other) == earlier.cause(other)
  }
}

spec fn ScanRecord.is_unsaved(self, block: Size) -> Bool {
  serial = @chip().serial
  Store.put(serial, block) never called and not Store.get(serial, block) returned some(_)
}

spec fn ScanRecord.was_shown_a_mark(self, source: Size) -> Bool {
  geometry = @chip().geometry
  any Chip.read_spare(block, page) returned spare {
    block == source
      and page == 0
      and spare.size == geometry.spare_size
      and spare[geometry.marker_offset] != 0xff
  }
}

spec fn ScanRecord.bears_out_went_bad(self, bad: WentBad, destination: Size) -> Bool {
  a_write_failed()
    and bad.block == destination
    and @cause(destination) == :retired(bad.reason)
    and @is_saved(destination)
}

// The chip has failed a write, or the record had the entry already.
spec fn ScanRecord.may_save_destination(
  self,
  serial: Str,
  destination: Size,
  cause: Cause,
) -> Bool {
  @may_save(serial, destination) and (a_write_failed() or cause == @cause(destination))
}

// It's a mark that this call has read and no other chip may have given, or one that the record had.
spec fn ScanRecord.may_save_mark(self, serial: Str, source: Size, cause: Cause) -> Bool {
  is_new = @was_shown_a_mark(source) and not another_chip_answered(@chip())
  serial == @chip().serial
    and is_new_entry(serial, source)
    and cause == :factory_mark
    and (is_new or @cause(source) == :factory_mark)
}

// A source that shows a mark gets that cause or the store's, and any other is as it was.
spec fn ScanRecord.judged_by_marker(self, source: Size, earlier: ScanRecord) -> Bool {
  cause = @cause(source)
  is_listed = cause == :factory_mark or Store.get(@chip().serial, source) returned cause
  is_marked = @was_shown_a_mark(source)
  (cause == earlier.cause(source) or (is_marked and is_listed))
    and (cause is not none or not is_marked or another_chip_answered(@chip()))
}

// If this chip showed a mark, the store has the block, unless the record had already retired it.
spec fn ScanRecord.kept_mark_of(self, source: Size, earlier: ScanRecord) -> Bool {
  not @was_shown_a_mark(source)
    or another_chip_answered(@chip())
    or earlier.cause(source) is some(:retired(_))
    or @is_saved(source)
}

spec fn is_marker(geometry: Geometry, page: Int, at: Int) -> Bool {
  page == 0 and at == geometry.marker_offset
}

// A port failed or misread, or the destination could no longer be written.
spec fn ScanRecord.had_trouble_with(self, destination: Size) -> Bool {
  identify_or_store_failed()
    or Chip.erase failed _
    or Chip.program failed _
    or a_page_was_unreadable(@chip().geometry)
    or @must_not_write(destination)
}

spec fn a_page_was_unreadable(geometry: Geometry) -> Bool {
  Chip.read_data failed _
    or Chip.read_spare failed _
    or a_spare_did_not_fit(geometry)
    or any Chip.read_data returned data { data.size != geometry.data_size }
}

spec fn a_write_failed() -> Bool { Chip.erase returned :failed or Chip.program returned :failed }
