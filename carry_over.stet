// Carries a block's pages over to another block, by the record's own erase and program.

part of factory_marks

// Erases the destination, and gives it the source's first pages with their spare areas, apart from
// the marker. A blank page isn't programmed. The source may be listed, and is only read. If it
// shows a mark, it's listed for that.
pub fn ScanRecord.carry_over(edit self, source: Size, destination: Size, pages: Size)
    fails Refusal | WentBad | ChipFault | StoreFault uses Chip, Store {
  spec geometry = (old self).chip().geometry
  spec is_valid =
    source < geometry.blocks and source != destination and pages <= geometry.pages_per_block

  claim before Chip.erase(target) { target.block != source }
  claim before Chip.program(target, _, _, _) { target.block != source }
  claim before Chip.read_data(block, page) { block == source and page < pages and is_valid }
  claim before Chip.read_spare(block, page) { block == source and page < pages and is_valid }
  claim before Chip.program { read_only_spares_of(source) }
  claim read_only_spares_of(source)

  // The destination is erased once, and then gets some of the source's pages, lowest first.
  claim before Chip.erase(target) {
    target.block == destination
      and (old self).may_write(destination)
      and is_valid
      and wrote_nothing()
  }

  claim before Chip.program(target, page, data, spare) {
    target.block == destination
      and (old self).may_write(destination)
      and last Chip.erase returned :done
      and Chip.program never failed
      and page < pages
      and suits_page(geometry, page, data, spare)
      and is_page_that_was_read(geometry, source, page, data, spare)
      and every Chip.program(_, earlier, _, _) returned outcome {
        earlier < page and outcome == :done
      }
  }

  claim if succeeds {
    Chip.erase returned :done and every page in 0..pages { was_carried(geometry, source, page) }
  }

  claim if fails Refusal(_) {
    wrote_nothing() and ((old self).must_not_write(destination) or not is_valid)
  }

  claim if a_page_was_unreadable(geometry) { fails ChipFault(_) }
  claim if a_port_failed() or Chip.erase failed _ or Chip.program failed _ {
    fails ChipFault(_) or fails StoreFault(_)
  }

  claim if fails ChipFault(_) or fails StoreFault(_) { (old self).had_trouble_with(destination) }

  claim if fails WentBad(bad) {
    a_write_failed()
      and bad.block == destination
      and @cause(destination) == :retired(bad.reason)
      and @is_saved(destination)
  }

  claim if Chip.erase returned :failed { fails and @cause(destination) == :retired(:erase_failed) }
  claim if Chip.program returned :failed {
    fails and @cause(destination) == :retired(:program_failed)
  }

  claim a_write_failed() or @learned_only_from_store(destination, old self)
  claim @differs_only_at(destination, old self)
  claim before Store.put(serial, saved, cause) {
    saved == destination
      and (old self).may_save(serial, destination)
      and (a_write_failed() or cause == (old self).cause(destination))
  }

  @check_block(source)
  if source == destination { fail Refusal.same_block(source) }
  if pages > @chip().geometry.pages_per_block { fail Refusal.too_many_pages(pages) }

  @erase(destination)
  for page in 0..pages {
    invariant @keeps_all_of(old self) and @cause(destination) is none
    invariant every done in 0..page { was_carried(geometry, source, done) }
    invariant every Chip.program(_, done, _, _) returned outcome {
      done < page and outcome == :done
    }

    invariant not a_page_was_unreadable(geometry)
    invariant Store.put never called

    @carry_page(source, destination, page)
  }
}

// These are the bytes that the source's page has just given, apart from the marker, and they
// aren't all ones.
spec fn is_page_that_was_read(
  geometry: Geometry,
  source: Size,
  page: Size,
  data: [u8],
  spare: [u8],
) -> Bool {
  last Chip.read_data(source, page) returned source_data
    and last Chip.read_spare(source, page) returned source_spare
    and data == source_data
    and spare.size == source_spare.size
    and every at in 0..spare.size {
      is_marker(geometry, page, at) or spare[at] == source_spare[at]
    }
    and (any byte in data { byte != 0xff } or any byte in spare { byte != 0xff })
}

// The page was read, and it was programmed unless it's all ones apart from the marker.
spec fn was_carried(geometry: Geometry, source: Size, page: Int) -> Bool {
  has_no_data = any Chip.read_data(block, read_page) returned data {
    block == source and read_page == page and every byte in data { byte == 0xff }
  }

  has_no_spare = any Chip.read_spare(block, read_page) returned spare {
    block == source
      and read_page == page
      and every at in 0..spare.size { is_marker(geometry, page, at) or spare[at] == 0xff }
  }

  Chip.program(_, page) returned :done or (has_no_data and has_no_spare)
}

// proved.stet needs this, to tell a carry-over's reads of a marker from a scan's.
spec fn read_only_spares_of(source: Size) -> Bool {
  every Chip.read_spare(block, _) returned _ { block == source }
}

spec fn is_marker(geometry: Geometry, page: Int, at: Int) -> Bool {
  page == 0 and at == geometry.marker_offset
}

// A port failed or misread, or the destination could no longer be written.
spec fn ScanRecord.had_trouble_with(self, destination: Size) -> Bool {
  a_port_failed()
    or Chip.erase failed _
    or Chip.program failed _
    or a_page_was_unreadable(@chip().geometry)
    or @must_not_write(destination)
}

spec fn a_page_was_unreadable(geometry: Geometry) -> Bool {
  Chip.read_data failed _
    or Chip.read_spare failed _
    or a_spare_did_not_fit(geometry)
    or any Chip.read_data returned data { data.size != geometry.data_size }
}

spec fn a_write_failed() -> Bool { Chip.erase returned :failed or Chip.program returned :failed }

fn ScanRecord.carry_page(edit self, source: Size, destination: Size, page: Size) {
  spec geometry = (old self).chip().geometry

  proved require source < @chip().geometry.blocks and destination < @chip().geometry.blocks
  proved require page < @chip().geometry.pages_per_block

  claim before Chip.program(_, sent_page, data, spare) {
    sent_page == page and is_page_that_was_read(geometry, source, page, data, spare)
  }

  claim if succeeds {
    was_carried(geometry, source, page) and Store.put never called
  }

  claim if succeeds {
    every Chip.program(_, done, _, _) returned outcome { done == page and outcome == :done }
  }

  claim if a_page_was_unreadable(geometry) { fails ChipFault(_) }
  claim if fails ChipFault(_) or fails StoreFault(_) { (old self).had_trouble_with(destination) }

  chip = @chip()
  data = Chip.read_data(source, page)
  check_read(chip, data, chip.geometry.data_size)
  var spare = Chip.read_spare(source, page)
  if page == 0 { @keep_mark(source, spare) }
  check_read(chip, spare, chip.geometry.spare_size)

  // The source's mark would make the next scan take the destination for factory-bad.
  if page == 0 { spare[chip.geometry.marker_offset] = 0xff }
  if is_blank(data) and is_blank(spare) { return }

  // The destination has been erased, so it's too late for a refusal, which says it's as it was.
  @program(destination, page, data, spare) catch Refusal(refusal) {
    fail ChipFault { reason: "the carry-over stopped at page {page}: {refusal}" }
  }
}

// Lists the source if the spare area of its first page has just shown a mark. If an earlier call
// couldn't save the mark, this does, though it may have faded by now.
fn ScanRecord.keep_mark(edit self, source: Size, spare: [u8]) {
  proved require source < @chip().geometry.blocks

  if @cause(source) is some(cause) {
    if cause == :factory_mark { @sync(source) }
    return
  }

  geometry = @chip().geometry
  if spare.size != geometry.spare_size or spare[geometry.marker_offset] == 0xff { return }

  // As in a scan, a chip that just doesn't answer may still be this one.
  connected = Chip.identify() catch fault {
    @list(source, :factory_mark)
    fail fault
  }

  if connected != @chip() { fail ChipFault { reason: "another chip answered" } }
  @list(source, :factory_mark)
}

// The chip is asked even after a blank area, which is how another chip or an empty socket may read.
fn check_read(chip: ChipInfo, area: [u8], size: Size) {
  confirm(chip)
  if area.size != size {
    fail ChipFault { reason: "an area of a page had {area.size} bytes, not {size}" }
  }
}

fn is_blank(area: [u8]) -> Bool { area.all(byte => byte == 0xff) }
