// Carries a block's pages over to another block, by the record's own erase and program.

part of factory_marks

// Erases the destination, and gives it the source's first pages with their spare areas, apart from
// the marker. A blank page isn't programmed. The source may be listed, and is only read. If it
// shows a mark, it's listed for that.
pub fn ScanRecord.carry_over(edit self, source: Size, destination: Size, pages: Size)
    fails Refusal | WentBad | ChipFault | StoreFault uses Chip, Store {
  spec geometry = (old self).chip().geometry
  spec is_valid =
    source < geometry.blocks and source != destination and pages <= geometry.pages_per_block

  // It reads only the source's pages that were asked for.
  claim before Chip.read_data(block, page) { block == source and page < pages and is_valid }
  claim before Chip.read_spare(block, page) { block == source and page < pages and is_valid }

  // The destination is erased once, and then gets the pages, lowest first. It's never the source.
  claim before Chip.erase(target) {
    target.block == destination
      and is_valid
      and (old self).may_write(destination)
      and (old self).is_unsaved(destination)
      and wrote_nothing()
      and Chip.read_spare never called
  }

  claim before Chip.program(target, page, data, spare) {
    target.block == destination
      and is_valid
      and (old self).may_write(destination)
      and (old self).is_unsaved(destination)
      and page < pages
      and is_next_page_to_carry(geometry, source, page, data, spare)
  }

  claim if succeeds {
    Chip.erase returned :done and every page in 0..pages { was_carried(geometry, source, page) }
  }

  // It hides no fault, and fails only for a reason. A call that's refused has written nothing.
  claim if a_page_was_unreadable(geometry) { fails ChipFault(_) }
  claim if identify_or_store_failed() or Chip.erase failed _ or Chip.program failed _ {
    fails ChipFault(_) or fails StoreFault(_)
  }

  claim if fails ChipFault(_) or fails StoreFault(_) { (old self).had_trouble_with(destination) }
  claim if fails Refusal(_) {
    wrote_nothing() and ((old self).must_not_write(destination) or not is_valid)
  }

  // The destination is retired just if the chip fails a write.
  claim if Chip.erase returned :failed { fails and @cause(destination) == :retired(:erase_failed) }
  claim if Chip.program returned :failed {
    fails and @cause(destination) == :retired(:program_failed)
  }

  claim a_write_failed() or @learned_only_from_store(destination, old self)
  claim if fails WentBad(bad) { @bears_out_went_bad(bad, destination) }

  // The source is listed just if it shows a mark, and a mark that isn't saved fails the call.
  claim @judged_by_marker(source, old self)
  claim @kept_mark_of(source, old self) or fails StoreFault(_)
  claim if succeeds and pages > 0 and @cause(source) == :factory_mark { @is_saved(source) }

  // No other block is listed or saved.
  claim @differs_only_at_either(source, destination, old self)
  claim before Store.put(serial, saved, cause) {
    (saved == destination and (old self).may_save_destination(serial, destination, cause))
      or (saved == source and (old self).may_save_mark(serial, source, cause))
  }

  // proved.stet speaks of any marker that's read, on any chip. This tells it that a carry-over
  // reads only the source's, and only once the record's own chip has answered.
  claim read_only_spares_of(source)
  claim Chip.read_spare never called or any Chip.identify returned chip { chip == @chip() }

  @check_block(source)
  if source == destination { fail Refusal.same_block(source) }
  if pages > @chip().geometry.pages_per_block { fail Refusal.too_many_pages(pages) }

  @erase(destination)

  // This may be the repeat of a call that couldn't save a mark, which may have faded since.
  if pages > 0 and @cause(source) == :factory_mark { @sync(source) }

  for page in 0..pages {
    // The claims about the pages, the table and the source's mark hold for the pages so far.
    invariant has_carried_the_pages_before(@chip(), source, page)
    invariant @has_listed_at_most_the_source(source, destination, old self)
    invariant @judged_by_marker(source, old self) and @kept_mark_of(source, old self)
    invariant pages == 0 or @cause(source) != :factory_mark or @is_saved(source)

    @carry_page(source, destination, page)
  }
}

fn ScanRecord.carry_page(edit self, source: Size, destination: Size, page: Size) {
  spec geometry = (old self).chip().geometry

  proved require source < @chip().geometry.blocks and destination < @chip().geometry.blocks
  proved require source != destination and page < @chip().geometry.pages_per_block

  // These are one page's share of `carry_over`'s claims, which are proved from them.
  claim before Chip.program(_, sent_page, data, spare) {
    sent_page == page and is_page_that_was_read(geometry, source, page, data, spare)
  }

  claim if succeeds { was_carried(geometry, source, page) }
  claim if succeeds {
    every Store.put(_, saved, _) returned _ { saved == source and @cause(source) is not none }
  }

  claim if succeeds {
    every Chip.program(_, done, _, _) returned outcome { done == page and outcome == :done }
  }

  claim if a_page_was_unreadable(geometry) { fails ChipFault(_) }
  claim if fails ChipFault(_) or fails StoreFault(_) { (old self).had_trouble_with(destination) }
  claim @judged_by_marker(source, old self)
  claim (old self).cause(source) is not none
    or @kept_mark_of(source, old self)
    or fails StoreFault(_)

  chip = @chip()
  data = Chip.read_data(source, page)
  check_carried_area(chip, data, chip.geometry.data_size)
  var spare = Chip.read_spare(source, page)
  if page == 0 and @cause(source) is none { @list_if_marked(source, spare) }
  check_carried_area(chip, spare, chip.geometry.spare_size)

  // The source's mark would make the next scan take the destination for factory-bad.
  if page == 0 { spare[chip.geometry.marker_offset] = 0xff }
  if is_blank(data) and is_blank(spare) { return }

  // The destination has been erased, so it's too late for a refusal, which says it's as it was.
  @program(destination, page, data, spare) catch Refusal(refusal) {
    fail ChipFault { reason: "the carry-over stopped at page {page}: {refusal}" }
  }
}

// `spare` has just been read from the source's first page, and nothing has had a chance to fail.
fn ScanRecord.list_if_marked(edit self, source: Size, spare: [u8]) {
  proved require source < @chip().geometry.blocks

  if not shows_mark(@chip().geometry, spare) { return }

  answer = ask_who_answers(@chip())
  if answer.lets_a_mark_count() { @add_unless_listed(source, :factory_mark) }
  answer.confirm()
}

fn is_blank(area: [u8]) -> Bool { area.all(byte => byte == 0xff) }
