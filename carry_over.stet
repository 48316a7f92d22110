// Carries a block's pages over to another block, by the record's own erase and program.

part of factory_marks

// Erases the destination, and gives it the source's first pages with their spare areas, apart from
// the marker. A blank page isn't programmed. The source may be listed, and is only read.
pub fn ScanRecord.carry_over(edit self, source: Size, destination: Size, pages: Size)
    fails Refusal | WentBad | ChipFault | StoreFault uses Chip, Store {
  @check_block(source)
  if source == destination { fail Refusal.same_block(source) }
  if pages > @chip().geometry.pages_per_block { fail Refusal.too_many_pages(pages) }

  @erase(destination)
  for page in 0..pages { @carry_page(source, destination, page) }
}

fn ScanRecord.carry_page(edit self, source: Size, destination: Size, page: Size) {
  chip = @chip()
  data = Chip.read_data(source, page)
  check_read(chip, data, chip.geometry.data_size)
  var spare = Chip.read_spare(source, page)
  check_read(chip, spare, chip.geometry.spare_size)

  // The source's mark would make the next scan take the destination for factory-bad.
  if page == 0 { spare[chip.geometry.marker_offset] = 0xff }
  if is_blank(data) and is_blank(spare) { return }

  // The destination has been erased, so it's too late for a refusal, which says it's as it was.
  @program(destination, page, data, spare) catch Refusal(refusal) {
    fail ChipFault { reason: "the carry-over stopped at page {page}: {refusal}" }
  }
}

// The chip is asked even after a blank area, which is how another chip or an empty socket may read.
fn check_read(chip: ChipInfo, area: [u8], size: Size) {
  confirm(chip)
  if area.size != size {
    fail ChipFault { reason: "an area of a page had {area.size} bytes, not {size}" }
  }
}

fn is_blank(area: [u8]) -> Bool { area.all(byte => byte == 0xff) }
