import ./bad_blocks { Reason }

const unreadable: Content = :unreadable(ChipFault { reason: "too many bit errors" })

fn retired(blocks: [Size], reason: Reason = :worn_out) -> List<BadBlock> {
  blocks.map(block => BadBlock { block, cause: :retired(reason) })
}

fn copy_of(blocks: [Size]) -> Content { :whole(retired(blocks)) }

// Table blocks from 12 on, with these contents.
fn holding(contents: [Content]) -> List<TableBlock> {
  List.filled_by(contents.size, at => TableBlock { block: 12 + at, content: contents[at] })
}

// The block that gets the next copy of a table of blocks 6 and 7.
fn target(contents: [Content]) -> Size? { next_to_write(holding(contents), retired([6, 7])) }

test "a save rewrites the two copies in place, one after the other" {
  expect target([:no_copy, copy_of([6]), copy_of([6])]) == 13
  expect target([:no_copy, copy_of([6, 7]), copy_of([6])]) == 14
  expect not has_two_copies(holding([copy_of([6, 7]), copy_of([6])]), retired([6, 7]))
  expect has_two_copies(holding([copy_of([6, 7]), :no_copy, copy_of([6, 7])]), retired([6, 7]))
}

test "the only copy of an entry isn't written over" {
  expect target([copy_of([6]), :no_copy]) == 13
  expect target([copy_of([6]), copy_of([])]) == 13
  expect target([copy_of([6]), copy_of([7]), :no_copy]) == 14
  expect target([copy_of([6]), copy_of([7])]) is none
}

test "an unreadable block is used last, and only beside a whole copy" {
  expect target([unreadable, copy_of([6]), :no_copy]) == 14
  expect target([copy_of([6]), unreadable]) == 13
  expect target([unreadable, unreadable]) is none
}

test "a block that didn't read back isn't tried again" {
  var good = holding([copy_of([6]), :no_copy])
  good[1].is_set_aside = true
  expect next_to_write(good, retired([6, 7])) is none
}

fn surplus(others: [Content]) -> Size? {
  next_to_clear(holding([copy_of([6, 7]), copy_of([6, 7])] + others), retired([6, 7]))
}

test "an old copy is cleared, and so is a block that's the only unreadable one" {
  expect surplus([:no_copy, :no_copy]) is none
  expect surplus([:no_copy, copy_of([6])]) == 15
  expect surplus([unreadable, :no_copy]) == 14
  expect surplus([unreadable, unreadable]) is none
}

test "twin copies are trusted before a longer one" {
  twin = retired([7], :read_failed)
  expect copies_by_trust(holding([copy_of([7, 13, 14]), :whole(twin), :whole(twin), unreadable]))
    == [twin, twin, retired([7, 13, 14])]
}

test "a copy in a listed block is trusted last" {
  later = retired([7, 12], :read_failed)
  expect copies_by_trust(holding([copy_of([5, 6, 7]), :no_copy, :whole(later)]))
    == [later, retired([5, 6, 7])]
}
