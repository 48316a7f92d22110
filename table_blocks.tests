import ./bad_blocks { Reason }

const unreadable: Content =
  :unread(Unread { fault: ChipFault { reason: "too many bit errors" }, had_wrong_size: false })

fn retired(blocks: [Size], reason: Reason = :worn_out) -> List<BadBlock> {
  blocks.map(block => BadBlock { block, cause: :retired(reason) })
}

fn copy_of(blocks: [Size]) -> Content { :whole(retired(blocks)) }

// Table blocks from 12 on, with these contents.
fn holding(contents: [Content]) -> List<TableBlock> {
  List.filled_by(contents.size, at => TableBlock { block: 12 + at, content: contents[at] })
}

// The first step of a save of blocks 6 and 7.
fn first_step(contents: [Content]) -> Step { next_step(holding(contents), retired([6, 7])) }

test "a save rewrites the two copies in place, one after the other" {
  expect first_step([:no_copy, copy_of([6]), copy_of([6])]) == :write(13)
  expect first_step([:no_copy, copy_of([6, 7]), copy_of([6])]) == :write(14)
  expect first_step([copy_of([6, 7]), :no_copy, copy_of([6, 7])]) == :finish
}

test "the only copy of an entry isn't written over" {
  expect first_step([copy_of([6]), :no_copy]) == :write(13)
  expect first_step([copy_of([6]), copy_of([])]) == :write(13)
  expect first_step([copy_of([6]), copy_of([7]), :no_copy]) == :write(14)
  expect first_step([copy_of([6]), copy_of([7])]) == :give_up
}

test "an unreadable block is cleared first and written last, and only beside a whole copy" {
  var good = holding([unreadable, copy_of([6]), :no_copy])
  expect next_step(good, retired([6, 7])) == :clear(12)
  good[0].note_erased()
  expect next_step(good, retired([6, 7])) == :write(14)
  expect next_step(good[..2], retired([6, 7])) == :write(12)
  expect first_step([unreadable, unreadable]) == :give_up
}

test "several unreadable blocks are only cleared for a new entry" {
  expect first_step([copy_of([6, 7]), unreadable, unreadable, :no_copy]) == :write(15)
  expect first_step([copy_of([6]), unreadable, unreadable, :no_copy]) == :clear(13)
}

test "a block that didn't read back isn't tried again" {
  var good = holding([copy_of([6]), :no_copy])
  good[1].note_read_back(:no_copy, retired([6, 7]))
  expect next_step(good, retired([6, 7])) == :give_up
}

test "an old copy is cleared, but only by a save that has written" {
  var good = holding([copy_of([6, 7]), copy_of([6, 7]), unreadable, copy_of([6])])
  expect next_step(good, retired([6, 7])) == :finish
  good[0].was_erased = true
  expect next_step(good, retired([6, 7])) == :clear(15)
  good[3].note_erased()
  expect next_step(good, retired([6, 7])) == :finish
}

test "twin copies are trusted before a longer one" {
  twin = retired([7], :read_failed)
  expect copies_by_trust(holding([copy_of([5, 6, 7]), :whole(twin), :whole(twin), unreadable]))
    == [twin, twin, retired([5, 6, 7])]
}

test "a copy in a listed block is trusted last" {
  later = retired([7, 12], :read_failed)
  expect copies_by_trust(holding([copy_of([5, 6, 7]), :no_copy, :whole(later)]))
    == [later, retired([5, 6, 7])]
}
