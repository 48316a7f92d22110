// Decides what a chip's table blocks say between them, and which of them to write next.

import ./bad_blocks { BadBlock }
import ./factory_marks { ChipFault }

// What was found in a table block. A copy that's torn, damaged or another chip's is `no_copy`, and
// `misread` means that the driver gave a page of the wrong size.
pub type Content = whole(List<BadBlock>) | no_copy | unreadable(ChipFault) | misread(ChipFault)

pub data TableBlock {
  block: Size,
  content: Content,
  is_set_aside: Bool = false,  // A copy that this save wrote there didn't read back.
}

// The whole copies, starting with the one whose causes count most. They only disagree if a copy
// from an unfinished save was out of sight while its entry was saved again with another cause. Such
// a copy has no twin, and it has since been erased or its block has been listed.
pub fn copies_by_trust(blocks: [TableBlock]) -> List<List<BadBlock>> {
  blocks
    .sorted_by(one => {
      is_alone = blocks.count(other => other.content == one.content) == 1
      is_listed = blocks.any(other => other.lists(one.block))
      (is_alone, is_listed, -one.entries().size)
    })
    .filter_map(one => if one.content is :whole(entries) { entries } else { none })
}

// Says whether two of these good blocks hold the table as it is now.
pub fn has_two_copies(good: [TableBlock], entries: [BadBlock]) -> Bool {
  good.count(one => one.holds(entries)) >= 2
}

// Chooses the good block that gets the next copy, or none if no block can safely be erased.
pub fn next_to_write(good: [TableBlock], entries: [BadBlock]) -> Size? {
  free = good.filter(one => not one.holds(entries) and not one.is_set_aside)
  behind = free.first_where(one => one.is_whole() and good.any(other => other.backs_up(one)))
  empty = free.first_where(one => one.content is :no_copy)

  // This comes last, since it may hold a copy, and a new one there may not be readable either.
  unread = free.first_where(one => one.is_unread() and good.any(other => other.is_whole()))
  behind?.block else empty?.block else unread?.block
}

// Once there are two copies, this chooses a good block that may hold an old one. If that were left,
// a start that had lost both copies would take it for the table.
pub fn next_to_clear(good: [TableBlock], entries: [BadBlock]) -> Size? {
  // If several can't be read, they may be both the copies of a newer table than the one in sight.
  is_one_unread = good.count(one => one.is_unread()) == 1
  good.first_where(
    one => (one.is_whole() and not one.holds(entries)) or (one.is_unread() and is_one_unread)
  )?.block
}

pub fn TableBlock.is_whole(self) -> Bool { @content is :whole(_) }

pub fn TableBlock.holds(self, entries: [BadBlock]) -> Bool {
  @content is :whole(held) and held == entries
}

fn TableBlock.is_unread(self) -> Bool { @content is :unreadable(_) | :misread(_) }

fn TableBlock.entries(self) -> List<BadBlock> {
  if @content is :whole(entries) { entries } else { [] }
}

fn TableBlock.lists(self, block: Size) -> Bool {
  @content is :whole(entries) and entries.any(entry => entry.block == block)
}

// This block's copy would still list all that the other does, if the other were erased.
fn TableBlock.backs_up(self, other: TableBlock) -> Bool {
  listed = Set.of(@entries().map(entry => entry.block))
  @block != other.block and @is_whole() and other.entries().all(entry => listed.has(entry.block))
}
