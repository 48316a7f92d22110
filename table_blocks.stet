// Decides what a chip's table blocks say between them, and which of them to write next.

import ./bad_blocks { BadBlock }
import ./factory_marks { ChipFault }

// What was found in a table block. A copy that's torn, damaged or another chip's is `no_copy`.
pub type Content = whole(List<BadBlock>) | no_copy | unread(Unread)

// Why a page gave no data. Either its read failed, or the driver gave the wrong number of bytes.
pub data Unread { fault: ChipFault, had_wrong_size: Bool }

pub data TableBlock {
  block: Size,
  content: Content,
  was_erased: Bool = false,    // By the save that's under way.
  is_set_aside: Bool = false,  // A copy that this save wrote there didn't read back.
}

// The whole copies, starting with the one whose causes count most. They only disagree if a copy
// from an unfinished save was out of sight while its entry was saved again with another cause. That
// save normally erases it, unless its block is listed.
pub fn copies_by_trust(blocks: [TableBlock]) -> List<List<BadBlock>> {
  blocks
    .sorted_by(one => {
      is_alone = blocks.count(other => other.content == one.content) == 1
      is_listed = blocks.any(other => other.lists(one.block))
      (is_listed, is_alone, -one.entries().size)
    })
    .filter_map(one => if one.content is :whole(entries) { entries } else { none })
}

// What a save does next. `clear` erases a block, and `write` also puts a copy there.
pub type Step = write(Size) | clear(Size) | finish | give_up

// Chooses the next step toward two whole copies of these entries, in two of the good blocks.
pub fn next_step(good: [TableBlock], entries: [BadBlock]) -> Step {
  claim if result is :write(block) | :clear(block) {
    any one in good { one.block == block and can_be_spared(one, good, entries) }
  }

  claim if result is :finish { good.count(one => one.content == :whole(entries)) >= 2 }

  if good.count(one => one.holds(entries)) >= 2 {
    // If an old copy were left, a start that had lost both of these would take it for the table.
    is_saving = good.any(one => one.was_erased)
    stale = good.first_where(one => is_saving and one.is_whole() and not one.holds(entries))
    return if stale is some(one) { :clear(one.block) } else { :finish }
  }

  if unread_to_clear(good, entries) is some(block) { return :clear(block) }
  if block_to_write(good, entries) is some(block) { :write(block) } else { :give_up }
}

// Erasing it loses no whole copy, unless another good block has the new table or all of its blocks.
spec fn can_be_spared(erased: TableBlock, good: [TableBlock], entries: [BadBlock]) -> Bool {
  not erased.is_whole() or any other in good {
    other.covers(erased) or (other.content == :whole(entries) and other != erased)
  }
}

spec fn TableBlock.covers(self, other: TableBlock) -> Bool {
  @block != other.block
    and @content is :whole(kept)
    and other.content is :whole(lost)
    and every entry in lost { kept.any(same => same.block == entry.block) }
}

// A block that can't be read may hold a copy from an unfinished save, which could come back with
// another cause for an entry. So it's erased before anything is written.
fn unread_to_clear(good: [TableBlock], entries: [BadBlock]) -> Size? {
  claim if result is some(block) { good.any(one => one.block == block and not one.is_whole()) }

  if not good.any(one => one.is_whole()) { return none }

  // Several may be both the copies of a newer table than the one in sight, so they're left for as
  // long as there's nothing new to save.
  unread = good.filter(one => one.is_unread())
  if unread.size > 1 and good.any(one => one.holds(entries)) { return none }
  unread.first_where(one => not one.was_erased)?.block
}

fn block_to_write(good: [TableBlock], entries: [BadBlock]) -> Size? {
  claim if result is some(block) {
    any one in good {
      one.block == block and (not one.is_whole() or any other in good { other.covers(one) })
    }
  }

  free = good.filter(one => not one.holds(entries) and not one.is_set_aside)
  behind = free.first_where(one => one.is_whole() and good.any(other => other.backs_up(one)))
  empty = free.first_where(one => one.content is :no_copy)

  // This comes last, since a new copy there may not be readable either.
  unread = free.first_where(one => one.is_unread() and good.any(other => other.is_whole()))
  behind?.block else empty?.block else unread?.block
}

pub fn TableBlock.note_erased(edit self) {
  @was_erased = true

  // An erase may not have cured a block that couldn't be read.
  if @is_whole() { @content = :no_copy }
}

pub fn TableBlock.note_read_back(edit self, take content: Content, written: [BadBlock]) {
  @content = content
  @is_set_aside = not @holds(written)
}

pub fn TableBlock.is_whole(self) -> Bool { @content is :whole(_) }

pub fn TableBlock.is_unread(self) -> Bool { @content is :unread(_) }

fn TableBlock.holds(self, entries: [BadBlock]) -> Bool {
  @content is :whole(held) and held == entries
}

fn TableBlock.entries(self) -> List<BadBlock> {
  if @content is :whole(entries) { entries } else { [] }
}

fn TableBlock.lists(self, block: Size) -> Bool {
  @content is :whole(entries) and entries.any(entry => entry.block == block)
}

// This block's copy would still list all that the other does, if the other were erased.
fn TableBlock.backs_up(self, other: TableBlock) -> Bool {
  claim if result and other.is_whole() { @covers(other) }

  listed = Set.of(@entries().map(entry => entry.block))
  @block != other.block and @is_whole() and other.entries().all(entry => listed.has(entry.block))
}
