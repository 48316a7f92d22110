# Notes

## Rules that must always hold
Rules 2 to 10 hold for a start too, with the chip's table and the memory as its store.

1. A scan reads only the spare area, and changes nothing on the chip.
2. A chip's first scan lists exactly the blocks whose marker byte isn't all ones. A later scan lists
   the marked blocks and the saved ones. The order of the reads makes no difference.
3. A scan returns a record only if every block is listed or has read clean, and the same chip
   answered before and after each read.
4. A block that's in the store can't make a scan fail.
5. Nothing is erased without a scan record for that very chip, and only the package can make one.
6. A block is never erased or programmed once a scan, a start or a carry-over has read its mark,
   even when it later reads clean. If a scan can't save a mark, its failure names the block, and the
   firmware has to have that listed. If a start can't, the mark is held in memory, where every
   record of the chip sees it. If a carry-over can't, its record refuses the block. The only
   exceptions are the unsaved marks and lost tables that README.md warns of.
7. A block that goes bad later joins the same table with its cause. No block ever leaves the table,
   and an entry in the store is never overwritten.
8. A block is listed or saved only if it showed a mark, failed a write or was retired. One that
   merely couldn't be read is listed only if the firmware asks for that.
9. Listing a block without a record only adds that one block to that very chip's table. It changes
   nothing on the chip, and allows no erase.
10. Once a record has been asked to retire a block of its own chip, and that chip has answered, the
    record never erases or programs the block, whatever the store does.
11. No program clears a bit of a marker, whether it's for the firmware, a carry-over or a save.
12. A carry-over never erases or programs its source, and one that's refused touches neither block.
    If it succeeds, each of those pages of the destination holds the data that was read from the
    source, and the later pages are blank.
13. One bad read of a copy, or one failed read of a marker by a scan or a start, loses no entry,
    lists no block and changes no call's answer, if the next read is right. A read of a copy is bad
    if it fails, or gives wrong bytes or the wrong size.
14. Callers that use one chip from several threads hold a lock around each call. The package takes
    none, and the other rules depend on it.

With the table on the chip:

15. A power cut at any moment, or the loss of either copy, loses no entry that was saved in both,
    and changes no cause. Only a lost copy that comes back may change one, as README.md's limits
    say. The last whole copy is never erased.
16. A cut alone never stops the next start, or the next set-up if the first was unfinished, so long
    as the driver can read a torn page. If it can't, that set-up names the block, and a start counts
    it as unreadable under rule 17.
17. A start that can't read the data of two table blocks that are neither listed nor marked writes
    nothing, and gives no record.
18. A save writes only to that very chip's table blocks, never to a listed one, and never before
    every block is listed or has read clean. It programs no page twice between erases.
19. A `ChipRecord` never erases or programs a table block for the firmware.

## Other rules
- A chip is the record's own only if both its serial and its geometry are the same. The store goes
  by the serial alone.
- A mark that first shows in a later scan counts as a factory mark, unless the block was already
  retired. Between scans, only a carry-over reads a marker, and only its source's.
- Retiring a block doesn't mark it, so other software that reads the markers won't see it.
- A scan doesn't repeat a read that gives a spare area of the wrong size, so one such read stops it.
- If a read fails and the chip has gone or changed, the scan's `ChipFault` is that read's.
- If the chip shows a scan or a carry-over a mark and then doesn't say who it is, the call fails but
  the block is listed. That can cost one good block, if the read came from another chip or an empty
  socket. A scan that can't save that mark names the block, and doesn't fail with the chip's fault.
- An order may name a block twice. The block is listed if either read shows a mark.
- Nothing is erased or programmed while the store can't be read.
- If a record lists a block that it couldn't save, its next erase, program or retire of that block
  saves it. If the store turns out to have another cause, each keeps its own.
- A record learns what a later scan, a listing or another record has saved only once a call of its
  own names that block, and won't write to the block in the meantime. It doesn't refuse a block
  whose mark a later scan couldn't save, until that has been listed.
- The package doesn't track which pages are programmed, so programming one twice isn't refused.
- A carry-over reads its source's marker after it has erased the destination and read the first
  page's data, so one that fails sooner lists no mark. Nor does a spare area of the wrong size.
- A carry-over doesn't save a source that its record lists as retired, even if it shows a mark. So
  the pages can be rescued while the store is down.
- If the chip changes once a carry-over has erased its destination, or the store comes to list that
  block, the call stops with a `ChipFault`. A `Refusal` would say that the block is as it was.

## Other rules, with the table on the chip
- A copy with the chip's serial but another geometry is another chip's. So a driver that changes the
  geometry it reports finds no table.
- A start reads every marker before it says that there's no table, or names a table block whose data
  it couldn't read, so it holds the marks either way. An unreadable marker stops that, and is named
  first, unless a table block is named as `:may_hide_table`.
- Toward `:may_hide_table`, a table block whose marker can't be read counts as unmarked, and one
  that's listed only in memory or in an old copy counts as listed.
- Each page of a table block is read twice, even if the first read gives a whole copy, and up to
  four times while the bytes differ. If they still do, the copy's checksum chooses between the last
  two. The block's data can't be read only if both the first two reads fail or have the wrong size.
- A data area that keeps the wrong size counts as unreadable. But if there's no whole copy, and the
  block isn't listed, the start fails with a `ChipFault`, and doesn't name the block.
- A table block is refused as reserved even if it's listed. The wrong chip is refused before that.
- The table is all the entries of all the whole copies, even one in a listed block. If they disagree
  on a cause, a copy in an unlisted block comes first, then two that are alike, then the longest.
- A cause on the chip comes before one that's only held in memory. A record that has already listed
  the block keeps its own.
- Each copy is read back before the next is written. If it doesn't read back, another block is used,
  and the first isn't listed. If there's no other, saving fails.
- A whole copy in a good block is only erased while another good block has all its blocks. If that
  leaves nowhere to write, saving fails.
- A copy that can't be read is replaced in a readable block, if there is one.
- A save that writes also erases any other good table block that's unreadable or has an old copy. It
  leaves the unreadable ones if no good block has a whole copy, or if there are several and it has
  nothing new.
- A record that saves lists all that the chip and the memory have, and not only the block it named.
- A record from an earlier start still saves after a later start has failed, and saves what's held.
- A start that finds a table fails for a failed save only if it has a new mark or listing to save.
  What a record failed to save doesn't count as one.
- A carry-over saves its source's mark as it ends, so after it has programmed the destination. If
  that save fails, the call fails with a `StoreFault`, whatever else went wrong.
- Retiring a listed block fails if the start found only one copy, and it still can't be restored.
- An erase or a program goes by the memory, and doesn't read the copies. If both are lost while the
  firmware runs, the next save writes them again from memory.
