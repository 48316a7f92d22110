# Notes

## Open questions
- Should a carry-over copy the source's marker byte with the rest of the spare area? It doesn't,
  since the next scan or start would take the good destination for factory-bad (rule 21).

## Rules that must always hold
1. A chip's first scan lists exactly the blocks whose marker byte isn't all ones. A later scan lists
   the marked blocks and the saved ones.
2. A scan reads only the spare area, and changes nothing on the chip.
3. Nothing is erased without a scan record for that very chip, and only the package can make one.
4. A factory-bad block is never erased, even when it later reads clean. If a scan can't save a mark,
   its failure names the block, and the firmware has to have that listed. If a start can't, the mark
   is held in memory, where every record of the chip sees it. If a carry-over can't, its record
   refuses the block.
5. A block that goes bad later joins the same table with its cause, and no block ever leaves it.
6. The table from a scan doesn't depend on the order that the blocks were read in.
7. A block is listed or saved only if it showed a mark, failed a write, was retired, or couldn't be
   read and the firmware asked to list it.
8. An entry in the store is never overwritten.
9. A block that's in the store can't make a scan fail.
10. A scan returns no record unless the same chip answered before and after each read.
11. A scan never lists a block merely because it couldn't read it, and never returns a record with a
    block that's neither listed nor read as clean.
12. Listing a block without a record only adds that one block to that very chip's table. It changes
    nothing on the chip, and allows no erase.
13. Once a record has been asked to retire a block of its own chip, and that chip has answered, the
    record never erases or programs the block, whatever the store does.
14. Callers that use one chip from several threads hold a lock around each call. The package takes
    none, and the other rules depend on it.
15. With the table on the chip, a power cut at any moment, or the loss of either copy, loses no
    entry that was saved in both, and changes no cause. Only a lost copy that comes back may change
    one, as README.md's limits say. A cut alone never stops the next start, or the next set-up if
    the first was unfinished, so long as the driver can read a torn page. If it can't, that set-up
    names the block, and a start counts it as unreadable (rule 23).
16. Saving the table writes only to that very chip's table blocks, never to a listed one, and never
    before every block is listed or has read clean.
17. The last whole copy is never erased. Writing a copy leaves the marker all ones, and programs no
    page twice between erases.
18. A `ChipRecord` never erases or programs a table block for the firmware.
19. A carry-over never erases or programs its source, and one that's refused touches neither block.
20. If a carry-over succeeds, each of those pages of the destination holds the data that was read
    from the source, and the later pages are blank.
21. No program clears a bit of a marker, so a carry-over leaves the destination's all ones.
22. One bad read of a copy, or one failed read of a marker by a scan or a start, loses no entry,
    lists no block and changes no call's answer, if the next read is right. A read of a copy is bad
    if it fails, or gives wrong bytes or the wrong size.
23. A start that can't read the data of two table blocks that are neither listed nor marked writes
    nothing, and gives no record.
24. A block is never erased or programmed once a scan, a start or a carry-over has read its mark,
    apart from the unsaved marks and lost tables that README.md warns of.

Rules 1 and 3 to 13 hold for a start too, with the chip's table and the memory as its store.

## Other rules
- A chip is the record's own only if both its serial and its geometry are the same. The store goes
  by the serial alone.
- A mark that first shows in a later scan counts as a factory mark, unless the block was already
  retired. Between scans, only a carry-over reads a marker, and only its source's.
- Retiring a block doesn't mark it, so other software that reads the markers won't see it.
- A scan stops at the first unlisted block that fails two reads in a row, or whose spare area has
  the wrong size even once. The marks that it saw until then stay saved.
- If a read fails and the chip has gone or changed, the scan's `ChipFault` is that read's.
- If the chip shows a mark and then doesn't say who it is, the scan fails but the mark is saved.
  If it can't be saved either, the scan names the block, and doesn't fail with the chip's fault.
  That can cost one good block, if the read came from another chip or an empty socket.
- If the store can't save a mark, a record from before the mark showed doesn't refuse the block
  until it has been listed.
- An order may name a block twice. The block is listed if either read shows a mark.
- Nothing is erased or programmed while the store can't be read.
- If a block goes bad or is retired, and the store can't be read or written, the call fails with a
  `StoreFault`. That record still lists the block, and its next erase, program or retire of that
  block saves it. Until then, other scans and their records don't know of it. If the store turns out
  to have another cause, the store and the record each keep their own.
- With two records of one chip, one lists what the other added only once a call of its own names
  that block. It won't write to the block in the meantime.
- The package doesn't track which pages are programmed, so programming one twice isn't refused.
- A carry-over reads its source's marker after it has erased the destination and read the first
  page's data, so one that fails sooner lists no mark. As in a scan, a mark is listed if the chip
  then doesn't say who it is, but not if another chip answers or the spare area has the wrong size.
- A carry-over doesn't save a source that its record lists as retired, even if it shows a mark. So
  the pages can be rescued while the store is down.
- A first page that's all ones apart from its marker counts as blank, and isn't carried over.
- If the chip changes once a carry-over has erased its destination, or the store comes to list that
  block, the call stops with a `ChipFault`. A `Refusal` would say that the block is as it was.

## Other rules, with the table on the chip
- A `ChipRecord` and a `ScanRecord` are separate types, so firmware provides only the one's ports.
- A copy with the chip's serial but another geometry is another chip's. So a driver that changes the
  geometry it reports finds no table.
- A start reads every marker before it says that there's no table, or names a table block whose data
  it couldn't read, so it holds the marks either way. An unreadable marker stops that, and is named
  first, unless a table block is named as `:may_hide_table`.
- Toward `:may_hide_table`, a table block whose marker can't be read counts as unmarked, and one
  that's listed only in memory or in an old copy counts as listed.
- Each page of a table block is read twice, even if the first read gives a whole copy, and up to
  four times while the bytes differ. If they still do, the copy's checksum chooses between the last
  two. The block's data can't be read only if both the first two reads fail or have the wrong size.
- A data area that keeps the wrong size counts as unreadable. But if there's no whole copy, and the
  block isn't listed, the start fails with a `ChipFault`, and doesn't name the block.
- A table block is refused as reserved even if it's listed. The wrong chip is refused before that.
- The table is all the entries of all the whole copies, even one in a listed block. If they disagree
  on a cause, a copy in an unlisted block comes first, then two that are alike, then the longest.
- A cause on the chip comes before one that's only held in memory. A record that has already listed
  the block keeps its own.
- Each copy is read back before the next is written. If it doesn't read back, another block is used,
  and the first isn't listed. If there's no other, saving fails.
- A whole copy in a good block is only erased while another good block has all its blocks. If that
  leaves nowhere to write, saving fails.
- A copy that can't be read is replaced in a readable block, if there is one.
- A save that writes also erases any other good table block that's unreadable or has an old copy. It
  leaves the unreadable ones if no good block has a whole copy, or if there are several and it has
  nothing new.
- A record that saves lists all that the chip and the memory have, and not only the block it named.
- A record from an earlier start still saves after a later start has failed, and saves what's held.
- What a record failed to save is held in memory, so other records and starts do know of it. It
  doesn't count as a new mark or listing, so it can't fail a start.
- A carry-over saves its source's mark as it ends, so after it has programmed the destination. If
  that save fails, the call fails with a `StoreFault`, whatever else went wrong.
- Retiring a listed block fails if the start found only one copy, and it still can't be restored.
- An erase or a program goes by the memory, and doesn't read the copies. If both are lost while the
  firmware runs, the next save writes them again from memory.
