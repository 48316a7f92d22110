# Notes

## Rules that must always hold
1. A chip's first scan lists exactly the blocks whose marker byte isn't all ones. A later scan lists
   the marked blocks and the saved ones.
2. A scan reads only the spare area, and changes nothing on the chip.
3. Nothing is erased without a scan record for that very chip, and only the package can make one.
4. A factory-bad block is never erased, even when it later reads clean. If a scan can't save a mark,
   its failure names the block, and the firmware has to have that listed.
5. A block that goes bad later joins the same table with its cause, and no block ever leaves it.
6. The table from a scan doesn't depend on the order that the blocks were read in.
7. A block is listed or saved only if it showed a mark, failed a write, was retired, or couldn't be
   read and the firmware asked to list it.
8. An entry in the store is never overwritten.
9. A block that's in the store can't make a scan fail.
10. A scan returns no record unless the same chip answered before and after each read.
11. A scan never lists a block merely because it couldn't read it, and never returns a record with a
    block that's neither listed nor read as clean.
12. Listing a block without a record only adds that one block to that very chip's table. It changes
    nothing on the chip, and allows no erase.
13. Once a record has been asked to retire a block of its own chip, and that chip has answered, the
    record never erases or programs the block, whatever the store does.
14. Callers that use one chip from several threads hold a lock around each call. The package takes
    none, and the rules above depend on it.

## Other rules
- A chip is the record's own only if both its serial and its geometry are the same. The store goes
  by the serial alone.
- A mark that first shows in a later scan counts as a factory mark, unless the block was already
  retired. Markers aren't read between scans.
- Retiring a block writes nothing to the chip, so other software that reads the markers won't see
  it.
- A scan stops at the first unlisted block that it can't read, or whose spare area has the wrong
  size. The marks that it saw until then stay saved.
- If a read fails and the chip has gone or changed, the scan's `ChipFault` is that read's.
- If the chip shows a mark and then doesn't say who it is, the scan fails but the mark is saved.
  If it can't be saved either, the scan names the block, and doesn't fail with the chip's fault.
  That can cost one good block, if the read came from another chip or an empty socket.
- If the store can't save a mark, a record from before the mark showed doesn't refuse the block
  until it has been listed.
- An order may name a block twice. The block is listed if either read shows a mark.
- Nothing is erased or programmed while the store can't be read.
- If a block goes bad or is retired, and the store can't be read or written, the call fails with a
  `StoreFault`. That record still lists the block, and its next erase, program or retire of that
  block saves it. Until then, other records and scans don't know of it. If the store turns out to
  have another cause, the store and the record each keep their own.
- With two records of one chip, one lists what the other added only once a call of its own names
  that block. It won't write to the block in the meantime.
- The package doesn't track which pages are programmed, so programming one twice isn't refused.
