# Notes

## Open questions
- **What should a second scan of a chip list?** SPEC.md says that a scan lists exactly the marked
  blocks, and that a factory-bad block is never erased. Both can't hold if a mark fades and the chip
  is scanned again, as firmware does at each start. We keep the safer rule: the table is saved in a
  store that the caller provides, and a later scan lists the marked blocks and the saved ones.

## Rules that must always hold
1. A chip's first scan lists exactly the blocks whose marker byte isn't all ones.
2. A scan reads only the spare area, and changes nothing on the chip.
3. Nothing is erased without a scan record for that very chip, and only the package can make one.
4. A factory-bad block is never erased, even when it later reads clean.
5. A block that goes bad later joins the same table with its cause, and no block ever leaves it.
6. The table from a scan doesn't depend on the order that the blocks were read in.
