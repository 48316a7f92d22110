# Reviews
Bugs 1 to 4 below have since been fixed. So have two points for the owner: a start that can't read
two table blocks, and a mark on a carry-over's source. README.md gives the rest as limits.

## 2027-01-07, at bef9aba
Two bugs, both with the table on the chip. I found none with a store, or in `carry_over`.

**Tried:** README.md's samples in a project that imports the package, the demo, all 256 marker
values with a repeating order, and changing a `GoodBlock` in a driver. I ran 12,000 random lives of
retires, restarts and power cuts, with failing table blocks, passing read faults or both. Without
the read faults, none lost an entry. A chip of a million blocks and 21,000 entries sets up in 50 ms,
and takes 10 ms a retire. I didn't try threads.

Each case below starts with `FakeChip.new("a")`, which has 16 blocks, and sets it up. Each start is
README.md's start-up loop, and each restart calls `Memory.restart()`.

### Bug 1: after one failed read, a start erases the only up-to-date copy
1. Add block 12 to `failing_erases`, and retire block 6. The copies move to 13 and 14.
2. Mark block 3, restart and start, and let the mark fade. Both copies now list 3, 6 and 12.
3. Call `cut_power(0, :done)`, and retire block 7, which fails. Block 14 has the copy that's left.
4. Restore the power, restart and start. Wrap the driver so that the first `read_data` of block 14
   fails with a `ChipFault`. Every later read works.
5. Restart and start with no faults. Erase blocks 3 and 6.

**Right:** block 14 isn't erased in step 4, and step 5 lists 3, 6 and 12 and refuses both erases.
NOTES.md's rule 17 says that the last whole copy is never erased, and SPEC.md that a factory-bad
block never is. That's what happens without the failed read. It also happens if block 12 never
fails and the failed read is of 13, which then has the last copy.

**Seen:** step 4 erases block 14, and returns a record with an empty table and no failure. Step 5's
table is empty too, and **factory-bad block 3 and retired block 6 are erased.** README.md warns that
a start may take an old copy for the table once both are lost. Here a good copy was still on the
chip, until the start destroyed it.

It needs no power cut. On a chip with 15 marked, do step 1, add 13 to `failing_programs`, and retire
block 7, which fails. Restart and start, and then do step 4. Block 6 leaves the table for good.

### Bug 2: a start with nothing new to save erases both copies that it can't read
1. Use a chip with block 15 marked. Retire block 12, and then block 6. The copies are in 13 and 14.
2. Restart, and start with `unreadable_data` set to 13 and 14.
3. Clear `unreadable_data`, restart and start. Erase block 6.

**Right:** step 2 leaves 13 and 14 alone, so step 3 lists 6, 12 and 15, and refuses the erase.
NOTES.md says that a save leaves the unreadable blocks "if there are several and it has nothing
new". It does leave them if block 15 isn't marked.

**Seen:** step 2 erases 13 and 14, and succeeds. Step 3 lists only 15, and block 6 is erased.

### For the owner to decide
I saw each of these. README.md or NOTES.md gives the rule behind each, but it could hurt a user.
- **An old copy passes for the table, with no warning.** That includes one in a good table block,
  though README.md names only listed ones. Retire block 6 while the data of 12 and 13 can't be read,
  and later start while that of 14 and 15 can't. The record's table is empty, and it erases block 6.
  In such a state, retiring a new block erases the unreadable copies, so the loss is permanent.
- **A chip that can't save its table gets stuck.** With one good table block left, README.md's
  `program_or_move` fails with a `StoreFault` on every try and moves nothing, though `carry_over`
  itself works. With that or a full table, one flipped bit in an unlisted block's marker fails the
  start, and so leaves firmware with no record.
- **An unsaved entry is forgotten, and its block can be erased.** That's a mark that fades after a
  cut set-up or a dropped `UnlistedBlock`, and a failed retire that's followed by a restart.
- **A lost table frees its blocks.** That follows a wiped store, or setting up after both copies are
  damaged. A `ScanRecord` on a chip that keeps its own table can erase both copies.
- **A driver that fails many reads costs those blocks for good.** With blocks 0 to 11 unreadable for
  one boot, the start-up loop listed all 12.
- **A mark on a carry-over's unlisted source isn't listed,** so erasing that block next wipes it.
- **A chip that's swapped just after `identify` is erased,** even its factory-bad block.

## 2027-01-07, at 18ab3cc
Two more bugs: one in README.md's start-up loops, and one with the table on the chip. The code is as
it was for the review above, so bugs 1 and 2 still stand. I found none in `scan` or `carry_over`.

**Tried,** in projects that import the package:
- 33,000 random lives with two records, on a harsher chip than the fake. Its torn pages can't be
  read, a write that fails may still do some or all of its work, and one that's reported done may do
  none. None lost an entry, changed a cause or wrote to a saved block. Reads that flip a bit did
  lose entries, by bug 4, and by bug 1, which a flipped bit sets off just as a `ChipFault` does.
- Four threads behind a `locked port`, as README.md says, with 1,000 retires and carry-overs and 20
  starts among them. All were right, and that program passes `stet release`.
- A store in a file, over two runs. Odd serials, pages of 1 to 31 bytes, and chips of 4 blocks.
  Exactly 48 and 26,211 entries fit, as README.md says.

### Bug 3: the start-up loops list good blocks whose read faults always pass
1. Wrap `FakeChip.new("a")` so that block 5's `read_spare` fails the first and third times that it's
   called, and block 9's the first time. Every other read works.
2. Run README.md's `start_up`. The one for a chip with no store does the same, on a chip that was
   set up before the faults.

**Right:** an empty table. README.md's loops give a block a second try because "a read fault may
pass". Block 5 read clean on its second try, and never failed twice running.

**Seen:** block 5 is listed as `read_failed`, and still is after a restart. The loop reports
nothing.

It grows fast on a real size. I ran five boots of each loop at each rate, on a chip of 4,096 good
blocks. Marker reads failed at random, but the next read of that block always worked.

| Reads that fail | Good blocks that one boot listed for good |
|-|-|
| 1 in 2,000 | 0 |
| 1 in 1,000 | 0 to 10 |
| 1 in 500 | **366 to 1,368** |
| 1 in 200 | **2,496 to 2,945** |

README.md warns only of a driver that fails every read, and the review above only of blocks that
stay unreadable for a boot.

### Bug 4: after one flipped bit, a retire erases the last whole copy
Unlike bug 1, this needs no worn block, no old copy and no restart before the erase.
1. Set up `FakeChip.new("a", [3])`, retire block 6, and let the mark fade.
2. Call `cut_power(2, :done)`, and retire block 7, which fails with a `StoreFault`. Restore the
   power and keep the record, as after a driver fault that passes. Block 12 has the only copy, and
   13, 14 and 15 are blank.
3. Wrap the driver so that the next `read_data` of block 12 gives byte 9 with its lowest bit
   flipped. The chip itself is unchanged, and every later read is right.
4. Call `cut_power(0, :done)`, and repeat the retire. Restore the power, restart and start.

**Right:** step 4 leaves block 12 alone, and the start lists 3, 6 and 7. NOTES.md's rule 17 says
that the last whole copy is never erased, and three blank table blocks were free. That's what
happens without the flipped bit.

**Seen:** step 4 erases block 12 first, and the start is refused as `:no_table`. The whole table is
gone, with entries that had been in both copies. After setting up again, which is the only way on,
**factory-bad block 3 and retired block 6 are erased.**

### For the owner to decide
I saw each of these too. Each follows from a rule that was asked for or written down.
- **One cut can stop a set-up for good, if the driver checks ECC.** Such a driver can't read a torn
  page until it's erased. Cut the first set-up with `cut_power(1, :half_done)`, and the next fails,
  naming block 12. README.md's loop then lists that good block. With 14 and 15 marked, set-up fails
  at every boot. Rule 15 says that a cut alone never stops the next set-up, but the ticket for that
  rule also asked for an unreadable table block to be named. The fake's torn pages always read.
- **One block whose spare area always has the wrong size costs the whole chip.** Both loops fail
  with a `ChipFault` that names no block, so it can't be listed, even if it's factory-bad.
- **One unreadable page strands the pages after it.** A carry-over can't skip it. Each repeat of
  README.md's `program_or_move` then drops a good block from `free_blocks`, until that's empty.
- **A chip that fails every write for a moment,** as on a low supply, costs every free block. One
  call of `program_or_move` retired all seven that it was given, for good.
- **One wrong serial from `identify` drops the mark that was just read.** The scan fails and names
  no block. If the mark then fades, the next scan's record erases that factory-bad block.
