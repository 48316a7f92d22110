# factory_marks
This is a Stet package for storage firmware on raw flash. A new chip has some blocks marked bad at
the factory, by a byte in the spare area of the block's first page, and the first erase wipes that
mark. The package scans the marks into a record before anything is erased. You then erase, program
and retire blocks through that record, and it refuses every block in its table of bad blocks.

Read [the limits](#limits) before you ship. The last section says
[what is proved and what is only tested](#what-is-proved-and-what-is-only-tested).

## Choose where the table is kept
The table has to outlast a restart, since a mark can fade and a retired block has none.
- **Use a store** if your board has other lasting memory, such as an EEPROM. You write a small
  `Store` for it, and call `scan` at each boot. This way has fewer limits, and more of it is proved.
- **Use the chip's own table** if the chip is your only lasting memory. You call `start` at each
  boot, and the package keeps two copies of the table in the chip's last four blocks.

`scan` gives you a `ScanRecord` and `start` a `ChipRecord`, which have the same calls. **Never use
both ways on one chip.**

## Try it
Add the package to your project, where DIR is this folder:

    stet add DIR flash/factory_marks

It comes with a fake chip, so you need no hardware. Save either example as try.tests, and run
`stet test`. The first keeps the table in a store:

```stet
import flash/factory_marks { Chip, FakeChip }

with factory_marks  // This provides a fake store.

test "a factory-bad block is never erased" with Chip = FakeChip.new("chip-1", marked: [3]) {
  var record = factory_marks.scan()
  record.erase(4)
  record.program(4, 0, "hello")
  expect Chip.read_data(4, 0).starts_with("hello")

  Chip.set_marker(3, 0xff)  // The mark fades, and the block reads clean.
  expect record.erase(3) fails :bad_block(_)

  record.retire(4, :worn_out)
  expect factory_marks.scan().bad_blocks().map(entry => entry.block) == [3, 4]
}
```

The second keeps it on the chip:

```stet
import flash/factory_marks { Chip, FakeChip, Memory, Ram }

// The package keeps its working state in this Ram, so use one for all your starts and records.
with Chip = FakeChip.new("chip-1", marked: [3]), Memory = Ram.new()

test "the chip's own table outlasts a restart" {
  var record = factory_marks.start(set_up: true)  // Only a new chip is set up.
  record.erase(4)
  record.retire(4, :worn_out)

  Chip.set_marker(3, 0xff)  // The mark fades, and the board restarts.
  Memory.restart()

  record = factory_marks.start()
  expect record.bad_blocks().map(entry => entry.block) == [3, 4]
  expect record.erase(3) fails :bad_block(_)
}
```

Real firmware puts [its own driver](#what-you-provide) in place of the fake, and copies the loops
below. demo/main.stet is a whole program with a driver and a store. To run it from this folder:

    stet build demo/main.stet -o tmp/demo && tmp/demo

## Starting with a store
A scan fails with an `UnlistedBlock` if two reads in a row of a block's marker fail, or if it can't
save a block's mark. You get no record, but you can have that block listed, and scan again. This
loop recovers from both:

```stet
import flash/factory_marks { ScanRecord, UnlistedBlock }
import tasks

fn start_up() -> ScanRecord {
  var retried = Set<Size>()
  loop {
    return factory_marks.scan() catch UnlistedBlock(unlisted) {
      // A read fault may pass, so its block gets a second try. A mark may fade, so it doesn't.
      may_pass = unlisted.problem is :unreadable(_) and retried.add(unlisted.block)
      if not may_pass { keep_listing(unlisted) }
      continue
    }
  }
}

// The failure may be all that's left of a mark, so this holds it until the block is listed.
fn keep_listing(unlisted: UnlistedBlock) {
  loop {
    return unlisted.list() catch failure {
      Log.line("can't list block {unlisted.block} yet: {failure}")
      if tasks.sleep(1s) is not :woke { fail unlisted }
      continue
    }
  }
}
```

**List an unsaved mark before you scan again.** If the firmware drops the failure or loses power,
and the mark then fades, its block is taken for good and can be erased.

**A listed block never comes back.** If your driver can fail many reads for a while, and `identify`
still works, this loop and the next list every one of those blocks, even the whole chip. So check
the driver's reason before you list a block.

## Starting with the chip's own table
A start can name a block too, and this is its loop:

```stet
import flash/factory_marks { ChipRecord, UnlistedBlock }

fn start_up(is_new_chip: Bool) -> ChipRecord {
  var retried = Set<Size>()
  loop {
    return factory_marks.start(set_up: is_new_chip) catch UnlistedBlock(unlisted) {
      // Listing this block would accept a table that may be old.
      if unlisted.problem is :may_hide_table(_) { fail unlisted }

      // A read fault may pass, so its block gets a second try.
      if not retried.add(unlisted.block) { unlisted.list_in_memory() }
      continue
    }
  }
}
```

Only ask to set up a chip that you know is new, or whose first set-up didn't finish. **Don't answer
every `:no_table` by setting up,** since a chip that has lost its table gives that too.

**Your loop has to pass `:may_hide_table` on,** as this one does. It means that the start saw a
whole copy, but couldn't read the data of two or more table blocks that are neither listed nor
marked. Those may hold a newer table, so the start writes nothing and names the lowest. You can try
again later. If you list the block, you accept a table that may be old, and lose for good what it
lacks.

A call that adds an entry saves both copies before it returns. A power cut, or the loss of either
copy, loses no entry that was in both. A table block that fails is retired, and another is used.
Saving fails with a `StoreFault` if the driver can't write, if fewer than two table blocks are good
and read back, or if the table won't fit. Each page of a copy is read at least twice, so one bad
read changes nothing if the next is right.

## When a program fails
The block is retired, but its earlier pages can still be read. `carry_over` moves them to another
block, with their spare areas. This tries free blocks until one takes those pages and the new one.
It works just the same with a `ChipRecord`:

```stet
import flash/factory_marks { Refusal, ScanRecord, WentBad }

// Programs a page, and returns the block that now has it and the pages before it.
fn program_or_move(
  edit record: ScanRecord,
  edit free_blocks: List<Size>,
  block: Size,
  page: Size,
  data: [u8],
  spare: [u8],
) -> Size {
  var target = block
  loop {
    {
      // The pages always come from the first block, since a later one may have only some of them.
      if target != block { record.carry_over(block, target, page) }
      record.program(target, page, data, spare)
    } catch failure {
      if failure is not WentBad(_) | Refusal(:bad_block(_)) { fail failure }
      target = free_blocks.pop() else fail failure
      continue
    }

    return target
  }
}
```

The marker byte isn't carried over, since it would make a good destination look factory-bad. A
carry-over that fails partway leaves the destination with only some of the pages, or part of one.
The source is as it was, so you can repeat the call.

If a carry-over reads a mark on an unlisted source, it lists the source as a factory mark, even if
the call then fails for another reason. If that can't be saved, the call fails with a `StoreFault`,
and that record still refuses the block. Repeating the call saves the mark, even if it has faded.

## Limits
### Either way
- **An entry that wasn't saved is forgotten at a restart,** and its block can then be erased, unless
  it still shows a mark. That happens if a call fails with a `StoreFault` and you don't repeat it,
  whether it retired the block, saw a write fail or read a mark in a carry-over. With a store, other
  records don't know of the entry either.
- **One wrong serial from `identify` drops the mark that was just read.** The call fails with a
  `ChipFault` that names no block. If the mark then fades, the block can be erased.
- **A chip that's swapped just after `identify` is written,** even in a factory-bad block. Nor can
  the package see a chip that's swapped out and back around a single read.
- **A block whose spare area always has the wrong size costs the whole chip.** Every scan or start
  fails with a `ChipFault` that names no block, so it can't be listed, even if it's factory-bad.
- **One unreadable page strands the pages after it,** since a carry-over can't skip it. Each repeat
  of `program_or_move` then drops a good block from `free_blocks`.
- **A chip that fails every write for a moment,** as on a low supply, has each of those blocks
  retired for good. One call of `program_or_move` can cost every free block that way.
- **The package and its proofs take the ports' word.** They don't cover your driver, your store, or
  your own calls of `Store.put`. A provider that wraps the driver counts as the driver, so one that
  hides a mark gets that block erased. If the store is wiped and the record is gone too, the next
  scan knows only the marks that it can still read.
- **Calls on different threads mustn't overlap,** and the proofs are about one call at a time. If
  several threads use one chip, keep the driver, the store or `Ram`, and the record in one value
  behind a `locked port`. Make each call in one of its methods, even a scan or a `list`. It isn't
  enough to lock the driver and the store.
- **Using both ways on one chip isn't safe.** `scan` doesn't read the chip's table, and its record
  reserves nothing, so it can erase the copies and the blocks that they list. `start` doesn't read
  your store, and setting up writes over the last four blocks. No entry moves from one to the other.

### With the chip's own table
- **The table has to fit in the data areas of one block.** A copy takes 16 bytes, and 5 more for
  each entry. That's 48 entries with 4 pages of 64 bytes, and 26,211 with 64 pages of 2,048. A
  block's number has to fit in 32 bits. Once the table is too long, every save fails, and the chip
  keeps the last table that fitted.
- **A chip that can't save its table gets stuck.** With one good table block or a full table, a new
  mark fails the start, even if it's just a flipped bit in one read of a marker. `program_or_move`
  then fails with a `StoreFault` and moves nothing, though `carry_over` itself still works.
- **A driver that can't read a torn page can cost a table block.** That's so of one that checks ECC.
  If the set-up is cut, the next names that block, and the loop above lists it, though it's good. If
  that leaves only one good table block, the set-up fails at every boot. After a later cut, the torn
  block counts toward `:may_hide_table`.
- **Some entries are held only in memory until the next save.** Those are a listing, a mark that a
  failed start saw, and any entry whose save failed. All the chip's records refuse those blocks, but
  a restart forgets them, and a mark that has faded by then is lost.
- **Losing both copies loses the table,** and a start is refused as having none. Setting up again
  finds only the marks that still read, so it takes retired and faded blocks for good.
- **A page that gives wrong bytes twice in four reads can make a whole copy count as damaged.** So
  can one that gives them just before or after a read that fails. The copy may then be erased, even
  if it's the last.
- **An old copy can pass for the table.** One may be left in a listed table block, which is never
  erased, or in a good one that a save couldn't read or didn't get to. A start that sees no current
  copy trusts the old one, unless it fails with `:may_hide_table`. It can't tell you that later
  entries are missing, and it may erase a current copy that it couldn't read. That happens if:
  - Both current copies are damaged.
  - One is unreadable, and the other is damaged or was erased just before a power cut.
  - Both are unreadable, and one is in a block that's marked or that you listed.
- **A lost copy that comes back can change a block's cause,** though the block stays listed. An
  unfinished save has to leave that copy. It then has to be unreadable, and escape being erased,
  while the block is saved again with another cause. Even then it only wins after more faults, as
  when it lists the later copy's block and the second copy is lost too.

### If you change the package
A new function could break a rule without any claim noticing, so read any that's added. In
bad_blocks.stet, one could make a `GoodBlock` or empty a table. In factory_marks.stet or its parts,
one could put an old table in a record with another `marker_offset`, make an `UnlistedBlock` for any
block, put any entry in the memory, or save a table from any record.

## Calls
| Call | What it does |
|-|-|
| `scan()` | Reads every block's marker, saves the marks, and returns a `ScanRecord`. Call it at each start. A later scan also lists the blocks that were saved for the chip, and doesn't read those. |
| `scan_in_order(order)` | The same, in an order of yours that names every block. |
| `unlisted.list()` | Saves the block that a failed scan named, with no record: as `read_failed` if it was unreadable, or as a factory mark if its mark wasn't saved. It's refused if another chip is connected, and a saved block keeps its first cause. |
| `start(set_up)` | Reads the chip's own table and its markers, saves anything new, restores a copy that's missing or behind, and returns a `ChipRecord`. A chip with no whole copy is refused unless `set_up` is true. With one, `set_up` makes no difference. |
| `unlisted.list_in_memory()` | Does what `list` does, for a failed start. The entry is held until the next start saves it. |
| `record.erase(block)` | Erases a good block. |
| `record.program(block, page, data, spare)` | Programs a page of a good block. `spare` is optional, and has to leave the marker all ones. |
| `record.carry_over(source, destination, pages)` | Erases the destination, and gives it that many pages from the start of the source, lowest first, with their spare areas. A page that's all ones apart from the marker isn't programmed, so you can still use it. The source may be listed, and is listed if it shows a mark. With 0 pages, no marker is read. It's refused as an erase of the destination would be, for a source that doesn't exist, is reserved or is the destination (`:same_block`), and for `:too_many_pages`. |
| `record.retire(block, reason)` | Adds a block to the table. A listed block keeps its first cause. If the store fails, so does the call, but this record still refuses the block. |
| `record.bad_blocks()`, `record.cause(block)` | The table, lowest block first, or one block's entry. |
| `record.chip()` | The serial and geometry of the chip that was scanned. |
| `record.reserved_blocks()` | A `ChipRecord`'s four table blocks. You can retire one, but not erase or program it, or carry pages to or from it. |

To read a page, call `Chip.read_data` or `Chip.read_spare` yourself. That works on a bad block too.

| Failure | What happened |
|-|-|
| `Refusal` | The call was turned down, as for `:wrong_chip`, `:bad_block(entry)`, `:reserved(block)`, `:no_table` or `:too_few_blocks`. Your block is as it was. |
| `WentBad` | The chip reported that the erase or program failed. The block is now in the table. |
| `UnlistedBlock` | A scan or a start stopped at `block` of `chip`. Its `problem` is `:unreadable(fault)` if two reads in a row failed and the same chip still answered, or `:mark_not_saved(fault)` if the store couldn't save its mark. From a start, it may also be `:may_hide_table(fault)`, as [above](#starting-with-the-chips-own-table). |
| `ChipFault` | The driver couldn't carry out a command, a page had the wrong size, or the chip changed during a scan, a start or a carry-over. No block is retired for that. |
| `StoreFault` | The store failed, or the chip's own table couldn't be written, so a change to the table may not be saved. Repeat the call. |

## What you provide
The package reaches nothing but these ports, and takes their word.
- **`Chip`** is your driver. Its `identify` has to give a serial that no other chip has, such as
  ONFI's unique ID, and says where the marker is. It has to ask the chip each time, since that's how
  a swap is noticed. Its `erase` and `program` take a `GoodBlock`, which only the package can make,
  so the rest of your firmware can't call them directly.
- **`Store`** gets and puts one table entry at a time, somewhere that outlasts a power cut. It's how
  the scan after a restart knows of a retired block, or a mark that has faded.
- **`Memory`** takes the place of `Store` if you use `start`. There's nothing to write for it: give
  it a `Ram`, or a `SharedRam` if tasks share the chip.

No port waits, so tasks on one thread can share them. A store in a file has to use calls that
block, such as `read_exact`, `write_at` and `Disk.sync`, and not `io.save`.

## The fakes
In tests, `FakeChip.new(serial, marked, geometry)` makes a chip of any size. It can change a marker
(`set_marker`), fail erases or programs (`failing_erases`, `failing_programs`), and have driver
faults (`unreadable`, `is_write_protected`, `is_connected`), and `erased` lists its erases.
`FakeStore` can fail too. Both are in factory_marks.fakes.

`cut_power(writes_before, progress)` cuts the fake's power in a later erase or program, and leaves
that `:undone`, `:half_done` or `:done`. For a restart, call `Chip.restore_power()` and
`Memory.restart()`, and drop your records. `set_data_byte` and `unreadable_data` spoil a copy.

## What is proved and what is only tested
A proof holds whatever the driver and the store answer. A test only tries some cases, on a fake
chip. Nothing has run on real hardware.

**With a store, the main rules are proved.**
- A first scan lists exactly the marked blocks, and a later one adds those that were saved.
- Nothing is erased or programmed without that chip's record, or in a block that's listed.
- Once a scan has listed a block, or you've retired it with no failure, no record writes to it
  again. That holds after a restart and once its mark has faded, so long as your store keeps its
  entries.
- A carry-over that succeeds has copied the pages, and no carry-over writes to its source.

**With the chip's own table, less is proved.** It's proved that a call never writes to a block that
its record lists, and that a save writes only to table blocks. That the table outlasts a restart, a
power cut or a lost copy is only tested.

The lists below say more, and `stet prove --list-claims` gives the exact terms.

### Proved with a store
- **A scan** doesn't read a saved block, and the same answers give the same table in any order. It
  stops if another chip answers after a read. Otherwise it offers each mark to the store before it
  reads on or fails. It names a block just if its mark couldn't be saved, or if two reads in a row
  failed and the same chip still answered. `list` saves only that block, on that chip.
- **An erase or a program** reaches the chip at most once, for the block that you named, and only if
  the chip has just identified itself. A program passes on your bytes, and never clears a marker.
- **A write that the chip fails** leaves the block in the record, whatever the store does. So does a
  retire, once the record's chip has answered.
- **A carry-over** erases the destination once, and then programs the pages in order, with the bytes
  just read apart from the marker. It skips only blank pages, and writes nothing if it's refused.
- **No entry is lost or changed, and no good block is listed.** A block is added only if it showed a
  mark, failed a write, or was retired or listed by you.
- **A call fails only for a reason on this page,** and never panics, though it can run out of
  memory. It hides no fault of a port, apart from a scan's read that then works.
- **A mark that a scan or a carry-over has read protects its block,** even if that call then failed.
  This is proved for firmware with one chip, and has two exceptions. One is a mark that a scan named
  as unsaved, until you list it. The other is the source of a carry-over that failed with a
  `StoreFault`, or that its record had already retired, until the store has it.
- **A block stays listed and unwritten** once a scan has listed it, a `retire` or a `list` of it has
  succeeded, or a call has failed with `WentBad`. The next boot's scan gives it the cause that any
  earlier scan did. This rule and the last assume that the store keeps its entries.

### Proved with the chip's own table
- **A save** writes only to table blocks that aren't listed, and never to a spare area. It writes
  only if the chip gave the record's identity when it was last asked. Asking again before each erase
  and each page is only tested.
- **A save's plan** erases a copy that it has read only if another good block has the new table, or
  lists all that the copy does. It ends only with the new table in two good blocks. That the save
  follows the plan, and keeps track of what each block holds, is only tested.
- **A start** writes only after its scan has finished, and only if it found a whole copy or was
  asked to set up. It writes nothing and gives no record if it has found two unlisted table blocks
  unreadable. Telling which are unreadable, and which block it names, are only tested.
- **A record's call** writes only to the unlisted block that you named, on its own chip, apart from
  a save. It fails if that's a table block, and refuses no other block as reserved. It loses no
  entry and never panics, and a block that went bad or was retired is in the record.
- **A carry-over** never writes to its source, and lists it if this chip showed a mark. If it
  succeeds, it has carried the pages over as it does with a store. Saving the mark, and leaving the
  destination alone in that save, are only tested.

The other rules for a store aren't proved of a `ChipRecord`. For example, it's only tested that a
write which succeeds has reached the chip once with your bytes, that no fault is hidden, and that a
good block isn't refused.

### Checked by the compiler
No code outside the package can make a record, a `GoodBlock` or an `UnlistedBlock`, or call
`Memory`. Inside it, only the calls on this page can write to the chip or the store, and a scan asks
the chip only for its identity and its spare areas. The scripts in test/ try to get around that.

### Only tested
- Tasks can share a chip on one thread, and a retired block keeps your reason after a restart.
- A fault is blamed on the right port, and you get the right `Refusal` from a carry-over, for a
  wrong order, or if several apply.
- `scan_in_order` reads in your order, and a carry-over notices a chip that's swapped as it reads.
- The examples, the loops, the messages, the fakes and the demo work.
- With the chip's own table, all that spans several calls is only tested. So are the bytes of a
  copy, the `Ram`, when a call saves, that a save ends and programs no page twice, and that one bad
  read doesn't hide a copy. The tests cut the power at every write of a save, and run generated
  lives of cuts, lost copies, failing blocks and bad reads.
