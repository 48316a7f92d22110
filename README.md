# factory_marks
A Stet package for storage firmware on raw flash. A new chip has some blocks marked bad at the
factory, by a byte in the spare area of the block's first page, and the first erase wipes that mark.
This package scans the marks into a record, and then erases, programs and retires blocks for you.
There's no erase without that chip's record, and none of a block that the record lists. The
table of bad blocks is kept in a store of yours, or [on the chip itself](#with-no-store).

## Start
Add the package to your project, where DIR is this folder:

    stet add DIR flash/factory_marks

It comes with a fake chip, so this works as a .tests file, with no hardware:

```stet
import flash/factory_marks { Chip, FakeChip }

with factory_marks  // A fake chip and a fake store.

test "a factory-bad block is never erased" with Chip = FakeChip.new("chip-1", marked: [3]) {
  var record = factory_marks.scan()
  record.erase(4)
  record.program(4, 0, "hello")
  expect Chip.read_data(4, 0).starts_with("hello")

  Chip.set_marker(3, 0xff)  // The mark fades, and the block reads clean.
  expect record.erase(3) fails :bad_block(_)

  record.retire(4, :worn_out)
  expect factory_marks.scan().bad_blocks().map(entry => entry.block) == [3, 4]
}
```

demo/main.stet is a whole program with a driver and a store of its own. To build and run it:

    stet build demo/main.stet -o tmp/demo && tmp/demo

## At each start
A scan fails with an `UnlistedBlock` if two reads in a row of a block's marker fail, or if it can't
save a block's mark. You get no record, but you can have that block listed, and scan again. This
loop recovers from both:

```stet
import flash/factory_marks { ScanRecord, UnlistedBlock }
import tasks

fn start_up() -> ScanRecord {
  var retried = Set<Size>()
  loop {
    return factory_marks.scan() catch UnlistedBlock(unlisted) {
      // A read fault may pass, so its block gets a second try. A mark may fade, so it doesn't.
      may_pass = unlisted.problem is :unreadable(_) and retried.add(unlisted.block)
      if not may_pass { keep_listing(unlisted) }
      continue
    }
  }
}

// The failure may be all that's left of a mark, so this holds it until the block is listed.
fn keep_listing(unlisted: UnlistedBlock) {
  loop {
    return unlisted.list() catch failure {
      Log.line("can't list block {unlisted.block} yet: {failure}")
      if tasks.sleep(1s) is not :woke { fail unlisted }
      continue
    }
  }
}
```

**An unsaved mark is still lost if it fades after the firmware drops the failure or loses power.**
Its block is then taken for good, and can be erased. So list it before you scan again.

A listed block never comes back. If your driver can fail many reads for a while, and `identify`
still works, this loop lists every one of those blocks, even the whole chip. So check the driver's
reason before you list a block.

## With no store
If the chip is your only lasting memory, call `start` in place of `scan`. It keeps two copies of the
table in the chip's last four blocks, and needs only your driver. It returns a `ChipRecord`, which
has the same calls as a `ScanRecord`. This is its start-up loop:

```stet
import flash/factory_marks { Chip, ChipRecord, Memory, Ram, UnlistedBlock }

fn start_up(is_new_chip: Bool) -> ChipRecord {
  var retried = Set<Size>()
  loop {
    return factory_marks.start(set_up: is_new_chip) catch UnlistedBlock(unlisted) {
      // Listing this block would accept a table that may be old.
      if unlisted.problem is :may_hide_table(_) { fail unlisted }

      // A read fault may pass, so its block gets a second try.
      if not retried.add(unlisted.block) { unlisted.list_in_memory() }
      continue
    }
  }
}

fn main() {
  // The package keeps its working state in this Ram, so use one for all your starts and records.
  with Chip = MyDriver {}, Memory = Ram.new() {
    var record = start_up(is_first_boot())
    record.erase(4)
  }
}
```

Only ask to set up a chip that you know is new, or whose first set-up didn't finish. **Don't answer
every `:no_table` by setting up,** since a chip that has lost its table gives that too. The warning
above about a driver that fails many reads applies here as well.

If a start sees a whole copy, but can't read the data of two or more table blocks that are neither
listed nor marked, those may hold a newer table. It writes nothing, and names the lowest with the
problem `:may_hide_table`. **Your loop has to pass that failure on,** as this one does. You can try
again later. Or you can list the block, and so accept a table that may be old, and lose for good the
entries that it lacks.

A call that adds an entry saves both copies before it returns. A power cut, or the loss of either
copy, loses no entry that was in both. A table block that fails is retired, and another is used.
Saving fails with a `StoreFault` if the driver can't write, fewer than two table blocks are good and
read back, or the table won't fit. Each page of a copy is read at least twice, so a read that fails,
or gives wrong bytes or the wrong size, changes nothing if the next is right.

**Limits with no store,** beside [those of both ways](#limits)
- **How many entries fit.** A copy has to fit in the data areas of one block, and takes 16 bytes and
  5 for each entry. That's 48 entries with 4 pages of 64 bytes, and 26,211 with 64 pages of 2,048. A
  block's number has to fit in 32 bits. Once the table is too long, every save fails, and the chip
  keeps the last table that fitted.
- **A chip that can't save its table gets stuck.** With one good table block or a full table, a new
  mark fails the start, even if it's just a flipped bit in one read of a marker. `program_or_move`
  below then fails with a `StoreFault` and moves nothing, though `carry_over` itself still works.
- **A driver that can't read a torn page,** as with ECC, makes the set-up after a cut name that
  block. The loop above lists it, though it's good, and if that leaves only one good table block,
  the set-up fails at every boot. After a later cut, it counts toward `:may_hide_table`.
- **What's held only in memory.** That's a listing, a mark that a failed start saw, and an entry
  whose save failed, even a mark that a carry-over read. The chip's records all refuse those blocks,
  but a restart before the next save forgets them, and a mark that has faded by then is lost.
- **Losing both copies** loses the table, and a start is refused as having none. Setting up again
  finds only the marks that still read, so it takes retired and faded blocks for good.
- **An old copy can still pass for the table,** and the start can't tell you that later entries are
  missing. One may be left in a listed table block, which is never erased, or in a good one that a
  save couldn't read or didn't get to. It passes if no current copy is in sight, and at most one
  unlisted, unmarked table block is unreadable. So it does if both current copies are damaged, or
  one is unreadable and the other is damaged, was erased before a cut, or is unreadable in a block
  that's marked or that you listed. The start may then erase the unreadable copy.
- **A page that gives wrong bytes twice in four reads,** or just before or after a read that fails,
  can make a whole copy count as damaged. It may then be erased, even if it's the last.
- **Using both ways on one chip** isn't safe. `scan` doesn't read the chip's table, and its record
  reserves nothing, so it can erase the copies and the blocks that they list. `start` doesn't read
  your store, and setting up writes over the last four blocks. No entry moves from one to the other.
- **A lost copy that comes back** can change a cause, though the block stays listed. It has to be
  left by an unfinished save, be unreadable while the block is saved again with another cause, and
  escape being erased. Even then it only wins after more faults, as when it lists the later copy's
  block and the second copy is lost too.

## When a program fails
The block is retired, but its earlier pages can still be read. `carry_over` moves them to another
block, with their spare areas. This tries free blocks until one takes those pages and the new one.
It works just the same with a `ChipRecord`:

```stet
import flash/factory_marks { Refusal, ScanRecord, WentBad }

// Programs a page, and returns the block that now has it and the pages before it.
fn program_or_move(
  edit record: ScanRecord,
  edit free_blocks: List<Size>,
  block: Size,
  page: Size,
  data: [u8],
  spare: [u8],
) -> Size {
  var target = block
  loop {
    {
      // The pages always come from the first block, since a later one may have only some of them.
      if target != block { record.carry_over(block, target, page) }
      record.program(target, page, data, spare)
    } catch failure {
      if failure is not WentBad(_) | Refusal(:bad_block(_)) { fail failure }
      target = free_blocks.pop() else fail failure
      continue
    }

    return target
  }
}
```

The marker byte isn't carried over, since it would make a good destination look factory-bad. A
carry-over that fails partway leaves the destination with only some of the pages, or part of one.
The source is as it was, so you can repeat the call.

If a carry-over reads a mark on an unlisted source, it lists the source as a factory mark, even if
the call then fails for another reason. If that can't be saved, the call fails with a `StoreFault`,
and that record still refuses the block. Repeating the call saves the mark, even if it has faded.

## Limits
- **An entry that wasn't saved is forgotten at a restart,** and its block can then be erased, unless
  it still shows a mark. That follows a `StoreFault` from a retire, a write that the chip failed or
  a carry-over that read a mark, if the call isn't repeated. With a store, other records don't know
  of the entry either.
- **One wrong serial from `identify` drops the mark that was just read.** The call fails with a
  `ChipFault` that names no block. If the mark then fades, the block can be erased.
- **A chip that's swapped just after `identify` is written,** even in a factory-bad block.
- **A block whose spare area always has the wrong size costs the whole chip.** Every scan or start
  fails with a `ChipFault` that names no block, so it can't be listed, even if it's factory-bad.
- **One unreadable page strands the pages after it,** since a carry-over can't skip it. Each repeat
  of `program_or_move` then drops a good block from `free_blocks`.
- **A chip that fails every write for a moment,** as on a low supply, has each of those blocks
  retired for good. One call of `program_or_move` can cost every free block that way.

## Calls
| Call | What it does |
|-|-|
| `scan()` | Reads every block's marker, saves the marks, and returns a `ScanRecord`. Call it at each start. A later scan also lists the blocks that were saved for the chip, and doesn't read those. |
| `scan_in_order(order)` | The same, in an order of yours that names every block. |
| `unlisted.list()` | Saves the block that a failed scan named, with no record: as `read_failed` if it was unreadable, or as a factory mark if its mark wasn't saved. It's refused if another chip is connected, and a saved block keeps its first cause. |
| `start(set_up)` | Reads the chip's own table and its markers, saves anything new, restores a copy that's missing or behind, and returns a `ChipRecord`. A chip with no whole copy is refused unless `set_up` is true. With one, `set_up` makes no difference. |
| `unlisted.list_in_memory()` | Does what `list` does, for a failed start. The entry is held until the next start saves it. |
| `record.erase(block)` | Erases a good block. |
| `record.program(block, page, data, spare)` | Programs a page of a good block. `spare` is optional, and has to leave the marker all ones. |
| `record.carry_over(source, destination, pages)` | Erases the destination, and gives it that many pages from the start of the source, lowest first, with their spare areas. A page that's all ones isn't programmed, so you can still use it. The source may be listed, and is listed if it shows a mark. With 0 pages, no marker is read. It's refused as an erase of the destination would be, for a source that doesn't exist, is reserved or is the destination (`:same_block`), and for `:too_many_pages`. |
| `record.retire(block, reason)` | Adds a block to the table. A listed block keeps its first cause. If the store fails, so does the call, but this record still refuses the block. |
| `record.bad_blocks()`, `record.cause(block)` | The table, lowest block first, or one block's entry. |
| `record.chip()` | The serial and geometry of the chip that was scanned. |
| `record.reserved_blocks()` | A `ChipRecord`'s four table blocks. You can retire one, but not erase or program it, or carry pages to or from it. |

To read a page, call `Chip.read_data` or `Chip.read_spare` yourself. That works on a bad block too.

| Failure | What happened |
|-|-|
| `Refusal` | The call was turned down, as for `:wrong_chip`, `:bad_block(entry)`, `:reserved(block)`, `:no_table` or `:too_few_blocks`. Your block is as it was. |
| `WentBad` | The chip reported that the erase or program failed. The block is now in the table. |
| `UnlistedBlock` | A scan or a start stopped at `block` of `chip`. Its `problem` is `:unreadable(fault)` if two reads in a row failed and the same chip still answered, or `:mark_not_saved(fault)` if the store couldn't save its mark. From a start, it may also be `:may_hide_table(fault)`, as [above](#with-no-store). |
| `ChipFault` | The driver couldn't carry out a command, a page had the wrong size, or the chip changed during a scan, a start or a carry-over. No block is retired for that. |
| `StoreFault` | The store failed, or the chip's own table couldn't be written, so a change to the table may not be saved. Repeat the call. |

## What you provide
The package reaches nothing but these ports, and takes their word.
- **`Chip`** is your driver. Its `identify` has to give a serial that no other chip has, such as
  ONFI's unique ID, and says where the marker is. It has to ask the chip each time, since that's how
  a swap is noticed. Its `erase` and `program` take a `GoodBlock`, which only the package can make,
  so the rest of your firmware can't call them directly.
- **`Store`** gets and puts one table entry at a time, somewhere that outlasts a power cut. It's how
  the scan after a restart knows of a retired block, or a mark that has faded. If the store is wiped
  and the record is gone too, the next scan knows only the marks that it can still read.
- **`Memory`** takes the place of `Store` if you use `start`. There's nothing to write for it: give
  it a `Ram`, or a `SharedRam` if tasks share the chip.

No port waits, so tasks on one thread can share them. A store in a file has to use calls that
block, such as `read_exact`, `write_at` and `Disk.sync`, and not `io.save`. If several threads use
one chip, keep the driver, the store or `Ram`, and the record in one value behind a `locked port`,
and make each call, even a scan or a `list`, in one of its methods. It isn't enough to lock the
driver and the store.

In tests, `FakeChip.new(serial, marked, geometry)` makes a chip of any size. It can change a marker
(`set_marker`), fail erases or programs (`failing_erases`, `failing_programs`), and have driver
faults (`unreadable`, `is_write_protected`, `is_connected`), and `erased` lists its erases.
`FakeStore` can fail too. Both are in factory_marks.fakes.

`cut_power(writes_before, progress)` cuts the fake's power in a later erase or program, and leaves
that `:undone`, `:half_done` or `:done`. For a restart, call `Chip.restore_power()` and
`Memory.restart()`, and drop your records. `set_data_byte` and `unreadable_data` spoil a copy.

## How it's checked
**Proved of each call with your own store,** whatever the driver and the store answer:
- A chip's first scan reads every block's marker, and lists exactly those that aren't all ones. A
  later one lists the saved entries, and does the same for the other blocks. It never reads a saved
  block, so one that has become unreadable can't stop it.
- After each read, a scan asks the chip who it is. If another chip answers, the scan fails and saves
  nothing more. Any other new mark is offered to the store before the scan reads on or fails, and no
  record is returned until each has been saved.
- A scan fails with an `UnlistedBlock` just if a mark couldn't be saved, or two reads in a row of
  one marker failed and the same chip still answered. It names that chip and that block, and keeps
  the store's or the driver's fault. A failed read doesn't stop a scan if the next one works, and a
  scan never lists a block for being unreadable.
- `list` saves only the block that its failure names, with the cause that goes with the problem, and
  only if that chip has just identified itself. If it succeeds, the store has the block.
- An erase or a program reaches the chip at most once, only for the block that you named, only if
  the chip has just identified itself as the record's, and only if neither the record nor the store
  lists the block.
- A program passes on your bytes unchanged, and never one that would clear a bit of the marker.
- A carry-over never erases or programs its source, and one that's refused writes nothing. It erases
  the destination once, on an erase's terms. Then it programs only that block, and only the pages
  that you asked for, lowest first and each at most once. Each gets the bytes just read from that
  page of the source, but with the marker all ones, and isn't programmed if those are all ones.
- If a carry-over succeeds, the chip reported the erase done, and each of those pages was either
  programmed or read as blank. A page that can't be read or has the wrong size fails it with a
  `ChipFault`. It retires only the destination, and only if the chip fails the erase or a program.
- If a carry-over reads a mark on its source, and no other chip answers, the record lists the source
  however the call ends. It's saved too, unless the call fails with a `StoreFault` or the record had
  already retired it. The source's entry changes in no other way.
- An erase or a program that the chip fails leaves the block in the record, with that cause. So does
  a `retire` once the record's chip has answered, whatever the store does, though a cause that the
  record has or the store shows comes first. No call removes a record's entry or changes its cause.
- No good block is lost. A scan saves only the marks that it read. A record's call saves only a
  block that you named, and only if you retired it, the chip failed it, a carry-over read its mark,
  or the record already had it. A record gains an entry only in those ways, or from the store.
- An entry is put only once in a call, and only after the store has said that it has none.
- A call fails only for one of the reasons above, so a good block isn't refused. It never hides a
  fault of the driver or the store, apart from a scan's read that then works. What a `WentBad` says
  is true, as is what a `Refusal` of an erase, a program, a retire or a `list` says. The package
  never panics, though it can run out of memory.

**Proved of any series of those calls** (proved.stet), with any restarts, faults and faded marks,
and any number of records and chips. These assume that the store doesn't lose or change an entry.
- Once a scan has listed a block, a `retire` or a `list` of it has succeeded, or a call has failed
  with `WentBad`, no record ever erases or programs it. If the next start's `scan()` succeeds, it
  lists the block, with the cause that any earlier scan gave it.
- With a single chip, a block is never erased or programmed once a scan or a carry-over has read its
  mark, even one that then failed. That leaves out a mark that a scan named as unsaved, until a
  `list` of it succeeds. Until the store has the block, it also leaves out the source of a
  carry-over that failed with a `StoreFault`, or that its record had already retired.

It's also proved that two scans give the same table in any two orders, if the chip and the store
give both the same answers.

**Proved of each call with the table on the chip,** whatever the driver answers:
- A save erases or programs only one of the last four blocks, only if the chip has just identified
  itself as the record's, and only if neither the record nor the memory lists the block. It programs
  nothing in the spare area, so it can't clear a marker.
- A start writes only once it has scanned the markers to the end, and only if it found a whole copy
  or was asked to set up. Its record has all that the scan listed. A start that's refused, names a
  block or fails with a `ChipFault` has written nothing.
- A start writes nothing and gives no record if it has found two table blocks unreadable that its
  scan didn't list. Telling which are unreadable, and which block it names, are only tested.
- Your erase or program of a reserved block fails and writes nothing, and no other block is refused
  as reserved. Apart from a save, a call writes only to the block that you named, on the record's
  own chip, and only if neither the record nor the memory lists it.
- A carry-over never erases or programs its source, even to save. One from or to a reserved block
  fails and writes nothing. One that succeeds has carried the pages over as it does with a store.
  That it then leaves the destination alone is only tested. If it reads a mark on its source, and no
  other chip answers, the record lists the source. Saving that is only tested.
- A `WentBad`, or a `retire` that succeeds or fails with a `StoreFault`, leaves the block in the
  record. No call removes a record's entry or changes its cause, and none panics.
- A save plans to erase a copy that it has read only if another good block has the new table, or
  lists every block that the copy does. It plans to finish only when two good blocks have the new
  table. That it follows the plan, and keeps track of what each block holds, is only tested.
  A copy that couldn't be read isn't covered. That one bad read doesn't hide a copy is only tested.

A `ChipRecord`'s calls go through a `ScanRecord`'s, but no other rule above is proved of them. For
example, it isn't proved that an erase or a program that succeeds has reached the chip once and with
your bytes, that no fault is hidden, or that a good block isn't refused.

**Checked by the compiler,** for the whole package and any function that's added to it:
- Apart from a save of the chip's own table, only `record.erase` erases, and only `record.program`
  programs. A carry-over goes through those two.
- Only a scan or a start makes a new table. Only those, an erase, a program, a carry-over, a retire
  or a save adds to one, and the only other call that writes to the store is `list`.
- A scan asks the chip only for its identity and its spare areas, and `list` and `list_in_memory`
  only for its identity.
- No code outside the package can make a record, a `GoodBlock` or an `UnlistedBlock`, or call
  `Memory`.

test/forgery.sh and test/other_routes.sh try to get around those.

**Where the proofs stop:**
- They take the ports' word. They don't cover your driver or your store, or your own calls of
  `Store.put`. A provider that wraps the driver counts as the driver, so one that hides a mark gets
  that block erased.
- They can't see a chip that's swapped between `identify` and the erase or program that follows, or
  one that's swapped out and back around a single read.
- They're about one call at a time, so they don't cover calls that overlap on different threads.
- A function that's added to bad_blocks.stet could make a `GoodBlock` or empty a table. One that's
  added to factory_marks.stet or its parts could put an old table in a record with another
  `marker_offset`, make an `UnlistedBlock` for any block, put any entry in the memory, or save a
  table from any record. No claim would notice, so read any that's added to those files.

**Only tested:** tasks that share a chip on one thread, that a retired block still has your reason
after a restart, which `Refusal` you get from a carry-over, or if several apply or an order is
wrong, that a fault is blamed on the right port, that `scan_in_order` reads in your order, that a
carry-over notices a chip that's swapped while it reads, the start-up and recovery loops, the
messages, the fakes and the demo. Nothing has run on real hardware.

With the table on the chip, all that spans several calls is only tested: that an entry and its cause
outlast a restart, a power cut or a lost copy, that a cut doesn't stop the next start, and that two
records see each other's entries. So are the bytes of a copy, that a `Ram` keeps what it's given,
when a call saves, that a save ends, and that no page is programmed twice. The tests cut a retire, a
restore and a set-up at every write, and run generated lives of cuts, lost copies, failing blocks
and bad reads.
