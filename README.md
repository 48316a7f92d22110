# factory_marks
A Stet package for storage firmware on raw flash. A new chip has some blocks marked bad at the
factory, by a byte in the spare area of the block's first page, and the first erase wipes that mark.
This package scans the marks into a record, and then erases, programs and retires blocks for you.
There's no erase without that chip's record, and none of a block that the record lists.

## Start
Add the package to your project, where DIR is this folder:

    stet add DIR flash/factory_marks

It comes with a fake chip, so this works as a .tests file, with no hardware:

```stet
import flash/factory_marks { Chip, FakeChip }

with factory_marks  // A fake chip and a fake store.

test "a factory-bad block is never erased" with Chip = FakeChip.new("chip-1", marked: [3]) {
  var record = factory_marks.scan()
  record.erase(4)
  record.program(4, 0, "hello")
  expect Chip.read_data(4, 0).starts_with("hello")

  Chip.set_marker(3, 0xff)  // The mark fades, and the block reads clean.
  expect record.erase(3) fails :bad_block(_)

  record.retire(4, :worn_out)
  expect factory_marks.scan().bad_blocks().map(entry => entry.block) == [3, 4]
}
```

demo/main.stet is a whole program with a driver and a store of its own. To build and run it:

    stet build demo/main.stet -o tmp/demo && tmp/demo

## At each start
A scan fails with an `UnlistedBlock` if it can't read a block, or can't save a block's mark. You get
no record, but you can have that block listed, and scan again. This loop recovers from both:

```stet
import flash/factory_marks { ScanRecord, UnlistedBlock }
import tasks

fn start_up() -> ScanRecord {
  var retried = Set<Size>()
  loop {
    return factory_marks.scan() catch UnlistedBlock(unlisted) {
      // A read fault may pass, so its block gets a second try. A mark may fade, so it doesn't.
      may_pass = unlisted.problem is :unreadable(_) and retried.add(unlisted.block)
      if not may_pass { keep_listing(unlisted) }
      continue
    }
  }
}

// The failure may be all that's left of a mark, so this holds it until the block is listed.
fn keep_listing(unlisted: UnlistedBlock) {
  loop {
    return unlisted.list() catch failure {
      Log.line("can't list block {unlisted.block} yet: {failure}")
      if tasks.sleep(1s) is not :woke { fail unlisted }
      continue
    }
  }
}
```

**An unsaved mark is still lost if it fades after the firmware drops the failure or loses power.**
Its block is then taken for good, and can be erased. So list it before you scan again.

A listed block never comes back. If your driver can fail every read while `identify` still works,
this loop would list the whole chip, so check the driver's reason before you list a block.

## Calls
| Call | What it does |
|-|-|
| `scan()` | Reads every block's marker, saves the marks, and returns a `ScanRecord`. Call it at each start. A later scan also lists the blocks that were saved for the chip, and doesn't read those. |
| `scan_in_order(order)` | The same, in an order of yours that names every block. |
| `unlisted.list()` | Saves the block that a failed scan named, with no record: as `read_failed` if it was unreadable, or as a factory mark if its mark wasn't saved. It's refused if another chip is connected, and a saved block keeps its first cause. |
| `record.erase(block)` | Erases a good block. |
| `record.program(block, page, data, spare)` | Programs a page of a good block. `spare` is optional, and has to leave the marker all ones. |
| `record.retire(block, reason)` | Adds a block to the table. A listed block keeps its first cause. If the store fails, so does the call, but this record still refuses the block. |
| `record.bad_blocks()`, `record.cause(block)` | The table, lowest block first, or one block's entry. |
| `record.chip()` | The serial and geometry of the chip that was scanned. |

To read a page, call `Chip.read_data` or `Chip.read_spare` yourself. That works on a bad block too,
so you can move its data.

| Failure | What happened |
|-|-|
| `Refusal` | The call was turned down, as for `:wrong_chip` or `:bad_block(entry)`. The chip is as it was. |
| `WentBad` | The chip reported that the erase or program failed. The block is now in the table. |
| `UnlistedBlock` | A scan stopped at `block` of `chip`. Its `problem` is `:unreadable(fault)` if the read failed and the same chip still answered, or `:mark_not_saved(fault)` if the store couldn't save its mark. |
| `ChipFault` | The driver couldn't carry out a command, a spare area had the wrong size, or the chip changed during a scan. No block is retired for that. |
| `StoreFault` | The store failed, so a change to the table may not be saved. Repeat the call. |

## What you provide
The package reaches nothing but two ports, and takes their word.
- **`Chip`** is your driver. Its `identify` has to give a serial that no other chip has, such as
  ONFI's unique ID, and says where the marker is. It has to ask the chip each time, since that's how
  a swap is noticed. Its `erase` and `program` take a `GoodBlock`, which only the package can make,
  so the rest of your firmware can't call them directly.
- **`Store`** gets and puts one table entry at a time, somewhere that outlasts a power cut. It's how
  the scan after a restart knows of a retired block, or a mark that has faded. If the store is wiped
  and the record is gone too, the next scan knows only the marks that it can still read.

Neither port waits, so tasks on one thread can share them. A store in a file has to use calls that
block, such as `read_exact`, `write_at` and `Disk.sync`, and not `io.save`. If several threads use
one chip, keep the driver, the store and the record in one value behind a `locked port`, and make
each call, even a scan or a `list`, in one of its methods. It isn't enough to lock the driver and
the store.

In tests, `FakeChip.new(serial, marked, geometry)` makes a chip of any size. It can change a marker
(`set_marker`), fail erases or programs (`failing_erases`, `failing_programs`), and have driver faults
(`unreadable`, `is_write_protected`, `is_connected`), and `erased` lists its erases. `FakeStore` can
fail too. Both are in factory_marks.fakes.

## How it's checked
**Proved of each call,** whatever the driver and the store answer:
- A chip's first scan reads every block's marker, and lists exactly those that aren't all ones. A
  later one lists the saved entries, and does the same for the other blocks. It never reads a saved
  block, so one that has become unreadable can't stop it.
- After each read, a scan asks the chip who it is. If another chip answers, the scan fails and saves
  nothing more. Any other new mark is offered to the store before the scan reads on or fails, and no
  record is returned until each has been saved.
- A scan fails with an `UnlistedBlock` just if a mark couldn't be saved, or a read failed and the
  same chip still answered. It names that chip and that block, and keeps the store's or the driver's
  fault. A scan never lists a block for being unreadable.
- `list` saves only the block that its failure names, with the cause that goes with the problem, and
  only if that chip has just identified itself. If it succeeds, the store has the block.
- An erase or a program reaches the chip at most once, only for the block that you named, only if
  the chip has just identified itself as the record's, and only if neither the record nor the store
  lists the block.
- A program passes on your bytes unchanged, and never one that would clear a bit of the marker.
- An erase or a program that the chip fails leaves the block in the record, with that cause. So does
  a `retire` once the record's chip has answered, whatever the store does, though a cause that the
  record has or the store shows comes first. No call removes a record's entry or changes its cause.
- No good block is lost. A scan saves only the marks that it read. A record's call saves only the
  block that you named, and only if you retired it, the chip failed it, or the record already had
  it. A record gains an entry only in those ways, or from the store.
- An entry is put only once in a call, and only after the store has said that it has none.
- A call fails only for one of the reasons above, so a good block isn't refused. It never hides a
  fault of the driver or the store. What a `WentBad` says is true, as is what a `Refusal` of an
  erase, a program, a retire or a `list` says. The package never panics, though it can run out of
  memory.

**Proved of any series of calls** (proved.stet), with any restarts, faults and faded marks, and any
number of records and chips. These assume that the store doesn't lose or change an entry.
- Once a scan has listed a block, a `retire` or a `list` of it has succeeded, or a call has failed
  with `WentBad`, no record ever erases or programs it. If the next start's `scan()` succeeds, it
  lists the block, with the cause that any earlier scan gave it.
- With a single chip, a block is never erased or programmed once its mark has been read, even by a
  scan that then failed. That leaves out a mark that a scan named as unsaved, until a `list` of it
  succeeds.

It's also proved that two scans give the same table in any two orders, if the chip and the store
give both the same answers.

**Checked by the compiler,** for the whole package and any function that's added to it:
- Only `record.erase` erases, and only `record.program` programs. Only those, `retire` and the scans
  call `Table.add`, only they and `list` call `Store.put`, and only the scans call `Table.new`.
- A scan asks the chip only for its identity and its spare areas, and `list` only for its identity.
- No code outside the package can make a `ScanRecord`, a `GoodBlock` or an `UnlistedBlock`.

test/forgery.sh and test/other_routes.sh try to get around those.

**Where the proofs stop:**
- They take the ports' word. They don't cover your driver or your store, or your own calls of
  `Store.put`. A provider that wraps the driver counts as the driver, so one that hides a mark gets
  that block erased.
- They can't see a chip that's swapped between `identify` and the erase or program that follows, or
  one that's swapped out and back around a single read.
- They're about one call at a time, so they don't cover calls that overlap on different threads.
- A function that's added to bad_blocks.stet could make a `GoodBlock` or empty a table. One that's
  added to factory_marks.stet could put an old table in a record with another `marker_offset`, or
  make an `UnlistedBlock` for any block. No claim would notice, so read any that's added to either.

**Only tested:** tasks that share a chip on one thread, that a retired block still has your reason
after a restart, which `Refusal` you get if several apply or an order is wrong, that a fault is
blamed on the right port, that `scan_in_order` reads in your order, the start-up loop, the messages,
the fakes and the demo. Nothing has run on real hardware.
