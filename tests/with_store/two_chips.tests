// Runs two chips of generated sizes through one life, on one store that may fail. It doesn't say
// what each call should do, only that no bad block is written and no good one is lost.

import factory_marks {
  Cause, Chip, FakeChip, FakeStore, Geometry, Reason, ScanRecord, Store, StoreFault, UnlistedBlock,
  WentBad, scan, scan_in_order, small_geometry,
}
import ../support/writes { Spy }

type Health = sound | unreadable | loses_puts | keeps_puts_but_fails

// Stands in front of the fake store.
type FlakyStore { health: Health = :sound }

FlakyStore is Store {
  fn get(self, serial: Str, block: Size) -> Cause? {
    if @health == :unreadable { fail StoreFault { reason: "no answer" } }
    Store.get(serial, block)
  }

  // The fake panics if an entry is overwritten.
  fn put(edit self, serial: Str, block: Size, cause: Cause) {
    if @health != :loses_puts { Store.put(serial, block, cause) }
    if @health != :sound { fail StoreFault { reason: "no answer" } }
  }
}

type Blocks = Int where 1 <= it <= 130
type Offset = Int where 0 <= it < 8

// A life names just three blocks, so that its steps meet. They may be anywhere on the chip.
type Spot = Int where 0 <= it < 3
data Part { blocks: Blocks, marker_offset: Offset, markers: [u8?; 3] }

type Holder = boot_loader | file_system

type Step =
  | scan(Holder)
  | scan_backward(Holder)
  | list
  | erase(Holder, Spot)
  | program(Holder, Spot)
  | retire(Holder, Spot, Reason)
  | swap_chips
  | set_marker(Spot, u8)
  | fade(Spot)
  | wear_out(Spot)
  | toggle_readable(Spot)
  | store_is(Health)

// A chip, and what has happened to its blocks so far.
type TrackedChip {
  chip: FakeChip,
  marked: Set<Size> = Set(),          // The marker isn't all ones now.
  suspect: Set<Size> = Set(),         // There has been some reason to list the block.
  reported: Set<Size> = Set(),        // A call has said that it's in the table.
  scanned: Map<Size, Cause> = Map(),  // The first cause that a scan gave it.
  unlisted: UnlistedBlock? = none,    // The last block that a failed scan named.
}

fn TrackedChip.new(serial: Text, part: Part, spots: [Size]) -> TrackedChip {
  geometry = Geometry { ..small_geometry, blocks: part.blocks, marker_offset: part.marker_offset }
  var tracked = TrackedChip { chip: FakeChip.new("chip-{serial}", [], geometry) }
  for at, slot in part.markers {
    if slot is some(marker) { tracked.set_marker(spots[at], marker) }
  }

  tracked
}

fn TrackedChip.has(self, block: Size) -> Bool { block < @chip.info.geometry.blocks }

fn TrackedChip.set_marker(edit self, block: Size, marker: u8) {
  if not @has(block) { return }
  @chip.set_marker(block, marker)
  _ = @marked.swap_remove(block)
  if marker != 0xff {
    @marked.add(block)
    @suspect.add(block)
  }
}

fn TrackedChip.scan(edit self, is_backward: Bool, is_store_sound: Bool) -> ScanRecord? {
  order: List<Size> =
    List.filled_by(@chip.info.geometry.blocks, at => @chip.info.geometry.blocks - 1 - at)
  record = with Chip = edit @chip {
    if is_backward { scan_in_order(order) } else { scan() }
  } catch failure {
    if failure is UnlistedBlock(unlisted) {
      // A block that's known to be bad is no excuse.
      expect unlisted.chip == @chip.info and not @reported.has(unlisted.block)
      expect match unlisted.problem {
        :unreadable(_) => @chip.unreadable.has(unlisted.block)
        :mark_not_saved(_) => @marked.has(unlisted.block) and not is_store_sound
        :may_hide_table(_) => false
      }

      @unlisted = unlisted
    } else {
      expect not is_store_sound
    }

    return none
  }

  listed = Set.of(record.bad_blocks().map(entry => entry.block))
  expect listed.has_all(@marked) and listed.has_all(@reported) and @suspect.has_all(listed)
  for entry in record.bad_blocks() {
    @reported.add(entry.block)
    expect @scanned.get_or_insert(entry.block, entry.cause) == entry.cause
  }

  record
}

fn TrackedChip.list(edit self, unlisted: UnlistedBlock, is_store_sound: Bool) {
  is_allowed = unlisted.chip == @chip.info
  if is_allowed { @suspect.add(unlisted.block) }
  with Chip = edit @chip { unlisted.list() } catch _ {
    expect not (is_allowed and is_store_sound)
    return
  }

  expect is_allowed
  @reported.add(unlisted.block)
}

fn TrackedChip.write(
  edit self,
  edit record: ScanRecord,
  block: Size,
  is_erase: Bool,
  is_store_sound: Bool,
) {
  is_allowed = record.chip() == @chip.info and @has(block) and not @reported.has(block)
  var spy = Spy {}, went_bad = false
  with Chip = edit @chip, Chip = edit spy {
    (if is_erase { record.erase(block) } else { record.program(block, 1, [0]) }) catch e {
      went_bad = e is WentBad(_)
    }
  }

  written = spy.seen.map(write => write.block())
  if not is_allowed {
    expect written == []
  } else if is_store_sound and not @suspect.has(block) {
    expect written == [block]
  } else {
    expect written == [] or written == [block]
  }

  if written != [] {
    if @chip.failing_erases.has(block) {
      @suspect.add(block)
    } else if is_erase {
      // Markers aren't read between scans, so an erase wipes a mark that has shown up since.
      _ = @marked.swap_remove(block)
    }
  }

  if went_bad { @reported.add(block) }
}

fn TrackedChip.retire(
  edit self,
  edit record: ScanRecord,
  block: Size,
  reason: Reason,
  is_store_sound: Bool,
) {
  is_allowed = record.chip() == @chip.info and @has(block)
  if is_allowed { @suspect.add(block) }
  with Chip = edit @chip { record.retire(block, reason) } catch _ {
    expect not (is_allowed and is_store_sound)
    return
  }

  expect is_allowed
  @reported.add(block)
}

test "no bad block is written, and no good one is lost" (
  parts: [Part; 2],
  places: [Blocks; 3],
  steps: List<Step>,
) with Store = FakeStore {}, Store = FlakyStore {} {
  // Each spot is on the larger chip, and may be past the end of the other.
  spots: List<Size> = places.map(place => place % max(parts[0].blocks, parts[1].blocks))
  var chips: List<TrackedChip> = [
    TrackedChip.new("a", parts[0], spots),
    TrackedChip.new("b", parts[1], spots),
  ]
  var records = List<ScanRecord>(), connected = 0
  for _ in Holder.all {
    records.push(chips[0].scan(false, true) else panic("the store is sound"))
  }

  for step in steps {
    named = chips.filter_map(tracked => tracked.unlisted)
    edit tracked = chips[connected]
    is_sound = Store.health == :sound
    match step {
      :scan(holder) | :scan_backward(holder) => {
        if tracked.scan(step is :scan_backward(_), is_sound) is some(record) {
          records[Int(holder)] = record
        }
      }
      :list => for unlisted in named { tracked.list(unlisted, is_sound) }
      :erase(holder, spot) | :program(holder, spot) => {
        tracked.write(edit records[Int(holder)], spots[spot], step is :erase(_, _), is_sound)
      }
      :retire(holder, spot, reason) => {
        tracked.retire(edit records[Int(holder)], spots[spot], reason, is_sound)
      }
      :swap_chips => connected = 1 - connected
      :set_marker(spot, marker) => tracked.set_marker(spots[spot], marker)
      :fade(spot) => tracked.set_marker(spots[spot], 0xff)
      :wear_out(spot) => {
        tracked.chip.failing_erases.add(spots[spot])
        tracked.chip.failing_programs.add(spots[spot])
      }
      :toggle_readable(spot) => if tracked.chip.unreadable.has(spots[spot]) {
        tracked.chip.unreadable.clear()
      } else {
        tracked.chip.unreadable.add(spots[spot])
      }
      :store_is(health) => Store.health = health
    }
  }

  // Once the faults are over, the next start finds each chip's table as it should be.
  Store.health = :sound
  for edit tracked in chips {
    tracked.chip.unreadable.clear()
    expect tracked.scan(false, true) is not none
  }
}
