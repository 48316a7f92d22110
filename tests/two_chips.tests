// Runs two chips of generated sizes through one life, on one store that may fail. It doesn't say
// what each call should do, only that no bad block is written and no good one is lost.

import factory_marks {
  Cause, Chip, FakeChip, FakeStore, Geometry, GoodBlock, Reason, ScanRecord, Store, StoreFault,
  UnlistedBlock, WentBad, scan, scan_in_order, small_geometry,
}

type Health = sound | unreadable | loses_puts | keeps_puts_but_fails

// Stands in front of the fake store.
type FlakyStore { health: Health = :sound }

FlakyStore is Store {
  fn get(self, serial: Str, block: Size) -> Cause? {
    if @health == :unreadable { fail StoreFault { reason: "no answer" } }
    Store.get(serial, block)
  }

  // The fake panics if an entry is overwritten.
  fn put(edit self, serial: Str, block: Size, cause: Cause) {
    if @health != :loses_puts { Store.put(serial, block, cause) }
    if @health != :sound { fail StoreFault { reason: "no answer" } }
  }
}

type Blocks = Int where 1 <= it <= 130
type Offset = Int where 0 <= it < 8

// A life names just three blocks, so that its steps meet. They may be anywhere on the chip.
type Spot = Int where 0 <= it < 3
data Part { blocks: Blocks, marker_offset: Offset, markers: [u8?; 3] }

type Holder = boot_loader | file_system

type Step =
  | scan(Holder)
  | scan_backward(Holder)
  | list
  | erase(Holder, Spot)
  | program(Holder, Spot)
  | retire(Holder, Spot, Reason)
  | swap_chips
  | set_marker(Spot, u8)
  | fade(Spot)
  | wear_out(Spot)
  | toggle_readable(Spot)
  | store_is(Health)

// A chip, and what has happened to its blocks so far.
type Socket {
  chip: FakeChip,
  marked: Set<Size> = Set(),          // The marker isn't all ones now.
  suspect: Set<Size> = Set(),         // There has been some reason to list the block.
  reported: Set<Size> = Set(),        // A call has said that it's in the table.
  scanned: Map<Size, Cause> = Map(),  // The first cause that a scan gave it.
  unlisted: UnlistedBlock? = none,    // The last block that a failed scan named.
}

fn Socket.new(serial: Text, part: Part, spots: [Size]) -> Socket {
  geometry = Geometry { ..small_geometry, blocks: part.blocks, marker_offset: part.marker_offset }
  var socket = Socket { chip: FakeChip.new("chip-{serial}", [], geometry) }
  for at, slot in part.markers {
    if slot is some(marker) { socket.set_marker(spots[at], marker) }
  }

  socket
}

fn Socket.has(self, block: Size) -> Bool { block < @chip.info.geometry.blocks }

fn Socket.set_marker(edit self, block: Size, marker: u8) {
  if not @has(block) { return }
  @chip.set_marker(block, marker)
  _ = @marked.swap_remove(block)
  if marker != 0xff {
    @marked.add(block)
    @suspect.add(block)
  }
}

fn Socket.scan(edit self, is_backward: Bool, is_store_sound: Bool) -> ScanRecord? {
  order: List<Size> =
    List.filled_by(@chip.info.geometry.blocks, at => @chip.info.geometry.blocks - 1 - at)
  record = with Chip = edit @chip {
    if is_backward { scan_in_order(order) } else { scan() }
  } catch failure {
    if failure is UnlistedBlock(unlisted) {
      // A block that's known to be bad is no excuse.
      expect unlisted.chip == @chip.info and not @reported.has(unlisted.block)
      expect match unlisted.problem {
        :unreadable(_) => @chip.unreadable.has(unlisted.block)
        :mark_not_saved(_) => @marked.has(unlisted.block) and not is_store_sound
        :may_hide_table(_) => false
      }

      @unlisted = unlisted
    } else {
      expect not is_store_sound
    }

    return none
  }

  listed = Set.of(record.bad_blocks().map(entry => entry.block))
  expect listed.has_all(@marked) and listed.has_all(@reported) and @suspect.has_all(listed)
  for entry in record.bad_blocks() {
    @reported.add(entry.block)
    expect @scanned.get_or_insert(entry.block, entry.cause) == entry.cause
  }

  record
}

fn Socket.list(edit self, unlisted: UnlistedBlock, is_store_sound: Bool) {
  is_allowed = unlisted.chip == @chip.info
  if is_allowed { @suspect.add(unlisted.block) }
  with Chip = edit @chip { unlisted.list() } catch _ {
    expect not (is_allowed and is_store_sound)
    return
  }

  expect is_allowed
  @reported.add(unlisted.block)
}

fn Socket.write(
  edit self,
  edit record: ScanRecord,
  block: Size,
  is_erase: Bool,
  is_store_sound: Bool,
) {
  is_allowed = record.chip() == @chip.info and @has(block) and not @reported.has(block)
  var spy = Spy {}, went_bad = false
  with Chip = edit @chip, Chip = edit spy {
    (if is_erase { record.erase(block) } else { record.program(block, 1, [0]) }) catch e {
      went_bad = e is WentBad(_)
    }
  }

  if not is_allowed {
    expect spy.written == []
  } else if is_store_sound and not @suspect.has(block) {
    expect spy.written == [block]
  } else {
    expect spy.written == [] or spy.written == [block]
  }

  if spy.written != [] {
    if @chip.failing_erases.has(block) {
      @suspect.add(block)
    } else if is_erase {
      // Markers aren't read between scans, so an erase wipes a mark that has shown up since.
      _ = @marked.swap_remove(block)
    }
  }

  if went_bad { @reported.add(block) }
}

fn Socket.retire(
  edit self,
  edit record: ScanRecord,
  block: Size,
  reason: Reason,
  is_store_sound: Bool,
) {
  is_allowed = record.chip() == @chip.info and @has(block)
  if is_allowed { @suspect.add(block) }
  with Chip = edit @chip { record.retire(block, reason) } catch _ {
    expect not (is_allowed and is_store_sound)
    return
  }

  expect is_allowed
  @reported.add(block)
}

// Lists the block of each erase and program that reaches the chip.
type Spy { written: List<Size> = [] }

Spy is Chip {
  forward identify, read_data, read_spare

  fn erase(edit self, target: GoodBlock) -> Chip.erase {
    @written.push(target.block)
    Chip.erase(target)
  }

  fn program(edit self, target: GoodBlock, page: Size, data: [u8], spare: [u8]) -> Chip.program {
    @written.push(target.block)
    Chip.program(target, page, data, spare)
  }
}

test "no bad block is written, and no good one is lost" (
  parts: [Part; 2],
  places: [Blocks; 3],
  steps: List<Step>,
) with Store = FakeStore {}, Store = FlakyStore {} {
  // Each spot is on the larger chip, and may be past the end of the other.
  spots: List<Size> = places.map(place => place % max(parts[0].blocks, parts[1].blocks))
  var sockets: List<Socket> = [Socket.new("a", parts[0], spots), Socket.new("b", parts[1], spots)]
  var records = List<ScanRecord>(), connected = 0
  for _ in Holder.all {
    records.push(sockets[0].scan(false, true) else panic("the store is sound"))
  }

  for step in steps {
    named = sockets.filter_map(socket => socket.unlisted)
    edit socket = sockets[connected]
    is_sound = Store.health == :sound
    match step {
      :scan(holder) | :scan_backward(holder) => {
        if socket.scan(step is :scan_backward(_), is_sound) is some(record) {
          records[Int(holder)] = record
        }
      }
      :list => for unlisted in named { socket.list(unlisted, is_sound) }
      :erase(holder, spot) | :program(holder, spot) => {
        socket.write(edit records[Int(holder)], spots[spot], step is :erase(_, _), is_sound)
      }
      :retire(holder, spot, reason) => {
        socket.retire(edit records[Int(holder)], spots[spot], reason, is_sound)
      }
      :swap_chips => connected = 1 - connected
      :set_marker(spot, marker) => socket.set_marker(spots[spot], marker)
      :fade(spot) => socket.set_marker(spots[spot], 0xff)
      :wear_out(spot) => {
        socket.chip.failing_erases.add(spots[spot])
        socket.chip.failing_programs.add(spots[spot])
      }
      :toggle_readable(spot) => if socket.chip.unreadable.has(spots[spot]) {
        socket.chip.unreadable.clear()
      } else {
        socket.chip.unreadable.add(spots[spot])
      }
      :store_is(health) => Store.health = health
    }
  }

  // Once the faults are over, the next start finds each chip's table as it should be.
  Store.health = :sound
  for edit socket in sockets {
    socket.chip.unreadable.clear()
    expect socket.scan(false, true) is not none
  }
}
