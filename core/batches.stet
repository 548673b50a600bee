// Sends parked bytes home, many files at a time.
//
// A batch is planned in full before any disk is touched, so no disk is woken for bytes that then
// turn out not to fit. It's copied, synced once and journaled as one change.
import ./changes { Change, Id, place_bytes }
import ./extents { Extent, Spot, occupants }
import ./free_space { FreeSpace }
import ./housing
import ./journal { Journal }
import ./rack { Rack, always_on }
import ./volume as volumes { Volume }

// The devices that a batch may take bytes from.
type Sources = any_device | awake_devices | always_on_device

// A batch takes bytes that belong on `home` from its sources to `destination`.
type Route { home: u8, sources: Sources, destination: u8 }

// The routes whose batches the catalog had no room for, and when each may be planned again. That's
// slow work, which would otherwise be done for nothing at every step of time.
pub type Delays { until: Map<Route, Duration> = Map() }

pub fn Delays.new() -> Delays { Delays {} }

const retry_delay = 10m

// How much of the catalog's room a batch may use, when it has to split a range to fit it in. With
// `spare_room` it never makes a join needed, which could park the bytes again, and so on for ever.
pub type Budget = all_room | spare_room

fn Budget.max_growth(self, volume: Volume) -> Int {
  match self {
    :all_room => volume.catalog_room()
    :spare_room => max(0, volume.catalog_room() - volume.catalog.seams * place_bytes) / 2
  }
}

// Each move is a file, and the space that's been set aside for some of its bytes.
type Batch {
  moves: List<(Id, Extent)> = [],
  size: Size = 0,
  catalog_growth: Int = 0,
  is_over_budget: Bool = false,  // Whether a range was left out for the catalog's sake.
}

// How many of the moves have a spot as their target.
pub spec fn claimants(moves: [(Id, Extent)], spot: Spot) -> Int {
  moves.count(move => move.1.occupies(spot))
}

// Whether the moves have all the space that's set aside, each a part of its own. None may cover a
// hole, which would then read as whatever that space last held.
pub spec fn is_planned(volume: Volume, moves: [(Id, Extent)]) -> Bool {
  volume.rack.has_power()
    and (every spot: Spot { claimants(moves, spot) == Int(volume.is_set_aside(spot)) })
    and every move in moves { volume.catalog.stores(move.0, move.1.start, move.1.end) }
}

// Whether a move's target is on a device that's awake, and so are all the bytes that it copies.
pub spec fn needs_no_wake(volume: Volume, id: Id, target: Extent) -> Bool {
  volume.is_awake(target.device) and every at in target.start..target.end {
    if volume.catalog.spot(id, at) is some(spot) { volume.is_awake(spot.device) }
  }
}

// What has been sent home so far.
pub data Tally { batches: Int = 0, bytes: Int = 0 }

// Sends home all the bytes whose two devices are awake, and wakes disks only for a batch of at
// least `worth_waking` bytes. Bytes stay parked if their home or the catalog has no room for them.
pub fn send_home(
  edit volume: Volume,
  worth_waking: Size,
  budget: Budget,
  edit delays: Delays,
  edit tally: Tally,
) {
  proved require volume.is_ready()
  claim volume.is_rearranged(old volume, succeeds)

  // One batch can wake a disk or free some room that another needs.
  var has_moved = true
  while has_moved {
    has_moved = false
    for disk in 1..volume.rack.device_count() {
      batch = next_batch(edit volume, u8(disk), worth_waking, budget, edit delays)
      if batch.size == 0 { continue }
      carry(edit volume, batch.moves, edit tally)
      has_moved = true
    }

    if not has_moved {
      has_moved = relieve_always_on(edit volume, budget, edit delays, edit tally)
    }

    if has_moved { delays.until.clear() }
  }
}

fn next_batch(
  edit volume: Volume,
  home: u8,
  worth_waking: Size,
  budget: Budget,
  edit delays: Delays,
) -> Batch {
  proved require volume.is_ready()
  claim is_planned(volume, result.moves) and (result.size > 0 or result.moves.is_empty())
  claim volume.is_untouched_since(old volume)

  if has_batch(volume, home, worth_waking) {
    route = Route { home, sources: :any_device, destination: home }
    batch = plan_at_least(edit volume, worth_waking, route, budget, edit delays)
    if batch.size > 0 { return batch }
  }

  if not volume.rack.is_awake(home) { return Batch {} }
  route = Route { home, sources: :awake_devices, destination: home }
  plan_at_least(edit volume, 1, route, budget, edit delays)
}

// While the always-on device is full, any write may cost a spin-up. So once it's over half full,
// its bytes are parked on disks that are spinning anyway. Returns whether any were.
fn relieve_always_on(
  edit volume: Volume,
  budget: Budget,
  edit delays: Delays,
  edit tally: Tally,
) -> Bool {
  proved require volume.is_ready()
  claim volume.is_rearranged(old volume, succeeds)

  if volume.catalog.bytes_parked_on(always_on) <= volume.room(always_on) { return false }
  var has_moved = false
  for host in 1..volume.rack.device_count() {
    invariant volume.is_ready()

    if not volume.rack.is_awake(u8(host)) { continue }
    for home in 1..volume.rack.device_count() {
      route = Route { home: u8(home), sources: :always_on_device, destination: u8(host) }
      batch = plan_at_least(edit volume, 1, route, budget, edit delays)
      if batch.size == 0 { continue }
      carry(edit volume, batch.moves, edit tally)
      has_moved = true
    }
  }

  has_moved
}

fn is_source(volume: Volume, home: u8, sources: Sources, device: u8) -> Bool {
  device != home and match sources {
    :any_device => true
    :awake_devices => volume.rack.is_awake(device)
    :always_on_device => device == always_on
  }
}

fn bytes_to_collect(volume: Volume, home: u8, sources: Sources) -> Size {
  if volume.catalog.bytes_parked_for(home) == 0 { return 0 }
  var total = 0
  for device in 0..volume.rack.device_count() {
    if is_source(volume, home, sources, u8(device)) {
      total += volume.catalog.bytes_on(home, u8(device))
    }
  }

  total
}

// Whether a home could take at least `size` bytes from all the devices, given room in the catalog.
// It's asked at each step of time, so it goes by totals where `plan` would visit each file.
fn has_batch(volume: Volume, home: u8, size: Size) -> Bool {
  (parked, room) = (volume.catalog.bytes_parked_for(home), volume.room(home))
  if min(parked, room) < size { return false }
  if housing.may_split(volume, home) { return true }
  var total = parked
  for device in 0..volume.rack.device_count() {
    total -= volume.catalog.backlog(home, u8(device)).whole_bytes
  }

  for device in 0..volume.rack.device_count() {
    if total >= size { break }
    backlog = volume.catalog.backlog(home, u8(device))
    total += backlog.whole_bytes_fitting(room - total, size - total)
  }

  total >= size
}

// Returns an empty batch unless there's one of at least `size` bytes.
fn plan_at_least(
  edit volume: Volume,
  size: Size,
  route: Route,
  budget: Budget,
  edit delays: Delays,
) -> Batch {
  proved require volume.is_ready()
  claim is_planned(volume, result.moves) and (result.size > 0 or result.moves.is_empty())
  claim volume.is_untouched_since(old volume)

  if delays.until.get(route) is some(time) and volume.rack.now < time { return Batch {} }
  batch = plan(edit volume, route, budget)
  if batch.size >= max(size, 1) { return batch }
  volume.release(batch.moves.map(move => move.1))
  if batch.is_over_budget { delays.until[route] = volume.rack.now + retry_delay }
  Batch {}
}

// Sets space aside for as many of a route's bytes as will fit. It touches no device.
fn plan(edit volume: Volume, route: Route, budget: Budget) -> Batch {
  proved require volume.is_ready()
  claim is_planned(volume, result.moves) and (result.size > 0 or result.moves.is_empty())
  claim volume.is_untouched_since(old volume)

  Route { home, sources, destination } = route
  var batch = Batch {}, seen = Set<Id>()
  if bytes_to_collect(volume, home, sources) == 0 { return batch }
  for device in 0..volume.rack.device_count() {
    if not is_source(volume, home, sources, u8(device)) { continue }
    for at in 0..volume.catalog.backlog(home, u8(device)).other_files.size {
      if volume.room(destination) == 0 { return batch }
      id = volume.catalog.backlog(home, u8(device)).other_files.key_at(at)
      if seen.add(id) { batch.add_file(edit volume, id, route, budget) }
    }
  }

  for disk in 1..volume.rack.device_count() {
    if is_source(volume, home, sources, u8(disk)) {
      batch.add_whole_files(edit volume, u8(disk), route, budget)
    }
  }

  batch
}

// Adds the files that lie whole on a disk, from the smallest up.
fn Batch.add_whole_files(edit self, edit volume: Volume, disk: u8, route: Route, budget: Budget) {
  proved require is_planned(volume, @moves) and (@size > 0 or @moves.is_empty())
  claim is_planned(volume, @moves) and (@size > 0 or @moves.is_empty())
  claim volume.is_untouched_since(old volume)

  var size = 0
  while volume.catalog.backlog(route.home, disk).size_over(size) is some(next) {
    size = next
    for at in 0..volume.catalog.backlog(route.home, disk).whole_of_size(size).size {
      room = volume.room(route.destination)
      if room == 0 or (size > room and not housing.may_split(volume, route.home)) { return }
      id = volume.catalog.backlog(route.home, disk).whole_of_size(size).key_at(at)
      @add_file(edit volume, id, route, budget)
    }
  }
}

fn Batch.add_file(edit self, edit volume: Volume, id: Id, route: Route, budget: Budget) {
  proved require is_planned(volume, @moves) and (@size > 0 or @moves.is_empty())
  claim is_planned(volume, @moves) and (@size > 0 or @moves.is_empty())
  claim volume.is_untouched_since(old volume)

  parked = volume.catalog.node(id).extents
    .all()
    .filter(extent => is_source(volume, route.home, route.sources, extent.device))
  for (start, end) in joined_ranges(parked) {
    max_growth = budget.max_growth(volume) - @catalog_growth
    @add(edit volume, id, start, end, route.destination, max_growth)
  }
}

// Sends files home as one batch. Each has all of its parked bytes sent, or none.
pub fn send_all_or_none(edit volume: Volume, files: [Id], budget: Budget, edit tally: Tally) {
  proved require volume.is_ready()
  claim volume.is_rearranged(old volume, succeeds)

  var batch = Batch {}
  for id in files {
    _ = batch.add_all_or_none(edit volume, id, volume.catalog.node(id).home, budget)
  }

  if batch.size > 0 { carry(edit volume, batch.moves, edit tally) }
}

// Whether `send_all_or_none` would send a file if `disk` were its home.
pub fn can_send_all(edit volume: Volume, id: Id, disk: u8, budget: Budget) -> Bool {
  proved require volume.is_ready()
  claim volume.is_ready() and volume.is_untouched_since(old volume)

  var batch = Batch {}
  fits = batch.add_all_or_none(edit volume, id, disk, budget)
  volume.release(batch.moves.map(move => move.1))
  fits
}

// Adds all of a file's bytes that aren't on `disk`, if that and the catalog have room for them.
fn Batch.add_all_or_none(edit self, edit volume: Volume, id: Id, disk: u8, budget: Budget) -> Bool {
  proved require is_planned(volume, @moves) and (@size > 0 or @moves.is_empty())
  claim is_planned(volume, @moves) and (@size > 0 or @moves.is_empty())
  claim volume.is_untouched_since(old volume)

  elsewhere = volume.catalog.node(id).extents.all().filter(extent => extent.device != disk)
  if elsewhere.sum(extent => extent.size()) > volume.room(disk) { return false }
  (count, size, growth) = (@moves.size, @size, @catalog_growth)
  for (start, end) in joined_ranges(elsewhere) {
    invariant (old @moves).is_prefix_of(@moves)

    @add(edit volume, id, start, end, disk, Int.max_value())
  }

  if @catalog_growth <= budget.max_growth(volume) { return true }
  volume.release(@moves.split_off(count).map(move => move.1))
  (@size, @catalog_growth) = (size, growth)
  false
}

// Ranges that touch are joined, so that many small writes arrive as one extent.
fn joined_ranges(extents: [Extent]) -> List<(Size, Size)> {
  claim every range in result { is_covered(range, extents) }

  var ranges = List<(Size, Size)>()
  for extent in extents {
    if ranges.last() is some((start, end)) and end == extent.start {
      ranges[ranges.size - 1] = (start, extent.end)
    } else {
      ranges.push((extent.start, extent.end))
    }
  }

  ranges
}

spec fn is_covered(range: (Size, Size), extents: [Extent]) -> Bool {
  range.0 < range.1 and every offset in range.0..range.1 {
    any extent in extents { extent.has(offset) }
  }
}

// Adds as much of a file's range as `destination` has room for, unless the catalog would then grow
// by more than `max_growth`.
fn Batch.add(
  edit self,
  edit volume: Volume,
  id: Id,
  start: Size,
  end: Size,
  destination: u8,
  max_growth: Int,
) {
  proved require start < end and volume.catalog.stores(id, start, end)
  proved require is_planned(volume, @moves) and (@size > 0 or @moves.is_empty())
  claim is_planned(volume, @moves) and (@size > 0 or @moves.is_empty())
  claim volume.is_untouched_since(old volume) and (old @moves).is_prefix_of(@moves)

  var targets = List<Extent>()
  size = min(end - start, volume.room(destination))
  volume.allocate(destination, start, start + size, edit targets)
  growth = volume.catalog.growth(targets.map(target => Change.place(id, target)))
  if growth > max_growth {
    volume.release(targets)
    @is_over_budget = true
    return
  }

  for at, target in targets {
    invariant every spot: Spot {
      claimants(@moves, spot) == claimants(old @moves, spot) + occupants(targets[..at], spot)
    }

    @moves.push((id, target))
  }

  @size += size
  @catalog_growth += growth
}

// Copies each file's bytes to the space that's been set aside, and wakes the devices that it needs.
pub fn carry(edit volume: Volume, moves: [(Id, Extent)], edit tally: Tally) {
  proved require is_planned(volume, moves)
  claim volume.is_rearranged(old volume, succeeds)

  claim before Rack.spin_up(_, _) {
    any move in moves { not needs_no_wake(old volume, move.0, move.1) }
  }

  // The parked copies are released only once all the copying is over and has been journaled.
  claim before FreeSpace.release(_, _) { Journal.save returned _ }
  claim before Volume.write(_, _, _) { Volume.commit never called }
  claim before Volume.commit(_, _) { Rack.read never failed and Rack.write never failed }

  // The journal is given just the moves, once each one's target safely holds its file's own bytes.
  claim before Journal.save(_, rack, saved, _, _) {
    rack.is_synced()
      and saved == moves.map(move => Change.place(move.0, move.1))
      and every move in moves {
        every at in move.1.start..move.1.end {
          rack.byte(move.1.device, move.1.spot(at).address) == (old volume).byte(move.0, at)
        }
      }
  }

  homeward = moves.sum(move => homeward_bytes(volume, move.0, move.1))
  var buffer = List<u8>()
  for done, (id, target) in moves {
    invariant is_planned(volume, moves)
      and volume.has_files_of(old volume)
      and identical(volume.catalog, old volume.catalog)
    invariant every device: u8 {
      if (old volume).is_awake(device) { volume.is_awake(device) }
    }

    invariant every i in 0..done { volume.holds_copy(moves[i].0, moves[i].1) }
    invariant Rack.read never failed and Rack.write never failed

    prove every i in 0..done {
      every spot: Spot { not (moves[i].1.occupies(spot) and target.occupies(spot)) }
    }

    copy_to(edit volume, id, target, edit buffer)
  }

  changes = moves.map(move => Change.place(move.0, move.1))
  spec copied = volume
  prove every move in moves { move.1.end <= volume.catalog.size_of(move.0) } by {
    prove volume.catalog.spot(move.0, move.1.end - 1) is not none
  }

  volume.commit(changes)
  proof volumes.commit_moves(copied, volume, changes)
  if homeward > 0 {
    tally = Tally { batches: tally.batches + 1, bytes: tally.bytes + homeward }
  }
}

// How many parked bytes a move takes home.
fn homeward_bytes(volume: Volume, id: Id, target: Extent) -> Int {
  file = volume.catalog.node(id)
  if target.device != file.home { return 0 }
  sources = file.extents.within(target.start, target.end)
  sources.sum(source => if source.device == file.home { 0 } else { source.size() })
}

// Copies the bytes that a file has in the target's range, from wherever they are.
fn copy_to(edit volume: Volume, id: Id, target: Extent, edit buffer: List<u8>) {
  proved require volume.rack.has_power() and volume.catalog.stores(id, target.start, target.end)
  proved require every spot: Spot {
    if target.occupies(spot) { volume.is_set_aside(spot) }
  }

  claim volume.rack.has_power() == succeeds and identical(volume.catalog, old volume.catalog)
  claim every spot: Spot { volume.is_set_aside(spot) == (old volume).is_set_aside(spot) }
  claim if succeeds {
    volume.holds_copy(id, target) and volume.has_files_of(old volume)
  }

  claim if succeeds {
    every spot: Spot {
      target.occupies(spot) or volume.byte_at(spot) == (old volume).byte_at(spot)
    }
  }

  claim if succeeds {
    every device: u8 {
      if (old volume).is_awake(device) { volume.is_awake(device) }
    }
  }

  claim before Rack.spin_up(_, _) { not needs_no_wake(old volume, id, target) }
  claim if succeeds { Rack.read never failed and Rack.write never failed }

  volume.wake(target.device)
  sources = volume.catalog.node(id).extents.within(target.start, target.end)
  for done, source in sources {
    invariant volume.rack.has_power()
      and identical(volume.catalog, old volume.catalog)
      and volume.has_files_of(old volume)
    invariant every spot: Spot { volume.is_set_aside(spot) == (old volume).is_set_aside(spot) }
    invariant every spot: Spot {
      target.occupies(spot) or volume.byte_at(spot) == (old volume).byte_at(spot)
    }

    invariant every i in 0..done {
      every at in sources[i].start..sources[i].end {
        volume.byte_at(target.spot(at)) == (old volume).byte(id, at)
      }
    }

    invariant every device: u8 {
      if (old volume).is_awake(device) { volume.is_awake(device) }
    }

    prove volume.catalog.spot(id, source.start) == source.spot(source.start)
    buffer.clear()
    prove every at in source.start..source.end { volume.catalog.spot(id, at) == source.spot(at) }
    volume.read(source, edit buffer)
    prove every at in source.start..source.end {
      buffer[at - source.start] == (old volume).byte(id, at)
    }

    volume.write(target.clip(source.start, source.end), buffer)
  }

  prove every at in target.start..target.end {
    any source in sources { source.has(at) }
  }
}
