// Plans a batch, by setting space aside for the bytes that it will move.
//
// That touches no device, so no disk is woken for bytes that then turn out not to fit.
import ./carrying { claimants, is_planned }
import ./changes { Change, Id, place_bytes }
import ./extents { Extent, Spot, occupants }
import ./housing
import ./rack { always_on }
import ./volume { Volume }

// The devices that a batch may take bytes from.
pub type Sources = any_device | awake_devices | always_on_device

// A batch takes bytes that belong on `home` from its sources to `destination`.
pub data Route { home: u8, sources: Sources, destination: u8 }

// How much of the catalog's room a batch may use, when it has to split a range to fit it in. With
// `spare_room` it never makes a join needed, which could park the bytes again, and so on for ever.
pub type Budget = all_room | spare_room

fn Budget.max_growth(self, volume: Volume) -> Int {
  match self {
    :all_room => volume.catalog_room()
    :spare_room => max(0, volume.catalog_room() - volume.catalog.seams * place_bytes) / 2
  }
}

// Each move is a file, and the space that's been set aside for some of its bytes. A batch has to be
// carried out or released.
pub type Batch {
  pub readonly moves: List<(Id, Extent)> = [],
  pub readonly size: Size = 0,
  pub readonly is_over_budget: Bool = false,  // Whether the budget left out a range.
  catalog_growth: Int = 0,
}
  // So a batch of no bytes has no space to release.
  claim @size > 0 or @moves.is_empty()

pub fn Batch.new() -> Batch { Batch {} }

// Gives back the space of a batch that won't be carried out.
pub fn Batch.release(self, edit volume: Volume) {
  proved require is_planned(volume, @moves)
  claim volume.is_ready() and volume.is_untouched_since(old volume)

  volume.release(@moves.map(move => move.1))
}

// Sets space aside for as many of a route's bytes as will fit.
pub fn plan(edit volume: Volume, route: Route, budget: Budget) -> Batch {
  proved require volume.is_ready()
  claim is_planned(volume, result.moves)
  claim volume.is_untouched_since(old volume)

  Route { home, sources, destination } = route
  var batch = Batch {}, seen = Set<Id>()
  if bytes_to_collect(volume, home, sources) == 0 { return batch }
  for device in 0..volume.rack.device_count() {
    if not is_source(volume, home, sources, u8(device)) { continue }
    for at in 0..volume.catalog.backlog(home, u8(device)).other_files.size {
      if volume.room(destination) == 0 { return batch }
      id = volume.catalog.backlog(home, u8(device)).other_files.key_at(at)
      if seen.add(id) { batch.add_file(edit volume, id, route, budget) }
    }
  }

  for disk in 1..volume.rack.device_count() {
    if is_source(volume, home, sources, u8(disk)) {
      batch.add_whole_files(edit volume, u8(disk), route, budget)
    }
  }

  batch
}

fn is_source(volume: Volume, home: u8, sources: Sources, device: u8) -> Bool {
  device != home and match sources {
    :any_device => true
    :awake_devices => volume.rack.is_awake(device)
    :always_on_device => device == always_on
  }
}

fn bytes_to_collect(volume: Volume, home: u8, sources: Sources) -> Size {
  if volume.catalog.bytes_parked_for(home) == 0 { return 0 }
  var total = 0
  for device in 0..volume.rack.device_count() {
    if is_source(volume, home, sources, u8(device)) {
      total += volume.catalog.bytes_on(home, u8(device))
    }
  }

  total
}

// Adds the files that lie whole on a disk, from the smallest up.
fn Batch.add_whole_files(edit self, edit volume: Volume, disk: u8, route: Route, budget: Budget) {
  proved require is_planned(volume, @moves)
  claim is_planned(volume, @moves)
  claim volume.is_untouched_since(old volume)

  var size = 0
  while volume.catalog.backlog(route.home, disk).size_over(size) is some(next) {
    size = next
    for at in 0..volume.catalog.backlog(route.home, disk).whole_of_size(size).size {
      room = volume.room(route.destination)
      if room == 0 or (size > room and not housing.may_split(volume, route.home)) { return }
      id = volume.catalog.backlog(route.home, disk).whole_of_size(size).key_at(at)
      @add_file(edit volume, id, route, budget)
    }
  }
}

fn Batch.add_file(edit self, edit volume: Volume, id: Id, route: Route, budget: Budget) {
  proved require is_planned(volume, @moves)
  claim is_planned(volume, @moves)
  claim volume.is_untouched_since(old volume)

  parked = volume.catalog.node(id).extents
    .all()
    .filter(extent => is_source(volume, route.home, route.sources, extent.device))
  for (start, end) in joined_ranges(parked) {
    max_growth = budget.max_growth(volume) - @catalog_growth
    @add(edit volume, id, start, end, route.destination, max_growth)
  }
}

// Adds all of a file's bytes that aren't on `disk`, if that and the catalog have room for them.
pub fn Batch.add_all_or_none(
  edit self,
  edit volume: Volume,
  id: Id,
  disk: u8,
  budget: Budget,
) -> Bool {
  proved require is_planned(volume, @moves)
  claim is_planned(volume, @moves)
  claim volume.is_untouched_since(old volume)

  elsewhere = volume.catalog.node(id).extents.all().filter(extent => extent.device != disk)
  if elsewhere.sum(extent => extent.size()) > volume.room(disk) { return false }
  (count, size, growth) = (@moves.size, @size, @catalog_growth)
  for (start, end) in joined_ranges(elsewhere) {
    invariant (old @moves).is_prefix_of(@moves)

    @add(edit volume, id, start, end, disk, Int.max_value())
  }

  if @catalog_growth <= budget.max_growth(volume) { return true }
  volume.release(@moves.split_off(count).map(move => move.1))
  (@size, @catalog_growth) = (size, growth)
  false
}

// Ranges that touch are joined, so that many small writes arrive as one extent.
fn joined_ranges(extents: [Extent]) -> List<(Size, Size)> {
  claim every range in result { is_covered(range, extents) }

  var ranges = List<(Size, Size)>()
  for extent in extents {
    if ranges.last() is some((start, end)) and end == extent.start {
      ranges[ranges.size - 1] = (start, extent.end)
    } else {
      ranges.push((extent.start, extent.end))
    }
  }

  ranges
}

spec fn is_covered(range: (Size, Size), extents: [Extent]) -> Bool {
  range.0 < range.1 and every offset in range.0..range.1 {
    any extent in extents { extent.has(offset) }
  }
}

// Adds as much of a file's range as `destination` has room for, unless the catalog would then grow
// by more than `max_growth`.
fn Batch.add(
  edit self,
  edit volume: Volume,
  id: Id,
  start: Size,
  end: Size,
  destination: u8,
  max_growth: Int,
) {
  proved require start < end and volume.catalog.stores(id, start, end)
  proved require is_planned(volume, @moves)
  claim is_planned(volume, @moves)
  claim volume.is_untouched_since(old volume) and (old @moves).is_prefix_of(@moves)

  var targets = List<Extent>()
  size = min(end - start, volume.room(destination))
  volume.allocate(destination, start, start + size, edit targets)
  growth = volume.catalog.growth(targets.map(target => Change.place(id, target)))
  if growth > max_growth {
    volume.release(targets)
    @is_over_budget = true
    return
  }

  for at, target in targets {
    invariant every spot: Spot {
      claimants(@moves, spot) == claimants(old @moves, spot) + occupants(targets[..at], spot)
    }

    @moves.push((id, target))
  }

  @size += size
  @catalog_growth += growth
}
