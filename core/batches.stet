// Chooses when parked bytes go home, many files at a time, and which disks are worth waking for it.
//
// Each batch is planned in full by planning.stet, and only then carried out by carrying.stet.
import ./carrying { Tally, carry, is_planned }
import ./changes { Id }
import ./housing
import ./planning { Batch, Budget, Route }
import ./rack { always_on }
import ./volume { Volume }

// The routes whose batches the catalog had no room for, and when each may be planned again. That's
// slow work, which would otherwise be done for nothing at every step of time.
pub type Delays { until: Map<Route, Duration> = Map() }

pub fn Delays.new() -> Delays { Delays {} }

const retry_delay = 10m

// Sends home all the bytes whose two devices are awake, and wakes disks only for a batch of at
// least `worth_waking` bytes. Bytes stay parked if their home or the catalog has no room for them.
pub fn send_home(
  edit volume: Volume,
  worth_waking: Size,
  budget: Budget,
  edit delays: Delays,
  edit tally: Tally,
) {
  proved require volume.is_ready()
  claim volume.is_rearranged(old volume, succeeds)

  // One batch can wake a disk or free some room that another needs.
  var has_moved = true
  while has_moved {
    has_moved = false
    for disk in 1..volume.rack.device_count() {
      batch = next_batch(edit volume, u8(disk), worth_waking, budget, edit delays)
      if batch.size == 0 { continue }
      carry(edit volume, batch.moves, edit tally)
      has_moved = true
    }

    if not has_moved {
      has_moved = relieve_always_on(edit volume, budget, edit delays, edit tally)
    }

    if has_moved { delays.until.clear() }
  }
}

fn next_batch(
  edit volume: Volume,
  home: u8,
  worth_waking: Size,
  budget: Budget,
  edit delays: Delays,
) -> Batch {
  proved require volume.is_ready()
  claim is_planned(volume, result.moves)
  claim volume.is_untouched_since(old volume)

  if has_batch(volume, home, worth_waking) {
    route = Route { home, sources: :any_device, destination: home }
    batch = plan_at_least(edit volume, worth_waking, route, budget, edit delays)
    if batch.size > 0 { return batch }
  }

  if not volume.rack.is_awake(home) { return Batch.new() }
  route = Route { home, sources: :awake_devices, destination: home }
  plan_at_least(edit volume, 1, route, budget, edit delays)
}

// While the always-on device is full, any write may cost a spin-up. So once it's over half full,
// its bytes are parked on disks that are spinning anyway. Returns whether any were.
fn relieve_always_on(
  edit volume: Volume,
  budget: Budget,
  edit delays: Delays,
  edit tally: Tally,
) -> Bool {
  proved require volume.is_ready()
  claim volume.is_rearranged(old volume, succeeds)

  if volume.catalog.bytes_parked_on(always_on) <= volume.room(always_on) { return false }
  var has_moved = false
  for host in 1..volume.rack.device_count() {
    invariant volume.is_ready()

    if not volume.rack.is_awake(u8(host)) { continue }
    for home in 1..volume.rack.device_count() {
      route = Route { home: u8(home), sources: :always_on_device, destination: u8(host) }
      batch = plan_at_least(edit volume, 1, route, budget, edit delays)
      if batch.size == 0 { continue }
      carry(edit volume, batch.moves, edit tally)
      has_moved = true
    }
  }

  has_moved
}

// Whether a home could take at least `size` bytes from all the devices, given room in the catalog.
// It's asked at each step of time, so it goes by totals where a plan would visit each file.
fn has_batch(volume: Volume, home: u8, size: Size) -> Bool {
  (parked, room) = (volume.catalog.bytes_parked_for(home), volume.room(home))
  if min(parked, room) < size { return false }
  if housing.may_split(volume, home) { return true }
  var total = parked
  for device in 0..volume.rack.device_count() {
    total -= volume.catalog.backlog(home, u8(device)).whole_bytes
  }

  for device in 0..volume.rack.device_count() {
    if total >= size { break }
    backlog = volume.catalog.backlog(home, u8(device))
    total += backlog.whole_bytes_fitting(room - total, size - total)
  }

  total >= size
}

// Returns an empty batch unless there's one of at least `size` bytes.
fn plan_at_least(
  edit volume: Volume,
  size: Size,
  route: Route,
  budget: Budget,
  edit delays: Delays,
) -> Batch {
  proved require volume.is_ready()
  claim is_planned(volume, result.moves)
  claim volume.is_untouched_since(old volume)

  if delays.until.get(route) is some(time) and volume.rack.now < time { return Batch.new() }
  batch = planning.plan(edit volume, route, budget)
  if batch.size >= max(size, 1) { return batch }
  batch.release(edit volume)
  if batch.is_over_budget { delays.until[route] = volume.rack.now + retry_delay }
  Batch.new()
}

// Sends files home as one batch. Each has all of its parked bytes sent, or none.
pub fn send_all_or_none(edit volume: Volume, files: [Id], budget: Budget, edit tally: Tally) {
  proved require volume.is_ready()
  claim volume.is_rearranged(old volume, succeeds)

  var batch = Batch.new()
  for id in files {
    _ = batch.add_all_or_none(edit volume, id, volume.catalog.node(id).home, budget)
  }

  if batch.size > 0 { carry(edit volume, batch.moves, edit tally) }
}

// Whether `send_all_or_none` would send a file if `disk` were its home.
pub fn can_send_all(edit volume: Volume, id: Id, disk: u8, budget: Budget) -> Bool {
  proved require volume.is_ready()
  claim volume.is_ready() and volume.is_untouched_since(old volume)

  var batch = Batch.new()
  fits = batch.add_all_or_none(edit volume, id, disk, budget)
  batch.release(edit volume)
  fits
}
