// Sends every parked byte home, and gives a new home to each file that would be left parked.
import ./batches { Delays }
import ./carrying { Tally }
import ./changes { Change, Id }
import ./housing
import ./planning { Budget }
import ./volume as volumes { Volume }

// Files move all or nothing for as long as any can, so that none is split between a full home and
// the disk that it's about to be given.
pub fn send_all_home(edit volume: Volume, budget: Budget, edit delays: Delays, edit tally: Tally) {
  proved require volume.is_ready()
  claim volume.is_rearranged(old volume, succeeds)

  settle_outgrown(edit volume)
  loop {
    invariant volume.is_rearranged(old volume, true)

    send_fitting_files(edit volume, budget, edit tally)
    if rehome(edit volume, files_left_behind(volume), budget, edit tally) { continue }
    delays = Delays.new()
    batches.send_home(edit volume, 1, budget, edit delays, edit tally)
    if not rehome(edit volume, parked_files(volume), budget, edit tally) { return }
  }
}

// Gives each file that lies whole on one disk, and has outgrown its home, that disk as its home.
pub fn settle_outgrown(edit volume: Volume) {
  proved require volume.is_ready()
  claim volume.is_rearranged(old volume, succeeds)

  // The room that one stays in may be what another was waiting for.
  loop {
    homes = housing.outgrown_files(volume)
    if homes.is_empty() { return }
    set_homes(edit volume, homes)
  }
}

// Sends home the files that fit there, those with the fewest parked bytes first.
fn send_fitting_files(edit volume: Volume, budget: Budget, edit tally: Tally) {
  proved require volume.is_ready()
  claim volume.is_rearranged(old volume, succeeds)

  var queues = List.filled(volume.rack.device_count(), List<Id>())
  for id in parked_files(volume) { queues[volume.catalog.node(id).home].push(id) }

  // One batch can free some room that another needs.
  var has_tried = true
  while has_tried {
    invariant volume.is_rearranged(old volume, true)

    has_tried = false
    for home, edit queue in queues {
      files = pop_fitting(edit queue, volume, volume.room(u8(home)))
      if files.is_empty() { continue }
      batches.send_all_or_none(edit volume, files, budget, edit tally)
      has_tried = true
    }
  }
}

fn pop_fitting(edit queue: List<Id>, volume: Volume, room: Size) -> List<Id> {
  var files = List<Id>(), left: Int = room
  while queue.last() is some(id) and volume.catalog.node(id).parked_bytes <= left {
    left -= volume.catalog.node(id).parked_bytes
    files.push(id)
    _ = queue.pop()
  }

  files
}

// Returns those with the most parked bytes first, and the oldest in a tie.
fn parked_files(volume: Volume) -> List<Id> {
  var ids = Set<Id>()
  for home in 1..volume.rack.device_count() {
    if volume.catalog.bytes_parked_for(u8(home)) == 0 { continue }
    for device in 0..volume.rack.device_count() {
      backlog = volume.catalog.backlog(u8(home), u8(device))
      ids.extend(backlog.other_files.keys() + backlog.whole_over(0))
    }
  }

  ids.map(id => (-volume.catalog.node(id).parked_bytes, id)).sorted().map(entry => entry.1)
}

// The parked files, but for those whose home will have room once batches have taken other bytes off
// it a part at a time, as when two nearly full disks trade their files.
fn files_left_behind(volume: Volume) -> List<Id> {
  rooms = housing.rooms_after_batches(volume)
  parked_files(volume).filter(id => {
    file = volume.catalog.node(id)
    rooms[file.home] < 0 or file.parked_bytes <= volume.room(file.home)
  })
}

// Moves each file in turn, as the room that one leaves may let the next stay. Returns whether any
// has moved.
fn rehome(edit volume: Volume, files: [Id], budget: Budget, edit tally: Tally) -> Bool {
  proved require volume.is_ready()
  claim volume.is_rearranged(old volume, succeeds)

  var has_moved = false
  for id in files {
    invariant volume.is_rearranged(old volume, true)

    home = choose_home(edit volume, id, budget) else continue
    if home != volume.catalog.node(id).home { set_homes(edit volume, [(id, home)]) }
    batches.send_all_or_none(edit volume, [id], budget, edit tally)
    has_moved = true
  }

  has_moved
}

pub fn set_homes(edit volume: Volume, homes: [(Id, u8)]) {
  proved require volume.is_ready()
  claim volume.is_rearranged(old volume, succeeds)

  changes = homes.map(((id, home)) => Change.set_home(id, home))
  volume.commit(changes)
  proof volumes.commit_moves(old volume, volume, changes)
}

// Returns the best disk that has room for a file, and that the catalog has room to move it to.
fn choose_home(edit volume: Volume, id: Id, budget: Budget) -> u8? {
  proved require volume.is_ready()
  claim volume.is_ready() and volume.is_untouched_since(old volume)

  for disk in housing.disks_with_room(volume, id) {
    if batches.can_send_all(edit volume, id, disk, budget) { return disk }
  }

  none
}
