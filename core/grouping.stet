// Chooses one home for files that are used together, so that one spin-up serves them all.
import ./changes { Id }
import ./housing
import ./usage { Pair }
import ./volume { Volume }

// Its files all have the same home, and store `size` bytes between them.
type Group { files: List<Id>, home: u8, size: Size }

type Draft {
  groups: List<Group> = [],
  group_of: Map<Id, Size> = Map(),
  rooms: List<Int>,  // By device, as it will be when the draft is carried out.
}

// The groups of two files or more, and the homes that some of those files need for it.
pub data Regrouping { groups: List<List<Id>>, new_homes: List<(Id, u8)> }

// Joins some pairs of files that are used together, as far as the disks have room.
pub fn plan(volume: Volume, take pairs: List<Pair>) -> Regrouping {
  // The pairs that share a home come first, so that a move never parts a group that has settled.
  pairs.sort_by(pair => is_apart(volume, pair))

  // One move can free some room that another needs.
  var draft = Draft { rooms: housing.rooms_after_batches(volume) }
  loop {
    count = pairs.size
    pairs.retain(pair => not draft.join(volume, pair))
    if pairs.size == count { break }
  }

  var new_homes = List<(Id, u8)>()
  for group in draft.groups {
    for id in group.files {
      if volume.catalog.node(id).home != group.home { new_homes.push((id, group.home)) }
    }
  }

  groups = draft.groups.filter(group => group.files.size > 1).map(group => group.files)
  Regrouping { groups, new_homes }
}

pub fn is_apart(volume: Volume, pair: Pair) -> Bool {
  volume.catalog.node(pair.first).home != volume.catalog.node(pair.second).home
}

// Returns the index of a file's group, which at first has only that file.
fn Draft.group(edit self, volume: Volume, id: Id) -> Size {
  if @group_of.get(id) is some(index) { return index }
  file = volume.catalog.node(id)
  @groups.push(Group { files: [id], home: file.home, size: file.stored_bytes })
  @group_of[id] = @groups.size - 1
  @groups.size - 1
}

// Moves the smaller group if it can, or else the larger. Returns false if neither fits.
fn Draft.join(edit self, volume: Volume, pair: Pair) -> Bool {
  a = @group(volume, pair.first)
  b = @group(volume, pair.second)
  if a == b { return true }
  (smaller, larger) = if @groups[a].size < @groups[b].size { (a, b) } else { (b, a) }
  if not (@move(smaller, @groups[larger].home) or @move(larger, @groups[smaller].home)) {
    return false
  }

  (fewer, more) = if @groups[a].files.size < @groups[b].files.size { (a, b) } else { (b, a) }
  files = @groups[fewer].files.take()
  for id in files { @group_of[id] = more }
  @groups[more].files.append(files)
  @groups[more].size += @groups[fewer].size
  true
}

fn Draft.move(edit self, index: Size, home: u8) -> Bool {
  edit group = @groups[index]
  if group.home == home { return true }
  if group.size > @rooms[home] { return false }
  @rooms[group.home] += group.size
  @rooms[home] -= group.size
  group.home = home
  true
}
