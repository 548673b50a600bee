// Gives files that are used together one home, so that one spin-up serves them all.
import ./changes { Id }
import ./rehoming
import ./usage { Pair }
import ./volume { Volume }

// Its files all have the same home, and store `size` bytes between them.
type Group { files: List<Id>, home: u8, size: Size }

type Plan {
  groups: List<Group> = [],
  group_of: Map<Id, Size> = Map(),
  rooms: List<Int>,  // By device, as it will be when the plan is carried out.
}

// The upkeep leaves apart the files that have come to rest.
pub type Occasion = upkeep | by_hand

pub data Outcome { groups: List<List<Id>>, has_moved: Bool }

// Joins the pairs of files that are used together, as far as the disks have room. Only the catalog
// changes, so no disk wakes. The bytes follow in later batches.
pub fn regroup(edit volume: Volume, occasion: Occasion) -> Outcome {
  proved require volume.is_ready()
  claim volume.is_rearranged(old volume, succeeds)

  var pairs = volume.habits.pairs()
  if occasion is :upkeep {
    pairs.retain(pair => not (is_apart(volume, pair) and volume.habits.is_at_rest(pair)))
  }

  // The pairs that share a home come first, so that a move never parts a group that has settled.
  pairs.sort_by(pair => is_apart(volume, pair))

  // One move can free some room that another needs.
  var plan = Plan { rooms: volume.rooms_after_batches() }
  loop {
    count = pairs.size
    pairs.retain(pair => not plan.join(volume, pair))
    if pairs.size == count { break }
  }

  var moves = List<(Id, u8)>()
  for group in plan.groups {
    for id in group.files {
      if volume.catalog.node(id).home != group.home { moves.push((id, group.home)) }
    }
  }

  if not moves.is_empty() { rehoming.set_homes(edit volume, moves) }
  groups = plan.groups.filter(group => group.files.size > 1).map(group => group.files)
  Outcome { groups, has_moved: not moves.is_empty() }
}

fn is_apart(volume: Volume, pair: Pair) -> Bool {
  volume.catalog.node(pair.first).home != volume.catalog.node(pair.second).home
}

// Returns the index of a file's group, which at first has only that file.
fn Plan.group(edit self, volume: Volume, id: Id) -> Size {
  if @group_of.get(id) is some(index) { return index }
  file = volume.catalog.node(id)
  @groups.push(Group { files: [id], home: file.home, size: file.stored_bytes })
  @group_of[id] = @groups.size - 1
  @groups.size - 1
}

// Moves the smaller group if it can, or else the larger. Returns false if neither fits.
fn Plan.join(edit self, volume: Volume, pair: Pair) -> Bool {
  a = @group(volume, pair.first)
  b = @group(volume, pair.second)
  if a == b { return true }
  (smaller, larger) = if @groups[a].size < @groups[b].size { (a, b) } else { (b, a) }
  if not (@move(smaller, @groups[larger].home) or @move(larger, @groups[smaller].home)) {
    return false
  }

  (fewer, more) = if @groups[a].files.size < @groups[b].files.size { (a, b) } else { (b, a) }
  files = @groups[fewer].files.take()
  for id in files { @group_of[id] = more }
  @groups[more].files.append(files)
  @groups[more].size += @groups[fewer].size
  true
}

fn Plan.move(edit self, index: Size, home: u8) -> Bool {
  edit group = @groups[index]
  if group.home == home { return true }
  if group.size > @rooms[home] { return false }
  @rooms[group.home] += group.size
  @rooms[home] -= group.size
  group.home = home
  true
}
