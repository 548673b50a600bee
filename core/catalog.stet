// The folders, the files and the location of every byte, as they're kept in memory.
//
// It changes only by `apply`, so replaying the same changes after a power cut rebuilds it.
part terms/catalog, proofs/catalog

import ./backlog { Backlog }
import ./changes {
  size_after_all, Change, Id, Kind, Link, add_bytes, place_bytes, resize_bytes, set_home_bytes,
}
import ./extents { Extent, Extents, Spot, any_occupies }
import ./rack { always_on }

pub const root = Id(0)

// A file or a folder. Those of a file's bytes that aren't on its home disk are parked. A folder's
// home is the disk that new files in it are given.
pub data Node {
  kind: Kind,
  link: Link,
  home: u8,
  children: Map<Text, Id> = Map(),
  size: Size = 0,
  extents: Extents = Extents.new(),
  stored_bytes: Size = 0,
  parked_bytes: Size = 0,
  whole_on: u8? = none,  // The disk that has all of its bytes, if that isn't its home.
}

// The totals for all the files that have one disk as their home.
type Household {
  bytes_on: List<Size>,      // By device.
  parked_on: List<Backlog>,  // By device.
  parked_bytes: Size = 0,
}

pub type Catalog {
  pub readonly nodes: Map<Id, Node>,
  pub readonly next_id: Id = Id(1),
  pub readonly snapshot_size: Size = empty_snapshot_size,
  pub readonly seams: Size = 0,  // Each is a line of the snapshot that joining could save.
  pub readonly files_with_seams: Set<Id> = Set(),
  households: List<Household>,  // By device. The always-on device's has no files.
}
  claim every id, _ in @nodes { id < @next_id }
  claim every _, node in @nodes {
    every offset: Size { offset < node.size or node.extents.spot(offset) is none }
  }
  // The counts that decide when pieces are joined are right.
  claim @seams == @nodes.values().sum(node => node.extents.seams)
  claim every id: Id {
    @files_with_seams.has(id) == (@nodes.get(id) is some(node) and node.extents.seams > 0)
  }
  // The top folder is in the sum, but a snapshot doesn't have to add it.
  claim @snapshot_size
    == empty_snapshot_size - node_bytes + @nodes.values().sum(node => {
      node_bytes + node.link.name.size + node.extents.count() * place_bytes
    })

pub const empty_snapshot_size = set_home_bytes

// What a file or a folder takes in a snapshot, apart from its name and its extents.
const node_bytes = add_bytes + resize_bytes

pub fn Catalog.new(device_count: Size) -> Catalog {
  claim every id: Id { result.size_of(id) == 0 }

  top = Node { kind: :folder, link: Link { folder: root, name: "" }, home: 1 }
  empty = Household {
    bytes_on: List.filled(device_count, 0),
    parked_on: List.filled(device_count, Backlog.new()),
  }

  Catalog { nodes: Map.of_pairs([(root, top)]), households: List.filled(device_count, empty) }
}

pub fn Catalog.node(self, id: Id) -> read Node {
  @nodes.get(id) else panic("an id comes from the catalog")
}

// How many of the bytes that belong on `home` are on `device`.
pub fn Catalog.bytes_on(self, home: u8, device: u8) -> Size { @households[home].bytes_on[device] }

// How many bytes belong on `home`, whether they're there or parked.
pub fn Catalog.bytes_homed(self, home: u8) -> Size { @households[home].bytes_on.sum() }

// How many of the bytes on a device belong on another.
pub fn Catalog.bytes_parked_on(self, device: u8) -> Size {
  @households.sum(household => household.bytes_on[device]) - @bytes_on(device, device)
}

// How many of the bytes that belong on `home` are elsewhere.
pub fn Catalog.bytes_parked_for(self, home: u8) -> Size { @households[home].parked_bytes }

// The files that belong on `home` and have bytes parked on `device`.
pub fn Catalog.backlog(self, home: u8, device: u8) -> read Backlog {
  @households[home].parked_on[device]
}

// Makes some changes in turn, and returns all that they displaced.
pub fn Catalog.apply_all(edit self, changes: [Change]) -> List<Extent> {
  proved require @shares_no_spot()
  proved require every spot: Spot {
    changes.count(change => change.fills(spot)) <= Int(not @uses(spot))
  }

  claim @shares_no_spot() and @follows_all(old self, changes) and @follows_names(old self, changes)

  // A spot that was in use, or has been filled, is either still in use or displaced.
  claim every spot: Spot {
    Int(@uses(spot)) + Int(any_occupies(result, spot))
      == Int((old self).uses(spot)) + changes.count(change => change.fills(spot))
  }

  var displaced = List<Extent>()
  for at, change in changes {
    spec was = self
    extents = @apply(change)
    proof @keeps_spots_apart(was, change, extents)
    proof follows_one_more(old self, was, self, changes, at)
    proof names_follow_one_more(old self, was, self, changes, at)
    displaced.append(extents)
  }

  displaced
}

// Returns the extents that the change displaced, whose space is no longer needed.
pub fn Catalog.apply(edit self, change: Change) -> List<Extent> {
  claim @follows(old self, change) and @follows_names(old self, [change])
  claim (old self).would_displace(change, result)

  match change {
    :add(id, kind, link, home) => {
      @add(id, kind, link, home)
      []
    }
    :remove(id) => {
      displaced = @change_extents(id, :resize(id, 0))
      @unlink(id)
      proof @nodes[id].extents.is_empty_if_all_holes()
      @snapshot_size -= node_bytes + @node(id).link.name.size
      _ = @nodes.swap_remove(id)
      displaced
    }
    :relink(id, link) => {
      @unlink(id)
      @snapshot_size += link.name.size - @node(id).link.name.size
      @nodes[id].link = link
      @link(id)
      []
    }
    :set_home(id, home) => {
      extents = @node(id).extents.all()
      @note_extents(id, extents, -1)
      @nodes[id].home = home
      @note_extents(id, extents, 1)
      []
    }
    :resize(id, _) | :place(id, _) => @change_extents(id, change)
  }
}

fn Catalog.add(edit self, id: Id, kind: Kind, link: Link, home: u8) {
  claim @follows(old self, :add(id, kind, link, home))
  claim @follows_names(old self, [:add(id, kind, link, home)])

  if @nodes.put(id, Node { kind, link, home }) is not none { panic("an id is added only once") }
  @next_id = Id(max(Int(@next_id), Int(id) + 1))
  @snapshot_size += node_bytes + link.name.size
  @link(id)
}

// Whether the two have the same files, with the same sizes and extents.
spec fn Catalog.has_extents_of(self, other: Catalog) -> Bool {
  every id: Id {
    @nodes.has(id) == other.nodes.has(id)
      and if @nodes.has(id) {
        @nodes[id].size == other.nodes[id].size
          and identical(@nodes[id].extents, other.nodes[id].extents)
      }
  }
}

// Lists a file or a folder where its link says.
fn Catalog.link(edit self, id: Id) {
  claim @has_extents_of(old self)

  link = copy @node(id).link
  @nodes[link.folder].children[link.name] = id
}

fn Catalog.unlink(edit self, id: Id) {
  claim @has_extents_of(old self)

  link = copy @node(id).link
  _ = @nodes[link.folder].children.swap_remove(link.name)
}

// Resizes a file or places an extent in it, and keeps the counts of its pieces and its bytes.
fn Catalog.change_extents(edit self, id: Id, change: Change) -> List<Extent> {
  proved require change is :resize(file, _) | :place(file, _) and file == id
  claim @nodes.has(id) and @follows(old self, change) and @keeps_names_of(old self)
  claim (old self).would_displace(change, result)

  edit file = @nodes[id]
  (count_before, seams_before) = (file.extents.count(), file.extents.seams)
  var displaced = List<Extent>()
  match change {
    :resize(_, size) => {
      displaced = file.extents.clear(size, file.size)
      proof displaces_a_range(old self, change, id, size, file.size, displaced)
      file.size = size
    }
    :place(_, extent) => {
      displaced = file.extents.put(extent)
      proof displaces_a_range(old self, change, id, extent.start, extent.end, displaced)
      file.size = max(file.size, extent.end)
    }
    else => panic("no other change is to a file's extents")
  }

  @snapshot_size += (file.extents.count() - count_before) * place_bytes
  @seams += file.extents.seams - seams_before
  note_seams(edit @files_with_seams, id, seams_before, file.extents.seams)
  @note_extents(id, displaced, -1)
  if change is :place(_, extent) { @note_extents(id, [extent], 1) }
  displaced
}

fn note_seams(edit files_with_seams: Set<Id>, id: Id, before: Size, after: Size) {
  if before == 0 and after > 0 { _ = files_with_seams.add(id) }
  if before > 0 and after == 0 { _ = files_with_seams.swap_remove(id) }
}

// Takes account of some extents that a file has gained, or with a sign of -1 has lost.
fn Catalog.note_extents(edit self, id: Id, extents: [Extent], sign: Int) {
  claim @has_extents_of(old self) and @keeps_names_of(old self)

  if extents.is_empty() { return }
  edit file = @nodes[id]
  edit household = @households[file.home]
  household.unmark_whole(id, edit file)
  for extent in extents {
    household.count(id, edit file, extent.device, sign * extent.size())
  }

  household.mark_if_whole(id, edit file)
}

// Adds to the bytes that a file has on a device, in its own totals and in its home's.
fn Household.count(edit self, id: Id, edit file: Node, device: u8, more: Int) {
  file.stored_bytes += more
  @bytes_on[device] += more
  if device == file.home { return }
  file.parked_bytes += more
  @parked_bytes += more
  @parked_on[device].count(id, more)
}

fn Household.mark_if_whole(edit self, id: Id, edit file: Node) {
  if file.parked_bytes < file.stored_bytes { return }
  device = file.extents.first_device() else return
  if device != always_on and @parked_on[device].mark_whole(id, file.stored_bytes) {
    file.whole_on = device
  }
}

fn Household.unmark_whole(edit self, id: Id, edit file: Node) {
  if file.whole_on.take() is some(disk) { @parked_on[disk].unmark_whole(id, file.stored_bytes) }
}

// What some changes to one file or folder would add to `snapshot_size`, or 0 for a removal. Those
// to its bytes each have to begin where the one before ends, but not at the next address of its
// device.
pub fn Catalog.growth(self, changes: [Change]) -> Int {
  var total = 0, is_cut = false
  for change in changes {
    total += @growth_by(change, is_cut)
    is_cut = change is :place(_, _)
  }

  total
}

// `is_cut` says that the file's bytes just before the change's have been replaced already.
fn Catalog.growth_by(self, change: Change, is_cut: Bool) -> Int {
  match change {
    :add(_, _, link, _) => node_bytes + link.name.size
    :relink(id, link) => link.name.size - @node(id).link.name.size
    :remove(_) | :set_home(_, _) => 0
    :resize(id, size) => {
      file = @nodes.get(id) else return 0
      file.extents.growth_if_cleared(size, file.size, is_cut) * place_bytes
    }
    :place(id, extent) => {
      file = @nodes.get(id) else return place_bytes
      file.extents.growth_if_put(extent, is_cut) * place_bytes
    }
  }
}

// Appends the changes that would make this catalog from an empty one.
pub fn Catalog.write_snapshot(self, edit out: List<u8>) {
  Change.set_home(root, @node(root).home).encode(edit out)

  // A folder has to come before what's in it, and after a rename it may have the later id.
  var folders: List<Id> = [root]
  while folders.pop() is some(folder) {
    for _, id in @node(folder).children {
      node = @node(id)
      Change.add(id, node.kind, node.link, node.home).encode(edit out)
      Change.resize(id, node.size).encode(edit out)
      for extent in node.extents.all() { Change.place(id, extent).encode(edit out) }
      if node.kind == :folder { folders.push(id) }
    }
  }
}
