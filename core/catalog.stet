// The folders, the files and the location of every byte, as they're kept in memory.
//
// It changes only by `apply`, so replaying the same changes after a power cut rebuilds it.
import ./changes { Change, Id, Kind, Link, add_bytes, place_bytes, resize_bytes, set_home_bytes }
import ./extents { Extent, Extents }

pub const root = Id(0)

// A file or a folder. Those of a file's bytes that aren't on its home disk are parked. A folder's
// home is the disk that new files in it are given.
pub data Node {
  kind: Kind,
  link: Link,
  home: u8,
  children: Map<Text, Id> = Map(),
  size: Size = 0,
  extents: Extents = Extents.new(),
  parked_bytes: Size = 0,
}

// The totals for all the files that have one disk as their home.
type Household { bytes_on: List<Size>, parked_files: Set<Id> = Set() }

pub type Catalog {
  pub readonly nodes: Map<Id, Node>,
  pub readonly next_id: Id = Id(1),
  pub readonly snapshot_size: Size = empty_snapshot_size,
  pub readonly seams: Size = 0,  // Each is a line of the snapshot that joining could save.
  pub readonly files_with_seams: Set<Id> = Set(),
  households: List<Household>,  // By device. The always-on device's has no files.
}

pub const empty_snapshot_size = set_home_bytes

pub fn Catalog.new(device_count: Size) -> Catalog {
  top = Node { kind: :folder, link: Link { folder: root, name: "" }, home: 1 }
  Catalog {
    nodes: Map.of_pairs([(root, top)]),
    households: List.filled(device_count, Household { bytes_on: List.filled(device_count, 0) }),
  }
}

pub fn Catalog.node(self, id: Id) -> read Node {
  @nodes.get(id) else panic("an id comes from the catalog")
}

// How many of the bytes that belong on `home` are on `device`.
pub fn Catalog.bytes_on(self, home: u8, device: u8) -> Size { @households[home].bytes_on[device] }

// How many bytes belong on `home`, whether they're there or parked.
pub fn Catalog.bytes_homed(self, home: u8) -> Size { @households[home].bytes_on.sum() }

// How many of the bytes on a device belong on another.
pub fn Catalog.bytes_parked_on(self, device: u8) -> Size {
  @households.sum(household => household.bytes_on[device]) - @bytes_on(device, device)
}

// The files that belong on `home` and have bytes elsewhere.
pub fn Catalog.parked_files(self, home: u8) -> read Set<Id> { @households[home].parked_files }

// Returns the extents that the change displaced, whose space is no longer needed.
pub fn Catalog.apply(edit self, change: Change) -> List<Extent> {
  match change {
    :add(id, kind, link, home) => {
      @nodes[id] = Node { kind, link, home }
      @next_id = Id(max(Int(@next_id), Int(id) + 1))
      @snapshot_size += add_bytes + resize_bytes
      @link(id, link)
      []
    }
    :remove(id) => {
      displaced = @resize(id, 0)
      @unlink(id)
      _ = @nodes.swap_remove(id)
      @snapshot_size -= add_bytes + resize_bytes
      displaced
    }
    :relink(id, link) => {
      @unlink(id)
      @link(id, link)
      []
    }
    :set_home(id, home) => {
      extents = @node(id).extents.all()
      @count(id, extents, -1)
      @nodes[id].home = home
      @count(id, extents, 1)
      []
    }
    :resize(id, size) => @resize(id, size)
    :place(id, extent) => @place(id, extent)
  }
}

fn Catalog.link(edit self, id: Id, link: Link) {
  @nodes[id].link = link
  @nodes[link.folder].children[link.name] = id
  @snapshot_size += link.name.size
}

fn Catalog.unlink(edit self, id: Id) {
  link = copy @node(id).link
  _ = @nodes[link.folder].children.swap_remove(link.name)
  @snapshot_size -= link.name.size
}

fn Catalog.resize(edit self, id: Id, size: Size) -> List<Extent> {
  edit file = @nodes[id]
  (count_before, seams_before) = (file.extents.count(), file.extents.seams)
  displaced = file.extents.clear(size, file.size)
  file.size = size
  @snapshot_size += (file.extents.count() - count_before) * place_bytes
  @count_seams(id, seams_before, file.extents.seams)
  @count(id, displaced, -1)
  displaced
}

fn Catalog.place(edit self, id: Id, extent: Extent) -> List<Extent> {
  edit file = @nodes[id]
  (count_before, seams_before) = (file.extents.count(), file.extents.seams)
  displaced = file.extents.put(extent)
  file.size = max(file.size, extent.end)
  @snapshot_size += (file.extents.count() - count_before) * place_bytes
  @count_seams(id, seams_before, file.extents.seams)
  @count(id, displaced, -1)
  @count(id, [extent], 1)
  displaced
}

fn Catalog.count_seams(edit self, id: Id, before: Size, after: Size) {
  @seams += after - before
  if before == 0 and after > 0 { _ = @files_with_seams.add(id) }
  if before > 0 and after == 0 { _ = @files_with_seams.swap_remove(id) }
}

// Adds some of a file's extents to the totals, or with a sign of -1 takes them out.
fn Catalog.count(edit self, id: Id, extents: [Extent], sign: Int) {
  if extents.is_empty() { return }
  edit file = @nodes[id]
  edit household = @households[file.home]
  for extent in extents {
    household.bytes_on[extent.device] += sign * extent.size()
    if extent.device != file.home { file.parked_bytes += sign * extent.size() }
  }

  if file.parked_bytes > 0 {
    _ = household.parked_files.add(id)
  } else {
    _ = household.parked_files.swap_remove(id)
  }
}

// The most that a change can add to `snapshot_size`. These can be added up for several changes, as
// long as no two of them cover the same byte of a file.
pub fn Catalog.growth(self, change: Change) -> Int {
  match change {
    :add(_, _, link, _) => add_bytes + resize_bytes + link.name.size
    :relink(id, link) => link.name.size - @node(id).link.name.size
    :remove(_) | :set_home(_, _) => 0
    :resize(id, size) => {
      file = @nodes.get(id) else return 0
      file.extents.growth_if_cleared(size, file.size) * place_bytes
    }
    :place(id, extent) => {
      file = @nodes.get(id) else return place_bytes
      (file.extents.growth_if_cleared(extent.start, extent.end) + 1) * place_bytes
    }
  }
}

// Appends the changes that would make this catalog from an empty one.
pub fn Catalog.write_snapshot(self, edit out: List<u8>) {
  Change.set_home(root, @node(root).home).encode(edit out)

  // A folder has to come before what's in it, and after a rename it may have the later id.
  var folders: List<Id> = [root]
  while folders.pop() is some(folder) {
    for _, id in @node(folder).children {
      node = @node(id)
      Change.add(id, node.kind, node.link, node.home).encode(edit out)
      Change.resize(id, node.size).encode(edit out)
      for extent in node.extents.all() { Change.place(id, extent).encode(edit out) }
      if node.kind == :folder { folders.push(id) }
    }
  }
}
