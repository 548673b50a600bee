// The changes that can be made to the catalog, and how they're written on the always-on device.
//
// A change is a tag, an id and its own fields. Numbers are little-endian and have fixed widths, so
// the catalog can know how many bytes it needs without being written out.
import cursor { Cursor }
import ./extents { Extent, Spot }

// Names a file or a folder, and stays the same when that's renamed.
pub type Id = distinct Int where 0 <= Int(it) <= 1 << 56

pub type Kind = file | folder

// Where a file or a folder is listed.
pub data Link { folder: Id, name: Text }

pub type Change =
  | add(Id, Kind, Link, u8)  // The number is its home disk.
  | remove(Id)
  | relink(Id, Link)
  | set_home(Id, u8)
  | resize(Id, Size)
  | place(Id, Extent)  // The file grows if the extent is past its end.

// Whether the change drops the byte at an offset of a file, or gives it a new place.
pub spec fn Change.displaces(self, id: Id, offset: Int) -> Bool {
  match self {
    :remove(file) => file == id
    :resize(file, size) => file == id and offset >= size
    :place(file, extent) => file == id and extent.has(offset)
    :add(_, _, _, _) | :relink(_, _) | :set_home(_, _) => false
  }
}

// Where that byte is after the change, given where it was.
pub spec fn Change.spot_after(self, id: Id, offset: Int, was: Spot?) -> Spot? {
  if not @displaces(id, offset) { return was }
  if self is :place(_, extent) { extent.spot(offset) } else { none }
}

// A file's size after the change, given what it was.
pub spec fn Change.size_after(self, id: Id, was: Int) -> Int {
  match self {
    :remove(file) if file == id => 0
    :resize(file, size) if file == id => size
    :place(file, extent) if file == id => max(was, extent.end)
    else => was
  }
}

pub spec fn size_after_all(changes: [Change], id: Id, was: Int) -> Int {
  last = changes.last() else return was
  last.size_after(id, size_after_all(changes[..changes.size - 1], id, was))
}

// Whether the change puts a byte at a spot.
pub spec fn Change.fills(self, spot: Spot) -> Bool {
  self is :place(_, extent) and extent.occupies(spot)
}

// Giving a file some extents makes it reach to the end of the last, and changes no other's size.
pub proof fn size_after_places(changes: [Change], file: Id, extents: [Extent], id: Id, was: Int) {
  spec before = size_after_all(changes, id, was)
  spec after = size_after_all(changes + extents.map(extent => Change.place(file, extent)), id, was)

  decreases extents.size

  claim after >= before and (id != file or every extent in extents { extent.end <= after })
  claim after == before or (id == file and any extent in extents { extent.end == after })

  if extents.size > 0 {
    size_after_places(changes, file, extents[..extents.size - 1], id, was)
  }
}

const head_bytes = 1 + 8

// The sizes of the changes that describe a catalog. An `add` also has the bytes of its name.
pub const add_bytes = head_bytes + 1 + 8 + 8 + 1
pub const set_home_bytes = head_bytes + 1
pub const resize_bytes = head_bytes + 8
pub const place_bytes = head_bytes + 8 + 8 + 1 + 8

pub data Malformed {}

pub fn Change.encode(self, edit out: List<u8>) {
  match self {
    :add(id, kind, link, home) => {
      put_head(edit out, 'a', id)
      out.push(u8(Int(kind)))
      put_link(edit out, link)
      out.push(home)
    }
    :remove(id) => put_head(edit out, 'x', id)
    :relink(id, link) => {
      put_head(edit out, 'l', id)
      put_link(edit out, link)
    }
    :set_home(id, home) => {
      put_head(edit out, 'h', id)
      out.push(home)
    }
    :resize(id, size) => {
      put_head(edit out, 's', id)
      out.put_le_i64(size)
    }
    :place(id, extent) => {
      put_head(edit out, 'p', id)
      out.put_le_i64(extent.start)
      out.put_le_i64(extent.end)
      out.push(extent.device)
      out.put_le_i64(extent.address)
    }
  }
}

fn put_head(edit out: List<u8>, tag: u8, id: Id) {
  out.push(tag)
  out.put_le_i64(Int(id))
}

fn put_link(edit out: List<u8>, link: Link) {
  out.put_le_i64(Int(link.folder))
  out.put_le_i64(link.name.size)
  out.extend(link.name)
}

pub fn decode_all(bytes: [u8]) -> List<Change> fails Malformed {
  var input = cursor.new(bytes), changes = List<Change>()
  while not input.is_at_end() {
    changes.push(get_change(edit input) catch cursor.Error(_) { fail Malformed {} })
  }

  changes
}

fn get_change(edit input: Cursor) -> Change {
  tag = input.u8()
  id = Id(get_size(edit input))
  match tag {
    'a' => {
      kind = Kind.all.get(input.u8()) else fail Malformed {}
      link = get_link(edit input)
      :add(id, kind, link, input.u8())
    }
    'x' => :remove(id)
    'l' => :relink(id, get_link(edit input))
    'h' => :set_home(id, input.u8())
    's' => :resize(id, get_size(edit input))
    'p' => {
      start = get_size(edit input)
      end = get_size(edit input)
      if start >= end { fail Malformed {} }
      device = input.u8()
      :place(id, Extent { start, end, device, address: get_size(edit input) })
    }
    else => fail Malformed {}
  }
}

fn get_link(edit input: Cursor) -> Link {
  folder = Id(get_size(edit input))
  size = get_size(edit input)
  Link { folder, name: input.bytes(size).utf8() else fail Malformed {} }
}

fn get_size(edit input: Cursor) -> Size { Size.of(input.le64()) else fail Malformed {} }
