// The changes that can be made to the catalog, and how they're written on the always-on device.
//
// A change is a tag, an id and its own fields. Numbers are little-endian and have fixed widths, so
// the catalog can know how many bytes it needs without being written out.
part proofs/changes

import cursor { Cursor }
import ./extents { Extent, Spot }

// Names a file or a folder, and stays the same when that's renamed.
pub type Id = distinct Int where 0 <= Int(it) <= 1 << 56

pub type Kind = file | folder

// Where a file or a folder is listed.
pub data Link { folder: Id, name: Text }

pub type Change =
  | add(Id, Kind, Link, u8)  // The number is its home disk.
  | remove(Id)
  | relink(Id, Link)
  | set_home(Id, u8)
  | resize(Id, Size)
  | place(Id, Extent)  // The file grows if the extent is past its end.

// Whether the change drops the byte at an offset of a file, or gives it a new place.
pub spec fn Change.displaces(self, id: Id, offset: Int) -> Bool {
  match self {
    :remove(file) => file == id
    :resize(file, size) => file == id and offset >= size
    :place(file, extent) => file == id and extent.has(offset)
    :add(_, _, _, _) | :relink(_, _) | :set_home(_, _) => false
  }
}

// Where that byte is after the change, given where it was.
pub spec fn Change.spot_after(self, id: Id, offset: Int, was: Spot?) -> Spot? {
  if not @displaces(id, offset) { return was }
  if self is :place(_, extent) { extent.spot(offset) } else { none }
}

// A file's size after the change, given what it was.
pub spec fn Change.size_after(self, id: Id, was: Int) -> Int {
  match self {
    :remove(file) if file == id => 0
    :resize(file, size) if file == id => size
    :place(file, extent) if file == id => max(was, extent.end)
    else => was
  }
}

pub spec fn size_after_all(changes: [Change], id: Id, was: Int) -> Int {
  last = changes.last() else return was
  last.size_after(id, size_after_all(changes[..changes.size - 1], id, was))
}

// Whether the change leaves what every folder lists as it is.
pub spec fn Change.leaves_names(self) -> Bool {
  self is :set_home(_, _) | :resize(_, _) | :place(_, _)
}

// Whether the change puts a byte at a spot.
pub spec fn Change.fills(self, spot: Spot) -> Bool {
  self is :place(_, extent) and extent.occupies(spot)
}

const head_bytes = 1 + 8

// The sizes of the changes that describe a catalog. An `add` also has the bytes of its name.
pub const add_bytes = head_bytes + 1 + 8 + 8 + 1
pub const set_home_bytes = head_bytes + 1
pub const resize_bytes = head_bytes + 8
pub const place_bytes = head_bytes + 8 + 8 + 1 + 8

pub data Malformed {}

// The bytes that stand for some changes.
pub spec fn encoding(changes: [Change]) -> [u8] { changes.flat_map(change_bytes) }

// Appends their bytes to `out`.
pub fn encode_all(changes: [Change], edit out: List<u8>) {
  claim out == old out + encoding(changes)

  for change in changes { change.encode(edit out) }
}

pub fn Change.encode(self, edit out: List<u8>) {
  claim out == old out + change_bytes(self)

  match self {
    :add(id, kind, link, home) => {
      put_head(edit out, 'a', id)
      out.push(u8(Int(kind)))
      put_link(edit out, link)
      out.push(home)
    }
    :remove(id) => put_head(edit out, 'x', id)
    :relink(id, link) => {
      put_head(edit out, 'l', id)
      put_link(edit out, link)
    }
    :set_home(id, home) => {
      put_head(edit out, 'h', id)
      out.push(home)
    }
    :resize(id, size) => {
      put_head(edit out, 's', id)
      put_size(edit out, size)
    }
    :place(id, extent) => {
      put_head(edit out, 'p', id)
      put_size(edit out, extent.start)
      put_size(edit out, extent.end)
      out.push(extent.device)
      put_size(edit out, extent.address)
    }
  }
}

fn put_head(edit out: List<u8>, tag: u8, id: Id) {
  claim out == old out + head(tag, id)

  out.push(tag)
  put_size(edit out, Int(id))
}

fn put_link(edit out: List<u8>, link: Link) {
  claim out == old out + link_bytes(link)

  put_size(edit out, Int(link.folder))
  put_size(edit out, link.name.size)
  out.extend(link.name)
}

fn put_size(edit out: List<u8>, size: Size) {
  claim out == old out + size_bytes(size)

  out.put_le64(u64(size))
}

pub fn decode_all(bytes: [u8]) -> List<Change> fails Malformed {
  claim every saved: List<Change> {
    if bytes == encoding(saved) { succeeds and result == saved }
  }

  var input = cursor.new(bytes), changes = List<Change>()
  while not input.is_at_end() {
    invariant every saved: List<Change> {
      if bytes == encoding(saved) {
        changes.is_prefix_of(saved) and input.rest == encoding(saved[changes.size..])
      }
    }

    prove every saved: List<Change> {
      if bytes == encoding(saved) {
        changes.size < saved.size
          and input.rest == change_bytes(saved[changes.size]) + encoding(saved[changes.size + 1..])
      }
    }

    changes.push(get_change(edit input) catch cursor.Error(_) { fail Malformed {} })
  }

  changes
}

fn get_change(edit input: Cursor) -> Change {
  claim every change: Change {
    if (old input.rest).starts_with(change_bytes(change)) {
      succeeds and result == change and old input.rest == change_bytes(change) + input.rest
    }
  }

  tag = input.u8()
  id = Id(get_size(edit input))
  match tag {
    'a' => {
      kind = Kind.all.get(input.u8()) else fail Malformed {}
      link = get_link(edit input)
      :add(id, kind, link, input.u8())
    }
    'x' => :remove(id)
    'l' => :relink(id, get_link(edit input))
    'h' => :set_home(id, input.u8())
    's' => :resize(id, get_size(edit input))
    'p' => {
      start = get_size(edit input)
      end = get_size(edit input)
      if start >= end { fail Malformed {} }
      device = input.u8()
      :place(id, Extent { start, end, device, address: get_size(edit input) })
    }
    else => fail Malformed {}
  }
}

fn get_link(edit input: Cursor) -> Link {
  claim every link: Link {
    if (old input.rest).starts_with(link_bytes(link)) {
      succeeds and result == link and old input.rest == link_bytes(link) + input.rest
    }
  }

  folder = Id(get_size(edit input))
  size = get_size(edit input)
  Link { folder, name: input.bytes(size).utf8() else fail Malformed {} }
}

fn get_size(edit input: Cursor) -> Size {
  claim every size: Size {
    if (old input.rest).starts_with(size_bytes(size)) {
      succeeds and result == size and old input.rest == size_bytes(size) + input.rest
    }
  }

  Size.of(input.le64()) else fail Malformed {}
}
