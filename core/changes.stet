// The changes that can be made to the catalog, and how they're written on the always-on device.
//
// A change is a tag, an id and its own fields. Numbers are little-endian and have fixed widths, so
// the catalog can know how many bytes it needs without being written out.
import cursor { Cursor }
import ./extents { Extent }

// Names a file or a folder, and stays the same when that's renamed.
pub type Id = distinct Int where 0 <= Int(it) <= 1 << 56

pub type Kind = file | folder

// Where a file or a folder is listed.
pub data Link { folder: Id, name: Text }

pub type Change =
  | add(Id, Kind, Link, u8)  // The number is its home disk.
  | remove(Id)
  | relink(Id, Link)
  | set_home(Id, u8)
  | resize(Id, Size)
  | place(Id, Extent)  // The file grows if the extent is past its end.

const head_bytes = 1 + 8

// The sizes of the changes that describe a catalog. An `add` also has the bytes of its name.
pub const add_bytes = head_bytes + 1 + 8 + 8 + 1
pub const set_home_bytes = head_bytes + 1
pub const resize_bytes = head_bytes + 8
pub const place_bytes = head_bytes + 8 + 8 + 1 + 8

pub data Malformed {}

pub fn Change.encode(self, edit out: List<u8>) {
  match self {
    :add(id, kind, link, home) => {
      put_head(edit out, 'a', id)
      out.push(u8(Int(kind)))
      put_link(edit out, link)
      out.push(home)
    }
    :remove(id) => put_head(edit out, 'x', id)
    :relink(id, link) => {
      put_head(edit out, 'l', id)
      put_link(edit out, link)
    }
    :set_home(id, home) => {
      put_head(edit out, 'h', id)
      out.push(home)
    }
    :resize(id, size) => {
      put_head(edit out, 's', id)
      out.put_le_i64(size)
    }
    :place(id, extent) => {
      put_head(edit out, 'p', id)
      out.put_le_i64(extent.start)
      out.put_le_i64(extent.end)
      out.push(extent.device)
      out.put_le_i64(extent.address)
    }
  }
}

fn put_head(edit out: List<u8>, tag: u8, id: Id) {
  out.push(tag)
  out.put_le_i64(Int(id))
}

fn put_link(edit out: List<u8>, link: Link) {
  out.put_le_i64(Int(link.folder))
  out.put_le_i64(link.name.size)
  out.extend(link.name)
}

pub fn decode_all(bytes: [u8]) -> List<Change> fails Malformed {
  var input = cursor.new(bytes), changes = List<Change>()
  while not input.is_at_end() {
    changes.push(get_change(edit input) catch cursor.Error(_) { fail Malformed {} })
  }

  changes
}

fn get_change(edit input: Cursor) -> Change {
  tag = input.u8()
  id = Id(get_size(edit input))
  match tag {
    'a' => {
      kind = Kind.all.get(input.u8()) else fail Malformed {}
      link = get_link(edit input)
      :add(id, kind, link, input.u8())
    }
    'x' => :remove(id)
    'l' => :relink(id, get_link(edit input))
    'h' => :set_home(id, input.u8())
    's' => :resize(id, get_size(edit input))
    'p' => {
      start = get_size(edit input)
      end = get_size(edit input)
      if start >= end { fail Malformed {} }
      device = input.u8()
      :place(id, Extent { start, end, device, address: get_size(edit input) })
    }
    else => fail Malformed {}
  }
}

fn get_link(edit input: Cursor) -> Link {
  folder = Id(get_size(edit input))
  size = get_size(edit input)
  Link { folder, name: input.bytes(size).utf8() else fail Malformed {} }
}

fn get_size(edit input: Cursor) -> Size { Size.of(input.le64()) else fail Malformed {} }
