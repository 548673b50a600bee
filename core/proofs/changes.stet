// The bytes of each change, which its writer and its reader are both proved against.
part of changes

spec fn size_bytes(size: Size) -> [u8] {
  opaque

  claim result.size == 8

  n = u64(size)
  [u8.wrap(n), u8.wrap(n >> 8), u8.wrap(n >> 16), u8.wrap(n >> 24)]
    + [u8.wrap(n >> 32), u8.wrap(n >> 40), u8.wrap(n >> 48), u8.wrap(n >> 56)]
}

spec fn head(tag: u8, id: Id) -> [u8] { [tag] + size_bytes(Int(id)) }

spec fn link_bytes(link: Link) -> [u8] {
  size_bytes(Int(link.folder)) + size_bytes(link.name.size) + link.name.bytes
}

spec fn change_bytes(change: Change) -> [u8] {
  claim result.size > 0

  match change {
    :add(id, kind, link, home) => head('a', id) + [u8(Int(kind))] + link_bytes(link) + [home]
    :remove(id) => head('x', id)
    :relink(id, link) => head('l', id) + link_bytes(link)
    :set_home(id, home) => head('h', id) + [home]
    :resize(id, size) => head('s', id) + size_bytes(size)
    :place(id, extent) => head('p', id)
      + size_bytes(extent.start)
      + size_bytes(extent.end)
      + [extent.device]
      + size_bytes(extent.address)
  }
}

// Giving a file some extents makes it reach to the end of the last, and changes no other's size.
pub proof fn size_after_places(changes: [Change], file: Id, extents: [Extent], id: Id, was: Int) {
  spec before = size_after_all(changes, id, was)
  spec after = size_after_all(changes + extents.map(extent => Change.place(file, extent)), id, was)

  decreases extents.size

  claim after >= before and (id != file or every extent in extents { extent.end <= after })
  claim after == before or (id == file and any extent in extents { extent.end == after })

  if extents.size > 0 {
    size_after_places(changes, file, extents[..extents.size - 1], id, was)
  }
}
