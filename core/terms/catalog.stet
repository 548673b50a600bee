// The terms that the claims about the catalog are written in.
part of catalog

// Where the byte at an offset of a file is, or none if it's in a hole or there's no such byte.
pub spec fn Catalog.spot(self, id: Id, offset: Int) -> Spot? {
  opaque

  claim result is none or 0 <= offset < @size_of(id)

  node = try @nodes.get(id)
  node.extents.spot(offset)
}

// Whether a device holds the byte at an offset of a file.
pub spec fn Catalog.is_on(self, device: u8, id: Id, offset: Int) -> Bool {
  @spot(id, offset) is some(spot) and spot.device == device
}

// It's 0 if there's no such file.
pub spec fn Catalog.size_of(self, id: Id) -> Int { @nodes.get(id)?.size else 0 }

// Whether a file has no hole in a range.
pub spec fn Catalog.stores(self, id: Id, start: Int, end: Int) -> Bool {
  every offset in start..end { @spot(id, offset) is not none }
}

// Whether a byte of any file is at a spot.
pub spec fn Catalog.uses(self, spot: Spot) -> Bool {
  opaque
  any id: Id {
    any offset: Int { @spot(id, offset) == spot }
  }
}

// Whether each byte of each file has its spot to itself.
pub spec fn Catalog.shares_no_spot(self) -> Bool {
  opaque
  every id: Id {
    every offset: Int {
      every other_id: Id {
        every other_offset: Int {
          if @spot(id, offset) is some(spot) and @spot(other_id, other_offset) == spot {
            id == other_id and offset == other_offset
          }
        }
      }
    }
  }
}

pub spec fn Catalog.is_folder(self, id: Id) -> Bool { @nodes.get(id)?.kind == :folder }

// What a folder lists under a name.
pub spec fn Catalog.child(self, folder: Id, name: Str) -> Id? {
  opaque
  if @is_folder(folder) { @nodes[folder].children.get(name) } else { none }
}

// Whether each folder still lists all that it did in an earlier catalog.
pub spec fn Catalog.keeps_names_of(self, was: Catalog) -> Bool {
  every folder: Id {
    (@is_folder(folder) or not was.is_folder(folder)) and every name: Text {
      if was.child(folder, name) is some(id) { @child(folder, name) == id }
    }
  }
}

// Changes that take no name away keep them all, and the first of them may add one that was vacant.
pub spec fn Catalog.follows_names(self, was: Catalog, changes: [Change]) -> Bool {
  if changes.first() is some(:add(id, _, link, _)) {
    is_vacant = was.is_folder(link.folder) and was.child(link.folder, link.name) is none
    if is_vacant and changes[1..].all(change => change.leaves_names()) {
      @keeps_names_of(was) and @child(link.folder, link.name) == id
    } else {
      true
    }
  } else {
    not changes.all(change => change.leaves_names()) or @keeps_names_of(was)
  }
}

// Whether this is what a change makes of an earlier catalog's files.
pub spec fn Catalog.follows(self, was: Catalog, change: Change) -> Bool {
  (every id: Id { @size_of(id) == change.size_after(id, was.size_of(id)) }) and every id: Id {
    every offset: Int {
      @spot(id, offset) == change.spot_after(id, offset, was.spot(id, offset))
    }
  }
}

// The same for several changes. If more than one displaces a byte, this doesn't say which wins.
pub spec fn Catalog.follows_all(self, was: Catalog, changes: [Change]) -> Bool {
  (every id: Id { @size_of(id) == size_after_all(changes, id, was.size_of(id)) }) and every id: Id {
    every offset: Int {
      if changes.any(change => change.displaces(id, offset)) {
        any change in changes {
          change.displaces(id, offset) and @spot(id, offset) == change.spot_after(id, offset, none)
        }
      } else {
        @spot(id, offset) == was.spot(id, offset)
      }
    }
  }
}

// Whether some extents occupy just the spots of the bytes that a change would displace.
pub spec fn Catalog.would_displace(self, change: Change, extents: [Extent]) -> Bool {
  every spot: Spot {
    any_occupies(extents, spot) == any id: Id {
      any offset: Int { change.displaces(id, offset) and @spot(id, offset) == spot }
    }
  }
}
