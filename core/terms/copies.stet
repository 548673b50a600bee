// The terms that the claims about copies are written in.
part of copies

// Whether the block that starts at an offset of a file has a copy.
pub spec fn Copies.has_block(self, id: Id, block: Size) -> Bool {
  opaque
  @contents.has((id, block))
}

// Whether the byte at an offset of a file has a copy.
pub spec fn Copies.has_byte(self, id: Id, offset: Int) -> Bool {
  any block: Size {
    @has_block(id, block) and block <= offset < block + @block_bytes
  }
}

// What a block's copy holds for an offset of its file.
pub spec fn Copies.byte(self, id: Id, block: Size, offset: Int) -> u8 {
  opaque
  if @contents.get((id, block)) is some(held) { held.byte(offset - block) } else { 0 }
}

// Whether each copy is of a block that its file reaches, and has just what the volume stores there.
pub spec fn Copies.agrees_with(self, volume: Volume) -> Bool {
  opaque
  every id: Id {
    every block: Size {
      if @has_block(id, block) {
        block < volume.catalog.size_of(id) and every at in block..block + @block_bytes {
          @byte(id, block, at) == volume.byte(id, at)
        }
      }
    }
  }
}

// Whether every block but one has the same copy in both, or has none in either.
spec fn Copies.differs_only_in(self, other: Copies, file: Id, changed: Size) -> Bool {
  every id: Id {
    every block: Size {
      if id != file or block != changed {
        @has_block(id, block) == other.has_block(id, block)
          and every at: Int { @byte(id, block, at) == other.byte(id, block, at) }
      }
    }
  }
}

// Whether a device holds a byte of a file's range that has no copy.
pub spec fn Copies.needs(self, catalog: Catalog, device: u8, id: Id, start: Int, end: Int) -> Bool {
  any at in start..end { catalog.is_on(device, id, at) and not @has_byte(id, at) }
}

// Whether each byte that a file stores has a copy, or is on a device that's awake.
pub spec fn Copies.is_in_reach(self, volume: Volume, id: Id) -> Bool {
  every disk: u8 {
    volume.is_awake(disk) or not @needs(volume.catalog, disk, id, 0, 1 << 56)
  }
}

// Whether some extents say where just those of a file's bytes before `end` are that have no copy.
pub spec fn Copies.are_uncopied(
  self,
  catalog: Catalog,
  id: Id,
  end: Int,
  extents: [Extent],
) -> Bool {
  (every extent in extents {
    extent.end <= end and every at in extent.start..extent.end {
      catalog.spot(id, at) == extent.spot(at) and not @has_byte(id, at)
    }
  })
    and every at in 0..end {
      catalog.spot(id, at) is none or @has_byte(id, at) or any extent in extents { extent.has(at) }
    }
}

// Whether these are some earlier copies, with nothing of a file from `size` on.
pub spec fn Copies.is_cut(self, was: Copies, file: Id, size: Int) -> Bool {
  @block_bytes == was.block_bytes and every id: Id {
    every block: Size {
      @has_block(id, block) == (was.has_block(id, block) and (id != file or block < size))
        and if @has_block(id, block) {
          every at in block..block + @block_bytes {
            @byte(id, block, at)
              == if id == file and at >= size { 0 } else { was.byte(id, block, at) }
          }
        }
    }
  }
}

// Whether these are copies of the same blocks as some earlier ones, with `bytes` in a file's range.
pub spec fn Copies.is_written(self, was: Copies, file: Id, offset: Int, bytes: [u8]) -> Bool {
  @block_bytes == was.block_bytes and every id: Id {
    every block: Size {
      @has_block(id, block) == was.has_block(id, block)
        and if @has_block(id, block) {
          every at in block..block + @block_bytes {
            @byte(id, block, at)
              == if id == file and offset <= at < offset + bytes.size {
                bytes[at - offset]
              } else {
                was.byte(id, block, at)
              }
          }
        }
    }
  }
}
