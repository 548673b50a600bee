// Keeps copies of the blocks that are read, and of those that a save adds to a file which has them
// all, so that reading them again wakes no disk.
//
// A copy is found by its file and its offset, and not by where the file's bytes are, so moving
// those leaves it as it is. The slots are extra storage on the always-on device. Nothing in them
// outlasts a power cut, so their contents are simulated here, and the rack just counts their use.
part terms/copies, proofs/copies

import sorted { SortedMap }
import ./catalog { Catalog }
import ./changes { Id }
import ./extents { Extent }
import ./rack { PowerLost, Rack }
import ./ranking { Block, Ranking }
import ./sparse_bytes { SparseBytes }
import ./volume { Volume }

pub type BlockSize = Size where it > 0

pub type Copies {
  block_bytes: BlockSize,
  slots: Size,

  // Each copy's bytes, from its block's start. Its holes, and all that's past the file's end, are
  // zeros that take no memory.
  contents: SortedMap<Block, SparseBytes> = SortedMap.new(),
  ranking: Ranking = Ranking.new(),
  pub readonly reads_served: Int = 0,  // The reads that returned bytes from copies alone.
}
  claim @contents.is_valid() and @contents.size <= @slots

pub fn Copies.new(block_bytes: BlockSize, slots: Size) -> Copies {
  claim every volume: Volume { result.agrees_with(volume) }

  Copies { block_bytes, slots }
}

pub fn Copies.slots_in_use(self) -> Size { @contents.size }

// How many of a file's bytes have a copy, holes included.
pub fn Copies.copied_bytes(self, id: Id, file_size: Size) -> Size {
  @copied_blocks(id, 0, file_size).sum(block => min(@block_bytes, file_size - block))
}

pub fn Copies.drop_all(edit self) {
  claim every id: Id {
    every block: Size { not @has_block(id, block) }
  }

  @contents = SortedMap.new()
  @ranking = Ranking.new()
}

// Returns where the blocks that have a copy start, for those that overlap a file's range, in order.
fn Copies.copied_blocks(self, id: Id, start: Size, end: Int) -> List<Size> {
  claim every j in 0..result.size {
    every i in 0..j { result[i] < result[j] }
  }

  claim every block in result {
    @has_block(id, block) and start < end and start < block + @block_bytes and block < end
  }

  claim every block: Size {
    if @has_block(id, block) and start < end and start < block + @block_bytes and block < end {
      result.has(block)
    }
  }

  var found = List<Size>()
  if start >= end { return found }
  for entry in @contents.iter().at_least((id, max(0, start - @block_bytes + 1))) {
    if entry.key.0 != id or entry.key.1 >= end { break }
    found.push(entry.key.1)
  }

  found
}

// Returns a range that's inside a file, and then copies those of its blocks that it can.
pub fn Copies.read(edit self, edit volume: Volume, id: Id, start: Size, end: Size) -> List<u8>
    fails PowerLost {
  require start <= end
  proved require volume.is_ready() and @agrees_with(volume)
  proved require start == end or end <= volume.catalog.size_of(id)
  claim if succeeds {
    result.size == end - start
      and every at, byte in result { byte == (old volume).byte(id, start + at) }
  }

  claim if succeeds {
    volume.is_only_read_since(old volume) and @agrees_with(volume)
  }

  claim if fails { not volume.rack.has_power() }
  claim before Rack.spin_up(_, disk) { (old self).needs(old volume.catalog, disk, id, start, end) }
  claim if succeeds {
    every disk: u8 {
      volume.leaves_alone(old volume, disk)
        or (old self).needs(volume.catalog, disk, id, start, end)
    }
  }

  if start == end { return [] }
  bytes = @gather(edit volume, id, start, end)
  first = start / @block_bytes
  count = (end - 1) / @block_bytes - first + 1
  if count > @slots { return bytes }

  // These are listed first, as a new copy may replace one that this call has just read.
  touched = List<Size>.filled_by(count, at => (first + at) * @block_bytes)
  missing = touched.filter(block => not @contents.has((id, block)))
  if missing.is_empty() { @reads_served += 1 }
  spec gathered = volume
  for block in missing {
    invariant volume.is_only_read_since(gathered) and @agrees_with(volume)

    @make(edit volume, id, block, start, bytes)
  }

  bytes
}

// Takes each block that has a copy from that, and the rest from wherever they're stored.
fn Copies.gather(edit self, edit volume: Volume, id: Id, start: Size, end: Size) -> List<u8> {
  proved require start < end and volume.is_ready() and @agrees_with(volume)
  claim if succeeds {
    result.size == end - start
      and every at, byte in result { byte == (old volume).byte(id, start + at) }
  }

  claim if succeeds {
    volume.is_only_read_since(old volume) and @agrees_with(volume)
  }

  claim if fails { not volume.rack.has_power() }
  claim before Rack.spin_up(_, disk) { (old self).needs(old volume.catalog, disk, id, start, end) }
  claim if succeeds {
    every disk: u8 {
      volume.leaves_alone(old volume, disk)
        or (old self).needs(volume.catalog, disk, id, start, end)
    }
  }

  var bytes = List<u8>()
  bytes.reserve(end - start)
  blocks = @copied_blocks(id, start, end)
  for done, block in blocks {
    invariant volume.is_only_read_since(old volume)
    invariant start + bytes.size
      == if done == 0 { start } else { min(end, blocks[done - 1] + @block_bytes) }

    prove every at in start + bytes.size..block { not (old self).has_byte(id, at) }
    from = max(block, start + bytes.size)
    volume.read_range(id, start + bytes.size, from, edit bytes)
    size = min(end, block + @block_bytes) - from
    volume.count_slot_use(bytes_read: size)
    held = @contents.get((id, block)) else panic("it was just listed")
    prove every at in from..from + size { held.byte(at - block) == (old volume).byte(id, at) } by {
      prove @has_block(id, block) and @byte(id, block, at) == (old volume).byte(id, at)
    }

    held.read(from - block, size, edit bytes)
    @ranking.note_read((id, block), volume.rack.now)
  }

  prove every at in start + bytes.size..end { not (old self).has_byte(id, at) }
  volume.read_range(id, start + bytes.size, end, edit bytes)
  bytes
}

// Copies the blocks that a save has added to a file of `old_size` bytes, if that had some and each
// has a copy, and the file has no more than there are slots.
pub fn Copies.extend(edit self, edit volume: Volume, id: Id, old_size: Size, bytes: [u8])
    fails PowerLost {
  proved require volume.is_ready() and @agrees_with(volume) and volume.has_contents(id, bytes)
  claim if succeeds {
    volume.is_only_read_since(old volume) and @agrees_with(volume)
  }

  claim if fails { not volume.rack.has_power() }
  claim Rack.spin_up never called

  (old_count, count) = (old_size.ceil_div(@block_bytes), bytes.size.ceil_div(@block_bytes))
  if not 0 < old_count < count <= @slots or @copied_bytes(id, old_size) < old_size { return }
  for number in old_count..count { @make(edit volume, id, number * @block_bytes, 0, bytes) }
}

// Copies a block, unless it's all holes or that would wake a disk. The file's bytes from `offset`
// on are `known`, so those needn't be read twice.
fn Copies.make(edit self, edit volume: Volume, id: Id, block: Size, offset: Size, known: [u8]) {
  proved require volume.is_ready() and @agrees_with(volume)
  proved require every at, byte in known { byte == volume.byte(id, offset + at) }
  claim if succeeds {
    volume.is_only_read_since(old volume) and @agrees_with(volume)
  }

  claim if fails { not volume.rack.has_power() }
  claim Rack.spin_up never called
  claim if succeeds {
    every disk: u8 { volume.leaves_alone(old volume, disk) }
  }

  file = volume.catalog.node(id)
  extents = file.extents.within(block, min(block + @block_bytes, file.size))
  if extents.is_empty() or extents.any(extent => not volume.rack.is_awake(extent.device)) { return }
  var held = SparseBytes.new()
  for done, extent in extents {
    invariant volume.is_only_read_since(old volume)
    invariant every disk: u8 { volume.leaves_alone(old volume, disk) }
    invariant every at in block..block + @block_bytes {
      held.byte(at - block)
        == if done > 0 and at < extents[done - 1].end { (old volume).byte(id, at) } else { 0 }
    }

    prove every at in extent.start..extent.end { volume.catalog.spot(id, at) == extent.spot(at) }
    if offset <= extent.start and extent.end <= offset + known.size {
      held.write(extent.start - block, known[extent.start - offset..extent.end - offset])
    } else {
      var bytes = List<u8>()
      volume.read(extent, edit bytes)
      held.write(extent.start - block, bytes)
    }
  }

  volume.count_slot_use(bytes_written: extents.sum(extent => extent.size()))
  prove every at in block..block + @block_bytes { held.byte(at - block) == volume.byte(id, at) }
  if @contents.size == @slots { @drop(@ranking.pop_next_to_go()) }
  @put(id, block, held, volume.rack.now)
}

fn Copies.put(edit self, id: Id, block: Size, take held: SparseBytes, now: Duration) {
  require @contents.size < @slots
  claim @differs_only_in(old self, id, block) and @has_block(id, block)
  claim every at: Int { @byte(id, block, at) == (old held).byte(at - block) }

  _ = @contents.put((id, block), held)
  @ranking.note_made((id, block), now)
}

fn Copies.drop(edit self, block: Block) {
  claim @differs_only_in(old self, block.0, block.1) and not @has_block(block.0, block.1)

  _ = @contents.remove(block)
  @ranking.forget(block)
}

// Returns where those of a file's bytes that have no copy are stored.
pub fn Copies.uncopied(self, catalog: Catalog, id: Id) -> List<Extent> {
  claim @are_uncopied(catalog, id, catalog.size_of(id), result)

  file = catalog.node(id)
  var found = List<Extent>(), start = 0
  blocks = @copied_blocks(id, 0, file.size)
  for done, block in blocks {
    invariant start == if done == 0 { 0 } else { min(blocks[done - 1] + @block_bytes, file.size) }
    invariant @are_uncopied(catalog, id, start, found)

    prove every at in start..block { not @has_byte(id, at) }
    found.append(file.extents.within(start, block))
    start = min(block + @block_bytes, file.size)
  }

  prove every at in start..file.size { not @has_byte(id, at) }
  found.append(file.extents.within(start, file.size))
  found
}

// Whether each of a file's copies holds its part of `bytes`. That doesn't count as reading them.
pub fn Copies.matches(self, edit volume: Volume, id: Id, bytes: [u8]) -> Bool fails PowerLost {
  proved require volume.rack.has_power() and @agrees_with(volume)
  claim if succeeds {
    result == every at, byte in bytes { not @has_byte(id, at) or (old volume).byte(id, at) == byte }
  }

  claim if succeeds {
    volume.has_only_looked_since(old volume)
  } else {
    not volume.rack.has_power()
  }

  var found = List<u8>()
  blocks = @copied_blocks(id, 0, bytes.size)
  for done, block in blocks {
    invariant volume.has_only_looked_since(old volume)
    invariant every earlier in blocks[..done] {
      every at in earlier..min(earlier + @block_bytes, bytes.size) {
        (old volume).byte(id, at) == bytes[at]
      }
    }

    size = min(@block_bytes, bytes.size - block)
    volume.count_slot_use(bytes_read: size)
    held = @contents.get((id, block)) else panic("it was just listed")
    found.clear()
    held.read(0, size, edit found)
    prove every at in block..block + size {
      @has_byte(id, at) and found[at - block] == (old volume).byte(id, at)
    } by {
      prove @has_block(id, block) and @byte(id, block, at) == (old volume).byte(id, at)
    }

    if found != bytes[block..block + size] { return false }
  }

  true
}

// Puts bytes that a file has been given in those of its blocks that have a copy.
pub fn Copies.write(edit self, edit volume: Volume, id: Id, offset: Size, bytes: [u8])
    fails PowerLost {
  proved require volume.is_ready()
  claim if succeeds {
    volume.is_only_read_since(old volume) and @is_written(old self, id, offset, bytes)
  }

  claim if fails { not volume.rack.has_power() }
  claim Rack.spin_up never called

  end = offset + bytes.size
  blocks = @copied_blocks(id, offset, end)
  for done, block in blocks {
    invariant every file: Id {
      every other: Size {
        is_done = file == id and done > 0 and other <= blocks[done - 1]
        @has_block(file, other) == (old self).has_block(file, other)
          and if @has_block(file, other) {
            every at in other..other + @block_bytes {
              @byte(file, other, at)
                == if is_done and offset <= at < end {
                  bytes[at - offset]
                } else {
                  (old self).byte(file, other, at)
                }
            }
          }
      }
    }

    (from, to) = (max(offset, block), min(end, block + @block_bytes))
    volume.count_slot_use(bytes_written: to - from)
    @write_block(id, block, from, bytes[from - offset..to - offset])
  }
}

fn Copies.write_block(edit self, id: Id, block: Size, offset: Size, bytes: [u8]) {
  claim @differs_only_in(old self, id, block) and @has_block(id, block)
  claim every at: Int {
    @byte(id, block, at)
      == if offset <= at < offset + bytes.size {
        bytes[at - offset]
      } else {
        (old self).byte(id, block, at)
      }
  }

  edit held = @contents.get((id, block)) else panic("the block has a copy")
  held.write(offset - block, bytes)
}

// Drops what a file's copies have from `size` on, so that it's zeros if the file grows again.
pub fn Copies.cut(edit self, id: Id, size: Size) {
  claim @is_cut(old self, id, size)

  blocks = @copied_blocks(id, size, Int.max_value())
  for done, block in blocks {
    invariant every file: Id {
      every other: Size {
        is_done = file == id and done > 0 and other <= blocks[done - 1]
        @has_block(file, other)
            == ((old self).has_block(file, other) and not (is_done and other >= size))
          and if @has_block(file, other) {
            every at in other..other + @block_bytes {
              @byte(file, other, at)
                == if is_done and at >= size { 0 } else { (old self).byte(file, other, at) }
            }
          }
      }
    }

    if block >= size { @drop((id, block)) } else { @cut_block(id, block, size) }
  }
}

fn Copies.cut_block(edit self, id: Id, block: Size, size: Size) {
  claim @differs_only_in(old self, id, block) and @has_block(id, block)
  claim every at: Int {
    @byte(id, block, at) == if at < size { (old self).byte(id, block, at) } else { 0 }
  }

  edit held = @contents.get((id, block)) else panic("the block has a copy")
  held.truncate(size - block)
}
