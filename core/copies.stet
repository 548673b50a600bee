// Keeps copies of the blocks that are read, so that reading them again wakes no disk.
//
// A copy is found by its file and its offset, and not by where the file's bytes are, so moving
// those leaves it as it is. The slots are extra storage on the always-on device. Nothing in them
// outlasts a power cut, so their contents are simulated here, and the rack just counts their use.
import sorted { SortedMap }
import ./changes { Id }
import ./rack { PowerLost }
import ./ranking { Block, Ranking }
import ./sparse_bytes { SparseBytes }
import ./volume { Volume }

pub type BlockSize = Size where it > 0

pub type Copies {
  block_bytes: BlockSize,
  slots: Size,

  // Each copy's bytes, from its block's start. Its holes, and all that's past the file's end, are
  // zeros that take no memory.
  contents: SortedMap<Block, SparseBytes> = SortedMap.new(),
  ranking: Ranking = Ranking.new(),
  pub readonly reads_served: Int = 0,  // The reads that returned bytes from copies alone.
}

pub fn Copies.new(block_bytes: BlockSize, slots: Size) -> Copies { Copies { block_bytes, slots } }

pub fn Copies.slots_in_use(self) -> Size { @contents.size }

// How many of a file's bytes have a copy, holes included.
pub fn Copies.copied_bytes(self, id: Id, file_size: Size) -> Size {
  @copied_blocks(id, 0, file_size).sum(block => min(@block_bytes, file_size - block))
}

pub fn Copies.drop_all(edit self) {
  @contents = SortedMap.new()
  @ranking = Ranking.new()
}

// Returns where the blocks that have a copy start, for those that overlap a file's range, in order.
fn Copies.copied_blocks(self, id: Id, start: Size, end: Size) -> List<Size> {
  var found = List<Size>()
  if start >= end { return found }
  for entry in @contents.iter().at_least((id, max(0, start - @block_bytes + 1))) {
    if entry.key.0 != id or entry.key.1 >= end { break }
    found.push(entry.key.1)
  }

  found
}

// Returns a range that's inside a file, and then copies those of its blocks that it can.
pub fn Copies.read(edit self, edit volume: Volume, id: Id, start: Size, end: Size) -> List<u8>
    fails PowerLost {
  require start <= end

  if start == end { return [] }
  bytes = @gather(edit volume, id, start, end)
  first = start / @block_bytes
  count = (end - 1) / @block_bytes - first + 1
  if count > @slots { return bytes }

  // These are listed first, as a new copy may replace one that this call has just read.
  touched = List<Size>.filled_by(count, at => (first + at) * @block_bytes)
  missing = touched.filter(block => not @contents.has((id, block)))
  if missing.is_empty() { @reads_served += 1 }
  for block in missing { @make(edit volume, id, block, start, bytes) }
  bytes
}

// Takes each block that has a copy from that, and the rest from wherever they're stored.
fn Copies.gather(edit self, edit volume: Volume, id: Id, start: Size, end: Size) -> List<u8> {
  var bytes = List<u8>()
  bytes.reserve(end - start)
  for block in @copied_blocks(id, start, end) {
    from = max(block, start + bytes.size)
    volume.read_range(id, start + bytes.size, from, edit bytes)
    size = min(end, block + @block_bytes) - from
    volume.count_slot_use(bytes_read: size)
    held = @contents.get((id, block)) else panic("it was just listed")
    held.read(from - block, size, edit bytes)
    @ranking.note_read((id, block), volume.rack.now)
  }

  volume.read_range(id, start + bytes.size, end, edit bytes)
  bytes
}

// Copies a block, unless it's all holes or that would wake a disk. The file's bytes from `offset`
// on are `known`, so those needn't be read twice.
fn Copies.make(edit self, edit volume: Volume, id: Id, block: Size, offset: Size, known: [u8]) {
  file = volume.catalog.node(id)
  extents = file.extents.within(block, min(block + @block_bytes, file.size))
  if extents.is_empty() or extents.any(extent => not volume.rack.is_awake(extent.device)) { return }
  var held = SparseBytes.new()
  for extent in extents {
    if offset <= extent.start and extent.end <= offset + known.size {
      held.write(extent.start - block, known[extent.start - offset..extent.end - offset])
    } else {
      var bytes = List<u8>()
      volume.read(extent, edit bytes)
      held.write(extent.start - block, bytes)
    }
  }

  volume.count_slot_use(bytes_written: extents.sum(extent => extent.size()))
  if @contents.size == @slots { _ = @contents.remove(@ranking.pop_next_to_go()) }
  _ = @contents.put((id, block), held)
  @ranking.note_made((id, block), volume.rack.now)
}

// Puts bytes that a file has been given in those of its blocks that have a copy.
pub fn Copies.write(edit self, edit volume: Volume, id: Id, offset: Size, bytes: [u8])
    fails PowerLost {
  end = offset + bytes.size
  for block in @copied_blocks(id, offset, end) {
    (from, to) = (max(offset, block), min(end, block + @block_bytes))
    volume.count_slot_use(bytes_written: to - from)
    edit held = @contents.get((id, block)) else panic("it was just listed")
    held.write(from - block, bytes[from - offset..to - offset])
  }
}

// Drops what a file's copies have from `size` on, so that it's zeros if the file grows again.
pub fn Copies.cut(edit self, id: Id, size: Size) {
  for block in @copied_blocks(id, size, 1 << 56) {
    if block >= size {
      _ = @contents.remove((id, block))
      @ranking.forget((id, block))
    } else {
      edit held = @contents.get((id, block)) else panic("it was just listed")
      held.truncate(size - block)
    }
  }
}
