// Tracks where each range of a file's bytes is stored. A byte has one location at most, which is
// that of its newest copy, so there are no versions to compare when it's read.
import sorted { SortedMap }

// The file's bytes from `start` up to `end` are on `device`, beginning at `address`.
pub data Extent { start: Size, end: Size, device: u8, address: Size } where start < end

pub fn Extent.size(self) -> Size { @end - @start }

// The part of this extent that's between two offsets of the file.
pub fn Extent.clip(self, start: Size, end: Size) -> Extent {
  require start < end and start < @end and @start < end
  claim result.start == max(start, @start) and result.end == min(end, @end)

  // Each byte that's left is still found in the same place.
  claim result.device == @device and result.address - result.start == @address - @start

  from = max(start, @start)
  Extent { start: from, end: min(end, @end), device: @device, address: @address + (from - @start) }
}

fn Extent.is_continued_by(self, next: Extent) -> Bool {
  next.start == @end and next.device == @device and next.address - @address == @size()
}

// The extents don't overlap. The gaps between them are holes, which read as zeros.
pub type Extents {
  by_end: SortedMap<Size, Extent> = SortedMap.new(),

  // A seam is an offset where one extent ends and the next starts, so the two could be joined.
  pub readonly seams: Size = 0,
}

pub fn Extents.new() -> Extents { Extents {} }

pub fn Extents.count(self) -> Size { @by_end.size }

// Returns them in order.
pub fn Extents.all(self) -> List<Extent> { @by_end.values() }

// Returns each extent that has any of a range's bytes, whole and in order.
fn Extents.overlapping(self, start: Size, end: Size) -> List<Extent> {
  var found = List<Extent>()
  if start >= end { return found }
  for entry in @by_end.iter().greater_than(start) {
    if entry.value.start >= end { break }
    found.push(entry.value)
  }

  found
}

fn Extents.has_byte(self, offset: Size) -> Bool {
  @by_end.iter().greater_than(offset).first() is some(entry) and entry.value.start <= offset
}

// Returns where the bytes of a range are, in order.
pub fn Extents.within(self, start: Size, end: Size) -> List<Extent> {
  var found = @overlapping(start, end)
  for edit extent in found { extent = extent.clip(start, end) }
  found
}

// Makes a range a hole, and returns where its bytes were.
pub fn Extents.clear(edit self, start: Size, end: Size) -> List<Extent> {
  var displaced = @overlapping(start, end)
  @seams -= displaced.count(extent => extent.start >= start and @by_end.has(extent.start))
  if displaced.last() is some(last) and last.end == end and @has_byte(end) { @seams -= 1 }
  for edit extent in displaced {
    if extent.start < start { @set(extent.clip(0, start)) }
    if extent.end > end {
      @set(extent.clip(end, extent.end))
    } else {
      _ = @by_end.remove(extent.end)
    }

    extent = extent.clip(start, end)
  }

  displaced
}

// Records a new location for some bytes, and returns where they were.
pub fn Extents.put(edit self, extent: Extent) -> List<Extent> {
  displaced = @clear(extent.start, extent.end)
  if @has_byte(extent.end) { @seams += 1 }
  if @by_end.get(extent.start) is some(previous) and previous.is_continued_by(extent) {
    joined = Extent { ..previous, end: extent.end }
    _ = @by_end.remove(extent.start)
    @set(joined)
  } else {
    if @by_end.has(extent.start) { @seams += 1 }
    @set(extent)
  }

  displaced
}

// It replaces an extent that has the same end.
fn Extents.set(edit self, extent: Extent) { _ = @by_end.put(extent.end, extent) }

// How many more extents there would be after a range was cleared. It's 1 at most.
pub fn Extents.growth_if_cleared(self, start: Size, end: Size) -> Int {
  @overlapping(start, end).sum(extent => Int(extent.start < start) + Int(extent.end > end) - 1)
}
