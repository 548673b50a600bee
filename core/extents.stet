// Tracks where each range of a file's bytes is stored. A byte has one location at most, which is
// that of its newest copy, so there are no versions to compare when it's read.
import sorted { SortedMap }

// The file's bytes from `start` up to `end` are on `device`, beginning at `address`.
pub data Extent { start: Size, end: Size, device: u8, address: Size } where start < end

pub fn Extent.size(self) -> Size { @end - @start }

// The part of this extent that's between two offsets of the file.
pub fn Extent.clip(self, start: Size, end: Size) -> Extent {
  require start < end and start < @end and @start < end
  claim result.start == max(start, @start) and result.end == min(end, @end)

  // Each byte that's left is still found in the same place.
  claim result.device == @device and result.address - result.start == @address - @start

  from = max(start, @start)
  Extent { start: from, end: min(end, @end), device: @device, address: @address + (from - @start) }
}

fn Extent.is_continued_by(self, next: Extent) -> Bool {
  next.start == @end and next.device == @device and next.address - @address == @size()
}

// The extents don't overlap. The gaps between them are holes, which read as zeros.
pub type Extents {
  by_end: SortedMap<Size, Extent> = SortedMap.new(),

  // A seam is an offset where one extent ends and the next starts, so the two could be joined.
  pub readonly seams: Size = 0,
}

pub fn Extents.new() -> Extents { Extents {} }

pub fn Extents.count(self) -> Size { @by_end.size }

// Returns them in order.
pub fn Extents.all(self) -> List<Extent> { @by_end.values() }

// Returns each extent that has any of a range's bytes, whole and in order.
fn Extents.overlapping(self, start: Size, end: Size) -> List<Extent> {
  var found = List<Extent>()
  if start >= end { return found }
  for entry in @by_end.iter().greater_than(start) {
    if entry.value.start >= end { break }
    found.push(entry.value)
  }

  found
}

// Returns where the bytes of a range are, in order.
pub fn Extents.within(self, start: Size, end: Size) -> List<Extent> {
  var found = @overlapping(start, end)
  for edit extent in found { extent = extent.clip(start, end) }
  found
}

// Makes a range a hole, and returns where its bytes were.
pub fn Extents.clear(edit self, start: Size, end: Size) -> List<Extent> {
  if start >= end { return [] }
  @cut(@touching(start, end), start, end)
}

// Returns the extents that overlap a range, and those that end or start right beside it.
fn Extents.touching(self, start: Size, end: Size) -> List<Extent> {
  var found = List<Extent>()
  for entry in @by_end.iter().at_least(start) {
    if entry.value.start > end { break }
    found.push(entry.value)
  }

  found
}

// Clears a range, given the extents that touch it. Every seam between those goes.
fn Extents.cut(edit self, take touching: List<Extent>, start: Size, end: Size) -> List<Extent> {
  for at in 1..touching.size {
    if touching[at - 1].end == touching[at].start { @seams -= 1 }
  }

  var displaced = touching
  displaced.retain(extent => extent.end > start and extent.start < end)
  for edit extent in displaced {
    if extent.start < start { @set(extent.clip(0, start)) }
    if extent.end > end {
      @set(extent.clip(end, extent.end))
    } else {
      _ = @by_end.remove(extent.end)
    }

    extent = extent.clip(start, end)
  }

  displaced
}

// Records a new location for some bytes, and returns where they were.
pub fn Extents.put(edit self, extent: Extent) -> List<Extent> {
  touching = @touching(extent.start, extent.end)
  has_left = touching.first() is some(first) and first.start < extent.start
  has_right = touching.last() is some(last) and last.end > extent.end
  displaced = @cut(touching, extent.start, extent.end)
  @seams += Int(has_left) + Int(has_right)
  if @by_end.get(extent.start) is some(previous) and previous.is_continued_by(extent) {
    joined = Extent { ..previous, end: extent.end }
    _ = @by_end.remove(extent.start)
    @set(joined)
    @seams -= 1
  } else {
    @set(extent)
  }

  displaced
}

// It replaces an extent that has the same end.
fn Extents.set(edit self, extent: Extent) { _ = @by_end.put(extent.end, extent) }

// How many more extents there would be after a range was cleared. It's 1 at most.
pub fn Extents.growth_if_cleared(self, start: Size, end: Size) -> Int {
  @overlapping(start, end).sum(extent => Int(extent.start < start) + Int(extent.end > end) - 1)
}
