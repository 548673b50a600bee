// Tracks where each range of a file's bytes is stored. A byte has one location at most, which is
// that of its newest copy, so there are no versions to compare when it's read.

// The file's bytes from `start` up to `end` are on `device`, beginning at `address`.
pub data Extent { start: Size, end: Size, device: u8, address: Size } where start < end

pub fn Extent.size(self) -> Size { @end - @start }

// The part of this extent that's between two offsets of the file.
pub fn Extent.clip(self, start: Size, end: Size) -> Extent {
  require start < end and start < @end and @start < end

  from = max(start, @start)
  Extent { start: from, end: min(end, @end), device: @device, address: @address + (from - @start) }
}

fn Extent.is_continued_by(self, next: Extent) -> Bool {
  next.start == @end and next.device == @device and next.address - @address == @size()
}

// The extents are in order and don't overlap. The gaps between them are holes, which read as zeros.
pub type Extents { pub readonly all: List<Extent> = [] }

pub fn Extents.new() -> Extents { Extents {} }

// The positions in `all` of the first extent that overlaps a range, and of the one after the last.
fn Extents.overlap(self, start: Size, end: Size) -> (Size, Size) {
  require start < end

  first = @all.partition_point(extent => extent.end <= start)
  var stop = first
  while stop < @all.size and @all[stop].start < end { stop += 1 }
  (first, stop)
}

// Returns where the bytes of a range are, in order.
pub fn Extents.within(self, start: Size, end: Size) -> List<Extent> {
  if start >= end { return [] }
  (first, stop) = @overlap(start, end)
  @all[first..stop].map(extent => extent.clip(start, end))
}

// Makes a range a hole, and returns where its bytes were.
pub fn Extents.clear(edit self, start: Size, end: Size) -> List<Extent> {
  if start >= end { return [] }
  displaced = @within(start, end)
  (first, stop) = @overlap(start, end)
  if first == stop { return displaced }
  var kept = List<Extent>()
  if @all[first].start < start { kept.push(@all[first].clip(0, start)) }
  if @all[stop - 1].end > end { kept.push(@all[stop - 1].clip(end, @all[stop - 1].end)) }
  @all.replace_range(first, stop, kept)
  displaced
}

// Records a new location for some bytes, and returns where they were.
pub fn Extents.put(edit self, extent: Extent) -> List<Extent> {
  displaced = @clear(extent.start, extent.end)
  at = @all.partition_point(other => other.end <= extent.start)
  if at > 0 and @all[at - 1].is_continued_by(extent) {
    @all[at - 1] = Extent { ..@all[at - 1], end: extent.end }
  } else {
    @all.insert(at, extent)
  }

  displaced
}

// How many more extents there would be after a range was cleared. It's 1 at most.
pub fn Extents.growth_if_cleared(self, start: Size, end: Size) -> Int {
  if start >= end { return 0 }
  (first, stop) = @overlap(start, end)
  if first == stop { return 0 }
  Int(@all[first].start < start) + Int(@all[stop - 1].end > end) - (stop - first)
}
