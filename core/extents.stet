// Tracks where each range of a file's bytes is stored. A byte has one location at most, which is
// that of its newest copy, so there are no versions to compare when it's read.
part proofs/extents

import sorted { SortedMap }

// The file's bytes from `start` up to `end` are on `device`, beginning at `address`.
pub data Extent { start: Size, end: Size, device: u8, address: Size } where start < end

// The place of one byte on one device.
pub spec data Spot { device: u8, address: Int }

pub fn Extent.size(self) -> Size { @end - @start }

pub spec fn Extent.has(self, offset: Int) -> Bool { @start <= offset < @end }

pub spec fn Extent.spot(self, offset: Int) -> Spot {
  Spot { device: @device, address: @address + offset - @start }
}

pub spec fn Extent.occupies(self, spot: Spot) -> Bool {
  spot.device == @device and @address <= spot.address < @address + @end - @start
}

// The offset of the byte that's at a spot which this extent occupies.
pub spec fn Extent.offset_at(self, spot: Spot) -> Int { @start + spot.address - @address }

pub spec fn any_occupies(extents: [Extent], spot: Spot) -> Bool {
  any extent in extents { extent.occupies(spot) }
}

pub spec fn occupants(extents: [Extent], spot: Spot) -> Int {
  extents.count(extent => extent.occupies(spot))
}

// The part of this extent that's between two offsets of the file.
pub fn Extent.clip(self, start: Size, end: Size) -> Extent {
  require start < end and start < @end and @start < end
  claim result.start == max(start, @start) and result.end == min(end, @end)

  // Each byte that's left is still found in the same place.
  claim result.device == @device and result.address - result.start == @address - @start

  from = max(start, @start)
  Extent { start: from, end: min(end, @end), device: @device, address: @address + (from - @start) }
}

fn Extent.is_continued_by(self, next: Extent) -> Bool {
  next.start == @end and next.device == @device and next.address - @address == @size()
}

// Whether the extents have every offset of a range, and no other.
pub spec fn covers_just(extents: [Extent], start: Int, end: Int) -> Bool {
  (every extent in extents { start <= extent.start and extent.end <= end })
    and every offset in start..end {
      any extent in extents { extent.has(offset) }
    }
}

pub spec fn are_in_order(extents: [Extent]) -> Bool {
  every j in 0..extents.size {
    every i in 0..j { extents[i].end <= extents[j].start }
  }
}

type ByEnd = SortedMap<Size, Extent>

// The gaps between the extents are holes, which read as zeros.
pub type Extents {
  by_end: ByEnd = SortedMap.new(),

  // A seam is an offset where one extent ends and the next starts, so the two could be joined.
  pub readonly seams: Size = 0,
}
  claim has_no_overlaps(@by_end)
  claim @seams == seams_in(@by_end, 0, (1 << 56) + 1)

spec fn is_seam(by_end: ByEnd, offset: Int) -> Bool {
  opaque
  (any entry in by_end.entries() { entry.value.end == offset })
    and any entry in by_end.entries() { entry.value.start == offset }
}

spec fn seams_in(by_end: ByEnd, start: Int, end: Int) -> Int {
  opaque
  range_list(start, end).count(offset => is_seam(by_end, offset))
}

spec fn has_no_overlaps(by_end: ByEnd) -> Bool {
  by_end.is_valid()
    and (every entry in by_end.entries() { entry.key == entry.value.end })
    and every a in by_end.entries() {
      every b in by_end.entries() {
        if a.key < b.key { a.value.end <= b.value.start }
      }
    }
}

// Where the byte at an offset of the file is, or none if it's in a hole.
pub spec fn Extents.spot(self, offset: Int) -> Spot? {
  claim result is none or 0 <= offset < 1 << 56

  spot_in(@by_end, offset)
}

spec fn spot_in(by_end: ByEnd, offset: Int) -> Spot? {
  opaque
  entry = try by_end.entries().first_where(entry => entry.value.has(offset))
  entry.value.spot(offset)
}

// Whether a list says where all the stored bytes of a range are, in order, and says nothing else.
pub spec fn Extents.is_listed(self, start: Int, end: Int, list: [Extent]) -> Bool {
  are_in_order(list)
    and (every extent in list {
      start <= extent.start and extent.end <= end and @agrees_with(extent)
    })
    and every offset in start..end {
      if @spot(offset) is not none {
        any extent in list { extent.has(offset) }
      }
    }
}

pub spec fn Extents.agrees_with(self, extent: Extent) -> Bool {
  every offset in extent.start..extent.end { @spot(offset) == extent.spot(offset) }
}

// How many of the file's bytes are at a spot.
pub spec fn Extents.occupants(self, spot: Spot) -> Int {
  opaque

  claim result >= 0

  occupants(@by_end.entries().map(entry => entry.value), spot)
}

pub proof fn Extents.occupants_are_bytes(self, spot: Spot) {
  claim (@occupants(spot) > 0) == any offset: Int { @spot(offset) == spot }
  claim if @occupants(spot) <= 1 {
    every a: Int {
      every b: Int {
        if @spot(a) == spot and @spot(b) == spot { a == b }
      }
    }
  }

  if @by_end.entries().first_where(entry => entry.value.occupies(spot)) is some(entry) {
    prove @spot(entry.value.offset_at(spot)) == spot
  }
}

pub fn Extents.new() -> Extents {
  claim every offset: Int { result.spot(offset) is none }
  claim result.count() == 0 and result.seams == 0

  Extents {}
}

pub fn Extents.count(self) -> Size { @by_end.size }

pub fn Extents.first_device(self) -> u8? { @by_end.first()?.value.device }

pub proof fn Extents.is_empty_if_all_holes(self) {
  require every offset: Size { @spot(offset) is none }
  claim @count() == 0 and @seams == 0

  prove every entry in @by_end.entries() { @spot(entry.value.start) is not none }
}

// Returns them in order.
pub fn Extents.all(self) -> List<Extent> {
  claim @is_listed(0, 1 << 56, result) and result.size == @count()
  claim every spot: Spot { occupants(result, spot) == @occupants(spot) }

  @by_end.values()
}

// Returns each extent that has any of a range's bytes, uncut and in order.
fn Extents.overlapping(self, start: Size, end: Size) -> List<Extent> {
  claim if start < end {
    are_all_between(@by_end, start + 1, end - 1, result)
  } else {
    result.is_empty()
  }

  var found = List<Extent>()
  if start >= end { return found }
  for entry in @by_end.iter().greater_than(start) {
    if entry.value.start >= end { break }
    found.push(entry.value)
  }

  found
}

// Returns where the bytes of a range are, in order.
pub fn Extents.within(self, start: Size, end: Size) -> List<Extent> {
  claim @is_listed(start, end, result)

  var found = @overlapping(start, end)
  for edit extent in found { extent = extent.clip(start, end) }
  found
}

// Whether any of the file's first `size` bytes is in a hole.
pub fn Extents.has_hole(self, size: Size) -> Bool {
  claim result == any offset in 0..size { @spot(offset) is none }

  var end = 0
  extents = @within(0, size)
  for done, extent in extents {
    invariant end == if done == 0 { 0 } else { extents[done - 1].end }
    invariant every offset in 0..end { @spot(offset) is not none }

    prove if extent.start > end { @spot(end) is none }
    if extent.start > end { return true }
    end = extent.end
  }

  end < size
}

// Makes a range a hole, and returns where its bytes were.
pub fn Extents.clear(edit self, start: Size, end: Size) -> List<Extent> {
  claim every offset: Int {
    @spot(offset) == if start <= offset < end { none } else { (old self).spot(offset) }
  }

  claim (old self).is_listed(start, end, result)

  if start >= end { return [] }
  @cut(@touching(start, end), start, end)
}

// Returns the extents that overlap a range, and those that end or start right beside it.
fn Extents.touching(self, start: Size, end: Size) -> List<Extent> {
  claim are_all_between(@by_end, start, end, result)

  var found = List<Extent>()
  for entry in @by_end.iter().at_least(start) {
    if entry.value.start > end { break }
    found.push(entry.value)
  }

  found
}

// Clears a range, given the extents that touch it. Every seam between those goes.
fn Extents.cut(edit self, take touching: List<Extent>, start: Size, end: Size) -> List<Extent> {
  proved require start < end and are_all_between(@by_end, start, end, touching)
  claim every offset: Int {
    @spot(offset) == if start <= offset < end { none } else { (old self).spot(offset) }
  }

  claim (old self).is_listed(start, end, result)

  @seams -= seams_between(touching)
  proof seams_of_touching(@by_end, start, end, touching)
  var displaced = touching
  displaced.retain(extent => extent.end > start and extent.start < end)
  spec whole = displaced
  prove are_all_between(@by_end, start + 1, end - 1, whole)
  for at, edit extent in displaced {
    invariant every i in at..whole.size { @by_end.get(whole[i].end) == whole[i] }
    invariant every offset: Int {
      spot_in(@by_end, offset)
        == if at > 0 and start <= offset < min(end, whole[at - 1].end) {
          none
        } else {
          (old self).spot(offset)
        }
    }

    trim(edit @by_end, extent, start, end)
    extent = extent.clip(start, end)
  }

  proof seams_after_clearing(old @by_end, @by_end, start, end)
  displaced
}

fn seams_between(extents: [Extent]) -> Size {
  claim result == joints(extents, extents.size)

  var seams = 0
  for at in 1..extents.size {
    if extents[at - 1].end == extents[at].start { seams += 1 }
  }

  seams
}

// Takes a range's bytes out of one of the extents.
fn trim(edit by_end: ByEnd, extent: Extent, start: Size, end: Size) {
  proved require has_no_overlaps(by_end) and by_end.get(extent.end) == extent
  proved require start < end and extent.start < end and start < extent.end
  claim has_no_overlaps(by_end)
  claim every key: Size {
    if not start <= key <= end { by_end.has(key) == (old by_end).has(key) }
  }

  claim every key: Size {
    if not extent.start < key <= extent.end { by_end.get(key) == (old by_end).get(key) }
  }

  claim every offset: Int {
    spot_in(by_end, offset)
      == if extent.has(offset) and start <= offset < end {
        none
      } else {
        spot_in(old by_end, offset)
      }
  }

  if extent.start < start { _ = by_end.put(start, extent.clip(0, start)) }
  if extent.end > end {
    _ = by_end.put(extent.end, extent.clip(end, extent.end))
  } else {
    _ = by_end.remove(extent.end)
  }
}

// Records a new location for some bytes, and returns where they were.
pub fn Extents.put(edit self, extent: Extent) -> List<Extent> {
  claim every offset: Int {
    @spot(offset) == if extent.has(offset) { extent.spot(offset) } else { (old self).spot(offset) }
  }

  claim (old self).is_listed(extent.start, extent.end, result)

  touching = @touching(extent.start, extent.end)
  has_left = touching.first() is some(first) and first.start < extent.start
  has_right = touching.last() is some(last) and last.end > extent.end
  displaced = @cut(touching, extent.start, extent.end)
  prove has_left == ((old self).spot(extent.start - 1) is not none)
  prove has_right == ((old self).spot(extent.end) is not none)
  spec cleared = @by_end
  is_merged = fill(edit @by_end, extent)
  proof seams_after_filling(cleared, @by_end, extent, is_merged)
  @seams += Int(has_left and not is_merged) + Int(has_right)
  displaced
}

// Puts an extent in a hole, and returns whether it was merged with the one before it.
fn fill(edit by_end: ByEnd, extent: Extent) -> Bool {
  proved require has_no_overlaps(by_end)
  proved require every offset in extent.start..extent.end { spot_in(by_end, offset) is none }
  claim has_no_overlaps(by_end)
  claim every offset: Int {
    spot_in(by_end, offset)
      == if extent.has(offset) { extent.spot(offset) } else { spot_in(old by_end, offset) }
  }

  claim every key: Size {
    by_end.has(key)
      == (key == extent.end or ((old by_end).has(key) and not (result and key == extent.start)))
  }

  proof hole_is_clear(by_end, extent.start, extent.end)
  if by_end.get(extent.start) is some(previous) and previous.is_continued_by(extent) {
    joined = Extent { ..previous, end: extent.end }
    _ = by_end.remove(extent.start)
    _ = by_end.put(extent.end, joined)
    return true
  }

  _ = by_end.put(extent.end, extent)
  false
}

// How many more extents there would be after a range was cleared. With `is_cut`, the bytes just
// before it count as cleared already.
pub fn Extents.growth_if_cleared(self, start: Size, end: Size, is_cut: Bool = false) -> Int {
  @overlapping(start, end).sum(extent => {
    Int(extent.start < start and not is_cut) + Int(extent.end > end) - 1
  })
}

// The same for putting an extent in a range, at an address that the file isn't using.
pub fn Extents.growth_if_put(self, extent: Extent, is_cut: Bool) -> Int {
  is_merged =
    not is_cut and @by_end.get(extent.start) is some(previous) and previous.is_continued_by(extent)
  @growth_if_cleared(extent.start, extent.end, is_cut) + Int(not is_merged)
}
