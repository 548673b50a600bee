// Lemmas about the range map, and the terms that only its private functions use.
part of extents

// Whether a list has, in order, just the extents that end at `low` or later, and start at `high` or
// sooner.
spec fn are_all_between(by_end: ByEnd, low: Int, high: Int, list: [Extent]) -> Bool {
  are_in_order(list)
    and (every extent in list {
      by_end.get(extent.end) == extent and low <= extent.end and extent.start <= high
    })
    and every entry in by_end.entries() {
      if low <= entry.key and entry.value.start <= high { list.has(entry.value) }
    }
}

// A byte's spot is given by whichever extent has it.
proof fn spot_is_in_its_extent(by_end: ByEnd, offset: Int) {
  about spot_in(by_end, offset)
  claim if has_no_overlaps(by_end) {
    every entry in by_end.entries() {
      if entry.value.has(offset) { spot_in(by_end, offset) == entry.value.spot(offset) }
    }
  }

  claim if spot_in(by_end, offset) is not none {
    any entry in by_end.entries() { entry.value.has(offset) }
  }
}

proof fn hole_is_clear(by_end: ByEnd, start: Size, end: Size) {
  require has_no_overlaps(by_end) and start < end
  require every offset in start..end { spot_in(by_end, offset) is none }
  claim every entry in by_end.entries() {
    entry.value.end <= start or end <= entry.value.start
  } by {
    prove if start < entry.value.end and entry.value.start < end {
      spot_in(by_end, max(start, entry.value.start)) is not none
    }
  }
}

// How many times one of the first `count` extents starts where the one before it ends.
spec fn joints(extents: [Extent], count: Int) -> Int {
  decreases count

  if count <= 1 or count > extents.size { return 0 }
  joints(extents, count - 1) + Int(extents[count - 2].end == extents[count - 1].start)
}

proof fn seam_is_a_stored_end(by_end: ByEnd, offset: Int) {
  about is_seam(by_end, offset)
  claim if has_no_overlaps(by_end) {
    is_seam(by_end, offset)
      == (0 <= offset <= 1 << 56 and by_end.has(offset) and spot_in(by_end, offset) is not none)
  }
}

proof fn no_seams(by_end: ByEnd, start: Int, end: Int) {
  require start <= end and every offset in start..end { not is_seam(by_end, offset) }
  claim seams_in(by_end, start, end) == 0
}

proof fn one_offset(by_end: ByEnd, offset: Int) {
  claim seams_in(by_end, offset, offset + 1) == Int(is_seam(by_end, offset))
}

proof fn same_seams(a: ByEnd, b: ByEnd, start: Int, end: Int) {
  require every offset in start..end { is_seam(a, offset) == is_seam(b, offset) }
  claim seams_in(a, start, end) == seams_in(b, start, end)
}

// If two maps' seams differ only from `start` up to `end`, those are all that has to be counted.
proof fn seams_differ_in(a: ByEnd, b: ByEnd, start: Int, end: Int) {
  spec limit = (1 << 56) + 1

  require 0 <= start <= end <= limit
  require every offset in 0..limit {
    start <= offset < end or is_seam(a, offset) == is_seam(b, offset)
  }

  claim seams_in(a, 0, limit) - seams_in(a, start, end)
    == seams_in(b, 0, limit) - seams_in(b, start, end)

  same_seams(a, b, end, limit)
}

proof fn seams_of_first(by_end: ByEnd, start: Size, end: Size, touching: [Extent], count: Int) {
  require has_no_overlaps(by_end) and start < end and are_all_between(by_end, start, end, touching)
  require 1 <= count <= touching.size
  decreases count
  claim seams_in(by_end, start, min(touching[count - 1].end, end + 1)) == joints(touching, count)

  last = touching[count - 1]
  stop = min(last.end, end + 1)
  if count == 1 {
    prove every offset in start..stop { not by_end.has(offset) }
  } else {
    joint = touching[count - 2].end
    seams_of_first(by_end, start, end, touching, count - 1)
    prove every offset in joint + 1..stop { not by_end.has(offset) }
    no_seams(by_end, joint + 1, stop)
    prove is_seam(by_end, joint) == (joint == last.start)
    one_offset(by_end, joint)
  }
}

// The seams in a range and at its two ends are those between the extents that touch it.
proof fn seams_of_touching(by_end: ByEnd, start: Size, end: Size, touching: [Extent]) {
  require has_no_overlaps(by_end) and start < end and are_all_between(by_end, start, end, touching)
  claim seams_in(by_end, start, end + 1) == joints(touching, touching.size)

  if touching.size == 0 {} else {
    stop = min(touching[touching.size - 1].end, end + 1)
    seams_of_first(by_end, start, end, touching, touching.size)
    no_seams(by_end, stop, end + 1)
  }
}

proof fn seams_after_clearing(before: ByEnd, after: ByEnd, start: Size, end: Size) {
  require has_no_overlaps(before) and has_no_overlaps(after) and start < end
  require every key: Size {
    if not start <= key <= end { after.has(key) == before.has(key) }
  }

  require every offset: Int {
    spot_in(after, offset) == if start <= offset < end { none } else { spot_in(before, offset) }
  }

  claim seams_in(after, 0, (1 << 56) + 1)
    == seams_in(before, 0, (1 << 56) + 1) - seams_in(before, start, end + 1)

  no_seams(after, start, end + 1)
  seams_differ_in(before, after, start, end + 1)
}

proof fn seams_after_filling(before: ByEnd, after: ByEnd, extent: Extent, is_merged: Bool) {
  require has_no_overlaps(before) and has_no_overlaps(after)
  require every offset in extent.start..extent.end { spot_in(before, offset) is none }
  require every offset: Int {
    spot_in(after, offset)
      == if extent.has(offset) { extent.spot(offset) } else { spot_in(before, offset) }
  }

  require every key: Size {
    after.has(key)
      == (key == extent.end or (before.has(key) and not (is_merged and key == extent.start)))
  }

  claim seams_in(after, 0, (1 << 56) + 1)
    == seams_in(before, 0, (1 << 56) + 1)
      + Int(spot_in(before, extent.start - 1) is not none and not is_merged)
      + Int(spot_in(before, extent.end) is not none)

  (start, end) = (extent.start, extent.end)
  hole_is_clear(before, start, end)
  prove before.has(start) == (spot_in(before, start - 1) is not none)
  no_seams(before, start, end + 1)
  no_seams(after, start + 1, end)
  one_offset(after, end)
  seams_differ_in(before, after, start, end + 1)
}
