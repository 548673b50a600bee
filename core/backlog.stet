// The files that have bytes parked on one device for one home.
//
// A file is whole if it lies on one disk, with none of its bytes anywhere else. Those are kept in
// order of size, so that a batch can find the few that fit at home without looking at the many that
// don't.
import sorted { SortedMap }
import ./changes { Id }

pub type Backlog {
  whole_files: SortedMap<Size, Set<Id>> = SortedMap.new(),
  pub readonly whole_bytes: Size = 0,
  pub readonly other_files: Map<Id, Size> = Map(),  // Each with the bytes that it has here.
}

pub fn Backlog.new() -> Backlog { Backlog {} }

// Adds to the bytes of a file that isn't marked as whole.
pub fn Backlog.count(edit self, id: Id, more: Int) {
  size = (@other_files.get(id) else 0) + more
  if size == 0 { _ = @other_files.swap_remove(id) } else { @other_files[id] = size }
}

// Marks a file as whole if all that it stores is here, and returns whether it is.
pub fn Backlog.mark_whole(edit self, id: Id, stored_bytes: Size) -> Bool {
  if @other_files.get(id) != stored_bytes { return false }
  _ = @other_files.swap_remove(id)
  _ = @whole_files.get_or_insert(stored_bytes, Set()).add(id)
  @whole_bytes += stored_bytes
  true
}

// Puts a whole file back among the others, as it's about to change.
pub fn Backlog.unmark_whole(edit self, id: Id, stored_bytes: Size) {
  edit files = @whole_files.get(stored_bytes) else panic("the file was marked")
  _ = files.swap_remove(id)
  if files.is_empty() { _ = @whole_files.remove(stored_bytes) }
  @whole_bytes -= stored_bytes
  @other_files[id] = stored_bytes
}

// The least size over `size` that a whole file has.
pub fn Backlog.size_over(self, size: Size) -> Size? {
  var larger = @whole_files.iter().greater_than(size)
  larger.next()?.key
}

pub fn Backlog.whole_of_size(self, size: Size) -> read Set<Id> {
  @whole_files.get(size) else panic("a size comes from `size_over`")
}

pub fn Backlog.whole_over(self, size: Size) -> List<Id> {
  var ids = List<Id>()
  for entry in @whole_files.iter().greater_than(size) { ids.extend(entry.value.keys()) }
  ids
}

// Returns the whole files whose sizes are large enough, from the smallest up. It looks at only one
// size that isn't.
pub fn Backlog.largest_whole(self, is_large_enough: fn(Size) -> Bool) -> List<Id> {
  for entry in @whole_files.iter().descending() {
    if not is_large_enough(entry.key) { return @whole_over(entry.key) }
  }

  @whole_over(0)
}

// The bytes of the whole files that fit in `room` together, from the smallest up. It may stop
// counting once it has `enough`.
pub fn Backlog.whole_bytes_fitting(self, room: Size, enough: Int) -> Size {
  claim result <= room

  var total = 0
  for (size, files) in @whole_files.pairs() {
    if total >= enough or size > room - total { break }
    total += size * min(files.size, (room - total) / size)
  }

  total
}
