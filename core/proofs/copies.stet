// Lemmas about the copies.
part of copies

// Copies are up to date after a write, if they're given its bytes, and are cut if the file shrank.
pub proof fn follow_a_write(
  first: Copies,
  cut: Copies,
  last: Copies,
  was: Volume,
  now: Volume,
  file: Id,
  offset: Int,
  bytes: [u8],
  size: Int,
) {
  require first.agrees_with(was) and now.has_written(was, file, offset, bytes, size)
  require cut.is_cut(first, file, size)
    or (identical(cut, first) and size >= was.catalog.size_of(file))
  require last.is_written(cut, file, offset, bytes)
  claim last.agrees_with(now)
}
