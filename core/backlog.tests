type Small = Int where 1 <= it <= 9

test "the whole files that fit are those of a plain sorted list" (sizes: List<Small>, room: u8) {
  var backlog = Backlog.new(), total = 0
  for at, size in sizes {
    backlog.count(Id(at), size)
    expect not backlog.mark_whole(Id(at), size + 1) and backlog.mark_whole(Id(at), size)
  }

  for size in sizes.sorted() {
    if total + size <= room { total += size }
  }

  for enough in 0..=Int(room) + 1 {
    expect min(backlog.whole_bytes_fitting(room, enough), enough) == min(total, enough)
  }

  expect backlog.whole_over(4).size == sizes.count(size => size > 4)
  expect backlog.largest_whole(size => size > 4) == backlog.whole_over(4)
  expect backlog.size_over(4) == sizes.filter(size => size > 4).min()
  for at, size in sizes { backlog.unmark_whole(Id(at), size) }
  expect backlog.size_over(0) is none and backlog.whole_bytes == 0
  expect backlog.other_files.values() == sizes.map(size => Size(size))
}
