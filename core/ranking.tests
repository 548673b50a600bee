fn block(number: Size) -> Block { (Id(1), number) }

// They're made in order, at the start of time.
fn with_copies(count: Size) -> Ranking {
  var ranking = Ranking.new()
  for number in 0..count { ranking.note_made(block(number), 0s) }
  ranking
}

test "a copy that's read again within a minute only moves to the back" {
  var ranking = with_copies(2)
  ranking.note_read(block(0), 1m - 1us)
  expect ranking.pop_next_to_go() == block(1)
  ranking.note_made(block(2), 1m)
  expect ranking.pop_next_to_go() == block(0)
}

test "a copy is a favorite a minute after it was made, however lately it was read" {
  var ranking = with_copies(2)
  for time in [59s, 1m] { ranking.note_read(block(0), time) }
  for number in 1..10 {
    expect ranking.pop_next_to_go() == block(number)
    ranking.note_made(block(number + 1), 1h)
  }
}

test "favorites give way only if they have more than three quarters of the slots" {
  (slots, favorites, goes) = each((1, 0, 0), (1, 1, 0), (4, 3, 3), (4, 4, 3), (8, 6, 6), (8, 7, 6))
  var ranking = with_copies(slots)
  for number in reverse 0..favorites { ranking.note_read(block(number), 1h) }
  expect ranking.pop_next_to_go() == block(goes)
}

test "a favorite that's forgotten and made again starts afresh" {
  var ranking = with_copies(2)
  ranking.note_read(block(0), 1h)
  ranking.forget(block(0))
  ranking.note_made(block(0), 1h)
  for number in [0, 1] { ranking.note_read(block(number), 1h) }
  expect ranking.pop_next_to_go() == block(0)
}
