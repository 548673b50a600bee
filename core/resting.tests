import ./habits { Habits }

test "after three upkeeps that move files, a pair is at rest until both of its files have been used" {
  var habits = Habits.new()
  for hour in 1..=3 {
    for file in [1, 2] { habits.note(Id(file), :writing, hour * 1h, 1m) }
  }

  _ = habits.take_unsaved()
  pair = habits.pairs()[0]
  for _ in 0..3 {
    expect not habits.rest.is_resting(pair)
    habits.note_moving_upkeep(4h)
  }

  expect habits.is_saving_due(4h)
  for file in [3, 2, 1] {
    expect habits.rest.is_resting(pair)
    habits.note(Id(file), :reading, 5h, 1m)
  }

  expect not habits.rest.is_resting(pair)
}

test "quiet upkeeps are counted from the latest use or change, and aren't saved" {
  var habits = Habits.new(), recalled = Habits.new()
  habits.note(Id(1), :writing, 0s, 1m)
  for _ in 0..2 { habits.note_upkeep() }
  recalled.recall(habits.encode_all())
  expect habits.rest.quiet_upkeeps == 2 and recalled.rest.quiet_upkeeps == 0
  if each(true, false) { habits.note(Id(2), :reading, 1h, 1m) } else { habits.note_change() }
  expect habits.rest.quiet_upkeeps == 0
}
