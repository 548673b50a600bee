import random

type Office { usage: Usage = Usage.new(), now: Duration = 0s }

// Uses some files together, an hour after the last ones.
fn Office.session(edit self, files: [Size]) {
  @now += 1h
  for file in files { @usage.note(Id(file), @now, 1m) }
}

fn Office.pairs(self) -> List<(Int, Int)> {
  @usage.pairs().map(pair => (Int(pair.first), Int(pair.second)))
}

test "files belong together after three sessions, in any order and however busy each was" {
  var office = Office {}
  office.session([1, 2, 1, 2, 1, 2, 1, 2])
  office.session([2, 1])
  office.session([3])
  expect office.pairs() == []
  office.session([1, 2])
  expect office.pairs() == [(1, 2)]
  office.usage.forget(Id(2))
  expect office.pairs() == []
}

test "a file that's used all the time doesn't join everything" {
  var office = Office {}
  for _ in 0..5 {
    office.session([9, 1, 2])
    for _ in 0..5 { office.session([9]) }
  }

  expect office.pairs() == [(1, 2)]
}

test "a pair is found among many files that are each used once" {
  var office = Office {}
  for round in 1..40 {
    office.session([10 * round, 10 * round + 1, 1, 2, 10 * round + 2])
  }

  expect office.pairs() == [(1, 2)]
  expect office.usage.histories[Id(1)].companions.size <= companion_limit
}

test "an old habit fades" {
  var office = Office {}
  for _ in 0..500 { office.session([1, 2]) }
  for _ in 0..100 { office.session([1, 3]) }
  expect office.pairs() == [(1, 3)]
}

test "a set that's larger than the list of recent files is joined through its neighbors" {
  var office = Office {}
  for _ in 0..3 { office.session(List.filled_by(20, at => at + 1)) }
  expect every file in 1..20 { office.pairs().has((file, file + 1)) }
}

// A session is under four minutes, so one meeting in each is a quarter of any file's uses.
test "a habit pairs just the files that it uses within the window of each other" (seed: Int) {
  var rng = random.new(seed), usage = Usage.new()
  habit = List.filled_by(rng.below(12), _ => (rng.below(24) * 10s, Id(1 + rng.below(recent_limit))))
  for hour in 0..min_shared_uses {
    for (time, id) in habit.sorted() { usage.note(id, hour * 1h + time, 1m) }
  }

  var expected = Set<(Id, Id)>()
  for (time, id) in habit {
    for (other_time, other) in habit {
      if id < other and (time - other_time).abs() <= 1m { _ = expected.add((id, other)) }
    }
  }

  expect Set.of(usage.pairs().map(pair => (pair.first, pair.second))) == expected
}
