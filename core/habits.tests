import random

test "savings add up to the habits, and the closest keep to their room" (seed: Int) {
  var rng = random.new(seed), habits = Habits.new(), recalled = Habits.new(), now = 0s
  files = List.filled_by(1 + rng.below(40), _ => Id(rng.below(1 << (1 + rng.below(56)))))
  for _ in 0..rng.below(1000) {
    now += rng.below(30) * 1s
    if rng.chance(0.2) { habits.note_moving_upkeep(now) }
    id = files[rng.below(files.size)]
    habits.note(id, if rng.chance(0.5) { :reading } else { :writing }, now, 1m)
    if rng.chance(0.1) { recalled.recall(habits.take_unsaved()) }
  }

  recalled.recall(habits.take_unsaved())
  expect recalled == habits
  var whole = Habits.new(), closest = Habits.new()
  whole.recall(habits.encode_all())
  expect whole == habits

  // With room for them, the closest have every pair. With less, they make none up.
  room = rng.below(2 * habits.encode_all().size + 1)
  bytes = habits.encode_closest(room)
  closest.recall(bytes)
  expect bytes.size <= room and closest.pairs().all(pair => habits.pairs().has(pair))
  if room >= habits.encode_all().size { expect closest.pairs().size == habits.pairs().size }
  kept = closest.reads_and_writes.files()
  for id in files.filter(id => not kept.has(id)) {
    expect kept.all(other => habits.most_shared_uses(other) >= habits.most_shared_uses(id))
  }
}
