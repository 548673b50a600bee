// Brings the upkeep's regrouping to rest. Regrouping by hand has no limit.
//
// A move to a group can fail, or be undone to make room, so the same bytes could go to and fro for
// ever. Two limits stop that, and each covers what the other can't:
//
// - After four upkeeps with no use, change or restart, the upkeep doesn't regroup until there is
//   one. That alone would let a diary, or a nightly power cut, keep all the other files moving.
// - A pair is left apart if, since either file was last used, three upkeeps have moved any files to
//   groups. That alone would limit how often files move but not how late, as an upkeep that moves
//   none isn't counted. It mustn't be, or a pair that's waiting for room would never be joined.
import ./changes { Id }
import ./grouping
import ./rehoming
import ./usage { Pair }
import ./volume { Volume }

const quiet_limit = 4
const moving_limit = 3

// It's a part of the habits, and so hears of every use. They save the moving upkeeps and not the
// quiet ones, so a restart counts those from 0 again.
pub type Rest {
  pub readonly quiet_upkeeps: Size = 0,   // Those since the latest use, change or restart.
  moving_upkeeps: Map<Id, Size> = Map(),  // Those that have moved any files since each was used.
}

pub fn Rest.new() -> Rest { Rest {} }

// Does one upkeep's regrouping, as far as the limits allow, and counts it.
pub fn regroup_unless_at_rest(edit volume: Volume) {
  proved require volume.is_ready()
  claim volume.is_rearranged(old volume, succeeds)
  claim volume.habits.rest.quiet_upkeeps == (old volume).habits.rest.quiet_upkeeps + 1
  claim if (old volume).habits.rest.quiet_upkeeps >= 4 { grouping.plan never called }

  volume.note_upkeep()
  rest = volume.habits.rest
  if rest.quiet_upkeeps > quiet_limit { return }

  // A resting pair that shares a home is kept, so that its group still moves as one.
  var pairs = volume.habits.pairs()
  pairs.retain(pair => not (grouping.is_apart(volume, pair) and rest.is_resting(pair)))
  new_homes = grouping.plan(volume, pairs).new_homes
  if new_homes.is_empty() { return }
  rehoming.set_homes(edit volume, new_homes)

  // The count is saved at once, or a power cut after each upkeep would keep it from its limit.
  volume.note_moving_upkeep()
  volume.remember_uses(volume.rack.now)
}

// Whether a pair is at rest, so that the upkeep no longer moves files to bring it together.
fn Rest.is_resting(self, pair: Pair) -> Bool {
  max(@count_for(pair.first), @count_for(pair.second)) == moving_limit
}

fn Rest.count_for(self, id: Id) -> Size { @moving_upkeeps.get(id) else 0 }

pub fn Rest.note_upkeep(edit self) { @quiet_upkeeps += 1 }

// Counts an upkeep that has moved files, for each file of some pairs. Returns those whose counts
// have changed.
pub fn Rest.note_moving_upkeep(edit self, pairs: [Pair]) -> List<Id> {
  paired = Set.of(pairs.flat_map(pair => [pair.first, pair.second]))
  counted = paired.keys().filter(id => @count_for(id) < moving_limit)
  for id in counted { @moving_upkeeps.get_or_insert(id, 0) += 1 }
  counted
}

// A read or a write of a file begins both of its counts afresh.
pub fn Rest.note_use(edit self, id: Id) {
  @note_change()
  @forget(id)
}

// Any other change that a caller makes may have made room for a group.
pub fn Rest.note_change(edit self) { @quiet_upkeeps = 0 }

pub fn Rest.forget(edit self, id: Id) { _ = @moving_upkeeps.swap_remove(id) }

pub fn Rest.keep_only(edit self, is_kept: fn(Id) -> Bool) {
  @moving_upkeeps.retain((id, _) => is_kept(id))
}

// Returns one number for a file's id and its count, for the habits to save.
pub fn Rest.pack(self, id: Id) -> Int { Int(id) * (moving_limit + 1) + @count_for(id) }

// Takes in the count from such a number, and returns the id.
pub fn Rest.unpack(edit self, number: Int) -> Id {
  (id, count) = (Id(number / (moving_limit + 1)), number % (moving_limit + 1))
  if count > 0 { @moving_upkeeps[id] = count } else { @forget(id) }
  id
}
