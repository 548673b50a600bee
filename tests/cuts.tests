// Cuts the power at one step of some calls after another.
import sleepfs { Damage, FileSystem, PowerLost, Problem }

// A file system that has been restarted after some calls, and whether those had all returned.
pub data Trial { fs: FileSystem, has_returned: Bool }

// Makes the calls on a copy of the file system for each step at which the power can fail, and on
// one more where it doesn't.
pub fn cut_at_each_step(
  fs: FileSystem,
  damage: Damage,
  calls: fn(edit FileSystem) fails Problem | PowerLost,
) -> List<Trial> {
  cut_at_steps(fs, () => (1, damage), calls)
}

// The same for calls that take too many steps to try each. Before each cut, `next_cut` gives how
// many steps later the one after it will be, and what damage this one does.
pub fn cut_at_steps(
  fs: FileSystem,
  next_cut: fn() -> (Size, Damage),
  calls: fn(edit FileSystem) fails Problem | PowerLost,
) -> List<Trial> {
  var trials = List<Trial>(), steps = 0
  loop {
    var cut = copy fs, has_returned = true
    (gap, damage) = next_cut()
    cut.cut_power_after(steps, damage)
    calls(edit cut) catch PowerLost(_) { has_returned = false }
    cut.restart()
    trials.push(Trial { fs: cut, has_returned })
    if has_returned { return trials }
    steps += gap
  }
}
