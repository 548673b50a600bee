// Draws the calls of a history, and makes them.
import random { Rng }
import sleepfs { Damage, FileSystem, Hardware, PowerLost, Problem }
import ../draws { draw, pick }
import ./model { Call, Model }

pub type Outcome = succeeded | refused(Problem) | power_lost

pub fn perform(edit fs: FileSystem, call: Call, model: Model) -> Outcome {
  make_call(edit fs, call, model) catch e {
    return match e {
      Problem(problem) => :refused(problem)
      PowerLost(_) => :power_lost
    }
  }

  :succeeded
}

// The answers of reads and of regrouping are checked here, as nothing keeps them.
fn make_call(edit fs: FileSystem, call: Call, model: Model) {
  match call {
    :write(path, offset, bytes) => fs.write(path, offset, bytes)
    :append(path, bytes) => fs.append(path, bytes)
    :save(path, bytes) => fs.save(path, bytes)
    :resize(path, size) => fs.resize(path, size)
    :read(path, offset, size) => {
      found = fs.read(path, offset, size)
      whole = model.read(path)
      expect found == whole[min(offset, whole.size)..].first_items(size)
    }
    :make_folder(path) => fs.make_folder(path)
    :rename(from, to) => fs.rename(from, to)
    :remove(path) => fs.remove(path)
    :set_home(path, disk) => fs.set_home(path, disk)
    :pass_time(time) => fs.pass_time(time)
    :send_home => fs.send_home()
    :compact => fs.compact()
    :regroup => for group in fs.regroup() {
      expect group.all(path => fs.info(path).home == fs.info(group[0]).home)
    }
  }
}

// A restart drops the copies, so cuts are rarer where there are slots to fill.
pub fn maybe_cut_power(edit rng: Rng, edit fs: FileSystem, hardware: Hardware) {
  if not rng.chance(if hardware.slots > 0 { 0.02 } else { 0.08 }) { return }
  damages: List<Damage> = [:lose_all, :keep_all, :tear(rng.below(1 << 30))]
  steps = rng.below(12)
  fs.cut_power_after(steps, pick(edit rng, damages))
}

pub fn next_call(edit rng: Rng, model: Model, hardware: Hardware) -> Call {
  if hardware.slots > 0 and rng.chance(0.4) { return random_read(edit rng, model) }
  if rng.chance(0.15) { return random_resave(edit rng, model) }
  random_call(edit rng, hardware.disk_bytes.size)
}

const paths: List<Text> = ["a", "b", "c", "d", "a/a", "a/b", "b/a", "a/a/a"]

fn random_call(edit rng: Rng, disk_count: Size) -> Call {
  path = pick(edit rng, paths)
  longest = if rng.chance(0.2) { 50 } else { 8 }
  size = rng.below(longest)
  bytes = rng.bytes(size)
  match rng.below(26) {
    0..=5 => :write(path, rng.below(40), bytes)
    6 | 7 => :append(path, bytes)
    8 => :save(path, bytes)
    9 => :resize(path, rng.below(40))
    10..=12 => :read(path, rng.below(30), rng.below(40))
    13 | 14 => :make_folder(path)
    15 => :rename(path, pick(edit rng, paths))
    16 | 17 => :remove(path)
    18 => :set_home(path, 1 + rng.below(disk_count))
    19 => :send_home
    20 => :regroup
    21 => :compact
    else => :pass_time(rng.below(60) * 1s)
  }
}

// Copies take many reads of the same files to fill their slots and to become favorites.
fn random_read(edit rng: Rng, model: Model) -> Call {
  files = paths.filter(path => not model.read(path).is_empty())
  if files.is_empty() { return :pass_time(30s) }
  path = pick(edit rng, files)
  :read(path, rng.below(model.read(path).size), 1 + draw(edit rng, 0, [0, 10, 40]))
}

// Saves what a file has, or that with one byte changed or with more at its end.
fn random_resave(edit rng: Rng, model: Model) -> Call {
  files = paths.filter(path => model.contents(path) is not none)
  if files.is_empty() { return :pass_time(30s) }
  path = pick(edit rng, files)
  var bytes = model.read(path)
  if not bytes.is_empty() and rng.chance(0.4) { bytes[rng.below(bytes.size)] ^= 1 }
  if rng.chance(0.2) { bytes.grow_by(1 + rng.below(12), 1) }
  :save(path, bytes)
}
