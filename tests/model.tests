// Runs long random histories, with power cuts, on the file system and on a plain map of paths. The
// devices are tiny, so that they and the catalog are often full.
import random { Rng }
import sleepfs { Damage, FileSystem, Hardware, Policy, PowerLost, Problem, Report }

// A byte that's none is in a hole.
type Item = folder | file(List<u8?>)

// Paths have no slash at either end, and the top folder's is "".
type Model { items: Map<Text, Item> }

type Call =
  | write(Text, Size, List<u8>)
  | append(Text, List<u8>)
  | save(Text, List<u8>)
  | resize(Text, Size)
  | read(Text, Size, Size)
  | make_folder(Text)
  | rename(Text, Text)
  | remove(Text)
  | set_home(Text, Int)
  | pass_time(Duration)
  | send_home
  | regroup
  | compact

fn parent_of(path: Str) -> Text {
  (before, after) = path.cut_last('/')
  if after is none { "" } else { before }
}

fn Model.can_create(self, path: Str) -> Bool {
  not @items.has(path) and @items.get(parent_of(path)) is some(:folder)
}

fn Model.write(edit self, path: Str, offset: Size, bytes: [u8]) -> Bool {
  if @can_create(path) { @items[path] = :file([]) }
  var contents = copy @contents(path) else return false
  for at, byte in bytes {
    contents.grow_to(offset + at + 1, none)
    contents[offset + at] = byte
  }

  @items[path] = :file(contents)
  true
}

fn Model.resize(edit self, path: Str, size: Size) -> Bool {
  contents = @contents(path) else return false
  @items[path] = :file(List.filled_by(size, at => contents.get(at) else none))
  true
}

fn Model.contents(self, path: Str) -> List<u8?>? {
  if @items.get(path) is some(:file(contents)) { contents } else { none }
}

fn Model.read(self, path: Str) -> List<u8> { (@contents(path) else []).map(byte => byte else 0) }

// Returns false if the call makes no sense. The model never runs out of room.
fn Model.apply(edit self, call: Call) -> Bool {
  match call {
    :write(path, offset, bytes) => return @write(path, offset, bytes)
    :append(path, bytes) => return @write(path, @read(path).size, bytes)
    :save(path, bytes) => return @write(path, 0, bytes) and @resize(path, bytes.size)
    :resize(path, size) => return @resize(path, size)
    :read(path, _, _) => return @contents(path) is not none
    :make_folder(path) => {
      if not @can_create(path) { return false }
      @items[path] = :folder
    }
    :rename(from, to) => {
      if not @items.has(from) or not @can_create(to) or to.starts_with("{from}/") { return false }
      @items = Map.of_pairs(@items.map((path, item) => {
        is_moved = "{path}/".starts_with("{from}/")
        (if is_moved { "{to}{path[from.size..]}" } else { copy path }, copy item)
      }))
    }
    :remove(path) => {
      if @items.any((other, _) => parent_of(other) == path) { return false }
      return @items.swap_remove(path) is not none
    }
    :set_home(path, _) => return @items.has(path)
    :pass_time(_) | :send_home | :regroup | :compact => {}
  }

  true
}

fn perform(edit fs: FileSystem, call: Call, model: Model) {
  match call {
    :write(path, offset, bytes) => fs.write(path, offset, bytes)
    :append(path, bytes) => fs.append(path, bytes)
    :save(path, bytes) => fs.save(path, bytes)
    :resize(path, size) => fs.resize(path, size)
    :read(path, offset, size) => {
      found = fs.read(path, offset, size)
      whole = model.read(path)
      expect found == whole[min(offset, whole.size)..].first_items(size)
    }
    :make_folder(path) => fs.make_folder(path)
    :rename(from, to) => fs.rename(from, to)
    :remove(path) => fs.remove(path)
    :set_home(path, disk) => fs.set_home(path, disk)
    :pass_time(time) => fs.pass_time(time)
    :send_home => fs.send_home()
    :compact => fs.compact()
    :regroup => for group in fs.regroup() {
      expect group.all(path => fs.info(path).home == fs.info(group[0]).home)
    }
  }
}

const paths: List<Text> = ["a", "b", "c", "d", "a/a", "a/b", "b/a", "a/a/a"]

fn random_call(edit rng: Rng, disk_count: Size) -> Call {
  path = paths[rng.below(paths.size)]
  longest = if rng.chance(0.2) { 50 } else { 8 }
  size = rng.below(longest)
  bytes = rng.bytes(size)
  match rng.below(26) {
    0..=5 => :write(path, rng.below(40), bytes)
    6 | 7 => :append(path, bytes)
    8 => :save(path, bytes)
    9 => :resize(path, rng.below(40))
    10..=12 => :read(path, rng.below(30), rng.below(40))
    13 | 14 => :make_folder(path)
    15 => :rename(path, paths[rng.below(paths.size)])
    16 | 17 => :remove(path)
    18 => :set_home(path, 1 + rng.below(disk_count))
    19 => :send_home
    20 => :regroup
    21 => :compact
    else => :pass_time(rng.below(60) * 1s)
  }
}

// This reads a copy, so that looking doesn't wake the real disks.
fn agrees(fs: FileSystem, hardware: Hardware, model: Model) -> Bool {
  var probe = copy fs, stored = 0
  probe.cut_power_after(1 << 40)
  for path, item in model.items {
    entry = probe.info(path) catch Problem(_) { return false }
    match item {
      :folder => {
        if entry.kind != :folder { return false }
        count = model.items.count((other, _) => other != "" and parent_of(other) == path)
        if probe.list(path).size != count { return false }
      }
      :file(contents) => {
        if entry.kind != :file or probe.load(path) != model.read(path) { return false }
        stored += contents.count(byte => byte is not none)
      }
    }
  }

  room(fs.report()) == hardware.parking_bytes + hardware.disk_bytes.sum() - stored
}

fn room(report: Report) -> Int { report.devices.sum(device => device.room) }

fn bytes_written(call: Call) -> Size? {
  match call {
    :write(_, _, bytes) | :append(_, bytes) | :save(_, bytes) => bytes.size
    else => none
  }
}

fn check_spin_ups(call: Call, before: Report, after: Report) {
  var woken = 0
  for at, device in after.devices {
    if device.is_awake and not before.devices[at].is_awake { woken += 1 }
  }

  if call is not :pass_time(_) { expect after.spin_ups == before.spin_ups + woken }
  if bytes_written(call) is some(size) {
    awake_room = before.devices.filter(device => device.is_awake).sum(device => device.room)
    expect (woken > 0) == (size > awake_room)
  } else if call is not (:read(_, _, _) | :pass_time(_) | :send_home | :compact) {
    expect woken == 0
  }

  for device in after.devices {
    expect device.activity.time_awake + device.activity.time_asleep == after.elapsed
  }
}

fn run_history(take rng: Rng, hardware: Hardware, policy: Policy) {
  var fs = FileSystem.new(hardware, policy)
  var model = Model { items: Map.of_pairs([("", Item.folder)]) }
  for _ in 0..200 {
    if rng.chance(0.08) {
      damages: List<Damage> = [:lose_all, :keep_all, :tear(rng.below(1 << 30))]
      fs.cut_power_after(rng.below(12), damages[rng.below(3)])
    }

    call = random_call(edit rng, hardware.disk_bytes.size)
    before = fs.report()
    var changed = model
    makes_sense = changed.apply(call)
    perform(edit fs, call, model) catch e {
      match e {
        PowerLost(_) => {
          fs.restart()
          if agrees(fs, hardware, changed) { model = changed }
        }
        Problem(problem) => {
          expect fs.report() == before
          match problem {
            :full => { expect (bytes_written(call) else 0) > room(before) }
            :catalog_full => {
              expect hardware.catalog_bytes < 10_000 and call is not :remove(_)
            }
            else => { expect not makes_sense }
          }
        }
      }

      expect agrees(fs, hardware, model)
      continue
    }

    model = changed
    expect makes_sense and agrees(fs, hardware, model)
    check_spin_ups(call, before, fs.report())
  }
}

fn run_on_three_disks(seed: Int, catalog_bytes: Int) {
  hardware = Hardware { disk_bytes: [60, 40, 30], catalog_bytes, parking_bytes: 16 }
  policy = Policy { idle_timeout: 20s, batch_bytes: 20, upkeep_interval: 10m }
  run_history(random.new(seed), hardware, policy)
}

test "it behaves like a map of paths, through power cuts and full disks" (seed: Int) {
  run_on_three_disks(seed, 10_000)
}

test "it does so with a catalog that's often full" (seed: Int) { run_on_three_disks(seed, 1400) }

// Returns a number from `low` up to a limit that's drawn too, so that it's often `low` or near it.
fn draw(edit rng: Rng, low: Int, limits: [Int]) -> Int {
  limit = limits[rng.below(limits.size)]
  low + rng.below(limit - low + 1)
}

test "it does so on any hardware, with any policy" (seed: Int) {
  var rng = random.new(seed)
  for _ in 0..4 {
    disk_count = 1 + rng.below(5)
    hardware = Hardware {
      disk_bytes: List.filled_by(disk_count, _ => draw(edit rng, 0, [0, 10, 60, 60, 200, 1 << 47])),
      catalog_bytes: draw(edit rng, 256, [256, 1000, 2000, 2000, 4000, 20_000]),
      parking_bytes: draw(edit rng, 0, [0, 10, 30, 200]),
    }

    policy = Policy {
      idle_timeout: draw(edit rng, 0, [0, 30, 60, 1000]) * 1s,
      batch_bytes: draw(edit rng, 0, [1, 10, 50, 1 << 20]),
      together_within: draw(edit rng, 0, [0, 60, 1000]) * 1s,
      upkeep_interval: if rng.chance(0.3) { none } else { draw(edit rng, 1, [30, 1000]) * 1s },
    }

    run_history(random.new(rng.below(1 << 40)), hardware, policy)
  }
}
