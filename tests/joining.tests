// Draws offices whose catalogs are small, and checks that pieces are joined wherever they are.
import random { Rng }
import sim
import sleepfs { FileSystem, Hardware, Policy, Problem }
import ./atoll { folders }
import ./cuts { cut_at_steps }
import ./draws { pick }

// The catalog's bytes for each piece of a file.
const line = 34

// `logs` has what each log should hold.
type Office { fs: FileSystem, logs: List<(Text, List<u8>)>, rng: Rng }

// Disk 1 always has room. The others may be nearly full, and so may the parking and the catalog.
fn draw_office(seed: Int) -> Office {
  var rng = random.new(seed)
  hardware = Hardware {
    disk_bytes: List.filled_by(4, at => if at == 0 { 1 << 20 } else { pick(edit rng, sizes) }),
    catalog_bytes: 16_000,
    parking_bytes: pick(edit rng, sizes),
    slots: 0,  // A copy could hide a byte that a join had changed.
  }

  policy = Policy {
    batch_bytes: pick(edit rng, sizes),
    upkeep_interval: if rng.chance(0.5) { 1h } else { none },
  }

  var fs = atoll.open(hardware, policy), logs = List<(Text, List<u8>)>()
  fs.make_folder("ruler")
  fs.save("catch/backward", "")
  for number in 0..rng.below(60) { fs.save("{folders[rng.below(4)]}/{number}", "small") }
  for number in 0..2 + rng.below(3) {
    path = "{folders[rng.below(4)]}/log{number}"
    fs.save(path, "")
    logs.push((path, []))
  }

  Office { fs, logs, rng }
}

const sizes: List<Int> = [0, 100, 1000, 1 << 20]

fn Office.append_to_each(edit self) {
  for edit log in @logs {
    size = 1 + @rng.below(20)
    bytes = @rng.bytes(size)
    @fs.append(log.0, bytes)
    log.1.extend(bytes)
  }
}

// Reads wake disks, so that the pieces land on all of them.
fn Office.maybe_read(edit self) {
  if not @rng.chance(0.05) { return }
  path = @logs[@rng.below(@logs.size)].0
  _ = @fs.read(path, @rng.below(@fs.info(path).size + 1), 1)
}

fn Office.run(edit self, rounds: Int) {
  for _ in 0..rounds {
    @append_to_each()
    @maybe_read()
    @fs.pass_time(pick(edit @rng, [0, 1, 1, 1, 30, 600]) * 1s)
  }
}

// Logs that each have a disk to themselves stay in one piece, so a file is also written backward.
fn Office.fill_with_pieces(edit self) {
  for offset in reverse 0..1000 {
    {
      @fs.write("catch/backward", offset, "x")
      @append_to_each()
    } catch Problem(problem) {
      expect problem == :catalog_full
      return
    }

    @maybe_read()
  }

  panic("the catalog has room for fewer pieces than that")
}

fn Office.expect_logs(edit self) {
  for (path, bytes) in @logs { expect @fs.load(path) == bytes }
}

// Measures the catalog's room in lines, by how long a name a copy of it will take.
fn spare_lines(fs: FileSystem) -> Int {
  var probe = copy fs, name = "ruler", lines = 0
  loop {
    longer = name + "r".repeat(line)
    probe.rename(name, longer) catch Problem(_) { return lines }
    name = longer
    lines += 1
  }
}

test "logs are never refused while time passes and a disk has room" (seed: Int) {
  var office = draw_office(seed)
  office.run(400)
  office.expect_logs()
}

test "a catalog that's full of pieces gets room, by hand or as time passes" (seed: Int) {
  var office = draw_office(seed)
  room_at_first = spare_lines(office.fs)
  office.run(office.rng.below(100))
  office.fill_with_pieces()
  if office.rng.chance(0.5) { office.fs.restart() }
  if office.rng.chance(0.5) { office.fs.compact() } else { office.fs.pass_time(1s) }

  // Each file needs a line of its own. The pieces may keep half of the rest.
  expect spare_lines(office.fs) >= (room_at_first - office.logs.size - 1) / 2
  office.expect_logs()
}

test "compacting wakes a disk only if it makes room" (seed: Int) {
  var office = draw_office(seed)
  office.run(office.rng.below(200))
  for _ in 0..3 {
    office.fs.restart()
    room = spare_lines(office.fs)
    spin_ups = office.fs.report().spin_ups
    office.fs.compact()
    expect office.fs.report().spin_ups == spin_ups or spare_lines(office.fs) > room
  }
}

test "once the writes stop, so do the spin-ups" (seed: Int) {
  var office = draw_office(seed)
  office.run(office.rng.below(200))
  office.fill_with_pieces()
  for _ in 0..10 { office.fs.pass_time(1h) }
  spin_ups = office.fs.report().spin_ups
  for _ in 0..10 { office.fs.pass_time(1h) }
  expect office.fs.report().spin_ups == spin_ups
}

test "a power cut in the middle of joining changes no byte" (seed: Int) {
  var office = draw_office(seed)
  office.run(office.rng.below(100))
  office.fill_with_pieces()
  var gaps = random.new(seed)
  trials = cut_at_steps(
    office.fs,
    () => (1 + gaps.below(20), sim.one_of([:lose_all, :keep_all, :tear(seed)])),
    (edit fs) => if seed % 2 == 0 { fs.compact() } else { fs.pass_time(1s) },
  )

  for trial in trials {
    rng = random.new(office.rng.below(1 << 40))
    var restarted = Office { fs: trial.fs, logs: office.logs, rng }
    restarted.expect_logs()

    // If space had been released too soon, this would write over it.
    restarted.fs.compact()
    restarted.run(3)
    restarted.expect_logs()
  }
}
