import ./catalog { root }
import ./changes { Id, Link }
import ./rack { Damage, PowerLost }

const journal_size = 512
const file = Id(1)

type Device { rack: Rack, journal: Journal, catalog: Catalog }

fn with_one_file() -> Device {
  var rack = Rack.new([journal_size, 0]), catalog = Catalog.new(2)
  _ = catalog.apply(:add(file, :file, Link { folder: root, name: "log" }, 1))
  journal = Journal.create(edit rack, journal_size, catalog)
  Device { rack, journal, catalog }
}

fn Device.resize(edit self, size: Size) {
  _ = @catalog.apply(:resize(file, size))
  @journal.save(edit @rack, [:resize(file, size)], @catalog, Habits.new())
}

// Returns the file's size.
fn Device.restart(edit self) -> Size {
  @rack.cycle_power()
  (@journal, @catalog, _) = Journal.recover(edit @rack, journal_size)
  @catalog.node(file).size
}

test "the last change is recovered, however many times the halves have filled up" {
  var device = with_one_file()
  count = each(0..30)
  for size in 1..=count { device.resize(size) }
  expect device.journal.generation == 1 + count / 5
  expect device.restart() == count
}

test "a power cut leaves the catalog as it was before a change or after it" (damage: Damage) {
  for count in 0..12 {
    var device = with_one_file()
    for size in 1..=count { device.resize(size) }
    device.rack.cut_power_after(1, damage)
    expect device.resize(99) fails PowerLost {}
    size = device.restart()
    expect size == count or size == 99
    if damage == :keep_all { expect size == 99 }
    if damage == :lose_all { expect size == count }
  }
}

test "a power cut during recovery loses nothing" (damage: Damage) {
  for steps in 0..14 {
    var device = with_one_file()
    device.resize(7)
    device.rack.cut_power_after(steps, damage)
    _ = Journal.recover(edit device.rack, journal_size) catch PowerLost(_) {}
    expect device.restart() == 7
  }
}

test "a change that was dropped never comes back" {
  for seed in 0..400 {
    var device = with_one_file()
    device.rack.cut_power_after(1, :tear(seed))
    expect device.resize(1) fails PowerLost {}
    first = device.restart()
    device.rack.cut_power_after(1, :tear(-seed))
    expect device.resize(2) fails PowerLost {}
    second = device.restart()
    expect second == first or second == 2
  }
}

// Returns the header that makes one change a sound frame, so that a test can forge one.
pub fn header_for(generation: Size, change: Change) -> List<u8> {
  var contents = List<u8>()
  change.encode(edit contents)
  header = Header { contents_crc: crc.crc32(0, contents), generation, size: contents.size }
  copy header.encode()[..]
}

// Returns a sound frame that resizes the file.
fn frame_of(generation: Size, size: Size) -> List<u8> {
  var device = with_one_file(), frame = List<u8>()
  device.journal.generation = generation
  start = device.journal.end()
  device.resize(size)
  device.rack.read(always_on, start, device.journal.end() - start, edit frame)
  frame
}

// Older generations leave names and numbers that users chose, anywhere but where a header is due.
test "recovery finds just what was saved, whatever the rest of the journal holds" {
  var device = with_one_file()
  count = each(0..12)
  for size in 1..=count { device.resize(size) }
  stale = frame_of(device.journal.generation + each(0, 1), 99)
  half_size = device.journal.half_size
  for address in 0..=journal_size - stale.size {
    is_current = address / half_size == device.journal.generation % 2
    first = header_bytes + if is_current { device.journal.used } else { 0 }
    if not first <= address % half_size <= half_size - stale.size { continue }
    for more in 0..6 {
      var trial = copy device
      trial.rack.write(always_on, address, stale)
      trial.rack.sync()
      for size in count + 1..=count + more { trial.resize(size) }
      expect trial.restart() == count + more and trial.restart() == count + more
    }
  }
}

test "a header's fields fill it, and each reads back at its largest" {
  var end = 0
  for field in Field.all {
    expect field.start == end
    end += field.size
  }

  header = Header { contents_crc: 0xffff_ffff, generation: (1 << 56) - 1, size: (1 << 40) - 1 }
  expect end == header_bytes and Header.decode(header.encode()) == header
}
