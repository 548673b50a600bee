// Keeps the catalog on the always-on device, so that it survives a power cut.
//
// The journal has two halves. The one in use starts with a snapshot of the catalog, and goes on
// with a frame for each later set of changes. When it fills up, a new snapshot with the next
// generation number starts the other half. A frame is a header and its contents, which each have a
// CRC-32, so one that's torn or left from an older generation ends the log. A torn write can leave
// any old bytes where a header is due, so its size is believed only once its own CRC has passed.
//
// The habits are kept here too, at the start of a frame's contents. A snapshot has as many of them
// as the catalog leaves room for, and a later frame may have those that have changed.
import crc
import cursor
import ./catalog { Catalog }
import ./changes { Change, decode_all, encode_all, encoding }
import ./habits { Habits }
import ./rack { Rack, always_on }

// A header's fields are little-endian numbers. The first is a CRC of all the others.
table Field     | start: Size | size: Size {
  header_crc    | 0           | 4
  contents_crc  | 4           | 4
  generation    | 8           | 7
  contents_size | 15          | 5
}

const header_bytes = 20

// Habits come after this tag, which no change has, and their size.
const habits_tag = 'u'
const habits_head_bytes = 1 + 8

// The journal takes this many bytes at the start of the always-on device.
pub type JournalSize = Int where 256 <= it <= 1 << 40

pub type Journal {
  half_size: Size,
  generation: Size,
  used: Size = 0,
  room_wanted: Size? = none,  // What all the habits took, if the snapshot had no room for them.
}
  claim @used <= @half_size

// It keeps to the addresses below this.
pub spec fn Journal.limit(self) -> Int { 2 * @half_size }

type Header { contents_crc: u32, generation: Size, size: Size }

pub fn Journal.create(edit rack: Rack, size: JournalSize, catalog: Catalog) -> Journal {
  claim if succeeds { result.limit() <= size }

  var journal = Journal { half_size: size / 2, generation: 0 }
  journal.start_generation(edit rack, catalog, Habits.new())
  journal
}

// Reads back the catalog and the habits as they were at the last frame that was written in full.
pub fn Journal.recover(edit rack: Rack, size: JournalSize) -> (Journal, Catalog, Habits) {
  claim if succeeds { result.0.limit() <= size }
  claim rack.has_sizes_of(old rack)

  half_size = size / 2
  var newest = 0
  for start in [0, half_size] {
    header = read_header(edit rack, start, half_size) else continue
    if read_contents(edit rack, start, header) is not none {
      newest = max(newest, header.generation)
    }
  }

  if newest == 0 {
    panic("a snapshot is never overwritten until the next one is safe")
  }

  var journal = Journal { half_size, generation: newest }
  var catalog = Catalog.new(rack.device_count()), habits = Habits.new()
  while read_header(edit rack, journal.end(), half_size - journal.used) is some(header) {
    if header.generation != newest { break }
    contents = read_contents(edit rack, journal.end(), header) else break
    replay(contents, edit catalog, edit habits) catch _ {
      panic("a frame that passed its CRC is sound")
    }

    journal.used += header_bytes + header.size
  }

  // From here on, a new file may be given the id of one that was removed.
  habits.keep_only(id => catalog.nodes.has(id))

  // If the log went on from here, a second torn write could happen to complete the frame that was
  // just dropped, after the space that it names had been reused.
  journal.start_generation(edit rack, catalog, habits)
  (journal, catalog, habits)
}

fn replay(contents: [u8], edit catalog: Catalog, edit habits: Habits) {
  var input = cursor.new(contents)
  if contents.first() == habits_tag {
    _ = input.u8()
    size = Int(input.le64())
    habits.recall(input.bytes(size))
  }

  for change in decode_all(input.rest) { _ = catalog.apply(change) }
}

// The largest snapshot that a catalog may need. A quarter of each half is kept for changes, so that
// even a full catalog isn't written out again for every one.
pub fn Journal.snapshot_limit(self) -> Int { (@half_size - header_bytes) * 3 / 4 }

// The habits may have whatever the catalog leaves, and half of what's kept for changes.
fn Journal.room_for_habits(self, catalog: Catalog) -> Int {
  (@half_size - header_bytes) * 7 / 8 - catalog.snapshot_size - habits_head_bytes
}

// Saves some changes, all or none. The catalog has to have them already.
pub fn Journal.save(
  edit self,
  edit rack: Rack,
  changes: [Change],
  catalog: Catalog,
  habits: Habits,
) {
  claim if succeeds { Rack.write returned _ and rack.is_synced() }
  claim @limit() == (old self).limit() and rack.has_sizes_of(old rack)
  claim rack.has_power() == (succeeds and (old rack).has_power())

  // Unless it has to start the other half, the log now ends with these changes.
  spec contents = encoding(changes)
  spec start = (old self).end() + header_bytes

  claim if succeeds and header_bytes + contents.size <= @half_size - old @used {
    @end() == start + contents.size
      and every at, byte in contents { rack.byte(always_on, start + at) == byte }
  }

  claim if succeeds { (old self).is_spared(old rack, rack) }

  var frame = List.filled(header_bytes, u8(0))
  encode_all(changes, edit frame)
  @record(edit rack, frame, catalog, habits)
}

// Whether a save has left the log that recovery would fall back on as it is, and all the storage
// that's outside the journal.
pub spec fn Journal.is_spared(self, was: Rack, now: Rack) -> Bool {
  (every at in @end() - @used..@end() { now.byte(always_on, at) == was.byte(always_on, at) })
    and every device: u8 {
      every at: Int {
        (device == always_on and at < @limit()) or now.byte(device, at) == was.byte(device, at)
      }
    }
}

// Saves the habits that can't wait until `time`, and any that were left out for lack of room.
pub fn Journal.remember(
  edit self,
  edit rack: Rack,
  catalog: Catalog,
  edit habits: Habits,
  time: Duration,
) {
  claim @limit() == (old self).limit() and rack.has_sizes_of(old rack)
  claim if (old rack).has_power() { rack.has_power() == succeeds }
  claim if succeeds { (old self).is_spared(old rack, rack) }

  if @room_wanted is some(size) and size <= @room_for_habits(catalog) {
    return @start_generation(edit rack, catalog, habits)
  }

  if not habits.is_saving_due(time) { return }
  frame = frame_with(habits.take_unsaved())
  @record(edit rack, frame, catalog, habits)
}

// Appends a frame if it fits. Otherwise a new generation starts, with a snapshot that takes its
// place.
fn Journal.record(
  edit self,
  edit rack: Rack,
  take frame: List<u8>,
  catalog: Catalog,
  habits: Habits,
) {
  if frame.size <= @half_size - @used {
    @append(edit rack, frame)
  } else {
    @start_generation(edit rack, catalog, habits)
  }
}

// Returns room for a frame's header, and then some habits.
fn frame_with(habits: [u8]) -> List<u8> {
  var frame = List.filled(header_bytes, u8(0))
  if habits.is_empty() { return frame }
  frame.push(habits_tag)
  frame.put_le64(u64(habits.size))
  frame.extend(habits)
  frame
}

fn Journal.start_generation(edit self, edit rack: Rack, catalog: Catalog, habits: Habits) {
  all = habits.encode_all()
  room = @room_for_habits(catalog)
  @room_wanted = if all.size > room { all.size } else { none }
  var frame = if all.size > room {
    frame_with(habits.encode_closest(room))
  } else {
    frame_with(all)
  }

  frame.reserve(catalog.snapshot_size + header_bytes)
  catalog.write_snapshot(edit frame)
  @generation += 1
  @used = 0
  @append(edit rack, frame)
}

// The frame starts with room for its header, which is filled in here.
fn Journal.append(edit self, edit rack: Rack, take frame: List<u8>) {
  require header_bytes <= frame.size <= @half_size - @used
  claim if succeeds {
    every at in header_bytes..(old frame).size {
      rack.byte(always_on, (old self).end() + at) == (old frame)[at]
    }
  }

  size = frame.size
  contents_crc = crc.crc32(0, frame[header_bytes..])
  header = Header { contents_crc, generation: @generation, size: size - header_bytes }
  frame[..header_bytes].copy_from(header.encode())

  // The next header is blanked. What an older generation left there has names and numbers that
  // users chose, which could be made to pass for a frame.
  frame.grow_to(min(size + header_bytes, @half_size - @used), 0)
  rack.write(always_on, @end(), frame)
  rack.sync()
  @used += size
}

fn Journal.end(self) -> Size { @generation % 2 * @half_size + @used }

fn Field.put(self, edit header: [u8], number: Int) {
  header[@start..][..@size].copy_from(u64(number).le_bytes()[..@size])
}

fn Field.get(self, header: [u8]) -> Int { Int(header[@start..][..@size].load_le64_padded()) }

fn header_crc(header: [u8]) -> u32 { crc.crc32(0, header[Field.header_crc.size..]) }

fn Header.encode(self) -> [u8; header_bytes] {
  var bytes = [u8(0); header_bytes]
  Field.contents_crc.put(edit bytes, @contents_crc)
  Field.generation.put(edit bytes, @generation)
  Field.contents_size.put(edit bytes, @size)
  own_crc = header_crc(bytes)
  Field.header_crc.put(edit bytes, own_crc)
  bytes
}

// Returns none unless the header's own CRC passes.
fn Header.decode(bytes: [u8]) -> Header? {
  require bytes.size == header_bytes

  if Field.header_crc.get(bytes) != header_crc(bytes) { return none }
  Header {
    contents_crc: u32(Field.contents_crc.get(bytes)),
    generation: Field.generation.get(bytes),
    size: Field.contents_size.get(bytes),
  }
}

// Returns none unless there's a sound header at the address, for a frame of at most `limit` bytes.
fn read_header(edit rack: Rack, address: Size, limit: Size) -> Header? {
  if limit < header_bytes { return none }
  var bytes = List<u8>()
  rack.read(always_on, address, header_bytes, edit bytes)
  header = try Header.decode(bytes)
  if header.size <= limit - header_bytes { header } else { none }
}

// Returns none unless the frame at the address was written in full.
fn read_contents(edit rack: Rack, address: Size, header: Header) -> List<u8>? {
  var contents = List<u8>()
  rack.read(always_on, address + header_bytes, header.size, edit contents)
  if crc.crc32(0, contents) == header.contents_crc { contents } else { none }
}
