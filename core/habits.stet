// How the files are used, in a form that the journal can keep through a power cut.
//
// Each saving has both lists of recent uses, and then some files' ids and counts, which replace any
// that were saved before. Its numbers are varints, as it has to fit in what the catalog leaves. An
// id shares its number with the count that resting.stet keeps for the file.
import cursor
import leb128
import ./changes { Id }
import ./resting { Rest }
import ./usage { Pair, Usage }

// A power cut may lose the uses of this much time.
const saving_delay = 1h

pub type Habits {
  // Reads have their own history too, because they're what wakes disks. In the other, a file's
  // many writes could hide the company that it's read in.
  reads: Usage = Usage.new(),
  reads_and_writes: Usage = Usage.new(),
  pub readonly rest: Rest = Rest.new(),

  // The files that may have changed since the last saving, and when the next is due.
  saving_due: Duration? = none,
  unsaved: Set<Id> = Set(),
}

pub type Access = reading | writing

pub fn Habits.new() -> Habits { Habits {} }

pub fn Habits.note(edit self, id: Id, access: Access, now: Duration, window: Duration) {
  @save_by(id, now + saving_delay)
  @rest.note_use(id)
  if access is :reading { @reads.note(id, now, window) }
  @reads_and_writes.note(id, now, window)
}

pub fn Habits.note_change(edit self) { @rest.note_change() }

pub fn Habits.note_upkeep(edit self) { @rest.note_upkeep() }

// If that changes a file's count, a saving is due at once.
pub fn Habits.note_moving_upkeep(edit self, now: Duration) {
  for id in @rest.note_moving_upkeep(@pairs()) { @save_by(id, now) }
}

fn Habits.save_by(edit self, id: Id, time: Duration) {
  // A use also changes the counts of the files that were used just before it.
  if @saving_due is none {
    @unsaved.extend(@reads.recent_files() + @reads_and_writes.recent_files())
  }

  _ = @unsaved.add(id)
  @saving_due = min(time, @saving_due else time)
}

pub fn Habits.forget(edit self, id: Id) {
  @rest.forget(id)
  _ = @unsaved.swap_remove(id)
  @reads.forget(id)
  @reads_and_writes.forget(id)
}

// Forgets all the other files, even as companions, so that their ids can be given to new ones.
pub fn Habits.keep_only(edit self, is_kept: fn(Id) -> Bool) {
  @rest.keep_only(is_kept)
  @reads.keep_only(is_kept)
  @reads_and_writes.keep_only(is_kept)
}

// Returns the pairs of files that belong together, those that are read together first.
pub fn Habits.pairs(self) -> List<Pair> { @reads.pairs() + @reads_and_writes.pairs() }

// Whether some uses have to be saved before the clock reaches `time`.
pub fn Habits.is_saving_due(self, time: Duration) -> Bool {
  @saving_due is some(due) and due <= time
}

// Returns the encoding of what has changed since this was last called.
pub fn Habits.take_unsaved(edit self) -> List<u8> {
  bytes = @encode(@unsaved.keys())
  @unsaved = Set()
  @saving_due = none
  bytes
}

pub fn Habits.encode_all(self) -> List<u8> { @encode(@reads_and_writes.files()) }

fn Habits.encode(self, ids: [Id]) -> List<u8> {
  if ids.is_empty() { return [] }
  var out = @encode_recent()
  for id in ids { @put_file(edit out, id, 1) }
  out
}

// For when they don't all fit in `room`. It leaves out the companions that a file has met only
// once, and then takes the files that have been used with another most often.
pub fn Habits.encode_closest(self, room: Int) -> List<u8> {
  claim result.size <= max(room, 0)

  var out = @encode_recent()
  if out.size > room { return [] }
  var closest = @reads_and_writes.files().filter(id => @most_shared_uses(id) >= 2)
  closest.sort_by_int(id => -@most_shared_uses(id))
  for id in closest {
    size = out.size
    @put_file(edit out, id, 2)
    if out.size > room {
      out.truncate(size)
      break
    }
  }

  out
}

fn Habits.most_shared_uses(self, id: Id) -> Size {
  max(@reads.most_shared_uses(id), @reads_and_writes.most_shared_uses(id))
}

fn Habits.encode_recent(self) -> List<u8> {
  var out = List<u8>()
  @reads.put_recent(edit out)
  @reads_and_writes.put_recent(edit out)
  out
}

fn Habits.put_file(self, edit out: List<u8>, id: Id, least_shared_uses: Size) {
  leb128.put(edit out, u64(@rest.pack(id)))
  @reads.put_history(edit out, id, least_shared_uses)
  @reads_and_writes.put_history(edit out, id, least_shared_uses)
}

// Takes in one saving.
pub fn Habits.recall(edit self, bytes: [u8]) fails cursor.Error {
  if bytes.is_empty() { return }
  var input = cursor.new(bytes)
  @reads.get_recent(edit input)
  @reads_and_writes.get_recent(edit input)
  while not input.is_at_end() {
    id = @rest.unpack(Int(input.varint()))
    @reads.get_history(edit input, id)
    @reads_and_writes.get_history(edit input, id)
  }
}
