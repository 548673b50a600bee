// Learns which files are used together, in a fixed amount of memory for each file.
import cursor { Cursor }
import leb128
import ./changes { Id }

// A file is only compared with this many that were used before it. A larger set is still found,
// through the neighbors that its files share.
const recent_limit = 6
const companion_limit = 16

// A file's counts are halved when it has had this many uses, so that old habits fade.
const fading_uses = 64

// Two files belong together if they've been counted together this often, and in at least a quarter
// of the uses of each. Without the second test, a log that's written all day would join every
// group.
const min_shared_uses = 3

// The times of a use's first and latest read or write.
type Use { id: Id, first: Duration, latest: Duration }
type Companion { id: Id, shared_uses: Size }
type History { uses: Size = 0, companions: List<Companion> = [] }

pub type Usage { recent: List<Use> = [], histories: Map<Id, History> = Map() }

pub data Pair { first: Id, second: Id, shared_uses: Size }

pub fn Usage.new() -> Usage { Usage {} }

// Notes a read or a write. Those within the window of a use's first are part of that use.
pub fn Usage.note(edit self, id: Id, now: Duration, window: Duration) {
  @recent.retain(use => now - (if use.id == id { use.first } else { use.latest }) <= window)
  if @recent.find_where(use => use.id == id) is some(at) {
    @recent[at].latest = now
    return
  }

  edit history = @histories.get_or_insert(id, History {})
  history.count_use()
  for use in @recent { history.meet(use.id) }
  for use in @recent { @histories[use.id].meet(id) }
  if @recent.size == recent_limit { @recent.remove(0) }
  @recent.push(Use { id, first: now, latest: now })
}

pub fn Usage.forget(edit self, id: Id) {
  @recent.retain(use => use.id != id)
  _ = @histories.swap_remove(id)
}

pub fn Usage.keep_only(edit self, is_kept: fn(Id) -> Bool) {
  @histories.retain((id, _) => is_kept(id))
  @recent.retain(use => @histories.has(use.id))
  for _, edit history in @histories {
    history.companions.retain(companion => is_kept(companion.id))
  }
}

pub fn Usage.files(self) -> List<Id> { @histories.keys() }

pub fn Usage.recent_files(self) -> List<Id> { @recent.map(use => use.id) }

pub fn Usage.most_shared_uses(self, id: Id) -> Size {
  history = @histories.get(id) else return 0
  history.companions.max_by(companion => companion.shared_uses)?.shared_uses else 0
}

// Returns the pairs of files that belong together, the most used first.
pub fn Usage.pairs(self) -> List<Pair> {
  var pairs = List<Pair>()
  for id, history in @histories {
    for companion in history.companions {
      if companion.id < id or not history.is_close_to(companion.id) { continue }
      if @histories.get(companion.id) is some(other) and other.is_close_to(id) {
        pairs.push(Pair { first: id, second: companion.id, shared_uses: companion.shared_uses })
      }
    }
  }

  pairs.sorted_by(pair => -pair.shared_uses)
}

fn History.count_use(edit self) {
  @uses += 1
  if @uses < fading_uses { return }
  @uses /= 2
  for edit companion in @companions { companion.shared_uses /= 2 }
  @companions.retain(companion => companion.shared_uses > 0)
}

// This is the Misra-Gries count. When the list is full, a stranger costs each companion one use, so
// the most frequent ones stay and the others drop out. Many strangers can keep a true one out.
fn History.meet(edit self, id: Id) {
  if @companions.find_where(companion => companion.id == id) is some(at) {
    @companions[at].shared_uses += 1
  } else if @companions.size < companion_limit {
    @companions.push(Companion { id, shared_uses: 1 })
  } else {
    for edit companion in @companions { companion.shared_uses -= 1 }
    @companions.retain(companion => companion.shared_uses > 0)
  }
}

fn History.is_close_to(self, id: Id) -> Bool {
  companion = @companions.first_where(companion => companion.id == id) else return false
  companion.shared_uses >= min_shared_uses and 4 * companion.shared_uses >= @uses
}

pub fn Usage.put_recent(self, edit out: List<u8>) {
  put_numbers(edit out, [@recent.size])
  for use in @recent {
    put_numbers(edit out, [Int(use.id), use.first.micros(), use.latest.micros()])
  }
}

pub fn Usage.get_recent(edit self, edit input: Cursor) {
  @recent.clear()
  for _ in 0..input.varint_size() {
    id = Id(input.varint_size())
    first = Int(input.varint()) * 1us
    @recent.push(Use { id, first, latest: Int(input.varint()) * 1us })
  }
}

// A file that has no history here is written as one with no uses.
pub fn Usage.put_history(self, edit out: List<u8>, id: Id, least_shared_uses: Size) {
  history = @histories.get(id) else return put_numbers(edit out, [0])
  count = history.companions.count(companion => companion.shared_uses >= least_shared_uses)
  put_numbers(edit out, [history.uses, count])
  for companion in history.companions {
    if companion.shared_uses < least_shared_uses { continue }
    put_numbers(edit out, [Int(companion.id), companion.shared_uses])
  }
}

pub fn Usage.get_history(edit self, edit input: Cursor, id: Id) {
  var history = History { uses: input.varint_size() }
  if history.uses == 0 { return }
  for _ in 0..input.varint_size() {
    other = Id(input.varint_size())
    history.companions.push(Companion { id: other, shared_uses: input.varint_size() })
  }

  @histories[id] = history
}

fn put_numbers(edit out: List<u8>, numbers: [Int]) {
  for number in numbers { leb128.put(edit out, u64(number)) }
}
