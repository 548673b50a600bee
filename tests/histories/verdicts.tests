// Judges each way that a call can end. Each is given the state before the call and the file system
// after it, and returns the next state.
import sleepfs { FileSystem, Hardware, Policy, Problem, volume_of }
import ../audits { catalog_room, check_none_left_parked, check_sent_home }
import ./checks {
  agrees, check_copies, check_made, check_read, total_room, would_overflow, write_size,
}
import ./comparisons { check_refused_save, check_save }
import ./model { Call, Item, Model }
import ./slot_model { SlotModel }

// A file system, and the plain models of its files and of its copies.
pub data State { fs: FileSystem, model: Model, slots: SlotModel }

pub fn State.new(hardware: Hardware, policy: Policy) -> State {
  State {
    fs: FileSystem.new(hardware, policy),
    model: Model { items: Map.of_pairs([("", Item.folder)]) },
    slots: SlotModel { block_bytes: hardware.block_bytes, slots: hardware.slots },
  }
}

pub fn check_state(state: State) {
  expect agrees(state.fs, state.model)
  check_copies(state.fs, state.model, state.slots)
}

pub fn after_success(earlier: State, call: Call, take fs: FileSystem) -> State {
  var model = copy earlier.model, slots = copy earlier.slots
  expect model.apply(call)
  match call {
    :save(path, bytes) => check_save(earlier.fs, fs, earlier.model, edit slots, path, bytes)
    :read(path, offset, size) => {
      check_made(earlier.fs, fs, call)
      check_read(earlier.fs, fs, edit slots, path, offset, size)
    }
    :send_home => {
      check_made(earlier.fs, fs, call)
      check_sent_home(earlier.fs, fs)
      check_none_left_parked(fs, catalog_room(fs))
    }
    else => check_made(earlier.fs, fs, call)
  }

  slots.follow(call, model)
  State { fs, model, slots }
}

// A call is refused only for a reason, and then changes nothing.
pub fn after_refusal(earlier: State, call: Call, problem: Problem, take fs: FileSystem) -> State {
  var changed = copy earlier.model
  makes_sense = changed.apply(call)
  match problem {
    :full => {
      expect (write_size(call) else 0) > total_room(earlier.fs.report())
    }
    :catalog_full => { expect makes_sense and would_overflow(earlier.fs, call) }
    else => { expect not makes_sense }
  }

  expect volume_of(fs).catalog == volume_of(earlier.fs).catalog
  if call is :save(path, bytes) {
    check_refused_save(earlier.fs, fs, earlier.model, earlier.slots, path, bytes)
  } else {
    expect fs.report() == earlier.fs.report()
  }

  State { ..earlier, fs }
}

// The files have all of the call's change or none, and there are no copies.
pub fn after_cut(earlier: State, call: Call, take fs: FileSystem) -> State {
  fs.restart()
  var changed = copy earlier.model
  _ = changed.apply(call)
  model = if agrees(fs, changed) { changed } else { copy earlier.model }
  State { fs, model, slots: SlotModel { ..earlier.slots, copies: [] } }
}
