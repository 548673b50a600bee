// Runs long random histories, with power cuts, on the file system and on a plain map of paths. The
// devices are tiny, so that they and the catalog are often full.
import random { Rng }
import sleepfs { Hardware, Policy }
import ../draws { draw }
import ./calls { maybe_cut_power, next_call, perform }
import ./verdicts { State, after_cut, after_refusal, after_success, check_state }

fn run_history(take rng: Rng, hardware: Hardware, policy: Policy) {
  var state = State.new(hardware, policy)
  for _ in 0..240 {
    var fs = copy state.fs
    maybe_cut_power(edit rng, edit fs, hardware)
    call = next_call(edit rng, state.model, hardware)
    state = match perform(edit fs, call, state.model) {
      :succeeded => after_success(state, call, fs)
      :refused(problem) => after_refusal(state, call, problem, fs)
      :power_lost => after_cut(state, call, fs)
    }

    check_state(state)
  }
}

fn run_on_three_disks(seed: Int, catalog_bytes: Int) {
  hardware = Hardware { disk_bytes: [60, 40, 30], catalog_bytes, parking_bytes: 16, slots: 0 }
  policy = Policy { idle_timeout: 20s, batch_bytes: 20, upkeep_interval: 10m }
  run_history(random.new(seed), hardware, policy)
}

test "the files match a map of paths, through power cuts and full disks" (seed: Int) {
  run_on_three_disks(seed, 10_000)
}

test "the files match a map of paths, with a catalog that's often full" (seed: Int) {
  run_on_three_disks(seed, 1400)
}

// With `has_slots`, the copies are also compared with a plain list.
fn run_on_any_hardware(seed: Int, has_slots: Bool) {
  var rng = random.new(seed)
  for _ in 0..4 {
    disk_count = 1 + rng.below(5)
    hardware = Hardware {
      disk_bytes: List.filled_by(disk_count, _ => draw(edit rng, 0, [0, 10, 60, 60, 200, 1 << 47])),
      catalog_bytes: draw(edit rng, 256, [256, 1000, 2000, 2000, 4000, 20_000]),
      parking_bytes: draw(edit rng, 0, [0, 10, 30, 200]),
      block_bytes: if has_slots { draw(edit rng, 1, [1, 5, 12, 12, 100]) } else { 1 },
      slots: if has_slots { draw(edit rng, 1, [1, 4, 9, 9, 100]) } else { 0 },
    }

    policy = Policy {
      idle_timeout: draw(edit rng, 0, [0, 30, 60, 1000]) * 1s,
      batch_bytes: draw(edit rng, 0, [1, 10, 50, 1 << 20]),
      together_within: draw(edit rng, 0, [0, 60, 1000]) * 1s,
      upkeep_interval: if rng.chance(0.3) { none } else { draw(edit rng, 1, [30, 1000]) * 1s },
    }

    run_history(random.new(rng.below(1 << 40)), hardware, policy)
  }
}

test "the files match a map of paths, on any hardware and with any policy" (seed: Int) {
  run_on_any_hardware(seed, false)
}

test "the copies match a plain list, with any slots and blocks" (seed: Int) {
  run_on_any_hardware(seed, true)
}

test "the copies match a plain list, when they compete for a few slots" (seed: Int) {
  var rng = random.new(seed)
  (block_bytes, slots) = (2 + rng.below(10), 1 + rng.below(8))
  hardware = Hardware { disk_bytes: [200, 100, 60], parking_bytes: 16, block_bytes, slots }
  run_history(rng, hardware, Policy { idle_timeout: 20s, batch_bytes: 50, upkeep_interval: 10m })
}
