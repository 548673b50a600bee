// Runs long random histories, with power cuts, on the file system and on a plain map of paths. The
// devices are tiny, so that they and the catalog are often full.
import random { Rng }
import sleepfs { Damage, FileSystem, Hardware, Policy, PowerLost, Problem, volume_of }
import ../audits { catalog_room, check_none_left_parked, check_sent_home }
import ../draws { draw }
import ./calls { perform, random_call, random_read, random_resave }
import ./checks {
  agrees, check_copies, check_read, check_spin_ups, total_room, would_overflow, write_size,
}
import ./comparisons { check_skipped, ready_to_compare, with_reads_of }
import ./model { Item, Model }
import ./slot_model { SlotModel }

fn run_history(take rng: Rng, hardware: Hardware, policy: Policy) {
  var fs = FileSystem.new(hardware, policy)
  var model = Model { items: Map.of_pairs([("", Item.folder)]) }
  var slots = SlotModel { block_bytes: hardware.block_bytes, slots: hardware.slots }
  for _ in 0..240 {
    check_copies(fs, model, slots)
    if rng.chance(if hardware.slots > 0 { 0.02 } else { 0.08 }) {
      damages: List<Damage> = [:lose_all, :keep_all, :tear(rng.below(1 << 30))]
      fs.cut_power_after(rng.below(12), damages[rng.below(3)])
    }

    call = if hardware.slots > 0 and rng.chance(0.4) {
      random_read(edit rng, model)
    } else if rng.chance(0.15) {
      random_resave(edit rng, model)
    } else {
      random_call(edit rng, hardware.disk_bytes.size)
    }

    earlier = copy fs
    before = fs.report()
    compared = ready_to_compare(earlier, model, slots, call)
    is_skipped = compared is not none and call is :save(path, bytes) and model.read(path) == bytes
    var changed = model
    makes_sense = changed.apply(call)
    perform(edit fs, call, model) catch e {
      match e {
        PowerLost(_) => {
          fs.restart()
          slots.copies.clear()
          if agrees(fs, changed) { model = changed }
        }
        Problem(problem) => {
          // A save may have been compared before it was refused.
          was = if compared is not none and call is :save(_, bytes) {
            with_reads_of(before, fs, bytes.size)
          } else {
            before
          }

          expect fs.report() == was and volume_of(fs).catalog == volume_of(earlier).catalog
          expect not is_skipped
          match problem {
            :full => { expect (write_size(call) else 0) > total_room(before) }
            :catalog_full => { expect makes_sense and would_overflow(earlier, call) }
            else => { expect not makes_sense }
          }
        }
      }

      expect agrees(fs, model)
      continue
    }

    if call is :save(path, bytes) and not is_skipped {
      slots.save(path, model.read(path).size, bytes.size, before.elapsed)
    }

    model = changed
    expect makes_sense and agrees(fs, model)
    expect fs.report().saves_skipped == before.saves_skipped + Int(is_skipped)
    if is_skipped and compared is some(ready) and call is :save(path, bytes) {
      check_skipped(ready, fs, slots, path, bytes.size)
      continue
    }

    expect not would_overflow(compared else earlier, call)
    check_spin_ups(call, before, fs.report())
    if call is :send_home {
      check_sent_home(earlier, fs)
      check_none_left_parked(fs, catalog_room(fs))
    }

    if call is :read(path, offset, size) {
      check_read(earlier, fs, edit slots, path, offset, size)
    } else {
      slots.follow(call, model)
    }
  }
}

fn run_on_three_disks(seed: Int, catalog_bytes: Int) {
  hardware = Hardware { disk_bytes: [60, 40, 30], catalog_bytes, parking_bytes: 16, slots: 0 }
  policy = Policy { idle_timeout: 20s, batch_bytes: 20, upkeep_interval: 10m }
  run_history(random.new(seed), hardware, policy)
}

test "the files match a map of paths, through power cuts and full disks" (seed: Int) {
  run_on_three_disks(seed, 10_000)
}

test "the files match a map of paths, with a catalog that's often full" (seed: Int) {
  run_on_three_disks(seed, 1400)
}

// With `has_slots`, the copies are also compared with a plain list.
fn run_on_any_hardware(seed: Int, has_slots: Bool) {
  var rng = random.new(seed)
  for _ in 0..4 {
    disk_count = 1 + rng.below(5)
    hardware = Hardware {
      disk_bytes: List.filled_by(disk_count, _ => draw(edit rng, 0, [0, 10, 60, 60, 200, 1 << 47])),
      catalog_bytes: draw(edit rng, 256, [256, 1000, 2000, 2000, 4000, 20_000]),
      parking_bytes: draw(edit rng, 0, [0, 10, 30, 200]),
      block_bytes: if has_slots { draw(edit rng, 1, [1, 5, 12, 12, 100]) } else { 1 },
      slots: if has_slots { draw(edit rng, 1, [1, 4, 9, 9, 100]) } else { 0 },
    }

    policy = Policy {
      idle_timeout: draw(edit rng, 0, [0, 30, 60, 1000]) * 1s,
      batch_bytes: draw(edit rng, 0, [1, 10, 50, 1 << 20]),
      together_within: draw(edit rng, 0, [0, 60, 1000]) * 1s,
      upkeep_interval: if rng.chance(0.3) { none } else { draw(edit rng, 1, [30, 1000]) * 1s },
    }

    run_history(random.new(rng.below(1 << 40)), hardware, policy)
  }
}

test "the files match a map of paths, on any hardware and with any policy" (seed: Int) {
  run_on_any_hardware(seed, false)
}

test "the copies match a plain list, with any slots and blocks" (seed: Int) {
  run_on_any_hardware(seed, true)
}

test "the copies match a plain list, when they compete for a few slots" (seed: Int) {
  var rng = random.new(seed)
  (block_bytes, slots) = (2 + rng.below(10), 1 + rng.below(8))
  hardware = Hardware { disk_bytes: [200, 100, 60], parking_bytes: 16, block_bytes, slots }
  run_history(rng, hardware, Policy { idle_timeout: 20s, batch_bytes: 50, upkeep_interval: 10m })
}
