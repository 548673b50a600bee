fn run(address: Size, size: Size) -> Run { Run { address, size } }

test "the smallest run that fits is used, or else all of the largest" {
  var space = FreeSpace.around(10, 30, [run(22, 2), run(13, 1)])
  expect space.room == 3 + 8 + 6
  expect space.allocate_up_to(5) == run(24, 5)
  expect space.allocate_up_to(10) == run(14, 8)
  expect space.allocate_up_to(2) == run(10, 2)
  expect space.room == 2
}

type Step = allocate(u8) | release(u8)

test "no byte is handed out twice, and released bytes join up again" (steps: List<Step>) {
  var space = FreeSpace.around(0, 40, []), is_used = [false; 40], held = List<Run>()
  for step in steps {
    match step {
      :allocate(number) => if space.room > 0 {
        size = 1 + Int(number) % min(space.room, 12)
        given = space.allocate_up_to(size)
        expect 0 < given.size <= size
        expect not is_used[given.address..given.address + given.size].has(true)
        is_used[given.address..given.address + given.size].fill(true)
        held.push(given)
      }
      :release(number) => if held.size > 0 {
        given = held.remove(Int(number) % held.size)
        space.release(given)
        is_used[given.address..given.address + given.size].fill(false)
      }
    }

    expect space.room == is_used.count(used => not used)
    expect space.longest_run() == is_used.split_where(used => used).map(free => free.size).max()
    expect space.by_size.values() == FreeSpace.around(0, 40, held).by_size.values()
  }

  for given in held { space.release(given) }
  expect space.allocate_up_to(40) == run(0, 40)
}
