fn extent(start: Size, end: Size, device: u8, address: Size) -> Extent {
  Extent { start, end, device, address }
}

test "a write in the middle of an extent splits it, and displaces only what it covers" {
  var extents = Extents.new()
  expect extents.put(extent(0, 10, 1, 100)) == []
  expect extents.put(extent(3, 5, 2, 0)) == [extent(3, 5, 1, 103)]
  expect extents.all() == [extent(0, 3, 1, 100), extent(3, 5, 2, 0), extent(5, 10, 1, 105)]
  expect extents.within(4, 6) == [extent(4, 5, 2, 1), extent(5, 6, 1, 105)]
}

test "an extent that continues the one before it is merged with it" {
  var extents = Extents.new()
  _ = extents.put(extent(0, 4, 1, 20))
  _ = extents.put(extent(4, 6, 1, 24))
  _ = extents.put(extent(6, 8, 2, 26))
  expect extents.all() == [extent(0, 6, 1, 20), extent(6, 8, 2, 26)]
}

type Small = Int where 0 <= it <= 12
type Step = put(Small, Small, Bool, Small) | clear(Small, Small)

// Lists each byte's offset, device and address.
fn by_byte(extents: [Extent]) -> List<(Int, u8, Int)> {
  var bytes = List<(Int, u8, Int)>()
  for each_extent in extents {
    for offset in each_extent.start..each_extent.end {
      bytes.push((offset, each_extent.device, each_extent.address + offset - each_extent.start))
    }
  }

  bytes
}

test "a file's extents agree with a list that has an entry for each byte" (steps: List<Step>) {
  var extents = Extents.new(), model = List<(Int, u8, Int)>()
  for step in steps {
    (start, end) = match step {
      :put(from, size, _, _) => (from, from + size + 1)
      :clear(from, size) => (from, from + size)
    }

    covered = model.filter(byte => start <= byte.0 < end)
    model.retain(byte => not start <= byte.0 < end)
    expect by_byte(extents.within(start, end)) == covered
    count_once_cleared = extents.count() + extents.growth_if_cleared(start, end)
    match step {
      :put(_, _, is_second, address) => {
        device: u8 = if is_second { 2 } else { 1 }
        expect by_byte(extents.put(extent(start, end, device, address))) == covered
        expect extents.count() <= count_once_cleared + 1
        for offset in start..end { model.push((offset, device, address + offset - start)) }
        model.sort()
      }
      :clear(_, _) => {
        expect by_byte(extents.clear(start, end)) == covered
        expect extents.count() == count_once_cleared
      }
    }

    all = extents.all()
    expect by_byte(all) == model
    expect extents.seams == all.count(left => all.any(right => right.start == left.end))
  }
}
