// Lemmas about where the catalog says that bytes are.
part of catalog

// If a change puts bytes only where there were none, then no two share a spot afterward either,
// and what it displaced is just what's no longer used.
pub proof fn Catalog.keeps_spots_apart(self, was: Catalog, change: Change, displaced: [Extent]) {
  require @follows(was, change) and was.would_displace(change, displaced)
  require was.shares_no_spot() and every spot: Spot { not (change.fills(spot) and was.uses(spot)) }
  claim @shares_no_spot()
  claim every spot: Spot {
    if any_occupies(displaced, spot) { was.uses(spot) }
  }

  claim every spot: Spot {
    @uses(spot) == (change.fills(spot) or (was.uses(spot) and not any_occupies(displaced, spot)))
  }

  if change is :place(id, extent) {
    prove every spot: Spot {
      if extent.occupies(spot) { @uses(spot) }
    } by {
      prove @spot(id, extent.offset_at(spot)) == spot
    }
  }
}

// If a change displaces a range of one file, then it displaces the extents that list that range.
proof fn displaces_a_range(
  catalog: Catalog,
  change: Change,
  file: Id,
  start: Size,
  end: Size,
  list: [Extent],
) {
  require catalog.nodes.has(file) and catalog.nodes[file].extents.is_listed(start, end, list)
  require every id: Id {
    every offset: Int {
      if catalog.spot(id, offset) is not none {
        change.displaces(id, offset) == (id == file and start <= offset < end)
      }
    }
  }

  claim catalog.would_displace(change, list)

  prove every spot: Spot {
    if any_occupies(list, spot) {
      any offset: Int {
        change.displaces(file, offset) and catalog.spot(file, offset) == spot
      }
    }
  } by {
    if list.first_where(extent => extent.occupies(spot)) is some(extent) {
      prove catalog.spot(file, extent.offset_at(spot)) == spot
    }
  }

  prove every offset in start..end {
    if catalog.spot(file, offset) is some(spot) { any_occupies(list, spot) }
  }
}
