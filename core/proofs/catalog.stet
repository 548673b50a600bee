// Lemmas about where the catalog says that bytes are.
part of catalog

// If a change puts bytes only where there were none, then no two share a spot afterward either,
// and what it displaced is just what's no longer used.
pub proof fn Catalog.keeps_spots_apart(self, was: Catalog, change: Change, displaced: [Extent]) {
  require @follows(was, change) and was.would_displace(change, displaced)
  require was.shares_no_spot() and every spot: Spot { not (change.fills(spot) and was.uses(spot)) }
  claim @shares_no_spot()
  claim every spot: Spot {
    if any_occupies(displaced, spot) { was.uses(spot) }
  }

  claim every spot: Spot {
    @uses(spot) == (change.fills(spot) or (was.uses(spot) and not any_occupies(displaced, spot)))
  }

  if change is :place(id, extent) {
    prove every spot: Spot {
      if extent.occupies(spot) { @uses(spot) }
    } by {
      prove @spot(id, extent.offset_at(spot)) == spot
    }
  }
}

// If a change displaces a range of one file, then it displaces the extents that list that range.
proof fn displaces_a_range(
  catalog: Catalog,
  change: Change,
  file: Id,
  start: Size,
  end: Size,
  list: [Extent],
) {
  require catalog.nodes.has(file) and catalog.nodes[file].extents.is_listed(start, end, list)
  require every id: Id {
    every offset: Int {
      if catalog.spot(id, offset) is not none {
        change.displaces(id, offset) == (id == file and start <= offset < end)
      }
    }
  }

  claim catalog.would_displace(change, list)

  prove every spot: Spot {
    if any_occupies(list, spot) {
      any offset: Int {
        change.displaces(file, offset) and catalog.spot(file, offset) == spot
      }
    }
  } by {
    if list.first_where(extent => extent.occupies(spot)) is some(extent) {
      prove catalog.spot(file, extent.offset_at(spot)) == spot
    }
  }

  prove every offset in start..end {
    if catalog.spot(file, offset) is some(spot) { any_occupies(list, spot) }
  }
}

// How many bytes of files are at a spot.
pub spec fn Catalog.occupants(self, spot: Spot) -> Int {
  @nodes.values().sum(node => node.extents.occupants(spot))
}

pub proof fn Catalog.occupants_are_bytes(self) {
  require every spot: Spot { @occupants(spot) <= 1 }
  claim every spot: Spot { @uses(spot) == (@occupants(spot) > 0) } by {
    prove every id, node in @nodes {
      (node.extents.occupants(spot) > 0) == any offset: Int { @spot(id, offset) == spot }
    } by {
      node.extents.occupants_are_bytes(spot)
    }
  }

  claim @shares_no_spot()

  prove every spot: Spot {
    every id: Id {
      every a: Int {
        every other: Id {
          every b: Int {
            if @spot(id, a) == spot and @spot(other, b) == spot { id == other and a == b }
          }
        }
      }
    }
  } by {
    one_occupant(self, spot)
  }
}

proof fn one_occupant(catalog: Catalog, spot: Spot) {
  require catalog.occupants(spot) <= 1
  claim every id: Id {
    every a: Int {
      every other: Id {
        every b: Int {
          if catalog.spot(id, a) == spot and catalog.spot(other, b) == spot {
            id == other and a == b
          }
        }
      }
    }
  }

  prove every id, node in catalog.nodes {
    (every offset: Int {
      if catalog.spot(id, offset) == spot { node.extents.occupants(spot) == 1 }
    })
      and every a: Int {
        every b: Int {
          if catalog.spot(id, a) == spot and catalog.spot(id, b) == spot { a == b }
        }
      }
  } by {
    node.extents.occupants_are_bytes(spot)
  }

  prove every id, node in catalog.nodes {
    every other, other_node in catalog.nodes {
      id == other
        or node.extents.occupants(spot) + other_node.extents.occupants(spot)
          <= catalog.occupants(spot)
    }
  }
}

proof fn follows_one_more(first: Catalog, was: Catalog, now: Catalog, changes: [Change], at: Int) {
  require 0 <= at < changes.size
    and was.follows_all(first, changes[..at])
    and now.follows(was, changes[at])
  claim now.follows_all(first, changes[..at + 1])
}

proof fn names_follow_one_more(
  first: Catalog,
  was: Catalog,
  now: Catalog,
  changes: [Change],
  at: Int,
) {
  require 0 <= at < changes.size and (at > 0 or identical(first, was))
  require was.follows_names(first, changes[..at]) and now.follows_names(was, [changes[at]])
  claim now.follows_names(first, changes[..at + 1])
}
