// Joins the devices, the catalog and the journal, and makes each change to them in a safe order.
import ./catalog { Catalog }
import ./changes { Change }
import ./journal { Journal, JournalSize }
import ./rack { Rack }

pub type Volume {
  pub rack: Rack,
  pub readonly catalog: Catalog,
  journal: Journal,
  journal_size: JournalSize,
}

pub fn Volume.format(take rack: Rack, journal_size: JournalSize) -> Volume {
  catalog = Catalog.new(rack.device_count())
  journal = Journal.create(edit rack, journal_size, catalog)
  Volume { rack, catalog, journal, journal_size }
}

// Cycles the power, and replaces all that was in memory with what the always-on device has.
pub fn Volume.restart(edit self) {
  @rack.cycle_power()
  (@journal, @catalog) = Journal.recover(edit @rack, @journal_size)
}

// Whether the journal will still be able to hold the catalog after these changes.
pub fn Volume.can_commit(self, changes: [Change]) -> Bool {
  growth = changes.sum(change => @catalog.growth(change))
  @catalog.snapshot_size + growth <= @journal.snapshot_limit()
}

// Makes some changes that `can_commit` has allowed. After a power cut there are all of them or
// none.
pub fn Volume.commit(edit self, changes: [Change]) {
  for change in changes { _ = @catalog.apply(change) }
  @journal.save(edit @rack, changes, @catalog)
}
