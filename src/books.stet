// How the money in the tables adds up. It does on a new server, and every event keeps it so. Only
// proofs use this.
part of state

// ## Bills

spec fn itemized(items: Items, job: Name) -> Int {
  items.entries().sum(((key, item)) => if key.0 == job { item.credits } else { 0 })
}

// A bill's items add up to its total. A running job's add up to its charge at its last resize.
spec fn State.items_add_up(self) -> Bool {
  every job: Name {
    itemized(@items, job)
      == (@bills.row(job)?.charge.total else @running.row(job)?.item_start.credits else 0)
  }
}
