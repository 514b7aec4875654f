// What the proofs about events have in common.
part of state

// Applies the event, and returns false if it was refused.
fn accepts(edit state: State, event: Event) -> Bool {
  claim if (old state).is_consistent() { result == (old state).is_acceptable(event) }

  state.apply(event) catch _ { return false }
  true
}

// ## Looking ahead

// The machine as it will be at `time`, if nothing happens before then.
spec fn State.machine_by(self, name: Name, time: Time) -> Machine? {
  stored = try @machines.row(name)
  if stored.at(time) returns machine { machine } else { none }
}

// What a running job's meter will read at `time`, if nothing happens before then.
spec fn State.reading_at(self, job: Name, time: Time) -> Reading? {
  stored = try @machines.row(try @running.row(job)?.machine)
  if stored.at(time) returns machine { machine.reading_of(job) } else { none }
}

spec fn State.credits_at(self, job: Name, time: Time) -> Int? { @reading_at(job, time)?.credits }

// ## Comparing two servers, a table at a time

spec fn have_same_machines(a: State, b: State) -> Bool {
  a.machines.size() == b.machines.size()
    and every name: Name { a.machines.row(name) == b.machines.row(name) }
}

// Whether the machines differ in nothing but what their ended jobs paid.
spec fn have_same_machines_except_settled(a: State, b: State) -> Bool {
  a.machines.size() == b.machines.size() and every name: Name {
    a.machines.row(name)?.unsettled() == b.machines.row(name)?.unsettled()
  }
}

spec fn have_same_jobs(a: State, b: State) -> Bool {
  a.running.size() == b.running.size()
    and every job: Name { a.running.row(job) == b.running.row(job) }
}

// Whether the running jobs differ in nothing but what markers have charged them.
spec fn have_same_jobs_except_billed(a: State, b: State) -> Bool {
  a.running.size() == b.running.size() and every job: Name {
    a.running.row(job)?.unbilled() == b.running.row(job)?.unbilled()
  }
}

spec fn have_same_bills_except_due(a: State, b: State) -> Bool {
  every job: Name {
    a.bills.row(job)?.without_due() == b.bills.row(job)?.without_due()
  }
}

spec fn have_same_items(a: State, b: State) -> Bool {
  every key: (Name, Int) { a.items.row(key) == b.items.row(key) }
}

spec fn have_same_group_names(a: Groups, b: Groups) -> Bool {
  a.size() == b.size() and every name: Name { (a.row(name) is none) == (b.row(name) is none) }
}
