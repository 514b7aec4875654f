// The proofs that changing or retiring a machine leaves the past alone, and that its cost follows
// its history. Nothing calls these functions.
part of state

// After a CHANGE or a RETIRE, every job's meter and every machine's totals read the same at that
// time as they would have without it. No saved bill, item, statement or account has changed.
pub fn State.leaves_the_past_alone(edit self, event: Event) -> ProofOnly<Bool> fails nothing {
  proved require @is_consistent() and event.action is :change(_, _) | :retire(_)
  claim result

  spec before = self
  if not accepts(edit self, event) { return proof_only(identical(self, before)) }

  proof charges_stand(before, self, event)
  proof_only(
    identical(@bills, before.bills)
      and identical(@pages, before.pages)
      and identical(@old_statements, before.old_statements)
      and identical(@groups, before.groups)
      and (every key: (Name, Int) {
        before.items.row(key) is none or @items.row(key) == before.items.row(key)
      })
      and @has_same_charges(before, event.time)
  )
}

spec fn State.has_same_charges(self, other: State, time: Time) -> Bool {
  every name: Name {
    match (@machine_by(name, time), other.machine_by(name, time)) {
      (some(a), some(b)) => (a.cost, a.outage, a.settled) == (b.cost, b.outage, b.settled)
        and every job: Name { a.meter(job)?.parts == b.meter(job)?.parts }
      (a, b) => a is none and b is none
    }
  }
}

proof fn charges_stand(before: State, after: State, event: Event) {
  require event.action is :change(_, _) | :retire(_), after.has_changed_machine(before, event)
  claim after.has_same_charges(before, event.time)
}

// At any time from now on, a machine's job charges, idle time and outage time come to each rate in
// its history times the seconds that it was in force. `histories_are_whole` says that no second is
// left out or counted twice.
pub proof fn cost_follows_history(state: State, name: Name, stored: Machine, time: Time) {
  require state.is_consistent(), state.machines.row(name) == stored, time >= state.now
  claim stored.at(time) returns machine
    and machine.totals().jobs + machine.totals().idle + machine.totals().outage
      == past_cost(state.history, name)
        + stored.rate * ((stored.retired else time) - stored.terms_since)
}

// A retired machine's totals never move, whatever event comes next and however long it waits.
pub fn State.keeps_a_machine_retired(
  edit self,
  name: Name,
  event: Event,
  later: Time,
) -> ProofOnly<Bool> fails nothing {
  proved require @is_consistent() and @machines.row(name)?.retired is not none and later >= @now
  claim result

  spec before = self
  if accepts(edit self, event) {
    proof {
      if event.action is not :period { is_about_another(before, event, name) }
    }
  }

  proof {
    if before.machines.row(name) is some(stored) { totals_are_final(stored, later) }
  }

  proof_only(
    before.machines.row(name) is some(stored)
      and @machines.row(name) == stored
      and stored.at(later) returns machine
      and machine.totals() == stored.totals()
  )
}

// ## Lemmas

proof fn is_about_another(state: State, event: Event, name: Name) {
  require state.jobs_have_meters(),
    state.is_acceptable(event),
    state.machines.row(name)?.retired is not none
  claim state.machine_of(event.action) != name
}

proof fn totals_are_final(stored: Machine, time: Time) {
  require stored.retired is not none, stored.now <= time
  claim stored.at(time) returns machine and machine.totals() == stored.totals()
}

proof fn sizes_fit(state: State, machine_name: Name, machine: Machine, terms: Terms) {
  require state.runs_just(machine_name, machine)
  claim (every size in state.sizes_on(machine) { size.fits(terms.capacity) }) == every name: Name {
    if state.running.row(name) is some(job) and job.machine == machine_name {
      job.size.fits(terms.capacity)
    }
  }
}

proof fn is_busy(state: State, machine_name: Name, machine: Machine) {
  require state.tables_agree(), state.machines.row(machine_name) == machine
  claim machine.meters.is_empty()
    == every name: Name { state.running.row(name)?.machine != machine_name }
}
