// The proof that what event_rules.stet says of an event keeps the tables consistent.
part of state

spec fn State.follows(self, before: State, event: Event) -> Bool {
  before.is_acceptable(event)
    and @has_changed_machine(before, event)
    and @has_recorded(before, event)
    and identical(@pages, before.pages)
    and identical(@old_statements, before.old_statements)
    and @last_marker == before.last_marker
    and @now == event.time
}

proof fn stays_consistent(before: State, after: State, event: Event) {
  require before.is_consistent(), after.follows(before, event)
  claim after.is_consistent()

  tables_still_agree(before, after, event)
  still_not_overbilled(before, after, event)
  bills_still_add_up(before, after, event)
  accounts_still_add_up(before, after, event)
}

proof fn tables_still_agree(before: State, after: State, event: Event) {
  require before.nothing_is_ahead(), before.tables_agree(), after.follows(before, event)
  claim after.nothing_is_ahead()
  claim after.meters_have_jobs() by { cases event.action }
  claim after.jobs_have_meters() by { cases event.action }
  claim after.items_have_jobs()
}

proof fn not_overbilled_later(state: State, time: Time) {
  require state.is_consistent(), state.now <= time
  claim state.is_never_overbilled(time)

  prove every name: Name {
    if state.running.row(name) is some(job) {
      state.credits_at(name, time) is some(credits) and job.billed <= credits
    }
  } by {
    if state.running.row(name) is some(job) and state.machines.row(job.machine) is some(machine) {
      charges_never_fall(machine, state.now, time)
    }
  }
}

proof fn still_not_overbilled(before: State, after: State, event: Event) {
  require before.is_consistent(), after.follows(before, event), after.tables_agree()
  claim after.is_never_overbilled(event.time)

  not_overbilled_later(before, event.time)
  meters_read_the_same(before, after, event)
  prove every name: Name {
    if after.running.row(name) is some(job) { job.billed == before.billed(name) }
  } by {
    cases event.action
  }
}

// No event moves a running job's charge up to its own time. A new job's is 0.
proof fn meters_read_the_same(before: State, after: State, event: Event) {
  require before.nothing_is_ahead(),
    before.now <= event.time,
    before.tables_agree(),
    after.tables_agree()
  require after.has_changed_machine(before, event), after.has_recorded(before, event)
  claim every name: Name {
    after.running.row(name) is none
      or after.credits_at(name, event.time) == (before.credits_at(name, event.time) else 0)
  }

  prove every name: Name {
    if after.running.row(name) is some(job) and before.running.row(name) is some(was) {
      job.machine == was.machine
    }
  } by {
    cases event.action
  }
}

proof fn bills_still_add_up(before: State, after: State, event: Event) {
  require before.is_consistent(), after.follows(before, event)
  claim after.settled_adds_up()
  claim after.interims_add_up()
  claim after.items_add_up()

  match event.action {
    :resize(name, _) | :stop(name, _) => if before.running.row(name) is some(job) {
      if not identical(after.items, before.items) {
        itemized_moves(before.items, after.items, (name, job.item_start.time))
      }
    }
    else => {}
  }
}

proof fn accounts_still_add_up(before: State, after: State, event: Event) {
  require before.is_consistent(), after.follows(before, event)
  claim after.group_totals_add_up()
  claim after.dues_add_up()

  match event.action {
    :start(_, group, _, _) => pending_moves(before.groups, after.groups, group)
    :stop(name, _) => if before.running.row(name) is some(job) {
      pending_moves(before.groups, after.groups, job.group)
    }
    else => {}
  }
}

proof fn itemized_moves(before: Items, after: Items, key: (Name, Int)) {
  require after.differs_only_at(before, key), before.row(key) is none
  claim every job: Name {
    itemized(after, job)
      == itemized(before, job) + if job == key.0 { after.row(key)?.credits else 0 } else { 0 }
  }
}

proof fn pending_moves(before: Groups, after: Groups, group: Name) {
  require after.differs_only_at(before, group)
  claim every whose: Name? {
    pending(after, whose)
      == pending(before, whose)
        + part_for(whose, group, (after.row(group)?.due else 0) - (before.row(group)?.due else 0))
  }
}
