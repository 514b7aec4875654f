// The proofs that a waived job costs its group nothing, and that nobody else pays for it. Nothing
// calls these functions.
part of state

// A WAIVE of a running job that's in order is accepted. It takes off its group's account just what
// statements have charged for the job, and touches no other group's. Whatever comes later, the
// job's dues on all the statements and on its bill add up to nothing.
pub fn State.charges_nothing_for_a_waived_job(
  edit self,
  time: Time,
  name: Name,
  group: Name,
  later: [Event],
) -> ProofOnly<Bool> fails nothing {
  proved require @is_consistent() and @now <= time and @running.row(name)?.group == group
  claim result

  spec before = self
  if not accepts(edit self, Event { time, action: :stop(name, :waived) }) {
    return proof_only(false)
  }

  spec waived = self
  @keeps_a_bill(name, later)
  proof_only(
    waived.has_given_back(before, group, before.sum_in_statements(:interim_dues(name)))
      and @bills.row(name) is some(bill)
      and bill.charge.total == 0
      and @sum_in_statements(:interim_dues(name)) + bill.charge.due == 0
  )
}

spec fn State.has_given_back(self, before: State, group: Name, credits: Int) -> Bool {
  @groups.differs_only_at(before.groups, group)
    and before.groups.row(group) is some(was)
    and @groups.row(group) is some(account)
    and account.total == was.total - credits
    and account.due == was.due - credits
}

fn State.keeps_a_bill(edit self, name: Name, events: [Event]) {
  proved require @is_consistent() and @bills.row(name) is not none
  claim @is_consistent() and @bills.row(name) == (old @bills).row(name)

  for event in events {
    invariant @is_consistent() and @bills.row(name) == (old @bills).row(name)

    spec earlier = self
    if accepts(edit self, event) {
      proof {
        if event.action is not :period { bill_stands(earlier, self, event, name) }
      }
    }
  }
}

// Sends any stream to one new server, and the same with a STOP for each WAIVE to another. Both
// accept the same events. They have the same items, meters and running jobs, and so the same
// interim charges, and each machine has the same cost and outage. Their bills are the same, except
// that a waived one has the other's total as what was waived.
pub fn waivers_change_nothing_else(events: [Event]) -> ProofOnly<Bool> fails nothing {
  claim result

  var waiving = State.new(), stopping = State.new()
  for event in events {
    invariant waiving.is_consistent() and stopping.is_consistent()
    invariant differ_only_by_waivers(waiving, stopping)

    if not answer_without_waiver(edit waiving, edit stopping, event) { return proof_only(false) }
  }

  proof_only(differ_only_by_waivers(waiving, stopping))
}

fn without_waiver(event: Event) -> Event {
  :stop(job, _) = event.action else return event
  Event { time: event.time, action: :stop(job, :charged) }
}

fn answer_without_waiver(edit waiving: State, edit stopping: State, event: Event) -> Bool {
  proved require waiving.is_consistent() and stopping.is_consistent()
  proved require differ_only_by_waivers(waiving, stopping)

  claim result
  claim waiving.is_consistent() and stopping.is_consistent()
  claim differ_only_by_waivers(waiving, stopping)

  spec a = waiving
  spec b = stopping
  proof waivers_refuse_nothing(a, b, event)
  is_accepted = accepts(edit waiving, event)
  is_alike = accepts(edit stopping, without_waiver(event)) == is_accepted
  proof {
    if is_accepted {
      meters_ignore_waivers(a, b, event.time)
      if event.action is :period {
        markers_ignore_waivers(a, b, waiving, stopping, event.time)
      } else {
        machines_ignore_waivers(a, b, waiving, stopping, event)
        jobs_ignore_waivers(a, b, waiving, stopping, event)
        items_ignore_waivers(a, b, waiving, stopping, event)
      }
    }
  }

  is_alike
}

spec fn differ_only_by_waivers(waiving: State, stopping: State) -> Bool {
  (waiving.now, waiving.last_marker) == (stopping.now, stopping.last_marker)
    and have_same_machines_except_settled(waiving, stopping)
    and have_same_jobs(waiving, stopping)
    and have_same_bills_unless_waived(waiving, stopping)
    and have_same_items(waiving, stopping)
    and have_same_group_names(waiving.groups, stopping.groups)
}

spec fn have_same_bills_unless_waived(waiving: State, stopping: State) -> Bool {
  opaque
  every job: Name {
    match (waiving.bills.row(job), stopping.bills.row(job)) {
      (some(bill), some(stopped)) => bill == stopped
        or bill == Bill { ..stopped, charge: bill.charge, waived: stopped.charge.total }
      (bill, stopped) => bill is none and stopped is none
    }
  }
}

// ## Lemmas

proof fn bill_stands(before: State, after: State, event: Event, name: Name) {
  require before.jobs_have_meters(), before.bills.row(name) is not none
  require event.action is not :period, after.has_recorded(before, event)
  claim after.bills.row(name) == before.bills.row(name)
}

proof fn waivers_refuse_nothing(a: State, b: State, event: Event) {
  require differ_only_by_waivers(a, b)
  claim a.is_acceptable(event) == b.is_acceptable(without_waiver(event))
}

spec fn have_same_usage_at(a: State, b: State, time: Time) -> Bool {
  (every name: Name {
    a.machine_by(name, time)?.unsettled() == b.machine_by(name, time)?.unsettled()
  }) and every job: Name { a.reading_at(job, time) == b.reading_at(job, time) }
}

proof fn meters_ignore_waivers(a: State, b: State, time: Time) {
  require have_same_machines_except_settled(a, b), have_same_jobs(a, b)
  claim have_same_usage_at(a, b, time)

  prove every name: Name {
    a.machine_by(name, time)?.unsettled() == b.machine_by(name, time)?.unsettled()
  } by {
    if a.machines.row(name) is some(first) and b.machines.row(name) is some(second) {
      charging_ignores_settled(first, second, time)
    }
  }
}

proof fn markers_ignore_waivers(a: State, b: State, next_a: State, next_b: State, time: Time) {
  require have_same_jobs(a, b), have_same_usage_at(a, b, time)
  require have_same_bills_unless_waived(a, b)
  require identical(next_a.bills, a.bills), identical(next_b.bills, b.bills)
  require have_same_jobs_except_billed(next_a, a), next_a.has_closed_period(a, time)
  require have_same_jobs_except_billed(next_b, b), next_b.has_closed_period(b, time)
  claim have_same_jobs(next_a, next_b) and have_same_bills_unless_waived(next_a, next_b)
}

proof fn machines_ignore_waivers(a: State, b: State, next_a: State, next_b: State, event: Event) {
  require differ_only_by_waivers(a, b), have_same_usage_at(a, b, event.time)
  require next_a.has_changed_machine(a, event), next_b.has_changed_machine(b, without_waiver(event))
  claim have_same_machines_except_settled(next_a, next_b) by { cases event.action }

  prove every machine: Machine { a.sizes_on(machine) == b.sizes_on(machine) }
}

proof fn jobs_ignore_waivers(a: State, b: State, next_a: State, next_b: State, event: Event) {
  require differ_only_by_waivers(a, b), have_same_usage_at(a, b, event.time)
  require have_same_machines_except_settled(next_a, next_b), event.action is not :period
  require next_a.has_recorded(a, event), next_b.has_recorded(b, without_waiver(event))
  claim have_same_jobs(next_a, next_b) by { cases event.action }
  claim have_same_bills_unless_waived(next_a, next_b) by { cases event.action }
  claim have_same_group_names(next_a.groups, next_b.groups)
}

proof fn items_ignore_waivers(a: State, b: State, next_a: State, next_b: State, event: Event) {
  require have_same_machines_except_settled(a, b), have_same_jobs(a, b), have_same_items(a, b)
  require have_same_usage_at(a, b, event.time), event.action is not :period
  require next_a.has_recorded(a, event), next_b.has_recorded(b, without_waiver(event))
  claim have_same_items(next_a, next_b)

  if event.action is :change(name, _)
      and a.machine_by(name, event.time) is some(first)
      and b.machine_by(name, event.time) is some(second) {
    prove first.unsettled() == second.unsettled()
  }
}
