// When an event has to be accepted, and what it then does. Only proofs use this.
part of state

// The limits are README.md's, written out again so that a slip in a constant is noticed.
spec fn State.is_acceptable(self, event: Event) -> Bool {
  event.time >= @now and match event.action {
    :add_machine(name, _, _) => @machines.row(name) is none and @machines.size() < 10_000
    :start(job, group, machine_name, size) => @running.row(job) is none
      and @bills.row(job) is none
      and @running.size() < 100_000
      and (@groups.row(group) is not none or @groups.size() < 100_000)
      and @machines.row(machine_name) is some(machine)
      and size.fits(machine.capacity)
      and machine.meters.size < 1_000
    :resize(name, size) => @running.row(name) is some(job)
      and job.resizes < 10_000
      and @machines.row(job.machine) is some(machine)
      and size.fits(machine.capacity)
    :stop(job) => @running.row(job) is not none
    :down(name) => @machines.row(name)?.is_down == false
    :up(name) => @machines.row(name)?.is_down == true
    :period => event.time > @last_marker
  }
}

// The machine that an action is about.
spec fn State.machine_of(self, action: Action) -> Name? {
  match action {
    :add_machine(name, _, _) | :start(_, _, name, _) | :down(name) | :up(name) => name
    :resize(job, _) | :stop(job) => @running.row(job)?.machine
    :period => none
  }
}

// Whether a machine that was `before` is `after` once the event has happened. It's first charged up
// to the event's time as it was, and only then changed.
spec fn takes_effect(event: Event, before: Machine?, after: Machine) -> Bool {
  if event.action is :add_machine(_, capacity, rate) {
    return before is none and after == Machine(capacity, rate, event.time)
  }

  before is some(stored) and stored.at(event.time) returns was and match event.action {
    :start(job, _, _, size) => after.has_started(was, job, size)
    :resize(job, size) => after.has_resized(was, job, size)
    :stop(job) => after.has_stopped(was, job)
    :down(_) => after.has_switched(was) and after.is_down
    :up(_) => after.has_switched(was) and not after.is_down
    :add_machine(_, _, _) | :period => false
  }
}

// Whether a job that started is kept as it was described, and one that stopped is billed what its
// meter read at that time.
spec fn State.has_recorded(self, before: State, event: Event) -> Bool {
  match event.action {
    :start(name, group, machine, size) => @running.row(name) is some(job)
      and (job.group, job.machine, job.size) == (group, machine, size)
      and (job.billed, job.resizes) == (0, 0)
    :stop(name) => before.running.row(name) is some(job)
      and @bills.row(name) is some(bill)
      and (bill.group, bill.machine, bill.stopped) == (job.group, job.machine, event.time)
      and before.credits_at(name, event.time) == bill.charge.total
      and bill.charge.due == bill.charge.total - job.billed
    :add_machine(_, _, _) | :resize(_, _) | :down(_) | :up(_) | :period => true
  }
}

// What a running job's meter will read at `time`, if nothing happens before then.
spec fn State.credits_at(self, job: Name, time: Time) -> Int? {
  stored = try @machines.row(try @running.row(job)?.machine)
  if stored.at(time) returns machine { machine.meter(job)?.credits() } else { none }
}

spec fn State.has_true_statement(self, time: Time) -> Bool {
  every position: Int {
    if @statements.row((time, position)) is some(line) { @bears_out(line, time) }
  }
}

spec fn State.has_closed_period(self, before: State, time: Time) -> Bool {
  // A MACHINE line counts from when the machine was registered, so only this statement's are added.
  machines_jobs =
    reported(@statements, :machines_jobs) - reported(before.statements, :machines_jobs)
  (every job: Name {
    @running.row(job) is none or before.credits_at(job, time) == @billed(job)
  })
    and (every whose: Name? { reported(@statements, :group_dues(whose)) == @charged(whose) })
    and reported(@statements, :group_dues(none)) == machines_jobs
}

// Whether a line of the statement for `time` is true. `dues_add_up` and `interims_add_up` cover the
// dues.
spec fn State.bears_out(self, line: Line, time: Time) -> Bool {
  match line {
    :period(_, to) => to == time
    :machine(name, totals) => @machines.row(name) is some(stored)
      and stored.at(time) returns machine
      and totals == machine.totals()
    :interim(name, group, machine, charge) => @running.row(name) is some(job)
      and (job.group, job.machine) == (group, machine)
      and @credits_at(name, time) == charge.total
    :group(name, account) => @groups.row(name)?.total == account.total
  }
}
