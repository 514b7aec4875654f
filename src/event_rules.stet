// When an event has to be accepted, and what it then does. Only proofs use this.
part of state

// The limits are README.md's, written out again so that a slip in a constant is noticed.
spec fn State.is_acceptable(self, event: Event) -> Bool {
  event.time >= @now and match event.action {
    :add_machine(name, _) => @machines.row(name) is none and @machines.size() < 10_000
    :change(name, terms) => @machines.row(name) is some(machine)
      and machine.retired is none
      and (terms == machine.terms() or machine.changes < 10_000)
      and every job_name: Name {
        if @running.row(job_name) is some(job) and job.machine == name {
          job.size.fits(terms.capacity)
        }
      }
    :retire(name) => @machines.row(name) is some(machine)
      and machine.retired is none
      and every job: Name { @running.row(job)?.machine != name }
    :start(job, group, machine_name, size) => @running.row(job) is none
      and @bills.row(job) is none
      and @running.size() < 100_000
      and (@groups.row(group) is not none or @groups.size() < 100_000)
      and @machines.row(machine_name) is some(machine)
      and machine.retired is none
      and size.fits(machine.capacity)
      and machine.meters.size < 1_000
    :resize(name, size) => @running.row(name) is some(job)
      and (size == job.size or job.resizes < 10_000)
      and @machines.row(job.machine) is some(machine)
      and size.fits(machine.capacity)
    :stop(job, _) => @running.row(job) is not none
    :down(name) =>
      @machines.row(name) is some(machine) and machine.retired is none and not machine.is_down
    :up(name) =>
      @machines.row(name) is some(machine) and machine.retired is none and machine.is_down
    :period => event.time > @last_marker
  }
}

// The machine that an action is about.
spec fn State.machine_of(self, action: Action) -> Name? {
  match action {
    :add_machine(name, _)
      | :change(name, _)
      | :retire(name)
      | :start(_, _, name, _)
      | :down(name)
      | :up(name) => name
    :resize(job, _) | :stop(job, _) => @running.row(job)?.machine
    :period => none
  }
}

spec fn State.has_changed_machine(self, before: State, event: Event) -> Bool {
  before.machine_of(event.action) is some(name)
    and @machines.differs_only_at(before.machines, name)
    and @machines.row(name) is some(machine)
    and before.takes_effect(event, before.machines.row(name), machine)
}

// Whether a machine that was `before` is `after` once the event has happened. It's first charged up
// to the event's time as it was, and only then changed.
spec fn State.takes_effect(self, event: Event, before: Machine?, after: Machine) -> Bool {
  if event.action is :add_machine(_, terms) {
    return before is none and after == Machine(terms, event.time)
  }

  before is some(stored) and stored.at(event.time) returns was and match event.action {
    :change(_, terms) => after.has_changed(was, terms, @sizes_on(was))
    :retire(_) => after.has_retired(was)
    :start(job, _, _, size) => after.has_started(was, job, size)
    :resize(job, size) => after.has_resized(was, job, size)
    :stop(job, ending) => after.has_stopped(was, job, ending)
    :down(_) => after.has_switched(was) and after.is_down
    :up(_) => after.has_switched(was) and not after.is_down
    :add_machine(_, _) | :period => false
  }
}

spec fn State.sizes_on(self, machine: Machine) -> [Resources] {
  machine.meters.map(meter => @running.row(meter.job)?.size
    else Resources { processors: 0, memory: 0, accelerators: 0 })
}

// Whether the event's jobs, and no others, have had their rows, their items and their bills brought
// up to date.
spec fn State.has_recorded(self, before: State, event: Event) -> Bool {
  opaque
  (event.action is :change(_, _) or identical(@history, before.history)) and match event.action {
    :change(name, terms) => @has_recorded_change(before, event.time, name, terms)
    :start(name, group, machine, size) =>
      @has_recorded_start(before, event.time, name, group, machine, size)
    :resize(name, size) => @has_recorded_resize(before, event.time, name, size)
    :stop(name, ending) => @has_recorded_stop(before, event.time, name, ending)
    :add_machine(_, _) | :retire(_) | :down(_) | :up(_) =>
      identical(self, State { ..before, machines: @machines, now: @now, event_count: @event_count })
    :period => true
  }
}

spec fn State.has_recorded_change(
  self,
  before: State,
  time: Time,
  name: Name,
  terms: Terms,
) -> Bool {
  before.machines.row(name) is some(stored)
    and stored.at(time) returns was
    and identical(@bills, before.bills)
    and identical(@groups, before.groups)
    and match was.terms_ended_by(terms) {
      none => identical(@running, before.running)
        and identical(@items, before.items)
        and identical(@history, before.history)
      some(past) => @history.differs_only_at(before.history, (name, was.changes))
        and @history.row((name, was.changes)) == past
        and @has_ended_items(before, was, past.terms)
        and @has_itemized(before)
    }
}

spec fn State.has_ended_items(self, before: State, machine: Machine, old_terms: Terms) -> Bool {
  @running.size() == before.running.size() and every name: Name {
    @has_followed_change(before, name, machine.reading_of(name), old_terms)
  }
}

// Whether the job has begun a new item at `reading`, and has ended the one on the old terms. With
// no reading, it's left alone.
spec fn State.has_followed_change(
  self,
  before: State,
  name: Name,
  reading: Reading?,
  old_terms: Terms,
) -> Bool {
  end = reading
    else return @running.row(name) == before.running.row(name)
      and every from: Int { @items.row((name, from)) == before.items.row((name, from)) }

  before.running.row(name) is some(was)
    and @running.row(name) is some(job)
    and job.has_followed(was, end, old_terms)
    and has_ended_item(@items, before.items, name, was, end, old_terms)
}

// Whether the job has one more item, for its time up to `end`, unless that was no time at all. Its
// other items are as they were.
spec fn has_ended_item(
  items: Items,
  before: Items,
  name: Name,
  job: RunningJob,
  end: Reading,
  terms: Terms,
) -> Bool {
  every from: Int {
    if from == job.item_start.time and from != end.time {
      items.row((name, from)) is some(item) and item.covers(job, end, terms)
    } else {
      items.row((name, from)) == before.row((name, from))
    }
  }
}

spec fn State.has_recorded_start(
  self,
  before: State,
  time: Time,
  name: Name,
  group: Name,
  machine: Name,
  size: Resources,
) -> Bool {
  @running.differs_only_at(before.running, name)
    and @running.row(name) is some(job)
    and (job.group, job.machine, job.size, job.started) == (group, machine, size, time)
    and (job.billed, job.resizes) == (0, 0)
    and job.last_resize is none
    and job.first_terms is none
    and @machines.row(machine)?.reading_of(name) == job.item_start
    and @groups.differs_only_at(before.groups, group)
    and @groups.row(group) == (before.groups.row(group) else Account {})
    and identical(@bills, before.bills)
    and identical(@items, before.items)
}

spec fn State.has_recorded_resize(
  self,
  before: State,
  time: Time,
  name: Name,
  size: Resources,
) -> Bool {
  before.running.row(name) is some(was)
    and before.machines.row(was.machine) is some(machine)
    and before.reading_at(name, time) is some(reading)
    and @running.differs_only_at(before.running, name)
    and @running.row(name) is some(job)
    and (job.group, job.machine, job.started, job.billed, job.first_terms)
      == (was.group, was.machine, was.started, was.billed, was.first_terms)
    and job.size == size
    and job.last_resize == time
    and identical(@bills, before.bills)
    and identical(@groups, before.groups)
    and if size == was.size {
      (job.item_start, job.resizes) == (was.item_start, was.resizes)
        and identical(@items, before.items)
    } else {
      (job.item_start, job.resizes) == (reading, was.resizes + 1)
        and @items.differs_only_at(before.items, (name, was.item_start.time))
        and has_ended_item(@items, before.items, name, was, reading, machine.terms())
    }
}

spec fn State.has_recorded_stop(
  self,
  before: State,
  time: Time,
  name: Name,
  ending: Ending,
) -> Bool {
  before.running.row(name) is some(job)
    and before.machines.row(job.machine) is some(machine)
    and before.reading_at(name, time) is some(reading)
    and @running.differs_only_at(before.running, name)
    and @running.row(name) is none
    and @bills.differs_only_at(before.bills, name)
    and @bills.row(name) is some(bill)
    and (bill.group, bill.machine, bill.started, bill.stopped)
      == (job.group, job.machine, job.started, time)
    and Terms { capacity: bill.capacity, rate: bill.rate } == (job.first_terms else machine.terms())
    and match ending {
      :charged => bill.charge.total == reading.credits and bill.waived is none
      :waived => bill.charge.total == 0 and bill.waived == reading.credits
    }
    and bill.charge.due == bill.charge.total - job.billed
    and @items.differs_only_at(before.items, (name, job.item_start.time))
    and has_ended_item(@items, before.items, name, job, reading, machine.terms())
    and @groups.differs_only_at(before.groups, job.group)
    and before.groups.row(job.group) is some(was)
    and @groups.row(job.group) is some(account)
    and account.total == was.total + bill.charge.due
    and account.due == was.due + bill.charge.due
}

spec fn State.has_true_statement(self, time: Time) -> Bool {
  every position: Int {
    if @pages.row((time, position)) is some(page) {
      every line in page.lines { @bears_out(line, time) }
    }
  }
}

spec fn State.has_closed_period(self, before: State, time: Time) -> Bool {
  // A MACHINE line counts from when the machine was registered, so only this statement's are added.
  machines_jobs = sum_in_pages(@pages, :machines_jobs) - sum_in_pages(before.pages, :machines_jobs)
  (every job: Name {
    @running.row(job) is none or before.credits_at(job, time) == @billed(job)
  })
    and (every whose: Name? { @sum_in_statements(:group_dues(whose)) == @charged(whose) })
    and @sum_in_statements(:group_dues(none)) == machines_jobs
}

// Whether a line of the statement for `time` is true. `dues_add_up` and `interims_add_up` cover the
// dues.
spec fn State.bears_out(self, line: Line, time: Time) -> Bool {
  match line {
    :period(_, to) => to == time
    :machine(name, totals) => @machines.row(name) is some(stored)
      and stored.at(time) returns machine
      and totals == machine.totals()
    :interim(name, group, machine, charge) => @running.row(name) is some(job)
      and (job.group, job.machine) == (group, machine)
      and @credits_at(name, time) == charge.total
    :group(name, account) => @groups.row(name)?.total == account.total
  }
}
