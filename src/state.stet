// The stored data, and what each event does to it.
part periods
part books, consistency, event_rules
part proofs/changes
part proofs/common
part proofs/markers
part proofs/repeats
part proofs/reports
part proofs/stays_consistent
part proofs/sums
part proofs/waivers

import server/saved_state
import server/store
import ./events { Action, Event }
import ./jobs { Bill, Item, RunningJob }
import ./machines {
  Ending, Machine, PastTerms, Reading, Terms, charges_never_fall, charging_ignores_settled,
  pause_changes_nothing,
}
import ./rejection { Rejection }
import ./resources { Resources }
import ./statements { Account, Charge, Line, Page }
import ./units { Name, Time }

const max_machines = 10_000
const max_groups = 100_000
const max_running_jobs = 100_000

pub type Groups = store.Table<Name, Account>
pub type Items = store.Table<(Name, Int), Item, store.OnDisk>
pub type Pages = store.Table<(Int, Int), Page, store.OnDisk>

pub type History = store.Table<(Name, Int), PastTerms, store.OnDisk>

pub type State {
  pub readonly now: Time = 0,  // The time of the latest event.
  pub readonly last_marker: Time = 0,
  pub readonly event_count: Size = 0,
  pub readonly machines: store.Table<Name, Machine> = store.Table(),
  pub readonly running: store.Table<Name, RunningJob> = store.Table(),
  groups: Groups = store.Table(),

  // These keep growing, so they're on disk. An item's key is its job and the time that it began,
  // and a page's is its marker's time and its first line's position. A machine's past terms are
  // numbered from 0, and its present ones are in its own row.
  pub readonly bills: store.Table<Name, Bill, store.OnDisk> = store.Table(),
  pub readonly items: Items = store.Table(),
  pub readonly pages: Pages = store.Table(),
  pub readonly history: History = store.Table(),

  // Older versions saved statements here, a line to a row. Converting them would take many minutes.
  pub readonly old_statements: store.Table<(Int, Int), Line, store.OnDisk> = store.Table(),
}

pub State is store.Tables { old_statements as "statements" }

pub const database = saved_state.Database<State>.new()

pub fn State.new() -> State { State {} }

pub State is saved_state.Stored {
  // This runs after every change, and nothing is saved if a rule is broken.
  fn rules(before: State, after: State, edit tx: saved_state.Tx) {
    tx.guard_rule("time never goes back", after.now >= before.now)

    history_is_fixed = after.bills.all_old_rows(before.bills, _ => false)
      and after.items.all_old_rows(before.items, _ => false)
      and after.pages.all_old_rows(before.pages, _ => false)
      and after.old_statements.all_old_rows(before.old_statements, _ => false)
      and after.history.all_old_rows(before.history, _ => false)
    tx.guard_rule(
      "a bill, a statement or a machine's past is never changed or removed",
      history_is_fixed,
    )

    bills_add_up = after.bills.totals_match(
      before.bills,
      key: bill => bill.machine,
      amount: bill => bill.charge.total,
      totals: after.machines,
      totals_before: before.machines,
      total: machine => machine.settled,
    )
    tx.guard_rule("a machine counts just what its ended jobs were billed", bills_add_up)

    // This isn't checked as the server runs. It's proved of every change, even one added later.
    if not tx.skips_proof {
      proved require if before.is_consistent() { after.is_consistent() }
    }
  }
}

// A rough count of the events, items and statement lines that have ever been saved.
pub fn State.volume(self) -> Int {
  @event_count + @items.size() + @pages.size() * lines_per_page
}

// How many events were accepted, why the next one wasn't, and how many the server now has in all.
pub data Progress { accepted: Size, refusal: Rejection?, event_count: Size }

// `known_count` is how many events the server had, when the sender of these last caught up.
pub fn State.apply_until_refused(
  edit self,
  events: [Event],
  known_count: Size?,
  clock: Moment,
) -> Progress {
  claim if (old self).is_consistent() { @is_consistent() }

  // The events are applied as they were sent, and in order.
  claim before State.apply(_, event) { events.get(State.apply.calls.size) == event }

  // STATUS counts just the events that get OK, and none of those is from the future.
  claim result.accepted <= events.size and @event_count == old @event_count + result.accepted
  claim result.event_count == @event_count
  claim every event in events[..result.accepted] { not event.is_in_future(clock) }

  // A sender that has missed some events can't begin with one that may be among them.
  spec is_doubtful = known_count != old @event_count
    and events.first() is some(first)
    and (old self).may_have_had(first)
  claim if is_doubtful { result.accepted == 0 and identical(self, old self) }

  // Nor with one that has to be refused.
  claim if (old self).is_consistent() and result.accepted > 0 {
    (old self).is_acceptable(events[0])
  }

  // Otherwise it stops only at an event that has to be refused.
  claim (result.refusal is none) == (result.accepted == events.size)
  claim if (old self).is_consistent() and events.get(result.accepted) is some(next) {
    is_doubtful or next.is_in_future(clock) or not @is_acceptable(next)
  }

  // If the first event is new, so are those behind it.
  if known_count != @event_count and events.first() is some(first) and @may_have_had(first) {
    return Progress { accepted: 0, refusal: :maybe_repeat, event_count: @event_count }
  }

  for accepted, event in events {
    {
      event.check_has_happened(clock)
      @apply(event)
    } catch reason {
      return Progress { accepted, refusal: reason, event_count: @event_count }
    }
  }

  Progress { accepted: events.size, refusal: none, event_count: @event_count }
}

// Whether this could be a repeat that `apply` would take for a new event.
fn State.may_have_had(self, event: Event) -> Bool {
  claim if result {
    event.time == @now and event.action is :resize(_, _) | :change(_, _) | :down(_) | :up(_)
  }

  event.time == @now and match event.action {
    :resize(name, _) => @running.get(name) is some(job) and job.last_resize == @now
    :change(name, _) => @in_service(name) is some(machine) and machine.last_change == @now
    :down(name) =>
      @in_service(name) is some(machine) and machine.now == @now and not machine.is_down
    :up(name) => @in_service(name) is some(machine) and machine.now == @now and machine.is_down
    :add_machine(_, _) | :retire(_) | :start(_, _, _, _) | :stop(_, _) | :period => false
  }
}

fn State.in_service(self, name: Name) -> Machine? {
  machine = try @machines.get(name)
  if machine.retired is none { machine } else { none }
}

pub fn State.apply(edit self, event: Event) {
  // **Acceptance.** Every valid event is accepted, and no other.
  claim if (old self).is_consistent() { succeeds == (old self).is_acceptable(event) }
  claim if succeeds { @now == event.time and @event_count == old @event_count + 1 }
  claim if succeeds {
    @last_marker == if event.action is :period { event.time } else { old @last_marker }
  }

  // **The right machine,** and no other, is brought up to the event's time and then changed.
  claim if succeeds and (old self).is_consistent() and event.action is not :period {
    @has_changed_machine(old self, event)
  }

  claim if succeeds and (old self).is_consistent() { @has_recorded(old self, event) }

  // **Statements.** A marker charges every running job up to its time. Each group's dues, over all
  // the statements, then come to what its jobs were charged, and all the groups' dues to the job
  // charges on this statement's MACHINE lines.
  claim if succeeds and (old self).is_consistent() and event.action is :period {
    @has_closed_period(old self, event.time) and @has_true_statement(event.time)
  }

  // **Refusals.** The events before a refused one are saved, so it mustn't leave anything behind.
  claim if fails { identical(self, old self) }

  claim if (old self).is_consistent() { @is_consistent() }

  // **Markers.** A job's total comes from its machine alone, which a marker only reads.
  claim if event.action is :period {
    identical(@machines, old @machines) and identical(@bills, old @bills)
  }

  claim if event.action is :period { differ_only_by_markers(self, old self) }

  Event { time, action } = event
  if time < @now { fail Rejection.out_of_order }

  match action {
    :add_machine(name, terms) => @add_machine(name, Machine(terms, time))
    :change(name, terms) => @change_terms(time, name, terms)
    :retire(name) => @retire(time, name)
    :start(job, group, machine, size) => @start(time, job, group, machine, size)
    :resize(job, size) => @resize(time, job, size)
    :stop(job, ending) => @stop(time, job, ending)
    :down(name) => @change_machine(name, time, machine => machine.go_down())
    :up(name) => @change_machine(name, time, machine => machine.come_up())
    :period => @end_period(time)
  }

  @now = time
  @event_count += 1
  proof {
    if (old self).is_consistent() and action is not :period {
      // These come one at a time, which is much quicker to prove.
      prove (old self).is_acceptable(event)
      prove @has_changed_machine(old self, event)
      prove @has_recorded(old self, event)
      stays_consistent(old self, self, event)
    }
  }
}

// ## Machines

fn State.add_machine(edit self, name: Name, take machine: Machine) {
  if @machines.has(name) { fail Rejection.machine_exists }
  if @machines.size() >= max_machines { fail Rejection.too_many_machines }
  @machines.insert(name, machine)
}

// Returns a copy of the machine, with its jobs charged up to `time`.
fn State.machine_at(self, name: Name, time: Time) -> Machine {
  var machine = @machines.get(name) else fail Rejection.no_such_machine
  machine.advance(time)
  machine
}

fn State.change_machine(
  edit self,
  name: Name,
  time: Time,
  change: fn(edit Machine) fails Rejection,
) {
  var machine = @machine_at(name, time)
  change(edit machine)
  @machines.put(name, machine)
}

fn State.change_terms(edit self, time: Time, name: Name, terms: Terms) {
  spec event = Event { time, action: :change(name, terms) }
  claim if (old self).is_consistent() and time >= @now {
    succeeds == (old self).is_acceptable(event)
  }

  claim if fails { identical(self, old self) }
  claim if succeeds and (old self).tables_agree() { @has_changed_machine(old self, event) }
  claim if succeeds and (old self).tables_agree() {
    @has_recorded_change(old self, time, name, terms)
  }

  claim identical(self, State {
    ..old self,
    machines: @machines,
    running: @running,
    items: @items,
    history: @history,
  })

  var machine = @machine_at(name, time)
  prove if @tables_agree() { @runs_just(name, machine) }
  proof {
    if @tables_agree() { sizes_fit(self, name, machine, terms) }
  }

  if machine.change(terms, @sizes_of_jobs(machine)) is some(past) {
    @history.insert((name, machine.changes - 1), past)
    @end_items_on(machine, past.terms)
  }

  @machines.put(name, machine)
}

fn State.sizes_of_jobs(self, machine: Machine) -> List<Resources> {
  claim result == @sizes_on(machine)

  machine.meters.map(
    meter => @running.get(meter.job)?.size else panic("each job on a machine is running")
  )
}

// Ends the item of each job on a machine that has just changed, and begins the next.
fn State.end_items_on(edit self, machine: Machine, old_terms: Terms) {
  claim identical(self, State { ..old self, running: @running, items: @items })
  claim if machine.has_distinct_jobs() { @has_ended_items(old self, machine, old_terms) }

  // An item that's dropped for taking no time has no credits.
  spec is_in_step = machine.has_distinct_jobs() and every name: Name {
    if machine.reading_of(name) is some(end) and (old @running).row(name) is some(job) {
      job.item_start.time != end.time or job.item_start.credits == end.credits
    }
  }

  claim if is_in_step { @has_itemized(old self) }

  for done, (name, reading) in machine.readings() {
    invariant identical(self, State { ..old self, running: @running, items: @items })
    invariant if is_in_step { @has_itemized(old self) }
    invariant @running.size() == old @running.size()
    invariant if machine.has_distinct_jobs() {
      every other: Name {
        @has_followed_change(
          old self,
          other,
          if machine.meters[..done].any(meter => meter.job == other) {
            machine.reading_of(other)
          } else {
            none
          },
          old_terms,
        )
      }
    }

    var job = @running.get(name) else panic("each job on a machine is running")
    if job.follow_change(reading, old_terms) is some(item) {
      @items.insert((name, item.from), item)
    }

    @running.put(name, job)
  }
}

fn State.retire(edit self, time: Time, name: Name) {
  spec event = Event { time, action: :retire(name) }
  claim if (old self).is_consistent() and time >= @now {
    succeeds == (old self).is_acceptable(event)
  }

  claim if fails { identical(self, old self) }
  claim if succeeds { @has_changed_machine(old self, event) }
  claim identical(self, State { ..old self, machines: @machines })

  proof {
    if @tables_agree() and @machines.row(name) is some(stored) { is_busy(self, name, stored) }
  }

  @change_machine(name, time, machine => machine.retire())
}

// ## Jobs

fn State.running_job(self, name: Name) -> RunningJob {
  if @running.get(name) is some(job) { return job }
  if @bills.has(name) { fail Rejection.job_ended }
  fail Rejection.no_such_job
}

fn State.start(
  edit self,
  time: Time,
  name: Name,
  group: Name,
  machine_name: Name,
  size: Resources,
) {
  spec event = Event { time, action: :start(name, group, machine_name, size) }
  claim if (old self).is_consistent() and time >= @now {
    succeeds == (old self).is_acceptable(event)
  }

  claim if fails { identical(self, old self) }
  claim if succeeds and (old self).tables_agree() { @has_changed_machine(old self, event) }
  claim if succeeds and (old self).tables_agree() {
    @has_recorded_start(old self, time, name, group, machine_name, size)
  }

  if @running.has(name) { fail Rejection.job_running }
  if @bills.has(name) { fail Rejection.job_ended }
  if @running.size() >= max_running_jobs { fail Rejection.too_many_jobs }
  is_new_group = not @groups.has(group)
  if is_new_group and @groups.size() >= max_groups { fail Rejection.too_many_groups }
  var machine = @machine_at(machine_name, time)
  machine.start(name, size)

  if is_new_group { @groups.insert(group, Account {}) }
  @running.insert(name, RunningJob(group, machine_name, size, machine.reading(name)))
  @machines.put(machine_name, machine)
}

fn State.resize(edit self, time: Time, name: Name, size: Resources) {
  spec event = Event { time, action: :resize(name, size) }
  claim if (old self).is_consistent() and time >= @now {
    succeeds == (old self).is_acceptable(event)
  }

  claim if fails { identical(self, old self) }
  claim if succeeds and (old self).tables_agree() { @has_changed_machine(old self, event) }
  claim if succeeds and (old self).tables_agree() {
    @has_recorded_resize(old self, time, name, size)
  }

  var job = @running_job(name)
  var machine = @machine_at(job.machine, time)
  machine.resize(name, size)
  ended_item = job.resize(size, machine.reading(name), machine.terms())

  if ended_item is some(item) { @items.insert((name, item.from), item) }
  @machines.put(job.machine, machine)
  @running.put(name, job)
}

fn State.stop(edit self, time: Time, name: Name, ending: Ending) {
  spec event = Event { time, action: :stop(name, ending) }
  claim if (old self).is_consistent() and time >= @now {
    succeeds == (old self).is_acceptable(event)
  }

  claim if fails { identical(self, old self) }
  claim if succeeds and (old self).tables_agree() { @has_changed_machine(old self, event) }
  claim if succeeds and (old self).tables_agree() {
    @has_recorded_stop(old self, time, name, ending)
  }

  var job = @running_job(name)
  var machine = @machine_at(job.machine, time)
  reading = machine.reading(name)
  machine.stop(name, ending)

  if job.end_item(reading, machine.terms()) is some(item) { @items.insert((name, item.from), item) }
  bill = job.final_bill(machine, reading, ending)
  @charge_group(job.group, bill.charge)
  @bills.insert(name, bill)
  @running.remove(name)
  @machines.put(job.machine, machine)
}

fn State.charge_group(edit self, group: Name, charge: Charge) {
  claim identical(self, State { ..old self, groups: @groups })
  claim @groups.differs_only_at(old @groups, group)
  claim (old @groups).row(group) is some(was)
    and @groups.row(group)?.total == was.total + charge.due
  claim every whose: Name? {
    pending(@groups, whose) == pending(old @groups, whose) + part_for(whose, group, charge.due)
  }

  account = @groups.get(group) else panic("a group is added when its first job starts")
  @groups.put(group, account.plus(charge))
}
