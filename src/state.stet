// The stored data, and what each event does to it.
import server/saved_state
import server/store
import ./events { Event }
import ./jobs { Bill, Item, RunningJob }
import ./machines { Machine }
import ./rejection { Rejection }
import ./resources { Resources }
import ./units { Name, Time }

const max_machines = 10_000
const max_running_jobs = 100_000

pub type State {
  pub readonly now: Time = 0,  // The time of the latest event.
  pub readonly event_count: Size = 0,
  pub readonly machines: store.Table<Name, Machine> = store.Table(),
  pub readonly running: store.Table<Name, RunningJob> = store.Table(),

  // These keep growing, so they're on disk. An item's key is its job and the time that it began.
  pub readonly bills: store.Table<Name, Bill, store.OnDisk> = store.Table(),
  pub readonly items: store.Table<(Name, Int), Item, store.OnDisk> = store.Table(),
}

pub State is store.Tables

pub const database = saved_state.Database<State>.new()

pub fn State.new() -> State { State {} }

pub State is saved_state.Stored {
  // This runs after every change, and nothing is saved if a rule is broken.
  fn rules(before: State, after: State, edit tx: saved_state.Tx) {
    tx.guard_rule("time never goes back", after.now >= before.now)

    history_is_fixed = after.bills.all_old_rows(before.bills, _ => false)
      and after.items.all_old_rows(before.items, _ => false)
    tx.guard_rule("a bill is never changed or removed", history_is_fixed)
  }
}

pub fn State.apply(edit self, event: Event) {
  Event { time, action } = event
  if time < @now { fail Rejection.out_of_order }

  match action {
    :add_machine(name, capacity, rate) => @add_machine(name, Machine(capacity, rate, time))
    :start(job, group, machine, size) => @start(time, job, group, machine, size)
    :resize(job, size) => @resize(time, job, size)
    :stop(job) => @stop(time, job)
    :down(name) => @change_machine(name, time, machine => machine.go_down())
    :up(name) => @change_machine(name, time, machine => machine.come_up())
  }

  @now = time
  @event_count += 1
}

// ## Machines

fn State.add_machine(edit self, name: Name, take machine: Machine) {
  if @machines.has(name) { fail Rejection.machine_exists }
  if @machines.size() >= max_machines { fail Rejection.too_many_machines }
  @machines.insert(name, machine)
}

// Returns a copy of the machine, with its jobs charged up to `time`.
fn State.machine_at(self, name: Name, time: Time) -> Machine {
  var machine = @machines.get(name) else fail Rejection.no_such_machine
  machine.advance(time)
  machine
}

fn State.change_machine(
  edit self,
  name: Name,
  time: Time,
  change: fn(edit Machine) fails Rejection,
) {
  var machine = @machine_at(name, time)
  change(edit machine)
  @machines.put(name, machine)
}

// ## Jobs

fn State.running_job(self, name: Name) -> RunningJob {
  if @running.get(name) is some(job) { return job }
  if @bills.has(name) { fail Rejection.job_ended }
  fail Rejection.no_such_job
}

fn State.start(
  edit self,
  time: Time,
  name: Name,
  group: Name,
  machine_name: Name,
  size: Resources,
) {
  if @running.has(name) { fail Rejection.job_running }
  if @bills.has(name) { fail Rejection.job_ended }
  if @running.size() >= max_running_jobs { fail Rejection.too_many_jobs }
  var machine = @machine_at(machine_name, time)
  machine.start(name, size)

  @running.insert(name, RunningJob(group, machine_name, size, machine.reading(name)))
  @machines.put(machine_name, machine)
}

fn State.resize(edit self, time: Time, name: Name, size: Resources) {
  var job = @running_job(name)
  var machine = @machine_at(job.machine, time)
  machine.resize(name, size)
  ended_item = job.resize(size, machine.reading(name))

  if ended_item is some(item) { @items.insert((name, item.from), item) }
  @machines.put(job.machine, machine)
  @running.put(name, job)
}

fn State.stop(edit self, time: Time, name: Name) {
  var job = @running_job(name)
  var machine = @machine_at(job.machine, time)
  reading = machine.reading(name)
  machine.stop(name)

  if job.end_item(reading) is some(item) { @items.insert((name, item.from), item) }
  @bills.insert(name, job.final_bill(machine, reading))
  @running.remove(name)
  @machines.put(job.machine, machine)
}
