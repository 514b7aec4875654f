// The stored data, and what each event does to it.
import server/saved_state
import server/store
import ./events { Event }
import ./machines { Machine }
import ./rejection { Rejection }
import ./units { Name, Time }

const max_machines = 10_000

pub type State {
  pub readonly now: Time = 0,  // The time of the latest event.
  pub readonly event_count: Size = 0,
  pub readonly machines: store.Table<Name, Machine> = store.Table(),
}

pub State is store.Tables

pub const database = saved_state.Database<State>.new()

pub fn State.new() -> State { State {} }

pub State is saved_state.Stored {
  // This runs after every change, and nothing is saved if a rule is broken.
  fn rules(before: State, after: State, edit tx: saved_state.Tx) {
    tx.guard_rule("time never goes back", after.now >= before.now)
  }
}

pub fn State.apply(edit self, event: Event) {
  Event { time, action } = event
  if time < @now { fail Rejection.out_of_order }

  match action {
    :add_machine(name, capacity, rate) => @add_machine(name, Machine(capacity, rate, time))
  }

  @now = time
  @event_count += 1
}

fn State.add_machine(edit self, name: Name, take machine: Machine) {
  if @machines.has(name) { fail Rejection.machine_exists }
  if @machines.size() >= max_machines { fail Rejection.too_many_machines }
  @machines.insert(name, machine)
}
