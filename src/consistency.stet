// How the tables agree with each other. It's true of a new server, and every event keeps it true.
// Only proofs use it.
part of state

spec fn State.is_consistent(self) -> Bool {
  @nothing_is_ahead()
    and @tables_agree()
    and @histories_are_whole()
    and @costs_add_up()
    and @is_never_overbilled(@now)
    and @items_add_up()
    and @interims_add_up()
    and @settled_adds_up()
    and @dues_add_up()
    and @group_totals_add_up()
}

pub proof fn new_state_is_consistent() { claim State.new().is_consistent() }

spec fn State.nothing_is_ahead(self) -> Bool {
  @last_marker <= @now
    and (every name: Name {
      if @machines.row(name) is some(machine) { machine.now <= @now }
    })
    and every key: (Int, Int) {
      if @pages.row(key) is not none { key.0 <= @last_marker }
    }
}

spec fn State.tables_agree(self) -> Bool {
  @meters_have_jobs() and @jobs_have_meters() and @items_have_jobs()
}

// Each meter on a machine is that of a different job, which runs there.
spec fn State.meters_have_jobs(self) -> Bool {
  every machine_name: Name {
    if @machines.row(machine_name) is some(machine) {
      machine.has_distinct_jobs() and every name: Name {
        if machine.meter(name) is not none { @running.row(name)?.machine == machine_name }
      }
    }
  }
}

// Each running job has a meter and an account, and no bill yet.
spec fn State.jobs_have_meters(self) -> Bool {
  every name: Name {
    if @running.row(name) is some(job) {
      @machines.row(job.machine) is some(machine)
        and machine.meter(name) is some(meter)
        and job.matches(machine, meter)
        and @groups.row(job.group) is not none
        and @bills.row(name) is none
    }
  }
}

// No job has been charged more than its meter reads at `time`.
spec fn State.is_never_overbilled(self, time: Time) -> Bool {
  every name: Name {
    if @running.row(name) is some(job) {
      @credits_at(name, time) is some(credits) and job.billed <= credits
    }
  }
}

// Each item is an ended job's, or began before a running job's current item.
spec fn State.items_have_jobs(self) -> Bool {
  every key: (Name, Int) {
    if @items.row(key) is not none {
      @bills.row(key.0) is not none
        or (@running.row(key.0) is some(job) and key.1 < job.item_start.time)
    }
  }
}

// A machine has past terms for each change, and no others. They run from its registration to its
// present terms, with no gap or overlap.
spec fn State.histories_are_whole(self) -> Bool {
  (every key: (Name, Int) {
    match @history.row(key) {
      some(past) => @machines.row(key.0) is some(machine)
        and 0 <= key.1 < machine.changes
        and @terms_began(key.0, key.1) == past.from
        and past.from <= past.to
      none => not (@machines.row(key.0) is some(machine) and 0 <= key.1 < machine.changes)
    }
  })
    and every name: Name {
      if @machines.row(name) is some(machine) {
        @terms_began(name, machine.changes) == machine.terms_since
      }
    }
}

// When the terms before these ended, or the machine was registered.
spec fn State.terms_began(self, name: Name, number: Size) -> Time? {
  if number == 0 { @machines.row(name)?.since } else { @history.row((name, number - 1))?.to }
}

// ## Partway through a marker

// Whether all that has changed is how much the running jobs and their groups have been charged.
spec fn State.differs_only_in_charges(self, before: State) -> Bool {
  identical(self, State { ..before, running: @running, groups: @groups })
    and @running.size() == before.running.size()
    and (every name: Name {
      @running.row(name)?.unbilled() == before.running.row(name)?.unbilled()
    })
    and have_same_group_names(@groups, before.groups)
}

// Whether the jobs that run on the named machine are just those that `machine` has meters for.
spec fn State.runs_just(self, machine_name: Name, machine: Machine) -> Bool {
  machine.has_distinct_jobs() and every name: Name {
    (machine.meter(name) is not none) == (@running.row(name)?.machine == machine_name)
  }
}
