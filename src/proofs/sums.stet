// Lemmas that add up a table a machine at a time, or a meter at a time.
part of state

spec fn are_distinct(names: [Name]) -> Bool {
  every i in 0..names.size {
    every j in 0..i { names[i] != names[j] }
  }
}

// A sum can be taken a name at a time, if each item that counts has one of the names.
proof fn sum_by_name<T: Exact>(xs: [T], names: [Name], name_of: fn(T) -> Name, f: fn(T) -> Int) {
  require are_distinct(names), every x in xs { f(x) == 0 or names.has(name_of(x)) }
  claim xs.sum(f) == names.sum(name => xs.sum(x => if name_of(x) == name { f(x) } else { 0 }))

  sum_by_rows_or_columns(
    names,
    xs,
    (name, x) => if name_of(x) == name { f(x) } else { 0 },
    name => xs.sum(x => if name_of(x) == name { f(x) } else { 0 }),
    f,
  )
}

proof fn sum_by_key<V>(rows: SpecMap<Name, V>, keys: [Name], f: fn(V) -> Int) {
  require are_distinct(keys)
  require every entry in rows.entry_list() { f(entry.value) == 0 or keys.has(entry.key) }
  claim rows.entry_list().sum(entry => f(entry.value))
    == keys.sum(key => if rows.get(key) is some(row) { f(row) } else { 0 })

  entries = rows.entry_list()
  sum_by_name(entries, keys, entry => entry.key, entry => f(entry.value))
}

proof fn sum_by_machine(state: State, names: [Name]) {
  require state.jobs_have_meters(), are_distinct(names)
  require every name: Name { state.machines.row(name) is none or names.has(name) }
  claim names.sum(name => state.charged_on(name))
    == state.machines.sum(machine => machine.settled) + state.running.sum(job => job.billed)

  jobs = state.running.contents().entry_list()
  prove every entry in jobs { state.running.row(entry.key) == entry.value }
  sum_by_name(jobs, names, entry => entry.value.machine, entry => entry.value.billed)
  prove every name in names {
    state.billed_on(name)
      == jobs.sum(entry => if entry.value.machine == name { entry.value.billed } else { 0 })
  }

  sum_same(
    names,
    name => state.billed_on(name),
    name => jobs.sum(entry => if entry.value.machine == name { entry.value.billed } else { 0 }),
  )
  prove state.running.sum(job => job.billed) == jobs.sum(entry => entry.value.billed)
  prove names.sum(name => state.billed_on(name)) == state.running.sum(job => job.billed)

  machines = state.machines.contents()
  prove every entry in machines.entry_list() { state.machines.row(entry.key) == entry.value }
  sum_by_key(machines, names, machine => machine.settled)
  prove every name in names { machines.get(name) == state.machines.row(name) }
  sum_same(
    names,
    name => state.machines.row(name)?.settled else 0,
    name => if machines.get(name) is some(row) { row.settled } else { 0 },
  )
  prove state.machines.sum(machine => machine.settled)
    == machines.entry_list().sum(entry => entry.value.settled)
  prove names.sum(name => state.machines.row(name)?.settled else 0)
    == state.machines.sum(machine => machine.settled)
}

proof fn charged_in_all(state: State) {
  claim state.charged(none)
    == state.bills.sum(bill => bill.charge.total) + state.running.sum(job => job.billed)

  prove state.bills.sum(bill => bill.charge.total)
    == state.bills.contents().entry_list().sum(entry => entry.value.charge.total)
  prove state.running.sum(job => job.billed)
    == state.running.contents().entry_list().sum(entry => entry.value.billed)
  prove state.bills.sum(bill => part_for(none, bill.group, bill.charge.total))
    == state.bills.contents()
      .entry_list()
      .sum(entry => part_for(none, entry.value.group, entry.value.charge.total))
  prove state.running.sum(job => part_for(none, job.group, job.billed))
    == state.running.contents()
      .entry_list()
      .sum(entry => part_for(none, entry.value.group, entry.value.billed))
}

proof fn sum_by_meter(state: State, machine_name: Name, machine: Machine) {
  require state.runs_just(machine_name, machine)
  require every meter in machine.meters { state.billed(meter.job) == meter.credits() }
  claim state.billed_on(machine_name) == machine.meters.sum(meter => meter.credits())

  jobs = state.running.contents()
  names = machine.meters.map(meter => meter.job)
  prove every entry in jobs.entry_list() { state.running.row(entry.key) == entry.value }
  sum_by_key(jobs, names, job => if job.machine == machine_name { job.billed } else { 0 })
  prove state.billed_on(machine_name) == names.sum(name => state.billed(name))
}
