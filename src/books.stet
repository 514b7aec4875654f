// How the money in the tables adds up. It does on a new server, and every event keeps it so. Only
// proofs use this.
part of state

// ## Statements

// Something on the lines of statements that can be added up.
type Column = machines_jobs | interim_dues(job: Name) | group_dues(whose: Name?)

spec fn amount_in(line: Line, column: Column) -> Int {
  match (line, column) {
    (:machine(_, totals), :machines_jobs) => totals.jobs
    (:interim(job, _, _, charge), :interim_dues(wanted)) if job == wanted => charge.due
    (:group(group, account), :group_dues(whose)) => part_for(whose, group, account.due)
    else => 0
  }
}

spec fn sum_in(lines: [Line], column: Column) -> Int { lines.sum(line => amount_in(line, column)) }

// This leaves out the statements that older builds saved, which have no pages.
spec fn sum_in_pages(pages: Pages, column: Column) -> Int {
  pages.sum(page => sum_in(page.lines, column))
}

// The sum over all the statements that there have been, including those.
spec fn State.sum_in_statements(self, column: Column) -> Int {
  @old_statements.sum(line => amount_in(line, column)) + sum_in_pages(@pages, column)
}

// ## Bills

spec fn itemized(items: Items, job: Name) -> Int {
  items.entries().sum(((key, item)) => if key.0 == job { item.credits } else { 0 })
}

// A bill's items add up to its total, or to what was waived. A running job's add up to its charge
// when its current item began.
spec fn State.items_add_up(self) -> Bool {
  every job: Name {
    itemized(@items, job) == match @bills.row(job) {
      some(bill) => bill.waived else bill.charge.total
      none => @running.row(job)?.item_start.credits else 0
    }
  }
}

// Whether the items that have ended since `before` add up to what their jobs ran up in them, and
// nobody has been charged.
spec fn State.has_itemized(self, before: State) -> Bool {
  (every job: Name {
    itemized(@items, job) - itemized(before.items, job)
      == (@running.row(job)?.item_start.credits else 0)
        - (before.running.row(job)?.item_start.credits else 0)
  }) and every whose: Name? { @charged(whose) == before.charged(whose) }
}

// A job's interim dues, and then the due on its bill, add up to its total.
spec fn State.interims_add_up(self) -> Bool {
  every job: Name {
    @sum_in_statements(:interim_dues(job)) == match @bills.row(job) {
      some(bill) => bill.charge.total - bill.charge.due
      none => @billed(job)
    }
  }
}

spec fn State.billed(self, job: Name) -> Int { @running.row(job)?.billed else 0 }

// What the machines count for their ended jobs is the sum of the bills.
spec fn State.settled_adds_up(self) -> Bool {
  @machines.sum(machine => machine.settled) == @bills.sum(bill => bill.charge.total)
}

// ## Machines

// Each rate that a machine has left, times the seconds that it was in force.
spec fn past_cost(history: History, machine: Name) -> Int {
  history.entries().sum(((key, past)) => if key.0 == machine {
    past.terms.rate * (past.to - past.from)
  } else {
    0
  })
}

spec fn State.costs_add_up(self) -> Bool {
  every name: Name {
    past_cost(@history, name) == (@machines.row(name)?.earlier_cost() else 0)
  }
}

// ## Groups

// These sums are for one group, or for all of them if `whose` is none.
spec fn part_for(whose: Name?, group: Name, amount: Int) -> Int {
  if whose is none or whose == group { amount } else { 0 }
}

// What jobs have been charged, in their bills or, while they run, at markers.
spec fn State.charged(self, whose: Name?) -> Int {
  @bills.sum(bill => part_for(whose, bill.group, bill.charge.total))
    + @running.sum(job => part_for(whose, job.group, job.billed))
}

// What groups owe, and haven't yet had on a statement.
spec fn pending(groups: Groups, whose: Name?) -> Int {
  groups.entries().sum(((group, account)) => part_for(whose, group, account.due))
}

// Each credit that a job is charged is on one statement for its group, or is waiting for the next.
spec fn State.dues_add_up(self) -> Bool {
  every whose: Name? {
    @sum_in_statements(:group_dues(whose)) + pending(@groups, whose) == @charged(whose)
  }
}

spec fn State.group_totals_add_up(self) -> Bool {
  every group: Name { (@groups.row(group)?.total else 0) == @charged(group) }
}

// ## Partway through a marker

// Whether each group's account has gone up by just what its jobs were charged since `before`.
spec fn State.accounts_follow_charges(self, before: State) -> Bool {
  (every whose: Name? {
    pending(@groups, whose) - pending(before.groups, whose)
      == @charged(whose) - before.charged(whose)
  })
    and every group: Name {
      (@groups.row(group)?.total else 0) - (before.groups.row(group)?.total else 0)
        == @charged(group) - before.charged(group)
    }
}

// Whether the lines that were added since `before` have each job's new charge, and debit no group.
spec fn State.lines_follow_charges(self, before: State, lines: [Line], earlier: [Line]) -> Bool {
  (every job: Name {
    sum_in(lines, :interim_dues(job)) - sum_in(earlier, :interim_dues(job))
      == @billed(job) - before.billed(job)
  })
    and every whose: Name? {
      sum_in(lines, :group_dues(whose)) == sum_in(earlier, :group_dues(whose))
    }
}

// What the jobs that are running on one machine have been charged at markers.
spec fn State.billed_on(self, machine: Name) -> Int {
  @running.sum(job => if job.machine == machine { job.billed } else { 0 })
}

// The same, plus the bills of the jobs that have ended there.
spec fn State.charged_on(self, machine: Name) -> Int {
  (@machines.row(machine)?.settled else 0) + @billed_on(machine)
}

spec fn State.has_billed_only_on(self, before: State, machine: Name) -> Bool {
  @running.sum(job => job.billed) - before.running.sum(job => job.billed)
      == @billed_on(machine) - before.billed_on(machine)
    and every other: Name {
      other == machine or @billed_on(other) == before.billed_on(other)
    }
}

// Whether each line that was added is true, and none is a group's.
spec fn State.bears_out_new(self, lines: [Line], earlier: [Line], time: Time) -> Bool {
  every line in lines {
    earlier.has(line) or (line is not :group(_, _) and @bears_out(line, time))
  }
}

// Whether each line that was added is the interim charge of a job on this machine.
spec fn State.has_interims(
  self,
  lines: [Line],
  earlier: [Line],
  machine_name: Name,
  machine: Machine,
) -> Bool {
  every line in lines {
    earlier.has(line)
      or (line is :interim(job, group, on, charge)
        and on == machine_name
        and @running.row(job)?.group == group
        and machine.meter(job)?.credits() == charge.total)
  }
}
