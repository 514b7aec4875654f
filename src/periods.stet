// What a period marker does.
part of state

// Each row takes memory while it's being saved, and then for good in the store's indexes.
const lines_per_page = 200

// Charges each running job up to `time`, and saves the period's statement.
fn State.end_period(edit self, time: Time) {
  claim succeeds == (time != old @last_marker)
  claim if fails { identical(self, old self) } else { @last_marker == time }
  claim identical(self, State {
    ..old self,
    last_marker: @last_marker,
    running: @running,
    groups: @groups,
    pages: @pages,
  })

  claim differ_only_by_markers(self, old self)
  claim if succeeds and (old self).is_consistent() { @has_closed_period(old self, time) }
  claim if succeeds and (old self).is_consistent() and time >= @now { @has_true_statement(time) }
  claim if (old self).tables_agree() { @tables_agree() }
  claim if (old self).tables_agree() and (old self).items_add_up() { @items_add_up() }
  claim if (old self).tables_agree() and (old self).interims_add_up() { @interims_add_up() }
  claim if (old self).dues_add_up() { @dues_add_up() }
  claim if (old self).group_totals_add_up() { @group_totals_add_up() }

  if time == @last_marker { fail Rejection.empty_period }

  var lines: List<Line> = [:period(@last_marker, time)]
  @list_machines(edit lines, time)
  list_groups(edit @groups, edit lines)
  save_statement(edit @pages, time, lines)
  @last_marker = time
  proof charged_in_all(self)
}

// Adds a line for each machine, and an interim charge for each of its jobs.
fn State.list_machines(edit self, edit lines: List<Line>, time: Time) {
  claim @differs_only_in_charges(old self) and @accounts_follow_charges(old self)
  claim @lines_follow_charges(old self, lines, old lines)
  claim if (old self).tables_agree() {
    every job: Name {
      @running.row(job) is none or (old self).credits_at(job, time) == @billed(job)
    }
  }

  claim if (old self).tables_agree() {
    sum_in(lines, :machines_jobs) - sum_in(old lines, :machines_jobs)
      == @machines.sum(machine => machine.settled) + @running.sum(job => job.billed)
  }

  claim if (old self).tables_agree() { (old self).bears_out_new(lines, old lines, time) }

  names = @machines.all().keys()
  for done, machine_name in names {
    invariant @differs_only_in_charges(old self) and @accounts_follow_charges(old self)
    invariant @lines_follow_charges(old self, lines, old lines)
    invariant if (old self).tables_agree() {
      every name: Name {
        if @running.row(name) is some(job) and names[..done].has(job.machine) {
          (old self).credits_at(name, time) == job.billed
        }
      }
    }

    invariant if (old self).tables_agree() {
      every i in done..names.size { @billed_on(names[i]) == (old self).billed_on(names[i]) }
    }

    invariant if (old self).tables_agree() {
      sum_in(lines, :machines_jobs) - sum_in(old lines, :machines_jobs)
        == names[..done].sum(name => (old self).charged_on(name))
          + @running.sum(job => job.billed)
          - (old @running).sum(job => job.billed)
    }

    invariant if (old self).tables_agree() { (old self).bears_out_new(lines, old lines, time) }

    machine = @machine_at(machine_name, time) catch _ { panic("no machine is ahead of the stream") }
    prove if (old self).tables_agree() { @runs_just(machine_name, machine) }
    lines.push(:machine(machine_name, machine.totals()))
    @charge_jobs_on(machine_name, machine, edit lines)
  }

  proof {
    if (old self).tables_agree() { sum_by_machine(old self, names) }
  }
}

fn State.charge_jobs_on(edit self, machine_name: Name, machine: Machine, edit lines: List<Line>) {
  spec is_its_machine = (old self).runs_just(machine_name, machine)
  claim @differs_only_in_charges(old self) and @accounts_follow_charges(old self)
  claim @lines_follow_charges(old self, lines, old lines)
  claim sum_in(lines, :machines_jobs) == sum_in(old lines, :machines_jobs)
  claim if is_its_machine {
    every job: Name {
      @billed(job) == (machine.meter(job)?.credits() else (old self).billed(job))
    }
  }

  claim if is_its_machine { @has_billed_only_on(old self, machine_name) }
  claim if is_its_machine {
    @billed_on(machine_name) == machine.meters.sum(meter => meter.credits())
  }

  claim if is_its_machine {
    (old self).has_interims(lines, old lines, machine_name, machine)
  }

  for done, (name, reading) in machine.readings() {
    invariant @differs_only_in_charges(old self) and @accounts_follow_charges(old self)
    invariant @lines_follow_charges(old self, lines, old lines)
    invariant sum_in(lines, :machines_jobs) == sum_in(old lines, :machines_jobs)
    invariant if is_its_machine { @has_billed_only_on(old self, machine_name) }
    invariant if is_its_machine {
      every i in 0..done {
        @billed(machine.meters[i].job) == machine.meters[i].credits()
      }
    }

    invariant every job: Name {
      machine.meter(job) is not none or @billed(job) == (old self).billed(job)
    }

    invariant if is_its_machine {
      (old self).has_interims(lines, old lines, machine_name, machine)
    }

    var job = @running.get(name) else panic("each job on a machine is running")
    charge = job.charge(reading)
    lines.push(:interim(name, job.group, machine_name, charge))
    @charge_group(job.group, charge)
    @running.put(name, job)
  }

  proof {
    if is_its_machine { sum_by_meter(self, machine_name, machine) }
  }
}

// Adds a line for each group that owes or is owed something new, which then stops being new.
fn list_groups(edit groups: Groups, edit lines: List<Line>) {
  claim have_same_group_names(groups, old groups)
  claim every group: Name {
    if (old groups).row(group) is some(account) {
      groups.row(group) == Account { ..account, due: 0 }
    }
  }

  claim every column: Column {
    sum_in(lines, column)
      == sum_in(old lines, column)
        + if column is :group_dues(whose) { pending(old groups, whose) } else { 0 }
  }

  claim every whose: Name? { pending(groups, whose) == 0 }

  claim every line in lines {
    (old lines).has(line) or (line is :group(name, account) and (old groups).row(name) == account)
  }

  spec accounts = groups.entries()
  for done, (group, account) in groups.all().to_list() {
    invariant every i, (name, was) in accounts {
      groups.row(name) == if i < done { Account { ..was, due: 0 } } else { was }
    }

    invariant every column: Column {
      sum_in(lines, column)
        == sum_in(old lines, column)
          + if column is :group_dues(whose) {
            pending(old groups, whose) - pending(groups, whose)
          } else {
            0
          }
    }

    if account.due == 0 { continue }
    lines.push(:group(group, account))
    groups.put(group, Account { total: account.total, due: 0 })
  }
}

fn save_statement(edit pages: Pages, time: Time, take lines: List<Line>) {
  claim every column: Column {
    sum_in_pages(pages, column) == sum_in_pages(old pages, column) + sum_in(old lines, column)
  }

  claim has_added_pages(pages, old pages, time, old lines, 0)

  // Going from the last page to the first moves each line, and copies none.
  while not lines.is_empty() {
    invariant lines.size <= (old lines).size and lines == (old lines)[..lines.size]
    invariant lines.size % lines_per_page == 0 or lines.size == (old lines).size
    invariant has_added_pages(pages, old pages, time, old lines, lines.size)
    invariant every column: Column {
      sum_in_pages(pages, column) + sum_in(lines, column)
        == sum_in_pages(old pages, column) + sum_in(old lines, column)
    }

    first = (lines.size - 1) / lines_per_page * lines_per_page
    pages.insert((time, first), Page { lines: lines.split_off(first) })
  }
}

// Whether the statement's pages hold its lines from `first` on, and no other page has changed.
spec fn has_added_pages(
  after: Pages,
  before: Pages,
  time: Time,
  lines: [Line],
  first: Int,
) -> Bool {
  every key: (Int, Int) {
    if key.0 == time and first <= key.1 < lines.size and key.1 % lines_per_page == 0 {
      after.row(key) is some(page)
        and page.lines == lines[key.1..min(key.1 + lines_per_page, lines.size)]
    } else {
      after.row(key) == before.row(key)
    }
  }
}
