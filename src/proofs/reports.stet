// The proof that reporting a job's unchanged size, or a machine's unchanged terms, costs nothing.
// Nothing calls these functions.
part of state

// A report that's in order is accepted, however many resizes the job has had. It leaves alone all
// that bills, items and statements are made from, and uses up no resize. At any later time, each
// machine and its meters are just as they would have been without it.
pub fn State.ignores_a_report(
  edit self,
  time: Time,
  name: Name,
  size: Resources,
  later: Time,
) -> ProofOnly<Bool> fails nothing {
  proved require @is_consistent() and @now <= time <= later
  proved require @running.row(name)?.size == size
  claim result

  spec before = self
  if not accepts(edit self, Event { time, action: :resize(name, size) }) {
    return proof_only(false)
  }

  proof machines_ignore_a_report(before, self, time, name, size, later)
  proof_only(
    identical(@bills, before.bills)
      and identical(@items, before.items)
      and identical(@pages, before.pages)
      and identical(@old_statements, before.old_statements)
      and identical(@groups, before.groups)
      and @last_marker == before.last_marker
      and (every job: Name {
        @running.row(job)?.without_last_resize() == before.running.row(job)?.without_last_resize()
      })
      and every machine: Name {
        @machine_by(machine, later) == before.machine_by(machine, later)
      }
  )
}

proof fn machines_ignore_a_report(
  before: State,
  after: State,
  time: Time,
  name: Name,
  size: Resources,
  later: Time,
) {
  require before.jobs_have_meters(), before.running.row(name)?.size == size, time <= later
  require after.has_changed_machine(before, Event { time, action: :resize(name, size) })
  claim every machine: Name {
    after.machine_by(machine, later) == before.machine_by(machine, later)
  }

  if before.running.row(name) is some(job) and before.machines.row(job.machine) is some(stored) {
    if stored.at(time) returns was and after.machines.row(job.machine) is some(resized) {
      same_meter_changes_nothing(was, resized, name, size)
      pause_changes_nothing(stored, time, later)
    }
  }
}

proof fn same_meter_changes_nothing(was: Machine, resized: Machine, job: Name, size: Resources) {
  require resized.has_resized(was, job, size), resized.meter(job) == was.meter(job)
  claim identical(resized, was)
}

// The same holds for a report of a machine that isn't retired, however many changes it has had. Its
// history is left alone too.
pub fn State.ignores_a_machine_report(
  edit self,
  time: Time,
  name: Name,
  terms: Terms,
  later: Time,
) -> ProofOnly<Bool> fails nothing {
  proved require @is_consistent() and @now <= time <= later
  proved require @machines.row(name) is some(stored)
    and stored.terms() == terms
    and stored.retired is none
  claim result

  spec before = self
  if not accepts(edit self, Event { time, action: :change(name, terms) }) {
    return proof_only(false)
  }

  proof machines_ignore_their_report(before, self, time, name, terms, later)
  proof_only(
    identical(self, State { ..before, machines: @machines, now: @now, event_count: @event_count })
      and every machine: Name {
        @machine_by(machine, later)?.without_last_change()
          == before.machine_by(machine, later)?.without_last_change()
      }
  )
}

proof fn machines_ignore_their_report(
  before: State,
  after: State,
  time: Time,
  name: Name,
  terms: Terms,
  later: Time,
) {
  require before.machines.row(name)?.terms() == terms, time <= later
  require after.has_changed_machine(before, Event { time, action: :change(name, terms) })
  claim every machine: Name {
    after.machine_by(machine, later)?.without_last_change()
      == before.machine_by(machine, later)?.without_last_change()
  }

  if before.machines.row(name) is some(stored) { pause_changes_nothing(stored, time, later) }
}
