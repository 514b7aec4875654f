// The proof that reporting a job's unchanged size costs nothing. Nothing calls this function.
part of state

// A report that's in order is accepted, however many resizes the job has had. It leaves alone all
// that bills, items and statements are made from, and uses up no resize. At any later time, each
// machine and its meters are just as they would have been without it.
pub fn State.ignores_a_report(
  edit self,
  time: Time,
  name: Name,
  size: Resources,
  later: Time,
) -> ProofOnly<Bool> fails nothing {
  proved require @is_consistent() and @now <= time <= later
  proved require @running.row(name)?.size == size
  claim result

  spec before = self
  if not accepts(edit self, Event { time, action: :resize(name, size) }) {
    return proof_only(false)
  }

  proof {
    if before.running.row(name) is some(job) and before.machines.row(job.machine) is some(machine) {
      pause_changes_nothing(machine, time, later)
    }
  }

  proof_only(
    identical(@bills, before.bills)
      and identical(@items, before.items)
      and identical(@statements, before.statements)
      and identical(@groups, before.groups)
      and @last_marker == before.last_marker
      and (every job: Name { @running.row(job) == before.running.row(job) })
      and every machine: Name {
        @machine_by(machine, later) == before.machine_by(machine, later)
      }
  )
}

// The machine as it will be at `time`, if nothing happens before then.
spec fn State.machine_by(self, name: Name, time: Time) -> Machine? {
  stored = try @machines.row(name)
  if stored.at(time) returns machine { machine } else { none }
}
