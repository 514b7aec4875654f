// The proof that markers never change a job's total. Nothing calls these functions.
part of state

// Sends any stream to one new server, and the same without its markers to another. Both accept the
// same events, and their bills differ in nothing but `due`. An event that's out of order is left
// out of both, since it may only be a marker that makes it late.
pub fn markers_change_no_bill(events: [Event]) -> ProofOnly<Bool> fails nothing {
  claim result

  var marked = State.new(), unmarked = State.new()
  for event in events {
    // The two servers stay alike, apart from what has been charged at markers.
    invariant unmarked.now <= marked.now and differ_only_by_markers(marked, unmarked)

    if event.action is :period {
      _ = accepts(edit marked, event)
    } else if event.time >= marked.now {
      if not answer_alike(edit marked, edit unmarked, event) { return proof_only(false) }
    }
  }

  proof_only(have_same_bills_except_due(marked, unmarked) and have_same_items(marked, unmarked))
}

fn answer_alike(edit marked: State, edit unmarked: State, event: Event) -> Bool {
  proved require marked.is_consistent() and unmarked.is_consistent()
  proved require differ_only_by_markers(marked, unmarked)
  proved require event.action is not :period and unmarked.now <= marked.now <= event.time

  claim result
  claim marked.is_consistent() and unmarked.is_consistent() and unmarked.now <= marked.now
  claim differ_only_by_markers(marked, unmarked)

  spec a = marked
  spec b = unmarked
  proof accept_alike(a, b, event)
  is_accepted = accepts(edit marked, event)
  is_alike = accepts(edit unmarked, event) == is_accepted
  proof {
    if is_accepted {
      machines_stay_alike(a, b, marked, unmarked, event)
      jobs_stay_alike(a, b, marked, unmarked, event)
    }
  }

  is_alike
}

proof fn accept_alike(a: State, b: State, event: Event) {
  require differ_only_by_markers(a, b)
  require event.action is not :period and b.now <= a.now <= event.time
  claim a.is_acceptable(event) == b.is_acceptable(event)
}

proof fn machines_stay_alike(a: State, b: State, next_a: State, next_b: State, event: Event) {
  require differ_only_by_markers(a, b)
  require next_a.has_changed_machine(a, event) and next_b.has_changed_machine(b, event)
  claim have_same_machines(next_a, next_b) by { cases event.action }

  prove every machine: Machine { a.sizes_on(machine) == b.sizes_on(machine) }
}

proof fn jobs_stay_alike(a: State, b: State, next_a: State, next_b: State, event: Event) {
  require differ_only_by_markers(a, b) and have_same_machines(next_a, next_b)
  require event.action is not :period
  require next_a.has_recorded(a, event) and next_b.has_recorded(b, event)
  claim have_same_jobs_except_billed(next_a, next_b)
  claim have_same_bills_except_due(next_a, next_b)
  claim have_same_items(next_a, next_b) by { cases event.action }
  claim have_same_group_names(next_a.groups, next_b.groups)
}

spec fn differ_only_by_markers(a: State, b: State) -> Bool {
  have_same_machines(a, b)
    and have_same_jobs_except_billed(a, b)
    and have_same_bills_except_due(a, b)
    and have_same_items(a, b)
    and have_same_group_names(a.groups, b.groups)
}
