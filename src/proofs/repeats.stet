// The proof that sending an event again adds nothing. Nothing calls these functions.
part of state

// An event that was accepted is refused if it's sent again, whatever came in between. The exception
// is a RESIZE, a DOWN or an UP in the same second, which can't be told from a new one.
pub fn State.refuses_a_repeat(edit self, event: Event, between: [Event]) -> Bool fails nothing {
  proved require @is_consistent()
  claim result

  if not accepts(edit self, event) { return true }
  for other in between {
    invariant @is_consistent() and @remembers(event)

    _ = accepts(edit self, other)
  }

  may_be_new = @now == event.time and event.action is :resize(_, _) | :down(_) | :up(_)
  may_be_new or not accepts(edit self, event)
}

// Even one of those changes no charge, if nothing came in between.
pub fn State.ignores_an_echo(edit self, event: Event) -> ProofOnly<Bool> fails nothing {
  proved require @is_consistent()
  claim result

  if not accepts(edit self, event) { return proof_only(true) }
  spec once = self
  prove if event.action is :down(_) | :up(_) { not @is_acceptable(event) }
  if not accepts(edit self, event) { return proof_only(identical(self, once)) }

  prove event.action is :resize(_, _)
  prove have_same_machines(self, once)
  proof_only(
    have_same_machines(self, once)
      and identical(@items, once.items)
      and identical(@bills, once.bills)
      and identical(@groups, once.groups)
  )
}

spec fn State.remembers(self, event: Event) -> Bool {
  @now >= event.time and match event.action {
    :add_machine(name, _, _) => @machines.row(name) is not none
    :start(job, _, _, _) => @running.row(job) is not none or @bills.row(job) is not none
    :stop(job) => @bills.row(job) is not none
    :period => @last_marker >= event.time
    :resize(_, _) | :down(_) | :up(_) => true
  }
}
