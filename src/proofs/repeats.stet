// The proof that sending an event again adds nothing. Nothing calls these functions.
part of state

// An event that was accepted is refused if it's sent again, whatever came in between. The exception
// is a RESIZE, a CHANGE, a DOWN or an UP in the same second, which can't be told from a new one.
pub fn State.refuses_a_repeat(edit self, event: Event, between: [Event]) -> Bool fails nothing {
  proved require @is_consistent()
  claim result

  if not @accepts_before(event, between) { return true }
  may_be_new =
    @now == event.time and event.action is :resize(_, _) | :change(_, _) | :down(_) | :up(_)
  may_be_new or not accepts(edit self, event)
}

// There's no exception for a connection that hasn't caught up since the event was accepted, or
// never has. Nothing in its batch takes effect.
pub fn State.refuses_a_stale_batch(
  edit self,
  event: Event,
  between: [Event],
  batch: [Event],
  known_count: Size?,
  clock: Moment,
) -> Bool fails nothing {
  proved require @is_consistent()
  proved require if known_count is some(count) { count <= @event_count }
  proved require batch.size > 0 and batch[0] == event
  claim result

  if not @accepts_before(event, between) { return true }
  @apply_until_refused(batch, known_count, clock).accepted == 0
}

// Sends the event, and then the others if it's accepted.
fn State.accepts_before(edit self, event: Event, others: [Event]) -> Bool {
  proved require @is_consistent()
  claim if result {
    @is_consistent() and @remembers(event) and @event_count > old @event_count
  }

  spec before = self
  if not accepts(edit self, event) { return false }
  proof {
    if event.action is not :period { remembers_what_it_did(before, self, event) }
  }

  for other in others {
    invariant @is_consistent() and @remembers(event) and @event_count > old @event_count

    spec earlier = self
    if accepts(edit self, other) {
      proof {
        if other.action is not :period { still_remembers(earlier, self, event, other) }
      }
    }
  }

  true
}

// A repeat in the same second changes no charge, if nothing came in between.
pub fn State.ignores_an_echo(edit self, event: Event) -> ProofOnly<Bool> fails nothing {
  proved require @is_consistent()
  claim result

  if not accepts(edit self, event) { return proof_only(true) }
  spec once = self
  prove if event.action is :retire(_) | :down(_) | :up(_) { not @is_acceptable(event) }
  if not accepts(edit self, event) { return proof_only(identical(self, once)) }

  prove event.action is :resize(_, _) | :change(_, _)
  prove have_same_machines(self, once)
  proof_only(
    have_same_machines(self, once)
      and identical(@items, once.items)
      and identical(@bills, once.bills)
      and identical(@groups, once.groups)
      and identical(@history, once.history)
  )
}

proof fn remembers_what_it_did(before: State, after: State, event: Event) {
  require after.has_changed_machine(before, event),
    after.has_recorded(before, event),
    after.now == event.time
  claim after.remembers(event)
}

proof fn still_remembers(before: State, after: State, event: Event, other: Event) {
  require before.remembers(event), before.is_acceptable(other), before.nothing_is_ahead()
  require after.has_changed_machine(before, other), after.has_recorded(before, other)
  require after.now == other.time, after.last_marker == before.last_marker
  claim after.remembers(event) by { cases event.action }
}

spec fn State.remembers(self, event: Event) -> Bool {
  @now >= event.time and match event.action {
    :add_machine(name, _) => @machines.row(name) is not none
    :retire(name) => @machines.row(name)?.retired is not none
    :start(job, _, _, _) => @running.row(job) is not none or @bills.row(job) is not none
    :stop(job, _) => @bills.row(job) is not none
    :period => @last_marker >= event.time
    :resize(name, _) => @bills.row(name) is not none
      or (@running.row(name)?.last_resize is some(time) and event.time <= time <= @now)
    :change(name, _) =>
      @machines.row(name)?.last_change is some(time) and event.time <= time <= @now
    :down(name) | :up(name) => @machines.row(name) is some(machine) and machine.now >= event.time
  }
}
