// The terms in which claims describe a machine. Only proofs use this.
part of machines

// ## Reading it

// The machine after `advance`, which a claim can't call. Code mustn't use this, or a slip in it
// would be in the claims too.
pub fn Machine.at(take self, time: Time) -> Machine {
  @advance(time)
  self
}

// What it cost before it got its present terms.
pub spec fn Machine.earlier_cost(self) -> Int {
  @cost - @rate * ((@retired else @now) - @terms_since)
}

pub spec fn Machine.without_last_change(self) -> Machine { Machine { ..self, last_change: none } }

pub spec fn Machine.unsettled(self) -> Machine { Machine { ..self, settled: 0 } }

pub spec fn Machine.meter(self, job: Name) -> Meter? {
  opaque

  claim if result is some(meter) { meter.job == job }

  @meters.first_where(meter => meter.job == job)
}

pub spec fn Machine.reading_of(self, job: Name) -> Reading? { @read_meter(try @meter(job)) }

pub spec fn Machine.has_distinct_jobs(self) -> Bool {
  opaque
  every i in 0..@meters.size {
    every j in 0..i { @meters[i].job != @meters[j].job }
  }
}

// ## What each change does to it

// Whether every other job's meter is as it was, and no job has gained a second one.
pub spec fn Machine.differs_only_in(self, before: Machine, job: Name) -> Bool {
  (@has_distinct_jobs() or not before.has_distinct_jobs())
    and every other: Name { other == job or @meter(other) == before.meter(other) }
}

// Whether nothing has changed but its meters, what its ended jobs paid, and whether it's down.
spec fn Machine.has_same_terms_and_cost(self, before: Machine) -> Bool {
  (@capacity, @rate, @since, @now) == (before.capacity, before.rate, before.since, before.now)
    and (@down_seconds, @crowded_seconds) == (before.down_seconds, before.crowded_seconds)
    and (@cost, @outage, @terms_since) == (before.cost, before.outage, before.terms_since)
    and (@changes, @last_change, @retired) == (before.changes, before.last_change, before.retired)
}

// Whether the machine has these terms, and its jobs are weighed by them. No charge so far moves.
pub spec fn Machine.has_changed(self, before: Machine, terms: Terms, sizes: [Resources]) -> Bool {
  if terms == before.terms() {
    return identical(self, Machine { ..before, last_change: before.now })
  }

  (@terms(), @changes) == (terms, before.changes + 1)
    and @terms_since == @now
    and @last_change == @now
    and (@since, @now, @is_down, @retired)
      == (before.since, before.now, before.is_down, before.retired)
    and (@down_seconds, @crowded_seconds) == (before.down_seconds, before.crowded_seconds)
    and (@cost, @outage, @settled) == (before.cost, before.outage, before.settled)
    and @meters.size == before.meters.size == sizes.size
    and @has_distinct_jobs() == before.has_distinct_jobs()
    and (every job: Name { @meter(job)?.parts == before.meter(job)?.parts })
    and (every i, size in sizes {
      size.fits(@capacity)
        and @meters[i]
          == Meter { ..before.meters[i], weight: largest_share(size, @capacity).weight }
    })
}

pub spec fn Machine.terms_ended_by(self, terms: Terms) -> PastTerms? {
  if terms == @terms() { none } else { PastTerms { from: @terms_since, to: @now, terms: @terms() } }
}

pub spec fn Machine.has_retired(self, before: Machine) -> Bool {
  before.meters.is_empty() and identical(self, Machine { ..before, retired: before.now })
}

pub spec fn Machine.has_switched(self, before: Machine) -> Bool {
  @has_same_terms_and_cost(before)
    and @is_down != before.is_down
    and (@settled, @meters) == (before.settled, before.meters)
}

pub spec fn Machine.has_started(self, before: Machine, job: Name, size: Resources) -> Bool {
  @has_same_terms_and_cost(before)
    and (@is_down, @settled) == (before.is_down, before.settled)
    and size.fits(@capacity)
    and @meter(job) is some(meter)
    and meter == Meter { job, weight: largest_share(size, @capacity).weight, parts: 0 }
    and @meters == before.meters + [meter]
    and @differs_only_in(before, job)
}

pub spec fn Machine.has_resized(self, before: Machine, job: Name, size: Resources) -> Bool {
  @has_same_terms_and_cost(before)
    and (@is_down, @settled) == (before.is_down, before.settled)
    and size.fits(@capacity)
    and before.meter(job) is some(was)
    and @meter(job) is some(meter)
    and meter == Meter { ..was, weight: largest_share(size, @capacity).weight }
    and before.meters.find_where(each => each.job == job) is some(at)
    and @meters == before.meters.with_item_at(at, meter)
    and @differs_only_in(before, job)
}

pub spec fn Machine.has_stopped(self, before: Machine, job: Name, ending: Ending) -> Bool {
  @has_same_terms_and_cost(before)
    and @is_down == before.is_down
    and before.meter(job) is some(was)
    and @settled == before.settled + if ending is :waived { 0 } else { was.credits() }
    and @meter(job) is none
    and before.meters.find_where(each => each.job == job) is some(at)
    and @meters == before.meters.without(at)
    and @differs_only_in(before, job)
}
