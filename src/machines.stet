// One machine, and how its cost is divided. Other modules can't write its fields.
//
// Only `advance` charges anything. The other methods act at the time that it last reached.
part machine_rules, machine_versions
part proofs/charging

import bytes { Bytes }
import json { Json }
import ./meters { Meter, charge, is_charged, load, parts_per_credit }
import ./rejection { Rejection }
import ./resources { Capacity, Resources, Weight, full_weight, largest_share }
import ./units { Credits, Name, Rate, Seconds, Time, max_rate }

pub const max_jobs = 1_000  // On one machine, at one time.
const max_changes = 10_000  // With a job's own limit on resizes, this bounds the size of a bill.

pub data Terms { capacity: Capacity, rate: Rate }

// Terms that a machine had until a change.
pub data PastTerms { from: Time, to: Time, terms: Terms }

// Whether a job was ended by STOP or by WAIVE.
pub type Ending = charged | waived

pub type Machine {
  pub readonly capacity: Capacity,
  pub readonly rate: Rate,
  pub readonly since: Time,
  pub readonly terms_since: Time,  // When it got that capacity and rate.
  pub readonly now: Time,
  pub readonly is_down: Bool = false,
  pub readonly down_seconds: Seconds = 0,
  // When it was up, and its jobs' shares came to more than all of it.
  pub readonly crowded_seconds: Seconds = 0,
  pub readonly cost: Credits = 0,     // Since it was registered.
  pub readonly outage: Credits = 0,   // The part of that for when it was down.
  pub readonly settled: Credits = 0,  // The total charges of the jobs that have ended.
  pub readonly meters: List<Meter> = [],
  pub readonly changes: Size = 0,          // Only those that changed its size or rate.
  pub readonly last_change: Time? = none,  // Even one that changed nothing, which may be repeated.
  pub readonly retired: Time? = none,
}
  claim @meters.size <= max_jobs
  claim @down_seconds + @crowded_seconds <= @now - @since
  claim @since <= @terms_since <= (@retired else @now) <= @now
  claim @retired is none or @meters.is_empty()
  claim @outage <= @cost <= max_rate * (@now - @since)

  // Jobs never owe more than the time that the machine was up, apart from the rounding of prices.
  claim @settled * parts_per_credit + @meters.sum(meter => meter.parts)
    <= (@cost - @outage) * parts_per_credit + max_jobs * (@now - @since - @down_seconds)

pub fn Machine.new(terms: Terms, since: Time) -> Machine {
  claim result.capacity == terms.capacity and result.rate == terms.rate and not result.is_down
  claim result.since == since and result.now == since and result.meters.is_empty()
  claim result.terms_since == since and result.changes == 0 and result.retired is none
  claim result.cost == 0

  Machine { capacity: terms.capacity, rate: terms.rate, since, terms_since: since, now: since }
}

// ## Time

// Charges each job for the interval up to `time`, in which nothing on the machine changed.
pub fn Machine.advance(edit self, time: Time) {
  claim never panics
  claim succeeds == (time >= old @now)
  claim @capacity == old @capacity and @rate == old @rate and @since == old @since
  claim @terms_since == old @terms_since and @changes == old @changes and @retired == old @retired
  claim if succeeds {
    @now == time and @is_down == old @is_down and @settled == old @settled
  }

  // **Cost.** Each second costs the rate, until the machine is retired. That's outage if it's down.
  claim @cost == old @cost + if @retired is none { @rate * (@now - old @now) } else { 0 }
  claim @outage == old @outage + if @is_down { @cost - old @cost } else { 0 }

  claim @earlier_cost() == (old self).earlier_cost()

  // **Outages.** While the machine is down, no job's charge moves, and it's all outage time.
  claim if succeeds and @is_down {
    @meters == old @meters and @down_seconds == old @down_seconds + time - old @now
  }

  // **Shares.** While it's up, each job pays its price for each second.
  claim if succeeds and not @is_down {
    @down_seconds == old @down_seconds
      and is_charged(old @meters, @meters, @rate, full_weight(@capacity), time - old @now)
  }

  // The same jobs run, and no charge falls.
  claim @has_distinct_jobs() == (old self).has_distinct_jobs()
  claim every job: Name {
    match ((old self).meter(job), @meter(job)) {
      (some(was), some(meter)) => meter.weight == was.weight and meter.parts >= was.parts
      (was, meter) => was is none and meter is none
    }
  }

  spec is_crowded =
    not old @is_down and (old @meters).sum(meter => meter.weight) > full_weight(old @capacity)
  claim @crowded_seconds == old @crowded_seconds + if is_crowded { @now - old @now } else { 0 }

  // However crowded it is, a job never pays for more than its own share.
  claim every i, meter in @meters {
    (meter.parts - old @meters[i].parts) * full_weight(@capacity)
      <= (@rate * parts_per_credit * meter.weight + full_weight(@capacity)) * (@now - old @now)
  }

  if time < @now { fail Rejection.out_of_order }
  if time == @now { return }  // Jobs often start in bursts, and pricing them all again is slow.

  seconds = time - @now
  cost = if @retired is none { @rate * seconds } else { 0 }
  if @is_down {
    @down_seconds += seconds
    @outage += cost
  } else {
    whole = full_weight(@capacity)
    if load(@meters) > whole { @crowded_seconds += seconds }
    charge(edit @meters, @rate, whole, seconds)
  }

  @cost += cost
  @now = time
}

pub fn Machine.go_down(edit self) {
  claim succeeds == (@retired is none and not old @is_down)
  claim identical(self, Machine { ..old self, is_down: succeeds or old @is_down })

  @check_in_service()
  if @is_down { fail Rejection.already_down }
  @is_down = true
}

pub fn Machine.come_up(edit self) {
  claim succeeds == (@retired is none and old @is_down)
  claim identical(self, Machine { ..old self, is_down: fails and old @is_down })

  @check_in_service()
  if not @is_down { fail Rejection.already_up }
  @is_down = false
}

// ## Size, rate and retirement

fn Machine.check_in_service(self) {
  if @retired is not none { fail Rejection.machine_retired }
}

pub fn Machine.terms(self) -> Terms {
  claim result.capacity == @capacity and result.rate == @rate

  Terms { capacity: @capacity, rate: @rate }
}

// Returns the terms that have ended, or none for a report. `sizes` are the running jobs', in the
// order of their meters.
pub fn Machine.change(edit self, terms: Terms, sizes: [Resources]) -> PastTerms? {
  require sizes.size == @meters.size

  spec may_change = old @changes < 10_000 and every size in sizes { size.fits(terms.capacity) }
  claim succeeds == (@retired is none and (terms == (old self).terms() or may_change))
  claim if succeeds { @has_changed(old self, terms, sizes) }
  claim if succeeds { result == (old self).terms_ended_by(terms) }

  @check_in_service()
  @last_change = @now
  if terms == @terms() { return none }
  weights = sizes.map(size => weigh(size, terms.capacity))
  if @changes >= max_changes { fail Rejection.too_many_changes }

  past = PastTerms { from: @terms_since, to: @now, terms: @terms() }
  for i, weight in weights { @meters[i].weight = weight }
  @capacity = terms.capacity
  @rate = terms.rate
  @terms_since = @now
  @changes += 1
  past
}

pub fn Machine.retire(edit self) {
  claim succeeds == (old @retired is none and @meters.is_empty())
  claim if succeeds { @has_retired(old self) }

  @check_in_service()
  if not @meters.is_empty() { fail Rejection.machine_busy }
  @retired = @now
}

// ## Jobs

fn weigh(size: Resources, capacity: Capacity) -> Weight {
  if not size.fits(capacity) { fail Rejection.job_too_large }
  largest_share(size, capacity).weight
}

fn Machine.position_of(self, job: Name) -> Size {
  @meters.find_where(meter => meter.job == job) else panic("the job runs on this machine")
}

pub fn Machine.start(edit self, job: Name, size: Resources) {
  claim identical(self, Machine { ..old self, meters: @meters })
  claim succeeds == (@retired is none and size.fits(@capacity) and old @meters.size < max_jobs)
  claim if succeeds {
    @meters
      == old @meters + [Meter { job, weight: largest_share(size, @capacity).weight, parts: 0 }]
  }

  claim if succeeds and (old self).meter(job) is none { @has_started(old self, job, size) }

  @check_in_service()
  weight = weigh(size, @capacity)
  if @meters.size >= max_jobs { fail Rejection.too_many_jobs }
  @meters.push(Meter { job, weight })
}

pub fn Machine.resize(edit self, job: Name, size: Resources) {
  // Only this job's weight changes, and nobody's charge.
  claim identical(self, Machine { ..old self, meters: @meters })
  claim succeeds == size.fits(@capacity)
  spec own = (old self).position_of(job)
  claim @meters.size == old @meters.size
  claim every i in 0..@meters.size {
    @meters[i]
      == if succeeds and i == own {
        Meter { ..old @meters[i], weight: largest_share(size, @capacity).weight }
      } else {
        old @meters[i]
      }
  }

  claim if succeeds { @has_resized(old self, job, size) }

  weight = weigh(size, @capacity)
  at = @position_of(job)
  @meters[at].weight = weight
}

// Settles the job's charge as it stands. Its fraction of a credit is left to idle time, and so is
// all of it if it's waived.
pub fn Machine.stop(edit self, job: Name, ending: Ending) {
  claim identical(self, Machine { ..old self, meters: @meters, settled: @settled })
  claim @settled
    == old @settled + if ending is :waived { 0 } else { (old self).reading(job).credits }
  claim @meters == (old @meters).without((old self).position_of(job))
  claim if (old self).has_distinct_jobs() { @has_stopped(old self, job, ending) }

  at = @position_of(job)
  if ending is :charged { @settled += @meters[at].credits() }
  _ = @meters.remove(at)
}

// ## Readings

// A job's charge so far. The seconds are the machine's running counts, so it's the difference
// between two readings that applies to the job.
pub data Reading { time: Time, credits: Credits, down_seconds: Seconds, crowded_seconds: Seconds }

pub fn Machine.reading(self, job: Name) -> Reading {
  claim @reading_of(job) == result

  @read_meter(@meters[@position_of(job)])
}

// Returns the running jobs in the order that they started.
pub fn Machine.readings(self) -> List<(Name, Reading)> {
  claim result.size == @meters.size
  claim every i, meter in @meters { result[i] == (meter.job, @read_meter(meter)) }

  @meters.map(meter => (meter.job, @read_meter(meter)))
}

fn Machine.read_meter(self, meter: Meter) -> Reading {
  claim result.time == @now and result.credits == meter.parts / parts_per_credit
  claim result.down_seconds == @down_seconds and result.crowded_seconds == @crowded_seconds

  Reading {
    time: @now,
    credits: meter.credits(),
    down_seconds: @down_seconds,
    crowded_seconds: @crowded_seconds,
  }
}

// How the machine's cost divides, from when it was registered.
pub data Totals {
  cost: Credits,
  jobs: Credits,
  idle: Credits,
  outage: Credits,
  retired: Time? = none,
}

pub fn Machine.totals(self) -> Totals {
  // **Full cost.** The three always add up to it, and by their type none is negative.
  claim never panics
  claim result.jobs + result.idle + result.outage == result.cost
  claim result.cost == @cost and result.outage == @outage and result.retired == @retired
  claim result.jobs == @settled + @meters.sum(meter => meter.credits())

  proof sum_scaled(
    @meters,
    parts_per_credit,
    meter => meter.credits(),
    meter => meter.credits() * parts_per_credit,
  )

  // Rounding the prices up adds less than one credit in all, so it's gone from whole credits.
  prove @settled + @meters.sum(meter => meter.credits()) <= @cost - @outage

  jobs = @settled + @meters.sum(meter => meter.credits())
  Totals { cost: @cost, jobs, idle: @cost - @outage - jobs, outage: @outage, retired: @retired }
}
