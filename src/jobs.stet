// A job's bill, which is made from readings of its machine.
import bytes { Bytes }
import json { Json }
import ./machines { Ending, Machine, Reading, Terms }
import ./meters { Meter }
import ./rejection { Rejection }
import ./resources { Capacity, Resources, largest_share }
import ./statements { Charge }
import ./units { Credits, Name, Rate, Seconds, Time }

const max_resizes = 10_000  // This bounds the size of a bill.

// One line of a bill, for a stretch in which the job kept one size, and its machine one size and
// rate.
pub data Item {
  from: Time,
  to: Time,
  size: Resources,
  down_seconds: Seconds,
  crowded_seconds: Seconds,
  credits: Credits,
  // An item from before machines could change has none, and takes its bill's.
  terms: Terms? = none,
}

// What's kept of a job that has ended, apart from its items. The capacity and the rate are its
// machine's when it started.
pub data Bill {
  group: Name,
  machine: Name,
  capacity: Capacity,
  rate: Rate,
  started: Time,
  stopped: Time,
  charge: Charge,
  waived: Credits? = none,  // What its total would have been.
}

pub spec fn Bill.without_due(self) -> Bill {
  Bill { ..self, charge: Charge { total: @charge.total, due: 0 } }
}

pub type RunningJob {
  pub readonly group: Name,
  pub readonly machine: Name,
  pub readonly started: Time,
  pub readonly size: Resources,
  pub readonly item_start: Reading,
  pub readonly resizes: Size = 0,          // Only those that changed its size.
  pub readonly billed: Credits = 0,        // The sum of its interim charges.
  pub readonly last_resize: Time? = none,  // Even one that changed nothing, which may be repeated.
  // Its machine's when it started, if they've changed since.
  pub readonly first_terms: Terms? = none,
}

pub RunningJob is Json, Bytes

pub fn RunningJob.new(group: Name, machine: Name, size: Resources, reading: Reading) -> RunningJob {
  RunningJob { group, machine, started: reading.time, size, item_start: reading }
}

// Whether the meter weighs the job's present size, and isn't behind anything that was read from it.
// The machine has had its present terms for all of the job's current item.
pub spec fn RunningJob.matches(self, machine: Machine, meter: Meter) -> Bool {
  @size.fits(machine.capacity)
    and meter.weight == largest_share(@size, machine.capacity).weight
    and @item_start.credits <= meter.credits()
    and machine.terms_since <= @item_start.time <= machine.now
    and (@item_start.time < machine.now or @item_start.credits == meter.credits())
    and @item_start.down_seconds <= machine.down_seconds
    and @item_start.crowded_seconds <= machine.crowded_seconds
}

pub spec fn RunningJob.unbilled(self) -> RunningJob { RunningJob { ..self, billed: 0 } }

pub spec fn RunningJob.without_last_resize(self) -> RunningJob {
  RunningJob { ..self, last_resize: none }
}

// Whether the job has begun a new item, and remembers the terms that it started on.
pub spec fn RunningJob.has_followed(
  self,
  before: RunningJob,
  end: Reading,
  old_terms: Terms,
) -> Bool {
  self == RunningJob { ..before, item_start: end, first_terms: before.first_terms else old_terms }
}

// Whether this is the job's current item, ended at this reading.
pub spec fn Item.covers(self, job: RunningJob, end: Reading, terms: Terms) -> Bool {
  start = job.item_start
  (@from, @to, @size) == (start.time, end.time, job.size)
    and @terms == terms
    and @credits == end.credits - start.credits
    and @down_seconds == end.down_seconds - start.down_seconds
    and @crowded_seconds == end.crowded_seconds - start.crowded_seconds
}

// Ends the current item at this reading, and begins the next. An item that took no time is dropped.
pub fn RunningJob.end_item(edit self, reading: Reading, terms: Terms) -> Item? {
  start = replace(edit @item_start, reading)
  if reading.time == start.time { return none }

  // Both readings are rounded totals, so a bill's items add up to its total exactly.
  Item {
    from: start.time,
    to: reading.time,
    size: @size,
    down_seconds: reading.down_seconds - start.down_seconds,
    crowded_seconds: reading.crowded_seconds - start.crowded_seconds,
    credits: reading.credits - start.credits,
    terms,
  }
}

// Returns the item for the terms that the job's machine has just left.
pub fn RunningJob.follow_change(edit self, reading: Reading, old_terms: Terms) -> Item? {
  if @first_terms is none { @first_terms = old_terms }
  @end_item(reading, old_terms)
}

// Returns the item for the old size. If the size is the same, that item goes on.
pub fn RunningJob.resize(edit self, size: Resources, reading: Reading, terms: Terms) -> Item? {
  claim if succeeds { @size == size and @last_resize == reading.time }
  claim if succeeds {
    @resizes == old @resizes + if size == old @size { 0 } else { 1 }
  }

  @last_resize = reading.time
  if size == @size { return none }
  if @resizes >= max_resizes { fail Rejection.too_many_resizes }
  item = @end_item(reading, terms)
  @size = size
  @resizes += 1
  item
}

// Charges what the job has run up since it was last charged.
pub fn RunningJob.charge(edit self, reading: Reading) -> Charge {
  // **No double charges.** All that has been due so far adds up to the total.
  claim result.total == reading.credits and result.due >= 0
  claim @billed == old @billed + result.due and @billed == result.total
  claim identical(self, RunningJob { ..old self, billed: @billed })

  due: Credits = reading.credits - @billed
  @billed = reading.credits
  Charge { total: reading.credits, due }
}

pub fn RunningJob.final_bill(
  edit self,
  machine: Machine,
  reading: Reading,
  ending: Ending,
) -> Bill {
  claim match ending {
    :charged => result.charge.total == reading.credits and result.waived is none
    :waived => result.charge.total == 0 and result.waived == reading.credits
  }

  claim old @billed + result.charge.due == result.charge.total

  (charge, waived): (Charge, Credits?) = match ending {
    :charged => (@charge(reading), none)
    // Statements can't change, so a waived job's bill gives back its interim charges.
    :waived => (Charge { total: 0, due: -@billed }, reading.credits)
  }

  Terms { capacity, rate } = (@first_terms else machine.terms())
  Bill {
    group: @group,
    machine: @machine,
    capacity,
    rate,
    started: @started,
    stopped: reading.time,
    charge,
    waived,
  }
}
