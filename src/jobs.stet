// A job's bill, which is made from readings of its machine.
import bytes { Bytes }
import json { Json }
import ./machines { Machine, Reading }
import ./resources { Capacity, Resources }
import ./units { Credits, Name, Rate, Seconds, Time }

// One line of a bill, for a stretch in which the job kept one size.
pub data Item {
  from: Time,
  to: Time,
  size: Resources,
  down_seconds: Seconds,
  crowded_seconds: Seconds,
  credits: Credits,
}

// What's kept of a job that has ended, apart from its items.
pub data Bill {
  group: Name,
  machine: Name,
  capacity: Capacity,
  rate: Rate,
  started: Time,
  stopped: Time,
  total: Credits,
}

pub type RunningJob {
  pub readonly group: Name,
  pub readonly machine: Name,
  started: Time,
  size: Resources,
  item_start: Reading,
}

pub RunningJob is Json, Bytes

pub fn RunningJob.new(group: Name, machine: Name, size: Resources, reading: Reading) -> RunningJob {
  RunningJob { group, machine, started: reading.time, size, item_start: reading }
}

// Ends the current item at this reading, and begins the next. An item that took no time is dropped.
pub fn RunningJob.end_item(edit self, reading: Reading) -> Item? {
  start = replace(edit @item_start, reading)
  if reading.time == start.time { return none }

  // Both readings are rounded totals, so a bill's items add up to its total exactly.
  Item {
    from: start.time,
    to: reading.time,
    size: @size,
    down_seconds: reading.down_seconds - start.down_seconds,
    crowded_seconds: reading.crowded_seconds - start.crowded_seconds,
    credits: reading.credits - start.credits,
  }
}

pub fn RunningJob.final_bill(self, machine: Machine, reading: Reading) -> Bill {
  Bill {
    group: @group,
    machine: @machine,
    capacity: machine.capacity,
    rate: machine.rate,
    started: @started,
    stopped: reading.time,
    total: reading.credits,
  }
}
