// One machine, and how its cost is divided. Other modules can't write its fields.
import bytes { Bytes }
import json { Json }
import ./resources { Capacity }
import ./units { Rate, Time }

pub type Machine {
  pub readonly capacity: Capacity,
  pub readonly rate: Rate,
  pub readonly since: Time,
}

pub Machine is Json, Bytes

pub fn Machine.new(capacity: Capacity, rate: Rate, since: Time) -> Machine {
  Machine { capacity, rate, since }
}
