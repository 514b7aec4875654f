// What the administrator reports.
import ./resources { Capacity, Resources }
import ./units { Name, Rate, Time }

pub data Event { time: Time, action: Action }

pub type Action =
  | add_machine(machine: Name, capacity: Capacity, rate: Rate)
  | start(job: Name, group: Name, machine: Name, size: Resources)
  | resize(job: Name, size: Resources)
  | stop(job: Name)
  | down(machine: Name)
  | up(machine: Name)
  | period
