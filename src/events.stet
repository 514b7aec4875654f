// The events that the administrator sends.
import ./machines { Ending, Terms }
import ./rejection { Rejection }
import ./resources { Resources }
import ./units { Name, Time }

const max_clock_difference = 300s

pub data Event { time: Time, action: Action }

pub type Action =
  | add_machine(machine: Name, terms: Terms)
  | change(machine: Name, terms: Terms)
  | retire(machine: Name)
  | start(job: Name, group: Name, machine: Name, size: Resources)
  | resize(job: Name, size: Resources)
  | stop(job: Name, ending: Ending)
  | down(machine: Name)
  | up(machine: Name)
  | period

// Time never goes back, so one mistyped time would charge the running jobs for years, and shut out
// every later event.
pub fn Event.check_has_happened(self, now: Moment) {
  claim fails == @is_in_future(now)

  if Moment.from_seconds(@time) > now + max_clock_difference { fail Rejection.in_the_future }
}

pub spec fn Event.is_in_future(self, now: Moment) -> Bool {
  Moment.from_seconds(@time) - now > 300s
}
