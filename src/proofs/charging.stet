// Lemmas about charging one machine as time passes.
part of machines

pub proof fn charges_never_fall(machine: Machine, early: Time, late: Time) {
  require machine.now <= early <= late
  claim machine.at(early) returns first and machine.at(late) returns second and every job: Name {
    if first.meter(job) is some(was) {
      second.meter(job) is some(meter) and was.credits() <= meter.credits()
    }
  }

  if machine.at(early) returns first and machine.at(late) returns second {
    prove every i in 0..machine.meters.size { first.meters[i].job == second.meters[i].job }
    prove every i in 0..machine.meters.size { first.meters[i].parts <= second.meters[i].parts }
    prove every i in 0..machine.meters.size {
      first.meters[i].credits() <= second.meters[i].credits()
    }
  }
}

// Charging up to a time in two steps comes to the same as in one.
pub proof fn pause_changes_nothing(machine: Machine, early: Time, late: Time) {
  require machine.now <= early <= late
  claim machine.at(early) returns paused
    and paused.at(late) returns resumed
    and machine.at(late) returns direct
    and resumed == direct
}

// What ended jobs paid makes no difference to anything that's charged later.
pub proof fn charging_ignores_settled(a: Machine, b: Machine, time: Time) {
  require a.unsettled() == b.unsettled()
  claim if a.now <= time {
    a.at(time) returns first
      and b.at(time) returns second
      and first.unsettled() == second.unsettled()
  }
}
