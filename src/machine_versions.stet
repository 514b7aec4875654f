// How a machine is saved, and how one that an older build saved is read.
part of machines

pub Machine is Json, Bytes {
  version = 2

  fn upgrade(take old: MachineV1) -> Machine {
    Machine {
      capacity: old.capacity,
      rate: old.rate,
      since: old.since,
      terms_since: old.since,
      now: old.now,
      is_down: old.is_down,
      down_seconds: old.down_seconds,
      crowded_seconds: old.crowded_seconds,
      cost: old.rate * (old.now - old.since),
      outage: old.rate * old.down_seconds,
      settled: old.settled,
      meters: old.meters,
    }
  }
}

// A machine as it was saved when its size and rate couldn't change.
type MachineV1 {
  capacity: Capacity,
  rate: Rate,
  since: Time,
  now: Time,
  is_down: Bool = false,
  down_seconds: Seconds = 0,
  crowded_seconds: Seconds = 0,
  settled: Credits = 0,
  meters: List<Meter> = [],
}
  claim @meters.size <= max_jobs
  claim @down_seconds + @crowded_seconds <= @now - @since
  claim @settled * parts_per_credit + @meters.sum(meter => meter.parts)
    <= (@rate * parts_per_credit + max_jobs) * (@now - @since - @down_seconds)

pub MachineV1 is Json, Bytes
