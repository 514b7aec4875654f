// What the jobs on one machine pay for an interval.
import ./resources { Weight }
import ./units { Credits, Name, Rate, Seconds, max_rate, max_time }

// A charge builds up in tiny parts of a credit, and only its total is rounded to whole credits.
pub const parts_per_credit: i128 = 1_000_000_000_000_000_000

pub type Parts = i128 where 0 <= it < (max_rate * max_time + 1) * parts_per_credit

// What one running job has used so far.
pub data Meter { job: Name, weight: Weight, parts: Parts = 0 }

pub fn Meter.credits(self) -> Credits {
  claim result * parts_per_credit <= @parts < (result + 1) * parts_per_credit

  Int(@parts / parts_per_credit)
}

// The rate times the job's share, in parts of a credit, rounded up.
spec fn exact_price(rate: Int, weight: Int, divisor: Int) -> Int {
  if divisor <= 0 { 0 } else { (rate * parts_per_credit * weight + divisor - 1) / divisor }
}

// Returns the price in parts of a credit, for a job whose share is `weight / divisor`.
//
// It's rounded up, so that three seconds at a third of a credit come to one credit and not to
// 0.999…. That adds less than a hundred-millionth of a credit to the longest possible job.
fn price_per_second(rate: Rate, weight: Weight, divisor: i128) -> i128 {
  proved require 0 < divisor and weight <= divisor

  claim result == exact_price(rate, weight, divisor)
  claim (result - 1) * divisor < rate * parts_per_credit * weight <= result * divisor
  claim 0 <= result <= rate * parts_per_credit

  (rate * parts_per_credit).mul_div(weight, divisor, :ceiling) else never
}

pub fn load(meters: [Meter]) -> i128 { meters.sum(meter => i128(meter.weight)) }

// Whether each job paid its price for each of these seconds, and nothing else changed.
pub spec fn is_charged(
  before: [Meter],
  after: [Meter],
  rate: Rate,
  whole: Int,
  seconds: Int,
) -> Bool {
  divisor = max(whole, before.sum(meter => meter.weight))
  after.size == before.size and every i in 0..before.size {
    after[i].job == before[i].job
      and after[i].weight == before[i].weight
      and after[i].parts == before[i].parts + exact_price(rate, before[i].weight, divisor) * seconds
  }
}

// Charges the jobs on a machine whose full weight is `whole`, for an interval in which it was up.
pub fn charge(edit meters: List<Meter>, rate: Rate, whole: Weight, seconds: Seconds) {
  proved require whole > 0
  proved require meters.sum(meter => meter.parts) + rate * parts_per_credit * seconds
    < (max_rate * max_time + 1) * parts_per_credit

  claim never panics
  claim is_charged(old meters, meters, rate, whole, seconds)
  claim every i, meter in meters {
    (meter.parts - old meters[i].parts) * whole
      <= (rate * parts_per_credit * meter.weight + whole) * seconds
  }

  // The machine is never sold twice. Each price may be rounded up by less than one part.
  claim meters.sum(meter => meter.parts)
    <= (old meters).sum(meter => meter.parts) + (rate * parts_per_credit + meters.size) * seconds

  // If the shares come to more than the whole machine, they're all scaled down to fit.
  divisor = max(load(meters), whole)
  spec before = meters
  spec var prices = 0
  for i in 0..meters.size {
    invariant meters.size == before.size
    invariant every j in i..meters.size { meters[j] == before[j] }
    invariant every j in 0..i {
      meters[j].job == before[j].job
        and meters[j].weight == before[j].weight
        and meters[j].parts
          == before[j].parts + exact_price(rate, before[j].weight, divisor) * seconds
    }

    invariant every j in 0..i {
      (meters[j].parts - before[j].parts) * whole
        <= (rate * parts_per_credit * before[j].weight + whole) * seconds
    }

    invariant meters.sum(meter => meter.parts)
      == before.sum(meter => meter.parts) + prices * seconds
    invariant (prices - i) * divisor
      <= rate * parts_per_credit * before[..i].sum(meter => meter.weight)

    price = price_per_second(rate, meters[i].weight, divisor)
    prove price * whole <= rate * parts_per_credit * meters[i].weight + whole
    meters[i].parts += price * seconds
    spec prices += price
  }

  prove (prices - meters.size) * divisor <= rate * parts_per_credit * divisor
  prove prices <= rate * parts_per_credit + meters.size
}
