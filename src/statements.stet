// The charges and accounts that a statement lists, and its lines.
import ./machines { Totals }
import ./units { Credits, Name, Time, max_rate, max_time }

// A group's jobs run on many machines, so its sums may not fit in an Int.
pub type GroupCredits = i128 where it >= 0

pub type Due = Int where -max_rate * max_time <= it <= max_rate * max_time

// What a job has been charged since it started, and how much of that is new. A due is negative only
// when it gives back all that was charged before.
pub data Charge { total: Credits, due: Due } where due <= total and (due >= 0 or total == 0)

// What a group has been charged in all, and how much of that is new since the last marker. The
// due is negative if more than that has been given back.
pub data Account { total: GroupCredits = 0, due: i128 = 0 } where due <= total

pub fn Account.plus(self, charge: Charge) -> Account {
  Account { total: @total + charge.due, due: @due + charge.due }
}

pub type Line =
  | period(from: Time, to: Time)
  | machine(name: Name, totals: Totals)
  | interim(job: Name, group: Name, machine: Name, charge: Charge)
  | group(name: Name, account: Account)

// Some of a statement's lines, which are saved together.
pub data Page { lines: List<Line> }
