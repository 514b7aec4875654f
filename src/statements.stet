// What a period marker reports.
import ./machines { Totals }
import ./units { Credits, Name, Time }

// A group's jobs run on many machines, so its sums may not fit in an Int.
pub type GroupCredits = i128 where it >= 0

// What a job has been charged since it started, and how much of that is new.
pub data Charge { total: Credits, due: Credits } where due <= total

// What a group has been charged in all, and how much of that is new since the last marker.
pub data Account { total: GroupCredits = 0, due: GroupCredits = 0 } where due <= total

pub fn Account.plus(self, charge: Charge) -> Account {
  Account { total: @total + charge.due, due: @due + charge.due }
}

pub type Line =
  | period(from: Time, to: Time)
  | machine(name: Name, totals: Totals)
  | interim(job: Name, group: Name, machine: Name, charge: Charge)
  | group(name: Name, account: Account)
