// Exact fractions of any size, for the model. None is negative.
import big { Nat }

pub data Fraction { top: Nat, bottom: Nat }

pub fn Fraction.new(top: Int, bottom: Int = 1) -> Fraction {
  reduced(Nat.from_u64(u64(top)), Nat.from_u64(u64(bottom)))
}

fn quotient(top: Nat, bottom: Nat) -> Nat {
  top.div_rem(bottom)?.quotient else panic("a fraction's bottom isn't 0")
}

fn reduced(top: Nat, bottom: Nat) -> Fraction {
  common = top.gcd(bottom)
  Fraction { top: quotient(top, common), bottom: quotient(bottom, common) }
}

pub fn Fraction.plus(self, other: Fraction) -> Fraction {
  reduced(@top.mul(other.bottom).add(other.top.mul(@bottom)), @bottom.mul(other.bottom))
}

pub fn Fraction.times(self, other: Fraction) -> Fraction {
  reduced(@top.mul(other.top), @bottom.mul(other.bottom))
}

pub fn Fraction.over(self, other: Fraction) -> Fraction {
  reduced(@top.mul(other.bottom), @bottom.mul(other.top))
}

pub fn Fraction.exceeds(self, other: Fraction) -> Bool {
  @top.mul(other.bottom).compare(other.top.mul(@bottom)) > 0
}

pub fn Fraction.floor(self) -> Int {
  Int(quotient(@top, @bottom).to_u64() else panic("it's an amount of credits"))
}

// Rounds up to a multiple of `1 / bottom`.
pub fn Fraction.round_up(self, bottom: Int) -> Fraction {
  scale = Nat.from_u64(u64(bottom))
  division = @top.mul(scale).div_rem(@bottom) else panic("a fraction's bottom isn't 0")
  extra = Nat.from_u64(if division.remainder.is_zero() { 0 } else { 1 })
  reduced(division.quotient.add(extra), scale)
}

expect Fraction(1, 3).plus(Fraction(1, 6)) == Fraction(1, 2)
expect Fraction(2, 3).times(Fraction(9)).over(Fraction(4)) == Fraction(3, 2)
expect Fraction(1, 3).round_up(100) == Fraction(34, 100)
expect Fraction(1, 4).round_up(100) == Fraction(1, 4)
