// Names, times and amounts. Each one's range is part of its type, so it's checked once, where it's
// read from a request or from the disk.

// This is in the year 2286, so a time that's sent in milliseconds by mistake is out of range.
pub const max_time = 10_000_000_000
pub const max_rate = 100_000_000

pub type Time = Int where 0 <= it <= max_time  // In seconds since 1970.
pub type Seconds = Int where 0 <= it <= max_time
pub type Credits = Int where 0 <= it <= max_rate * max_time  // Any part of one machine's cost.
pub type Rate = Int where 0 <= it <= max_rate  // In credits a second, for a whole machine.

pub type Name = Text where is_name(it)

const name_punctuation = ascii_set("-_.:@+")

fn is_name(text: Str) -> Bool {
  1 <= text.size <= 64
    and text.bytes.all(c => c.is_letter() or c.is_digit() or name_punctuation.has(c))
}
