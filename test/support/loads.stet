// Streams that take the server to README.md's limits.
import ./server { Client, check, sum }

pub const machine_count = 10_000
pub const job_count = 100_000
pub const rate = 100_000_000
pub const largest = "100000 1000000000 10000"
pub const less_memory = "100000 1 10000"

// The longest name that is allowed.
pub fn name(kind: Str, number: Int) -> Text { "{kind}-{number}".pad_end(64, '_') }

// Registers the most machines, and starts the most jobs, each in its own group. They fill the
// machines in order, `jobs_per_machine` to each, and any machines that are left over stay idle.
pub fn fill(edit client: Client, time: Int, jobs_per_machine: Int) {
  _ = client.stream(machine_count, i => "MACHINE {time} {name("m", i)} {largest} {rate}")
  _ = client.stream(
    job_count,
    i => "START {time} {name("j", i)} {name("g", i)} {name("m", i / jobs_per_machine)} {largest}",
  )
}

// Resizes a job in each of the 10,000 seconds after `time`. Its memory changes, and its largest
// share doesn't.
pub fn use_up_resizes(edit client: Client, job: Str, time: Int) {
  _ = client.stream(
    10_000,
    i => "RESIZE {time + i + 1} {job} {if i % 2 == 0 { less_memory } else { largest }}",
  )
}

// Has every job that `fill` started report its size.
pub fn report_every_job(edit client: Client, time: Int) {
  _ = client.stream(job_count, i => "RESIZE {time} {name("j", i)} {largest}")
}

// Sends a marker, and checks its statement's size and every job's due.
pub fn check_marker(edit client: Client, time: Int, size: Int, due: Int) {
  statement = client.ask("PERIOD {time}")
  check(statement.size == size, "the statement's size")
  ending = " due={due}"
  check(
    statement.count(line => line.starts_with("INTERIM") and line.ends_with(ending)) == job_count,
    "interim charges",
  )
}

// Each second has a resize or a change. The machine has had one change already. `command` ends the
// job, and `field` is where its JOB line has what it ran up.
pub fn make_longest_bill(edit client: Client, command: Str, field: Str) {
  machine = name("m", 0)
  _ = client.ask("START 30000 longest {name("g", 0)} {machine} {largest}")
  use_up_resizes(edit client, "longest", 30_000)
  _ = client.stream(9_999, i => "CHANGE {40_001 + i} {machine} {largest} {rate - i % 2}")
  client.check_refusal("CHANGE 50000 {machine} {largest} 1", "too_many_changes")

  bill = client.stream(1, _ => "{command} 50000 longest")
  check(bill.size == 1 + 20_000, "the longest bill's size")
  check(
    sum(bill, "JOB", field) == rate / 2 * 10_001 + rate * 9_999 - 4_999,
    "the longest bill's total",
  )
  check(client.stream(1, _ => "HISTORY {machine}").size == 10_001, "the longest history")
}
