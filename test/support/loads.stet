// Streams that take the server to README.md's limits.
import ./server { Client, check, sum }

pub const machine_count = 10_000
pub const job_count = 100_000
pub const rate = 100_000_000
pub const largest = "100000 1000000000 10000"
pub const less_memory = "100000 1 10000"

// The longest name that is allowed.
pub fn name(kind: Str, number: Int) -> Text { "{kind}-{number}".pad_end(64, '_') }

// Registers the most machines, and starts the most jobs, each in its own group. They fill the
// machines in order, `jobs_per_machine` to each, and any machines that are left over stay idle.
pub fn fill(edit client: Client, time: Int, jobs_per_machine: Int) {
  _ = client.stream(machine_count, i => "MACHINE {time} {name("m", i)} {largest} {rate}")
  _ = client.stream(
    job_count,
    i => "START {time} {name("j", i)} {name("g", i)} {name("m", i / jobs_per_machine)} {largest}",
  )
}

// Resizes a job in each of the 10,000 seconds after `time`. Its memory changes, and its largest
// share doesn't.
pub fn use_up_resizes(edit client: Client, job: Str, time: Int) {
  _ = client.stream(
    10_000,
    i => "RESIZE {time + i + 1} {job} {if i % 2 == 0 { less_memory } else { largest }}",
  )
}

// Has every job that `fill` started report its size.
pub fn report_every_job(edit client: Client, time: Int) {
  _ = client.stream(job_count, i => "RESIZE {time} {name("j", i)} {largest}")
}

// Sends a marker, and checks its statement's size and every job's due.
pub fn check_marker(edit client: Client, time: Int, size: Int, due: Int) {
  statement = client.ask("PERIOD {time}")
  check(statement.size == size, "the statement's size")
  ending = " due={due}"
  check(
    statement.count(line => line.starts_with("INTERIM") and line.ends_with(ending)) == job_count,
    "interim charges",
  )
}

// Half of the longest bill's changes take one credit off the rate, each for a second.
pub const longest_bill_discount = 5_000

// Runs a job on an idle machine for the 20,001 seconds from `time`, and uses up all of its resizes
// and all of the machine's changes, one in each second. So it needs a machine that's still as
// `fill` registered it. `command` ends the job, and `field` is where its JOB line has what it ran
// up.
pub fn make_longest_bill(edit client: Client, machine: Str, time: Int, command: Str, field: Str) {
  check(client.ask("HISTORY {machine}").size == 1, "that the machine has never changed")
  _ = client.ask("START {time} longest {name("g", 0)} {machine} {largest}")
  use_up_resizes(edit client, "longest", time)
  _ = client.stream(
    10_000,
    i => "CHANGE {time + 10_001 + i} {machine} {largest} {rate - 1 + i % 2}",
  )
  end = time + 20_001
  client.check_refusal("CHANGE {end} {machine} {largest} 1", "too_many_changes")

  bill = client.stream(1, _ => "{command} {end} longest")
  check(bill.size == 1 + 20_001, "the longest bill's size")
  check(
    sum(bill, "JOB", field) == rate * 20_001 - longest_bill_discount,
    "the longest bill's total",
  )
  check(client.stream(1, _ => "HISTORY {machine}").size == 10_001, "the longest history")
}
