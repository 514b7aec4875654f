import ./units { max_rate, max_time }

fn size(processors: resources.Processors, memory: resources.Memory) -> Resources {
  Resources { processors, memory, accelerators: 0 }
}

// A machine with 12 processors and 100 MiB, registered at time 0.
fn machine_at_rate(rate: Rate) -> Machine { Machine(Terms { capacity: size(12, 100), rate }, 0) }

test "what the jobs don't use is idle" {
  var machine = machine_at_rate(100)
  machine.advance(10)
  machine.start("a", size(3, 1))
  machine.advance(20)
  machine.start("b", size(1, 50))
  machine.advance(30)
  expect machine.reading("a").credits == 500
  expect machine.reading("b").credits == 500

  machine.stop("a", :charged)
  machine.resize("b", size(12, 1))
  machine.advance(40)
  expect machine.totals() == Totals { cost: 4_000, jobs: 2_000, idle: 2_000, outage: 0 }
}

test "shares that come to more than the machine are scaled down" {
  var machine = machine_at_rate(30)
  machine.start("a", size(12, 1))
  machine.start("b", size(0, 50))
  machine.advance(10)
  expect machine.reading("a")
    == Reading { time: 10, credits: 200, down_seconds: 0, crowded_seconds: 10 }
  expect machine.totals() == Totals { cost: 300, jobs: 300, idle: 0, outage: 0 }
}

test "fractions of a credit add up over a job's life, and only the last one is dropped" {
  var machine = machine_at_rate(1)
  for job in ["a", "b", "c"] { machine.start(job, size(4, 1)) }
  for time in 1..=10 {
    machine.advance(time)
    expect machine.reading("a").credits == time / 3
  }

  for job in ["a", "b", "c"] { machine.stop(job, :charged) }
  expect machine.totals() == Totals { cost: 10, jobs: 9, idle: 1, outage: 0 }
}

test "an outage costs the jobs nothing" {
  var machine = machine_at_rate(10)
  machine.start("a", size(6, 1))
  machine.advance(10)
  expect machine.come_up() fails :already_up
  machine.go_down()
  expect machine.go_down() fails :already_down
  machine.advance(50)
  machine.come_up()
  machine.advance(60)
  expect machine.reading("a")
    == Reading { time: 60, credits: 100, down_seconds: 40, crowded_seconds: 0 }
  expect machine.totals() == Totals { cost: 600, jobs: 100, idle: 100, outage: 400 }
}

test "the largest machine, full for the longest time at the highest rate, is divided exactly" {
  largest = Resources { processors: 100_000, memory: 1_000_000_000, accelerators: 10_000 }
  var machine = Machine(Terms { capacity: largest, rate: max_rate }, 0)
  for i in 0..max_jobs { machine.start("job-{i}", largest) }
  expect machine.start("another", largest) fails :too_many_jobs

  machine.advance(max_time)
  cost = max_rate * max_time
  expect machine.reading("job-0").credits == cost / max_jobs
  expect machine.totals() == Totals { cost, jobs: cost, idle: 0, outage: 0 }
}
