// A slow model of the charges, in exact fractions. It shares no code with the server, and predicts
// every reply word for word.
import ./fractions { Fraction }

pub type Host = fast | slow
pub type Slot = a | b | c
pub type Team = biology | physics

pub data Shape { processors: Int, memory: Int, accelerators: Int }
  where 0 <= processors <= 100_000 and 0 <= memory <= 1_000_000_000 and 0 <= accelerators <= 10_000

pub data Hardware { size: Shape, rate: Int }
  where size.processors > 0 and size.memory > 0 and 0 <= rate <= 100_000_000

pub type Fleet = [Hardware; 2]  // One for each Host.

// On these, shares often tie, fill the machine exactly, or come to exactly a credit.
const small_size = Shape { processors: 4, memory: 6, accelerators: 2 }

pub const small_fleet: Fleet = [
  Hardware { size: small_size, rate: 7 },
  Hardware { size: small_size, rate: 1 },
]

// These sizes are primes near the limits, so hardly any price is exact. One has no accelerators.
pub const awkward_fleet: Fleet = [
  Hardware {
    size: Shape { processors: 99_991, memory: 999_999_937, accelerators: 9_973 },
    rate: 100_000_000,
  },
  Hardware { size: Shape { processors: 99_989, memory: 999_999_929, accelerators: 0 }, rate: 1 },
]

// The latest time that a long wait reaches. It leaves room for the short ones that follow.
const horizon = 9_999_000_000

pub type Pause = Int where 1 <= it <= 9
pub type LongPause = Int where 10 <= it <= horizon
pub type Price = Int where 0 <= it <= 100_000_000
pub type Headcount = Int where 2 <= it <= 8

pub type Step =
  | wait(Pause)
  | wait_long(LongPause)
  | start_or_resize(Slot, Team, Host, Shape)
  | start_many(Headcount, Team, Host, Shape)  // These have no slot, and run until the end.
  | report(Slot)                              // Sends the job's present size again.
  | stop(Slot)
  | waive(Slot)
  | switch_power(Host)
  | change(Host, Hardware)
  | refit(Host, Shape)  // Changes only the size, to no more than it was at first.
  | reprice(Host, Price)
  | report_machine(Host)  // Sends the machine's present size and rate again.
  | retire(Host)
  | history(Host)
  | marker

pub data Exchange { request: Text, reply: Text }

fn Shape.words(self) -> Text { "{@processors} {@memory} {@accelerators}" }

// Turns any shape into one that fits the machine.
fn Shape.within(self, machine: Shape) -> Shape {
  Shape {
    processors: @processors % (machine.processors + 1),
    memory: @memory % (machine.memory + 1),
    accelerators: @accelerators % (machine.accelerators + 1),
  }
}

data Share { words: Text, fraction: Fraction }

fn Shape.largest_share(self, machine: Shape) -> Share {
  var largest = Share { words: "processors=0/{machine.processors}", fraction: Fraction(0) }
  for (name, used, owned) in [
    ("processors", @processors, machine.processors),
    ("memory", @memory, machine.memory),
    ("accelerators", @accelerators, machine.accelerators),
  ] {
    if used > 0 and Fraction(used, owned).exceeds(largest.fraction) {
      largest = Share { words: "{name}={used}/{owned}", fraction: Fraction(used, owned) }
    }
  }

  largest
}

data Stretch {
  from: Int,
  share: Share,
  rate: Int,
  down: Int = 0,
  crowded: Int = 0,
  credits_before: Int = 0,
}

data Job {
  name: Text,
  slot: Slot?,
  team: Team,
  host: Host,
  started: Int,
  first_rate: Int,
  size: Shape,
  stretch: Stretch,
  items: List<Text> = [],
  exact: Fraction = Fraction(0),
  at_rounded_prices: Fraction = Fraction(0),
  billed: Int = 0,
}

// The exact charge, rounded down. Only if that's a hair short of a whole credit can it matter that
// each second's price is rounded up.
fn Job.credits(self) -> Int {
  is_borderline = @exact.plus(Fraction(1, 100_000_000)).floor() > @exact.floor()
  if is_borderline { @at_rounded_prices.floor() } else { @exact.floor() }
}

fn Job.end_stretch(edit self, now: Int) {
  Stretch { from, share, rate, down, crowded, credits_before } = @stretch
  credits = @credits() - credits_before
  if now > from {
    @items.push(
      "ITEM from={from} to={now} {share.words} down={down} crowded={crowded} credits={credits}"
        + if rate == @first_rate { "" } else { " rate={rate}" }
    )
  }
}

fn Job.next_stretch(edit self, now: Int, machine: Hardware) {
  @end_stretch(now)
  share = @size.largest_share(machine.size)
  @stretch = Stretch { from: now, share, rate: machine.rate, credits_before: @credits() }
}

data Era { from: Int, hardware: Hardware }

data Usage {
  eras: List<Era> = [],
  retired: Int? = none,
  is_down: Bool = false,
  billed: Int = 0,
  outage: Int = 0,
}

// Each rate in the machine's history, times the seconds that it was in force.
fn Usage.cost(self, now: Int) -> Int {
  var cost = 0
  for i, era in @eras {
    cost += era.hardware.rate * ((@eras.get(i + 1)?.from else @retired else now) - era.from)
  }

  cost
}

type Model {
  fleet: Fleet,  // As it is now.
  now: Int = 0,
  last_marker: Int = 0,
  job_count: Int = 0,
  jobs: List<Job> = [],
  hosts: [Usage; 2] = [Usage {}, Usage {}],
  team_totals: [i128; 2] = [0, 0],
  team_dues: [i128; 2] = [0, 0],
  exchanges: List<Exchange> = [],
}

fn Model.say(edit self, request: Str, lines: List<Text> = []) {
  @exchanges.push(Exchange { request, reply: (["OK {lines.size}"] + lines).join("\n") })
}

fn Model.refuse(edit self, request: Str, reason: Str) {
  @exchanges.push(Exchange { request, reply: "ERR {reason}" })
  @say("RESUME")
}

fn Model.is_retired(self, host: Host) -> Bool { @hosts[Int(host)].retired is not none }

fn Model.register(edit self, host: Host) {
  Hardware { size, rate } = @fleet[Int(host)]
  @hosts[Int(host)] = Usage { eras: [Era { from: @now, hardware: @fleet[Int(host)] }] }
  @say("MACHINE {@now} {host.name} {size.words()} {rate}")
}

fn Model.change(edit self, host: Host, hardware: Hardware) {
  request = "CHANGE {@now} {host.name} {hardware.size.words()} {hardware.rate}"
  if @is_retired(host) { return @refuse(request, "machine_retired") }
  if @jobs.any(job => job.host == host and job.size.within(hardware.size) != job.size) {
    return @refuse(request, "job_too_large")
  }

  if hardware != @fleet[Int(host)] {
    @fleet[Int(host)] = hardware
    @hosts[Int(host)].eras.push(Era { from: @now, hardware })
    for edit job in @jobs {
      if job.host == host { job.next_stretch(@now, hardware) }
    }
  }

  @say(request)
}

fn Model.retire(edit self, host: Host) {
  request = "RETIRE {@now} {host.name}"
  if @is_retired(host) { return @refuse(request, "machine_retired") }
  if @jobs.any(job => job.host == host) { return @refuse(request, "machine_busy") }
  @hosts[Int(host)].retired = @now
  @say(request)
}

fn Model.history(edit self, host: Host) {
  Usage { eras, retired, .. } = @hosts[Int(host)]
  var lines = eras.map(era => {
    Hardware { size, rate } = era.hardware
    "TERMS from={era.from} processors={size.processors} memory={size.memory}"
      + " accelerators={size.accelerators} rate={rate}"
  })

  if retired is some(time) { lines.push("RETIRED from={time}") }
  @say("HISTORY {host.name}", lines)
}

fn Model.switch_power(edit self, host: Host) {
  is_down = not @hosts[Int(host)].is_down
  request = "{if is_down { "DOWN" } else { "UP" }} {@now} {host.name}"
  if @is_retired(host) { return @refuse(request, "machine_retired") }
  @hosts[Int(host)].is_down = is_down
  @say(request)
}

fn Model.pass(edit self, seconds: Int) {
  @now += seconds
  for host in Host.all {
    if @is_retired(host) { continue }
    rate = @fleet[Int(host)].rate
    is_down = @hosts[Int(host)].is_down
    if is_down { @hosts[Int(host)].outage += rate * seconds }

    var asked = Fraction(0)
    for job in @jobs {
      if job.host == host { asked = asked.plus(job.stretch.share.fraction) }
    }

    for edit job in @jobs {
      if job.host != host { continue }
      if is_down {
        job.stretch.down += seconds
        continue
      }

      var price = job.stretch.share.fraction.times(Fraction(rate))
      if asked.exceeds(Fraction(1)) {
        job.stretch.crowded += seconds
        price = price.over(asked)
      }

      rounded_price = price.round_up(1_000_000_000_000_000_000)
      job.exact = job.exact.plus(price.times(Fraction(seconds)))
      job.at_rounded_prices = job.at_rounded_prices.plus(rounded_price.times(Fraction(seconds)))
    }
  }
}

// Brings what's been paid for the job at this position to `total`, and returns the end of its line.
fn Model.bill(edit self, at: Int, total: Int) -> Text {
  edit job = @jobs[at]
  due = total - job.billed
  job.billed += due
  @hosts[Int(job.host)].billed += due
  @team_totals[Int(job.team)] += due
  @team_dues[Int(job.team)] += due
  "total={job.billed} due={due}"
}

fn Model.start(edit self, slot: Slot?, team: Team, host: Host, shape: Shape) {
  Hardware { size: machine, rate } = @fleet[Int(host)]
  size = shape.within(machine)
  @job_count += 1
  name = "j{@job_count}"
  request = "START {@now} {name} {team.name} {host.name} {size.words()}"
  if @is_retired(host) { return @refuse(request, "machine_retired") }
  if @jobs.count(job => job.host == host) == 1_000 { return @refuse(request, "too_many_jobs") }

  stretch = Stretch { from: @now, share: size.largest_share(machine), rate }
  @jobs.push(Job { name, slot, team, host, started: @now, first_rate: rate, size, stretch })
  @say(request)
}

fn Model.resize(edit self, at: Int, shape: Shape) {
  machine = @fleet[Int(@jobs[at].host)]
  size = shape.within(machine.size)
  if size != @jobs[at].size {
    @jobs[at].size = size
    @jobs[at].next_stretch(@now, machine)
  }

  @say("RESIZE {@now} {@jobs[at].name} {size.words()}")
}

fn Model.find(self, slot: Slot) -> Size? { @jobs.find_where(job => job.slot == slot) }

fn Model.stop(edit self, at: Int) { @end_job(at, "STOP", @bill(at, @jobs[at].credits())) }

fn Model.waive(edit self, at: Int) {
  @end_job(at, "WAIVE", @bill(at, 0) + " waived={@jobs[at].credits()}")
}

fn Model.end_job(edit self, at: Int, command: Str, charge: Str) {
  @jobs[at].end_stretch(@now)
  job = @jobs.remove(at)
  heading = "JOB {job.name} group={job.team.name} machine={job.host.name} rate={job.first_rate}"
    + " from={job.started} to={@now} {charge}"
  @say("{command} {@now} {job.name}", [heading] + job.items)
}

fn Model.mark(edit self) {
  if @now == @last_marker { return }

  var lines: List<Text> = ["PERIOD from={@last_marker} to={@now}"]
  for host in Host.all {
    var interims = List<Text>()
    for at in 0..@jobs.size {
      if @jobs[at].host != host { continue }
      charge = @bill(at, @jobs[at].credits())
      interims.push(
        "INTERIM {@jobs[at].name} group={@jobs[at].team.name} machine={host.name} {charge}"
      )
    }

    Usage { billed, outage, retired, .. } = @hosts[Int(host)]
    cost = @hosts[Int(host)].cost(@now)
    lines.push(
      "MACHINE {host.name} cost={cost} jobs={billed} idle={cost - billed - outage} outage={outage}"
        + if retired is some(time) { " retired={time}" } else { "" }
    )
    lines.append(interims)
  }

  for team in Team.all {
    due = replace(edit @team_dues[Int(team)], 0)
    if due != 0 {
      lines.push("GROUP {team.name} total={@team_totals[Int(team)]} due={due}")
    }
  }

  @last_marker = @now
  @say("PERIOD {@now}", lines)
}

// Returns a stream that takes these steps and then stops every job, with the right replies.
pub fn exchanges(fleet: Fleet, steps: [Step]) -> List<Exchange> {
  var model = Model { fleet }
  model.register(:slow)
  model.pass(3)
  model.register(:fast)
  for step in steps {
    match step {
      :wait(seconds) => model.pass(seconds)
      :wait_long(seconds) => if model.now + seconds <= horizon { model.pass(seconds) }
      :start_or_resize(slot, team, host, shape) => match model.find(slot) {
        some(at) => model.resize(at, shape)
        none => model.start(slot, team, host, shape)
      }
      :start_many(count, team, host, shape) => for _ in 0..count {
        model.start(none, team, host, shape)
      }
      :report(slot) => if model.find(slot) is some(at) { model.resize(at, model.jobs[at].size) }
      :stop(slot) => if model.find(slot) is some(at) { model.stop(at) }
      :waive(slot) => if model.find(slot) is some(at) { model.waive(at) }
      :switch_power(host) => model.switch_power(host)
      :change(host, hardware) => model.change(host, hardware)
      :refit(host, shape) => {
        less = shape.within(fleet[Int(host)].size)
        size = Shape { ..less, processors: max(less.processors, 1), memory: max(less.memory, 1) }
        model.change(host, Hardware { size, rate: model.fleet[Int(host)].rate })
      }
      :reprice(host, rate) =>
        model.change(host, Hardware { size: model.fleet[Int(host)].size, rate })
      :report_machine(host) => model.change(host, model.fleet[Int(host)])
      // Little can happen to a retired machine, so this waits until both have had time to be used.
      :retire(host) => if model.job_count >= 2 { model.retire(host) }
      :history(host) => model.history(host)
      :marker => model.mark()
    }
  }

  model.pass(1)
  while not model.jobs.is_empty() { model.stop(model.jobs.size / 2) }
  model.mark()
  model.exchanges
}
