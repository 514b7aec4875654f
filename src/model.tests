// A slow model of the charges, which goes a second at a time in exact fractions. It shares no code
// with the server, and predicts every reply word for word.

// Each machine has 4 processors, 6 MiB and 2 accelerators, so any share is a number of twelfths.
// Three jobs run at most, so shares are divided by 36 at most, and any such number divides `one`.
const one = 144_403_552_893_600

pub table Host | rate: Int {
  fast         | 7
  slow         | 1
}

pub type Slot = a | b | c
pub type Team = biology | physics

pub data Shape { processors: Int, memory: Int, accelerators: Int }
  where 0 <= processors <= 4 and 0 <= memory <= 6 and 0 <= accelerators <= 2

pub type Pause = Int where 1 <= it <= 9

pub type Step =
  | wait(Pause)
  | start_or_resize(Slot, Team, Host, Shape)
  | stop(Slot)
  | switch_power(Host)
  | marker

pub data Exchange { request: Text, reply: Text }

fn Shape.twelfths(self) -> Int { max(@processors * 3, max(@memory * 2, @accelerators * 6)) }

fn Shape.words(self) -> Text { "{@processors} {@memory} {@accelerators}" }

fn Shape.largest(self) -> Text {
  if @processors * 3 == @twelfths() { return "processors={@processors}/4" }
  if @memory * 2 == @twelfths() { "memory={@memory}/6" } else { "accelerators={@accelerators}/2" }
}

data Stretch { from: Int, shape: Shape, down: Int = 0, crowded: Int = 0, credits_before: Int = 0 }

data Job {
  name: Text,
  slot: Slot,
  team: Team,
  host: Host,
  started: Int,
  stretch: Stretch,
  items: List<Text> = [],
  exact: i128 = 0,
  billed: Int = 0,
}

fn Job.credits(self) -> Int { Int(@exact / one) }

fn Job.end_stretch(edit self, now: Int) {
  Stretch { from, shape, down, crowded, credits_before } = @stretch
  credits = @credits() - credits_before
  if now > from {
    @items.push(
      "ITEM from={from} to={now} {shape.largest()} down={down} crowded={crowded} credits={credits}"
    )
  }
}

data Usage { is_down: Bool = false, billed: Int = 0, outage: Int = 0 }

type Model {
  now: Int = 0,
  last_marker: Int = 0,
  job_count: Int = 0,
  jobs: List<Job> = [],
  hosts: [Usage; 2] = [Usage {}, Usage {}],
  team_totals: [Int; 2] = [0, 0],
  team_dues: [Int; 2] = [0, 0],
  exchanges: List<Exchange> = [],
}

fn Model.say(edit self, request: Str, lines: List<Text> = []) {
  @exchanges.push(Exchange { request, reply: (["OK {lines.size}"] + lines).join("\n") })
}

fn Model.pass_second(edit self) {
  @now += 1
  for host in Host.all {
    is_down = @hosts[Int(host)].is_down
    if is_down { @hosts[Int(host)].outage += host.rate }
    asked = @jobs.filter(job => job.host == host).sum(job => job.stretch.shape.twelfths())
    for edit job in @jobs {
      if job.host != host { continue }
      if is_down {
        job.stretch.down += 1
        continue
      }

      if asked > 12 { job.stretch.crowded += 1 }
      job.exact += host.rate * job.stretch.shape.twelfths() * (one / max(asked, 12))
    }
  }
}

// Bills the job at this position, and returns the end of its line.
fn Model.bill(edit self, at: Int) -> Text {
  edit job = @jobs[at]
  due = job.credits() - job.billed
  job.billed += due
  @hosts[Int(job.host)].billed += due
  @team_totals[Int(job.team)] += due
  @team_dues[Int(job.team)] += due
  "total={job.billed} due={due}"
}

fn Model.start_or_resize(edit self, slot: Slot, team: Team, host: Host, shape: Shape) {
  if @jobs.find_where(job => job.slot == slot) is some(at) {
    @jobs[at].end_stretch(@now)
    @jobs[at].stretch = Stretch { from: @now, shape, credits_before: @jobs[at].credits() }
    return @say("RESIZE {@now} {@jobs[at].name} {shape.words()}")
  }

  @job_count += 1
  name = "j{@job_count}"
  @jobs.push(Job { name, slot, team, host, started: @now, stretch: Stretch { from: @now, shape } })
  @say("START {@now} {name} {team.name} {host.name} {shape.words()}")
}

fn Model.stop(edit self, slot: Slot) {
  at = @jobs.find_where(job => job.slot == slot) else return
  @jobs[at].end_stretch(@now)
  charge = @bill(at)
  job = @jobs.remove(at)
  heading = "JOB {job.name} group={job.team.name} machine={job.host.name} rate={job.host.rate}"
    + " from={job.started} to={@now} {charge}"
  @say("STOP {@now} {job.name}", [heading] + job.items)
}

fn Model.mark(edit self) {
  if @now == @last_marker { return }

  var lines: List<Text> = ["PERIOD from={@last_marker} to={@now}"]
  for host in Host.all {
    var interims = List<Text>()
    for at in 0..@jobs.size {
      if @jobs[at].host != host { continue }
      charge = @bill(at)
      interims.push(
        "INTERIM {@jobs[at].name} group={@jobs[at].team.name} machine={host.name} {charge}"
      )
    }

    Usage { billed, outage, .. } = @hosts[Int(host)]
    cost = host.rate * @now
    lines.push(
      "MACHINE {host.name} cost={cost} jobs={billed} idle={cost - billed - outage} outage={outage}"
    )
    lines.append(interims)
  }

  for team in Team.all {
    due = replace(edit @team_dues[Int(team)], 0)
    if due > 0 {
      lines.push("GROUP {team.name} total={@team_totals[Int(team)]} due={due}")
    }
  }

  @last_marker = @now
  @say("PERIOD {@now}", lines)
}

// Returns a valid stream that takes these steps and then stops every job, with the right replies.
pub fn exchanges(steps: [Step]) -> List<Exchange> {
  var model = Model {}
  for host in Host.all { model.say("MACHINE 0 {host.name} 4 6 2 {host.rate}") }
  for step in steps {
    match step {
      :wait(seconds) => for _ in 0..seconds { model.pass_second() }
      :start_or_resize(slot, team, host, shape) => model.start_or_resize(slot, team, host, shape)
      :stop(slot) => model.stop(slot)
      :switch_power(host) => {
        is_down = not model.hosts[Int(host)].is_down
        model.hosts[Int(host)].is_down = is_down
        model.say("{if is_down { "DOWN" } else { "UP" }} {model.now} {host.name}")
      }
      :marker => model.mark()
    }
  }

  model.pass_second()
  for slot in Slot.all { model.stop(slot) }
  model.mark()
  model.exchanges
}
