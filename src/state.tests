import ./helpers { send, state_after }
import ./model { Fleet, Host, Shape, Slot, Step, awkward_fleet, exchanges, small_fleet }

// ## Whole streams, generated from the model's steps

fn expect_predicted_replies(fleet: Fleet, steps: [Step]) {
  var state = State.new()
  for exchange in exchanges(fleet, steps) {
    expect send(edit state, exchange.request) == exchange.reply
  }
}

test "every reply is what the model predicts, on small machines" (steps: List<Step>) {
  expect_predicted_replies(small_fleet, steps)
}

test "every reply is what the model predicts, on any machines" (fleet: Fleet, steps: List<Step>) {
  expect_predicted_replies(fleet, steps)
}

test "every reply is what the model predicts, where prices are rounded" (steps: List<Step>) {
  expect_predicted_replies(awkward_fleet, steps)
}

// An error of 10⁻¹² in a price moves a total by a hundredth of a credit at most, so this reads
// thousands of totals.
test "every reply is what the model predicts, for many jobs over three centuries" {
  var steps = List<Step>()
  for i in 1..=40 {
    shape = Shape { processors: 97 * i, memory: 1_234_567 * i, accelerators: 0 }
    for host in Host.all { steps.push(:start_many(2, :physics, host, shape)) }
  }

  for _ in 0..30 { steps.extend([:wait_long(333_000_001), :marker]) }
  expect_predicted_replies(awkward_fleet, steps)
}

test "every reply is what the model predicts, on a machine that can't take another job" {
  shape = Shape { processors: 100, memory: 7, accelerators: 1 }
  crowd = List.filled(126, Step.start_many(8, :physics, :fast, shape))
  expect_predicted_replies(awkward_fleet, crowd + [:wait_long(1_000_000), :marker])
}

test "a statement has each line once and in order, wherever its pages end" {
  machine_count = each(1, 2) * lines_per_page - each(0, 1, 2)
  names = List.filled_by(machine_count, i => i.zero_pad(4))
  var state = State.new()
  for name in names { _ = send(edit state, "MACHINE 0 {name} 1 1 0 1") }
  expect send(edit state, "PERIOD 1").lines()[2..].join("\n")
    == names.map(name => "MACHINE {name} cost=1 jobs=0 idle=1 outage=0").join("\n")
}

// Returns each job's bill without its `due`, which is all that markers may change.
fn bills(fleet: Fleet, steps: [Step]) -> List<Text> {
  var state = State.new(), found = List<Text>()
  for exchange in exchanges(fleet, steps) {
    reply = send(edit state, exchange.request)
    if reply.contains("\nJOB ") {
      found.push(reply.words().filter(word => not word.starts_with("due=")).join(" "))
    }
  }

  found
}

test "bills are the same with no markers, and with one every second" (steps: List<Step>) {
  fleet = each(small_fleet, awkward_fleet)
  var dense = List<Step>()
  for step in steps {
    if step is :wait(seconds) {
      for _ in 0..seconds { dense.extend([:wait(1), :marker]) }
    } else {
      dense.extend([step, :marker])
    }
  }

  expect bills(fleet, dense) == bills(fleet, steps.filter(step => step is not :marker))
}

fn bills_statements_and_histories(fleet: Fleet, steps: [Step]) -> List<Text> {
  var state = State.new()
  stream = exchanges(fleet, steps + Host.all.map(host => Step.history(host)))
  replies = stream.map(exchange => send(edit state, exchange.request))

  // A report of a retired machine is refused.
  replies.filter(reply => reply != "OK 0" and reply != "ERR machine_retired")
}

test "bills, statements and histories are the same with no reports, and with one every second" (
  steps: List<Step>,
) {
  fleet = each(small_fleet, awkward_fleet)
  reports =
    Slot.all.map(slot => Step.report(slot)) + Host.all.map(host => Step.report_machine(host))
  var dense = List<Step>()
  for step in steps {
    if step is :wait(seconds) {
      for _ in 0..seconds { dense.append([Step.wait(1)] + reports) }
    } else {
      dense.append([step] + reports)
    }
  }

  expect bills_statements_and_histories(fleet, dense) == bills_statements_and_histories(
    fleet,
    steps.filter(step => not (step is :report(_) | :report_machine(_))),
  )
}

// Leaves out the only numbers that waiving these jobs may change.
fn without_charges_for(jobs: [Text], reply: Str) -> List<Text> {
  reply.lines().filter_map(line => match line.words().list()[..] {
    ["OK" | "GROUP", ..] => none
    ["JOB", job, ..] if jobs.has(job) => "{line.cut_text(" total=").0}"
    ["MACHINE", name, cost, _, _, outage, ..] => "{name} {cost} {outage}"
    else => "{line}"
  })
}

test "waiving jobs in place of stopping them changes no item, other job, cost or outage" (
  steps: List<Step>,
) {
  var waiving = State.new(), stopping = State.new(), waived = List<Text>()
  for exchange in exchanges(each(small_fleet, awkward_fleet), steps) {
    if exchange.request.words().list()[..] is ["WAIVE", _, job] { waived.push(job) }
    expect without_charges_for(waived, send(edit waiving, exchange.request))
      == without_charges_for(waived, send(edit stopping, exchange.request.replace("WAIVE", "STOP")))
  }
}

test "sending events again adds nothing" (steps: List<Step>, break_at: u8, resend: u8) {
  // Changes in the latest second are new events if they're sent again, so a history may show them.
  stream = exchanges(small_fleet, steps.filter(step => step is not :history(_)))
  end = break_at % stream.size
  var state = State.new()
  for exchange in stream[..end] { _ = send(edit state, exchange.request) }
  accepted = stream[..end].filter(exchange => exchange.reply.starts_with("OK"))
  for exchange in accepted.last_items(resend) { _ = send(edit state, exchange.request) }
  for exchange in stream[end..] { expect send(edit state, exchange.request) == exchange.reply }
}

// ## The rules on every change, each broken on purpose

fn is_allowed(make_edit: fn(edit State)) -> Bool {
  var before = state_after([
    "MACHINE 0 m 1 1 0 1",
    "START 0 ended g m 1 1 0",
    "STOP 5 ended",
    "START 5 running g m 1 1 0",
    "CHANGE 7 m 1 1 0 2",
    "PERIOD 10",
  ])
  before.old_statements.insert((1, 0), :period(0, 1))
  var after = copy before, tx = saved_state.fake_tx("", Moment.epoch())
  make_edit(edit after)
  saved_state.run_rules(before, after, edit tx)
  tx.broken_rule is none
}

test "time can't go back, and history can't be changed" {
  expect not is_allowed(state => { state.now = 9 })
  expect not is_allowed(state => {
    _ = state.bills.update("ended", bill => { bill.group = "h" })
  })

  expect not is_allowed(state => state.items.remove(("ended", 0)))
  expect not is_allowed(state => state.pages.remove((10, 0)))
  expect not is_allowed(state => state.old_statements.remove((1, 0)))
  expect not is_allowed(state => state.history.remove(("m", 0)))
}

test "a job can't leave its machine without a bill" {
  expect is_allowed(state => { _ = send(edit state, "STOP 20 running") })
  expect not is_allowed(state => {
    _ = send(edit state, "STOP 20 running")
    state.bills.remove("running")
  })
}
