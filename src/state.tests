import ./helpers { send, state_after }
import ./model { Step, exchanges }

// ## Whole streams, generated from the model's steps

test "every reply is what the model predicts" (steps: List<Step>) {
  var state = State.new()
  for exchange in exchanges(steps) { expect send(edit state, exchange.request) == exchange.reply }
}

// Returns each job's bill without its `due`, which is all that markers may change.
fn bills(steps: [Step]) -> List<Text> {
  var state = State.new(), found = List<Text>()
  for exchange in exchanges(steps) {
    reply = send(edit state, exchange.request)
    if exchange.request.starts_with("STOP") {
      found.push(reply.words().filter(word => not word.starts_with("due=")).join(" "))
    }
  }

  found
}

test "bills are the same with no markers, and with one every second" (steps: List<Step>) {
  var dense = List<Step>()
  for step in steps {
    if step is :wait(seconds) {
      for _ in 0..seconds { dense.extend([:wait(1), :marker]) }
    } else {
      dense.push(step)
    }
  }

  expect bills(dense) == bills(steps.filter(step => step is not :marker))
}

test "sending events again adds nothing" (steps: List<Step>, break_at: u8, resend: u8) {
  stream = exchanges(steps)
  end = break_at % stream.size
  var state = State.new()
  for exchange in stream[..end] { _ = send(edit state, exchange.request) }
  for exchange in stream[..end].last_items(resend) { _ = send(edit state, exchange.request) }
  for exchange in stream[end..] { expect send(edit state, exchange.request) == exchange.reply }
}

// ## The rules on every change, each broken on purpose

fn is_allowed(make_edit: fn(edit State)) -> Bool {
  before = state_after([
    "MACHINE 0 m 1 1 0 1",
    "START 0 ended g m 1 1 0",
    "STOP 5 ended",
    "START 5 running g m 1 1 0",
    "PERIOD 10",
  ])
  var after = copy before, tx = saved_state.fake_tx("", Moment.epoch())
  make_edit(edit after)
  saved_state.run_rules(before, after, edit tx)
  tx.broken_rule is none
}

test "time can't go back, and history can't be changed" {
  expect not is_allowed(state => { state.now = 9 })
  expect not is_allowed(state => {
    _ = state.bills.update("ended", bill => { bill.group = "h" })
  })

  expect not is_allowed(state => state.items.remove(("ended", 0)))
  expect not is_allowed(state => state.statements.remove((10, 0)))
}

test "a job can't leave its machine without a bill" {
  expect is_allowed(state => { _ = send(edit state, "STOP 20 running") })
  expect not is_allowed(state => {
    _ = send(edit state, "STOP 20 running")
    state.bills.remove("running")
  })
}
