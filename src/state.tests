// Whole streams, generated from the model's steps.
import ./helpers { send }
import ./model { Step, exchanges }

test "every reply is what the model predicts" (steps: List<Step>) {
  var state = State.new()
  for exchange in exchanges(steps) { expect send(edit state, exchange.request) == exchange.reply }
}

// Returns each job's bill without its `due`, which is all that markers may change.
fn bills(steps: [Step]) -> List<Text> {
  var state = State.new(), found = List<Text>()
  for exchange in exchanges(steps) {
    reply = send(edit state, exchange.request)
    if exchange.request.starts_with("STOP") {
      found.push(reply.words().filter(word => not word.starts_with("due=")).join(" "))
    }
  }

  found
}

test "bills are the same with no markers, and with one every second" (steps: List<Step>) {
  var dense = List<Step>()
  for step in steps {
    if step is :wait(seconds) {
      for _ in 0..seconds { dense.extend([:wait(1), :marker]) }
    } else {
      dense.push(step)
    }
  }

  expect bills(dense) == bills(steps.filter(step => step is not :marker))
}

test "sending events again adds nothing" (steps: List<Step>, break_at: u8, resend: u8) {
  stream = exchanges(steps)
  end = break_at % stream.size
  var state = State.new()
  for exchange in stream[..end] { _ = send(edit state, exchange.request) }
  for exchange in stream[..end].last_items(resend) { _ = send(edit state, exchange.request) }
  for exchange in stream[end..] { expect send(edit state, exchange.request) == exchange.reply }
}
