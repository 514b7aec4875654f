// Sends requests as session.stet does, but with no network and no disk.
import ./protocol
import ./replies { answer }
import ./state { State }

pub fn send(edit state: State, line: Str) -> Text {
  reply = respond(edit state, line) catch reason { return "ERR {reason.name}" }
  reply.trim_end()
}

fn respond(edit state: State, line: Str) -> Text {
  match protocol.parse(line) {
    :query(query) => answer(state, query)
    :resume => "OK 0"
    :event(event) => {
      state.apply(event)
      answer(state, protocol.query_after(event) else return "OK 0")
    }
  }
}

pub fn state_after(lines: [Str]) -> State {
  var state = State.new()
  for line in lines { expect send(edit state, line).starts_with("OK") }
  state
}
