// What the scenes share. A scene runs the real main on a simulated network, disk and clock.
import server/scenarios { power_loss, start, write_bytes }
import ../main
import ../model { Exchange }

// ## Starting and signing in

pub const token = "0123456789abcdef0123456789abcdef"

// Starts the server, signs in on the connection "admin", and runs `scenario`.
pub fn with_server(files: [(Str, [u8])] = [], scenario: fn()) {
  scenarios.run(
    main.main,
    settings: ["--listen", "127.0.0.1:8090", "ADMIN_TOKENS=ann:{token}"],
    files: files,
    () => {
      sign_in("admin")
      scenario()
    },
  )
}

pub fn sign_in(connection: Str) { expect send(connection, "AUTH {token}") == "OK 0" }

// Stops the server cleanly if it's running, starts it again, and signs in on a new connection.
pub fn restart(connection: Str) {
  start([])
  sign_in(connection)
}

pub fn restart_after_power_loss(connection: Str) {
  power_loss()
  restart(connection)
}

// ## Sending requests

// Sends lines on the named connection, which stays open, and returns what comes back.
pub fn send(connection: Str, lines: Str) -> Text {
  write_bytes(connection, "{lines}\n", 10s).bytes().utf8_lossy().trim_end()
}

// Sends events that have no more to say than OK.
pub fn expect_accepted(connection: Str, events: [Text]) {
  expect send(connection, events.join("\n")) == events.map(_ => "OK 0").join("\n")
}

// The same, for events that may return a bill or a statement, which isn't looked at.
pub fn expect_none_refused(connection: Str, events: [Text]) {
  expect send(connection, events.join("\n")).count("OK ") == events.size
}

pub fn expect_refused(connection: Str, event: Str, reason: Str) {
  expect send(connection, "{event}\nRESUME") == "ERR {reason}\nOK 0"
}

// Sends all the requests at once, so that they're saved in batches.
pub fn expect_replies(connection: Str, expected: [Exchange]) {
  if expected.is_empty() { return }
  expect send(connection, expected.map(exchange => exchange.request).join("\n"))
    == expected.map(exchange => exchange.reply).join("\n")
}

// ## Carrying on from STATUS

pub fn saved_event_count(connection: Str) -> Int {
  count = send(connection, "STATUS").words().filter_map(word => word.strip_prefix("events="))
  count[0].to_int() else panic("STATUS gives a number")
}

// Asks STATUS and sends the rest of the events, as README.md says to. One may be refused only if
// the old connection has saved more in the meantime.
pub fn carry_on(connection: Str, events: [Text]) {
  var saved = saved_event_count(connection)
  while saved < events.size and send(connection, events[saved..].join("\n")).contains("ERR") {
    was_saved = replace(edit saved, saved_event_count(connection))
    expect saved > was_saved
    expect send(connection, "RESUME") == "OK 0"
  }

  expect saved_event_count(connection) == events.size
}

// After this, no event gets ERR maybe_repeat until another connection has one accepted.
pub fn catch_up(connection: Str) {
  expect send(connection, "PERIOD") == "ERR wrong_arguments"
  _ = saved_event_count(connection)
  expect send(connection, "RESUME") == "OK 0"
}

// ## Sample streams

pub const usual_start: List<Text> = ["MACHINE 0 m 10 1000 0 10", "START 0 a bio m 1 0 0"]

// Two jobs share a machine, through a marker, an outage and a resize.
pub const stream: List<Text> = [
  "MACHINE 0 m 4 4 0 10",
  "START 1 a g m 3 1 0",
  "START 2 b h m 1 3 0",
  "PERIOD 5",
  "DOWN 6 m",
  "RESIZE 7 a 1 1 0",
  "UP 8 m",
  "STOP 9 b",
]

// What `PERIOD 10` returns after that stream.
pub const final_statement = """
  OK 5
  PERIOD from=5 to=10
  MACHINE m cost=100 jobs=59 idle=21 outage=20
  INTERIM a group=g machine=m total=32 due=10
  GROUP g total=32 due=10
  GROUP h total=27 due=12
  """

// Leaves the job "j" running, with an interim charge of 50.
pub const charged_at_a_marker: List<Text> = [
  "MACHINE 0 m 2 1 0 10",
  "START 0 j g m 1 0 0",
  "PERIOD 10",
]
