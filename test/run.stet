// Runs the built server at all of its limits at once: 10,000 machines, 100,000 running jobs in as
// many groups, 1,000 jobs on a machine, a bill with 20,000 items, a machine with 10,000 changes,
// and the longest names.
import exec
import io
import net
import settings
import system
import server/listener

pub const token: Literal = "0123456789abcdef0123456789abcdef"
pub const machine_count = 10_000
pub const job_count = 100_000
pub const rate = 100_000_000
pub const largest = "100000 1000000000 10000"
pub const less_memory = "100000 1 10000"

pub fn name(kind: Str, number: Int) -> Text { "{kind}-{number}".pad_end(64, '_') }

pub fn check(holds: Bool, what: Str) {
  if not holds { panic("wrong: {what}") }
}

fn read_line(edit client: listener.Connection) -> Text { client.read_line(1_024).utf8_lossy() }

// Returns the lines that follow "OK n".
pub fn read_reply(edit client: listener.Connection) -> List<Text> {
  status = read_line(edit client)
  count = status.strip_prefix("OK ")?.to_int() else panic("refused: {status}")
  var lines = List<Text>()
  for _ in 0..count { lines.push(read_line(edit client)) }
  lines
}

pub fn ask(edit client: listener.Connection, request: Str) -> List<Text> {
  client.send("{request}\n")
  read_reply(edit client)
}

// Sends all the requests before it reads anything, and then returns their replies' lines.
pub fn stream(
  edit client: listener.Connection,
  count: Size,
  request: fn(Int) -> Text,
) -> List<Text> {
  started = Clock.monotonic()
  client.send(List.filled_by(count, i => request(i) + "\n").join(""))
  var lines = List<Text>()
  for _ in 0..count { lines.append(read_reply(edit client)) }
  Console.print("{count} x {request(0).cut(' ').0}: {Clock.monotonic() - started}")
  lines
}

// Adds up a field over the lines of one kind.
pub fn sum(lines: [Text], kind: Str, field: Str) -> Int {
  lines.filter(line => line.starts_with(kind)).sum(line => {
    values = line.words().filter_map(word => word.strip_prefix("{field}="))
    values[0].to_int() else panic("{field} isn't a number")
  })
}

pub fn fill(edit client: listener.Connection) {
  _ = stream(edit client, machine_count, i => "MACHINE 0 {name("m", i)} {largest} {rate}")
  _ = stream(
    edit client,
    job_count,
    i => "START 0 {name("j", i)} {name("g", i)} {name("m", i / 1_000)} {largest}",
  )

  // Its memory changes, and its largest share doesn't. Then every job reports its size.
  _ = stream(
    edit client,
    10_000,
    i => "RESIZE {i + 1} {name("j", 0)} {if i % 2 == 0 { less_memory } else { largest }}",
  )
  _ = stream(edit client, job_count, i => "RESIZE 10000 {name("j", i)} {largest}")
}

// Starts ten jobs on every machine, each in its own group.
pub fn fill_evenly(edit client: listener.Connection, time: Int) {
  _ = stream(edit client, machine_count, i => "MACHINE {time} {name("m", i)} {largest} {rate}")
  _ = stream(
    edit client,
    job_count,
    i => "START {time} {name("j", i)} {name("g", i)} {name("m", i / 10)} {largest}",
  )
}

// Sends a marker, and checks its statement's size and every job's due.
pub fn check_marker(edit client: listener.Connection, time: Int, size: Int, due: Int) {
  statement = ask(edit client, "PERIOD {time}")
  check(statement.size == size, "the statement's size")
  ending = " due={due}"
  check(
    statement.count(line => line.starts_with("INTERIM") and line.ends_with(ending)) == job_count,
    "interim charges",
  )
}

fn check_refusal(edit client: listener.Connection, request: Str, reason: Str) {
  client.send("{request}\n")
  check(read_line(edit client) == "ERR {reason}", reason)
  _ = ask(edit client, "RESUME")
}

// Each second has a resize or a change. The machine has had one change already. `command` ends the
// job, and `field` is where its JOB line has what it ran up.
pub fn make_longest_bill(edit client: listener.Connection, command: Str, field: Str) {
  machine = name("m", 0)
  _ = ask(edit client, "START 30000 longest {name("g", 0)} {machine} {largest}")
  _ = stream(
    edit client,
    10_000,
    i => "RESIZE {30_001 + i} longest {if i % 2 == 0 { less_memory } else { largest }}",
  )
  _ = stream(edit client, 9_999, i => "CHANGE {40_001 + i} {machine} {largest} {rate - i % 2}")
  check_refusal(edit client, "CHANGE 50000 {machine} {largest} 1", "too_many_changes")

  bill = stream(edit client, 1, _ => "{command} 50000 longest")
  check(bill.size == 1 + 20_000, "the longest bill's size")
  check(
    sum(bill, "JOB", field) == rate / 2 * 10_001 + rate * 9_999 - 4_999,
    "the longest bill's total",
  )
  check(stream(edit client, 1, _ => "HISTORY {machine}").size == 10_001, "the longest history")
}

fn retire_all(edit client: listener.Connection) {
  _ = stream(edit client, machine_count, i => "RETIRE 50000 {name("m", i)}")
  statement = stream(edit client, 1, _ => "PERIOD 60000")
  check(
    statement.count(line => line.ends_with(" retired=50000")) == machine_count,
    "the retired machines",
  )

  extra = rate / 2 * 9_999 - 4_999  // What the longest bill's changes added.
  check(
    sum(statement, "MACHINE", "cost") == machine_count * rate * 37_500 + extra,
    "the final cost",
  )
}

pub fn start_server(port: net.Port, memory: system.Setting = "1G") -> exec.Child {
  program = Env.get("PROGRAM") else panic("PROGRAM isn't set")
  command = exec.any_program(program, ["--listen", "127.0.0.1:{port}"])
  start = exec.Start {
    output: :pipe,
    error: :inherit,
    settings: [
      exec.EnvVar { name: "ADMIN_TOKENS", value: "ann:{token}" },
      exec.EnvVar { name: "STET_MEMORY", value: memory },
    ],
  }

  :started(server) = exec.start(command, start) else panic("the server didn't start")
  if Exec.stream(server, :output)?.next() is none { panic("the server didn't start") }
  server
}

// The size of the server's data folder, in MB.
pub fn folder_size() -> Int {
  io.walk("data", _ => true).sum(entry => entry.stat.size) / 1_000_000
}

fn main() {
  port = settings.port("PORT") else panic("PORT isn't set")
  server = start_server(port)
  socket = net.connect("127.0.0.1", port)
  var client = listener.wrap_outgoing(socket.id(), 2m)
  _ = ask(edit client, "AUTH {token}")

  fill(edit client)
  check_refusal(edit client, "MACHINE 10000 another 1 1 0 1", "too_many_machines")
  check_refusal(edit client, "START 10000 another g {name("m", 500)} 1 1 0", "too_many_jobs")
  check_refusal(edit client, "RESIZE 10000 {name("j", 0)} {less_memory}", "too_many_resizes")

  // A hundred machines are full, and the rest are idle.
  statement = stream(edit client, 1, _ => "PERIOD 20000")
  check(statement.size == 1 + machine_count + 2 * job_count, "the statement's size")
  check(sum(statement, "MACHINE", "idle") == (machine_count - 100) * rate * 20_000, "idle time")
  check(sum(statement, "INTERIM", "due") == 100 * rate * 20_000, "interim charges")
  check(sum(statement, "GROUP", "due") == 100 * rate * 20_000, "the groups' charges")

  // Every machine's rate is halved, and is then reported.
  for time in [25_000, 26_000] {
    _ = stream(edit client, machine_count, i => "CHANGE {time} {name("m", i)} {largest} {rate / 2}")
  }

  bills = stream(edit client, job_count, i => "STOP 30000 {name("j", i)}")
  check(bills.size == 3 * job_count + 10_000, "the bills' size")
  check(sum(bills, "JOB", "due") == 100 * rate * 7_500, "final charges")
  check(sum(bills, "ITEM", "credits") == 100 * rate * 27_500, "the items")
  check_refusal(edit client, "START 30000 another g {name("m", 0)} 1 1 0", "too_many_groups")
  make_longest_bill(edit client, "STOP", "total")
  retire_all(edit client)
  check(stream(edit client, 1, _ => "STATEMENT 20000") == statement, "the saved statement")

  check(exec.stop(server, :term, 30s) is :exited(0), "the server's exit")
}
