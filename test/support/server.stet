// Runs the built server for a script, and talks to it.
import exec
import io
import net
import settings
import system
import server/listener

pub const token: Literal = "0123456789abcdef0123456789abcdef"
const advised_memory: system.Setting = "1G"

// The largest markers have to leave over a third of the advised memory unused, since the store's
// indexes and cache take up to a fifth of it as bills and statements pile up.
pub const tight_memory: system.Setting = "680M"

// A connection that has signed in, and the server at its other end.
pub type Client { pub connection: listener.Connection, pub server: exec.Child }

// Starts the server, runs `script`, and checks that the server then stops cleanly. `patience` is
// how long the client waits for a reply.
pub fn with_server<E>(
  memory: system.Setting = advised_memory,
  patience: Duration = 2m,
  script: fn(edit Client) fails E,
) {
  server = start_server(memory)
  socket = connect()
  var client = Client { connection: listener.wrap_outgoing(socket.id(), patience), server }
  _ = client.ask("AUTH {token}")
  script(edit client)
  check(exec.stop(client.server, :term, 30s) is :exited(0), "the server's exit")
}

pub fn connect() -> net.Conn { net.connect("127.0.0.1", server_port()) }

fn server_port() -> net.Port { settings.port("PORT") else panic("PORT isn't set") }

fn start_server(memory: system.Setting) -> exec.Child {
  program = Env.get("PROGRAM") else panic("PROGRAM isn't set")
  command = exec.any_program(program, ["--listen", "127.0.0.1:{server_port()}"])
  start = exec.Start {
    output: :pipe,
    error: :inherit,
    settings: [
      exec.EnvVar { name: "ADMIN_TOKENS", value: "ann:{token}" },
      exec.EnvVar { name: "STET_MEMORY", value: memory },
    ],
  }

  :started(server) = exec.start(command, start) else panic("the server didn't start")
  if Exec.stream(server, :output)?.next() is none { panic("the server didn't start") }
  server
}

// The size of the server's data folder, in MB.
pub fn folder_size() -> Int {
  io.walk("data", _ => true).sum(entry => entry.stat.size) / 1_000_000
}

// ## Requests

fn Client.read_line(edit self) -> Text { @connection.read_line(1_024).utf8_lossy() }

// Returns the lines that follow "OK n".
pub fn Client.read_reply(edit self) -> List<Text> {
  status = @read_line()
  count = status.strip_prefix("OK ")?.to_int() else panic("refused: {status}")
  var lines = List<Text>()
  for _ in 0..count { lines.push(@read_line()) }
  lines
}

pub fn Client.ask(edit self, request: Str) -> List<Text> {
  @connection.send("{request}\n")
  @read_reply()
}

// Sends all the requests before it reads anything, and then returns their replies' lines. It prints
// how long that took.
pub fn Client.stream(edit self, count: Size, request: fn(Int) -> Text) -> List<Text> {
  started = Clock.monotonic()
  @connection.send(List.filled_by(count, i => request(i) + "\n").join(""))
  var lines = List<Text>()
  for _ in 0..count { lines.append(@read_reply()) }
  Console.print("{count} x {request(0).cut(' ').0}: {Clock.monotonic() - started}")
  lines
}

// ## Checks

pub fn check(holds: Bool, what: Str) {
  if not holds { panic("wrong: {what}") }
}

pub fn Client.check_refusal(edit self, request: Str, reason: Str) {
  @connection.send("{request}\n")
  check(@read_line() == "ERR {reason}", reason)
  _ = @ask("RESUME")
}

// Adds up a field over the lines of one kind.
pub fn sum(lines: [Text], kind: Str, field: Str) -> Int {
  lines.filter(line => line.starts_with(kind)).sum(line => {
    values = line.words().filter_map(word => word.strip_prefix("{field}="))
    values[0].to_int() else panic("{field} isn't a number")
  })
}
