// Sends rounds of events for 100,000 jobs on 100 full machines, in order of job and in no order. It
// limits what the server writes, which is where the time goes, and varies much less than the time.
import exec { Exec }
import io
import net
import random
import settings
import server/listener
import ./run { ask, check, job_count, name, start_server, stream, token }

fn bytes_written(server: exec.Child) -> Int {
  counts = io.read_text("/proc/{Exec.pid(server)}/io")
  written = counts.lines().filter_map(line => line.strip_prefix("wchar: "))
  written[0].to_int() else panic("it's a number")
}

fn round(
  server: exec.Child,
  edit client: listener.Connection,
  event: fn(Int) -> Text,
) -> List<Text> {
  before = bytes_written(server)
  lines = stream(edit client, job_count, event)
  megabytes = (bytes_written(server) - before) / 1_000_000
  Console.print("which wrote {megabytes} MB")
  check(megabytes <= 500, "what a round writes")
  lines
}

fn main() {
  port = settings.port("PORT") else panic("PORT isn't set")
  server = start_server(port)
  socket = net.connect("127.0.0.1", port)
  var client = listener.wrap_outgoing(socket.id(), 2m)
  _ = ask(edit client, "AUTH {token}")
  _ = stream(edit client, 100, i => "MACHINE 0 m{i} 1024 1000000 0 100")

  _ = round(server, edit client, i => "START 0 {name("j", i)} g m{i % 100} 1 100 0")
  _ = round(server, edit client, i => "RESIZE 60 {name("j", i)} 1 100 0")
  bills = round(server, edit client, i => "STOP 1024 {name("j", i)}")
  check(bills.count(line => line.ends_with(" total=100 due=100")) == job_count, "the bills")

  // These are shuffled, and time passes as they come.
  var order = List.filled_by(job_count, i => i), rng = random.new(1)
  rng.shuffle(edit order)
  _ = round(
    server,
    edit client,
    i => "START {2_000 + i / 500} {name("k", order[i])} g m{order[i] % 100} 1 100 0",
  )
  rng.shuffle(edit order)
  _ = round(server, edit client, i => "RESIZE {3_000 + i / 500} {name("k", order[i])} 2 100 0")
  _ = round(
    server,
    edit client,
    i => "{if i / 100 % 2 == 0 { "DOWN" } else { "UP" }} {4_000 + i / 500} m{i % 100}",
  )
  rng.shuffle(edit order)
  _ = round(server, edit client, i => "WAIVE {5_000 + i / 500} {name("k", order[i])}")

  check(exec.stop(server, :term, 30s) is :exited(0), "the server's exit")
}
