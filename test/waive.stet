// Fills the built server as run.stet does, charges all of its jobs at a marker, and then waives
// them.
import exec
import net
import settings
import server/listener
import ./run {
  ask, check, fill, job_count, largest, machine_count, make_longest_bill, name, rate, start_server,
  stream, sum, token,
}

fn main() {
  port = settings.port("PORT") else panic("PORT isn't set")
  server = start_server(port)
  socket = net.connect("127.0.0.1", port)
  var client = listener.wrap_outgoing(socket.id(), 2m)
  _ = ask(edit client, "AUTH {token}")

  // A hundred machines are full, and the rest are idle.
  fill(edit client)
  charged = sum(stream(edit client, 1, _ => "PERIOD 20000"), "GROUP", "due")
  check(charged == 100 * rate * 20_000, "the groups' charges")

  bills = stream(edit client, job_count, i => "WAIVE 30000 {name("j", i)}")
  check(sum(bills, "JOB", "total") == 0 and sum(bills, "JOB", "due") == -charged, "final charges")
  check(sum(bills, "JOB", "waived") == 100 * rate * 30_000, "what was waived")
  check(sum(bills, "ITEM", "credits") == 100 * rate * 30_000, "the items")

  statement = stream(edit client, 1, _ => "PERIOD 30000")
  check(statement.size == 1 + machine_count + job_count, "the statement's size")
  check(sum(statement, "MACHINE", "idle") == machine_count * rate * 30_000, "idle time")
  check(sum(statement, "GROUP", "due") == -charged, "what the groups get back")

  _ = ask(edit client, "CHANGE 30000 {name("m", 0)} {largest} {rate / 2}")
  make_longest_bill(edit client, "WAIVE", "waived")
  check(exec.stop(server, :term, 30s) is :exited(0), "the server's exit")
}
