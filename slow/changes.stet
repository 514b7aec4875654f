// Gives a full machine all of its 10,000 changes, which ends ten million items. It takes about two
// minutes and 3 GB of disk, so it isn't in test/. README.md says how to run it.
import exec
import net
import settings
import server/listener
import ../test/run {
  ask, check, largest, less_memory, name, rate, start_server, stream, sum, token,
}

fn main() {
  port = settings.port("PORT") else panic("PORT isn't set")
  server = start_server(port)
  socket = net.connect("127.0.0.1", port)
  var client = listener.wrap_outgoing(socket.id(), 10m)
  _ = ask(edit client, "AUTH {token}")

  _ = ask(edit client, "MACHINE 0 m {largest} {rate}")
  _ = stream(edit client, 1_000, i => "START 0 {name("j", i)} g m {largest}")
  _ = stream(edit client, 10_000, i => "CHANGE {i + 1} m {largest} {rate - (i + 1) % 2 * 1_000}")
  _ = stream(
    edit client,
    10_000,
    i => "RESIZE {10_001 + i} {name("j", 0)} {if i % 2 == 0 { less_memory } else { largest }}",
  )

  // Each job has a thousandth of the machine throughout.
  for i in 0..1_000 {
    bill = ask(edit client, "STOP 30000 {name("j", i)}")
    check(bill.size == 1 + if i == 0 { 20_001 } else { 10_001 }, "a bill's size")
    check(sum(bill, "ITEM", "credits") == rate * 30 - 5_000, "a bill's items")
  }

  check(exec.stop(server, :term, 30s) is :exited(0), "the server's exit")
}
