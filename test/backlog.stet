// Sends the largest markers with a long backlog behind them, in the memory that markers.stet
// allows.
import exec
import net
import settings
import tasks
import server/listener
import ./run { ask, check, fill_evenly, largest, name, read_reply, start_server, token }

fn reports_and_markers(first_time: Int, count: Size) -> Text {
  job = name("j", 0)
  var text = ""
  for i in 0..count {
    time = first_time + i
    text.add(if i % 600_000 == 0 { "PERIOD {time}\n" } else { "RESIZE {time} {job} {largest}\n" })
  }

  text
}

fn read_replies(edit client: listener.Connection, count: Size) {
  for i in 0..count {
    check(read_reply(edit client).size == if i % 600_000 == 0 { 210_001 } else { 0 }, "a reply")
  }
}

fn main() {
  port = settings.port("PORT") else panic("PORT isn't set")
  server = start_server(port, "680M")
  socket = net.connect("127.0.0.1", port)
  var client = listener.wrap_outgoing(socket.id(), 2m)
  _ = ask(edit client, "AUTH {token}")
  fill_evenly(edit client, 0)

  // This client reads as it sends.
  requests = reports_and_markers(1, 2_400_000)
  _ = tasks.all(
    () => read_replies(edit client, 2_400_000),
    () => tasks.idle_write_timeout(2m, () => Net.write(socket, requests)),
  )
  check(
    ask(edit client, "STATUS") == ["STATUS time=2400000 events=2510000 marker=1800001"],
    "the status",
  )

  // This one sends all that README.md allows before it reads anything.
  most = reports_and_markers(10_000_000, 2_556_532)
  check((256 << 20) - 200 < most.size <= 256 << 20, "the backlog's size")
  client.send(most)
  read_replies(edit client, 2_556_532)

  check(exec.stop(server, :term, 30s) is :exited(0), "the server's exit")
}
