// Sends a run of the largest markers. They have to leave over a third of the advised 1 GB unused,
// since the store's indexes and cache take up to a fifth of it as bills and statements pile up.
// Nor may the rows that they replace stay on the disk.
import exec
import net
import settings
import server/listener
import ./run { ask, check, check_marker, fill_evenly, folder_size, rate, start_server, token }

fn main() {
  port = settings.port("PORT") else panic("PORT isn't set")
  server = start_server(port, "680M")
  socket = net.connect("127.0.0.1", port)
  var client = listener.wrap_outgoing(socket.id(), 2m)
  _ = ask(edit client, "AUTH {token}")

  fill_evenly(edit client, 0)
  for time in 1..=20 {
    check_marker(edit client, time, 210_001, rate / 10)
    check(folder_size() <= 1_000, "the data folder's size after marker {time}")
  }

  check(exec.stop(server, :term, 30s) is :exited(0), "the server's exit")
}
