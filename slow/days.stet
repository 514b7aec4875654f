// Sends 400 daily markers at the limits, in the memory that README.md advises. It takes about ten
// minutes, so it isn't in test/.
import exec
import net
import settings
import server/listener
import ../test/run { ask, check, check_marker, fill_evenly, start_server, token }

const start = 1_700_000_000

fn main() {
  port = settings.port("PORT") else panic("PORT isn't set")
  server = start_server(port)
  socket = net.connect("127.0.0.1", port)
  var client = listener.wrap_outgoing(socket.id(), 2m)
  _ = ask(edit client, "AUTH {token}")

  fill_evenly(edit client, start)
  for day in 1..=400 {
    check_marker(edit client, start + day * 86_400, 210_001, 864_000_000_000)
  }

  check(exec.stop(server, :term, 30s) is :exited(0), "the server's exit")
}
