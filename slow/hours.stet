// Sends 400 hourly markers with no other events, and measures the data folder. It takes about four
// minutes, so it isn't in test/.
import exec
import net
import settings
import server/listener
import ../test/run {
  ask, check, check_marker, folder_size, job_count, machine_count, start_server, stream, token,
}

const start = 1_700_000_000

fn main() {
  port = settings.port("PORT") else panic("PORT isn't set")
  server = start_server(port)
  socket = net.connect("127.0.0.1", port)
  var client = listener.wrap_outgoing(socket.id(), 2m)
  _ = ask(edit client, "AUTH {token}")

  _ = stream(edit client, machine_count, i => "MACHINE {start} m{i} 128 512000 4 100")
  _ = stream(edit client, job_count, i => "START {start} j{i} g{i % 200} m{i % 10_000} 8 4000 0")
  for hour in 1..=400 {
    check_marker(edit client, start + hour * 3_600, 110_201, 22_500)
  }

  size = folder_size()
  Console.print("the data folder has {size} MB")
  check(size <= 3_000, "the data folder's size")
  check(exec.stop(server, :term, 30s) is :exited(0), "the server's exit")
}
