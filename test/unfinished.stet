// Closes only the sending side of a connection, which a scene can't do, partway through a line.
import tasks
import ./support/server { check, connect, token, with_server }

fn main() {
  with_server(client => {
    socket = connect()
    lines = "AUTH {token}\nMACHINE 0 m 10 1000 0 10\nSTART 0 a bio m 1 0 0\nSTOP 10 a"
    check(Net.write(socket, lines) is :sent, "the write")
    Net.shutdown(socket)

    var replies = List<u8>()
    is_closed = tasks.limit_waits(20s, () => {
      loop {
        outcome = Net.read(socket, edit replies, 1_024)
        if outcome is not :ok(_) { return outcome is :closed }
      }
    })

    check(is_closed and replies == "OK 0\nOK 0\nOK 0\n", "the replies")

    check(client.ask("STATUS") == ["STATUS time=0 events=2 marker=0"], "the status")
    client.check_refusal("BILL a", "job_running")
  })
}
