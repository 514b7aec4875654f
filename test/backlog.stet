// Sends the largest markers with a long backlog behind them, in tight memory.
import tasks
import ./support/loads { fill, largest, name }
import ./support/server { Client, check, tight_memory, with_server }

fn reports_and_markers(first_time: Int, count: Size) -> Text {
  job = name("j", 0)
  var text = ""
  for i in 0..count {
    time = first_time + i
    text.add(if i % 600_000 == 0 { "PERIOD {time}\n" } else { "RESIZE {time} {job} {largest}\n" })
  }

  text
}

fn read_replies(edit client: Client, count: Size) {
  for i in 0..count {
    check(client.read_reply().size == if i % 600_000 == 0 { 210_001 } else { 0 }, "a reply")
  }
}

fn main() {
  with_server(memory: tight_memory, client => {
    fill(edit client, 0, jobs_per_machine: 10)

    // This client reads as it sends.
    socket = client.connection.socket
    requests = reports_and_markers(1, 2_400_000)
    _ = tasks.all(
      () => read_replies(edit client, 2_400_000),
      () => tasks.idle_write_timeout(2m, () => Net.write(socket, requests)),
    )
    check(
      client.ask("STATUS") == ["STATUS time=2400000 events=2510000 marker=1800001"],
      "the status",
    )

    // This one sends all that README.md allows before it reads anything.
    most = reports_and_markers(10_000_000, 2_556_532)
    check((256 << 20) - 200 < most.size <= 256 << 20, "the backlog's size")
    client.connection.send(most)
    read_replies(edit client, 2_556_532)
  })
}
