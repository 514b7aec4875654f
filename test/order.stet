// Sends rounds of events for 100,000 jobs on 100 full machines, in order of job and in no order. It
// limits what the server writes, which is where the time goes, and varies much less than the time.
import exec { Exec }
import io
import random
import ./support/loads { job_count, name }
import ./support/server { Client, check, with_server }

fn bytes_written(server: exec.Child) -> Int {
  counts = io.read_text("/proc/{Exec.pid(server)}/io")
  written = counts.lines().filter_map(line => line.strip_prefix("wchar: "))
  written[0].to_int() else panic("it's a number")
}

fn round(edit client: Client, event: fn(Int) -> Text) -> List<Text> {
  before = bytes_written(client.server)
  lines = client.stream(job_count, event)
  megabytes = (bytes_written(client.server) - before) / 1_000_000
  Console.print("which wrote {megabytes} MB")
  check(megabytes <= 500, "what a round writes")
  lines
}

fn main() {
  with_server(client => {
    _ = client.stream(100, i => "MACHINE 0 m{i} 1024 1000000 0 100")

    _ = round(edit client, i => "START 0 {name("j", i)} g m{i % 100} 1 100 0")
    _ = round(edit client, i => "RESIZE 60 {name("j", i)} 1 100 0")
    bills = round(edit client, i => "STOP 1024 {name("j", i)}")
    check(bills.count(line => line.ends_with(" total=100 due=100")) == job_count, "the bills")

    // These are shuffled, and time passes as they come.
    var order = List.filled_by(job_count, i => i), rng = random.new(1)
    rng.shuffle(edit order)
    _ = round(
      edit client,
      i => "START {2_000 + i / 500} {name("k", order[i])} g m{order[i] % 100} 1 100 0",
    )
    rng.shuffle(edit order)
    _ = round(edit client, i => "RESIZE {3_000 + i / 500} {name("k", order[i])} 2 100 0")
    _ = round(
      edit client,
      i => "{if i / 100 % 2 == 0 { "DOWN" } else { "UP" }} {4_000 + i / 500} m{i % 100}",
    )
    rng.shuffle(edit order)
    _ = round(edit client, i => "WAIVE {5_000 + i / 500} {name("k", order[i])}")
  })
}
