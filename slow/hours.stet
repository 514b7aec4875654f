// Sends 400 hourly markers with no other events, and measures the data folder. It takes about four
// minutes, so it isn't in test/.
import ../test/support/loads { check_marker, job_count, machine_count }
import ../test/support/server { check, folder_size, with_server }

const start = 1_700_000_000

fn main() {
  with_server(client => {
    _ = client.stream(machine_count, i => "MACHINE {start} m{i} 128 512000 4 100")
    _ = client.stream(job_count, i => "START {start} j{i} g{i % 200} m{i % 10_000} 8 4000 0")
    for hour in 1..=400 {
      check_marker(edit client, start + hour * 3_600, 110_201, 22_500)
    }

    size = folder_size()
    Console.print("the data folder has {size} MB")
    check(size <= 3_000, "the data folder's size")
  })
}
