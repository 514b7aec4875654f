// Sends a run of the largest markers in tight memory. The rows that they replace mustn't stay on
// the disk.
import ./support/loads { check_marker, fill, rate }
import ./support/server { check, folder_size, tight_memory, with_server }

fn main() {
  with_server(memory: tight_memory, client => {
    fill(edit client, 0, jobs_per_machine: 10)
    for time in 1..=20 {
      check_marker(edit client, time, 210_001, rate / 10)
      check(folder_size() <= 1_000, "the data folder's size after marker {time}")
    }
  })
}
