// Sends 400 daily markers at the limits, in the memory that README.md advises. It takes about ten
// minutes, so it isn't in test/.
import ../test/support/loads { check_marker, fill }
import ../test/support/server { with_server }

const start = 1_700_000_000

fn main() {
  with_server(client => {
    fill(edit client, start, jobs_per_machine: 10)
    for day in 1..=400 {
      check_marker(edit client, start + day * 86_400, 210_001, 864_000_000_000)
    }
  })
}
