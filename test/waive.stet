// Fills the built server as run.stet does, charges all of its jobs at a marker, and then waives
// them.
import ./support/loads {
  fill, job_count, machine_count, make_longest_bill, name, rate, report_every_job, use_up_resizes,
}
import ./support/server { check, sum, with_server }

fn main() {
  with_server(client => {
    // A hundred machines are full, and the rest are idle.
    fill(edit client, 0, jobs_per_machine: 1_000)
    use_up_resizes(edit client, name("j", 0), 0)
    report_every_job(edit client, 10_000)
    charged = sum(client.stream(1, _ => "PERIOD 20000"), "GROUP", "due")
    check(charged == 100 * rate * 20_000, "the groups' charges")

    bills = client.stream(job_count, i => "WAIVE 30000 {name("j", i)}")
    check(sum(bills, "JOB", "total") == 0 and sum(bills, "JOB", "due") == -charged, "final charges")
    check(sum(bills, "JOB", "waived") == 100 * rate * 30_000, "what was waived")
    check(sum(bills, "ITEM", "credits") == 100 * rate * 30_000, "the items")

    statement = client.stream(1, _ => "PERIOD 30000")
    check(statement.size == 1 + machine_count + job_count, "the statement's size")
    check(sum(statement, "MACHINE", "idle") == machine_count * rate * 30_000, "idle time")
    check(sum(statement, "GROUP", "due") == -charged, "what the groups get back")

    make_longest_bill(edit client, name("m", 0), 30_000, "WAIVE", "waived")
  })
}
