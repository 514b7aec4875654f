// Runs the built server at all of its limits at once: 10,000 machines, 100,000 running jobs in as
// many groups, 1,000 jobs on a machine, a bill with 20,001 items, a machine with 10,000 changes,
// and the longest names.
import ./support/loads {
  fill, job_count, largest, less_memory, longest_bill_discount, machine_count, make_longest_bill,
  name, rate, report_every_job, use_up_resizes,
}
import ./support/server { check, sum, with_server }

fn main() {
  with_server(client => {
    fill(edit client, 0, jobs_per_machine: 1_000)
    use_up_resizes(edit client, name("j", 0), 0)
    report_every_job(edit client, 10_000)
    client.check_refusal("MACHINE 10000 another 1 1 0 1", "too_many_machines")
    client.check_refusal("START 10000 another g {name("m", 500)} 1 1 0", "too_many_jobs")
    client.check_refusal("RESIZE 10000 {name("j", 0)} {less_memory}", "too_many_resizes")

    // A hundred machines are full, and the rest are idle.
    statement = client.stream(1, _ => "PERIOD 20000")
    check(statement.size == 1 + machine_count + 2 * job_count, "the statement's size")
    check(sum(statement, "MACHINE", "idle") == (machine_count - 100) * rate * 20_000, "idle time")
    check(sum(statement, "INTERIM", "due") == 100 * rate * 20_000, "interim charges")
    check(sum(statement, "GROUP", "due") == 100 * rate * 20_000, "the groups' charges")

    // Every machine's rate is halved, and is then reported. The last is left for the longest bill.
    halved = machine_count - 1
    for time in [25_000, 26_000] {
      _ = client.stream(halved, i => "CHANGE {time} {name("m", i)} {largest} {rate / 2}")
    }

    bills = client.stream(job_count, i => "STOP 30000 {name("j", i)}")
    check(bills.size == 3 * job_count + 10_000, "the bills' size")
    check(sum(bills, "JOB", "due") == 100 * rate * 7_500, "final charges")
    check(sum(bills, "ITEM", "credits") == 100 * rate * 27_500, "the items")
    client.check_refusal("START 30000 another g {name("m", 0)} 1 1 0", "too_many_groups")
    make_longest_bill(edit client, name("m", halved), 30_000, "STOP", "total")

    _ = client.stream(machine_count, i => "RETIRE 55000 {name("m", i)}")
    last = client.stream(1, _ => "PERIOD 60000")
    check(last.count(line => line.ends_with(" retired=55000")) == machine_count, "retirements")
    cost = halved * (rate * 25_000 + rate / 2 * 30_000) + rate * 55_000 - longest_bill_discount
    check(sum(last, "MACHINE", "cost") == cost, "the final cost")
    check(client.stream(1, _ => "STATEMENT 20000") == statement, "the saved statement")
  })
}
