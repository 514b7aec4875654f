// Two clients that send events at the same time.
import tasks
import server/scenarios
import ./helpers {
  charged_at_a_marker, expect_accepted, expect_none_refused, saved_event_count, send, sign_in,
  with_server,
}

with scenarios

// Sends each event at once on a connection of its own, and returns their replies in the same order.
// The test runs many times, with the server's tasks in a different order each time.
fn race(events: [Str]) -> List<Text> {
  for i in 0..events.size { sign_in("client {i}") }
  simulate(only: [], () => tasks.map_index(events.size, i => send("client {i}", events[i])))
}

// ## The same event

test "when clients register the same machine at once, only one succeeds" {
  with_server(() => {
    replies = race(["MACHINE 0 m 1 1 0 1", "MACHINE 0 m 1 1 0 1"])
    expect replies.sorted() == ["ERR machine_exists", "OK 0"]
  })
}

test "when clients stop the same job at once, it's billed once" {
  with_server(() => {
    expect_accepted("admin", ["MACHINE 0 m 2 1 0 10", "START 0 j g m 1 0 0"])
    replies = race(["STOP 10 j", "STOP 10 j"])
    expect replies.sorted() == ["ERR job_ended", send("admin", "BILL j")]
  })
}

test "when clients send the same change at once, it counts once" {
  with_server(() => {
    expect_accepted("admin", ["MACHINE 0 m 2 1 0 10", "START 0 j g m 1 0 0"])
    replies = race(["CHANGE 10 m 2 1 0 20", "CHANGE 10 m 2 1 0 20"])
    expect replies.sorted() == ["ERR maybe_repeat", "OK 0"]
    expect saved_event_count("admin") == 3
  })
}

// ## Different events

test "when a start and a retirement race, just one of them happens" {
  with_server(() => {
    expect_accepted("admin", ["MACHINE 0 m 2 1 0 2"])
    replies = race(["START 5 j g m 1 0 0", "RETIRE 5 m"])
    expect replies == ["OK 0", "ERR machine_busy"] or replies == ["ERR machine_retired", "OK 0"]
  })
}

test "when a stop and a marker race, the job's total is the same and its group pays it once" {
  with_server(() => {
    expect_accepted("admin", ["MACHINE 0 m 3 1 0 1", "START 0 j g m 1 0 0"])
    [bill, statement] = race(["STOP 10 j", "PERIOD 10"])[..] else panic("each client gets a reply")

    was_running = statement.contains("INTERIM j group=g machine=m total=3 due=3\n")
    expect bill.contains(" total=3 due={if was_running { 0 } else { 3 }}\n")
    expect statement.ends_with("GROUP g total=3 due=3")
    expect not send("admin", "PERIOD 20").contains("GROUP")
  })
}

test "when a waiver and a stop race, the job ends once, and its group pays what the bill says" {
  with_server(() => {
    expect_none_refused("admin", charged_at_a_marker)
    replies = race(["WAIVE 20 j", "STOP 20 j"])

    bill = send("admin", "BILL j")
    is_waived = bill.contains(" total=0 due=-50 waived=100\n")
    expect replies == if is_waived { [bill, "ERR job_ended"] } else { ["ERR job_ended", bill] }
    expect send("admin", "PERIOD 30")
      .ends_with(if is_waived { "GROUP g total=0 due=-50" } else { "GROUP g total=100 due=50" })
  })
}

test "when a waiver and a marker race, the group pays nothing in the end" {
  with_server(() => {
    expect_none_refused("admin", charged_at_a_marker)
    expect race(["WAIVE 20 j", "PERIOD 20"]).all(reply => reply.starts_with("OK "))

    groups =
      send("admin", "STATEMENT 20\nPERIOD 30").lines().filter(line => line.starts_with("GROUP"))
    expect groups == ["GROUP g total=0 due=-50"]
      or groups == ["GROUP g total=100 due=50", "GROUP g total=0 due=-100"]
  })
}
