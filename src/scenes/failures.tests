// Crashes, power failures and bad disks.
import server/scenarios { write_bytes }
import ../model { Step, awkward_fleet, exchanges }
import ./helpers {
  carry_on, catch_up, charged_at_a_marker, expect_accepted, expect_none_refused, expect_replies,
  final_statement, restart_after_power_loss, saved_event_count, send, sign_in, stream, with_server,
}

with scenarios

// ## A power failure between events

test "a machine is registered once, and survives a power failure" {
  with_server(() => {
    expect send("admin", "MACHINE 100 m 8 64 0 10") == "OK 0"
    expect send("admin", "MACHINE 99 n 8 64 0 10") == "ERR out_of_order"

    restart_after_power_loss("again")
    expect send("again", "MACHINE 200 m 8 64 0 10") == "ERR machine_exists"
    expect send("again", "STATUS") == "OK 1\nSTATUS time=100 events=1 marker=0"
  })
}

test "no statement is lost if the power fails after a compaction" {
  with_server(() => {
    // Each small statement counts as a whole page, so the store is compacted near the end.
    markers = List.filled_by(2_500, i => "PERIOD {i + 1}\n")
    expect write_bytes("admin", markers.join(""), 1m).bytes().utf8_lossy().count("OK 1") == 2_500
    restart_after_power_loss("again")
    expect saved_event_count("again") == 2_500
    expect send("again", "STATEMENT 1\nSTATEMENT 2500")
      == "OK 1\nPERIOD from=0 to=1\nOK 1\nPERIOD from=2499 to=2500"
  })
}

type ShortStream = List<Step> where it.size <= 12

// The fractions of a credit have to be saved too, and they're too large for 64 bits.
test "the server's replies are the model's, across a power failure" (steps: ShortStream, cut: u8) {
  // The server refuses an event from the future, so a wait lasts about three years at most.
  past_steps = steps.map(step => if step is :wait_long(seconds) {
    Step.wait_long(seconds % 100_000_000 + 10)
  } else {
    step
  })

  all = exchanges(awkward_fleet, past_steps)
  with_server(() => {
    expect_replies("admin", all[..cut % all.size])
    restart_after_power_loss("again")
    catch_up("again")
    expect_replies("again", all[cut % all.size..])
  })
}

// ## A failure while events are being saved
//
// These run many times, with a crash, a power loss or a bad disk at each write and sync in turn.

// Sends an event whose reply should be `expected`, which `query` reads back. If it was confirmed,
// it has to be there afterwards. If it isn't there, it's sent again on the connection "again", and
// gets `refusal` only if the first try was still being saved.
fn send_through_a_failure(event: Str, query: Str, refusal: Str, expected: Str) {
  first_reply = simulate(() => send("admin", event))

  sign_in("again")
  if send("again", query) == expected { return }
  expect first_reply != expected

  var reply = send("again", event)
  if reply == "ERR {refusal}" {
    expect send("again", "RESUME") == "OK 0"
    reply = send("again", query)
  }

  expect reply == expected
}

test "whatever fails, a job is stopped wholly or not at all, and a bill that was sent is kept" {
  with_server(() => {
    expect_accepted("admin", ["MACHINE 0 m 2 1 0 10", "START 0 j g m 1 0 0"])
    send_through_a_failure("STOP 10 j", query: "BILL j", refusal: "job_ended", expected: """
      OK 2
      JOB j group=g machine=m rate=10 from=0 to=10 total=50 due=50
      ITEM from=0 to=10 processors=1/2 down=0 crowded=0 credits=50
      """)
  })
}

test "whatever fails, a marker charges every job or none, and a statement that was sent is kept" {
  with_server(() => {
    expect_accepted("admin", ["MACHINE 0 m 2 1 0 10", "START 0 a g m 1 0 0", "START 0 b g m 1 0 0"])
    send_through_a_failure(
      "PERIOD 10",
      query: "STATEMENT 10",
      refusal: "empty_period",
      expected: """
        OK 5
        PERIOD from=0 to=10
        MACHINE m cost=100 jobs=100 idle=0 outage=0
        INTERIM a group=g machine=m total=50 due=50
        INTERIM b group=g machine=m total=50 due=50
        GROUP g total=100 due=100
        """,
    )
    expect send("again", "STOP 12 b").contains("total=60 due=10\n")
  })
}

test "whatever fails, a waiver gives its charges back once, and one that was confirmed is kept" {
  with_server(() => {
    expect_none_refused("admin", charged_at_a_marker)
    send_through_a_failure("WAIVE 20 j", query: "BILL j", refusal: "job_ended", expected: """
      OK 2
      JOB j group=g machine=m rate=10 from=0 to=20 total=0 due=-50 waived=100
      ITEM from=0 to=20 processors=1/2 down=0 crowded=0 credits=100
      """)
    expect send("again", "PERIOD 30")
      .ends_with("MACHINE m cost=300 jobs=0 idle=300 outage=0\nGROUP g total=0 due=-50")
  })
}

test "whatever fails, a change reaches every job or none, and one that was confirmed is kept" {
  events: List<Text> = [
    "MACHINE 0 m 2 1 0 10",
    "START 0 a g m 1 0 0",
    "START 0 b g m 1 0 0",
    "CHANGE 10 m 4 1 0 8",
  ]
  with_server(() => {
    expect_accepted("admin", events[..3])
    reply = simulate(() => send("admin", events[3]))

    sign_in("again")
    expect reply != "OK 0" or saved_event_count("again") == 4
    carry_on("again", events)
    for job in ["a", "b"] {
      expect send("again", "STOP 20 {job}") == """
        OK 3
        JOB {job} group=g machine=m rate=10 from=0 to=20 total=70 due=70
        ITEM from=0 to=10 processors=1/2 down=0 crowded=0 credits=50
        ITEM from=10 to=20 processors=1/4 down=0 crowded=0 credits=20 rate=8
        """
    }
  })
}

test "whatever fails, STATUS says where to carry on, and no confirmed event is lost" {
  with_server(() => {
    replies = simulate(() => send("admin", stream.join("\n")))

    sign_in("again")
    expect saved_event_count("again") >= replies.count("OK ")
    carry_on("again", stream)
    expect send("again", "PERIOD 10") == final_statement
  })
}
