// Events that are sent again after a connection breaks, and when they get ERR maybe_repeat.
import server/scenarios { close, set_disk_fault, start, wait, write_bytes }
import ../model { Exchange, Shape, Step, exchanges, small_fleet }
import ./helpers {
  carry_on, catch_up, expect_accepted, expect_none_refused, expect_refused, expect_replies,
  final_statement, saved_event_count, send, sign_in, stream, token, usual_start, with_server,
}

with scenarios

// ## Reconnecting during a save

test "a marker that's sent again while it's being saved is charged once" {
  with_server(() => {
    expect_none_refused("admin", stream)
    set_disk_fault(:slow(700ms))
    expect write_bytes("admin", "PERIOD 10\n", 10ms).bytes().is_empty()
    close("admin")
    set_disk_fault(:ok)

    sign_in("again")
    expect send("again", "STATEMENT 10") == "ERR no_such_period"
    expect send("again", "PERIOD 10") == "ERR empty_period"
    expect send("again", "STATEMENT 10") == final_statement
  })
}

test "a client that gives up between two slow batches can carry on" {
  with_server(() => {
    set_disk_fault(:slow(700ms))
    expect send("admin", stream.join("\n")).count("OK ") == 4
    set_disk_fault(:ok)

    sign_in("again")
    carry_on("again", stream)
    expect send("again", "PERIOD 10") == final_statement
  })
}

test "a client that reconnects while its resizes or a report are being saved has each counted once" {
  before: List<Text> = ["MACHINE 0 m 4 4 0 4", "START 0 j g m 1 1 0"]
  unanswered: List<Text> =
    each(["RESIZE 10 j 4 1 0", "START 10 k g m 0 0 0", "RESIZE 10 j 1 1 0"], ["RESIZE 10 j 1 1 0"])
  with_server(() => {
    expect_accepted("admin", before)
    set_disk_fault(:slow(2s))
    expect write_bytes("admin", unanswered.join("\n") + "\n", 100ms).bytes().is_empty()
    close("admin")
    set_disk_fault(:ok)

    sign_in("again")
    carry_on("again", before + unanswered + ["DOWN 20 m", "UP 90 m"])
    expect send("again", "STOP 100 j").contains(" total=30 ")
  })
}

// ## Which events get maybe_repeat

test "a connection that has missed events is refused only what may be a repeat of one" {
  with_server(() => {
    sign_in("other")
    expect_accepted("admin", [
      "MACHINE 0 m 2 1 0 2",
      "MACHINE 0 n 2 1 0 2",
      "START 5 j g m 1 0 0",
      "DOWN 5 m",
    ])
    line = each("RESIZE 5 j 2 0 0", "DOWN 5 n", "UP 6 m", "STOP 5 j", "PERIOD 5", "UP 5 m")
    if line == "UP 5 m" {
      expect send("other", "{line}\n{line}") == "ERR maybe_repeat\nERR halted"
      expect send("other", "RESUME\n{line}") == "OK 0\nERR maybe_repeat"
      expect send("other", "STATUS\nRESUME") == "OK 1\nSTATUS time=5 events=4 marker=0\nOK 0"
    }

    expect send("other", line).starts_with("OK ")
  })
}

test "a connection that has missed events is refused a RESIZE only if that job has just had one" {
  with_server(() => {
    sign_in("other")
    expect_accepted("admin", [
      "MACHINE 0 m 4 1 0 4",
      "START 0 j g m 1 0 0",
      "START 0 k g m 1 0 0",
      "RESIZE 5 j 1 0 0",
    ])

    (line, reply) = each(
      ("RESIZE 5 j 1 0 0", "ERR maybe_repeat"),
      ("RESIZE 5 j 2 0 0", "ERR maybe_repeat"),
      ("RESIZE 5 k 1 0 0", "OK 0"),
      ("RESIZE 6 j 1 0 0", "OK 0"),
    )
    expect send("other", line) == reply
  })
}

test "a connection that has missed events is refused a CHANGE only if that machine has just had one" {
  with_server(() => {
    expect_accepted("admin", ["MACHINE 0 p 2 1 0 2", "MACHINE 0 q 2 1 0 2"])
    sign_in("other")
    expect saved_event_count("other") == 2
    expect_accepted("admin", ["CHANGE 5 p 2 1 0 {each(2, 3)}", "START 5 j g q 1 0 0"])

    (line, reply) = each(
      ("CHANGE 5 p 2 1 0 2", "ERR maybe_repeat"),
      ("CHANGE 5 p 4 1 0 2", "ERR maybe_repeat"),
      ("CHANGE 5 q 2 1 0 2", "OK 0"),
      ("CHANGE 6 p 2 1 0 2", "OK 0"),
    )
    expect send("other", line) == reply
  })
}

test "a connection that has missed a machine's retirement is told so, even in that second" {
  with_server(() => {
    sign_in("other")
    expect_accepted("admin", ["MACHINE 0 m 2 1 0 2", "CHANGE 5 m 2 1 0 3"])
    if each(false, true) { expect_accepted("admin", ["DOWN 5 m"]) }
    expect_accepted("admin", ["RETIRE 5 m"])
    for event in ["CHANGE 5 m 2 1 0 3", "DOWN 5 m", "UP 5 m", "RETIRE 5 m"] {
      expect_refused("other", event, "machine_retired")
    }
  })
}

// ## When a connection has caught up

const resized_bill = """
  OK 3
  JOB a group=bio machine=m rate=10 from=0 to=1010 total=2010 due=2010
  ITEM from=0 to=10 processors=1/10 down=0 crowded=0 credits=10
  ITEM from=10 to=1010 processors=2/10 down=0 crowded=0 credits=2000
  """

test "a new connection catches up by STATUS while it's halted, or by an accepted event" {
  with_server(() => {
    expect_accepted("admin", [
      "MACHINE 0 m 10 1000 0 10",
      "START 0 a bio m 1 0 0",
      "RESIZE 10 a 10 0 0",
    ])
    close("admin")
    if each(false, true) { start([]) }
    sign_in("again")
    expect saved_event_count("again") == 3

    if each(false, true) {
      expect send("again", "RESIZE 10 a 2 0 0") == "ERR maybe_repeat"
      expect saved_event_count("again") == 3
      for line in ["RESUME", "RESIZE 10 a 2 0 0"] { expect send("again", line) == "OK 0" }
      expect send("again", "STOP 1010 a") == resized_bill
    } else {
      for _ in 0..2 { expect send("again", "RESIZE 11 a 2 0 0") == "OK 0" }
      expect send("again", "STOP 1010 a").contains(" total=2018 ")
    }
  })
}

type Sender = first | second
type Move = same_second | next_second | status | history | mistake | resume | reconnect
type Moves = List<(Sender, Move)> where it.size <= 30

test "a connection gets maybe_repeat just when it hasn't caught up" (moves: Moves) {
  with_server(() => {
    expect_accepted("admin", ["MACHINE 0 m 2 1 0 2", "START 0 j g m 1 0 0", "RESIZE 0 j 1 0 0"])
    for sender in Sender.all { sign_in(sender.name) }
    var time = 0, halted = Set<Sender>(), caught_up = Set<Sender>()
    for (sender, move) in moves {
      match move {
        :same_second | :next_second => {
          at = if move is :next_second { time + 1 } else { time }
          reply = send(sender.name, "RESIZE {at} j 1 0 0")
          if halted.has(sender) {
            expect reply == "ERR halted"
          } else if at == time and not caught_up.has(sender) {
            expect reply == "ERR maybe_repeat"
            halted.add(sender)
          } else {
            expect reply == "OK 0"
            time = at
            caught_up = Set.of([sender])
          }
        }
        :status => {
          _ = saved_event_count(sender.name)
          if halted.has(sender) { caught_up.add(sender) }
        }
        :history => _ = send(sender.name, "HISTORY m")
        :mistake => {
          expect send(sender.name, "PERIOD") == "ERR wrong_arguments"
          halted.add(sender)
        }
        :resume => {
          expect send(sender.name, "RESUME") == "OK 0"
          halted.swap_remove(sender)
        }
        :reconnect => {
          close(sender.name)
          sign_in(sender.name)
          halted.swap_remove(sender)
          caught_up.swap_remove(sender)
        }
      }
    }
  })
}

// ## A broken connection's late lines

// The first thing from the broken connection that arrives late.
type LateFrom = opening | auth | status | status_alone

test "a late event is refused, even behind a late AUTH or STATUS" {
  late_from = each(LateFrom.all)
  (event, next, bill) = each(
    ("RESIZE 10 a 10 0 0", "RESIZE 10 a 2 0 0", resized_bill),
    ("DOWN 10 m", "UP 10 m", " total=1010 "),
    ("CHANGE 10 m 10 1000 0 100", "CHANGE 10 m 10 1000 0 20", " total=2010 "),
  )
  with_server(() => {
    expect_accepted("admin", usual_start)
    close("admin")
    match late_from {
      :opening => {}
      :auth => _ = write_bytes("broken", "", 10ms)
      :status | :status_alone => sign_in("broken")
    }

    sign_in("again")
    expect saved_event_count("again") == 2
    for line in [event, next] { expect send("again", line) == "OK 0" }

    match late_from {
      :opening | :auth => {
        expect send("broken", "AUTH {token}\n{event}") == "OK 0\nERR maybe_repeat"
      }
      :status => {
        expect send("broken", "STATUS\n{event}")
          == "OK 1\nSTATUS time=10 events=4 marker=0\nERR maybe_repeat"
      }
      :status_alone => {
        expect saved_event_count("broken") == 4
        wait(1s)
        expect send("broken", event) == "ERR maybe_repeat"
      }
    }

    expect send("again", "STOP 1010 a").contains(bill)
    expect send("again", "STATUS") == "OK 1\nSTATUS time=1010 events=5 marker=0"
  })
}

// These keep to one machine, so that its events often share a second.
type BusyStep =
  | grow
  | shrink
  | report
  | stop
  | waive
  | switch_power
  | marker
  | tick
  | raise_rate
  | lower_rate

type BusyStream = List<BusyStep> where it.size <= 12

fn BusyStep.step(self) -> Step {
  match self {
    :grow =>
      :start_or_resize(:a, :physics, :fast, Shape { processors: 4, memory: 1, accelerators: 0 })
    :shrink =>
      :start_or_resize(:a, :physics, :fast, Shape { processors: 1, memory: 1, accelerators: 0 })
    :report => :report(:a)
    :stop => :stop(:a)
    :waive => :waive(:a)
    :switch_power => :switch_power(:fast)
    :marker => :marker
    :tick => :wait(1)
    :raise_rate => :reprice(:fast, 9)  // These are reports, if it already has that rate.
    :lower_rate => :reprice(:fast, 7)
  }
}

// What reaches the server next: a line that was sent before a connection broke, or one from the
// client's new connection.
type Arrival = late_event | late_status | resent_event
type Arrivals = List<Arrival> where it.size <= 16

fn is_accepted(connection: Str, exchange: Exchange) -> Bool {
  reply = send(connection, exchange.request)
  if reply.starts_with("ERR ") { return false }
  expect reply == exchange.reply
  true
}

test "however late a broken connection's lines arrive, each event counts once" (
  steps: BusyStream,
  cut: u8,
  arrivals: Arrivals,
  is_auth_late: Bool,
) {
  all = exchanges(small_fleet, steps.map(step => step.step()))
  with_server(() => {
    var saved = Int(cut) % all.size
    expect_replies("admin", all[..saved])
    if is_auth_late { close("admin") }
    sign_in("again")
    var late_at = saved, resent_at = saved_event_count("again"), is_auth_next = is_auth_late
    for arrival in arrivals {
      if saved == all.size { break }
      if arrival is not :resent_event and replace(edit is_auth_next, false) { sign_in("admin") }
      match arrival {
        :late_status => _ = send("admin", "STATUS")
        :late_event => if is_accepted("admin", all[late_at]) {
          expect late_at == saved
          late_at += 1
          saved += 1
        }
        :resent_event => if is_accepted("again", all[resent_at]) {
          expect resent_at == saved
          resent_at += 1
          saved += 1
        } else {
          resent_at = saved_event_count("again")
          expect send("again", "RESUME") == "OK 0"
        }
      }
    }

    // Once the client has been told the true count, the rest of its stream goes through.
    if resent_at < saved {
      expect not is_accepted("again", all[resent_at])
      expect saved_event_count("again") == saved
      expect send("again", "RESUME") == "OK 0"
    } else if not arrivals.has(:resent_event) {
      catch_up("again")
    }

    expect_replies("again", all[saved..])
  })
}
