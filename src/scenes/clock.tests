// Times that are ahead of the server's clock.
import server/scenarios { move_clock, send_sigterm }
import ./helpers { expect_accepted, restart, send, with_server }

with scenarios

// Moves the clock on to a whole second, and returns that. The next few requests arrive within it.
fn begin_second() -> Int {
  second = Clock.now().seconds() + 1
  move_clock(Moment.from_seconds(second) - Clock.now())
  second
}

test "a marker that's sent hours early is refused, and the job pays only for what it used" {
  with_server(() => {
    now = begin_second()
    expect_accepted("admin", ["MACHINE 0 m 10 1000 0 10", "START {now - 10} j bio m 1 0 0"])
    expect send("admin", "PERIOD {now + 25200}") == "ERR in_the_future"
    expect send("admin", "RESUME\nSTOP {now - 5} j").contains(" total=5 due=5\n")

    expect send("admin", "DOWN {now + 301} m") == "ERR in_the_future"
    expect_accepted("admin", ["RESUME", "DOWN {now + 300} m"])
  })
}

test "any event may be 300 seconds ahead and no more, even just after the clock is set" {
  (command, rest) = each(
    ("MACHINE", "new 1 1 0 1"),
    ("CHANGE", "m 2 1 0 2"),
    ("CHANGE", "m 2 1 0 1"),
    ("RETIRE", "broken"),
    ("START", "new g m 1 0 0"),
    ("RESIZE", "j 2 0 0"),
    ("RESIZE", "j 1 0 0"),
    ("STOP", "j"),
    ("WAIVE", "j"),
    ("DOWN", "m"),
    ("UP", "broken"),
    ("PERIOD", ""),
  )
  with_server(() => {
    expect_accepted("admin", [
      "MACHINE 0 m 2 1 0 1",
      "MACHINE 0 broken 1 1 0 1",
      "DOWN 0 broken",
      "START 0 j g m 1 0 0",
    ])

    move_clock(each(0s, -30s, -1h, 1h))
    now = begin_second()
    expect send("admin", "{command} {now + 301} {rest}") == "ERR in_the_future"
    expect send("admin", "RESUME\nSTATUS") == "OK 0\nOK 1\nSTATUS time=0 events=4 marker=0"

    later = begin_second()
    expect send("admin", "{command} {later + 300} {rest}").starts_with("OK ")
  })
}

test "data whose latest event is hours ahead still opens, and goes on once the clock gets there" {
  with_server(() => {
    now = begin_second()
    expect_accepted("admin", ["MACHINE 0 m 2 1 0 2", "START 0 a g m 1 0 0", "START 0 b g m 1 0 0"])
    bill = send("admin", "STOP {now} a")
    statement = send("admin", "PERIOD {now}")

    send_sigterm()
    move_clock(-7h)
    restart("again")
    expect send("again", "BILL a") == bill and send("again", "STATEMENT {now}") == statement
    expect send("again", "STOP {now} b") == "ERR in_the_future"

    move_clock(7h)
    expect send("again", "RESUME\nSTOP {now} b").contains(" total={now} due=0\n")
  })
}
