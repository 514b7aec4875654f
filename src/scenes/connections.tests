// How a connection's lines are read and answered.
import sim
import server/scenarios { checkpoint, set_disk_fault, wait, write_bytes }
import ./helpers {
  expect_accepted, expect_none_refused, expect_refused, final_statement, restart_after_power_loss,
  send, sign_in, stream, token, usual_start, with_server,
}

with scenarios

// ## Signing in

test "a client without the token can't send or read anything" {
  with_server(() => {
    first_line = each("AUTH wrong", "AUTH", "AUTH {token} x", "AUTH ann:{token}", "STATUS", "")
    reply = write_bytes("stranger", "{first_line}\nMACHINE 0 m 1 1 0 1\nSTATUS\n", 1s)
    expect reply.bytes() == "ERR unauthorized\n"
    expect reply.is_closed()
    expect send("admin", "STATUS") == "OK 1\nSTATUS time=0 events=0 marker=0"
  })
}

test "the administrator may stay quiet for a long time" {
  with_server(() => {
    wait(72h, jumps: 10)
    expect send("admin", "MACHINE 0 m 1 1 0 1") == "OK 0"
  })
}

// ## Lines

test "a line that isn't a command closes the connection, and the lines after it aren't run" {
  with_server(() => {
    for name in ["stranger", "long"] { sign_in(name) }
    reply = write_bytes("stranger", "HELLO\nMACHINE 0 m 1 1 0 1\n", 1s)
    expect reply.bytes() == "ERR unknown_command\n"
    expect reply.is_closed()
    expect send("long", "x".repeat(2_000)) == "ERR line_too_long"
    expect send("admin", "STATUS") == "OK 1\nSTATUS time=0 events=0 marker=0"
  })
}

test "a blank line closes the connection, after the lines before it are answered" {
  with_server(() => {
    reply = write_bytes("blank", "AUTH {token}\n{usual_start.join("\n")}\n\nSTOP 10 a\n", 1s)
    expect reply.bytes() == "OK 0\nOK 0\nOK 0\nERR unknown_command\n"
    expect reply.is_closed()
    expect send("admin", "STATUS\nBILL a")
      == "OK 1\nSTATUS time=0 events=2 marker=0\nERR job_running"
  })
}

test "a line may have 1,024 bytes, apart from its ending" {
  with_server(() => {
    expect send("admin", "MACHINE 0 m 1 1 0 1".pad_end(1_024) + each("", "\r")) == "OK 0"
    too_long = "UP 0 m".pad_end(1_025) + each("\n", "\r\n", " ")
    expect write_bytes("admin", "DOWN 0 m\n{too_long}", 1s).bytes() == "OK 0\nERR line_too_long\n"
  })
}

test "a client has 30 seconds to finish a line, wherever it begins" {
  with_server(() => {
    _ = write_bytes("admin", each("", "RESUME\n", "MACHINE 0 m 1 1 0 1\n") + "RES", 1s)
    wait(20s)
    expect not write_bytes("admin", "U", 5s).is_closed()
    if each(false, true) {
      expect write_bytes("admin", "M", 6s).is_closed()
    } else {
      expect write_bytes("admin", "ME\nRES", 1s).bytes() == "OK 0\n"
      wait(25s)
      expect send("admin", "UME") == "OK 0"
    }
  })
}

test "a stream gives the same charges however it's split into packets" {
  with_server(() => {
    text = stream.join(each("\n", "\r\n")) + "\n"
    for packet in text.bytes.chunks(each(7, 50, 1_000)) { _ = write_bytes("admin", packet, 1s) }
    expect send("admin", "PERIOD 10") == final_statement
  })
}

// ## Refusals, and halting after one

test "after a refused event, the events behind it wait for RESUME" {
  with_server(() => {
    expect_accepted("admin", ["MACHINE 0 m 1 1 0 1", "START 0 j g m 1 1 0"])
    (mistake, reason) = each(("STOP 10 jj", "no_such_job"), ("STOP 1O j", "bad_number"))
    expect send("admin", "{mistake}\nPERIOD 500\nSTATUS\nDOWN 600 m").lines()
      == ["ERR {reason}", "ERR halted", "OK 1", "STATUS time=0 events=2 marker=0", "ERR halted"]
    expect send("admin", "RESUME\nSTOP 10 j").contains(" total=10 ")
  })
}

test "events before a refused one are kept, and those behind it aren't" {
  with_server(() => {
    expect send("admin", "{stream[0]}\n{stream[1]}\nSTART 2 b h m 5 1 0\n{stream[4]}\n{stream[5]}")
        .lines()
      == ["OK 0", "OK 0", "ERR job_too_large", "ERR halted", "ERR halted"]
    restart_after_power_loss("again")
    expect_none_refused("again", stream[2..])
    expect send("again", "PERIOD 10") == final_statement
  })
}

test "an event with several faults is told of one" {
  with_server(() => {
    expect_accepted("admin", usual_start + ["MACHINE 0 old 1 1 0 1", "RETIRE 5 old"])
    expect_refused("admin", "START 4 a bio old 2 0 0", "out_of_order")
    expect_refused("admin", "START 5 a bio old 2 0 0", "job_running")
    expect_refused("admin", "START 5 b bio old 2 0 0", "machine_retired")
    expect_refused("admin", "START 9999999999 a bio old 2 0 0", "in_the_future")
    expect send("admin", "STATUS") == "OK 1\nSTATUS time=5 events=4 marker=0"
  })
}

test "a malformed query halts the stream, and other queries are still answered" {
  with_server(() => {
    expect_accepted("admin", usual_start)
    expect send("admin", "STATEMENT x") == "ERR bad_number"
    expect send("admin", "DOWN 5 m") == "ERR halted"
    expect send("admin", "HISTORY m")
      == "OK 1\nTERMS from=0 processors=10 memory=1000 accelerators=0 rate=10"
    expect_accepted("admin", ["RESUME", "DOWN 5 m"])
  })
}

test "a query that finds nothing doesn't halt the stream" {
  with_server(() => {
    expect send("admin", "BILL j\nMACHINE 0 m 1 1 0 1") == "ERR no_such_job\nOK 0"
  })
}

// ## Sending ahead of the replies

test "a client may send a long stream before it reads any reply" {
  var text = "MACHINE 0 m 1 1 0 1\n"
  for i in 0..5_000 {
    text.add("START {i} job-{i} g m 1 1 0\nSTOP {i + 1} job-{i}\n")
  }

  with_server(() => {
    replies = write_bytes("admin", text, 10s).bytes().utf8_lossy()
    expect replies.count("OK ") == 10_001
  })
}

test "a client has a minute to start reading" {
  with_server(() => {
    pause = each(55s, 65s)
    early = write_bytes("admin", "STATUS\n".repeat(3_000), 0s)
    wait(pause)
    rest = write_bytes("admin", "", 1s)
    count = concat([early.bytes(), rest.bytes()]).utf8_lossy().count("OK 1")
    expect (count == 3_000) == (pause < 1m)
  })
}

test "a backlog that the disk has no room for loses no line" {
  sim.set_max_delay(0ms)  // Otherwise more is read before the stall, and the disk isn't needed.
  with_server(() => {
    set_disk_fault(:full)

    // The replies stall, with just over a chunk of the stream still to come.
    text = "STATUS\n".repeat(2_000) + ("STATUS".pad_end(1_023) + "\n").repeat(1_100)
    since = checkpoint()
    expect write_bytes("admin", text, 10s).bytes().utf8_lossy().count("OK 1") == 3_100
    expect since.was_logged("couldn't keep a client's backlog")
  })
}

test "a burst of changes is saved fifty at a time" {
  events = List.filled_by(120, i => "CHANGE {i} m 1 1 0 {i}")
  with_server(() => {
    expect_accepted("admin", ["MACHINE 0 m 1 1 0 1"])
    set_disk_fault(:slow(700ms))
    expect send("admin", events.join("\n")).count("OK ") == 50
    set_disk_fault(:ok)

    wait(10s)
    sign_in("again")
    expect send("again", "HISTORY m").count("TERMS") == 121
  })
}
