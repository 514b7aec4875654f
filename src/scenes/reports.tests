// Reports of a job's unchanged size.
import server/scenarios
import ./helpers { catch_up, expect_accepted, restart, send, with_server }

with scenarios

test "a job whose size is reported every minute can still shrink after a week" {
  with_server(() => {
    expect_accepted("admin", ["MACHINE 0 m 10 1000 0 10", "START 0 long bio m 10 0 0"])
    expect_accepted("admin", List.filled_by(10_080, i => "RESIZE {60 * (i + 1)} long 10 0 0"))
    expect send("admin", "STATUS") == "OK 1\nSTATUS time=604800 events=10082 marker=0"

    restart("again")
    catch_up("again")
    expect send("again", "RESIZE 604800 long 1 0 0") == "OK 0"
    expect send("again", "STOP 1209600 long") == """
      OK 3
      JOB long group=bio machine=m rate=10 from=0 to=1209600 total=6652800 due=6652800
      ITEM from=0 to=604800 processors=10/10 down=0 crowded=0 credits=6048000
      ITEM from=604800 to=1209600 processors=1/10 down=0 crowded=0 credits=604800
      """
  })
}

test "a report moves the time on, and a new size begins an item even with the same share" {
  with_server(() => {
    expect_accepted("admin", [
      "MACHINE 0 m 10 1000 0 10",
      "START 0 b bio m 5 100 0",
      "RESIZE 10 b 5 100 0",
    ])
    expect send("admin", "RESIZE 5 b 5 100 0") == "ERR out_of_order"
    expect_accepted("admin", ["RESUME", "RESIZE 20 b 5 200 0"])
    expect send("admin", "STOP 30 b") == """
      OK 3
      JOB b group=bio machine=m rate=10 from=0 to=30 total=150 due=150
      ITEM from=0 to=20 processors=5/10 down=0 crowded=0 credits=100
      ITEM from=20 to=30 processors=5/10 down=0 crowded=0 credits=50
      """
  })
}

test "a job that has used up its resizes can still report its size" {
  with_server(() => {
    expect_accepted("admin", ["MACHINE 0 m 10 1000 0 10", "START 0 c bio m 1 0 0"])
    expect_accepted("admin", List.filled_by(10_000, i => "RESIZE {i + 1} c {2 - i % 2} 0 0"))
    expect send("admin", "RESIZE 10001 c 1 0 0") == "OK 0"
    expect send("admin", "RESIZE 10002 c 2 0 0") == "ERR too_many_resizes"
    expect send("admin", "RESUME") == "OK 0"

    bill = send("admin", "STOP 10002 c")
    expect bill.count("\nITEM ") == 10_001 and bill.contains(" total=15002 ")
    expect bill.ends_with("ITEM from=10000 to=10002 processors=1/10 down=0 crowded=0 credits=2")
  })
}
