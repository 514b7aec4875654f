// Waiving a job.
import server/scenarios
import ./helpers {
  expect_accepted, expect_none_refused, expect_refused, restart, saved_event_count, send,
  with_server,
}

with scenarios

test "a job that is waived in an outage is free, and its bill survives a restart" {
  with_server(() => {
    expect_accepted("admin", [
      "MACHINE 0 m 10 1000 0 10",
      "START 0 a bio m 5 100 0",
      "START 0 b chem m 2 100 0",
      "DOWN 100 m",
    ])
    bill = """
      OK 2
      JOB a group=bio machine=m rate=10 from=0 to=110 total=0 due=0 waived=500
      ITEM from=0 to=110 processors=5/10 down=10 crowded=0 credits=500
      """
    expect send("admin", "WAIVE 110 a") == bill
    expect_accepted("admin", ["UP 120 m"])
    expect send("admin", "STOP 150 b\nPERIOD 200") == """
      OK 2
      JOB b group=chem machine=m rate=10 from=0 to=150 total=260 due=260
      ITEM from=0 to=150 processors=2/10 down=20 crowded=0 credits=260
      OK 3
      PERIOD from=0 to=200
      MACHINE m cost=2000 jobs=260 idle=1540 outage=200
      GROUP chem total=260 due=260
      """

    restart("again")
    expect send("again", "BILL a") == bill
  })
}

test "a waived job has the items that a stop would give, and still crowded the others" {
  with_server(() => {
    expect_accepted("admin", [
      "MACHINE 0 m 10 1000 0 10",
      "START 0 c bio m 10 0 0",
      "START 0 d bio m 10 0 0",
      "RESIZE 10 c 5 0 0",
      "CHANGE 20 m 10 1000 0 20",
    ])
    expect send("admin", "WAIVE 30 c\nSTOP 40 d") == """
      OK 4
      JOB c group=bio machine=m rate=10 from=0 to=30 total=0 due=0 waived=150
      ITEM from=0 to=10 processors=10/10 down=0 crowded=10 credits=50
      ITEM from=10 to=20 processors=5/10 down=0 crowded=10 credits=33
      ITEM from=20 to=30 processors=5/10 down=0 crowded=10 credits=67 rate=20
      OK 3
      JOB d group=bio machine=m rate=10 from=0 to=40 total=450 due=450
      ITEM from=0 to=20 processors=10/10 down=0 crowded=20 credits=116
      ITEM from=20 to=40 processors=10/10 down=0 crowded=10 credits=334 rate=20
      """
  })
}

test "only a running job can be waived, even one that has only just started" {
  with_server(() => {
    expect_none_refused("admin", [
      "MACHINE 0 m 10 1000 0 20",
      "START 0 waived bio m 1 0 0",
      "START 0 stopped chem m 1 0 0",
      "WAIVE 5 waived",
      "STOP 5 stopped",
      "START 10 e chem m 1 0 0",
    ])
    expect_refused("admin", "WAIVE 9 e", "out_of_order")
    for event in [
      "WAIVE 10 waived",
      "WAIVE 10 stopped",
      "STOP 10 waived",
      "START 10 waived bio m 1 0 0",
    ] {
      expect_refused("admin", event, "job_ended")
    }

    expect_refused("admin", "WAIVE 10 x", "no_such_job")
    expect send("admin", "WAIVE 10 e")
      == "OK 1\nJOB e group=chem machine=m rate=20 from=10 to=10 total=0 due=0 waived=0"
    expect saved_event_count("admin") == 7
  })
}

test "waived jobs' credits are idle time for the rest of their machine's life" {
  with_server(() => {
    expect_none_refused("admin", [
      "MACHINE 0 m 10 1000 0 10",
      "START 0 a bio m 5 100 0",
      "START 0 b chem m 2 100 0",
      "DOWN 100 m",
      "WAIVE 110 a",
      "UP 120 m",
      "STOP 150 b",
      "PERIOD 200",
      "START 200 c bio m 10 0 0",
      "START 200 d bio m 10 0 0",
      "RESIZE 210 c 5 0 0",
      "CHANGE 220 m 10 1000 0 20",
      "WAIVE 230 c",
      "STOP 240 d",
      "START 240 e chem m 1 0 0",
      "WAIVE 240 e",
    ])

    restart("again")
    expect_accepted("again", ["RETIRE 250 m"])
    expect send("again", "PERIOD 300\nSTATUS") == """
      OK 3
      PERIOD from=200 to=300
      MACHINE m cost=2800 jobs=710 idle=1890 outage=200 retired=250
      GROUP bio total=450 due=450
      OK 1
      STATUS time=300 events=18 marker=300
      """
  })
}
