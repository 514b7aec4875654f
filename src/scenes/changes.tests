// Changing and retiring a machine.
import server/scenarios
import ./helpers {
  expect_accepted, expect_none_refused, expect_refused, restart, send, with_server,
}

with scenarios

test "a new rate begins an item, and each rate is charged for its own time" {
  with_server(() => {
    expect_accepted("admin", [
      "MACHINE 0 m 10 1000 0 10",
      "START 0 a bio m 5 100 0",
      "CHANGE 100 m 10 1000 0 20",
    ])
    expect send("admin", "PERIOD 150\nSTOP 200 a") == """
      OK 4
      PERIOD from=0 to=150
      MACHINE m cost=2000 jobs=1000 idle=1000 outage=0
      INTERIM a group=bio machine=m total=1000 due=1000
      GROUP bio total=1000 due=1000
      OK 3
      JOB a group=bio machine=m rate=10 from=0 to=200 total=1500 due=500
      ITEM from=0 to=100 processors=5/10 down=0 crowded=0 credits=500
      ITEM from=100 to=200 processors=5/10 down=0 crowded=0 credits=1000 rate=20
      """
  })
}

test "a machine may shrink as far as its largest job, and its jobs are weighed again" {
  with_server(() => {
    expect_accepted("admin", [
      "MACHINE 0 m 10 1000 0 20",
      "START 0 b bio m 6 100 0",
      "START 0 c chem m 2 400 0",
    ])
    expect_refused("admin", "CHANGE 10 m 5 1000 0 20", "job_too_large")
    expect_accepted("admin", ["CHANGE 10 m 8 2000 0 20", "CHANGE 20 m 6 2000 0 20"])
    expect send("admin", "STOP 30 c\nSTOP 30 b") == """
      OK 4
      JOB c group=chem machine=m rate=20 from=0 to=30 total=180 due=180
      ITEM from=0 to=10 memory=400/1000 down=0 crowded=0 credits=80
      ITEM from=10 to=20 processors=2/8 down=0 crowded=0 credits=50
      ITEM from=20 to=30 processors=2/6 down=0 crowded=10 credits=50
      OK 4
      JOB b group=bio machine=m rate=20 from=0 to=30 total=420 due=420
      ITEM from=0 to=10 processors=6/10 down=0 crowded=0 credits=120
      ITEM from=10 to=20 processors=6/8 down=0 crowded=0 credits=150
      ITEM from=20 to=30 processors=6/6 down=0 crowded=10 credits=150
      """
  })
}

test "a change in an outage survives a restart, and terms that last no time get no item" {
  with_server(() => {
    expect_accepted("admin", [
      "MACHINE 0 m 6 2000 0 20",
      "START 0 d bio m 2 0 0",
      "DOWN 1 m",
      "CHANGE 5 m 6 2000 0 1",
    ])
    restart("again")
    expect_accepted("again", [
      "UP 10 m",
      "CHANGE 11 m 6 2000 0 1",
      "CHANGE 12 m 6 2000 0 99",
      "CHANGE 12 m 6 2000 0 20",
    ])
    expect send("again", "STOP 13 d") == """
      OK 4
      JOB d group=bio machine=m rate=20 from=0 to=13 total=14 due=14
      ITEM from=0 to=5 processors=2/6 down=4 crowded=0 credits=6
      ITEM from=5 to=12 processors=2/6 down=5 crowded=0 credits=1 rate=1
      ITEM from=12 to=13 processors=2/6 down=0 crowded=0 credits=7
      """
  })
}

test "a machine with no jobs can retire in an outage, and its totals are then final" {
  with_server(() => {
    expect_accepted("admin", ["MACHINE 0 m 6 2000 0 20", "START 0 e chem m 3 0 0"])
    expect_refused("admin", "RETIRE 10 m", "machine_busy")
    expect send("admin", "STOP 10 e").contains(" total=100 due=100\n")
    expect_accepted("admin", ["DOWN 10 m", "RETIRE 20 m"])
    expect send("admin", "PERIOD 100\nPERIOD 200") == """
      OK 3
      PERIOD from=0 to=100
      MACHINE m cost=400 jobs=100 idle=100 outage=200 retired=20
      GROUP chem total=100 due=100
      OK 2
      PERIOD from=100 to=200
      MACHINE m cost=400 jobs=100 idle=100 outage=200 retired=20
      """
  })
}

test "a retired machine takes no more events, and keeps its name" {
  with_server(() => {
    expect_accepted("admin", ["MACHINE 0 m 6 2000 0 20", "DOWN 10 m", "RETIRE 20 m"])
    for event in ["START 30 f bio m 1 0 0", "UP 30 m", "CHANGE 30 m 6 2000 0 20", "RETIRE 30 m"] {
      expect_refused("admin", event, "machine_retired")
    }

    expect_refused("admin", "MACHINE 30 m 1 1 0 1", "machine_exists")
  })
}

test "statements and its history follow a machine through its life" {
  with_server(() => {
    expect_none_refused("admin", [
      "MACHINE 0 m 10 1000 0 10",
      "START 0 a bio m 5 100 0",
      "CHANGE 100 m 10 1000 0 20",
      "PERIOD 150",
      "STOP 200 a",
      "START 200 b bio m 6 100 0",
      "START 200 c chem m 2 400 0",
      "CHANGE 210 m 8 2000 0 20",
      "CHANGE 220 m 6 2000 0 20",
      "STOP 230 c",
      "STOP 230 b",
      "START 230 d bio m 2 0 0",
      "DOWN 231 m",
      "CHANGE 235 m 6 2000 0 1",
    ])
    restart("again")
    expect_none_refused("again", [
      "UP 240 m",
      "CHANGE 241 m 6 2000 0 1",
      "CHANGE 242 m 6 2000 0 99",
      "CHANGE 242 m 6 2000 0 20",
      "STOP 243 d",
      "START 243 e chem m 3 0 0",
      "STOP 250 e",
      "DOWN 250 m",
      "RETIRE 260 m",
    ])

    expect send("again", "PERIOD 300\nPERIOD 400") == """
      OK 4
      PERIOD from=150 to=300
      MACHINE m cost=4067 jobs=2184 idle=1598 outage=285 retired=260
      GROUP bio total=1934 due=934
      GROUP chem total=250 due=250
      OK 2
      PERIOD from=300 to=400
      MACHINE m cost=4067 jobs=2184 idle=1598 outage=285 retired=260
      """
    expect send("again", "HISTORY x\nHISTORY m") == """
      ERR no_such_machine
      OK 8
      TERMS from=0 processors=10 memory=1000 accelerators=0 rate=10
      TERMS from=100 processors=10 memory=1000 accelerators=0 rate=20
      TERMS from=210 processors=8 memory=2000 accelerators=0 rate=20
      TERMS from=220 processors=6 memory=2000 accelerators=0 rate=20
      TERMS from=235 processors=6 memory=2000 accelerators=0 rate=1
      TERMS from=242 processors=6 memory=2000 accelerators=0 rate=99
      TERMS from=242 processors=6 memory=2000 accelerators=0 rate=20
      RETIRED from=260
      """
  })
}

test "a machine that has used up its changes can still be reported and retired" {
  with_server(() => {
    expect_accepted("admin", ["MACHINE 0 n 2 1 0 2", "START 0 g bio n 1 0 0"])
    expect_accepted("admin", List.filled_by(10_000, i => "CHANGE {i + 1} n 2 1 0 {4 - i % 2 * 2}"))
    expect send("admin", "CHANGE 10001 n 2 1 0 2") == "OK 0"
    expect_refused("admin", "CHANGE 10001 n 2 1 0 4", "too_many_changes")
    expect send("admin", "RESIZE 10001 g 2 0 0") == "OK 0"
    expect_refused("admin", "CHANGE 10001 n 1 1 0 2", "job_too_large")

    bill = send("admin", "STOP 10002 g")
    expect bill.count("\nITEM ") == 10_002 and bill.contains(" total=15003 ")
    expect bill.lines()[3] == "ITEM from=1 to=2 processors=1/2 down=0 crowded=0 credits=2 rate=4"
    expect send("admin", "RETIRE 10002 n") == "OK 0"

    terms = List.filled_by(
      10_001,
      i => "TERMS from={i} processors=2 memory=1 accelerators=0 rate={2 + i % 2 * 2}\n",
    )
    expect send("admin", "HISTORY n") == "OK 10002\n{terms.join("")}RETIRED from=10002"
  })
}
