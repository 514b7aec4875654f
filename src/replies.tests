import ./helpers { send, state_after }

test "a job gets its bill when it stops, and the bill can be read again" {
  var state = state_after(["MACHINE 0 m 8 100 4 20", "START 10 a physics m 2 10 3"])
  expect send(edit state, "BILL a") == "ERR job_running"

  bill = """
    OK 2
    JOB a group=physics machine=m rate=20 from=10 to=110 total=1500 due=1500
    ITEM from=10 to=110 accelerators=3/4 down=0 crowded=0 credits=1500
    """
  expect send(edit state, "STOP 110 a") == bill
  expect send(edit state, "BILL a") == bill
}

test "a bill says how long the job's share was scaled down" {
  var state = state_after([
    "MACHINE 0 m 8 100 0 20",
    "START 0 a physics m 6 10 0",
    "START 10 b biology m 1 75 0",
    "STOP 30 b",
  ])
  expect send(edit state, "STOP 40 a").ends_with("processors=6/8 down=0 crowded=20 credits=500")
}

test "a job that took no time has no items" {
  var state = state_after(["MACHINE 0 m 8 100 0 20", "START 5 a g m 8 1 0"])
  expect send(edit state, "STOP 5 a")
    == "OK 1\nJOB a group=g machine=m rate=20 from=5 to=5 total=0 due=0"
}

test "each size that a job kept is an item, and the items add up to the total" {
  var state = state_after([
    "MACHINE 0 m 3 100 0 1",
    "START 0 a g m 1 1 0",
    "START 0 ab g m 0 1 0",
    "RESIZE 5 a 3 1 0",
    "RESIZE 5 a 1 50 0",
    "RESIZE 5 ab 0 2 0",
  ])
  expect send(edit state, "STOP 10 a") == """
    OK 3
    JOB a group=g machine=m rate=1 from=0 to=10 total=4 due=4
    ITEM from=0 to=5 processors=1/3 down=0 crowded=0 credits=1
    ITEM from=5 to=10 memory=50/100 down=0 crowded=0 credits=3
    """
}

test "a job that has used up its resizes can still be stopped" {
  var state = state_after(["MACHINE 0 m 2 2 0 2", "START 0 a g m 1 0 0"])
  for time in 1..=10_000 {
    expect send(edit state, "RESIZE {time} a 1 {time % 2} 0") == "OK 0"
  }

  expect send(edit state, "RESIZE 10001 a 2 0 0") == "ERR too_many_resizes"
  expect send(edit state, "STOP 10002 a").lines().first_items(2)
    == ["OK 10002", "JOB a group=g machine=m rate=2 from=0 to=10002 total=10002 due=10002"]
}

test "a job isn't charged while its machine is down, whenever it starts, resizes or stops" {
  var state = state_after([
    "MACHINE 0 m 4 100 0 8",
    "MACHINE 0 other 4 100 0 8",
    "START 0 through g m 1 1 0",
    "START 0 elsewhere g other 1 1 0",
    "DOWN 10 m",
    "START 15 during g m 4 1 0",
    "RESIZE 20 through 2 1 0",
  ])
  expect send(edit state, "STOP 25 during").ends_with("down=10 crowded=0 credits=0")
  expect send(edit state, "UP 40 m") == "OK 0"
  expect send(edit state, "STOP 50 through") == """
    OK 3
    JOB through group=g machine=m rate=8 from=0 to=50 total=60 due=60
    ITEM from=0 to=20 processors=1/4 down=10 crowded=0 credits=20
    ITEM from=20 to=50 processors=2/4 down=20 crowded=0 credits=40
    """
  expect send(edit state, "STOP 50 elsewhere").ends_with("down=0 crowded=0 credits=100")
}

test "a marker charges running jobs so far, and their final bills charge only the rest" {
  var state = state_after([
    "MACHINE 0 m 3 100 0 1",
    "MACHINE 4 spare 1 1 0 7",
    "START 4 short biology m 3 1 0",
    "STOP 6 short",
    "START 6 long physics m 1 1 0",
    "DOWN 9 spare",
  ])
  first = """
    OK 6
    PERIOD from=0 to=10
    MACHINE m cost=10 jobs=3 idle=7 outage=0
    INTERIM long group=physics machine=m total=1 due=1
    MACHINE spare cost=42 jobs=0 idle=35 outage=7
    GROUP biology total=2 due=2
    GROUP physics total=1 due=1
    """
  expect send(edit state, "PERIOD 10") == first
  expect send(edit state, "PERIOD 15") == """
    OK 5
    PERIOD from=10 to=15
    MACHINE m cost=15 jobs=5 idle=10 outage=0
    INTERIM long group=physics machine=m total=3 due=2
    MACHINE spare cost=77 jobs=0 idle=35 outage=42
    GROUP physics total=3 due=2
    """
  expect send(edit state, "STOP 18 long").contains(" from=6 to=18 total=4 due=1\n")
  expect send(edit state, "PERIOD 20").ends_with("\nGROUP physics total=4 due=1")
  expect send(edit state, "STATEMENT 10") == first
  expect send(edit state, "STATUS") == "OK 1\nSTATUS time=20 events=10 marker=20"
}

test "capitals matter in a name, and sort first" {
  var state = state_after([
    "MACHINE 0 m2 2 1 0 2",
    "MACHINE 0 m10 2 1 0 2",
    "MACHINE 0 M2 2 1 0 0",
    "START 0 z bio m2 1 0 0",
    "START 0 a Chem m2 1 0 0",
    "START 0 A Bio M2 1 0 0",
  ])
  expect send(edit state, "PERIOD 10") == """
    OK 9
    PERIOD from=0 to=10
    MACHINE M2 cost=0 jobs=0 idle=0 outage=0
    INTERIM A group=Bio machine=M2 total=0 due=0
    MACHINE m10 cost=20 jobs=0 idle=20 outage=0
    MACHINE m2 cost=20 jobs=20 idle=0 outage=0
    INTERIM z group=bio machine=m2 total=10 due=10
    INTERIM a group=Chem machine=m2 total=10 due=10
    GROUP Chem total=10 due=10
    GROUP bio total=10 due=10
    """
}

test "idle time falls when running jobs' fractions become whole credits" {
  var state = state_after([
    "MACHINE 0 m 3 1 0 1",
    "START 0 a g m 1 0 0",
    "START 0 b g m 1 0 0",
    "START 0 c g m 1 0 0",
  ])
  expect send(edit state, "PERIOD 2") == """
    OK 5
    PERIOD from=0 to=2
    MACHINE m cost=2 jobs=0 idle=2 outage=0
    INTERIM a group=g machine=m total=0 due=0
    INTERIM b group=g machine=m total=0 due=0
    INTERIM c group=g machine=m total=0 due=0
    """
  expect send(edit state, "PERIOD 3") == """
    OK 6
    PERIOD from=2 to=3
    MACHINE m cost=3 jobs=3 idle=0 outage=0
    INTERIM a group=g machine=m total=1 due=1
    INTERIM b group=g machine=m total=1 due=1
    INTERIM c group=g machine=m total=1 due=1
    GROUP g total=3 due=3
    """
}

test "a group's total may be more than one machine could ever cost" {
  var state = State.new()
  for i in 0..10 {
    expect send(edit state, "MACHINE 0 m{i} 1 1 0 100000000") == "OK 0"
    expect send(edit state, "START 0 j{i} g m{i} 1 1 0") == "OK 0"
  }

  expect send(edit state, "PERIOD 10000000000")
    .ends_with("GROUP g total=10000000000000000000 due=10000000000000000000")
}

test "a refused request is told why, and changes nothing" {
  var state = state_after([
    "MACHINE 0 m 8 100 0 20",
    "MACHINE 0 broken 1 1 0 1",
    "DOWN 0 broken",
    "MACHINE 0 gone 1 1 0 1",
    "DOWN 0 gone",
    "RETIRE 0 gone",
    "START 0 running g m 1 1 0",
    "START 0 ended g m 1 1 0",
    "STOP 10 ended",
    "PERIOD 10",
  ])
  before = copy state
  for (line, reason) in [
    ("STOP 9 running", "out_of_order"),
    ("MACHINE 20 m 1 1 0 1", "machine_exists"),
    ("START 20 running g m 1 1 0", "job_running"),
    ("START 20 ended g m 1 1 0", "job_ended"),
    ("START 20 new g nowhere 1 1 0", "no_such_machine"),
    ("START 20 new g m 9 1 0", "job_too_large"),
    ("START 20 new g m 1 1 1", "job_too_large"),
    ("RESIZE 20 running 1 101 0", "job_too_large"),
    ("RESIZE 20 ended 1 1 0", "job_ended"),
    ("RESIZE 20 new 1 1 0", "no_such_job"),
    ("STOP 20 ended", "job_ended"),
    ("STOP 20 new", "no_such_job"),
    ("WAIVE 9 running", "out_of_order"),
    ("WAIVE 20 ended", "job_ended"),
    ("WAIVE 20 new", "no_such_job"),
    ("CHANGE 9 m 8 100 0 20", "out_of_order"),
    ("CHANGE 20 nowhere 1 1 0 1", "no_such_machine"),
    ("RETIRE 9 broken", "out_of_order"),
    ("RETIRE 20 nowhere", "no_such_machine"),
    ("RETIRE 20 m", "machine_busy"),
    ("START 20 new g gone 2 1 0", "machine_retired"),
    ("CHANGE 20 gone 2 1 0 1", "machine_retired"),
    ("DOWN 20 gone", "machine_retired"),
    ("DOWN 20 nowhere", "no_such_machine"),
    ("DOWN 20 broken", "already_down"),
    ("UP 20 m", "already_up"),
    ("PERIOD 9", "out_of_order"),
    ("PERIOD 10", "empty_period"),
    ("STATEMENT 5", "no_such_period"),
    ("BILL new", "no_such_job"),
    ("HISTORY nowhere", "no_such_machine"),
  ] {
    expect send(edit state, line) == "ERR {reason}"
    expect state.now == 10 and state.event_count == before.event_count
    expect state.machines.all().to_list() == before.machines.all().to_list()
    expect state.running.all().to_list() == before.running.all().to_list()
  }
}

test "a charge that's a hair short of a whole credit may reach it, as prices are rounded up" {
  // The exact charge is 1,333,333,248 less 1/999,999,937.
  var state = state_after(["MACHINE 0 m 1 999999937 0 1", "START 0 a g m 0 666666625 0"])
  expect send(edit state, "STOP 1999999871 a").contains(" total=1333333248 ")
}

test "a DOWN that's sent again after its UP is refused, unless it's still the same second" {
  var state = state_after(["MACHINE 0 m 1 1 0 1", "DOWN 10 m", "UP 10 m"])
  expect send(edit state, "DOWN 10 m") == "OK 0"
  expect send(edit state, "UP 11 m") == "OK 0"
  expect send(edit state, "DOWN 10 m") == "ERR out_of_order"
}

// ## Changing a machine

test "a START or a RESIZE has to fit the machine's new size" {
  var state =
    state_after(["MACHINE 0 m 8 100 2 20", "START 0 a g m 4 1 0", "CHANGE 5 m 4 200 0 20"])
  expect send(edit state, "START 5 b g m 0 0 1") == "ERR job_too_large"
  expect send(edit state, "RESIZE 5 a 5 1 0") == "ERR job_too_large"
  expect send(edit state, "RESIZE 5 a 4 200 0") == "OK 0"
  expect send(edit state, "CHANGE 6 m 4 199 0 20") == "ERR job_too_large"
}

test "a JOB line has the rate at its START, even if that changes in the same second" {
  var state = state_after([
    "MACHINE 0 m 2 1 0 10",
    "START 5 a g m 1 0 0",
    "CHANGE 5 m 2 1 0 12",
    "START 5 b g m 1 0 0",
  ])
  expect send(edit state, "STOP 6 a") + "\n" + send(edit state, "STOP 6 b") == """
    OK 2
    JOB a group=g machine=m rate=10 from=5 to=6 total=6 due=6
    ITEM from=5 to=6 processors=1/2 down=0 crowded=0 credits=6 rate=12
    OK 2
    JOB b group=g machine=m rate=12 from=5 to=6 total=6 due=6
    ITEM from=5 to=6 processors=1/2 down=0 crowded=0 credits=6
    """
}

test "a change uses none of a job's resizes, and isn't held up when they're all used" {
  var state = state_after(["MACHINE 0 m 2 2 0 4", "START 0 a g m 1 0 0", "CHANGE 1 m 2 2 0 2"])
  for time in 2..=10_001 {
    expect send(edit state, "RESIZE {time} a 1 {1 - time % 2} 0") == "OK 0"
  }

  expect send(edit state, "CHANGE 10002 m 2 2 0 4") == "OK 0"
  expect send(edit state, "RESIZE 10002 a 2 0 0") == "ERR too_many_resizes"
  expect send(edit state, "STOP 10003 a").lines().first_items(2)
    == ["OK 10004", "JOB a group=g machine=m rate=4 from=0 to=10003 total=10005 due=10005"]
}

test "a retired machine still counts toward the 10,000" {
  var state = state_after(["MACHINE 0 gone 1 1 0 1", "RETIRE 0 gone"])
  for i in 1..10_000 { expect send(edit state, "MACHINE 0 m{i} 1 1 0 1") == "OK 0" }
  expect send(edit state, "MACHINE 0 another 1 1 0 1") == "ERR too_many_machines"
}

test "a history has only that machine's terms, even if its name begins another's" {
  var state = state_after([
    "MACHINE 3 m 1 2 3 4",
    "MACHINE 3 m1 1 1 0 1",
    "CHANGE 5 m1 1 1 0 2",
    "CHANGE 5 m 1 2 3 4",
  ])
  expect send(edit state, "HISTORY m")
    == "OK 1\nTERMS from=3 processors=1 memory=2 accelerators=3 rate=4"
}

// ## Waiving a job

test "a waived job's interim charges are given back once, and their statements stand" {
  var state = state_after(["MACHINE 0 m 10 1 0 10", "START 0 a bio m 5 0 0", "PERIOD 40"])
  earlier = send(edit state, "PERIOD 100")
  expect earlier.ends_with("GROUP bio total=500 due=300")

  expect send(edit state, "WAIVE 110 a") + "\n" + send(edit state, "PERIOD 200") == """
    OK 2
    JOB a group=bio machine=m rate=10 from=0 to=110 total=0 due=-500 waived=550
    ITEM from=0 to=110 processors=5/10 down=0 crowded=0 credits=550
    OK 3
    PERIOD from=100 to=200
    MACHINE m cost=2000 jobs=0 idle=2000 outage=0
    GROUP bio total=0 due=-500
    """
  expect not send(edit state, "PERIOD 300").contains("GROUP")
  expect send(edit state, "STATEMENT 100") == earlier
}

test "what a group is given back is set against its other jobs' charges" {
  var state = state_after([
    "MACHINE 0 m 2 1 0 2",
    "START 0 lost g m 1 0 0",
    "START 0 other g m 1 0 0",
    "PERIOD 10",
    "WAIVE 10 lost",
  ])
  (time, last_line) = each(
    (19, "GROUP g total=19 due=-1"),
    (20, "INTERIM other group=g machine=m total=20 due=10"),
    (21, "GROUP g total=21 due=1"),
  )
  expect send(edit state, "PERIOD {time}").lines().last() == last_line
}

test "a group may be given back more than one machine could ever cost" {
  var state = State.new()
  for i in 0..10 {
    expect send(edit state, "MACHINE 0 m{i} 1 1 0 100000000") == "OK 0"
    expect send(edit state, "START 0 j{i} g m{i} 1 1 0") == "OK 0"
  }

  _ = send(edit state, "PERIOD 9999999999")
  for i in 0..10 {
    expect send(edit state, "WAIVE 10000000000 j{i}")
      .contains(" total=0 due=-999999999900000000 waived=1000000000000000000\n")
  }

  expect send(edit state, "PERIOD 10000000000")
    .ends_with("GROUP g total=0 due=-9999999999000000000")
}
