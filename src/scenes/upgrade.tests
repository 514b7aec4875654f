// Data that was saved before machines could change.
import server/scenarios
import ./helpers { expect_accepted, restart, restart_after_power_loss, send, with_server }

with scenarios

// That version saved these files after the stream below. The log's padding has been cut off.
//
//     MACHINE 10 m 10 1000 0 10     DOWN 20 m              STOP 50 b
//     MACHINE 10 n 2 1 0 3          UP 30 m                DOWN 50 n
//     START 10 a bio m 5 100 0      RESIZE 40 a 4 100 0    PERIOD 60
//     START 10 b chem m 1 200 0
const old_files: [(Str, [u8])] = embed "../old_data/"

fn with_old_data(scenario: fn()) {
  paths = old_files.map(((name, _)) => "data/{name}")
  with_server(List.filled_by(paths.size, i => (paths[i][..], old_files[i].1)), scenario)
}

fn expect_old_bill_and_statement(connection: Str) {
  expect send(connection, "BILL b\nSTATEMENT 60") == """
    OK 2
    JOB b group=chem machine=m rate=10 from=10 to=50 total=60 due=60
    ITEM from=10 to=50 memory=200/1000 down=10 crowded=0 credits=60
    OK 6
    PERIOD from=0 to=60
    MACHINE m cost=500 jobs=240 idle=160 outage=100
    INTERIM a group=bio machine=m total=180 due=180
    MACHINE n cost=150 jobs=0 idle=120 outage=30
    GROUP bio total=180 due=180
    GROUP chem total=60 due=60
    """
}

test "old data opens with its bills and statements, and its machines go on costing the same" {
  with_old_data(() => {
    expect_old_bill_and_statement("admin")
    expect send("admin", "PERIOD 70") == """
      OK 5
      PERIOD from=60 to=70
      MACHINE m cost=600 jobs=280 idle=220 outage=100
      INTERIM a group=bio machine=m total=220 due=40
      MACHINE n cost=180 jobs=0 idle=120 outage=60
      GROUP bio total=220 due=40
      """
  })
}

test "old data's machines can change and retire, and a running job's old items keep their terms" {
  with_old_data(() => {
    expect_accepted("admin", ["CHANGE 70 m 4 200 0 12"])
    restart_after_power_loss("again")
    expect send("again", "STOP 80 a") == """
      OK 4
      JOB a group=bio machine=m rate=10 from=10 to=80 total=340 due=160
      ITEM from=10 to=40 processors=5/10 down=10 crowded=0 credits=100
      ITEM from=40 to=70 processors=4/10 down=0 crowded=0 credits=120
      ITEM from=70 to=80 processors=4/4 down=0 crowded=0 credits=120 rate=12
      """
    expect_accepted("again", ["RETIRE 80 n"])
    expect send("again", "PERIOD 90") == """
      OK 4
      PERIOD from=60 to=90
      MACHINE m cost=840 jobs=400 idle=340 outage=100
      MACHINE n cost=210 jobs=0 idle=120 outage=90 retired=80
      GROUP bio total=340 due=160
      """
    expect send("again", "HISTORY m\nHISTORY n") == """
      OK 2
      TERMS from=10 processors=10 memory=1000 accelerators=0 rate=10
      TERMS from=70 processors=4 memory=200 accelerators=0 rate=12
      OK 2
      TERMS from=10 processors=2 memory=1 accelerators=0 rate=3
      RETIRED from=80
      """
    expect_old_bill_and_statement("again")
  })
}

test "old data's running job can be waived, and its old interim charge is given back" {
  with_old_data(() => {
    bill = """
      OK 3
      JOB a group=bio machine=m rate=10 from=10 to=70 total=0 due=-180 waived=220
      ITEM from=10 to=40 processors=5/10 down=10 crowded=0 credits=100
      ITEM from=40 to=70 processors=4/10 down=0 crowded=0 credits=120
      """
    expect send("admin", "WAIVE 70 a") == bill
    restart_after_power_loss("again")
    statement = """
      OK 4
      PERIOD from=60 to=80
      MACHINE m cost=700 jobs=60 idle=540 outage=100
      MACHINE n cost=210 jobs=0 idle=120 outage=90
      GROUP bio total=0 due=-180
      """
    expect send("again", "PERIOD 80") == statement

    restart("later")
    expect send("later", "BILL a") == bill and send("later", "STATEMENT 80") == statement
    expect_old_bill_and_statement("later")
  })
}
