# Shared machine usage splitter
This server works out what research groups owe for machines that their jobs share. An administrator connects over TCP, registers the machines, and then sends events as jobs start, resize and stop, and as machines go down and come back. The server divides each machine's cost among the jobs that were on it, in whole credits. It returns an itemized *bill* when a job ends, and a *statement* of the charges so far at each period *marker*. Every event is saved to disk before it's confirmed.

## A first run
In Bash, from the project's folder, build the server and start it with a new token. It keeps its data in the folder `data`, which shouldn't exist yet for this example.

    stet build
    export TOKEN=$(od -An -N16 -tx1 /dev/urandom | tr -d ' \n')
    ADMIN_TOKENS=ann:$TOKEN tmp/main --listen 127.0.0.1:7000 --data data &
    sleep 1

It logs a few notes about its new data folder. Once it says that it's listening, send it a short stream. This registers a machine with 32 processors, 256,000 MiB and 4 accelerators, which costs 100 credits a second, and runs two jobs on it.

    exec 3<>/dev/tcp/127.0.0.1/7000
    cat >&3 <<END
    AUTH $TOKEN
    MACHINE 0 gpu1 32 256000 4 100
    START 0 fold biology gpu1 8 16000 2
    START 10 sim physics gpu1 4 64000 0
    DOWN 40 gpu1
    UP 50 gpu1
    PERIOD 60
    RESIZE 70 fold 8 16000 4
    STOP 100 fold
    END
    timeout 1 cat <&3

Most of those lines get `OK 0`. The marker and the stop get these:

    OK 6
    PERIOD from=0 to=60
    MACHINE gpu1 cost=6000 jobs=3500 idle=1500 outage=1000
    INTERIM fold group=biology machine=gpu1 total=2500 due=2500
    INTERIM sim group=physics machine=gpu1 total=1000 due=1000
    GROUP biology total=2500 due=2500
    GROUP physics total=1000 due=1000

    OK 3
    JOB fold group=biology machine=gpu1 rate=100 from=0 to=100 total=5400 due=2900
    ITEM from=0 to=70 accelerators=2/4 down=10 crowded=0 credits=3000
    ITEM from=70 to=100 accelerators=4/4 down=0 crowded=30 credits=2400

The job `fold` has half of the accelerators, so it pays 50 credits a second, apart from the 10 seconds of the outage. Then it asks for all of them while `sim` is still there, so both shares are scaled down, and it pays 80. The marker has already charged 2,500 of its 5,400 credits, so 2,900 are due.

Stop the server with `kill $!`.

## How a machine's cost is divided
- A machine costs its rate for every second since it was registered, until it's retired. Each second is charged at the size and rate that it had then.
- For each second that it's up, a job pays the rate times its largest share of processors, memory or accelerators. If those shares come to more than the whole machine, it's *crowded*, and they're scaled down in proportion.
- Each second that it's down is outage time, which no job pays for.
- A job's total is rounded down to whole credits, once. The rest of the cost is idle time.
- A job that's waived pays nothing, and what it ran up is idle time too.

## The protocol
A request is one line of words. The reply is `OK n` and then n lines, or `ERR reason`.

| Request | What it does |
|-|-|
| `AUTH token` | Has to come first |
| `MACHINE time machine processors memory accelerators rate` | Registers a machine |
| `CHANGE time machine processors memory accelerators rate` | Changes a machine's size and rate, or reports that they're the same |
| `RETIRE time machine` | Ends a machine's cost, for good |
| `START time job group machine processors memory accelerators` | Starts a job, whose name has never been used |
| `RESIZE time job processors memory accelerators` | Changes a job's size, or reports that it's the same |
| `STOP time job` | Ends a job, and returns its bill |
| `WAIVE time job` | Ends a job free of charge, and returns its bill |
| `DOWN time machine`, `UP time machine` | Begins or ends an outage |
| `PERIOD time` | Ends a period, and returns its statement |
| `BILL job`, `STATEMENT time` | Returns a bill or a statement again |
| `HISTORY machine` | Returns each size and rate that a machine has had |
| `STATUS` | Returns the latest event's time, the number of events accepted, and the latest marker's time |
| `RESUME` | Lets events through again after a refusal |

Those from MACHINE to PERIOD are *events*. BILL, STATEMENT, HISTORY and STATUS are *queries*, which only read.

A time is in seconds since 1970, and can't be earlier than the last event's or more than 300 seconds ahead of the server's clock. Memory is in MiB, and a rate is in credits a second for the whole machine. A name has 1 to 64 ASCII letters, digits or `-_.:@+`. Capitals matter.

| Limit | |
|-|-|
| One machine | 100,000 processors, 10⁹ MiB, 10,000 accelerators, 10⁸ credits a second, 1,000 jobs at once, 10,000 changes of its size or rate |
| One job | 10,000 resizes that change its size |
| The server | 10,000 machines, 100,000 groups, 100,000 running jobs, lines of 1,024 bytes |

### Sending
**Have one client send all the events, including the markers,** and any others only read. The server doesn't enforce that. Another client's marker can overtake an event that's late or being mended, which is then out of order, and an accepted event can't be corrected.

You needn't wait for one reply before you send the next request. But start reading within a minute, and before you've sent 256 MiB, or the connection may be reset.

A client that has signed in may stay silent for any time, but **it has to finish a line within 30 seconds** of starting it. Otherwise it's cut off with no `ERR`, so flush each line as you write it. A last line that has no newline isn't run. **A blank line closes the connection.**

### Events
**A report** is a RESIZE whose three numbers all equal the job's present ones. It begins no item and doesn't count toward the job's 10,000 resizes, so send as many as you like. A CHANGE whose four numbers all equal the machine's present ones is a report too, and doesn't count toward its 10,000 changes. In every other way it's an event like the rest, and `STATUS` counts it.

**A CHANGE** takes effect at once, even in an outage. The running jobs' shares and any crowding are worked out again, and each job begins a new item, which uses none of its resizes. It gets `ERR job_too_large` if any one of them is larger than the new size.

**A RETIRE** gets `ERR machine_busy` while any job runs on the machine. Once it's retired, up or down, it costs nothing more, and any START, DOWN, UP, CHANGE or RETIRE for it gets `ERR machine_retired`. It keeps its name, still counts toward the 10,000 machines, and stays on every statement, with its final totals and ` retired=T`.

**A WAIVE** is sent in place of STOP, whether the machine is up or down. Its `JOB` line has `total=0`, and ends with ` waived=W`, where W is the total that STOP would have given. The items are as STOP would have given them, so they add up to W. Its `due` is 0, unless markers have already charged for the job. **Then `due` is negative,** and gives those interim charges back, as in `total=0 due=-500 waived=550`. Earlier statements stand, and the next one takes that off the group's `total` and `due`, so a group's `due` can be negative too.

### Bills, statements and histories
**A bill** has an `ITEM` for each stretch in which neither the job nor its machine changed, with its largest share of the machine's size at that time, and the seconds that its machine was down or crowded. The `JOB` line's `rate` is the machine's when the job started, and an item at any other rate ends with ` rate=R`. `total` is the job's whole charge, and `due` is the part that no interim charge has covered.

**A statement** has each machine's totals since it was registered, an `INTERIM` charge for each running job, and a line for each group that owes or is owed something new. A group's `due` is the sum of its jobs' interim and final dues since the last marker, so debit either the groups' dues or the jobs', and not both.

**A history** has `TERMS from=T processors=P memory=M accelerators=A rate=R` for the registration and for each change that wasn't a report, even one that lasted no time. `RETIRED from=T` comes last, if it applies.

### Refusals
A refused request changes nothing. After a refused event, or any malformed line, that connection's later events get `ERR halted` until it sends `RESUME`. So you can mend the event and send it again before time moves past it. Queries are still answered meanwhile, and a query that finds nothing doesn't halt the connection.

These four close the connection:

| Reason | What it means |
|-|-|
| `unauthorized` | The first line wasn't `AUTH` and a valid token. |
| `unknown_command` | The line is blank, isn't UTF-8, or doesn't begin with a command in capitals. |
| `line_too_long` | The line has more than 1,024 bytes. |
| `unavailable` | The server is full, the store has failed, or there have been too many wrong tokens. Connect again later, and carry on as below. |

The rest leave it open:

| Reason | What it means |
|-|-|
| `wrong_arguments` | The command has too many arguments, or too few. |
| `bad_name` | A name is too long, or has a character that isn't allowed. |
| `bad_number` | A number isn't all digits, or is out of range. A time can be up to 10¹⁰, and a machine needs at least one processor and 1 MiB. |
| `halted` | Something was refused earlier, and `RESUME` hasn't been sent since. |
| `out_of_order` | The event is earlier than one that was already accepted. |
| `in_the_future` | The event is more than 300 seconds ahead of the server's clock. |
| `maybe_repeat` | Another connection may just have sent the same event. See below. |
| `no_such_machine` | No machine has that name. |
| `machine_exists` | A machine already has that name, even if it's retired. |
| `machine_busy` | The machine can't be retired while a job runs on it. |
| `machine_retired` | The machine has been retired. |
| `already_down`, `already_up` | The machine is already in that state. |
| `no_such_job` | No job has had that name. |
| `job_running` | The job is still running, so it can't be started, and has no bill yet. |
| `job_ended` | The job has ended, and its name can't be used again. |
| `job_too_large` | A job alone asks for more of something than its machine has, or would have after a CHANGE. |
| `empty_period` | No time has passed since the last marker, or since time 0 if there's been none. |
| `no_such_period` | There was no marker at that time. |
| `too_many_machines`, `too_many_groups`, `too_many_jobs`, `too_many_resizes`, `too_many_changes` | The event would go past that limit. |

### After a broken connection
If the connection breaks, or you get `ERR unavailable`, the unanswered events may or may not have been saved. They're saved in order, so ask `STATUS` how many have been accepted, wait for the answer, and carry on from there. The old connection's events may still be arriving, so if one of yours is refused, **ask `STATUS` again, and wait for the answer, before you send `RESUME`.** Then carry on from that count. It's of all clients' events, which is another reason to have one client send them.

**`ERR maybe_repeat`** is for a RESIZE, CHANGE, DOWN or UP that another connection may just have sent, on a connection that has missed events. The server can't tell late lines from fresh ones, so **even a new event can get it.** Ask `STATUS`, wait and `RESUME`, as above.
- A new connection counts as having missed events, even after a restart.
- It catches up when it has an event accepted, or asks `STATUS` while it's halted. No other `STATUS` counts.
- It has missed events again once another connection's event is accepted.

**An event that's sent again** adds nothing, with one limit. Events have no serial numbers, so a RESIZE, CHANGE, DOWN or UP in the latest event's second that makes sense where it stands is a new event, unless it gets `ERR maybe_repeat`. For example, `DOWN 10 m`, `UP 10 m`, `DOWN 10 m` leaves the machine down, even if the last line was meant as a repeat of the first. So carry on from `STATUS`, and don't guess.

## Running it for real
| Setting | What it does |
|-|-|
| `--listen HOST:PORT` | Sets where clients connect. The connection isn't encrypted, so use a tunnel across a network that you don't trust. |
| `--data DIR` | Sets the data folder, which is `data` by default. Only one server can use it at a time. |
| `ADMIN_TOKENS` | This environment variable lists one or more `name:token` pairs, with commas between. |
| `STET_MEMORY` | This one sets the memory limit, as in `STET_MEMORY=1G`. Without it, the limit is the container's, or the whole machine's memory. |

SIGTERM or Ctrl-C stops the server cleanly.

| Exit code | What it means |
|-|-|
| 0 | It stopped cleanly. |
| 1 | It failed for a reason that isn't below, such as a port that's in use. |
| 2 | A setting is missing or invalid, or this build can't use the data. |
| 3 | Another server has the data folder open. |
| 4 | The data is damaged. |
| 101 | It hit a bug outside any connection. |
| 102 | It ran out of memory. |
| 143 | It was stopped in the middle of a write. |

**Backups.** Stop the server cleanly before you copy its data folder. If that copy is cut short, the server refuses it as damaged. But after a kill, a copy that's cut short opens without its last events, even ones that got `OK`. So check `STATUS` after you restore one.

**Upgrading.** Data from any older build opens as it is, and its running jobs can be waived. Take a backup first, since the older build can't open it once the new one has saved to it. A report that an older build saved as a resize keeps its item, and still counts. If that has used up a job's resizes, stop the job and start it again under a new name.

**Memory.** Allow it 1 GB at all of those limits at once, since a marker that runs out of memory resets the connection and isn't saved. It took up to 560 MB, with over 200 days of statements and the largest backlog. A marker then takes about 2 seconds, and a CHANGE about 10 ms on a machine with 1,000 jobs.

**Speed.** Send a round of events without waiting for each reply, and up to 5,000 are saved together. If the events share their time, or nearly, starting, reporting or stopping 100,000 jobs then takes 2 to 4 seconds and writes up to 0.3 GB, in any order. It's slower if each event has its own second, since every job on its machine is then charged again. On 100 full machines, 100,000 such STARTs took 27 seconds, and the STOPs 32. Expect that with the largest sizes and rates, and much less with small ones. Each save writes every machine that it touches, at up to 150 KB for a full one. So keep queries, markers and CHANGEs out of the middle of a round, since they split it into more saves.

**Disk.** With 100,000 running jobs, 400 statements took 0.7 GB with short names. Beyond the data, allow 2 GB for rows that wait to be compacted and for the store's reserve. Compacting holds up the connection for about a second, after every 500,000 or so events, items and statement lines. A backlog also waits in the data folder, so on a full disk a client has to start reading by 1 MiB.

## What's proved, and what's tested
A rule that's proved holds for every input, and one that's tested holds for those that were tried. In short, the charges are proved, from a parsed event to what's saved. Reading requests, wording replies, recovering from failures, speed and memory are only tested. `stet prove --thorough` checks the proofs, and `stet test --thorough --scripts` runs the tests.

### What's proved
These are proved of one machine:
- Job charges, idle time and outage time add up to exactly its cost, and none is negative. Each second adds the rate in force to that cost, until it's retired. Idle time is the remainder, so this says that jobs never owe more than the time that it was up.
- While it's down, no job's charge moves, and all of that time is outage.
- While it's up, each job runs up a charge for exactly its largest share, scaled down if it's crowded, and never for more. A second's price is rounded up to 10⁻¹⁸ of a credit.
- Starting, resizing or stopping a job changes nobody's charge so far. Waiving one changes only its own.

These are proved of any stream of events:
- **Markers.** With and without its markers, a stream that's in time order has the same events accepted, and gives the same bills and items, apart from `due`.
- **Reports.** A report changes no bill, item, statement or history, and no later charge. It uses no resize or change, and is accepted even when those are used up. That's proved of each report. That a whole stream then gets the same replies is only tested.
- **Cost.** A machine's history runs from its registration with no gap or overlap. Its job charges, idle time and outage time add up to each rate in that history times the seconds that it was in force. Once it's retired, its totals never move.
- **Changes.** A CHANGE or a RETIRE leaves every job's charge so far, every machine's cost and outage so far, and all saved bills, items and statements as they were. Each running job is always weighed by its machine's present size. An item lies within one size and rate of its machine, and is saved with them.
- **The right machine.** A START, RESIZE, STOP, WAIVE, DOWN, UP, CHANGE or RETIRE first charges its machine up to the event's time, and then changes that machine alone.
- **Bills.** A bill's items add up to what the job had run up on its machine when it ended. That's its total, or what was waived. Its interim dues and its final due add up to its total.
- **Waivers.** A waived job's total is 0, and its interim dues and its final due add up to 0, whatever comes later. The WAIVE takes just those interim dues off its group's account, and touches no other group's. With a STOP in place of each WAIVE, a stream has the same events accepted, the same items, the same charges for every other job, and the same cost and outage for every machine. What was waived is the total that the STOP gives.
- **Statements.** A marker charges each running job up to its time. Each group's dues, over all the statements so far, then equal what its jobs have been charged, and all the groups' dues equal the job charges on that statement's `MACHINE` lines. Those lines hold their machines' totals at that time.
- **Acceptance.** An event is accepted if it's in order, is at most 300 seconds ahead of the clock, is within the limits and makes sense for its job or machine. Any other is refused, and changes nothing. The exception is `ERR maybe_repeat`, which only a RESIZE, CHANGE, DOWN or UP in the latest event's second can get, and only from a connection that counts as having missed events.
- **Repeats.** An accepted event is refused if it's sent again. Less is proved of a RESIZE, CHANGE, DOWN or UP that's repeated in the same second:
  - It changes no charge if nothing came in between.
  - It's refused if its connection hasn't caught up since the original, and it's the first of a *batch*, the events that arrive and are saved together.

These are proved of a connection:
- Until its token is accepted, it doesn't reach the data, and a first line that's read whole gets only `ERR unauthorized` or `ERR unavailable`.
- The code that saves a batch sends no reply until the store has confirmed it.

### Where the proofs stop
- They run from a batch of parsed events to the stored rows. What comes before is only tested: reading lines, keeping a backlog, parsing, putting each event into a batch once and in order, halting after a refusal, reading the clock, and which tokens are valid.
- Replies are only tested: their words, which request gets which, which reason a refusal gives, and that no other code says `OK` before an event is saved. So are a statement's `PERIOD` line, the order of its lines, and that it lists the machines and jobs that have nothing to charge.
- When a connection catches up is only tested, so it isn't proved that carrying on from `STATUS` counts each event once.
- They cover the calls that return. That no event panics is only tested. A panic would save nothing of its batch. A valid event can also fail if the disk does, or if memory runs out.
- They take the store's word that rows read back as they were saved. That older data keeps its charges when it's upgraded is only tested, on the files in src/old_data/.
- They rely on the tables agreeing with each other, which is proved of a new server and of every change. It isn't checked of data that's already on disk.

Three more rules are checked before every save: time never goes back, no bill, statement or past terms of a machine change, and what a machine counts for its ended jobs is the sum of their bills.

### What's tested
Generated streams are compared, reply for reply, with a slow model in exact fractions. They run on machines of any size and rate, with and without accelerators, that change and retire, for up to three centuries. They're run again with more markers, with none, with a report of every job and machine each second, with a STOP for each WAIVE, with repeated events, and through the server across a power failure.

Other tests cover parsing, a clock that's set back, clients that race or reconnect while their events are arriving, crashes and bad disks. The scripts in test/ run the built server at its limits, and check its memory, its data folder's size and how much it writes.

The scripts in slow/ take 2 to 15 minutes each. changes.stet gives a full machine all of its changes, days.stet sends 400 of the largest markers in 1 GB, and hours.stet measures the data folder after 400 markers. After `stet build`, run one from an empty folder, with the project's path in `P`:

    PROGRAM=$P/tmp/main PORT=7000 stet run $P/slow/changes.stet

## The code
The program is in src/.

| Job | Where it's done |
|-|-|
| Handling a connection | **talk** signs a client in, and **session** answers its requests. They wait in an **inbox** and its **backlog**. **sender** has the rules for halting and catching up, **batches** gathers the events that are saved together, and **storage** saves them and compacts the store. |
| The protocol | **protocol** parses requests into **events** and queries, and **replies** words every reply. |
| Charging | **resources** weighs a job, **meters** prices an interval, and **machines** divides one machine's cost. **jobs** and **statements** make bills and charges from that. |
| What's saved | **state** applies each event to the stored tables, with markers in **periods**. **machine_versions** reads a machine that an older build saved. |
| Proofs | The claims about streams are on `State.apply`. Their terms are in **event_rules** (what each event does), **machine_rules** (what it does to a machine), **consistency** (how the tables agree) and **books** (how the money adds up). proofs/ has the rules about markers, changes, waivers, reports and repeats, and the lemmas. What they share is in proofs/common.stet. |
| Tests | A module's tests are beside it, and model.tests is the slow model. scenes/ runs the whole server on a simulated network and disk, with a file for each topic. The scripts in test/ and slow/ share test/support/. |
