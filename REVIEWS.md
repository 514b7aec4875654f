# Reviews
The bugs below have since been mended, and the owner has settled the questions as they stood.

## 2027-01-07, at 3814c82
Three bugs, none in the charging arithmetic or in WAIVE.

### What I tried
All of it was on the built server, and went right except as listed below.
- 370,000 random requests of every kind, against my own model in exact fractions, across kills and restarts. They had ties, same-second events, the largest sizes and rates, and names that begin other names.
- Data from five older builds, each alone and then all in turn, carried on by this one.
- Strangers, malformed and unfinished lines, half-closed and silent connections, and carrying on from STATUS after 370 broken connections and 165 kills.
- A second server through a link, the data folder replaced in use, and its files cut, altered or removed.
- 10,000 machines and 100,000 jobs in 1 GB, with changes, waivers, and 16 readers during a marker.

### Bugs
**1. Carrying on from STATUS can count an event twice, and bill wrongly with no warning.** Send `MACHINE 0 m 10 1000 0 10` and `START 0 a bio m 1 0 0`. The next two events are `RESIZE 10 a 10 0 0` and `RESIZE 10 a 2 0 0`.
1. Connection A sends `AUTH` and the first RESIZE together, without waiting, as README.md's example does. It breaks while they're still on their way. (To stage that, open A and hold its lines back.)
2. Connection B signs in, asks `STATUS` and waits for `events=2`. It sends both RESIZEs, and both get `OK 0`.
3. A's two lines arrive.
4. B sends `STOP 1010 a`.

- Right: A's RESIZE is refused, the bill has `total=2010`, and STATUS has `events=5`. NOTES.md's rule 9 promises this client that each event counts once, and README.md allows for an old connection's events still arriving.
- Got: A's RESIZE gets `OK 0`, the bill has **`total=10010`**, and STATUS has `events=6`. B sees no error. With `DOWN 10 m` and `UP 10 m` as the two events, the machine stays down, and the job pays 10 in place of 1010.
- It also happens with nothing held back. Reconnecting at once on the loopback address counted the RESIZE twice in 48 of 12,500 tries. That depends on timing: a slightly different loop never hit it.
- If A had waited for the answer to `AUTH`, the bill is right, unless its late lines are `STATUS` and then the RESIZE. That gives 10010 too.

**2. A round of reports takes a minute and writes 15 GB, unless it's sorted by machine.** Register 100 machines as `MACHINE 0 mK 1024 1000000 0 100`. Start 100,000 jobs of size `1 100 0`, with job i on machine i mod 100. Then report each job's unchanged size in order of i, as a scheduler that lists its jobs by number would.

| Job names | In order of job | The same lines, sorted by machine |
|-|-|-|
| 64 characters | 55 to 75 s, 15 GB written | 2 s, 0.3 GB |
| UUIDs | 40 to 49 s, 10 GB | 2 s, 0.2 GB |
| `j0` to `j99999` | 8 to 12 s, 2.8 GB | 1 s, 0.04 GB |

- Right: a few seconds in either order. It's under 10 MB of input, it's within the limits, and README.md says to send as many reports as you like.
- Got: the times above. With long names, a scheduler that reports every minute takes up all of the server's time, or falls behind. STARTs and WAIVEs in that order took 26 s and 36 s, against 3 s each. With 100 jobs on each of 1,000 machines and short names, a round took only 3 s.

**3. At the limits, a backlog that README.md allows runs out of the 1 GB that it advises.** Run with `STET_MEMORY=1G`. Register 10,000 machines, and start 10 jobs on each, each in its own group. Use 64-character names and the largest sizes. Then send 2,400,000 lines (236 MiB) at times 1, 2, 3 and so on, reading the replies as they come. Every 600,000th line, from the first, is a `PERIOD`, and the rest report one job's size.
- Right: all are accepted, as they are with no memory limit, or with half as many lines. README.md allows 256 MiB ahead of the replies, and says to allow 1 GB.
- Got: the connection is reset at the second marker, and the log says that memory ran out. Carrying on from STATUS was reset once more, and then finished. No event was lost. Even with no backlog it peaked at about 620 MB, where README.md says 580.

### For the owner to decide
- **A waived job's `due` can be negative, though the ticket says `due=0`.** This is NOTES.md's open question. `MACHINE 0 m 10 1000 0 10`, `START 0 a bio m 5 100 0`, `PERIOD 100` and `WAIVE 110 a` give `total=0 due=-500 waived=550`. The next statement has `GROUP bio total=0 due=-500`. The money adds up, but only if whatever debits the dues can take a negative one.
- **A refund can be missing from the statements.** In that stream, send `WAIVE 100 a` instead, and then `START 100 b bio m 5 0 0` and `PERIOD 200`. The statement has b's `due=500`, and no line for bio or for a's 500 back. NOTES.md says so, but a group can't check its debit without the bill.
- **After a crash, a journal that's cut short opens without events that got `OK`.** I killed the server at 120,001 events, and cut state.1 in half, as an unfinished copy would. It started with 60,062, and its log only mentioned removing 6,500 bytes. After a clean stop, the same cut is refused. README.md says to take a backup, and not how: stop the server cleanly first, and check STATUS after a restore.
- **Rounding can add one credit.** `MACHINE 0 m 1 999999937 0 1`, `START 0 a g m 0 666666626 0` and `STOP 1749999889 a` bill 1,166,666,595, where the exact charge is a hair less. That's as NOTES.md says.
- Two gaps that you've already accepted still cost money: `DOWN 10 m`, `UP 10 m` and a repeated `DOWN 10 m` leave the machine down, and a job that's stopped by mistake can't be waived.

## 2027-01-07, second review, at f11e6a7
Three more bugs. None gives a wrong charge or loses an event that got `OK`. The code hasn't changed, so the three above still stand.

### What I tried
All of it was on the built server, and went right except as listed below.
- A long life in 1 GB: 4 million jobs with UUIDs, 4,000 markers with 10,000 jobs, and 650 markers at the limits. The first 607 of those statements read back with the right charges, after bug 1's failures and restarts.
- Failed syncs, writes, reads and opens, a full disk (as injected errors) and a limit on file size, each with and without a kill afterwards. Also 19 SIGTERMs while busy, and 10 copies of the folder in use. Each time, carrying on from STATUS gave the same replies, bills and statements as an undisturbed run of the 150,000 events.
- Going back to two older builds after a WAIVE. Both refuse the data, and this build still opens it.
- The real clock at 300 and 301 seconds, lines of 1,022 to 1,025 bytes with and without CR, odd numbers, spaces and tokens, and signing in past 900 silent strangers.
- 1,000 WAIVEs sent at once, each with 3,001 items.

### Bugs
**1. At the limits, markers start to fail in the advised 1 GB once the server has some months of daily statements.** Unlike bug 3 above, this needs no backlog, and sending the marker again may not help. Run with `STET_MEMORY=1G`. At time 1700000000, register 10,000 machines and start 10 jobs on each, each in its own group. Use 64-character names and the largest sizes and rate. Then send a `PERIOD` for each following day, reading each statement before sending the next.
- Right: each gets its statement. README.md says that all of the limits at once take up to 580 MB, and to allow 1 GB.
- Got: the connection is reset at the 204th marker, and the log says that memory ran out. Two more tries, 30 s apart, failed too. A restart cleared it, but it came back within about 50 markers, each time. With markers 5 s apart, the 657th failed all 10 tries over 5 minutes, while STATUS and STOP still worked.
- With 1,000 jobs on each of 100 machines, it began at the 202nd.
- Other events don't prevent it. With 5 jobs stopped and 5 started between markers, it began at the 160th, and then every 11th took four tries. With 100 or 5,000 of each, it began at the 384th or 420th, and one more try was enough.
- I didn't see it in 150 more markers on the same data with `STET_MEMORY=2G`, which peaked at 1.1 GB, or in 400 with short names in 1 GB.

**2. A run of markers with no other events takes nine times the disk that its data needs.** At time 1700000000, register `m0` to `m9999` with `128 512000 4 100`. Start `j0` to `j99999` with `8 4000 0`, job i on machine i mod 10,000 and in group i mod 200. Then send a `PERIOD` for each of the next 400 hours, reading each statement. I ran it with `STET_MEMORY=1G`.
- Right: a data folder of about 1 GB. It's 1.3 GB if 5,000 jobs also stop and 5,000 start before each marker, which is more data.
- Got: 8.5 GB, growing by 28 MB with each marker, and no smaller after 15 idle minutes. The log gives no warning. After a clean stop, the next start took 28 s, against 0.5 s, and brought it down to 0.95 GB. Bug 1's stream reached 20 GB in 200 markers.
- With 10,000 jobs it didn't happen in 4,000 markers.

**3. A small one: a connection that has asked STATUS and waited can still get `ERR maybe_repeat`.** Wait for each reply. A sends `MACHINE 0 m 10 1000 0 10` and `START 0 a bio m 1 0 0`. B signs in and sends `RESIZE 10 a 2 0 0`. A sends `STATUS`, `HISTORY m`, `STATUS` and `RESIZE 10 a 3 0 0`.
- Right: `OK 0`. By NOTES.md, A has missed nothing since it asked STATUS. Only one "straight after an accepted event" doesn't count, and the second one isn't.
- Got: `ERR maybe_repeat`. After another `STATUS` and a `RESUME`, it's accepted. It errs on the safe side, so it may be the note that's wrong.

### For the owner to decide
- **A client that pauses in the middle of a line is cut off with no `ERR`.** NOTES.md allows 30 seconds to finish a line. I sent `STOP 1` with no newline, and the connection closed after 30 s. A quiet stream that's piped through a program that buffers its output in blocks would do the same, so the sender has to flush each line. README.md doesn't mention the limit.
- **A blank line closes the connection,** with `ERR unknown_command`. So does `START 20 j café m 1 0 0` in Latin-1, which in UTF-8 gets `ERR bad_name` and only halts.
