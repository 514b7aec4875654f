# Reviews

## 2027-01-07, at 3814c82
Three bugs, none in the charging arithmetic or in WAIVE.

### What I tried
All of it was on the built server, and went right except as listed below.
- 370,000 random requests of every kind, against my own model in exact fractions, across kills and restarts. They had ties, same-second events, the largest sizes and rates, and names that begin other names.
- Data from five older builds, each alone and then all in turn, carried on by this one.
- Strangers, malformed and unfinished lines, half-closed and silent connections, and carrying on from STATUS after 370 broken connections and 165 kills.
- A second server through a link, the data folder replaced in use, and its files cut, altered or removed.
- 10,000 machines and 100,000 jobs in 1 GB, with changes, waivers, and 16 readers during a marker.

### Bugs
**1. Carrying on from STATUS can count an event twice, and bill wrongly with no warning.** Send `MACHINE 0 m 10 1000 0 10` and `START 0 a bio m 1 0 0`. The next two events are `RESIZE 10 a 10 0 0` and `RESIZE 10 a 2 0 0`.
1. Connection A sends `AUTH` and the first RESIZE together, without waiting, as README.md's example does. It breaks while they're still on their way. (To stage that, open A and hold its lines back.)
2. Connection B signs in, asks `STATUS` and waits for `events=2`. It sends both RESIZEs, and both get `OK 0`.
3. A's two lines arrive.
4. B sends `STOP 1010 a`.

- Right: A's RESIZE is refused, the bill has `total=2010`, and STATUS has `events=5`. NOTES.md's rule 9 promises this client that each event counts once, and README.md allows for an old connection's events still arriving.
- Got: A's RESIZE gets `OK 0`, the bill has **`total=10010`**, and STATUS has `events=6`. B sees no error. With `DOWN 10 m` and `UP 10 m` as the two events, the machine stays down, and the job pays 10 in place of 1010.
- It also happens with nothing held back. Reconnecting at once on the loopback address counted the RESIZE twice in 48 of 12,500 tries. That depends on timing: a slightly different loop never hit it.
- If A had waited for the answer to `AUTH`, the bill is right, unless its late lines are `STATUS` and then the RESIZE. That gives 10010 too.

**2. A round of reports takes a minute and writes 15 GB, unless it's sorted by machine.** Register 100 machines as `MACHINE 0 mK 1024 1000000 0 100`. Start 100,000 jobs of size `1 100 0`, with job i on machine i mod 100. Then report each job's unchanged size in order of i, as a scheduler that lists its jobs by number would.

| Job names | In order of job | The same lines, sorted by machine |
|-|-|-|
| 64 characters | 55 to 75 s, 15 GB written | 2 s, 0.3 GB |
| UUIDs | 40 to 49 s, 10 GB | 2 s, 0.2 GB |
| `j0` to `j99999` | 8 to 12 s, 2.8 GB | 1 s, 0.04 GB |

- Right: a few seconds in either order. It's under 10 MB of input, it's within the limits, and README.md says to send as many reports as you like.
- Got: the times above. With long names, a scheduler that reports every minute takes up all of the server's time, or falls behind. STARTs and WAIVEs in that order took 26 s and 36 s, against 3 s each. With 100 jobs on each of 1,000 machines and short names, a round took only 3 s.

**3. At the limits, a backlog that README.md allows runs out of the 1 GB that it advises.** Run with `STET_MEMORY=1G`. Register 10,000 machines, and start 10 jobs on each, each in its own group. Use 64-character names and the largest sizes. Then send 2,400,000 lines (236 MiB) at times 1, 2, 3 and so on, reading the replies as they come. Every 600,000th line, from the first, is a `PERIOD`, and the rest report one job's size.
- Right: all are accepted, as they are with no memory limit, or with half as many lines. README.md allows 256 MiB ahead of the replies, and says to allow 1 GB.
- Got: the connection is reset at the second marker, and the log says that memory ran out. Carrying on from STATUS was reset once more, and then finished. No event was lost. Even with no backlog it peaked at about 620 MB, where README.md says 580.

### For the owner to decide
- **A waived job's `due` can be negative, though the ticket says `due=0`.** This is NOTES.md's open question. `MACHINE 0 m 10 1000 0 10`, `START 0 a bio m 5 100 0`, `PERIOD 100` and `WAIVE 110 a` give `total=0 due=-500 waived=550`. The next statement has `GROUP bio total=0 due=-500`. The money adds up, but only if whatever debits the dues can take a negative one.
- **A refund can be missing from the statements.** In that stream, send `WAIVE 100 a` instead, and then `START 100 b bio m 5 0 0` and `PERIOD 200`. The statement has b's `due=500`, and no line for bio or for a's 500 back. NOTES.md says so, but a group can't check its debit without the bill.
- **After a crash, a journal that's cut short opens without events that got `OK`.** I killed the server at 120,001 events, and cut state.1 in half, as an unfinished copy would. It started with 60,062, and its log only mentioned removing 6,500 bytes. After a clean stop, the same cut is refused. README.md says to take a backup, and not how: stop the server cleanly first, and check STATUS after a restore.
- **Rounding can add one credit.** `MACHINE 0 m 1 999999937 0 1`, `START 0 a g m 0 666666626 0` and `STOP 1749999889 a` bill 1,166,666,595, where the exact charge is a hair less. That's as NOTES.md says.
- Two gaps that you've already accepted still cost money: `DOWN 10 m`, `UP 10 m` and a repeated `DOWN 10 m` leave the machine down, and a job that's stopped by mistake can't be waived.
