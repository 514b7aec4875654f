# Notes

## Open questions
None.

## Rules that always hold
1. A machine's job charges, idle time and outage time add up to exactly its full cost, in whole credits, and none of the three is negative. Its cost is each rate in its history times the seconds that it was in force, and nothing once it's retired.
2. No job is charged for time when its machine was down.
3. Adding period markers never changes a job's total charge.
4. A job pays for its largest share of processors, memory or accelerators, unless it's waived, and never for more.
5. Nobody is charged twice: a job's interim and final charges add up to its total, and sending an event again adds nothing, with one limit. There are no serial numbers, so a RESIZE, CHANGE, DOWN or UP in the latest event's second that makes sense where it stands is a new event, unless it gets `ERR maybe_repeat`.
6. An event that got `OK` is never lost, one that was refused changes nothing, and no saved bill or statement changes.
7. Only the administrator can send events or read charges.
8. Reporting a job's unchanged size, however often, changes no bill, item or statement.
9. A client that carries on from STATUS after a broken connection, as README.md says, has each event counted once, including reports of a job or a machine, however late its old connection's lines arrive.
10. No event is accepted more than 300 seconds ahead of the server's clock.
11. Each second is charged at the machine's size and rate in that second. No CHANGE or RETIRE alters a charge for earlier time.
12. Reporting a machine's unchanged size and rate, however often, changes no bill, statement or history.
13. A waived job costs its group nothing.
14. Waiving a job, in place of stopping it, changes no other job's charge, and no machine's cost or outage time.
15. A stream that's within README.md's limits is accepted, in the memory that README.md advises.

## Other rules
- One client sends all the events, including the markers, and any others only read. The server doesn't enforce that.
- An accepted event can't be corrected, so a job that was stopped can't be waived afterwards.
- A waived job's credits are idle time, including any that an earlier statement counted as job charges. That statement stands, so a machine's `jobs` and a group's `total` can fall from one statement to the next.
- A waived job still counts toward crowding for the time that it ran.
- A group whose new charges exactly cancel what it's given back has no line on that statement.
- A JOB line's `rate` is the one at the job's START, even if a CHANGE follows in the same second.
- A CHANGE that's both too small for a job and past the machine's 10,000 gets `ERR job_too_large`, as a RESIZE does.
- `ERR machine_retired` comes where `ERR no_such_machine` would. So an event that's out of order, or a START whose job's name is taken, is told that instead.
- A machine that was registered again under a new name, to change its rate, is still two machines. Retiring the old name stops its cost from then on, and takes back none.
- If the jobs' largest shares add up to more than the machine, they're scaled down in proportion.
- Jobs stay through an outage, uncharged, and are charged again once the machine is up.
- Events at the same time take effect in the order that they're sent. A marker has to be later than the last one, and the first period begins at time 0.
- If the latest saved event is more than 300 seconds ahead of the clock, the data still opens and can be read. Every new event is then out of order or in the future, until the clock is within 300 seconds of it.
- From a connection that has missed events, a RESIZE gets `ERR maybe_repeat` if it's in the latest event's second, and its job has already had a RESIZE in that second, even a report. So does its CHANGE, if the machine has already had a CHANGE in that second. An event for a retired machine never gets it.
- A RESIZE that changes any of the three numbers begins an item and counts toward the job's 10,000, even if the largest share stays the same.
- A report that an older version saved as a resize keeps its item, and still counts. If that has used up a job's resizes, stop the job and start it again under a new name.
- A job runs on one machine. It's refused if it alone is larger than the machine, but jobs may together ask for more than there is, which counts as crowding.
- A job may start, resize or stop during an outage. A job of size zero is free.
- A size that lasted no time gets no item. If two shares tie, the item names processors before memory, and memory before accelerators.
- A second's price is rounded up to 10⁻¹⁸ of a credit. So a total that's less than 10⁻⁸ short of a whole credit may be billed as that credit.
- An item's credits are the difference between two rounded totals, so it may include a fraction carried from the item before.
- A job's total is rounded down once. A machine's idle total includes its running jobs' fractions of a credit, so it can fall by a few credits from one statement to the next.
- A statement lists machines and groups by name, and each machine's jobs in the order that they started.
- Bills, statements and machines' histories are kept for ever.
- A client that has signed in may stay silent for any time, but has 30 seconds to finish a line. After that, it's cut off with no `ERR`.
- A blank line, or one that isn't UTF-8, gets `ERR unknown_command`.
