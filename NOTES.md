# Notes

## Open questions
None.

## Rules that always hold
1. A machine's job charges, idle time and outage time add up to exactly its full cost, in whole credits, and none of the three is negative.
2. Each second is charged at the machine's size and rate in that second. So its cost is each rate in its history times the seconds that it was in force, and nothing once it's retired. No CHANGE or RETIRE alters a charge for earlier time.
3. No job is charged for time when its machine was down.
4. A job pays for its largest share of processors, memory or accelerators, unless it's waived, and never for more.
5. A waived job costs its group nothing. Waiving it, in place of stopping it, changes no machine's cost or outage time, and no other job's charge, even where it crowded that job.
6. Adding period markers never changes a job's total charge.
7. Reporting a job's unchanged size, or a machine's unchanged size and rate, changes no bill, item, statement or history, however often it's done.
8. Nobody is charged twice. A job's interim and final charges add up to its total. A client that carries on from STATUS, as README.md says, has each event counted once, including reports, however late its old connection's lines arrive. Sending an event again adds nothing, except that a RESIZE, CHANGE, DOWN or UP in the latest event's second that makes sense where it stands is a new event, unless it gets `ERR maybe_repeat`.
9. An event that got `OK` is never lost, one that was refused changes nothing, and no saved bill or statement changes.
10. No event is accepted more than 300 seconds ahead of the server's clock.
11. Only the administrator can send events or read charges.
12. A stream that's within README.md's limits is accepted, in the memory that README.md advises.

## Other rules
Events:
- Events at the same time take effect in the order that they're sent.
- A job may start, resize or stop during an outage. One that runs through it is charged again once the machine is up.
- A job of size zero is free.
- A RESIZE that changes any of the three numbers begins an item and counts toward the job's 10,000, even if the largest share stays the same.
- A job that was stopped can't be waived afterwards.
- If the latest saved event is more than 300 seconds ahead of the clock, the data still opens and can be read. Every new event is then out of order or in the future, until the clock is within 300 seconds of it.

Refusals:
- An event with several faults is told of one. `in_the_future` comes first, then `out_of_order`, and then a START whose job's name is taken. `machine_retired` comes where `no_such_machine` would. A RESIZE or a CHANGE that's past its 10,000, and also leaves a job too large, gets `job_too_large`.
- From a connection that has missed events, a RESIZE gets `ERR maybe_repeat` if it's in the latest event's second, and its job has already had a RESIZE in that second, even a report. So does its CHANGE, if the machine has already had a CHANGE in that second. An event for a retired machine never gets it.

Bills:
- A JOB line's `rate` is the one at the job's START, even if a CHANGE follows in the same second.
- A size that lasted no time gets no item. If two shares tie, the item names processors before memory, and memory before accelerators.
- An item's credits are the difference between two rounded totals, so it may include a fraction carried from the item before.
- A total that's less than 10⁻⁸ short of a whole credit may be billed as that credit, since each second's price is rounded up.

Statements:
- The first period begins at time 0.
- A statement lists machines and groups by name, with capitals first, and each machine's jobs in the order that they started.
- A machine's `idle` includes its running jobs' fractions of a credit, so it can fall by a few credits from one statement to the next. Its `jobs` can fall too, when a job that an earlier statement counted is waived.
- A group whose new charges exactly cancel what it's given back has no line on that statement.
- Bills, statements and machines' histories are kept for ever.
