// The requests that only read, and the words of their replies.
import ./jobs { Bill, Item }
import ./protocol { Query }
import ./rejection { Rejection }
import ./resources { largest_share }
import ./state { State }
import ./units { Name }

// Returns the reply, which is "OK n" and then n lines.
pub fn answer(state: State, query: Query) -> Text {
  lines: List<Text> = match query {
    :status => ["STATUS time={state.now} events={state.event_count}"]
    :bill(job) => bill_lines(state, job)
  }

  var reply = "OK {lines.size}\n"
  for line in lines { reply.add("{line}\n") }
  reply
}

fn bill_lines(state: State, job: Name) -> List<Text> {
  if state.running.has(job) { fail Rejection.job_running }
  bill = state.bills.get(job) else fail Rejection.no_such_job

  var lines: List<Text> = [
    "JOB {job} group={bill.group} machine={bill.machine} rate={bill.rate}"
      + " from={bill.started} to={bill.stopped} total={bill.total}",
  ]
  for item in state.items.all().under(job).values() { lines.push(item_line(bill, item)) }
  lines
}

fn item_line(bill: Bill, item: Item) -> Text {
  if not item.size.fits(bill.capacity) { panic("a job fits its machine") }
  largest = largest_share(item.size, bill.capacity).resource
  "ITEM from={item.from} to={item.to}"
    + " {largest.name}={item.size.amount(largest)}/{bill.capacity.amount(largest)}"
    + " down={item.down_seconds} crowded={item.crowded_seconds} credits={item.credits}"
}
