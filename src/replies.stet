// The words of every reply. Each is "OK n" and then n lines, or "ERR" and a reason.
import ./jobs { Bill, Item }
import ./machines { Terms }
import ./protocol { Query }
import ./rejection { Rejection }
import ./resources { largest_share }
import ./state { State }
import ./statements { Line }
import ./units { Name, Time }

pub const ok = "OK 0\n"

// These are about the connection, and not a request. Each is the last thing that it's sent.
pub const unauthorized = "ERR unauthorized\n"
pub const unavailable = "ERR unavailable\n"
pub const line_too_long = "ERR line_too_long\n"

pub fn refusal(reason: Rejection) -> Text { "ERR {reason.name}\n" }

pub fn answer(state: State, query: Query) -> Text {
  lines: List<Text> = match query {
    :status => ["STATUS time={state.now} events={state.event_count} marker={state.last_marker}"]
    :bill(job) => bill_lines(state, job)
    :statement(time) => statement_lines(state, time)
    :history(machine) => history_lines(state, machine)
  }

  var reply = "OK {lines.size}\n"
  for line in lines { reply.add("{line}\n") }
  reply
}

fn bill_lines(state: State, job: Name) -> List<Text> {
  if state.running.has(job) { fail Rejection.job_running }
  bill = state.bills.get(job) else fail Rejection.no_such_job

  var lines: List<Text> = [
    "JOB {job} group={bill.group} machine={bill.machine} rate={bill.rate}"
      + " from={bill.started} to={bill.stopped} total={bill.charge.total} due={bill.charge.due}"
      + if bill.waived is some(credits) { " waived={credits}" } else { "" },
  ]
  for item in state.items.all().under(job).values() { lines.push(item_line(bill, item)) }
  lines
}

fn item_line(bill: Bill, item: Item) -> Text {
  Terms { capacity, rate } = (item.terms else Terms { capacity: bill.capacity, rate: bill.rate })
  if not item.size.fits(capacity) { panic("a job fits its machine") }
  largest = largest_share(item.size, capacity).resource
  "ITEM from={item.from} to={item.to}"
    + " {largest.name}={item.size.amount(largest)}/{capacity.amount(largest)}"
    + " down={item.down_seconds} crowded={item.crowded_seconds} credits={item.credits}"
    + if rate == bill.rate { "" } else { " rate={rate}" }
}

fn statement_lines(state: State, time: Time) -> List<Text> {
  var lines = state.old_statements.all().under(time).map(row => statement_line(row.value()))
  for page in state.pages.all().under(time) { lines.append(page.value().lines.map(statement_line)) }
  if lines.is_empty() { fail Rejection.no_such_period }
  lines
}

fn statement_line(line: Line) -> Text {
  match line {
    :period(from, to) => "PERIOD from={from} to={to}"
    :machine(name, totals) => "MACHINE {name} cost={totals.cost} jobs={totals.jobs}"
      + " idle={totals.idle} outage={totals.outage}"
      + if totals.retired is some(time) { " retired={time}" } else { "" }
    :interim(job, group, machine, charge) =>
      "INTERIM {job} group={group} machine={machine} total={charge.total} due={charge.due}"
    :group(name, account) => "GROUP {name} total={account.total} due={account.due}"
  }
}

fn history_lines(state: State, name: Name) -> List<Text> {
  machine = state.machines.get(name) else fail Rejection.no_such_machine
  var lines =
    state.history.all().under(name).values().map(past => terms_line(past.from, past.terms))
  lines.push(terms_line(machine.terms_since, machine.terms()))
  if machine.retired is some(time) { lines.push("RETIRED from={time}") }
  lines
}

fn terms_line(from: Time, terms: Terms) -> Text {
  Terms { capacity, rate } = terms
  "TERMS from={from} processors={capacity.processors} memory={capacity.memory}"
    + " accelerators={capacity.accelerators} rate={rate}"
}
