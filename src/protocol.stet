// Parses a line into a request. README.md lists the commands.
import ./events { Action, Event }
import ./machines { Terms }
import ./rejection { Rejection }
import ./resources { Accelerators, Capacity, Memory, Processors, Resources }
import ./units { Name, Rate, Time }

pub type Request = event(Event) | query(Query) | resume

pub type Query = status | bill(job: Name) | statement(time: Time) | history(machine: Name)

// The query whose answer is the reply to this event, if it has more to say than OK.
pub fn query_after(event: Event) -> Query? {
  match event.action {
    :stop(job, _) => :bill(job)
    :period => :statement(event.time)
    :add_machine(_, _)
      | :change(_, _)
      | :retire(_)
      | :start(_, _, _, _)
      | :resize(_, _)
      | :down(_)
      | :up(_) => none
  }
}

pub fn parse(line: [u8]) -> Request {
  text = line.utf8() else fail Rejection.unknown_command
  match text.words().list()[..] {
    ["MACHINE", time, machine, processors, memory, accelerators, rate] => {
      (name, terms) = parse_machine(machine, processors, memory, accelerators, rate)
      event_at(time, :add_machine(name, terms))
    }
    ["CHANGE", time, machine, processors, memory, accelerators, rate] => {
      (name, terms) = parse_machine(machine, processors, memory, accelerators, rate)
      event_at(time, :change(name, terms))
    }
    ["RETIRE", time, machine] => event_at(time, :retire(parse_name(machine)))
    ["START", time, job, group, machine, processors, memory, accelerators] => {
      size = parse_resources(processors, memory, accelerators)
      event_at(time, :start(parse_name(job), parse_name(group), parse_name(machine), size))
    }
    ["RESIZE", time, job, processors, memory, accelerators] =>
      event_at(time, :resize(parse_name(job), parse_resources(processors, memory, accelerators)))
    ["STOP", time, job] => event_at(time, :stop(parse_name(job), :charged))
    ["WAIVE", time, job] => event_at(time, :stop(parse_name(job), :waived))
    ["DOWN", time, machine] => event_at(time, :down(parse_name(machine)))
    ["UP", time, machine] => event_at(time, :up(parse_name(machine)))
    ["PERIOD", time] => event_at(time, :period)
    ["STATEMENT", time] => :query(:statement(parse_time(time)))
    ["BILL", job] => :query(:bill(parse_name(job)))
    ["HISTORY", machine] => :query(:history(parse_name(machine)))
    ["RESUME"] => :resume
    ["STATUS"] => :query(:status)
    [word, ..] if is_command(word) => fail Rejection.wrong_arguments
    else => fail Rejection.unknown_command
  }
}

fn is_command(word: Str) -> Bool {
  word is "MACHINE" | "START" | "RESIZE" | "STOP" | "DOWN" | "UP" | "PERIOD" | "STATEMENT" | "BILL"
    | "STATUS" | "RESUME" | "CHANGE" | "RETIRE" | "HISTORY" | "WAIVE"
}

fn event_at(time: Str, take action: Action) -> Request {
  :event(Event { time: parse_time(time), action })
}

fn parse_time(word: Str) -> Time { Time.of(parse_number(word)) else fail Rejection.bad_number }

fn parse_resources(processors: Str, memory: Str, accelerators: Str) -> Resources {
  Resources {
    processors: Processors.of(parse_number(processors)) else fail Rejection.bad_number,
    memory: Memory.of(parse_number(memory)) else fail Rejection.bad_number,
    accelerators: Accelerators.of(parse_number(accelerators)) else fail Rejection.bad_number,
  }
}

// The name is read here too, since a line with several faults is told of the size, then the name,
// and then the rate.
fn parse_machine(
  name: Str,
  processors: Str,
  memory: Str,
  accelerators: Str,
  rate: Str,
) -> (Name, Terms) {
  capacity = parse_capacity(processors, memory, accelerators)
  (parse_name(name), Terms { capacity, rate: parse_rate(rate) })
}

fn parse_capacity(processors: Str, memory: Str, accelerators: Str) -> Capacity {
  Capacity.of(parse_resources(processors, memory, accelerators)) else fail Rejection.bad_number
}

fn parse_rate(word: Str) -> Rate { Rate.of(parse_number(word)) else fail Rejection.bad_number }

fn parse_number(word: Str) -> Int { word.parse_digits(10) else fail Rejection.bad_number }

fn parse_name(word: Str) -> Name { Name.of(word) else fail Rejection.bad_name }
