// Parses a line into a request. README.md lists the commands.
import ./events { Action, Event }
import ./machines { Terms }
import ./rejection { Rejection }
import ./resources { Accelerators, Capacity, Memory, Processors, Resources }
import ./units { Name, Rate, Time }

pub type Request = event(Event) | query(Query) | resume

pub type Query = status | bill(job: Name) | statement(time: Time) | history(machine: Name)

// The query whose answer is the reply to this event, if it has more to say than OK.
pub fn query_after(event: Event) -> Query? {
  match event.action {
    :stop(job, _) => :bill(job)
    :period => :statement(event.time)
    :add_machine(_, _)
      | :change(_, _)
      | :retire(_)
      | :start(_, _, _, _)
      | :resize(_, _)
      | :down(_)
      | :up(_) => none
  }
}

// A line with several faults is told of the first that's read, so the order in each arm matters.
pub fn parse(line: [u8]) -> Request {
  text = line.utf8() else fail Rejection.unknown_command
  words = text.words().list()
  if words.is_empty() { fail Rejection.unknown_command }
  arguments = words[1..]
  match words[0] {
    "MACHINE" => event_with_terms(arguments, (machine, terms) => :add_machine(machine, terms))
    "CHANGE" => event_with_terms(arguments, (machine, terms) => :change(machine, terms))
    "RETIRE" => event_with_name(arguments, machine => :retire(machine))
    "START" => {
      [time, job, group, machine, processors, memory, accelerators] =
        arguments else fail Rejection.wrong_arguments
      size = parse_resources(processors, memory, accelerators)
      event_at(time, :start(parse_name(job), parse_name(group), parse_name(machine), size))
    }
    "RESIZE" => {
      [time, job, processors, memory, accelerators] = arguments else fail Rejection.wrong_arguments
      event_at(time, :resize(parse_name(job), parse_resources(processors, memory, accelerators)))
    }
    "STOP" => event_with_name(arguments, job => :stop(job, :charged))
    "WAIVE" => event_with_name(arguments, job => :stop(job, :waived))
    "DOWN" => event_with_name(arguments, machine => :down(machine))
    "UP" => event_with_name(arguments, machine => :up(machine))
    "PERIOD" => event_at(only(arguments), :period)
    "BILL" => :query(:bill(parse_name(only(arguments))))
    "STATEMENT" => :query(:statement(parse_time(only(arguments))))
    "HISTORY" => :query(:history(parse_name(only(arguments))))
    "STATUS" => without_arguments(arguments, :query(:status))
    "RESUME" => without_arguments(arguments, :resume)
    else => fail Rejection.unknown_command
  }
}

// ## A command's arguments

fn only(arguments: [Str]) -> Str {
  [argument] = arguments else fail Rejection.wrong_arguments
  argument
}

fn without_arguments(arguments: [Str], take request: Request) -> Request {
  if not arguments.is_empty() { fail Rejection.wrong_arguments }
  request
}

fn event_with_name(arguments: [Str], action: fn(take Name) -> Action) -> Request {
  [time, name] = arguments else fail Rejection.wrong_arguments
  event_at(time, action(parse_name(name)))
}

fn event_with_terms(arguments: [Str], action: fn(take Name, Terms) -> Action) -> Request {
  [time, machine, processors, memory, accelerators, rate] =
    arguments else fail Rejection.wrong_arguments
  capacity = parse_capacity(processors, memory, accelerators)
  event_at(time, action(parse_name(machine), Terms { capacity, rate: parse_rate(rate) }))
}

fn event_at(time: Str, take action: Action) -> Request {
  :event(Event { time: parse_time(time), action })
}

// ## Single values

fn parse_time(word: Str) -> Time { Time.of(parse_number(word)) else fail Rejection.bad_number }

fn parse_resources(processors: Str, memory: Str, accelerators: Str) -> Resources {
  Resources {
    processors: Processors.of(parse_number(processors)) else fail Rejection.bad_number,
    memory: Memory.of(parse_number(memory)) else fail Rejection.bad_number,
    accelerators: Accelerators.of(parse_number(accelerators)) else fail Rejection.bad_number,
  }
}

fn parse_capacity(processors: Str, memory: Str, accelerators: Str) -> Capacity {
  Capacity.of(parse_resources(processors, memory, accelerators)) else fail Rejection.bad_number
}

fn parse_rate(word: Str) -> Rate { Rate.of(parse_number(word)) else fail Rejection.bad_number }

fn parse_number(word: Str) -> Int { word.parse_digits(10) else fail Rejection.bad_number }

fn parse_name(word: Str) -> Name { Name.of(word) else fail Rejection.bad_name }
