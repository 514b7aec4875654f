fn rejection(line: [u8]) -> Rejection? {
  _ = parse(line) catch reason { return reason }
  none
}

test "a line that's malformed or out of range is told why" {
  expect rejection("") == :unknown_command
  expect rejection("status") == :unknown_command
  expect rejection([0xff]) == :unknown_command
  expect rejection("STATUS now") == :wrong_arguments
  expect rejection("MACHINE 0 m 1 1 0") == :wrong_arguments
  expect rejection("CHANGE 0 m 1 1 0") == :wrong_arguments
  expect rejection("RETIRE m") == :wrong_arguments
  expect rejection("WAIVE j") == :wrong_arguments
  expect rejection("HISTORY 0 m") == :wrong_arguments
  expect rejection("MACHINE 0 a=b 1 1 0 1") == :bad_name
  expect rejection("MACHINE 0 {"m".repeat(65)} 1 1 0 1") == :bad_name
  for arguments in [
    "-1 m 1 1 0 1",
    "10000000001 m 1 1 0 1",
    "0 m 0 1 0 1",
    "0 m 1 0 0 1",
    "0 m 100001 1 0 1",
    "0 m 1 1000000001 0 1",
    "0 m 1 1 10001 1",
    "0 m 1 1 0 100000001",
    "0 m 1 1 0 1.5",
    "0 m 1 1 0 99999999999999999999",
  ] {
    expect rejection("MACHINE {arguments}") == :bad_number
    expect rejection("CHANGE {arguments}") == :bad_number
  }
}

test "a machine's line with several faults is told of its size, then its name, then the rest" {
  command = each("MACHINE", "CHANGE")
  expect rejection("{command} 0 a=b 0 1 0 1") == :bad_number
  expect rejection("{command} x a=b 1 1 0 x") == :bad_name
}

test "every command is known, even with the wrong number of arguments" {
  commands = "MACHINE CHANGE RETIRE START RESIZE STOP WAIVE DOWN UP PERIOD"
    + " BILL STATEMENT HISTORY STATUS RESUME"
  for command in commands.words() {
    expect rejection("{command} 1 1 1 1 1 1 1 1") == :wrong_arguments
  }
}

expect rejection("MACHINE 10000000000 {"m".repeat(64)} 100000 1000000000 10000 100000000") is none
expect rejection("  MACHINE\t0  Gpu-1.a_b:c@d+e 1 1 0 0 ") is none
