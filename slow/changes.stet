// Gives a full machine all of its 10,000 changes, which ends ten million items. It takes about two
// minutes and 3 GB of disk, so it isn't in test/. README.md says how to run it.
import ../test/support/loads { largest, name, rate, use_up_resizes }
import ../test/support/server { check, sum, with_server }

fn main() {
  with_server(patience: 10m, client => {
    _ = client.ask("MACHINE 0 m {largest} {rate}")
    _ = client.stream(1_000, i => "START 0 {name("j", i)} g m {largest}")
    _ = client.stream(10_000, i => "CHANGE {i + 1} m {largest} {rate - (i + 1) % 2 * 1_000}")
    use_up_resizes(edit client, name("j", 0), 10_000)

    // Each job has a thousandth of the machine throughout.
    for i in 0..1_000 {
      bill = client.ask("STOP 30000 {name("j", i)}")
      check(bill.size == 1 + if i == 0 { 20_001 } else { 10_001 }, "a bill's size")
      check(sum(bill, "ITEM", "credits") == rate * 30 - 5_000, "a bill's items")
    }
  })
}
