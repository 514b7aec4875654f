// Starting and stopping the server. The other tests that run main are in scenes/, by topic.
import server/scenarios { checkpoint, send_sigterm }
import ./scenes/helpers { send, with_server }

with scenarios

test "a shutdown doesn't wait for an idle client" {
  with_server(() => {
    expect send("admin", "MACHINE 0 m 1 1 0 1") == "OK 0"
    since = checkpoint()
    send_sigterm()
    expect since.exit_codes() == [0]
    elapsed_ms = checkpoint().at - since.at
    expect elapsed_ms < 1000
  })
}
