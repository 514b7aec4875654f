// Starting and stopping the server. The other tests that run main are in scenes/, by topic.
import server/scenarios { checkpoint, run_command, send_sigterm }
import ./scenes/helpers { expect_accepted, send, sign_in, token, with_server }

with scenarios

test "the server doesn't start without tokens" {
  scenarios.run(main, autostart: false, () => {
    expect run_command("--listen 127.0.0.1:8090").exit_code == 2
  })
}

test "a second server can't open the same data, and the first goes on for each of its tokens" {
  bobs_token = "fedcba9876543210fedcba9876543210"
  settings = ["--listen", "127.0.0.1:8090", "ADMIN_TOKENS=ann:{token},bob:{bobs_token}"]
  scenarios.run(main, settings: settings, () => {
    sign_in("ann")
    expect_accepted("ann", ["MACHINE 0 m 10 1000 0 10"])
    expect run_command("--listen 127.0.0.1:8091 --data data").exit_code == 3
    expect send("bob", "AUTH {bobs_token}\nSTATUS") == "OK 0\nOK 1\nSTATUS time=0 events=1 marker=0"
  })
}

test "a shutdown doesn't wait for an idle client" {
  with_server(() => {
    expect send("admin", "MACHINE 0 m 1 1 0 1") == "OK 0"
    since = checkpoint()
    send_sigterm()
    expect since.exit_codes() == [0]
    elapsed_ms = checkpoint().at - since.at
    expect elapsed_ms < 1000
  })
}
