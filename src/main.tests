// Starting and stopping the server. The other scenes are in scenes/, by subject.
import server/scenarios { checkpoint, run_command, send_sigterm }
import ./scenes/helpers { is_closed, send, with_server }

test "the server won't start without a key and an address" with scenarios {
  (arguments, missing) = each(
    ("--listen 127.0.0.1:8090", "HOST_KEY"),
    ("HOST_KEY= --listen 127.0.0.1:8090", "HOST_KEY"),
    ("HOST_KEY=sesame", "--listen"),
  )

  scenarios.run(main, autostart: false, () => {
    ended = run_command(arguments)
    expect ended.exit_code == 2 and ended.stderr.contains(missing)
  })
}

test "a shutdown doesn't wait for an idle client" with scenarios {
  with_server(() => {
    _ = send("ann", "join Ann\n")
    since = checkpoint()
    send_sigterm()
    expect since.exit_codes() == [0]
    expect checkpoint().at - since.at < 3000
    expect is_closed("ann")
  })
}
