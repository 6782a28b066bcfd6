// Starting and stopping the server. The other scenes are in scenes/, by subject.
import server/scenarios { checkpoint, send_sigterm }
import ./scenes/helpers { is_closed, send, with_server }

test "a shutdown doesn't wait for an idle client" with scenarios {
  with_server(() => {
    _ = send("ann", "join Ann\n")
    since = checkpoint()
    send_sigterm()
    expect since.exit_codes() == [0]
    expect checkpoint().at - since.at < 3000
    expect is_closed("ann")
  })
}
