// Starting and stopping the server. What goes on in between is tested in scenes/, by subject.
import server/scenarios { checkpoint, send_sigterm }
import ./scenes/helpers { connect, heard_by }

pub fn with_server(scenario: fn()) {
  scenarios.run(main, settings: ["--listen", "127.0.0.1:8090"], scenario)
}

test "a shutdown doesn't wait for an idle client" with scenarios {
  with_server(() => {
    connect("ann")
    since = checkpoint()
    send_sigterm()
    expect since.exit_codes() == [0]
    elapsed_ms = checkpoint().at - since.at
    expect elapsed_ms < 1000
    expect heard_by("ann") == "The server is shutting down.\n"
  })
}
