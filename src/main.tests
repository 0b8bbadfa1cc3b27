// Starting and stopping the server. What goes on in between is tested in scenes/, by subject.
import server/scenarios { checkpoint, run_command, send_sigterm, write_bytes_until }
import ./scenes/helpers { connect, heard_by, send, start_game }

pub fn with_server(scenario: fn()) {
  scenarios.run(main, settings: ["--listen", "127.0.0.1:8090"], scenario)
}

test "without an address to listen on, the program says why and exits with 2" with scenarios {
  scenarios.run(main, autostart: false, () => {
    ran = run_command(each("", "--listen nowhere"))
    expect ran.exit_code == 2 and ran.stderr.contains("--listen") and ran.stdout == ""
  })
}

test "if its port is in use, the program says so and exits with 1" with scenarios {
  with_server(() => {
    ran = run_command("--listen 127.0.0.1:8090")
    expect ran.exit_code == 1 and ran.stderr.contains("in use") and ran.stdout == ""
  })
}

test "a shutdown doesn't wait for an idle client" with scenarios {
  with_server(() => {
    connect("ann")
    since = checkpoint()
    send_sigterm()
    expect since.exit_codes() == [0]
    elapsed_ms = checkpoint().at - since.at
    expect elapsed_ms < 1000
    expect heard_by("ann") == "The server is shutting down.\n"
  })
}

test "a shutdown doesn't wait for a game, and its people are told last of all" with scenarios {
  with_server(() => {
    _ = start_game(seconds: 10, before_start: () => {
      _ = send("ann", "bot hard\n")
      _ = heard_by("bob")
    })

    since = checkpoint()
    send_sigterm()
    expect since.exit_codes() == [0] and checkpoint().at - since.at < 1000
    for name in ["ann", "bob"] {
      last = write_bytes_until(name, "", 1s, _ => false)
      expect last.bytes().ends_with("The server is shutting down.\n") and last.is_closed()
    }
  })
}
