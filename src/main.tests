// These tests run the real main on a simulated network and clock, so a wait takes no time and a
// race can be repeated.
import server/scenarios { checkpoint, send_sigterm, write_bytes }

fn with_server(scenario: fn()) {
  scenarios.run(main, settings: ["--listen", "127.0.0.1:8090"], scenario)
}

// Sends text on the named connection, which stays open, and returns what arrives within a second.
fn send(connection: Str, text: Str) -> Text {
  write_bytes(connection, text, 1s).bytes().utf8_lossy()
}

fn receive(connection: Str) -> Text { send(connection, "") }

test "a visitor is greeted, may mistype, and can quit" with scenarios {
  with_server(() => {
    expect receive("ann").starts_with("Welcome to Doughnut into Mug.")
    expect send("ann", "dance\n").starts_with("Refused: that isn't a command")
    expect send("ann", "\n") == ""
    expect send("ann", " LOOK \r\n").count("#") == 24

    reply = write_bytes("ann", "quit\n", 1s)
    expect reply.bytes() == "Goodbye.\n"
    expect reply.is_closed()
  })
}

test "anyone may read the help and study the deck" with scenarios {
  with_server(() => {
    expect send("ann", "help\n").contains("card NAME")
    expect send("ann", "cards\n").contains("medium: mug, needle, basket, hanger\n")
    expect send("ann", "card mug\n").contains("2 # # # . . . .    2 # . # . . # .\n")
    expect send("ann", "card spoon\n").starts_with("Refused: there's no such card")
  })
}

test "a shutdown doesn't wait for an idle client" with scenarios {
  with_server(() => {
    _ = receive("ann")
    since = checkpoint()
    send_sigterm()
    expect since.exit_codes() == [0]
    elapsed_ms = checkpoint().at - since.at
    expect elapsed_ms < 1000
    expect receive("ann") == "The server is shutting down.\n"
  })
}
