// These tests run the real main on a simulated network and clock, so a wait takes no time and a
// race can be repeated.
import server/scenarios { checkpoint, send_sigterm, write_bytes }

with scenarios

fn with_server(scenario: fn()) { scenarios.run(main, settings: ["--port", "8090"], scenario) }

// Sends text on the named connection, which stays open, and returns what arrives within a second.
fn send(connection: Str, text: Str) -> Text {
  write_bytes(connection, text, 1s).bytes().utf8_lossy()
}

test "callers share the lanes" {
  with_server(() => {
    expect send("a", "MODE 2 out\n") == "OK\n"
    expect send("b", "STATUS 2\n").starts_with("OK mode=out")
    expect send("b", "status 1\r\n").starts_with("OK mode=in")
  })
}

test "a refused command leaves the connection open, and a line that isn't a command closes it" {
  with_server(() => {
    expect send("a", "MODE 5 out\n") == "ERR no_such_lane there's no lane with that number\n"
    expect send("a", "MODE 1 up\n").starts_with("ERR bad_arguments ")

    reply = write_bytes("a", "HELLO\nMODE 1 out\n", 1s)
    expect reply.bytes() == "ERR unknown_command that isn't a command\n"
    expect reply.is_closed()
    expect send("b", "STATUS 1\n").starts_with("OK mode=in")
  })
}

test "a line that's too long is refused" {
  with_server(() => {
    expect send("a", "STATUS {"1".repeat(1024)}\n") == "ERR too_long a line may have 1024 bytes\n"
  })
}

test "a shutdown doesn't wait for an idle client" {
  with_server(() => {
    expect send("a", "MODE 1 both\n") == "OK\n"
    since = checkpoint()
    send_sigterm()
    expect since.exit_codes() == [0]
    expect checkpoint().at - since.at < 1000
  })
}
