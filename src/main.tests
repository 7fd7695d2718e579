// These tests run the real main on a simulated network, disk and clock.
import server/scenarios { power_loss, start, write_bytes }

with scenarios

fn with_server(scenario: fn()) {
  scenarios.run(main, settings: ["--listen", "127.0.0.1:8090"], scenario)
}

// Sends a line on the named connection, which stays open, and returns the lines that come back.
fn send(connection: Str, line: Str) -> Text {
  write_bytes(connection, "{line}\n", 10s).bytes().utf8_lossy().trim_suffix("\n")
}

test "a document's id can't be given to other land, even after a power failure" {
  with_server(() => {
    expect send("before", "PUBLISH d1 N1/2 Sec 1 T3N R4W") == "OK published"
    power_loss()
    start([])
    expect send("after", "PUBLISH d1 S1/2 Sec 1 T3N R4W") == "ERR conflict"
    expect send("after", "PUBLISH d1 N1/2 Sec 1 T3N R4W") == "OK published"
  })
}

test "a line that isn't a command closes the connection, and later lines aren't run" {
  with_server(() => {
    reply = write_bytes("clerk", "HELLO\nPUBLISH d1 Sec 1 T3N R4W\n", 1s)
    expect reply.bytes() == "ERR unknown_command\n"
    expect reply.is_closed()
  })
}
