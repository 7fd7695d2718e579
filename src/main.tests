// These tests run the real main on a simulated network, disk and clock.
import server/scenarios { power_loss, start, write_bytes }

with scenarios

fn with_server(scenario: fn()) {
  settings = [
    "--listen",
    "127.0.0.1:8090",
    "CLERK_TOKENS=cy:the-test-token-of-cy",
    "REVIEWER_TOKENS=ann:the-test-token-of-ann,bo:the-test-token-of-bo",
  ]
  scenarios.run(main, settings: settings, scenario)
}

// Sends a line on the named connection, which stays open, and returns the lines that come back.
fn send(connection: Str, line: Str) -> Text {
  write_bytes(connection, "{line}\n", 10s).bytes().utf8_lossy().trim_suffix("\n")
}

fn connect_clerk(connection: Str) {
  expect send(connection, "AUTH clerk the-test-token-of-cy") == "OK cy"
}

// Signs a reviewer in, and returns the lines that follow the reply.
fn connect_reviewer(connection: Str, name: Str) -> Text {
  received = send(connection, "AUTH reviewer the-test-token-of-{name}")
  (reply, pushed) = received.cut('\n')
  expect reply == "OK {name}"
  pushed else ""
}

test "a client that doesn't sign in is turned away" {
  with_server(() => {
    greeting = each(
      "",
      "AUTH clerk",
      "AUTH clerk a-token-of-nobody-at-all",
      "AUTH clerk the-test-token-of-ann",
      "AUTH reviewer the-test-token-of-cy",
      "PUBLISH d1 Sec 1 T3N R4W",
    )
    reply = write_bytes("stranger", "{greeting}\nPUBLISH d1 Sec 1 T3N R4W\n", 1s)
    expect reply.bytes() == "ERR denied\n"
    expect reply.is_closed()
  })
}

test "a reviewer can't do a clerk's work" {
  with_server(() => {
    expect connect_reviewer("ann", "ann") == ""
    expect send("ann", "PUBLISH d1 Sec 1 T3N R4W") == "ERR forbidden"
  })
}

test "a clerk can't do a reviewer's work" {
  with_server(() => {
    connect_clerk("clerk")
    for line in ["WATCH farm Sec 1 T3N R4W", "UNWATCH farm", "PARCELS"] {
      expect send("clerk", line) == "ERR forbidden"
    }
  })
}

test "a description can be checked without saving anything" {
  with_server(() => {
    connect_clerk("clerk")
    expect send("clerk", "CHECK E/2 N/2 Sec 1 T3N R4W") == "OK 1/4 NE1/4 Sec 1 T3N R4W"
    expect send("clerk", "CHECK Lot 4") == "ERR unreadable unknown_word"
  })
}

test "each reviewer has their own parcels" {
  with_server(() => {
    for name in ["ann", "bo"] { expect connect_reviewer(name, name) == "" }
    expect send("ann", "WATCH farm E/2 N/2 Sec 1 T3N R4W") == "OK 1/4 NE1/4 Sec 1 T3N R4W"
    expect send("ann", "WATCH farm NE/4 Sec 1 T3N R4W") == "OK 1/4 NE1/4 Sec 1 T3N R4W"
    expect send("ann", "WATCH farm Sec 2 T3N R4W") == "ERR conflict"
    expect send("ann", "WATCH field N/2 Sec 2") == "ERR unreadable no_township"

    expect send("bo", "UNWATCH farm") == "ERR not_found"
    expect send("bo", "WATCH farm Sec 2 T3N R4W") == "OK 1/1 Sec 2 T3N R4W"
    expect send("bo", "UNWATCH farm") == "OK"
    expect send("bo", "PARCELS") == "OK 0"
    expect send("ann", "PARCELS") == "PARCEL farm 1/4 NE1/4 Sec 1 T3N R4W\nOK 1"
  })
}

test "a document's id can't be given to other land, even after a power failure" {
  with_server(() => {
    connect_clerk("before")
    expect send("before", "PUBLISH d1 N1/2 Sec 1 T3N R4W") == "OK published"
    power_loss()
    start([])
    connect_clerk("after")
    expect send("after", "PUBLISH d1 S1/2 Sec 1 T3N R4W") == "ERR conflict"
    expect send("after", "PUBLISH d1 N1/2 Sec 1 T3N R4W") == "OK published"
  })
}

test "a line that isn't a command closes the connection, and later lines aren't run" {
  with_server(() => {
    connect_clerk("clerk")
    reply = write_bytes("clerk", "HELLO\nPUBLISH d1 Sec 1 T3N R4W\n", 1s)
    expect reply.bytes() == "ERR unknown_command\n"
    expect reply.is_closed()
  })
}
