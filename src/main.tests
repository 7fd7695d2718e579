// These tests run the real main on a simulated network, disk and clock.
import tasks
import server/scenarios {
  checkpoint, close, kill, power_loss, send_sigterm, set_disk_fault, start, wait, write_bytes,
  write_bytes_until,
}
import ./models { Exchange, Model, Parcel, Reviewer, Step }

with scenarios

// ## Helpers

fn with_server(scenario: fn()) {
  settings = [
    "--listen",
    "127.0.0.1:8090",
    "CLERK_TOKENS=cy:the-test-token-of-cy,ann:the-test-token-of-clerk-ann",
    "REVIEWER_TOKENS=ann:the-test-token-of-ann,bo:the-test-token-of-bo",
  ]
  scenarios.run(main, settings: settings, scenario)
}

// Sends a line on the named connection, which stays open, and returns the lines that come back.
fn send(connection: Str, line: Str) -> Text {
  write_bytes(connection, "{line}\n", 10s).bytes().utf8_lossy().trim_suffix("\n")
}

fn receive(connection: Str) -> Text {
  write_bytes(connection, "", 1s).bytes().utf8_lossy().trim_suffix("\n")
}

fn connect_clerk(connection: Str) {
  expect send(connection, "AUTH clerk the-test-token-of-cy") == "OK cy"
}

// Signs a reviewer in, and returns the lines that follow the reply.
fn connect_reviewer(connection: Str, name: Str) -> Text {
  received = send(connection, "AUTH reviewer the-test-token-of-{name}")
  (reply, pushed) = received.cut('\n')
  expect reply == "OK {name}"
  pushed else ""
}

// Signs in the clerk Cy and the reviewers Ann and Bo, each on a connection with their own name.
fn with_users(scenario: fn()) {
  with_server(() => {
    connect_clerk("cy")
    for name in ["ann", "bo"] { expect connect_reviewer(name, name) == "" }
    scenario()
  })
}

// Ann watches "farm", and Bo watches nothing.
fn with_farm(scenario: fn()) {
  with_users(() => {
    expect send("ann", "WATCH farm SE1/4 Sec 12 T3N R4W") == "OK 1/4 SE1/4 Sec 12 T3N R4W"
    scenario()
  })
}

// Ann watches "field", and Bo watches "woods", which shares an edge with it.
fn with_neighbors(scenario: fn()) {
  with_users(() => {
    expect send("ann", "WATCH field N1/2 SE1/4 Sec 12 T3N R4W").starts_with("OK 1/8 ")
    expect send("bo", "WATCH woods NE1/4 Sec 12 T3N R4W except NE1/4 thereof")
      .starts_with("OK 3/16 ")
    scenario()
  })
}

// Sends a line from Cy, and checks the reply and all that each reviewer then receives.
fn expect_clerk(line: Str, reply: Str, ann: [Str] = [], bo: [Str] = []) {
  expect (line, send("cy", line)) == (line, copy reply)
  expect (line, receive("ann"), receive("bo")) == (line, ann.join("\n"), bo.join("\n"))
}

// Publishes a text that can't be read. It gives Ann's farm an alert with this number, or none at
// all.
fn expect_in_review(id: Str, text: Str, problem: Str, alert: Int?) {
  line = if alert is some(number) { "ALERT {number} {id} farm {problem} {text}" } else { "" }
  expect_clerk("PUBLISH {id} {text}", "OK in_review {problem}", ann: [line])
}

const publish_east_half = "PUBLISH d1 E1/2 Sec 12 T3N R4W"
const field_notice = "NOTICE 1 d1 field 1/8 N1/2 SE1/4 Sec 12 T3N R4W"

const publish_lot = "PUBLISH d1 Lot 4 and the SE1/4 of Sec 12 T3N R4W"
const lot_review = "REVIEW d1 unknown_word Lot 4 and the SE1/4 of Sec 12 T3N R4W"
const field_alert = "ALERT 1 d1 field unknown_word Lot 4 and the SE1/4 of Sec 12 T3N R4W"
const woods_alert = "ALERT 1 d1 woods unknown_word Lot 4 and the SE1/4 of Sec 12 T3N R4W"
const field_alert_and_notice = "{field_alert}\nNOTICE 2 d1 field 1/8 N1/2 SE1/4 Sec 12 T3N R4W"

// ## README.md's example

const readme: [u8] = embed "../README.md"

test "README.md's example runs as shown" {
  // Each step is who sends a line, that line, and all that Ann and Cy then receive.
  var steps = List<(Text, Text, Map<Text, List<Text>>)>()
  for line in readme.utf8_lossy().lines() {
    user = ["ann", "cy"].first_where(name => line.starts_with("    {name}")) else continue
    rest = line.trim().trim_prefix(user).trim()
    if rest.strip_prefix("> ") is some(request) {
      steps.push((user, request.replace("example-token-for", "the-test-token-of"), Map()))
    } else if rest.strip_prefix("< ") is some(received) {
      steps[steps.size - 1].2.get_or_insert(user, []).push(received)
    }
  }

  expect steps.size > 10
  with_server(() => {
    for (sender, request, shown) in steps {
      reply = send(sender, request)
      for user in ["ann", "cy"] {
        received = if user == sender { reply } else { receive(user) }
        expect (request, user, received) == (request, user, (shown.get(user) else []).join("\n"))
      }
    }
  })
}

// ## Signing in and requests

test "a client that doesn't sign in is turned away" {
  with_server(() => {
    greeting = each(
      "",
      "AUTH clerk",
      "AUTH clerk a-token-of-nobody-at-all",
      "AUTH clerk the-test-token-of-ann",
      "AUTH reviewer the-test-token-of-cy",
      "PUBLISH d1 Sec 1 T3N R4W",
    )
    reply = write_bytes("stranger", "{greeting}\nPUBLISH d1 Sec 1 T3N R4W\n", 1s)
    expect reply.bytes() == "ERR denied\n"
    expect reply.is_closed()
  })
}

test "a reviewer can't do a clerk's work" {
  with_users(() => {
    for line in [
      "PUBLISH d1 Sec 1 T3N R4W",
      "CORRECT d1 Sec 1 T3N R4W",
      "LOCATE d1 Sec 1 T3N R4W",
      "DISMISS d1",
    ] {
      expect send("ann", line) == "ERR forbidden"
    }
  })
}

test "a clerk can't do a reviewer's work" {
  with_users(() => {
    for line in ["WATCH farm SE1/4 Sec 12 T3N R4W", "UNWATCH farm", "PARCELS", "PENDING", "ACK 1"] {
      expect send("cy", line) == "ERR forbidden"
    }
  })
}

test "a description can be checked without saving anything" {
  with_users(() => {
    expect send("cy", "CHECK E/2 N/2 Sec 1 T3N R4W") == "OK 1/4 NE1/4 Sec 1 T3N R4W"
    expect send("cy", "CHECK Lot 4") == "ERR unreadable unknown_word"
  })
}

test "a line that isn't a command closes the connection, and later lines aren't run" {
  with_users(() => {
    reply = write_bytes("cy", "HELLO\nPUBLISH d1 Sec 1 T3N R4W\n", 1s)
    expect reply.bytes() == "ERR unknown_command\n"
    expect reply.is_closed()
  })
}

test "a description that's cut off by a dropped connection isn't published" {
  with_neighbors(() => {
    expect write_bytes("cy", "PUBLISH d1 W1/2 Sec 12 T3N R4W", 1s).bytes() == ""
    close("cy")
    wait(1s)

    connect_clerk("retry")
    expect send("retry", "PUBLISH d1 W1/2 Sec 12 T3N R4W and SE1/4 Sec 12") == "OK published"
    expect receive("ann") == field_notice
  })
}

test "a reviewer who only listens stays connected, and doesn't hold up a shutdown" {
  with_neighbors(() => {
    wait(3h)
    expect send("cy", publish_east_half) == "OK published"
    expect receive("ann") == field_notice

    since = checkpoint()
    send_sigterm()
    expect since.exit_codes() == [0]
    expect checkpoint().at - since.at < 1000
  })
}

test "a client that stops reading holds up nobody else" {
  with_neighbors(() => {
    expect send("bo", "REVIEWS") == "OK"
    for number in 0..4 {
      expect send("cy", "PUBLISH long{number} {"x".repeat(60_000)}") == "OK in_review unknown_word"
    }

    expect send("cy", publish_east_half) == "OK published"
    expect receive("ann") == field_notice
  })
}

// ## Parcels

test "each reviewer has their own parcels" {
  with_users(() => {
    expect send("ann", "WATCH farm E/2 S/2 Sec 12 T3N R4W") == "OK 1/4 SE1/4 Sec 12 T3N R4W"
    expect send("ann", "WATCH farm SE/4 Sec 12 T3N R4W") == "OK 1/4 SE1/4 Sec 12 T3N R4W"
    expect send("ann", "WATCH farm Sec 2 T3N R4W") == "ERR conflict"
    expect send("ann", "WATCH field N/2 Sec 2") == "ERR unreadable no_township"

    expect send("bo", "UNWATCH farm") == "ERR not_found"
    expect send("bo", "WATCH farm Sec 2 T3N R4W") == "OK 1/1 Sec 2 T3N R4W"
    expect send("bo", "UNWATCH farm") == "OK"
    expect send("bo", "PARCELS") == "OK 0"
    expect send("ann", "PARCELS") == "PARCEL farm 1/4 SE1/4 Sec 12 T3N R4W\nOK 1"
  })
}

// Watches parcels of exactly 100,000 squares, and sees that one more square is refused.
fn fill_quota(connection: Str) {
  strips = "{"N2 ".repeat(8)} Secs 1, 2, 3, 4, 5, 6, 7, 8, 9, 10"  // 7,660 squares

  // 420
  rest: List<Text> = ["{"N2 ".repeat(7)} Sec 1", "N2 N2 N2 Sec 1", "{"NE4 ".repeat(5)} Sec 1"]
  for number, parcel in List.filled(13, strips) + rest {
    expect send(connection, "WATCH p{number} {parcel} T3N R4W").starts_with("OK ")
  }

  expect send(connection, "WATCH more Sec 1 T3N R4W") == "ERR over_quota"
}

test "a reviewer has the whole quota, whether or not another has filled theirs" {
  with_users(() => {
    fill_quota("bo")
    fill_quota("ann")

    power_loss()
    start([])
    expect connect_reviewer("again", "ann") == ""
    expect send("again", "WATCH more Sec 1 T3N R4W") == "ERR over_quota"
    expect send("again", "WATCH p14 N2 N2 N2 Sec 1 T3N R4W")
      == "OK 1/8 N1/2 N1/2 N1/2 Sec 1 T3N R4W"
  })
}

// ## Publishing, and its notices

test "each reviewer is sent the land that they share with a document, however it's worded" {
  with_neighbors(() => {
    wording = each(
      "E1/2 E1/2 Sec 12 T3N R4W",
      "the east half of the northeast quarter and the E/2 of the SE/4 of Section 12, T3N, R4W",
      "T3N R4W Sec 12: all except W2 and W2E2",
    )
    expect send("cy", "PUBLISH d1 {wording}") == "OK published"
    expect receive("ann") == "NOTICE 1 d1 field 1/16 NE1/4 SE1/4 Sec 12 T3N R4W"
    expect receive("bo") == "NOTICE 1 d1 woods 1/16 SE1/4 NE1/4 Sec 12 T3N R4W"
  })
}

test "an edge, a corner, excepted land and another township don't match" {
  with_neighbors(() => {
    line = "PUBLISH d1 W1/2, S1/2 SE1/4 and NE1/4 NE1/4 Sec 12 T3N R4W; Secs 7, 12 T3N R3W"
    expect send("cy", line) == "OK published"
    expect receive("ann") == "" and receive("bo") == ""
  })
}

test "a notice is sent on each new connection until its own reviewer acknowledges it" {
  with_neighbors(() => {
    close("ann")
    expect send("cy", "PUBLISH d1 SE1/4 Sec 12 T3N R4W") == "OK published"
    expect send("bo", "ACK 1") == "ERR not_found"
    expect send("namesake", "AUTH clerk the-test-token-of-clerk-ann") == "OK ann"

    expect connect_reviewer("first", "ann") == field_notice
    expect send("first", "UNWATCH field") == "OK"
    expect connect_reviewer("second", "ann") == field_notice
    expect send("second", "ACK 1\nACK 1\nACK 2\nACK") == "OK\nOK\nERR not_found\nERR bad_arguments"

    expect send("cy", "PUBLISH d2 SE1/4 Sec 12 T3N R4W") == "OK published"
    expect connect_reviewer("third", "ann") == ""
  })
}

test "a document's id can't be given to other land, even after a power failure" {
  with_users(() => {
    expect send("cy", "PUBLISH d1 N1/2 Sec 1 T3N R4W") == "OK published"
    power_loss()
    start([])
    connect_clerk("after")
    expect send("after", "PUBLISH d1 S1/2 Sec 1 T3N R4W") == "ERR conflict"
    expect send("after", "PUBLISH d1 N1/2 Sec 1 T3N R4W") == "OK published"
  })
}

test "a document that several clerks publish at once is announced once" {
  with_neighbors(() => {
    for number in 0..3 { connect_clerk("cy {number}") }
    replies =
      simulate(only: [], () => tasks.map_index(3, number => send("cy {number}", publish_east_half)))
    expect replies.all(reply => reply == "OK published")
    expect receive("ann") == field_notice
  })
}

test "a notice that arrives as another is acknowledged isn't lost" {
  with_neighbors(() => {
    expect send("cy", publish_east_half) == "OK published"
    expect receive("ann") == field_notice
    (reply, _) = simulate(
      only: [],
      () => tasks.all(() => send("ann", "ACK 1"), () => send("cy", "PUBLISH d2 Sec 12 T3N R4W")),
    )

    second = "NOTICE 2 d2 field 1/8 N1/2 SE1/4 Sec 12 T3N R4W"
    expect (reply.lines() + receive("ann").lines()).sorted() == [second[..], "OK"]
    expect connect_reviewer("again", "ann") == second
  })
}

test "a document that can't be saved is neither confirmed nor announced" {
  with_neighbors(() => {
    set_disk_fault(:full)
    expect send("cy", publish_east_half) == "ERR try_again"
    expect receive("ann") == ""

    set_disk_fault(:ok)
    expect send("cy", publish_east_half) == "OK published"
    expect receive("ann") == field_notice
  })
}

test "whatever fails, a confirmed document's notice arrives, and a retry doesn't double it" {
  with_neighbors(() => {
    reply = simulate(() => send("cy", publish_east_half))
    waiting = connect_reviewer("before retry", "ann")
    expect waiting == field_notice or (waiting == "" and reply != "OK published")

    connect_clerk("retry")
    expect send("retry", publish_east_half) == "OK published"
    power_loss()
    start([])
    expect connect_reviewer("after retry", "ann") == field_notice
  })
}

// ## The review channel

test "a description that's only partly readable goes to those who follow the review channel" {
  with_neighbors(() => {
    expect send("bo", "REVIEWS") == "OK"
    for _ in 0..2 {
      expect send("cy", publish_lot) == "OK in_review unknown_word"
    }

    expect send("cy", "PUBLISH a2 N1/2") == "OK in_review no_section"

    expect receive("bo") == "{woods_alert}\n{lot_review}\nREVIEW a2 no_section N1/2"
    expect receive("ann") == field_alert
  })
}

test "a correction announces a document once, and takes it off the review channel" {
  with_neighbors(() => {
    expect send("cy", "CORRECT d1 Sec 12 T3N R4W") == "ERR not_found"
    expect send("cy", publish_lot) == "OK in_review unknown_word"
    expect send("cy", "CORRECT d1 SE1/4") == "ERR unreadable no_section"
    expect send("cy", "REVIEWS") == "OK\n{lot_review}"

    for _ in 0..2 {
      expect send("cy", "CORRECT d1 S1/2 Sec 12 T3N R4W") == "OK corrected"
    }

    expect send("cy", publish_lot) == "OK corrected"
    expect send("cy", "CORRECT d1 Sec 12 T3N R4W") == "ERR conflict"
    expect receive("ann") == field_alert_and_notice
    expect receive("bo") == "{woods_alert}\nCLEARED 2 d1 woods corrected"
    expect send("bo", "REVIEWS") == "OK"
  })
}

test "when one clerk corrects a document as another dismisses it, only one succeeds" {
  with_neighbors(() => {
    connect_clerk("other")
    expect send("cy", publish_lot) == "OK in_review unknown_word"
    replies = simulate(
      only: [],
      () => tasks.all(
        () => send("cy", "CORRECT d1 SE1/4 Sec 12 T3N R4W"),
        () => send("other", "DISMISS d1"),
      ),
    )

    outcome = (replies.0, replies.1, receive("ann"))
    expect outcome == ("OK corrected", "ERR conflict", field_alert_and_notice)
      or outcome == ("ERR conflict", "OK dismissed", "{field_alert}\nCLEARED 2 d1 field dismissed")
    expect receive("bo")
      == "{woods_alert}\nCLEARED 2 d1 woods {if replies.0 == "OK corrected" { "corrected" } else { "dismissed" }}"
    expect send("bo", "REVIEWS") == "OK"
  })
}

test "empty and damaged descriptions go to review, where they can't pass for other messages" {
  with_neighbors(() => {
    expect send("cy", "PUBLISH d1") == "OK in_review bad_grammar"
    damaged = concat(["PUBLISH d2 N", [0xbd], "\rNOTICE\u{2028}9\n"])
    expect write_bytes("cy", damaged, 1s).bytes() == "OK in_review unknown_word\n"
    expect send("bo", "REVIEWS")
      == "OK\nREVIEW d1 bad_grammar \nREVIEW d2 unknown_word N\u{fffd} NOTICE 9"
  })
}

test "whatever fails, a confirmed document stays on the review channel" {
  with_users(() => {
    reply = simulate(() => send("cy", publish_lot))

    connect_clerk("later")
    listing = send("later", "REVIEWS")
    expect listing == "OK\n{lot_review}" or (listing == "OK" and not reply.starts_with("OK"))
  })
}

const correct_lot = "CORRECT d1 SE1/4 Sec 12 T3N R4W"

// Whatever came of the first try, the document is either announced or in review, and never both.
fn expect_corrected_once(first_try: fn() -> Text) {
  with_neighbors(() => {
    expect send("cy", publish_lot) == "OK in_review unknown_word"
    reply = first_try()

    wait(30s)  // A save can outlast its connection, and mustn't end between these two looks.
    seen = (connect_reviewer("before retry", "ann"), send("before retry", "REVIEWS"))
    expect seen == (field_alert_and_notice, "OK")
      or (seen == (field_alert, "OK\n{lot_review}") and reply != "OK corrected")

    connect_clerk("retry")
    expect send("retry", correct_lot) == "OK corrected"
    expect connect_reviewer("after retry", "ann") == field_alert_and_notice
    expect connect_reviewer("neighbor", "bo") == "{woods_alert}\nCLEARED 2 d1 woods corrected"
  })
}

test "whatever fails, a document that leaves review by a correction is announced once" {
  expect_corrected_once(() => simulate(() => send("cy", correct_lot)))
}

test "a correction is announced once, though its clerk is cut off during a slow flush" {
  expect_corrected_once(
    () => simulate(
      replay: "random_fault(step, 1), random_fault(step, 2), random_fault(step, 4), order(3801260000), dice(950315)",
      () => send("cy", correct_lot),
    )
  )
}

test "locating a document tells those whose land it may claim, and takes it off the channel" {
  with_neighbors(() => {
    expect send("cy", "LOCATE d1 Sec 12 T3N R4W") == "ERR not_found"
    expect send("cy", "PUBLISH d1 The old Miller place") == "OK in_review unknown_word"
    expect send("cy", "LOCATE d1 SE1/4") == "ERR unreadable no_section"
    expect send("cy", "LOCATE") == "ERR bad_id"

    for wording in ["E1/2 SE1/4", "NE1/4 SE1/4 and SE1/4 SE1/4"] {
      expect send("cy", "LOCATE d1 {wording} Sec 12 T3N R4W") == "OK located"
    }

    expect receive("ann") == "POSSIBLE 1 d1 field 1/16 NE1/4 SE1/4 Sec 12 T3N R4W"
    expect send("bo", "REVIEWS") == "OK"

    expect send("cy", "PUBLISH d2 Sec 1 T3N R4W") == "OK published"
    expect send("cy", "LOCATE d2 Sec 1 T3N R4W") == "ERR conflict"
  })
}

// ## Alerts

test "whatever fails, a confirmed document's alert arrives, and a retry doesn't double it" {
  with_neighbors(() => {
    reply = simulate(() => send("cy", publish_lot))
    waiting = connect_reviewer("before retry", "ann")
    expect waiting == field_alert or (waiting == "" and not reply.starts_with("OK"))

    connect_clerk("retry")
    expect send("retry", publish_lot) == "OK in_review unknown_word"
    power_loss()
    start([])
    expect connect_reviewer("after retry", "ann") == field_alert
    expect send("namesake", "AUTH clerk the-test-token-of-clerk-ann") == "OK ann"
  })
}

const watch_knoll = "WATCH knoll NW1/4 Sec 12 T3N R4W"
const knoll_reply = "OK 1/4 NW1/4 Sec 12 T3N R4W"
const knoll_alert = "ALERT 1 d1 knoll unknown_word Lot 4 and the SE1/4 of Sec 12 T3N R4W"

test "whatever fails, a confirmed watch's alert arrives, and a retry doesn't double it" {
  with_users(() => {
    expect send("cy", publish_lot) == "OK in_review unknown_word"
    reply = simulate(() => send("ann", watch_knoll))

    // A save can outlast its connection, and its alert mustn't come before the next reply.
    wait(30s)
    waiting = connect_reviewer("retry", "ann")
    expect waiting == knoll_alert or (waiting == "" and not reply.starts_with("OK"))

    expect send("retry", watch_knoll).starts_with(knoll_reply)
    power_loss()
    start([])
    expect connect_reviewer("after retry", "ann") == knoll_alert
  })
}

test "a watch that's made twice as a document goes to review is alerted once" {
  with_users(() => {
    expect connect_reviewer("other", "ann") == ""
    _ = simulate(
      only: [],
      () => tasks.all(
        () => send("ann", watch_knoll),
        () => send("cy", publish_lot),
        () => send("other", watch_knoll),
      ),
    )
    expect connect_reviewer("again", "ann") == knoll_alert
  })
}

test "a watch that's made as a document leaves review gets an alert and its ending, or neither" {
  with_users(() => {
    expect send("cy", publish_lot) == "OK in_review unknown_word"
    _ = simulate(
      only: [],
      () => tasks.all(() => send("ann", watch_knoll), () => send("cy", "DISMISS d1")),
    )
    waiting = connect_reviewer("again", "ann")
    expect waiting == "{knoll_alert}\nCLEARED 2 d1 knoll dismissed" or waiting == ""
  })
}

test "an alert's words can't pass for other messages" {
  with_neighbors(() => {
    expect send("cy", "PUBLISH d1 Lot 1, Sec 12\rCLEARED\u{2028}9") == "OK in_review unknown_word"
    expect receive("ann") == "ALERT 1 d1 field unknown_word Lot 1, Sec 12 CLEARED 9"
  })
}

test "one document's endings go by parcel name, whatever their kinds" {
  with_neighbors(() => {
    for line in ["WATCH acre NW4 Sec 12", "WATCH barn NW4 Sec 13", "WATCH glen SW4 Sec 12"] {
      expect send("ann", "{line} T3N R4W").starts_with("OK 1/4 ")
    }

    expect send("cy", publish_lot) == "OK in_review unknown_word"
    expect receive("ann").lines().size == 3
    expect send("cy", "LOCATE d1 E1/2 Sec 12 and all of Sec 13, T3N R4W") == "OK located"
    expect receive("ann").lines() == [
      "CLEARED 4 d1 acre located",
      "POSSIBLE 5 d1 barn 1/4 NW1/4 Sec 13 T3N R4W",
      "POSSIBLE 6 d1 field 1/8 N1/2 SE1/4 Sec 12 T3N R4W",
      "CLEARED 7 d1 glen located",
    ]
  })
}

test "documents in review are alerted, corrected, located and dismissed, across a crash" {
  with_users(() => {
    expect send("ann", "WATCH field N1/2 SE1/4 Sec 12 T3N R4W")
      == "OK 1/8 N1/2 SE1/4 Sec 12 T3N R4W"
    expect send("ann", watch_knoll) == knoll_reply
    expect send("bo", "WATCH mill NE1/4 Sec 13 T3N R4W") == "OK 1/4 NE1/4 Sec 13 T3N R4W"
    expect send("bo", "WATCH pond Sec 12 T4N R4W") == "OK 1/1 Sec 12 T4N R4W"

    d1 = "SE1/4 of Section Twelve (12), Township Three (3) North, Range Four (4) West, Adams County"
    for _ in 0..2 {
      expect send("cy", "PUBLISH d1 {d1}") == "OK in_review bad_section"
    }

    expect receive("ann") == "ALERT 1 d1 field bad_section {d1}\nALERT 2 d1 knoll bad_section {d1}"
    expect receive("bo") == ""

    expect send("ann", "ACK 1") == "OK"
    power_loss()
    start([])
    for connection in ["cy", "ann", "bo"] { close(connection) }
    connect_clerk("cy")
    expect connect_reviewer("ann", "ann") == "ALERT 2 d1 knoll bad_section {d1}"
    expect connect_reviewer("bo", "bo") == ""
    expect send("ann", "PENDING") == "OPEN d1 field\nOPEN d1 knoll\nOK 2"
    expect send("bo", "PENDING") == "OK 0"
    expect_clerk("PENDING", "ERR forbidden")

    expect_clerk("CORRECT d1 SE1/4 Sec 12 T3N R4W", "OK corrected", ann: [
      "NOTICE 3 d1 field 1/8 N1/2 SE1/4 Sec 12 T3N R4W",
      "CLEARED 4 d1 knoll corrected",
    ])
    expect send("ann", "PENDING") == "OK 0"

    d2 = "The east 20 acres of the NE1/4, 13-3N-4W"
    east = "E1/2 E1/2 Sec 13 T3N R4W"
    expect_clerk("PUBLISH d2 {d2}", "OK in_review bad_fraction", bo: [
      "ALERT 1 d2 mill bad_fraction {d2}",
    ])
    expect send("bo", "LOCATE d2 {east}") == "ERR forbidden"
    expect_clerk("LOCATE d2 {east}", "OK located", bo: [
      "POSSIBLE 2 d2 mill 1/8 E1/2 NE1/4 Sec 13 T3N R4W",
    ])
    expect_clerk("LOCATE d2 {east}", "OK located")
    expect_clerk("PUBLISH d2 {d2}", "OK located")
    expect_clerk("DISMISS d2", "ERR conflict")
    expect_clerk("LOCATE d2 Sec 13 T3N R4W", "ERR conflict")
    expect_clerk("CORRECT d2 {east}", "ERR conflict")

    d3 = "Lot 1 of Sec 12"
    expect_clerk(
      "PUBLISH d3 {d3}",
      "OK in_review unknown_word",
      ann: ["ALERT 5 d3 field unknown_word {d3}", "ALERT 6 d3 knoll unknown_word {d3}"],
      bo: ["ALERT 3 d3 pond unknown_word {d3}"],
    )
    expect send("ann", "UNWATCH knoll") == "OK"
    expect_clerk("DISMISS d3", "OK dismissed", ann: ["CLEARED 7 d3 field dismissed"], bo: [
      "CLEARED 4 d3 pond dismissed",
    ])

    expect_clerk("PUBLISH d4 Lot 7, Block 2, Miller's Addition", "OK in_review unknown_word")
    expect_clerk(
      "LOCATE d4 SE1/4 SE1/4 Sec 12 T3N R4W; NW1/4 NW1/4 Sec 12 T4N R4W",
      "OK located",
      bo: ["POSSIBLE 5 d4 pond 1/16 NW1/4 NW1/4 Sec 12 T4N R4W"],
    )

    d5 = "Minerals under Secs 13 through 15, Townships 3 and 4 North, Range 4 West"
    d6 = "Sec 37 T4N R4W"
    expect_clerk("PUBLISH d5 {d5}", "OK in_review unknown_word", bo: [
      "ALERT 6 d5 mill unknown_word {d5}",
    ])
    expect_clerk("PUBLISH d6 {d6}", "OK in_review bad_section", bo: [
      "ALERT 7 d6 pond bad_section {d6}",
    ])
    creek = "W1/2 Sec 14 T4N R4W"
    expect send("ann", "WATCH creek {creek}")
      == "OK 1/2 {creek}\nALERT 8 d5 creek unknown_word {d5}\nALERT 9 d6 creek bad_section {d6}"
    expect send("ann", "WATCH creek {creek}") == "OK 1/2 {creek}"

    d7 = "NE1/4, SW1/4 Sec 13 T3N R4W"
    expect_clerk("PUBLISH d7 {d7}", "OK in_review ambiguous", bo: [
      "ALERT 8 d7 mill ambiguous {d7}",
    ])
    expect_clerk("LOCATE d7 SW1/4 Sec 13 T3N R4W", "OK located", bo: ["CLEARED 9 d7 mill located"])
    expect_clerk("PUBLISH d8 NE1/4 Sec 13 T3N R4W", "OK published", bo: [
      "NOTICE 10 d8 mill 1/4 NE1/4 Sec 13 T3N R4W",
    ])
    expect send("bo", "PENDING") == "OPEN d5 mill\nOPEN d6 pond\nOK 2"
  })
}

// ## How a wording is announced, or sent to review
// reading.tests and counties.tests have the wordings themselves.

const ambiguous = "ERR unreadable ambiguous"

test "every request reads a description that gives its county and state" {
  with_users(() => {
    field = "N1/2 SE1/4 Sec 12 T3N R4W"
    expect send("ann", "WATCH field {field}, Adams County, Nebraska") == "OK 1/8 {field}"
    expect send("ann", "WATCH field {field}") == "OK 1/8 {field}"
    mill = "NE1/4 Sec 13 T3N R4W"
    expect send("bo", "WATCH mill {mill} in the County of Weld, State of Colorado")
      == "OK 1/4 {mill}"

    d1 = "The East Half of Section 12, Township 3 North, Range 4 West of the 6th P.M."
    expect_clerk("PUBLISH d1 {d1}, in Red Willow County, Nebraska.", "OK published", ann: [
      "NOTICE 1 d1 field 1/8 N1/2 SE1/4 Sec 12 T3N R4W",
    ])
    expect_clerk(
      "PUBLISH d2 SE1/4 SEC 12 T3N R4W, LEWIS AND CLARK COUNTY, MONTANA, EXCEPT THE W1/2 THEREOF",
      "OK published",
      ann: ["NOTICE 2 d2 field 1/16 NE1/4 SE1/4 Sec 12 T3N R4W"],
    )
    d3 = "NW1/4 SE1/4 Sec 12 T3N R4W, O'Brien County, Iowa."
    expect_clerk(
      "PUBLISH d3 {d3} The N1/2 of Sec 13 T3N R4W, St. Louis County.",
      "OK published",
      ann: ["NOTICE 3 d3 field 1/16 NW1/4 SE1/4 Sec 12 T3N R4W"],
      bo: ["NOTICE 1 d3 mill 1/4 NE1/4 Sec 13 T3N R4W"],
    )

    expect_clerk(
      "CHECK T3N R4W, Stark County, State of North Dakota, Sec 1: N1/2; Sec 2: all",
      "OK 3/2 N1/2 Sec 1 T3N R4W; Sec 2 T3N R4W",
    )
    expect_clerk(
      "CHECK NE1/4 Sec 12 T3N R4W, Rapides Parish, Louisiana",
      "OK 1/4 NE1/4 Sec 12 T3N R4W",
    )
    expect_clerk("CHECK NE1/4, SW1/4 Sec 13 T3N R4W, Adams County, Nebraska", ambiguous)
    expect_clerk("CHECK NE1/4 Sec 12 T3N R4W, Nebraska", "ERR unreadable unknown_word")

    lot = "Lot 1 of Sec 13 T3N R4W, Adams County, Nebraska"
    expect_clerk("PUBLISH d4 {lot}", "OK in_review unknown_word", bo: [
      "ALERT 2 d4 mill unknown_word {lot}",
    ])
    expect_clerk("LOCATE d4 N1/2 N1/2 Sec 13 T3N R4W, County of Adams", "OK located", bo: [
      "POSSIBLE 3 d4 mill 1/8 N1/2 NE1/4 Sec 13 T3N R4W",
    ])
    expect_clerk("PUBLISH d5 {lot}", "OK in_review unknown_word", bo: [
      "ALERT 4 d5 mill unknown_word {lot}",
    ])
    expect_clerk("CORRECT d5 E1/2 Sec 13 T3N R4W in Adams County, Nebraska", "OK corrected", bo: [
      "NOTICE 5 d5 mill 1/4 NE1/4 Sec 13 T3N R4W",
    ])
  })
}

test "two sentences are announced, and an ambiguous list only once it's corrected" {
  with_users(() => {
    expect send("ann", "WATCH woods NW1/4 Sec 13 T3N R4W") == "OK 1/4 NW1/4 Sec 13 T3N R4W"
    sentences = "The NE1/4 of Section 12, T3N, R4W. The NW1/4 of Section 13, T3N, R4W."
    expect send("cy", "PUBLISH d1 {sentences}") == "OK published"
    expect receive("ann") == "NOTICE 1 d1 woods 1/4 NW1/4 Sec 13 T3N R4W"

    expect send("ann", "WATCH field N1/2 SE1/4 Sec 12 T3N R4W").starts_with("OK 1/8 ")
    wording = each(
      "The N1/2 and the SW1/4 of the SE1/4 of Sec 12 T3N R4W",
      "The N1/2 of the NE1/4 and the SW1/4 all in the SE1/4 of Sec 12 T3N R4W",
      "The N1/2 of Section 12, T3N, R4W. And the E1/2 of Section 12, T3N, R4W, except the NE1/4 NE1/4.",
    )
    expect send("cy", "CHECK {wording}") == ambiguous
    expect send("cy", "PUBLISH d2 {wording}") == "OK in_review ambiguous"
    expect send("cy", "REVIEWS") == "OK\nREVIEW d2 ambiguous {wording}"
    expect receive("ann") == "ALERT 2 d2 field ambiguous {wording}"

    correction = "CORRECT d2 (N1/2 and SW1/4) of the SE1/4 of Sec 12 T3N R4W"
    expect send("cy", correction) == "OK corrected"
    expect receive("ann") == "NOTICE 3 d2 field 1/8 N1/2 SE1/4 Sec 12 T3N R4W"
  })
}

test "a \"thereof\" that may mean the last exception gives no notice until it's corrected" {
  with_users(() => {
    grove = "1/16 SW1/4 NE1/4 Sec 12 T3N R4W"
    expect send("ann", "WATCH grove SW1/4 NE1/4 Sec 12 T3N R4W") == "OK {grove}"

    exceptions = "the NE1/4 less the SW1/4 thereof"
    expect send("cy", "PUBLISH d1 Sec 12 T3N R4W except {exceptions}") == "OK in_review ambiguous"
    expect receive("ann") == "ALERT 1 d1 grove ambiguous Sec 12 T3N R4W except {exceptions}"
    expect send("cy", "CORRECT d1 Sec 12 T3N R4W except ({exceptions})") == "OK corrected"
    expect receive("ann") == "NOTICE 2 d1 grove {grove}"
  })
}

test "part of a township isn't published as part of the section that its exception names" {
  with_farm(() => {
    text = each(
      "Sec 36; the N1/2 of T3N R4W, except the NE1/4 of Sec 12",
      "Sec 36 and the N1/2 of T3N R4W (except the NE1/4 of Sec 12)",
      "Sec 11; Sec 12; all of T3N R4W, except the SE1/4 of Sec 12",
      "Sec 11; the SE1/4, T3N R4W, except the N1/2 SE1/4 of Sec 12, T4N R4W",
      "Sec 11; all of T3N R4W, Sec 12, T4N R4W",
    )
    expect send("cy", "CHECK {text}") == "ERR unreadable no_section"
    expect_in_review("d1", text, "no_section", 1)
  })
}

test "an exception doesn't reach across a county that may begin a sentence" {
  with_farm(() => {
    text = each(
      "S1/2 Sec 12 T3N R4W. In Adams County, the E1/2 of Sec 12 T3N R4W, except the SE1/4",
      "S1/2 Sec 12 T3N R4W, 6th P.M. In Adams County, Nebraska, the E1/2 of Sec 12 T3N R4W, except the SE1/4",
      "Sec 12 T3N R4W except the NE1/4 of Sec 12 T3N R4W. In Adams County, the SE1/4 of Sec 12 T3N R4W",
    )
    expect send("cy", "CHECK {text}") == ambiguous
    expect_in_review("d2", text, "ambiguous", 1)
  })
}

// ## What a text in review points at

test "a remark in a list doesn't hide the rest of it" {
  with_farm(() => {
    text = each(
      "Sections 11 (S1/2) and 12 (SE1/4), T3N R4W",
      "Sections 11 (40 acres) and 12 (160 acres), T3N R4W",
      "Sections 1 through 6, both inclusive, and 12, T3N R4W",
      "Lot 1 of Sec 12, Township 3 North, Ranges 3 (part) and 4 West",
    )
    expect_in_review("d3", text, "unknown_word", 1)
    expect_in_review("d6", "Sections 11 (S1/2) and 13 (SE1/4), T3N R4W", "unknown_word", none)
  })
}

test "a street address doesn't give a township or a range its direction" {
  with_farm(() => {
    text = each(
      "Lot 1, Section 12, Township 3, Range 4 (210 East Main Street)",
      "Lot 1, Section 12, Township 3, Range 4, 210 East Main Street",
      "Lot 1, Section 12, Township 3, Range 4; 210 East Main Street",
      "Lot 1, Section 12, Township 3, Range 4. 210 East Main Street",
      "Lot 1, Section 12, Range 4, Township 3, 210 South Main Street",
    )
    expect_in_review("d7", text, "unknown_word", 1)
    expect_in_review(
      "d9",
      "Lot 1, Section 12, Township 3, Range Four (4) East",
      "unknown_word",
      none,
    )
    expect_in_review(
      "d10",
      "Lot 1, Section 12, Township 3, Ranges 4 and 5 East",
      "unknown_word",
      none,
    )
  })
}

test "texts alert within README.md's limits, and the review channel can be followed again" {
  with_farm(() => {
    texts = [
      ("Tract 1: 12 and 13-3N-4W", some(1)),
      ("Oil and gas in Section 12, Townships 2S to 4N, Range 4 West", some(2)),
      ("Lot 1, T3N R4W (part of Sec 13)", some(3)),
      ("Oil and gas in Section 12, Townships 2S-4N, Range 4 West", none),
      ("Sections 11, in part, and 12, T3N R4W", none),
      ("Sections 11 (S1/2 and 12, T3N R4W", none),
    ]
    var reviews = List<Text>()
    for at, (text, alert) in texts {
      expect_in_review("d{at + 1}", text, "unknown_word", alert)
      reviews.push("REVIEW d{at + 1} unknown_word {text}")
    }

    // A name's case matters, though a command's doesn't, and a line may end in CR LF.
    expect_clerk("publish D1 SE1/4 Sec 12 T3N R4W\r", "OK published", ann: [
      "NOTICE 4 D1 farm 1/4 SE1/4 Sec 12 T3N R4W",
    ])
    expect send("ann", "pending\r") == "OPEN d1 farm\nOPEN d2 farm\nOPEN d3 farm\nOK 3"

    expect_clerk("REVIEWS", "OK\n{reviews.join("\n")}")
    expect_clerk("DISMISS d1", "OK dismissed", ann: ["CLEARED 5 d1 farm dismissed"])
    expect_clerk("REVIEWS", "OK\n{reviews[1..].join("\n")}")
  })
}

// ## PENDING

const sign_in_and_ask = "AUTH reviewer the-test-token-of-ann\nPENDING"

test "PENDING doesn't reply ahead of the notice that ended an alert" {
  with_farm(() => {
    close("ann")
    expect send("cy", "PUBLISH d1 Lot 1 of Sec 12 T3N R4W") == "OK in_review unknown_word"
    expect send("cy", "CORRECT d1 SE1/4 Sec 12 T3N R4W") == "OK corrected"
    expect send("ann", sign_in_and_ask).lines() == [
      "OK ann",
      "ALERT 1 d1 farm unknown_word Lot 1 of Sec 12 T3N R4W",
      "NOTICE 2 d1 farm 1/4 SE1/4 Sec 12 T3N R4W",
      "OK 0",
    ]
  })
}

// Six lines this long are more than a connection holds, so the broker has to wait partway through.
const long_line = 40_000

fn with_backlog(padding: Int, scenario: fn()) {
  with_farm(() => {
    close("ann")
    for number in 1..=6 {
      expect send("cy", "PUBLISH d{number} Lot 1, Sec 12 {"x".repeat(padding)}")
        .starts_with("OK in_")
    }

    scenario()
  })
}

// Leaves out all but the first three words of each line.
fn in_brief(received: Str) -> List<Text> {
  received.lines().map(line => line.words().list().first_items(3).join(" "))
}

fn expect_list_agrees_with_lines(padding: Int) {
  with_backlog(padding, () => {
    connect_clerk("other")
    (received, _, _) = simulate(
      only: [],
      () => tasks.all(
        () => send("ann", sign_in_and_ask),
        () => send("cy", "CORRECT d1 Sec 12 T3N R4W\nPUBLISH e1 Lot 1, Sec 12\nDISMISS d2"),
        () => send("other", "PUBLISH e2 Lot 2, Sec 12\nLOCATE d3 Sec 12 T3N R4W\nDISMISS e2"),
      ),
    )

    var open = List<Text>(), listed = List<Text>(), count = 0
    for line in in_brief(received)[1..] {
      match line.words().list() {
        ["OPEN", document, _] => listed.push(document)
        [verb, number, document] => {
          count += 1
          expect number == "{count}"
          if verb == "ALERT" { open.push(document) } else { open.retain(each => each != document) }
        }
        else => break
      }
    }

    expect count >= 6 and listed == open
  })
}

test "whatever clerks do meanwhile, PENDING lists just the alerts that its lines have left open" {
  expect_list_agrees_with_lines(0)
}

test "PENDING's list agrees with its lines, though the broker has to wait to send them" {
  expect_list_agrees_with_lines(long_line)
}

test "lines that are saved after PENDING has made its list come after the reply" {
  with_backlog(long_line, () => {
    // She asks, but doesn't stay to read.
    var received = write_bytes_until("ann", "{sign_in_and_ask}\n", 0s, _ => true).bytes()
    wait(1s)
    expect send("cy", "DISMISS d1\nPUBLISH e1 Lot 1, Sec 12")
      == "OK dismissed\nOK in_review unknown_word"

    // Her other connection takes the last line, and nothing later may be sent in its place.
    expect in_brief(connect_reviewer("elsewhere", "ann")).size == 8
    expect send("elsewhere", "ACK 6") == "OK"

    received.extend(receive("ann"))
    expect in_brief(received.utf8_lossy())
      == ["OK ann"]
        + List.filled_by(5, at => "ALERT {at + 1} d{at + 1}")
        + List.filled_by(6, at => "OPEN d{at + 1} farm")
        + ["OK 6", "CLEARED 7 d1", "ALERT 8 e1"]
  })
}

test "PENDING lists acknowledged alerts behind a long backlog, across a crash" {
  with_farm(() => {
    texts = [
      ("Sec 36; the N1/2 of T3N R4W, except the NE1/4 of Sec 12", "no_section", some(1)),
      (
        "S1/2 Sec 12 T3N R4W. In Adams County, the E1/2 of Sec 12 T3N R4W, except the SE1/4",
        "ambiguous",
        some(2),
      ),
      ("Sections 11 (S1/2) and 12 (SE1/4), T3N R4W", "unknown_word", some(3)),
      ("Sections 1 through 6, both inclusive, and 12, T3N R4W", "unknown_word", some(4)),
      ("Lot 1 of Sec 12, Township 3 North, Ranges 3 (part) and 4 West", "unknown_word", some(5)),
      ("Sections 11 (S1/2) and 13 (SE1/4), T3N R4W", "unknown_word", none),
      ("Lot 1, Section 12, Township 3, Range 4 (210 East Main Street)", "unknown_word", some(6)),
      ("Lot 1, Section 12, Range 4, Township 3, 210 South Main Street", "unknown_word", some(7)),
      ("Lot 1, Section 12, Township 3, Range Four (4) East", "unknown_word", none),
      ("Lot 1, Section 12, Township 3, Ranges 4 and 5 East", "unknown_word", none),
    ]
    for at, (text, problem, alert) in texts { expect_in_review("d{at + 1}", text, problem, alert) }
    for number in 1..=7 { expect send("ann", "ACK {number}") == "OK" }
    close("ann")

    expect send("cy", "CORRECT d3 S1/2 Sec 11 and SE1/4 Sec 12, T3N R4W") == "OK corrected"
    expect send("cy", "DISMISS d4") == "OK dismissed"
    farm = "SE1/4 Sec 12 T3N R4W"
    var waiting = "NOTICE 8 d3 farm 1/4 {farm}\nCLEARED 9 d4 farm dismissed\n"
    reply = "{[1, 2, 5, 7, 8].map(number => "OPEN d{number} farm\n").join("")}OK 5"
    expect send("ann", sign_in_and_ask) == "OK ann\n{waiting}{reply}"
    close("ann")

    for number in 1..=200 {
      expect send("cy", "PUBLISH e{number} {farm}") == "OK published"
      waiting.add("NOTICE {number + 9} e{number} farm 1/4 {farm}\n")
    }

    kill()
    start([])
    signed_in = write_bytes_until(
      "again",
      "AUTH reviewer the-test-token-of-ann\n",
      1s,
      so_far => so_far.bytes().starts_with("OK ann\n"),
    )
    expect signed_in.bytes().utf8_lossy() + send("again", "PENDING") == "OK ann\n{waiting}{reply}"
    expect send("again", "PENDING") == reply
  })
}

// ## The plain model

type Steps = List<Step> where it.size <= 24

// Signs in the clerk and both reviewers, and checks all that each reviewer can be shown. The
// connections' names end with `session`.
fn connect_all(model: Model, session: Str) {
  connect_clerk("cy {session}")
  for reviewer in Reviewer.all {
    connection = "{reviewer.name} {session}"
    (parcels, pending) = (model.parcel_lines(reviewer), model.pending_lines(reviewer))
    waiting = model.numbered_lines(reviewer)
    expect connect_reviewer(connection, reviewer.name) == waiting.join("\n")

    // A client that asks at once is still sent all that's waiting before the reply.
    expect send("hasty", "AUTH reviewer the-test-token-of-{reviewer.name}\nPENDING")
      == (["OK {reviewer.name}"] + waiting + pending + ["OK {pending.size}"]).join("\n")
    close("hasty")

    expect send(connection, "PARCELS") == (parcels + ["OK {parcels.size}"]).join("\n")
    expect send(connection, "PENDING") == (pending + ["OK {pending.size}"]).join("\n")
    expect send(connection, "REVIEWS") == "OK\n{model.review_lines().join("\n")}".trim()
  }
}

// Takes a step, and checks every line that the sender and the reviewers are sent.
fn take_step(edit model: Model, step: Step, session: Str) {
  (counts, earlier_reviews) = (model.line_counts(), model.review_lines())
  Exchange { sender, request, reply } = model.take_step(step)
  received = send("{sender?.name else "cy"} {session}", request)
  (first_line, pushed) = received.cut('\n')
  expect (request, first_line) == (request, reply[..])
  if sender is none { expect pushed is none }

  reviews = model.review_lines().filter(line => not earlier_reviews.has(line))
  for at, reviewer in Reviewer.all {
    expected = model.numbered_lines(reviewer, counts[at]) + reviews
    with_reply = if sender == reviewer { pushed else "" } else { "" }
    expect "{with_reply}{receive("{reviewer.name} {session}")}" == expected.join("\n")
  }
}

test "clients are sent just what the model says, before and after a power failure" (
  earlier: Steps,
  later: Steps,
) {
  with_server(() => {
    var model = Model()
    connect_all(model, "before")
    for step in earlier { take_step(edit model, step, "before") }

    power_loss()
    start([])
    connect_all(model, "after")
    for step in later { take_step(edit model, step, "after") }
    connect_all(model, "at last")
  })
}

// ## One reviewer can't tell what another has

// Returns all that Ann and the clerk are sent. At the end, Ann tries every name and number that Bo
// could have used.
fn seen_by_ann_and_clerk(exchanges: [Exchange], highest_number: Int) -> List<Text> {
  var seen = List<Text>()
  with_users(() => {
    seen.push(send("ann", "REVIEWS"))
    for Exchange { sender, request, .. } in exchanges {
      reply = send(sender?.name else "cy", request)
      if sender is not some(:bo) { seen.append([reply, receive("ann"), send("ann", "PENDING")]) }
    }

    seen.append([connect_reviewer("again", "ann"), send("ann", "PARCELS")])
    for number in 1..=highest_number { seen.push(send("ann", "ACK {number}")) }
    for parcel in Parcel.all {
      seen.push(send("ann", "UNWATCH {parcel.name}"))
      seen.push(send("ann", "WATCH {parcel.name} Sec 12 T3N R4W"))
    }

    seen.push(send("ann", "CHECK Sec 12 T3N R4W"))
  })

  seen
}

test "Ann and the clerk are sent the same lines, whether or not Bo does anything" (steps: Steps) {
  var model = Model(), exchanges = List<Exchange>()
  for step in steps { exchanges.push(model.take_step(step)) }

  others = exchanges.filter(exchange => exchange.sender is not some(:bo))
  highest_number = model.line_counts().sum()
  expect seen_by_ann_and_clerk(exchanges, highest_number)
    == seen_by_ann_and_clerk(others, highest_number)
}
