import ./messages
import ./models { Exchange, Model, Reviewer, Step }
import ./reading { read_description }
import ./writing

test "a reviewer's quota is their own, and is freed when they stop watching" {
  strips = read_description("{"N2 ".repeat(8)} Secs 1, 2, 3, 4, 5, 6, 7, 8, 9, 10 T3N R4W")
  var state = State {}
  for number in 0..13 { state.watch("ann", "p{number}", strips) }

  expect state.watch("ann", "more", strips) fails :over_quota
  state.watch("bo", "more", strips)
  state.unwatch("ann", "p0")
  state.watch("ann", "more", strips)
}

test "the store refuses a change that loses a document or settles it twice" {
  var before = State {}
  _ = before.publish("d1", "Lot 4", Reading.of_text("Lot 4"))
  _ = before.settle("d1", :dismissed)

  var after = copy before, tx = saved_state.fake_tx("", Moment.epoch())
  match each(0..3) {
    0 => after.documents.remove("d1")
    1 => _ = after.documents.update("d1", document => { document.description = "Lot 5" })
    else => _ = after.documents.update("d1", document => { document.status = :published(Land()) })
  }

  saved_state.run_rules(before, after, edit tx)
  expect tx.broken_rule is not none
}

test "a saved document keeps its land and status, though its words are read another way now" {
  (text, saved) = each(
    ("The N1/2 and the SW1/4 of the NE1/4 of Sec 12 T3N R4W", Reading.of_text("N2 Sec 12 T3N R4W")),
    ("Sec 12 T3N R4W except NE4 less SW4 thereof", Reading.of_text("NW4 and SE4 Sec 12 T3N R4W")),
    ("Sec 1; N2 of T3N R4W, except NE4 Sec 12", Reading.of_text("Sec 1; NW4 Sec 12 T3N R4W")),
    ("Sec 12 T3N R4W. And except the NE1/4", Reading.unreadable(:ambiguous)),
    ("NE1/4 Sec 12 T3N R4W. Sec 13 T3N R4W", Reading.unreadable(:bad_grammar)),
    ("NE1/4 Sec 12 T3N R4W, Adams County", Reading.unreadable(:unknown_word)),
  )
  expect Reading.of_text(text) != saved

  var state = State {}
  status = state.publish("d1", text, saved)
  expect state.publish("d1", text, Reading.of_text(text)) == status
}

test "a saved document points at the same sections, though its words are searched another way now" {
  var state = State {}
  state.documents.insert("d1", Document {
    number: 1,
    description: "Secs 11 (S1/2) and 12",
    status: :in_review(:unknown_word),
    mentions: Mentions.of_text("Sec 11"),
  })

  state.watch("ann", "farm", read_description("Sec 12 T3N R4W"))
  state.watch("ann", "field", read_description("Sec 11 T3N R4W"))
  expect state.alerts_of("ann")
    == [OpenAlert { document_number: 1, document: "d1", parcel: "field" }]
}

test "a notice that was saved before there were alerts is still an overlap" {
  watched = read_description("NE1/4 Sec 12 T3N R4W")
  expect SavedLine.upgrade(Match { document: "d1", parcel: "farm", watched })
    == SavedLine { document: "d1", parcel: "farm", topic: :overlap(watched) }
}

test "a document that went to review before there were alerts only alerts new watches" {
  parcel = read_description("NE1/4 Sec 12 T3N R4W")
  var state = State {}
  state.watch("ann", "farm", parcel)
  state.documents.insert("d1", Document {
    number: 1,
    description: "Lot 4, Sec 12",
    status: :in_review(:unknown_word),
  })

  _ = state.publish("d1", "Lot 4, Sec 12", Reading.of_text("Lot 4, Sec 12"))
  state.watch("ann", "farm", parcel)
  state.watch("ann", "field", parcel)
  _ = state.settle("d1", :dismissed)
  expect state.numbered_lines(:ann)
    == ["ALERT 1 d1 field unknown_word Lot 4, Sec 12", "CLEARED 2 d1 field dismissed"]
}

test "a new watch is alerted oldest first, and again if it's watched again" {
  parcel = read_description("Secs 12 and 13 T3N R4W")
  var state = State {}
  for (id, text) in [("c", "Lot 1, T3N"), ("a", "Lot 1, Secs 12-13"), ("b", "13-3N-4W")] {
    _ = state.publish(id, text, Reading.unreadable(:unknown_word))
  }

  state.watch("ann", "farm", parcel)
  state.unwatch("ann", "farm")
  _ = state.settle("a", :dismissed)
  state.watch("ann", "farm", parcel)
  expect state.numbered_lines(:ann).map(line => copy line.cut_text(" farm").0)
    == ["ALERT 1 c", "ALERT 2 a", "ALERT 3 b", "ALERT 4 c", "ALERT 5 b"]
}

// ## The plain model

fn land_text(described: Land) -> Text { "{described.area()} {writing.describe(described)}" }

fn State.reply_to(edit self, exchange: Exchange) -> Text {
  change: Change = match protocol.parse(exchange.request) {
    :publish(id, words) => :publish(id, words, Reading.of_text(words))
    :correct(id, words) => :correct(id, read_description(words))
    :locate(id, words) => :locate(id, read_description(words))
    :dismiss(id) => :dismiss(id)
    :watch(id, words) => :watch(id, read_description(words))
    :unwatch(id) => :unwatch(id)
    :acknowledge(number) => :acknowledge(number)
    else => panic("every step is a change")
  }

  status = @apply(exchange.sender?.name else "cy", change) catch e { return "ERR {e.name}" }
  if change is :watch(_, watched) { return "OK {land_text(watched)}" }
  if status is some(current) { "OK {messages.status_text(current)}" } else { "OK" }
}

fn State.numbered_lines(self, reviewer: Reviewer, after: Int = 0) -> List<Text> {
  var lines = List<Text>(), last = after
  while @line_after(reviewer.name, last) is some((number, line)) {
    lines.push(messages.numbered_line(number, line))
    last = number
  }

  lines
}

fn State.review_lines(self) -> List<Text> {
  var lines = List<Text>(), last = 0
  while @review_after(last) is some((id, document)) {
    lines.push(messages.review_line(id, document))
    last = document.number
  }

  lines
}

test "reviewers get just the lines that the model says" (steps: List<Step>) {
  var state = State {}, model = Model()
  for step in steps {
    counts = model.line_counts()
    exchange = model.take_step(step)
    expect (exchange.request, state.reply_to(exchange)) == (exchange.request, exchange.reply)
    expect state.review_lines() == model.review_lines()
    for at, reviewer in Reviewer.all {
      expect state.numbered_lines(reviewer, counts[at])
        == model.numbered_lines(reviewer, counts[at])
      expect state.alerts_of(reviewer.name).map(alert => "OPEN {alert.document} {alert.parcel}")
        == model.pending_lines(reviewer)
    }
  }

  for reviewer in Reviewer.all {
    expect state.numbered_lines(reviewer) == model.numbered_lines(reviewer)
  }
}
