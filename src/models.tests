// A plain model of the broker, written from README.md and NOTES.md. Each reviewer has a desk of
// their own, and every parcel is compared with every document.
import ./deeds
import ./land { Section, Township }
import ./plots { Ground, Plot, Span }
import ./reading
import ./writing

// ## The steps, which have few names and places, so that they often meet

pub type Reviewer = ann | bo
pub type Parcel = farm | field | woods

// Each differs from the first in one way.
pub table Place | tier: Int | range: Int | number: land.SectionNumber {
  home          | 3         | -4         | 12
  next_door     | 3         | -4         | 13
  south         | -3        | -4         | 12
  east          | 3         | 4          | 12
}

// The smallest squares at these are neighbors, across the middle or in the very last halving.
pub table Mark  | distance: Int {
  edge          | 0
  before_middle | 127
  middle        | 128
  after_middle  | 129
}

pub type Halvings = Int where 0 <= it <= 8

// What's left of a side after halving it toward a mark.
pub data Side { halvings: Halvings, toward: Mark }
pub data Piece { rows: Side?, columns: Side? }

// The exception is left out if it couldn't be read.
pub data Tract { away: Place?, piece: Piece, exception: Piece }
pub data Deed { first: Tract, others: [Tract?; 2] }

// What an unreadable text says of where it is, and the places that it then points at.
pub table Hint | words: Str                       | places: [Place] {
  exact        | "Sec 12 T3N R4W and Lot 4"       | [:home]
  nowhere      | "Lot 4"                          | []
  section      | "Lot 4 of Section Twelve"        | [:home, :south, :east]
  township     | "Lot 4, Sec 37, T3N R4W"         | [:home, :next_door]
  tier         | "Lot 4, T3S"                     | [:south]
  range        | "Lot 4, Sec No. 12, R4E"         | [:east]
  run          | "Lot 4, Secs 11 to 13, T3 R4"    | [:home, :next_door, :south, :east]
  short_form   | "Lot 4, 13-3N-4W"                | [:next_door]
  elsewhere    | "Lot 4, Secs 11 and 14, T3N R4W" | []
}

// Documents and numbered lines are counted back from the latest, and may not exist.
pub type Age = Int where 0 <= it <= 3

pub type Step =
  | watch(Reviewer, Parcel, Deed)
  | unwatch(Reviewer, Parcel)
  | acknowledge(Reviewer, Age)
  | acknowledge_early(Reviewer)
  | publish(Deed)
  | publish_unreadable(Hint)
  | publish_again(Age, other_words: Deed?)
  | correct(Age, Deed)
  | locate(Age, Deed)
  | dismiss(Age)
  | repeat

fn Place.section(self) -> Section {
  Section { township: Township { tier: @tier, range: @range }, number: @number }
}

fn Hint.points_into(self, ground: Ground) -> Bool {
  @places.any(place => ground.plots.any(plot => plot.section == place.section()))
}

fn span_of(side: Side?) -> Span {
  Side { halvings, toward } = side else return Span {}
  size = 256 >> halvings
  Span { start: toward.distance / size * size, size }
}

fn Piece.plot(self, section: Section) -> Plot {
  Plot { section, rows: span_of(@rows), columns: span_of(@columns) }
}

fn plot_text(plot: Plot) -> Text {
  (rows, columns) = Plot { section: plot.section }.way_to(plot)
  halves = (columns + rows).reversed().map(half => "the {half} half of ").join("")
  "all of {halves}{deeds.place_text([plot.section])}"
}

fn Deed.draft(self) -> deeds.Draft {
  var words = List<Text>(), ground = Ground {}
  for tract in [@first] + @others.filter_map(other => other) {
    section = (tract.away else Place.home).section()
    base = Ground.of(tract.piece.plot(section))
    cut = base.shared_with(Ground.of(tract.exception.plot(section)))
    left = base.without(cut)

    if cut.is_empty() or left.is_empty() {
      words.push(plot_text(base.plots[0]))
      ground = ground.plus(base)
    } else {
      words.push((base.plots + cut.plots).map(plot => plot_text(plot)).join(" except "))
      ground = ground.plus(left)
    }
  }

  deeds.Draft { text: words.join("; "), ground }
}

// ## The model

data Desk {
  parcels: Map<Parcel, Ground> = Map(),
  lines: Map<Int, Text> = Map(),
  count: Int = 0,
  alerts: List<(Int, Parcel)> = [],  // Each is a filing's index, and a parcel.
}

data Filing {
  description: Text,
  status: Text,
  hint: Hint = :nowhere,
  correction: Ground = Ground {},
}

pub type Model {
  desks: [Desk; 2],
  filings: List<Filing> = [],
  last_step: Step = :publish_unreadable(:exact),
}

pub fn Model.new() -> Model { Model { desks: [Desk {}, Desk {}] } }

// A request, and the reply that it should get. The sender is none if it's the clerk.
pub data Exchange { sender: Reviewer?, request: Text, reply: Text }

const in_review = "in_review unknown_word"

pub fn Model.take_step(edit self, step: Step) -> Exchange {
  if step is not :repeat { @last_step = step }
  match step {
    :repeat => @take_step(@last_step)
    :watch(sender, parcel, deed) => {
      draft = deed.draft()
      edit desk = @desks[Int(sender)]
      is_new = not desk.parcels.has(parcel)
      reply = desk.watch(parcel, draft.ground)
      for index, filing in @filings {
        if is_new and filing.status == in_review { desk.alert(index, filing.hint, parcel) }
      }

      Exchange { sender, request: "WATCH {parcel.name} {draft.text}", reply }
    }
    :unwatch(sender, parcel) => {
      was_watched = @desks[Int(sender)].parcels.swap_remove(parcel) is not none
      @desks[Int(sender)].alerts.retain(alert => alert.1 != parcel)
      Exchange {
        sender,
        request: "UNWATCH {parcel.name}",
        reply: if was_watched { "OK" } else { "ERR not_found" },
      }
    }
    :acknowledge(sender, age) => @acknowledge(sender, @desks[Int(sender)].count - age)
    :acknowledge_early(sender) => @acknowledge(sender, @desks[Int(sender)].count + 1)
    :publish(deed) => {
      draft = deed.draft()
      @announce(@filings.size, "published", draft.ground)
      @file(Filing { description: draft.text, status: "published" })
    }
    :publish_unreadable(hint) => {
      for edit desk in @desks {
        for parcel in Parcel.all { desk.alert(@filings.size, hint, parcel) }
      }

      @file(Filing { description: hint.words, status: in_review, hint })
    }
    :publish_again(age, other_words) => {
      index = @filings.size - 1 - age
      filing = @filings.get(index) else return @take_step(:publish_unreadable(:exact))
      words = other_words?.draft().text else filing.description
      from_clerk(
        "PUBLISH d{index} {words}",
        if words == filing.description { "OK {filing.status}" } else { "ERR conflict" },
      )
    }
    :correct(age, deed) => {
      (index, draft) = (@filings.size - 1 - age, deed.draft())
      from_clerk("CORRECT d{index} {draft.text}", @settle(index, "corrected", draft.ground))
    }
    :locate(age, deed) => {
      (index, draft) = (@filings.size - 1 - age, deed.draft())
      from_clerk("LOCATE d{index} {draft.text}", @settle(index, "located", draft.ground))
    }
    :dismiss(age) => {
      index = @filings.size - 1 - age
      from_clerk("DISMISS d{index}", @settle(index, "dismissed", Ground {}))
    }
  }
}

fn from_clerk(request: Str, reply: Str) -> Exchange { Exchange { sender: none, request, reply } }

fn Desk.watch(edit self, parcel: Parcel, ground: Ground) -> Text {
  if @parcels.get_or_insert(parcel, ground).land() != ground.land() { return "ERR conflict" }
  "OK {ground_text(ground)}"
}

fn Desk.alert(edit self, index: Int, hint: Hint, parcel: Parcel) {
  if not hint.points_into(@parcels.get(parcel) else return) { return }
  @alerts.push((index, parcel))
  @tell("ALERT", index, parcel, "unknown_word {hint.words}")
}

fn Desk.tell(edit self, verb: Str, index: Int, parcel: Parcel, details: Str) {
  @count += 1
  @lines[@count] = "{verb} {@count} d{index} {parcel.name} {details}"
}

fn Model.acknowledge(edit self, sender: Reviewer, number: Int) -> Exchange {
  edit desk = @desks[Int(sender)]
  _ = desk.lines.swap_remove(number)
  reply = if 1 <= number <= desk.count { "OK" } else { "ERR not_found" }
  Exchange { sender, request: "ACK {number}", reply }
}

fn Model.file(edit self, filing: Filing) -> Exchange {
  @filings.push(filing)
  from_clerk("PUBLISH d{@filings.size - 1} {filing.description}", "OK {filing.status}")
}

fn Model.settle(edit self, index: Int, status: Str, correction: Ground) -> Text {
  filing = @filings.get(index) else return "ERR not_found"
  if filing.status == in_review {
    @filings[index] = Filing { ..filing, status, correction }
    @announce(index, status, correction)
  } else if filing.status != status or filing.correction.land() != correction.land() {
    return "ERR conflict"
  }

  "OK {status}"
}

fn Model.announce(edit self, index: Int, status: Str, claimed: Ground) {
  verb = if status == "located" { "POSSIBLE" } else { "NOTICE" }
  for edit desk in @desks {
    for parcel in Parcel.all {
      common = (desk.parcels.get(parcel) else continue).shared_with(claimed)
      if not common.is_empty() {
        desk.tell(verb, index, parcel, ground_text(common))
      } else if desk.alerts.has((index, parcel)) {
        desk.tell("CLEARED", index, parcel, status)
      }
    }

    desk.alerts.retain(alert => alert.0 != index)
  }
}

// The model borrows the broker's words, once it has seen that they read back as the same ground.
fn ground_text(ground: Ground) -> Text {
  words = writing.describe(ground.land())
  expect reading.read_description(words) == ground.land()
  "{ground.fraction()} {words}"
}

// ## What a new connection should be shown

pub fn Model.numbered_lines(self, reviewer: Reviewer, after: Int = 0) -> List<Text> {
  lines = @desks[Int(reviewer)].lines
  lines.keys().filter(number => number > after).sorted().map(number => lines[number])
}

pub fn Model.line_counts(self) -> List<Int> { @desks.map(desk => desk.count) }

pub fn Model.parcel_lines(self, reviewer: Reviewer) -> List<Text> {
  parcels = @desks[Int(reviewer)].parcels
  Parcel.all.filter_map(
    parcel => parcels.get(parcel).map(ground => "PARCEL {parcel.name} {ground_text(ground)}")
  )
}

pub fn Model.pending_lines(self, reviewer: Reviewer) -> List<Text> {
  var lines = List<Text>()
  for index in 0..@filings.size {
    for parcel in Parcel.all {
      if @desks[Int(reviewer)].alerts.has((index, parcel)) {
        lines.push("OPEN d{index} {parcel.name}")
      }
    }
  }

  lines
}

pub fn Model.review_lines(self) -> List<Text> {
  var lines = List<Text>()
  for index, filing in @filings {
    if filing.status == in_review {
      lines.push("REVIEW d{index} unknown_word {filing.description}")
    }
  }

  lines
}
