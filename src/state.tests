import ./grids { CoarsePart }
import ./reading { read_description }
import ./writing

test "a reviewer's quota is their own, and is freed when they stop watching" {
  strips = read_description("{"N2 ".repeat(8)} Secs 1, 2, 3, 4, 5, 6, 7, 8, 9, 10 T3N R4W")
  var state = State {}
  for number in 0..13 { state.watch("ann", "p{number}", strips) }

  expect state.watch("ann", "more", strips) fails :over_quota
  state.watch("bo", "more", strips)
  state.unwatch("ann", "p0")
  state.watch("ann", "more", strips)
}

test "the store refuses a change that loses a document or settles it twice" {
  var before = State {}
  _ = before.publish("d1", "Lot 4", Reading.of_text("Lot 4"))
  before.dismiss("d1")

  var after = copy before, tx = saved_state.fake_tx("", Moment.epoch())
  match each(0..3) {
    0 => after.documents.remove("d1")
    1 => _ = after.documents.update("d1", document => { document.description = "Lot 5" })
    else => _ = after.documents.update("d1", document => { document.status = :published(Land()) })
  }

  saved_state.run_rules(before, after, edit tx)
  expect tx.broken_rule is not none
}

test "a saved document keeps its land and status, though its words are read another way now" {
  (text, saved) = each(
    ("The N1/2 and the SW1/4 of the NE1/4 of Sec 12 T3N R4W", Reading.of_text("N2 Sec 12 T3N R4W")),
    ("NE1/4 Sec 12 T3N R4W. Sec 13 T3N R4W", Reading.unreadable(:bad_grammar)),
  )
  expect Reading.of_text(text) != saved

  var state = State {}
  status = state.publish("d1", text, saved)
  expect state.publish("d1", text, Reading.of_text(text)) == status
}

// ## A plain model, in which land is a set of cells and every parcel is compared with every document

// There are few names and sections, so that steps often meet.
type Name = a | b
type Number = Int where 1 <= it <= 2
type Cells = Set<(Int, (Int, Int))>

data Tract { section: Number, part: CoarsePart }
data Deed { first: Tract, others: [Tract?; 2] }

type Step =
  | watch(reviewer: Name, parcel: Name, deed: Deed)
  | unwatch(reviewer: Name, parcel: Name)
  | publish(Deed)

fn Deed.tracts(self) -> List<Tract> { [@first] + @others.filter_map(tract => tract) }

fn Deed.cells(self) -> Cells {
  Set.of(
    @tracts()
      .flat_map(tract => grids.cells_of([tract.part]).map(cell => (Int(tract.section), cell)))
  )
}

fn wording(tracts: [Tract]) -> Text {
  var text = ""
  for tract in tracts {
    part = tract.part.part()
    text.add("all of ")
    for row in part.rows.reversed() { text.add("the {row.name} half of ") }
    for column in part.columns.reversed() { text.add("the {column.name} half of ") }
    text.add("section {tract.section}, T3N R4W; ")
  }

  text
}

fn land_of(cells: Cells) -> Land {
  tracts = cells.keys()
    .map(((section, cell)) => Tract { section: Number(section), part: CoarsePart.of_cell(cell) })
  read_description(wording(tracts))
}

// Acknowledges all the notices, and returns the land that each one's text describes.
fn take_notices(edit state: State, document: Id) -> Map<(Text, Text), Land> {
  var found = Map<(Text, Text), Land>()
  for reviewer in Name.all {
    while state.notice_after(reviewer.name, 0) is some((number, notice)) {
      key: (Text, Text) = (reviewer.name, notice.parcel)
      expect notice.document == document and not found.has(key)
      found[key] = read_description(writing.describe(notice.overlap))
      state.acknowledge(reviewer.name, number)
    }
  }

  found
}

test "reviewers get just the notices that the model says" (steps: List<Step>) {
  var state = State {}, watched = Map<(Text, Text), Cells>()
  for index, step in steps {
    match step {
      :watch(reviewer, parcel, deed) => {
        key: (Text, Text) = (reviewer.name, parcel.name)
        described = read_description(wording(deed.tracts()))
        if watched.get_or_insert(key, deed.cells()) == deed.cells() {
          state.watch(reviewer.name, Id(parcel.name), described)
        } else {
          expect state.watch(reviewer.name, Id(parcel.name), described) fails :conflict
        }
      }
      :unwatch(reviewer, parcel) => {
        if watched.swap_remove((reviewer.name, parcel.name)) is not none {
          state.unwatch(reviewer.name, Id(parcel.name))
        }
      }
      :publish(deed) => {
        (id, text) = (Id("d{index}"), wording(deed.tracts()))
        expect state.publish(id, text, Reading.of_text(text)) is :published(_)

        var expected = Map<(Text, Text), Land>()
        for key, cells in watched {
          common = cells.intersection(deed.cells())
          if not common.is_empty() { expected[key] = land_of(common) }
        }

        expect take_notices(edit state, id) == expected
      }
    }
  }
}
