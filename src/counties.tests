import random
import ./deeds { Drafter }
import ./jumbles { pick }
import ./reading { read_description, Reading }

// Each has an @ where a county can go.
const settings: List<Text> = [
  "NE1/4 Sec 12 T3N R4W@",
  "NE1/4 Sec 12, T. 3 N., R. 4 W.@.",
  "NE1/4 Sec 12, Township 3 North, Range 4 West of the 6th P.M.@, except the N1/2 thereof",
  "NE1/4 Sec 12 T3N R4W, Montana Meridian@ less the N1/2 thereof",
  "NE1/4 Sec 12 T3N R4W@ save and except the N1/2 thereof",
  "NE1/4 Sec 12 T3N R4W@ and the north half of Sec 13 T4N R4W@",
  "NE1/4 Sec 12 T3N R4W@, north half of Sec 13 T4N R4W@",
  "Sec 12 T3N R4W (except the NE1/4 Sec 12 T3N R4W@)",
  "Sec 12 T3N R4W@: W1/2",
  "T3N R4W@ Sec 1: N1/2; T4N R4W@ all of Sec 2",
  "T3N R4W@ west half of Sec 1",
]

fn expect_ignored(county: Str) {
  for setting in settings {
    text = setting.replace("@", county)
    expected = Reading.readable(read_description(setting.replace("@", "")))
    expect (text, Reading.of_text(text)) == (text, expected)
  }
}

fn expect_refused(county: Str) {
  for setting in settings {
    text = setting.replace("@", county)
    expect (text, Reading.of_text(text) is :unreadable(_)) == (text, true)
  }
}

fn each_form(name: Str) -> Text {
  title = each("County", "parish")
  each("{name} {title}", "{title} of {name}", "THE {title} OF {name}")
}

test "a county is passed over, however it's introduced and written" {
  // Some of these are also the names of meridians.
  name = each("Adams", "WELD", "rapides", "Washington", "Boise")
  expect_ignored("{each(",", " in", ", In")} {each_form(name)}")
}

test "a county has to be whole, and follow a township after a comma or \"in\"" {
  expect_refused(
    each(
      " Adams County",
      " of Adams County",
      "; Adams County",
      " in, Adams County",
      ", all in Adams County",
      ", the Adams County",
      ", Adams",
      ", Adams Co.",
      ", County",
      ", County of",
      ", County Weld",
      ", Adams County, Clay County",
      ", Adams County, 6th P.M.",
    )
  )
}

expect read_description("NE1/4 Sec 12, Adams County, T3N R4W") fails :unknown_word

test "a name may have several words" {
  names = phrases_in("""
    Red Willow, St. Louis, St Louis, Saint Louis, Ste. Genevieve, Lewis and Clark, Lewis & Clark,
    Box Butte, Scotts Bluff, Jo Daviess, Fond du Lac, Lake of the Woods, St. John the Baptist,
    East Baton Rouge, West Carroll, Miami-Dade, Grand Forks, San Luis Obispo, San Bernardino,
    Salt Lake, Indian River, New York, Blue Heron
    """)
  expect_ignored(", {each_form(each(names))}{each("", ", Montana")}")
}

test "every listed name is read, and so is a name that only begins as one does" {
  names = whole_names + first_words.map(word => "{word} Heron") + first_words
  shorter: List<Text> = ["Lewis", "Lake", "Grand", "King", "St. John", "San Luis"]
  expect_ignored(" in {each_form(each(names + shorter))}, Ohio")
}

test "a name may have an apostrophe, straight or curly" {
  name = each("O'Brien", "O’BRIEN", "St. Mary's", "Prince George’s")
  expect_ignored(", {each_form(name)}{each("", ", Iowa")}")
  expect read_description("NE1/2 Sec 12 T3N R4W, {each_form(name)}") fails :bad_fraction
}

test "any other apostrophe is an unknown word, whatever else is wrong" {
  text = each(
    "The north 100' of Sec 12 T3N R4W, Adams County",
    "The north 100 feet of O'Brien's farm",
    "The north 100 feet of the Miller’s farm, Sec 12 T3N R4W, O'Brien County",
    "NE1/2 Sec 12 T3N R4W, County of Weld Miller's",
    "NE1/2 Sec 12 T3N R4W, 'Adams' County",
    "N'W1/4 Sec 12 T3N R4W",
    "Sec 12, O'Brien County, T3N R4W",
  )
  expect read_description(text) fails :unknown_word
}

// ## States

const fifty_states: List<Text> = phrases_in("""
  Delaware, Pennsylvania, New Jersey, Georgia, Connecticut, Massachusetts, Maryland, South Carolina,
  New Hampshire, Virginia, New York, North Carolina, Rhode Island, Vermont, Kentucky, Tennessee,
  Ohio, Louisiana, Indiana, Mississippi, Illinois, Alabama, Maine, Missouri, Arkansas, Michigan,
  Florida, Texas, Iowa, Wisconsin, California, Minnesota, Oregon, Kansas, West Virginia, Nevada,
  Nebraska, Colorado, North Dakota, South Dakota, Montana, Washington, Idaho, Wyoming, Utah,
  Oklahoma, New Mexico, Arizona, Alaska, Hawaii
  """)

expect Set.of(fifty_states).size == 50 and states.size == 50

test "any state may follow a county" {
  expect_ignored(", {each_form("Adams")}, {each("", "State of ")}{each(fifty_states)}")
}

test "a state has to be spelled out, and follow its county after a comma" {
  state = each(
    " Nebraska",
    " in Nebraska",
    "; Nebraska",
    ", the State of Nebraska",
    ", State of",
    ", Nebr.",
    ", NE",
    ", IN",
    ", N. Dakota",
    ", State of W Virginia",
    ", Dakota",
    ", Ontario",
    ", Nebraska, Iowa",
    ", Washington Meridian",
  )
  expect_refused(", {each_form("Adams")}{state}")
}

test "a state with no county isn't read" {
  expect_refused("{each(",", " in")} {each("", "State of ")}{each(fifty_states)}")
}

// ## Words that mustn't be taken for a name

test "no word of a description is a county's name" {
  words = """
    all and except excepting excluding less save thereof therefrom of in the half quarter qtr Sec
    sections Twp Range north SE southwest 12 ; County
    """
  word = each(words.words().list())
  expect_refused(each(", {each_form(word)}", ", Red {word} County"))
}

test "no other words can hide beside a county's name" {
  words = each(
    "except",
    "outside",
    "minus",
    "partly",
    "not in",
    "north of",
    "and all of",
    "Lot A",
    "and Outlot B",
    "less the road",
    "reserving minerals",
    "Clay and",
    "Clay",
  )
  name = each("Adams", "Red Willow", "Lewis", "Lewis and Clark", "Grand", "Lake", "St. Louis")
  expect_refused(each(", {words} {name} County", ", {words} the County of {name}"))
  if words is not "except" | "and all of" { expect_refused(", County of {name} {words}") }
}

// ## Adding a county to any description

// Some of these end in a name that the next words might seem to continue.
const counties: List<Text> = [
  ", Adams County",
  " in O'Brien County, Iowa",
  ", in the County of Lewis",
  ", County of Lewis and Clark, State of West Virginia",
  ", County of Lake",
  ", County of Red",
  " in Parish of St. John",
]

test "a drafted description is read the same with a county after each township" (seed: u32) {
  var drafter = Drafter(seed)
  plain = drafter.description().text
  for county in counties {
    text = plain.replace("R4W", "R4W{county}").replace("R4E", "R4E{county}")
    expect (text, Reading.of_text(text)) == (text, Reading.of_text(plain))
  }
}

// Each @ is the end of a township.
fn jumble_of_tracts(edit rng: random.Rng) -> Text {
  terms = phrases_in("""
    N2 Sec 1, the E2 Sec 1, north half Sec 1, Sec 1, Sec 2, all of Sec 2, NE4, all, Sec 1: N2,
    NE4 NE4 Sec 1, the SW4 thereof, (W2 Sec 1), (except NE4)
    """)
  links = "@|@,|@:|@;|@.|@ and|@. And|@., and|@ of|@ less|@, save and except|@. Except|except|and|;".split(
    '|'
  ).map(link => link.replace("@", "T{3 + rng.below(2)}N R4W@"))

  var text = if rng.below(4) == 0 { "{pick(edit rng, links[..5])} " } else { "" }
  for _ in 0..rng.below(4) { text.add("{pick(edit rng, terms)} {pick(edit rng, links)} ") }

  "{text}{pick(edit rng, terms)}{if rng.below(4) == 0 { "" } else { " T3N R4W@." }}"
}

test "any jumble of tracts goes on after a county as it does after a spelled-out meridian" {
  var rng = random.new(1), accepted = 0
  for _ in 0..10_000 {
    jumble = jumble_of_tracts(edit rng)
    text = jumble.replace("@", pick(edit rng, counties))
    expected = Reading.of_text(jumble.replace("@", ", Boise Meridian"))
    expect (text, Reading.of_text(text)) == (text, expected)
    if expected is :readable(_) { accepted += 1 }
  }

  expect accepted > 1_000
}

test "adding counties never gives different land, in any jumble of tracts" {
  var rng = random.new(2), compared = 0
  for _ in 0..20_000 {
    jumble = jumble_of_tracts(edit rng)
    :readable(expected) = Reading.of_text(jumble.replace("@", "")) else continue

    // A county goes after just some of the townships, and the township may get a period of its own.
    var text = ""
    pieces = jumble.split('@').list()
    for piece in pieces[..pieces.size - 1] {
      county = pick(edit rng, counties)
      text.add("{piece}{pick(edit rng, ["", county, ".{county}"])}")
    }

    text.add(pieces[pieces.size - 1])
    if Reading.of_text(text) is :readable(found) {
      expect (text, found) == (text, expected)
      compared += 1
    }
  }

  expect compared > 2_000
}

test "beginning a sentence with its county never gives different land, in any jumble of tracts" {
  var rng = random.new(3), compared = 0
  for _ in 0..30_000 {
    first = jumble_of_tracts(edit rng).replace("@", pick(edit rng, ["", ", 6th P.M"]))
    second = jumble_of_tracts(edit rng).replace("@", "")
    :readable(expected) = Reading.of_text("{first} {second}") else continue

    county = pick(edit rng, counties).trim_prefix(",").trim().trim_prefix("in ")
    text = "{first} In {county}{pick(edit rng, ["", ",", ":", ", and"])} {second}"
    if Reading.of_text(text) is :readable(found) {
      expect (text, found) == (text, expected)
      compared += 1
    }
  }

  expect compared > 200
}

test "a county that can't begin a sentence, or that heads its sections, raises no doubt" {
  setting = each(
    "N2 Sec 12 T3N R4W.@ except the NE4",
    "N2 Sec 12 T3N R4W.@, and except the NE4",
    "N2 Sec 12 T3N R4W.@ (less the NE4) and Sec 13",
    "N2 Sec 12 T3N R4W.@; except the NE4",
    "N2 Sec 12 (except NE4 Sec 12 T3N R4W.@) and Sec 13",
    "N2 Sec 12 except NE4 Sec 12 T3N R4W.@; Sec 13",
    "N2 Sec 12 except NE4 Sec 12 T3N R4W.@",
    "N2 Sec 12 T3N R4W.,@, and the E2 Sec 12 except the NE4",
    "N2 Sec 12 T3N R4W. Boise Meridian@, and the E2 Sec 12 except the NE4",
    "T3N R4W.@, Sec 12: N2 except the NE4",
  )
  text = setting.replace("@", each(" in Adams County", " in the Parish of Rapides, Louisiana"))
  expect read_description(text) == read_description(setting.replace(",@", "").replace("@", ""))
}

test "a county doesn't join a part to what follows its township" {
  later = each("SE4", "of the SE4", "Sec 2")
  expect read_description("Sec 1: N2 T3N R4W. in Adams County {later}") fails :bad_grammar
}
