// Drafts descriptions at random, and works out their ground by the rules in README.md and NOTES.md
// as it goes. It seldom drafts a wording that's ambiguous, and says so when it has.
import random
import ./jumbles
import ./land { Section, SectionNumber, Township }
import ./plots { Ground, Plot }

// How an item of a list is worded, as in "the NW1/4" or "the N1/2 of the NE1/4".
pub type Form = lone_fraction | fraction_of_another | other

pub data Draft { text: Text, ground: Ground, form: Form = :other }

pub type Drafter {
  rng: random.Rng,
  pub readonly has_bad_exception: Bool = false,
  pub readonly is_ambiguous: Bool = false,
}

pub fn Drafter.new(seed: Int) -> Drafter { Drafter { rng: random.new(seed) } }

// Parts are named as fractions of `frame`, and chosen inside `room`. Brackets can go `depth` deep.
data Scope { frame: Plot, room: Plot, depth: Int, is_excepted: Bool = false }

fn Drafter.one_in(edit self, odds: Int) -> Bool { @rng.below(odds) == 0 }

fn Drafter.pick<T: Copy>(edit self, choices: [T]) -> T { jumbles.pick(edit @rng, choices) }

// ## Tracts

pub fn Drafter.description(edit self) -> Draft {
  first = if @one_in(4) { @tract_in_two_places() } else { @tract() }
  if not @one_in(3) { return first }

  rest = @description()
  Draft {
    text: "{first.text}{@pick([";", "; and"])} {rest.text}",
    ground: first.ground.plus(rest.ground),
  }
}

fn Drafter.tract(edit self) -> Draft {
  scope = @whole_section()
  section = scope.frame.section
  sections: List<Section> = if @one_in(3) {
    [section, Section { ..section, number: 36 }]
  } else {
    [section]
  }

  place = place_text(sections)

  (base, part) = @list_or_part(scope)
  exceptions = @exceptions(base.ground, part, scope, @rng.below(3))
  text = match @rng.below(4) {
    0 => "{base.text} of {place}{exceptions.text}"
    1 => "{base.text}{exceptions.text}, {place}"
    2 => "({base.text}{exceptions.text}) in {place}"
    else => "{place}: {base.text}{exceptions.text}"
  }

  plots =
    sections.flat_map(each => exceptions.ground.plots.map(plot => Plot { ..plot, section: each }))
  Draft { text, ground: Ground { plots } }
}

// Its exception has to say which place it's in.
fn Drafter.tract_in_two_places(edit self) -> Draft {
  first = @placed_list(@whole_section())
  second = @placed_list(@whole_section())
  both = first.ground.plus(second.ground)

  room = @pick(both.plots)
  exception =
    @placed_list(Scope { frame: Plot { section: room.section }, room, depth: 1, is_excepted: true })
  Draft {
    text: "{first.text} and {second.text}, except {exception.text}",
    ground: @take_away(both, exception.ground),
  }
}

fn Drafter.placed_list(edit self, scope: Scope) -> Draft {
  list = @list(scope)
  Draft { ..list, text: "{list.text} of {place_text([scope.frame.section])}" }
}

fn Drafter.whole_section(edit self) -> Scope {
  township = Township { tier: @pick([3, -3]), range: @pick([-4, -4, 4]) }
  whole = Plot { section: Section { township, number: SectionNumber(@pick([1, 12, 12])) } }
  Scope { frame: whole, room: whole, depth: @rng.below(4) }
}

// The sections are all in one township.
pub fn place_text(sections: [Section]) -> Text {
  Township { tier, range } = sections[0].township
  numbers = sections.map(section => "{section.number}").join(" and ")
  north_or_south = if tier < 0 { "{-tier}S" } else { "{tier}N" }
  east_or_west = if range < 0 { "{-range}W" } else { "{range}E" }
  "Sec {numbers} T{north_or_south} R{east_or_west}"
}

// ## Exceptions

// Returns the words that follow a base, and what they leave of it. If the base is a single part,
// they may refer to it as "thereof".
fn Drafter.exceptions(edit self, base: Ground, part: Plot?, scope: Scope, count: Int) -> Draft {
  var text = "", left = copy base
  for earlier in 0..count {
    is_set_apart = earlier > 0 and @one_in(2)
    text.add(if is_set_apart { @pick([" and", ", and", ";", "."]) } else { "" })

    // Now and then, an exception isn't aimed at what's left.
    room = @piece_of(if @one_in(12) { part else scope.frame } else { @pick(left.plots) })
    exception = if part is some(whole) and room != whole and @one_in(2) {
      if earlier > 0 and not is_set_apart { @is_ambiguous = true }
      @parts_thereof(whole, room)
    } else {
      @list(Scope { ..scope, room, is_excepted: true })
    }

    text.add(
      " {@pick(["except", "less", "less and except", "excepting therefrom"])} {exception.text}"
    )
    left = @take_away(left, exception.ground)
  }

  Draft { text, ground: left }
}

fn Drafter.parts_thereof(edit self, whole: Plot, room: Plot) -> Draft {
  var words = List<Text>(), ground = Ground {}
  for _ in 0..=@rng.below(2) {
    plot = @piece_of(room)
    words.push("{@fractions(whole, plot, words.is_empty()).text} thereof")
    ground = ground.plus(Ground.of(plot))
  }

  Draft { text: words.join(" and "), ground }
}

// An exception has to lie inside what's left of the land, and leave some of it.
fn Drafter.take_away(edit self, base: Ground, excepted: Ground) -> Ground {
  left = base.without(excepted)
  if excepted.without(base).is_empty() and not left.is_empty() { return left }

  @has_bad_exception = true
  base
}

// ## Lists and brackets

// If it drafts a single part, it also returns that.
fn Drafter.list_or_part(edit self, scope: Scope) -> (Draft, Plot?) {
  if @one_in(2) { return (@list(scope), none) }
  part = @part(scope, true)
  (part, part.ground.plots[0])
}

fn Drafter.list(edit self, scope: Scope) -> Draft {
  var list = @term(scope, true)
  var last_form = list.form
  for still_to_come in reverse 0..@pick([0, 0, 1, 2]) {
    term = @term(scope, false)
    if scope.is_excepted and last_form is :fraction_of_another and term.form is :lone_fraction {
      @is_ambiguous = true
    }

    last_form = term.form
    list.text.add("{if still_to_come > 0 { "," } else { @pick([" and", ", and"]) }} {term.text}")
    list.ground = list.ground.plus(term.ground)
  }

  list
}

fn Drafter.term(edit self, scope: Scope, is_first: Bool) -> Draft {
  if scope.depth == 0 or @one_in(2) { return @part(scope, is_first) }

  inner = Scope { ..scope, depth: scope.depth - 1 }
  if @one_in(2) { return @group(inner) }

  is_part = @one_in(2)
  base = if is_part { @part(scope, is_first) } else { @group(inner) }
  exceptions = @exceptions(
    base.ground,
    if is_part { base.ground.plots[0] } else { none },
    inner,
    1 + @rng.below(2),
  )
  Draft { ..base, text: "{base.text} ({exceptions.text.trim()})", ground: exceptions.ground }
}

fn Drafter.group(edit self, scope: Scope) -> Draft {
  outer = @piece_of(scope.room)
  has_outer = outer != scope.frame and @one_in(2)
  inner = if has_outer { Scope { ..scope, frame: outer, room: outer } } else { scope }

  (base, part) = @list_or_part(inner)
  exceptions = @exceptions(base.ground, part, inner, @rng.below(2))
  ending = if has_outer { " of {@fractions(scope.frame, outer, true).text}" } else { "" }
  form: Form = if has_outer { :fraction_of_another } else { :other }
  Draft { text: "({base.text}{exceptions.text}){ending}", ground: exceptions.ground, form }
}

// ## Parts

fn Drafter.part(edit self, scope: Scope, is_first: Bool) -> Draft {
  plot = @piece_of(scope.room)
  if plot != scope.frame { return @fractions(scope.frame, plot, is_first) }

  // In "N1/2 and all of Sec 12", the place would only be the last term's.
  Draft { text: if is_first { "all" } else { "(all)" }, ground: Ground.of(plot) }
}

fn Drafter.piece_of(edit self, room: Plot) -> Plot {
  var piece = room
  for _ in 0..@pick([0, 1, 1, 1, 2, 2, 3]) {
    if @one_in(2) and piece.rows.size > 1 {
      piece = @pick(piece.north_and_south())
    } else if piece.columns.size > 1 {
      piece = @pick(piece.west_and_east())
    }
  }

  piece
}

// Names a plot as a part of a larger one. An "of" is only safe in the first term of a list.
fn Drafter.fractions(edit self, frame: Plot, plot: Plot, may_use_of: Bool) -> Draft {
  way = frame.way_to(plot)
  var rows = way.0.reversed(), columns = way.1.reversed(), words = List<Text>()
  while not rows.is_empty() or not columns.is_empty() {
    var directions = List<Text>()
    if not @one_in(3) and rows.pop() is some(row) { directions.push(row) }
    if not @one_in(3) and columns.pop() is some(column) { directions.push(column) }
    if not directions.is_empty() { words.push(@fraction(directions)) }
  }

  link = if may_use_of { @pick([" ", " of ", " of the "]) } else { " " }
  text = "{@pick(["", "the "])}{words.reversed().join(link)}"
  form: Form = if words.size == 1 {
    :lone_fraction
  } else if link == " " {
    :other
  } else {
    :fraction_of_another
  }

  Draft { text, ground: Ground.of(plot), form }
}

fn Drafter.fraction(edit self, directions: [Text]) -> Text {
  is_half = directions.size == 1
  if @one_in(4) {
    return "{directions.join("")} {if is_half { "half" } else { "quarter" }}"
  }

  size = if is_half { @pick(["1/2", "/2", "2", "½"]) } else { @pick(["1/4", "/4", "4", "¼"]) }
  "{directions.map(direction => direction[..1].upper_ascii()).join("")}{size}"
}
