// The fourth stage of reading a description, which builds a tree from its tokens. Wording that
// could fairly mean two things is refused, since a wrong guess could hide a claim from a reviewer.
//
//     description = tract { ";" ["and"] tract }
//     tract       = [place ":"] list exceptions
//     exceptions  = { "except" list }
//     list        = term [["of"] place] { ("and" | ",") term [["of"] place] }
//     term        = ("all" | ["all of"] (place | chain ["thereof"] | group)) ["(" exceptions ")"]
//     group       = "(" list exceptions ")" ["of" chain]
//     chain       = ["the"] fraction { ["of" ["the"]] fraction }
import ./land { Section }
import ./parts { Part }
import ./problems { Problem }
import ./tokens { Token }

pub type Tree =
  | part(Part)
  | thereof(Part)  // One that's left in the finished tree had no single part to refer to.
  | several(List<Tree>)
  | except(Tree, exceptions: List<Tree>)
  | inside(Tree, outer: Part)
  | placed(Tree, sections: List<Section>)
  | overlapping(Tree, part: Part)  // The tree, which is ambiguous unless it has ground in the part.

// Returns each list of sections that the tree names.
fn Tree.places(self) -> List<List<Section>> {
  match self {
    :part(_) | :thereof(_) => []
    :except(base, exceptions) => base.places() + exceptions.flat_map(tree => tree.places())
    :several(trees) => trees.flat_map(tree => tree.places())
    :inside(tree, _) | :overlapping(tree, _) => tree.places()
    :placed(_, sections) => [sections]
  }
}

fn Tree.names_place(self) -> Bool { not @places().is_empty() }

fn Tree.names_any_of(self, sections: [Section]) -> Bool {
  @places().any(place => place.any(section => sections.has(section)))
}

pub fn Tree.only_place(self) -> List<Section>? {
  places = @places()
  first = try places.first()
  if places.all(place => place == first) { first } else { none }
}

fn Tree.only_part(self) -> Part? {
  match self {
    :part(part) => part
    :placed(tree, _) => tree.only_part()
    else => none
  }
}

// A "thereof" in one of the tree's own exceptions doesn't count.
fn Tree.says_thereof(self) -> Bool {
  match self {
    :thereof(_) => true
    :several(trees) => trees.any(tree => tree.says_thereof())
    :placed(tree, _) => tree.says_thereof()
    else => false
  }
}

// Replaces each "thereof" in an exception with the part that it's excepted from.
fn Tree.referring_to(self, outer: Part) -> Tree {
  match self {
    :thereof(part) => :part(part.within(outer))
    :several(trees) => :several(trees.map(tree => tree.referring_to(outer)))
    :placed(tree, sections) => :placed(tree.referring_to(outer), sections)
    else => self
  }
}

pub fn parse(input: [Token]) -> Tree {
  settled = without_doubtful_periods(input)
  var parser = Parser { rest: settled }, tracts = List<Tree>()
  loop {
    tracts.push(parser.tract() catch TooDeep {} { fail Problem.too_complex })
    if parser.rest is [] | [:semicolon] { return :several(tracts) }
    if not parser.eat(:semicolon) { fail Problem.bad_grammar }
    _ = parser.eat(:conjunction)
  }
}

// Whether a sentence ended only matters to an exception, which doesn't reach into another tract.
fn without_doubtful_periods(input: [Token]) -> List<Token> {
  for tract in input.split_where(token => token is :semicolon) {
    if tract.has(:doubtful_period) and tract.any(token => token is :except(_)) {
      fail Problem.ambiguous
    }
  }

  input.filter(token => token is not :doubtful_period)
}

type Parser {
  rest: [Token],
  borrowed: List<List<Section>> = [],  // The places that this tract's parts took from exceptions.
  is_in_exception: Bool = false,
}

// A township is passed over wherever it stands, since the sections already have theirs.
fn Parser.skip(edit self, count: Int) {
  @rest = @rest[count..]
  if @rest is [:township(_), ..] { @rest = @rest[1..] }
}

// Returns the tokens that have been read since `@rest` was `start`.
fn Parser.read_since(self, start: [Token]) -> [Token] { start[..start.size - @rest.size] }

fn Parser.eat(edit self, token: Token) -> Bool {
  if @rest.is_empty() or @rest[0] != token { return false }
  @skip(1)
  true
}

fn Parser.tract(edit self) -> Tree {
  [:place(sections), :colon, ..] = @rest else return @tract_without_heading()
  @skip(2)
  tree = @list_with_exceptions()
  if tree.names_place() { fail Problem.ambiguous }
  :placed(tree, sections)
}

fn Parser.tract_without_heading(edit self) -> Tree {
  tree = @list_with_exceptions()

  // In "N1/2 (except NE1/4 Sec 1) and SW1/4 of Secs 1 and 2", the N1/2 may lie in one or in both.
  places = tree.places()
  for borrowed in replace(edit @borrowed, []) {
    if places.any(place => is_wider(place, borrowed)) { fail Problem.ambiguous }
  }

  tree
}

fn is_wider(place: [Section], other: [Section]) -> Bool {
  place.size > other.size and other.all(section => place.has(section))
}

fn Parser.list_with_exceptions(edit self) -> Tree {
  start = @rest
  base = @list()
  @exceptions(base, start)
}

// `start` is what `@rest` was when the base began.
fn Parser.exceptions(edit self, take base: Tree, start: [Token]) -> Tree {
  var exceptions = List<Tree>()
  while @rest is [:except(is_set_apart), ..] {
    @skip(1)
    was_in_exception = replace(edit @is_in_exception, true)
    exception = @list()
    @is_in_exception = was_in_exception

    // In "Sec 12 except the NE1/4 less the SW1/4 thereof", "thereof" may mean the NE1/4.
    if exception.says_thereof() and not exceptions.is_empty() and not is_set_apart {
      fail Problem.ambiguous
    }

    exceptions.push(
      if base.only_part() is some(part) { exception.referring_to(part) } else { exception }
    )
  }

  if exceptions.is_empty() { return base }

  // In "SE1/4 except the N1/2 thereof, Sec 12", the place at the end is the base's too.
  if not base.names_place() and Tree.several(exceptions).only_place() is some(sections) {
    @borrowed.push(sections)
    if reaches_place(start) { return :except(:placed(base, sections), exceptions) }
  }

  :except(base, exceptions)
}

// A part never takes its section from beyond the township that follows it. So the N1/2 has none in
// "the N1/2 of T3N R4W, except the NE1/4 of Sec 12", or in "N1/2, T3N R4W, and the NW1/4 of Sec 5".
fn reaches_place(from: [Token]) -> Bool {
  from.first_where(token => token is :place(_) | :township(_)) is some(:place(_))
}

fn Parser.bracketed_exceptions(edit self, take base: Tree, start: [Token]) -> Tree {
  if @rest is not [:open, :except(_), ..] { return base }
  @skip(1)
  tree = @exceptions(base, start)
  if not @eat(:close) { fail Problem.bad_grammar }
  tree
}

fn Parser.list(edit self) -> Tree {
  max_depth 32

  // The latest terms wait for a place, since "N1/2 and SW1/4 of Sec 12" puts both in section 12.
  var done = List<Tree>(), waiting = List<Tree>(), start_of_waiting = @rest
  var has_open_comma = false
  loop {
    start = @rest
    if waiting.is_empty() { start_of_waiting = start }
    base = @term()
    is_bare = is_bare_term(@read_since(start))
    is_of_another = has_outer_part(@read_since(start))
    names_own_place = base.names_place()
    term = @bracketed_exceptions(base, start)

    // The "thereof" in "NE1/4 and NW1/4 thereof" may or may not cover both.
    if term is :thereof(_) and waiting.last() is not none | some(:thereof(_)) {
      fail Problem.ambiguous
    }

    if term.names_place() {
      done.append(replace(edit waiting, []))
      done.push(term)
    } else {
      waiting.push(term)
    }

    place = if waiting.is_empty() { none } else { @place(start_of_waiting) }
    if place is some(sections) {
      placed = Tree.placed(as_one(replace(edit waiting, [])), sections)
      done.push(@bracketed_exceptions(placed, start_of_waiting))
    }

    // Deeds use "NE1/4, SW1/4" for both "and" and "of", so such a list has to end with an "and".
    has_comma = @eat(:comma)
    has_conjunction = @eat(:conjunction)
    is_last = not has_comma and not has_conjunction
    if has_open_comma and (is_last or place is not none) { fail Problem.ambiguous }
    if is_last { return as_one(done + waiting) }
    has_open_comma = not has_conjunction and place is none and @rest is not [:place(_), ..]

    // In "Sec 12, NE1/4 and SE1/4, Sec 13", the parts may belong to the section before them.
    if @read_since(start) is [:place(_), :comma] and without_the(@rest) is [:fraction(_), ..] {
      fail Problem.ambiguous
    }

    // In "N1/2 (except NE1/4 Sec 12), Sec 12", the last place may only say where the N1/2 lies.
    if not has_conjunction
        and @rest is [:place(next), ..]
        and done.last() is some(earlier)
        and earlier.names_any_of(next) {
      fail Problem.ambiguous
    }

    // The next term may share this one's "of", as in "the N1/2 of the NE1/4 and NW1/4" or "the N1/2
    // of Sec 12 and Sec 13". Taking it whole can only leave out claimed land in an exception.
    if @is_in_exception {
      is_part_of_section = not names_own_place and waiting.is_empty()
      if is_part_of_section and @rest is [:place(_), ..] { fail Problem.ambiguous }
      if is_of_another and place is none and is_at_lone_fraction(@rest) { fail Problem.ambiguous }
    }

    // "NE1/4 and NW1/4 of the SE1/4" may or may not put the first term in the SE1/4 too. That's
    // only ruled out if there's a second "the", and the two would overlap as pieces of the SE1/4.
    if is_bare and inner_part(@rest) is some(inner) and waiting.pop() is some(earlier) {
      if without_all_of(@rest) is not [:the, ..] { fail Problem.ambiguous }
      waiting.push(:overlapping(earlier, inner))
    }
  }
}

fn as_one(take trees: List<Tree>) -> Tree {
  if trees is [only] { only } else { :several(trees) }
}

fn Parser.term(edit self) -> Tree {
  start = @rest
  if @rest is [:place(_), ..] or @eat(:all) {
    if @place(start) is some(sections) { return :placed(:part(Part {}), sections) }
    if not @eat(:of) { return :part(Part {}) }
  }

  if not @eat(:open) {
    part = @chain()
    return if @eat(:thereof) { :thereof(part) } else { :part(part) }
  }

  group = @list_with_exceptions()
  if not @eat(:close) { fail Problem.bad_grammar }
  if group.names_place() or not is_at_outer_part(@rest) { return group }

  @skip(1)
  :inside(group, @chain())
}

// Reads a place if one comes next, along with the ", of" that may lead up to it. It's for the parts
// that begin at `start`.
fn Parser.place(edit self, start: [Token]) -> List<Section>? {
  var ahead = Parser { rest: @rest }
  _ = ahead.eat(:comma)
  _ = ahead.eat(:of)
  [:place(sections), ..] = ahead.rest else return none
  if not reaches_place(start) { fail Problem.no_section }
  @rest = ahead.rest[1..]
  sections
}

fn Parser.chain(edit self) -> Part {
  var part = Part {}
  loop {
    _ = @eat(:the)
    [:fraction(outer), ..] = @rest else fail Problem.bad_grammar
    part = part.within(outer)
    if part.is_too_fine() { fail Problem.too_fine }

    @skip(1)
    if is_at_outer_part(@rest) { @skip(1) } else if @rest is not [:fraction(_), ..] { return part }
  }
}

fn is_at_outer_part(rest: [Token]) -> Bool { rest is [:of, :the | :fraction(_), ..] }

// Returns whether a term ends as "the N1/2 of the NE1/4" does, outside any brackets.
fn has_outer_part(term: [Token]) -> Bool {
  without_all_of(term).last_where(token => token is :of | :close | :place(_)) is some(:of)
}

// Returns whether the next term is one half or quarter, which doesn't say what it's a part of.
fn is_at_lone_fraction(rest: [Token]) -> Bool {
  term = without_the(rest)
  term is [:fraction(_), ..]
    and term[1..] is not [:fraction(_) | :thereof, ..]
    and not is_at_outer_part(term[1..])
}

// Returns the N1/2 of a term that begins "the N1/2 of the SE1/4".
fn inner_part(rest: [Token]) -> Part? {
  term = without_all_of(rest)
  end = try term.find_where(token => token is not :the | :fraction(_))
  if not is_at_outer_part(term[end..]) { return none }

  var ahead = Parser { rest: term[..end] }
  ahead.chain()
}

// Returns whether a term leaves unsaid what it's a part of.
fn is_bare_term(term: [Token]) -> Bool {
  not without_all_of(term).any(token => token is :of | :thereof)
}

fn without_all_of(term: [Token]) -> [Token] {
  if term is [:all, :of, ..] { term[2..] } else { term }
}

fn without_the(term: [Token]) -> [Token] {
  if term is [:the, ..] { term[1..] } else { term }
}
