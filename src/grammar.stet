// The fourth stage of reading a description, which builds a tree from its tokens. Along the way, it
// has ambiguities.stet refuse any wording that could mean two things.
//
//     description = tract { ";" ["and"] tract }
//     tract       = [place ":"] list exceptions
//     exceptions  = { "except" list }
//     list        = item { ("and" | ",") item }
//     item        = term ["(" exceptions ")"] [["of"] place ["(" exceptions ")"]]
//     term        = "all" | ["all of"] (place | chain ["thereof"] | group)
//     group       = "(" list exceptions ")" ["of" chain]
//     chain       = ["the"] fraction { ["of" ["the"]] fraction }
part ambiguities

import ./land { Section }
import ./parts { Part }
import ./problems { Problem }
import ./tokens { Token }

pub type Tree =
  | part(Part)
  | thereof(Part)  // One that's left in the finished tree had no single part to refer to.
  | several(List<Tree>)
  | except(Tree, exceptions: List<Tree>)
  | inside(Tree, outer: Part)
  | placed(Tree, sections: List<Section>)
  | overlapping(Tree, part: Part)  // The tree, which is ambiguous unless it has ground in the part.

// Returns each list of sections that the tree names.
fn Tree.places(self) -> List<List<Section>> {
  match self {
    :part(_) | :thereof(_) => []
    :except(base, exceptions) => base.places() + exceptions.flat_map(tree => tree.places())
    :several(trees) => trees.flat_map(tree => tree.places())
    :inside(tree, _) | :overlapping(tree, _) => tree.places()
    :placed(_, sections) => [sections]
  }
}

fn Tree.names_place(self) -> Bool { not @places().is_empty() }

fn Tree.names_any_of(self, sections: [Section]) -> Bool {
  @places().any(place => place.any(section => sections.has(section)))
}

pub fn Tree.only_place(self) -> List<Section>? {
  places = @places()
  first = try places.first()
  if places.all(place => place == first) { first } else { none }
}

fn Tree.only_part(self) -> Part? {
  match self {
    :part(part) => part
    :placed(tree, _) => tree.only_part()
    else => none
  }
}

// A "thereof" in one of the tree's own exceptions doesn't count.
fn Tree.says_thereof(self) -> Bool {
  match self {
    :thereof(_) => true
    :several(trees) => trees.any(tree => tree.says_thereof())
    :placed(tree, _) => tree.says_thereof()
    else => false
  }
}

// Replaces each "thereof" in an exception with the part that it's excepted from.
fn Tree.referring_to(self, outer: Part) -> Tree {
  match self {
    :thereof(part) => :part(part.within(outer))
    :several(trees) => :several(trees.map(tree => tree.referring_to(outer)))
    :placed(tree, sections) => :placed(tree.referring_to(outer), sections)
    else => self
  }
}

pub fn parse(input: [Token]) -> Tree {
  var parser = Parser { rest: input }, tracts = List<Tree>()
  loop {
    tracts.push(parser.tract() catch TooDeep {} { fail Problem.too_complex })
    if parser.rest is [] | [:semicolon] { return :several(tracts) }
    if not parser.eat(:semicolon) { fail Problem.bad_grammar }
    _ = parser.eat(:conjunction)
  }
}

type Parser {
  rest: [Token],
  borrowed: List<List<Section>> = [],  // The places that this tract's parts took from exceptions.
  is_in_exception: Bool = false,
  ofs_read: Int = 0,  // This counts "thereof" too.
}

// A township is passed over wherever it stands, since the sections already have theirs.
fn Parser.skip(edit self) {
  if @rest is [:of | :thereof, ..] { @ofs_read += 1 }
  @rest = @rest[1..]
  if @rest is [:township(_, _), ..] { @rest = @rest[1..] }
}

fn Parser.eat(edit self, token: Token) -> Bool {
  if @rest.is_empty() or @rest[0] != token { return false }
  @skip()
  true
}

// ## Tracts and exceptions

fn Parser.tract(edit self) -> Tree {
  sections = @heading() else return @tract_without_heading()
  tree = @list_with_exceptions()
  refuse_section_under_heading(tree)
  :placed(tree, sections)
}

// Reads a place and its colon, if they come next.
fn Parser.heading(edit self) -> List<Section>? {
  [:place(sections), ..] = @rest else return none
  var ahead = Parser { rest: @rest }
  ahead.skip()
  if not ahead.eat(:colon) { return none }
  @rest = ahead.rest
  sections
}

fn Parser.tract_without_heading(edit self) -> Tree {
  tree = @list_with_exceptions()
  refuse_section_only_exception_names(tree, replace(edit @borrowed, []))
  tree
}

fn Parser.list_with_exceptions(edit self) -> Tree {
  start = @rest
  base = @list()
  @exceptions(base, start)
}

// `start` is what `@rest` was when the base began.
fn Parser.exceptions(edit self, take base: Tree, start: [Token]) -> Tree {
  var exceptions = List<Tree>()
  while @rest is [:except(is_set_apart), ..] {
    @skip()
    was_in_exception = replace(edit @is_in_exception, true)
    exception = @list()
    @is_in_exception = was_in_exception

    refuse_thereof_after_another_exception(exception, exceptions, is_set_apart)
    exceptions.push(
      if base.only_part() is some(part) { exception.referring_to(part) } else { exception }
    )
  }

  if exceptions.is_empty() { return base }

  // In "SE1/4 except the N1/2 thereof, Sec 12", the place at the end is the base's too.
  if not base.names_place() and Tree.several(exceptions).only_place() is some(sections) {
    @borrowed.push(sections)
    if reaches_place(start) { return :except(:placed(base, sections), exceptions) }
  }

  :except(base, exceptions)
}

// A part never takes its section from beyond the township that follows it. So the N1/2 has none in
// "the N1/2 of T3N R4W, except the NE1/4 of Sec 12", or in "N1/2, T3N R4W, and the NW1/4 of Sec 5".
fn reaches_place(from: [Token]) -> Bool {
  from.first_where(token => token is :place(_) | :township(_, _)) is some(:place(_))
}

fn Parser.bracketed_exceptions(edit self, take base: Tree, start: [Token]) -> Tree {
  if @rest is not [:open, :except(_), ..] { return base }
  @skip()
  tree = @exceptions(base, start)
  if not @eat(:close) { fail Problem.bad_grammar }
  tree
}

// ## Lists

// The latest items wait for a place, since "N1/2 and SW1/4 of Sec 12" puts both in section 12.
// `start_of_waiting` is what `@rest` was when the first of those began.
data Items { placed: List<Tree> = [], waiting: List<Tree> = [], start_of_waiting: [Token] }

// What's known of an item once it has been read.
data Item { form: Form, placing: Placing, has_exceptions: Bool }

// Where an item's sections are named.
type Placing =
  | in_its_term       // "all of Sec 12" or "(N1/2 of Sec 12)"
  | in_its_exception  // "N1/2 (except the NE1/4 of Sec 12)"
  | after_it          // "N1/2 of Sec 12"
  | waiting

// What follows an item. A comma with an "and" after it is a conjunction.
type Link = comma | conjunction | end

fn Parser.list(edit self) -> Tree {
  max_depth 32

  var items = Items { start_of_waiting: @rest }, previous: Gap? = none
  loop {
    item = @item(edit items)
    link = @link()
    gap = Gap { item, link, next: @rest, is_in_exception: @is_in_exception }
    if previous is some(earlier) { refuse_comma_without_and(earlier, gap) }
    if link is :end { return as_one(take items.placed + take items.waiting) }

    refuse_comma_after_whole_section(gap)
    refuse_section_named_again(gap, items.placed)
    refuse_shared_of_in_exception(gap)
    if refuse_list_ending_in_of_the(gap) is some(part) {
      latest = items.waiting.pop() else panic("that item is waiting")
      items.waiting.push(:overlapping(latest, part))
    }

    previous = gap
  }
}

fn Parser.link(edit self) -> Link {
  has_comma = @eat(:comma)
  if @eat(:conjunction) { :conjunction } else if has_comma { :comma } else { :end }
}

// Reads one more of a list's items, and gives any place after it to all that are waiting.
fn Parser.item(edit self, edit items: Items) -> Item {
  start = @rest
  (term, form) = @term()
  term_names_place = term.names_place()
  tree = @bracketed_exceptions(term, start)
  refuse_thereof_after_another_part(tree, items.waiting)

  has_exceptions = tree is :except(_, _)
  if tree.names_place() {
    // Those that are waiting can't share it, so the N1/2 in "N1/2 and all of Sec 12" has none.
    items.placed.append(replace(edit items.waiting, []))
    items.placed.push(tree)
    placing: Placing = if term_names_place { :in_its_term } else { :in_its_exception }
    return Item { form, placing, has_exceptions }
  }

  if items.waiting.is_empty() { items.start_of_waiting = start }
  items.waiting.push(tree)
  sections = @place(items.start_of_waiting)
    else return Item { form, placing: :waiting, has_exceptions }
  together = Tree.placed(as_one(replace(edit items.waiting, [])), sections)
  items.placed.push(@bracketed_exceptions(together, items.start_of_waiting))
  Item { form, placing: :after_it, has_exceptions }
}

fn as_one(take trees: List<Tree>) -> Tree {
  if trees is [only] { only } else { :several(trees) }
}

// Reads a place if one comes next, along with the ", of" that may lead up to it. It's for the parts
// that begin at `start`.
fn Parser.place(edit self, start: [Token]) -> List<Section>? {
  var ahead = Parser { rest: @rest }
  _ = ahead.eat(:comma)
  _ = ahead.eat(:of)
  [:place(sections), ..] = ahead.rest else return none
  if not reaches_place(start) { fail Problem.no_section }
  ahead.skip()
  @rest = ahead.rest
  sections
}

// ## Terms

// How a term is worded. An "all of" before a part or a group makes no difference.
type Form =
  | section              // "Sec 12", with no "all" before it
  | fraction_of_another  // "the N1/2 of the NE1/4" or "(N1/2 and SW1/4) of the NE1/4"
  | bare                 // "all", "N1/2 NE1/4" or "(N1/2 and SW1/4)", with no "of" or "thereof"
  | other                // "all of Sec 12", "the N1/2 thereof" or "(the N1/2 of the NE1/4)"

fn Parser.term(edit self) -> (Tree, Form) {
  start = @rest
  has_all = @eat(:all)
  if has_all or @rest is [:place(_), ..] {
    if @place(start) is some(sections) {
      return (:placed(:part(Part {}), sections), if has_all { :other } else { :section })
    }

    if not @eat(:of) { return (:part(Part {}), :bare) }
  }

  if @eat(:open) { @group() } else { @part() }
}

fn Parser.group(edit self) -> (Tree, Form) {
  ofs_before = @ofs_read
  group = @list_with_exceptions()
  if not @eat(:close) { fail Problem.bad_grammar }
  if group.names_place() { return (group, :other) }
  if not is_at_outer_part(@rest) {
    return (group, if @ofs_read == ofs_before { :bare } else { :other })
  }

  @skip()
  (:inside(group, @chain()), :fraction_of_another)
}

fn Parser.part(edit self) -> (Tree, Form) {
  ofs_before = @ofs_read
  part = @chain()
  has_of = @ofs_read > ofs_before
  if @eat(:thereof) {
    (:thereof(part), if has_of { :fraction_of_another } else { :other })
  } else {
    (:part(part), if has_of { :fraction_of_another } else { :bare })
  }
}

fn Parser.chain(edit self) -> Part {
  var part = Part {}
  loop {
    _ = @eat(:the)
    [:fraction(outer), ..] = @rest else fail Problem.bad_grammar
    part = part.within(outer)
    if part.is_too_fine() { fail Problem.too_fine }

    @skip()
    if is_at_outer_part(@rest) { @skip() } else if @rest is not [:fraction(_), ..] { return part }
  }
}

fn is_at_outer_part(rest: [Token]) -> Bool { rest is [:of, :the | :fraction(_), ..] }
