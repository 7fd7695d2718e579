// The wordings that could fairly mean two things. Each is refused, since a wrong guess could hide a
// claim from a reviewer, by a function that's named as README.md names the wording. A few are found
// elsewhere: "all in" a part by tokens.stet, a period that's in doubt by periods.stet, and a
// "thereof" with no single part to refer to by reading.stet.
part of grammar

// ## Between two items of a list

// Where an item ends. `next` is all the tokens after its link.
data Gap { item: Item, link: Link, next: [Token], is_in_exception: Bool }

// Deeds use "NE1/4, SW1/4" for both "and" and "of", so an "and" has to follow such a comma before
// the list ends or gets its place.
fn refuse_comma_without_and(earlier: Gap, gap: Gap) {
  is_between_parts = earlier.link is :comma
    and earlier.item.placing is not :after_it
    and earlier.next is not [:place(_), ..]
  if is_between_parts and (gap.link is :end or gap.item.placing is :after_it) {
    fail Problem.ambiguous
  }
}

// In "Sec 12, NE1/4 and SE1/4, Sec 13", the parts may belong to the section before them.
fn refuse_comma_after_whole_section(gap: Gap) {
  is_whole_section = gap.item.form is :section and not gap.item.has_exceptions
  if is_whole_section and gap.link is :comma and without_the(gap.next) is [:fraction(_), ..] {
    fail Problem.ambiguous
  }
}

// In "N1/2 (except NE1/4 Sec 12), Sec 12", the last place may only say where the N1/2 lies.
fn refuse_section_named_again(gap: Gap, placed: [Tree]) {
  if gap.link is :comma
      and gap.next is [:place(sections), ..]
      and placed.last() is some(latest)
      and latest.names_any_of(sections) {
    fail Problem.ambiguous
  }
}

// The next item may share this one's "of", as in "the N1/2 of the NE1/4 and NW1/4" or "the N1/2 of
// Sec 12 and Sec 13". Taking it whole can only leave out claimed land in an exception.
fn refuse_shared_of_in_exception(gap: Gap) {
  if not gap.is_in_exception { return }

  Item { form, placing, .. } = gap.item
  may_share_section = placing is :in_its_exception | :after_it and gap.next is [:place(_), ..]
  may_share_fraction =
    form is :fraction_of_another and placing is not :after_it and is_at_lone_fraction(gap.next)
  if may_share_section or may_share_fraction { fail Problem.ambiguous }
}

// "NE1/4 and NW1/4 of the SE1/4" may or may not put the first item in the SE1/4 too. That's only
// ruled out if there's a second "the", and the two would overlap as pieces of the SE1/4. The ground
// isn't known until reading.stet, so this returns the part that the item then has to overlap.
fn refuse_list_ending_in_of_the(gap: Gap) -> Part? {
  if gap.item.form is not :bare or gap.item.placing is not :waiting { return none }

  inner = try inner_part(gap.next)
  if without_all_of(gap.next) is not [:the, ..] { fail Problem.ambiguous }
  inner
}

// ## "Thereof"

// The "thereof" in "NE1/4 and NW1/4 thereof" may or may not cover both.
fn refuse_thereof_after_another_part(term: Tree, waiting: [Tree]) {
  if term is :thereof(_) and waiting.last() is not none | some(:thereof(_)) {
    fail Problem.ambiguous
  }
}

// In "Sec 12 except the NE1/4 less the SW1/4 thereof", "thereof" may mean the NE1/4.
fn refuse_thereof_after_another_exception(exception: Tree, earlier: [Tree], is_set_apart: Bool) {
  if exception.says_thereof() and not earlier.is_empty() and not is_set_apart {
    fail Problem.ambiguous
  }
}

// ## In a whole tract

// In "Sec 12: NE1/4 Sec 13", the part may lie in either.
fn refuse_section_under_heading(under_heading: Tree) {
  if under_heading.names_place() { fail Problem.ambiguous }
}

// In "N1/2 (except NE1/4 Sec 1) and SW1/4 of Secs 1 and 2", the N1/2 may lie in one or in both.
fn refuse_section_only_exception_names(tract: Tree, borrowed: [List<Section>]) {
  places = tract.places()
  for sections in borrowed {
    if places.any(place => is_wider(place, sections)) { fail Problem.ambiguous }
  }
}

fn is_wider(place: [Section], other: [Section]) -> Bool {
  place.size > other.size and other.all(section => place.has(section))
}

// ## Looking ahead at the next item

// Returns whether it's one half or quarter, which doesn't say what it's a part of.
fn is_at_lone_fraction(next: [Token]) -> Bool {
  term = without_the(next)
  term is [:fraction(_), ..]
    and term[1..] is not [:fraction(_) | :thereof, ..]
    and not is_at_outer_part(term[1..])
}

// Returns the N1/2 of one that begins "the N1/2 of the SE1/4".
fn inner_part(next: [Token]) -> Part? {
  term = without_all_of(next)
  end = try term.find_where(token => token is not :the | :fraction(_))
  if not is_at_outer_part(term[end..]) { return none }

  var ahead = Parser { rest: term[..end] }
  ahead.chain()
}

fn without_all_of(term: [Token]) -> [Token] {
  if term is [:all, :of, ..] { term[2..] } else { term }
}

fn without_the(term: [Token]) -> [Token] {
  if term is [:the, ..] { term[1..] } else { term }
}
