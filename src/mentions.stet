// The third stage of searching a text that can't be read, which works out the section numbers,
// townships and ranges that it names, and so the sections that it points at.
import server/store
import ./clues { Clue, find_clues, Kind }
import ./land { Land, Section }
import ./remarks { Passages, set_remarks_aside }
import ./scopes { Scope }

// This includes both ends.
data Span { low: Int, high: Int }

// Each list is in order, with no overlaps. Tiers and ranges have signs, as they do in a Township.
pub type Mentions { numbers: List<Span> = [], tiers: List<Span> = [], ranges: List<Span> = [] }
pub Mentions is Equal, store.Row

pub fn Mentions.points_at(self, section: Section) -> Bool {
  not @names_nothing()
    and allows(@numbers, section.number)
    and allows(@tiers, section.township.tier)
    and allows(@ranges, section.township.range)
}

pub fn Mentions.points_into(self, parcel: Land) -> Bool {
  claim result == any section: Section { parcel.shapes.has(section) and @points_at(section) }
  claim if result { @scope() is some(scope) and scope.meets(parcel) }

  parcel.shapes.any((section, _) => @points_at(section))
}

// Returns a scope that holds every section that the text points at, or none if it points nowhere.
pub fn Mentions.scope(self) -> Scope? {
  claim every section: Section {
    if @points_at(section) {
      result is some(scope) and Scope.all_around(section).has(scope)
    }
  }

  if @names_nothing() { return none }
  Scope { tier: only(@tiers), range: only(@ranges), number: only(@numbers) }.widened()
}

fn only(named: [Span]) -> Int {
  if named is [span] and span.low == span.high { span.low } else { 0 }
}

fn Mentions.names_nothing(self) -> Bool {
  @numbers.is_empty() and @tiers.is_empty() and @ranges.is_empty()
}

// Where a text names none of one kind, any will do.
fn allows(named: [Span], value: Int) -> Bool {
  if named.is_empty() { return true }
  named.get(named.partition_point(span => span.high < value)) is some(found) and found.low <= value
}

// A remark may add to its list, as in "Sec 11 (and 12, as corrected)", or only get in its way. So a
// text is searched with its remarks and without them, and points at all that either search finds.
pub fn Mentions.of_text(text: Str) -> Mentions {
  passages = set_remarks_aside(find_clues(text))
  has_remarks = passages.has_remarks()
  Passages { with_remarks, without_remarks, remarks } = take passages
  plain = search([without_remarks])
  if has_remarks { plain.along_with(search([with_remarks] + remarks)) } else { plain }
}

fn Mentions.along_with(self, other: Mentions) -> Mentions {
  if @names_nothing() { return other }
  if other.names_nothing() { return self }

  both = Mentions {
    numbers: either(@numbers, other.numbers),
    tiers: either(@tiers, other.tiers),
    ranges: either(@ranges, other.ranges),
  }

  // Between them they may allow anything, which mustn't be taken for naming nothing.
  if both.names_nothing() { Mentions { numbers: [Span { low: 1, high: 36 }] } } else { both }
}

fn either(one: [Span], other: [Span]) -> List<Span> {
  if one.is_empty() or other.is_empty() { [] } else { merged(one + other) }
}

fn search(passages: [List<Clue>]) -> Mentions {
  var found = Findings {}
  for clues in passages {
    for kind in Kind.all { found.add_headed_lists(kind, clues) }
    for at in 0..clues.size { found.add_short_form(clues, at) }
  }

  Findings { sure, doubtful } = take found
  Mentions {
    numbers: settled(sure.numbers, doubtful.numbers, sure.names_nothing()),
    tiers: settled(sure.tiers, doubtful.tiers, sure.names_nothing()),
    ranges: settled(sure.ranges, doubtful.ranges, sure.names_nothing()),
  }
}

// The first name of a kind rules out all the others, so a doubtful one, such as the date in "Sec
// 12, filed 1-5-2020", is only allowed to add to what the rest of the text points at.
fn settled(sure: [Span], doubtful: [Span], nothing_is_sure: Bool) -> List<Span> {
  if sure.is_empty() and not nothing_is_sure { [] } else { merged(sure + doubtful) }
}

fn merged(spans: [Span]) -> List<Span> {
  var found = List<Span>()
  for span in spans.sorted_by(each => each.low) {
    if edit found.last() is some(last) and span.low <= last.high {
      last.high = max(last.high, span.high)
    } else {
      found.push(span)
    }
  }

  found
}

// ## Finding the names

// These lists aren't yet in order.
data Findings { sure: Mentions = Mentions {}, doubtful: Mentions = Mentions {} }

// One number of a list. It has no sign if it has no direction.
data Item { values: List<Int>, sign: Int? = none, run: Run? = none }

// What makes an item the end of a run.
type Run = dash | through

fn Findings.add_headed_lists(edit self, kind: Kind, clues: [Clue]) {
  var rest = clues
  while rest.find(:heading(kind)) is some(at) {
    rest = rest[at + 1..]

    // The number in "said section, 20 rods north" may be no section's.
    is_sure = rest.first_where(clue => clue is not :dash | :colon | :open) is some(:number(_))
    (items, size) = read_list(kind, rest)
    @add(kind, items, is_sure)
    rest = rest[size..]
  }
}

// Returns a list's items, and how many clues it takes up.
fn read_list(kind: Kind, clues: [Clue]) -> (List<Item>, Int) {
  var items = List<Item>(), run: Run? = none

  // The latest items wait for a direction, since "Ranges 4 and 5 West" puts both in the west.
  var first_waiting = 0
  for at, clue in clues {
    match clue {
      :number(values) => {
        // The 13 of "R4W, 13-3N-5W" isn't a range, and the 3 of "Sec 13-3N-5W" isn't a section.
        is_short_form = is_at_short_form(clues[at..])
        if is_short_form and kind is not :section and not items.is_empty() { return (items, at) }
        items.push(Item { values, run: run.take() })
        if is_short_form and kind is :section { return (items, at + 1) }
      }
      :direction(axis, sign) if axis == kind and clues[..at].last() is some(:number(_)) => {
        goes_both_ways = clues[at + 1..] is [:conjunction, :direction(other_axis, other_sign), ..]
          and other_axis == kind
          and other_sign != sign

        // The 210 of "Range 4, 210 East Main Street" is no range, and the East isn't the 4's.
        is_shared = items.size - first_waiting > 1
        if not goes_both_ways and not (is_shared and may_name_street(clues[at + 1..])) {
          for edit item in items[first_waiting..] { item.sign = sign }
        }

        first_waiting = items.size
      }
      :direction(axis, _) if axis == kind => first_waiting = items.size
      :open => first_waiting = items.size  // The East of "Range 4 (5 East)" may be only the 5's.
      :dash if run is none => run = :dash
      :through => run = :through
      :heading(again) if again == kind and run is not none => {}
      :conjunction | :comma | :colon | :dash => {}
      else => return (items, at)
    }
  }

  (items, clues.size)
}

// Whether what follows a direction could be the rest of a street's name.
fn may_name_street(later: [Clue]) -> Bool {
  later is [:number(_) | :direction(_, _) | :heading(_) | :lot | :other, ..]
    and later is not [:heading(_), :number(_), ..]
}

data ShortForm { section: Item, tier: Item, range: Item }

// Without its township's direction, it may be a date or a list.
fn ShortForm.is_sure(self) -> Bool { @tier.sign is not none }

fn is_at_short_form(clues: [Clue]) -> Bool { short_form_at(clues) is some(form) and form.is_sure() }

fn short_form_at(clues: [Clue]) -> ShortForm? {
  [:number(values), :dash, ..] = clues else return none
  tier = try item_at(:tier, clues[2..])
  rest = clues[if tier.sign is none { 3 } else { 4 }..]
  if rest is not [:dash, ..] { return none }
  ShortForm { section: Item { values }, tier, range: try item_at(:range, rest[1..]) }
}

fn item_at(kind: Kind, clues: [Clue]) -> Item? {
  [:number(values), ..] = clues else return none
  if clues.get(1) is some(:direction(axis, sign)) and axis == kind {
    Item { values, sign }
  } else {
    Item { values }
  }
}

fn Findings.add_short_form(edit self, clues: [Clue], at: Int) {
  form = short_form_at(clues[at..]) else return
  if not form.is_sure() and is_at_short_form(clues[at + 2..]) { return }  // As in "13-15-3N-4W".

  @add(:section, [form.section], form.is_sure())
  @add(:tier, [form.tier], form.is_sure())
  @add(:range, [form.range], form.is_sure())
  if not form.is_sure() { return }

  // It may be in the middle of lists, as in "11 and 12-3N-4W and 5W".
  @add(:section, read_list(:section, clues[start_of_list(clues[..at])..]).0, false)
  @add(:range, read_list(:range, clues[at + 5..]).0, false)
}

// Returns where the list that ends these clues begins. A lot's number is no part of it.
fn start_of_list(clues: [Clue]) -> Int {
  before = clues.find_last_where(
    clue => clue is :heading(_) | :direction(_, _) | :of | :lot | :other
  ) else return 0
  if clues[before..] is [:lot, :number(_), ..] { before + 2 } else { before + 1 }
}

fn Findings.add(edit self, kind: Kind, items: [Item], is_sure: Bool) {
  edit named = if is_sure { @sure } else { @doubtful }
  for at, item in items {
    for value in item.values { named.add(kind, item.sign, value, value) }
    if at > 0 and item.run is some(run) { named.add_run(kind, items[at - 1], run, item) }
  }
}

fn Mentions.add_run(edit self, kind: Kind, first: Item, run: Run, last: Item) {
  ends = first.values + last.values
  (low, high) = (ends.min() else return, ends.max() else return)
  if first.sign == last.sign {
    @add(kind, first.sign, low, high)
  } else if run is :through {
    // "2 South through 2 North" crosses the base line, but "R4W - 40 acres" is no run at all.
    @add(kind, none, 1, high)
  }
}

// A number that no section, township or range can have doesn't count.
fn Mentions.add(edit self, kind: Kind, sign: Int?, from: Int, to: Int) {
  (low, high) = (max(from, 1), if kind is :section { min(to, 36) } else { to })
  if low > high { return }
  if kind is :section { return @numbers.push(Span { low, high }) }

  edit spans = if kind is :tier { @tiers } else { @ranges }
  if sign != -1 { spans.push(Span { low, high }) }
  if sign != 1 { spans.push(Span { low: -high, high: -low }) }
}
