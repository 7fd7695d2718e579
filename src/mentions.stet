// The last stage of searching a text that can't be read, which turns what it names into the
// sections that it points at. The stages before it are clues.stet, remarks.stet and names.stet.
import server/store
import ./clues { find_clues }
import ./land { Land, Section }
import ./names { find_names, Findings, Span }
import ./remarks { Passages, set_remarks_aside }
import ./scopes { Scope }

// The sections that a text points at, in the form that's saved with its document. Each list is in
// order, with no overlaps. An empty one allows anything, except that all three are empty if the
// text points nowhere. Saved documents rely on that, so the search works with a Region instead, and
// only `Mentions.of` makes this form.
pub type Mentions { numbers: List<Span> = [], tiers: List<Span> = [], ranges: List<Span> = [] }
pub Mentions is Equal, store.Row

pub fn Mentions.points_at(self, section: Section) -> Bool {
  not @points_nowhere()
    and allows(@numbers, section.number)
    and allows(@tiers, section.township.tier)
    and allows(@ranges, section.township.range)
}

pub fn Mentions.points_into(self, parcel: Land) -> Bool {
  claim result == any section: Section { parcel.shapes.has(section) and @points_at(section) }
  claim if result { @scope() is some(scope) and scope.meets(parcel) }

  parcel.shapes.any((section, _) => @points_at(section))
}

// Returns a scope that holds every section that the text points at, or none if it points nowhere.
pub fn Mentions.scope(self) -> Scope? {
  claim every section: Section {
    if @points_at(section) {
      result is some(scope) and Scope.all_around(section).has(scope)
    }
  }

  if @points_nowhere() { return none }
  Scope { tier: only(@tiers), range: only(@ranges), number: only(@numbers) }.widened()
}

fn only(named: [Span]) -> Int {
  if named is [span] and span.low == span.high { span.low } else { 0 }
}

fn Mentions.points_nowhere(self) -> Bool {
  @numbers.is_empty() and @tiers.is_empty() and @ranges.is_empty()
}

fn allows(named: [Span], value: Int) -> Bool {
  if named.is_empty() { return true }
  named.get(named.partition_point(span => span.high < value)) is some(found) and found.low <= value
}

// Without a region, the text points nowhere.
fn Mentions.of(take region: Region?) -> Mentions {
  match take region {
    none => Mentions {}
    some(Region { numbers: :anything, tiers: :anything, ranges: :anything }) => Mentions {
      numbers: every_section_number,
    }
    some(Region { numbers, tiers, ranges }) => Mentions {
      numbers: numbers.saved(),
      tiers: tiers.saved(),
      ranges: ranges.saved(),
    }
  }
}

// A region that allows everything has to list something, or it would be saved as pointing nowhere.
const every_section_number: List<Span> = [Span { low: 1, high: 36 }]

fn Allowed.saved(take self) -> List<Span> {
  match take self {
    :anything => []
    :among(spans) => spans
  }
}

// ## Searching a text

// The spans are in order, with no overlaps, and there's at least one.
type Allowed = anything | among(List<Span>)

// Every section whose number, tier and range are each allowed.
data Region { numbers: Allowed, tiers: Allowed, ranges: Allowed }

// A remark may add to its list, as in "Sec 11 (and 12, as corrected)", or only get in its way. So a
// text is searched with its remarks and without them, and points at all that either search finds.
pub fn Mentions.of_text(text: Str) -> Mentions {
  passages = set_remarks_aside(find_clues(text))
  has_remarks = passages.has_remarks()
  Passages { with_remarks, without_remarks, remarks } = take passages

  plain = Region.of(find_names([without_remarks]))
  if not has_remarks { return Mentions.of(plain) }
  Mentions.of(region_around(plain, Region.of(find_names([with_remarks] + remarks))))
}

// Returns none if nothing was named.
fn Region.of(found: Findings) -> Region? {
  Findings { sure, doubtful } = found
  if sure.is_empty() and doubtful.is_empty() { return none }

  Region {
    numbers: allowed_by(sure.numbers, doubtful.numbers, sure.is_empty()),
    tiers: allowed_by(sure.tiers, doubtful.tiers, sure.is_empty()),
    ranges: allowed_by(sure.ranges, doubtful.ranges, sure.is_empty()),
  }
}

// Where a text names none of one kind, any will do, so the first name of a kind rules out all the
// others. A doubtful one, such as the date in "Sec 12, filed 1-5-2020", is only allowed to add to
// what the rest of the text points at.
fn allowed_by(sure: [Span], doubtful: [Span], nothing_is_sure: Bool) -> Allowed {
  deciding = if nothing_is_sure { doubtful } else { sure }
  if deciding.is_empty() { :anything } else { :among(merged(sure + doubtful)) }
}

fn region_around(take first: Region?, take second: Region?) -> Region? {
  one = first else return second
  other = second else return one
  Region {
    numbers: either(one.numbers, other.numbers),
    tiers: either(one.tiers, other.tiers),
    ranges: either(one.ranges, other.ranges),
  }
}

fn either(one: Allowed, other: Allowed) -> Allowed {
  if one is :among(first) and other is :among(second) {
    :among(merged(first + second))
  } else {
    :anything
  }
}

fn merged(spans: [Span]) -> List<Span> {
  var found = List<Span>()
  for span in spans.sorted_by(each => each.low) {
    if edit found.last() is some(last) and span.low <= last.high {
      last.high = max(last.high, span.high)
    } else {
      found.push(span)
    }
  }

  found
}
