// The third stage of searching a text that can't be read, which reads its lists and short forms to
// find the section numbers, townships and ranges that it names.
import ./clues { Clue, Kind }

// This includes both ends.
pub data Span { low: Int, high: Int }

// These are in the order that they were found, and may overlap. Tiers and ranges have signs, as
// they do in a Township.
pub data Names { numbers: List<Span> = [], tiers: List<Span> = [], ranges: List<Span> = [] }

pub fn Names.is_empty(self) -> Bool {
  @numbers.is_empty() and @tiers.is_empty() and @ranges.is_empty()
}

// A doubtful name may be something else, such as a date.
pub data Findings { sure: Names = Names {}, doubtful: Names = Names {} }

pub fn find_names(passages: [List<Clue>]) -> Findings {
  var found = Findings {}
  for clues in passages {
    for kind in Kind.all { found.add_headed_lists(kind, clues) }
    for at in 0..clues.size { found.add_short_form(clues, at) }
  }

  found
}

// ## Lists

// One number of a list. It has no sign if it has no direction.
data Item { values: List<Int>, sign: Int? = none, run: Run? = none }

// What makes an item the end of a run.
type Run = dash | through

fn Findings.add_headed_lists(edit self, kind: Kind, clues: [Clue]) {
  var rest = clues
  while rest.find(:heading(kind)) is some(at) {
    rest = rest[at + 1..]

    // The number in "said section, 20 rods north" may be no section's.
    is_sure = rest.first_where(clue => clue is not :dash | :colon | :open) is some(:number(_))
    (items, size) = read_list(kind, rest)
    @add(kind, items, is_sure)
    rest = rest[size..]
  }
}

// Returns a list's items, and how many clues it takes up.
fn read_list(kind: Kind, clues: [Clue]) -> (List<Item>, Int) {
  var items = List<Item>(), run: Run? = none

  // The latest items wait for a direction, since "Ranges 4 and 5 West" puts both in the west.
  var first_waiting = 0
  for at, clue in clues {
    match clue {
      :number(values) => {
        // The 13 of "R4W, 13-3N-5W" isn't a range, and the 3 of "Sec 13-3N-5W" isn't a section.
        is_short_form = is_at_short_form(clues[at..])
        if is_short_form and kind is not :section and not items.is_empty() { return (items, at) }
        items.push(Item { values, run: run.take() })
        if is_short_form and kind is :section { return (items, at + 1) }
      }
      :direction(axis, sign) if axis == kind and clues[..at].last() is some(:number(_)) => {
        goes_both_ways = clues[at + 1..] is [:conjunction, :direction(other_axis, other_sign), ..]
          and other_axis == kind
          and other_sign != sign

        // The 210 of "Range 4, 210 East Main Street" is no range, and the East isn't the 4's.
        is_shared = items.size - first_waiting > 1
        if not goes_both_ways and not (is_shared and may_name_street(clues[at + 1..])) {
          for edit item in items[first_waiting..] { item.sign = sign }
        }

        first_waiting = items.size
      }
      :direction(axis, _) if axis == kind => first_waiting = items.size
      :open => first_waiting = items.size  // The East of "Range 4 (5 East)" may be only the 5's.
      :dash if run is none => run = :dash
      :through => run = :through
      :heading(again) if again == kind and run is not none => {}
      :conjunction | :comma | :colon | :dash => {}
      else => return (items, at)
    }
  }

  (items, clues.size)
}

// Whether what follows a direction could be the rest of a street's name.
fn may_name_street(later: [Clue]) -> Bool {
  later is [:number(_) | :direction(_, _) | :heading(_) | :lot | :other, ..]
    and later is not [:heading(_), :number(_), ..]
}

// ## Short forms, such as "12-3N-4W"

// The last two are the clues from its tier on, and from its range on.
data ShortForm { section: Item, tier: Item, range: Item, from_tier: [Clue], from_range: [Clue] }

// Without its township's direction, it may be a date or a list.
fn ShortForm.is_sure(self) -> Bool { @tier.sign is not none }

fn is_at_short_form(clues: [Clue]) -> Bool { short_form_at(clues) is some(form) and form.is_sure() }

fn short_form_at(clues: [Clue]) -> ShortForm? {
  [:number(values), ..] = clues else return none
  from_tier = try after_dash(clues[1..])
  (tier, after_tier) = try item_at(:tier, from_tier)
  from_range = try after_dash(after_tier)
  (range, _) = try item_at(:range, from_range)
  ShortForm { section: Item { values }, tier, range, from_tier, from_range }
}

fn after_dash(clues: [Clue]) -> [Clue]? {
  if clues is [:dash, ..] { clues[1..] } else { none }
}

// Returns an item, and the clues after it.
fn item_at(kind: Kind, clues: [Clue]) -> (Item, [Clue])? {
  match clues {
    [:number(values), :direction(axis, sign), ..] if axis == kind =>
      (Item { values, sign }, clues[2..])
    [:number(values), ..] => (Item { values }, clues[1..])
    else => none
  }
}

fn Findings.add_short_form(edit self, clues: [Clue], at: Int) {
  form = short_form_at(clues[at..]) else return
  if not form.is_sure() and is_at_short_form(form.from_tier) { return }  // As in "13-15-3N-4W".

  @add(:section, [form.section], form.is_sure())
  @add(:tier, [form.tier], form.is_sure())
  @add(:range, [form.range], form.is_sure())
  if not form.is_sure() { return }

  // It may be in the middle of lists, as in "11 and 12-3N-4W and 5W".
  @add(:section, read_list(:section, clues[start_of_list(clues[..at])..]).0, false)
  @add(:range, read_list(:range, form.from_range).0, false)
}

// Returns where the list that ends these clues begins. A lot's number is no part of it.
fn start_of_list(clues: [Clue]) -> Int {
  before = clues.find_last_where(
    clue => clue is :heading(_) | :direction(_, _) | :of | :lot | :other
  ) else return 0
  if clues[before..] is [:lot, :number(_), ..] { before + 2 } else { before + 1 }
}

// ## Noting a name

fn Findings.add(edit self, kind: Kind, items: [Item], is_sure: Bool) {
  edit named = if is_sure { @sure } else { @doubtful }
  for at, item in items {
    for value in item.values { named.add(kind, item.sign, value, value) }
    if at > 0 and item.run is some(run) { named.add_run(kind, items[at - 1], run, item) }
  }
}

fn Names.add_run(edit self, kind: Kind, first: Item, run: Run, last: Item) {
  ends = first.values + last.values
  (low, high) = (ends.min() else return, ends.max() else return)
  if first.sign == last.sign {
    @add(kind, first.sign, low, high)
  } else if run is :through {
    // "2 South through 2 North" crosses the base line, but "R4W - 40 acres" is no run at all.
    @add(kind, none, 1, high)
  }
}

// A number that no section, township or range can have doesn't count.
fn Names.add(edit self, kind: Kind, sign: Int?, from: Int, to: Int) {
  (low, high) = (max(from, 1), if kind is :section { min(to, 36) } else { to })
  if low > high { return }
  if kind is :section { return @numbers.push(Span { low, high }) }

  edit spans = if kind is :tier { @tiers } else { @ranges }
  if sign != -1 { spans.push(Span { low, high }) }
  if sign != 1 { spans.push(Span { low: -high, high: -low }) }
}
