// The second stage of searching a text that can't be read, which finds the remarks in its lists,
// such as the brackets of "Sections 11 (40 acres) and 12". No other stage knows what a remark is.
import ./clues { Clue }

// A text's clues with and without its remarks, and those of each remark that could name something.
// Closing brackets have done their work, so none is left in any of these.
pub data Passages {
  with_remarks: List<Clue> = [],
  without_remarks: List<Clue> = [],
  remarks: List<List<Clue>> = [],
}

pub fn Passages.has_remarks(self) -> Bool { @with_remarks.size > @without_remarks.size }

// What a clue is to the brackets around it.
type Role = naming | plain_word | joiner

fn role_of(clue: Clue) -> Role {
  match clue {
    :heading(_) | :number(_) | :direction(_, _) | :dash | :through | :colon => :naming
    :lot | :other => :plain_word
    :of | :comma | :conjunction | :open | :close => :joiner
  }
}

// A list with no heading may still end in a short form, as in "11 (S1/2) and 12-3N-4W".
type Position = outside | in_list | in_list_without_heading

fn Position.after(self, clue: Clue) -> Position {
  match (self, clue) {
    (_, :heading(_)) => :in_list
    (_, :of | :lot | :other) => :outside
    (:outside, :number(_)) => :in_list_without_heading
    else => self
  }
}

// A bracket that's open, where it stands, and what it holds so far.
data Bracket {
  start_with_remarks: Int,
  start_without_remarks: Int,
  position: Position,
  has_names: Bool = false,
  has_plain_words: Bool = false,
}

pub fn set_remarks_aside(clues: [Clue]) -> Passages {
  var passages = Passages {}, unclosed = List<Bracket>(), position = Position.outside
  for at, clue in clues {
    if clue is :close {
      bracket = unclosed.pop() else continue
      if edit unclosed.last() is some(outer) { outer.add_inner(bracket) }
      if bracket.is_remark(clues[at + 1..]) {
        passages.set_aside(bracket)
        position = bracket.position
      }
    } else {
      if clue is :open { unclosed.push(passages.bracket_at_end(position)) }
      if edit unclosed.last() is some(bracket) { bracket.add(clue) }
      passages.with_remarks.push(clue)
      passages.without_remarks.push(clue)
      position = position.after(clue)
    }
  }

  passages
}

fn Passages.bracket_at_end(self, position: Position) -> Bracket {
  Bracket {
    start_with_remarks: @with_remarks.size,
    start_without_remarks: @without_remarks.size,
    position,
  }
}

fn Passages.set_aside(edit self, remark: Bracket) {
  if remark.has_names {
    return @remarks.push(@without_remarks.split_off(remark.start_without_remarks))
  }

  // One such as "(S1/2)" adds nothing to its list, so even where it's kept, it's only a pause.
  @without_remarks.truncate(remark.start_without_remarks)
  @with_remarks.truncate(remark.start_with_remarks)
  @with_remarks.push(:comma)
}

fn Bracket.add(edit self, clue: Clue) {
  match role_of(clue) {
    :naming => @has_names = true
    :plain_word => @has_plain_words = true
    :joiner => {}
  }
}

// Inner brackets that name nothing make no difference, so "Sec 12 (T3N (part) R4W)" has no words.
fn Bracket.add_inner(edit self, inner: Bracket) {
  if not inner.has_names { return }
  @has_names = true
  if inner.has_plain_words { @has_plain_words = true }
}

// Other brackets say where the land is, as in "Sec 12 (T3N R4W)" and "Lot 1 (NE1/4 of Sec 12)".
fn Bracket.is_remark(self, later: [Clue]) -> Bool {
  if not @has_names { return true }
  match @position {
    :outside => false
    :in_list => @has_plain_words or list_goes_on(later)
    :in_list_without_heading => list_goes_on(later)
  }
}

// This looks past brackets that name nothing. Any others may hold more of the list.
fn list_goes_on(later: [Clue]) -> Bool {
  var depth = 0
  for clue in later {
    match clue {
      :open => depth += 1
      :close if depth > 0 => depth -= 1
      _ if depth > 0 => if role_of(clue) is :naming { return true }
      :comma | :conjunction | :colon => {}
      else => return clue is :number(_) | :direction(_, _) | :dash | :through
    }
  }

  depth > 0
}
