// Takes the remarks out of a text's lists, such as the brackets of "Sections 11 (40 acres) and 12".
import ./clues { Clue }

// A list with no heading may still end in a short form, as in "11 (S1/2) and 12-3N-4W".
type Position = outside | in_list | in_list_without_heading

fn Position.after(self, clue: Clue) -> Position {
  match (self, clue) {
    (_, :heading(_)) => :in_list
    (_, :of | :lot | :other) => :outside
    (:outside, :number(_)) => :in_list_without_heading
    else => self
  }
}

// `start` is how many clues were kept before it.
data Bracket { start: Int, position: Position, words_before: Int }

// Returns the clues that are left, and those of each remark. None of them closes a bracket.
pub fn set_remarks_aside(clues: [Clue]) -> (List<Clue>, List<List<Clue>>) {
  var kept = List<Clue>(), remarks = List<List<Clue>>()
  var unclosed = List<Bracket>(), position = Position.outside, words = 0
  for at, clue in clues {
    match clue {
      :remark => continue
      :open => unclosed.push(Bracket { start: kept.size, position, words_before: words })
      :close => {
        bracket = unclosed.pop() else continue
        if is_remark(bracket.position, words > bracket.words_before, clues[at + 1..]) {
          remarks.push(kept.split_off(bracket.start))
          position = bracket.position
        }

        continue
      }
      :lot | :other => words += 1
      else => {}
    }

    kept.push(clue)
    position = position.after(clue)
  }

  (kept, remarks)
}

// Other brackets say where the land is, as in "Sec 12 (T3N R4W)" and "Lot 1 (NE1/4 of Sec 12)".
fn is_remark(position: Position, has_words: Bool, later: [Clue]) -> Bool {
  list_goes_on = later.first_where(clue => clue is not :comma | :conjunction | :colon | :remark)
    is some(:number(_) | :direction(_, _) | :dash | :through | :open)
  match position {
    :outside => false
    :in_list => has_words or list_goes_on
    :in_list_without_heading => list_goes_on
  }
}
