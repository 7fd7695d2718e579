// The third stage of reading a description, which works out the township that each section is in.
import ./land { Section, Township }
import ./problems { Problem }
import ./tokens { Token }

// Turns each list of section numbers into a place, and drops the townships that head or follow one.
// The period that closes a township is dropped from a heading, and otherwise ends a tract as a
// semicolon does.
pub fn locate_sections(input: [Token]) -> List<Token> {
  if input.first() is some(:township(first)) {
    under_headings(input.filter(token => token is not :doubtful_period), first)
  } else {
    before_townships(input)
  }
}

fn located(token: Token, township: Township) -> Token {
  :sections(numbers) = token else return token
  :place(numbers.map(number => Section { township, number }))
}

// In "T3N R4W, Sec 1; Sec 2; T4N R4W, Sec 36", each township holds until the next one.
fn under_headings(input: [Token], first: Township) -> List<Token> {
  var output = List<Token>(), current = first, has_section = false
  for at in 1..input.size {
    match (input[at - 1], input[at]) {
      (:semicolon, :township(next)) if has_section => {
        current = next
        has_section = false
      }
      (_, :township(_)) => fail Problem.bad_grammar
      (:township(_), :comma | :colon | :period) => {}
      (_, token) => {
        output.push(located(token, current))
        if token is :sections(_) { has_section = true }
      }
    }
  }

  if not has_section { fail Problem.bad_grammar }
  output
}

// In "Sec 1; Sec 2, T3N R4W; Sec 36, T4N R4W", each section is in the next township that's named.
fn before_townships(input: [Token]) -> List<Token> {
  only = only_township(input)
  var output = List<Token>(), waiting = List<Int>(), tract_has_township = false
  for at, token in input {
    match token {
      :township(township) => {
        next = input[at + 1..].first_where(later => later is not :doubtful_period)
        if waiting.is_empty() or next is some(:fraction(_) | :of | :thereof | :sections(_)) {
          fail Problem.bad_grammar
        }

        for index in waiting { output[index] = located(output[index], township) }
        waiting.clear()
        tract_has_township = true
        while output.last() is some(:of | :comma | :semicolon) { _ = output.pop() }

        // One that follows a part is kept, so that the part can't take a later section.
        if output.last() is some(:place(_)) { continue }
      }
      :sections(_) => waiting.push(output.size)
      :semicolon | :period => {
        // These sections could be in this tract's township, or in the next tract's.
        if tract_has_township and not waiting.is_empty() and only is none {
          fail Problem.no_township
        }

        tract_has_township = false
      }
      else => {}
    }

    output.push(if token is :period { :semicolon } else { token })
  }

  for index in waiting {
    output[index] = located(output[index], only else fail Problem.no_township)
  }

  output
}

fn only_township(input: [Token]) -> Township? {
  named =
    input.filter_map(token => if token is :township(township) { some(township) } else { none })
  first = try named.first()
  if named.all(township => township == first) { first } else { none }
}
