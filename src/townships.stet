// The third stage of reading a description, which works out the township that each section is in.
import ./land { Section, Township }
import ./problems { Problem }
import ./tokens { Token }

// Turns each list of section numbers into a place. A township that heads its sections is dropped.
// Any other is kept, without the words that lead up to it, so that no part can reach past it for a
// section.
pub fn locate_sections(input: [Token]) -> List<Token> {
  if input is [:township(first, _), ..] {
    under_headings(input, first)
  } else {
    before_townships(input)
  }
}

fn located(token: Token, township: Township) -> Token {
  :sections(numbers) = token else return token
  :place(numbers.map(number => Section { township, number }))
}

// In "T3N R4W, Sec 1; Sec 2; T4N R4W, Sec 36", each township holds until the next one.
fn under_headings(input: [Token], first: Township) -> List<Token> {
  var output = List<Token>(), current = first, has_section = false
  for at in 1..input.size {
    match (input[at - 1], input[at]) {
      (:semicolon, :township(next, _)) if has_section => {
        current = next
        has_section = false
      }
      (_, :township(_, _)) => fail Problem.bad_grammar
      (:township(_, _), :comma | :colon) => {}
      (_, token) => {
        output.push(located(token, current))
        if token is :sections(_) { has_section = true }
      }
    }
  }

  if not has_section { fail Problem.bad_grammar }
  output
}

// In "Sec 1; Sec 2, T3N R4W; Sec 36, T4N R4W", each section is in the next township that's named.
fn before_townships(input: [Token]) -> List<Token> {
  only = only_township(input)
  var output = List<Token>(), waiting = List<Int>(), tract_has_township = false
  for at, token in input {
    match token {
      :township(township, _) => {
        next = input.get(at + 1)
        if waiting.is_empty() or next is some(:fraction(_) | :of | :thereof | :sections(_)) {
          fail Problem.bad_grammar
        }

        for index in waiting { output[index] = located(output[index], township) }
        waiting.clear()
        tract_has_township = true
        while output.last() is some(:of | :comma | :semicolon) { _ = output.pop() }
      }
      :sections(_) => waiting.push(output.size)
      :semicolon => {
        // These sections could be in this tract's township, or in the next tract's.
        if tract_has_township and not waiting.is_empty() and only is none {
          fail Problem.no_township
        }

        tract_has_township = false
      }
      else => {}
    }

    output.push(token)
  }

  for index in waiting {
    output[index] = located(output[index], only else fail Problem.no_township)
  }

  output
}

fn only_township(input: [Token]) -> Township? {
  named =
    input.filter_map(token => if token is :township(township, _) { some(township) } else { none })
  first = try named.first()
  if named.all(township => township == first) { first } else { none }
}
