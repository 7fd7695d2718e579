// The wording of what the broker sends.
import cores
import server/listener
import ./land { Land }
import ./problems { Problem }
import ./protocol { Id }
import ./state { Document, NumberedLine, Status }
import ./writing

// Intricate land is slow to describe, so this is done where it doesn't hold up other clients.
pub fn area_and_description(described: Land) -> Text {
  cores.compute(() => "{described.area()} {writing.describe(described)}")
    else fail listener.EndReason.aborted
}

pub fn numbered_line(number: Int, line: NumberedLine) -> Text {
  subject = "{number} {line.document} {line.parcel}"
  match line.news {
    :claimed(overlap) => "NOTICE {subject} {area_and_description(overlap)}"
    :possible(overlap) => "POSSIBLE {subject} {area_and_description(overlap)}"
    :alert(problem, words) => "ALERT {subject} {problem_and_words(problem, words)}"
    :cleared(status) => "CLEARED {subject} {status_text(status)}"
  }
}

pub fn review_line(id: Id, document: Document) -> Text {
  :in_review(problem) = document.status else panic("only documents in review are on the channel")
  "REVIEW {id} {problem_and_words(problem, document.description)}"
}

fn problem_and_words(problem: Problem, words: Str) -> Text {
  // With a character such as CR, the rest of a description could pass for another message.
  var line = "{problem.name} "
  for char in words.chars {
    line.push_char(if char.is_unsafe_to_print() { ' ' } else { char })
  }

  line
}

pub fn status_text(status: Status) -> Text {
  match status {
    :published(_) => "published"
    :in_review(problem) => "in_review {problem.name}"
    :corrected(_) => "corrected"
    :located(_) => "located"
    :dismissed => "dismissed"
  }
}
