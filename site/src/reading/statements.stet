// Sorts the lines of an itinerary by what they're for.
import ./phrases { tidy }

pub type Kind =
  | title
  | adults
  | group(name: Text)
  | team(name: Text)
  | ratio(place: Text)
  | travel(route: Text)
  | day
  | timed
  | note
  | unknown

// `body` is what follows the line's heading.
pub data Statement { line_number: Int, kind: Kind, body: Text }

const day_words = [
  "day", "monday", "tuesday", "wednesday", "thursday", "friday", "saturday", "sunday",
]

pub fn statements_in(text: Str) -> List<Statement> {
  var statements = List<Statement>()
  for index, raw in text.lines() {
    line = tidy(raw)
    if line.is_empty() or line.starts_with("#") { continue }

    (kind, body) = classify(line)
    var statement = Statement { line_number: index + 1, kind, body }
    if kind is :unknown and statements.last() is some(last) and runs_on(last) {
      statement.kind = last.kind
    }

    statements.push(statement)
  }

  statements
}

// A list of names that ends in a comma goes on in the next line.
fn runs_on(statement: Statement) -> Bool {
  statement.kind is :adults | :group(_) | :team(_) and statement.body.ends_with(",")
}

fn classify(line: Str) -> (Kind, Text) {
  if line.get(0)?.is_digit() == true { return (:timed, line) }
  if line.strip_prefix("-") is some(note) { return (:note, note.trim()) }

  (heading, after_colon) = line.cut(':')
  (first_word, other_words) = heading.trim().cut(' ')
  keyword = first_word.trim_suffix(",").lower_ascii()
  if day_words.has(keyword) { return (:day, line.trim_suffix(":")) }

  body = after_colon else return (:unknown, line)
  subject = other_words else ""
  kind: Kind = match keyword {
    "trip" | "title" => :title
    "adults" | "adult" | "staff" => :adults
    "group" => :group(subject)
    "team" => :team(subject)
    "ratio" => :ratio(subject.trim_prefix("at "))
    "travel" => :travel(subject.trim_prefix("from "))
    else => return (:unknown, line)
  }

  (kind, body.trim())
}
