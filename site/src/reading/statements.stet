// Sorts the lines of an itinerary by what they're for.
import unicode
import ./phrases { tidy, tidy_but_for_tabs }

pub type Kind =
  | title
  | adults
  | group(name: Text)
  | team(name: Text)
  | absent
  | role(name: Text)
  | care(who: Text)
  | cover(scope: Text)
  | ratio(place: Text)
  | travel(route: Text)
  | day
  | timed
  | dash
  | comment
  // A heading such as "Trip ratio" or "Staff away", whose extra words may change all that it means.
  | qualified(keyword: Text, words: Text)
  // Its body is the whole line, as it was typed.
  | unknown

// `body` is what follows the line's heading. Only a timed line has `notes`.
pub data Statement { line_number: Int, kind: Kind, body: Text, notes: List<Note> = [] }

pub data Note { line_number: Int, text: Text }

const weekdays = ["monday", "tuesday", "wednesday", "thursday", "friday", "saturday", "sunday"]

// No comment is left among them, and any dash line that's left is nobody's note.
pub fn statements_in(text: Str) -> List<Statement> {
  var lines = List<Statement>()
  for index, typed in text.lines() {
    line = unicode.trim(typed)
    if line.is_empty() { continue }
    (kind, body) = classify(line)
    lines.push(Statement { line_number: index + 1, kind, body })
  }

  with_lists_continued(with_notes_attached(lines))
}

// A dash line is a note just when only dash lines and blank lines come between it and a timed line.
// After anything else, even a comment, it may be private.
fn with_notes_attached(take lines: List<Statement>) -> List<Statement> {
  var statements = List<Statement>()
  for line in take lines {
    if line.kind is :dash and edit statements.last() is some(above) and above.kind is :timed {
      above.notes.push(Note { line_number: line.line_number, text: line.body })
    } else {
      statements.push(line)
    }
  }

  statements
}

// A line of no other kind goes on with the list above it, if that ends in a comma. Comments are
// dropped here, since they end a line's notes but don't end a list.
fn with_lists_continued(take lines: List<Statement>) -> List<Statement> {
  var statements = List<Statement>()
  for line in take lines {
    if line.kind is :comment { continue }
    if line.kind is :unknown and edit statements.last() is some(list) and runs_on(list) {
      more = body_for(list.kind, line.body)
      if is_read_whole(list.kind) {
        list.body.add(" {more}")
      } else {
        statements.push(Statement { line_number: line.line_number, kind: list.kind, body: more })
      }
    } else {
      statements.push(line)
    }
  }

  statements
}

// A list of names that ends in a comma goes on in the next line.
pub fn runs_on(statement: Statement) -> Bool {
  statement.kind is :adults | :group(_) | :team(_) | :absent | :role(_) | :cover(_)
    and statement.body.ends_with(",")
}

// An "except" applies to all of the names after it, and a Cover line's heading is checked once. Any
// other list is read a line at a time, so that a slip is flagged on the line that it's in.
fn is_read_whole(kind: Kind) -> Bool { kind is :team(_) | :role(_) | :cover(_) }

// Sorts a line by itself, whatever is above it.
fn classify(line: Str) -> (Kind, Text) {
  if line.starts_with("#") { return (:comment, "") }
  if line.strip_prefix("-") is some(note) { return (:dash, tidy(note)) }
  if line.get(0)?.is_digit() == true { return (:timed, tidy(line)) }

  (before_colon, after_colon) = line.cut(':')
  heading = tidy(before_colon)
  (first_word, other_words) = heading.cut(' ')
  keyword = first_word.trim_suffix(",").lower_ascii()
  if keyword == "day" or weekdays.has(keyword) { return (:day, tidy(line).trim_suffix(":")) }

  words = after_colon else return (:unknown, line)
  subject = other_words else ""
  kind: Kind = match keyword {
    "trip" | "title" | "adults" | "adult" | "staff" | "absent" if not subject.is_empty() =>
      :qualified(first_word, subject)
    "trip" | "title" => :title
    "adults" | "adult" | "staff" => :adults
    "group" => :group(full_name("Group", subject))
    "team" => :team(full_name("Team", subject))
    "absent" => :absent
    "role" => :role(subject)
    "care" => :care(subject)
    "cover" => :cover(subject)
    "ratio" => :ratio(subject.trim_prefix("at "))
    "travel" => :travel(subject.trim_prefix("from "))
    else => return (:unknown, line)
  }

  (kind, body_for(kind, words))
}

// A list of new names keeps its tabs, so that a row pasted from a spreadsheet can be flagged.
fn body_for(kind: Kind, typed: Str) -> Text {
  if kind is :adults | :group(_) { tidy_but_for_tabs(typed) } else { tidy(typed) }
}

// "Group 1" and "Team B" keep their first word, since "1" alone would read as a head count.
fn full_name(keyword: Str, name: Str) -> Text {
  if name.char_count() == 1 or name.parse_digits(10) is not none {
    "{keyword} {name}"
  } else {
    name
  }
}

// Whether two headings' weekdays or numbers show that one isn't the day after the other.
pub fn skips_a_day(heading: Str, next: Str) -> Bool {
  if weekday_in(heading) is some(today) and weekday_in(next) is some(tomorrow) {
    return tomorrow != (today + 1) % 7
  }

  number_in(heading) is some(today) and number_in(next) is some(tomorrow) and tomorrow - 1 != today
}

fn weekday_in(heading: Str) -> Int? {
  lower = heading.lower_ascii()
  weekdays.find_where(weekday => lower.contains(weekday))
}

fn number_in(heading: Str) -> Int? {
  lower = heading.lower_ascii()
  (try lower.strip_prefix("day ")).cut_in(ascii_set(" :,")).0.parse_digits(10)
}
