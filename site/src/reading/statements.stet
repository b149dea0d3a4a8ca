// Sorts the lines of an itinerary by what they're for.
import ./phrases { tidy, tidy_but_for_tabs }

pub type Kind =
  | title
  | adults
  | group(name: Text)
  | team(name: Text)
  | absent
  | role(name: Text)
  | care(who: Text)
  | cover(scope: Text)
  | ratio(place: Text)
  | travel(route: Text)
  | day
  | timed
  // A dash line with only dash lines and blank lines between it and a timed line.
  | note
  // Any other dash line, which may be private.
  | stray_note
  // A heading such as "Trip ratio" or "Staff away", whose extra words may change all that it means.
  | qualified(keyword: Text, words: Text)
  | unknown

// `body` is what follows the line's heading. Only an Adults or Group line's has any tabs.
pub data Statement { line_number: Int, kind: Kind, body: Text }

const weekdays = ["monday", "tuesday", "wednesday", "thursday", "friday", "saturday", "sunday"]

pub fn statements_in(text: Str) -> List<Statement> {
  var statements = List<Statement>(), is_under_timed = false
  for index, raw in text.lines() {
    line = tidy(raw)
    if line.is_empty() { continue }
    if line.starts_with("#") {
      is_under_timed = false
      continue
    }

    (kind, body) = classify(line, is_under_timed)
    is_under_timed = kind is :timed | :note
    var statement = Statement { line_number: index + 1, kind, body }
    if kind is :unknown and edit statements.last() is some(last) and runs_on(last) {
      // These are read whole, since an "except" covers all of the names after it, and a Cover
      // line's heading is checked once.
      if last.kind is :team(_) | :role(_) | :cover(_) {
        last.body.add(" {statement.body}")
        continue
      }

      statement.kind = last.kind
    }

    if statement.kind is :adults | :group(_) {
      statement.body =
        tidy_but_for_tabs(if kind is :unknown { raw } else { raw.cut(':').1 else "" })
    }

    statements.push(statement)
  }

  statements
}

// A list of names that ends in a comma goes on in the next line.
pub fn runs_on(statement: Statement) -> Bool {
  statement.kind is :adults | :group(_) | :team(_) | :absent | :role(_) | :cover(_)
    and statement.body.ends_with(",")
}

fn classify(line: Str, is_under_timed: Bool) -> (Kind, Text) {
  if line.get(0)?.is_digit() == true { return (:timed, line) }
  if line.strip_prefix("-") is some(note) {
    return (if is_under_timed { :note } else { :stray_note }, note.trim())
  }

  (heading, after_colon) = line.cut(':')
  (first_word, other_words) = heading.trim().cut(' ')
  keyword = first_word.trim_suffix(",").lower_ascii()
  if keyword == "day" or weekdays.has(keyword) { return (:day, line.trim_suffix(":")) }

  body = after_colon else return (:unknown, line)
  subject = other_words else ""
  kind: Kind = match keyword {
    "trip" | "title" | "adults" | "adult" | "staff" | "absent" if not subject.is_empty() =>
      :qualified(first_word, subject)
    "trip" | "title" => :title
    "adults" | "adult" | "staff" => :adults
    "group" => :group(full_name("Group", subject))
    "team" => :team(full_name("Team", subject))
    "absent" => :absent
    "role" => :role(subject)
    "care" => :care(subject)
    "cover" => :cover(subject)
    "ratio" => :ratio(subject.trim_prefix("at "))
    "travel" => :travel(subject.trim_prefix("from "))
    else => return (:unknown, line)
  }

  (kind, body.trim())
}

// "Group 1" and "Team B" keep their first word, since "1" alone would read as a head count.
fn full_name(keyword: Str, name: Str) -> Text {
  if name.char_count() == 1 or name.parse_digits(10) is not none {
    "{keyword} {name}"
  } else {
    name
  }
}

// Whether two headings' weekdays or numbers show that one isn't the day after the other.
pub fn skips_a_day(heading: Str, next: Str) -> Bool {
  if weekday_in(heading) is some(today) and weekday_in(next) is some(tomorrow) {
    return tomorrow != (today + 1) % 7
  }

  number_in(heading) is some(today) and number_in(next) is some(tomorrow) and tomorrow - 1 != today
}

fn weekday_in(heading: Str) -> Int? {
  lower = heading.lower_ascii()
  weekdays.find_where(weekday => lower.contains(weekday))
}

fn number_in(heading: Str) -> Int? {
  lower = heading.lower_ascii()
  (try lower.strip_prefix("day ")).cut_in(ascii_set(" :,")).0.parse_digits(10)
}
