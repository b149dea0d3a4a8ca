// Rewrites one line of an itinerary or adds one, and leaves the rest as it was typed.
import ../reading/phrases { Clauses, tidy }
import ../reading/reader { read_lineup }
import ../reading/statements { statements_in }
import ../reading/timed_line { TimedLine }
import ../rules/plan { Entry, Minute, Plan }
import ./wording { day_of }

pub type Kind = rewritten_line | new_line

// `text` is the whole itinerary once it's changed, and `line_number` is where it was changed.
pub data Fix { label: Text, text: Text, line_number: Int, kind: Kind }

// Only what follows "with" is rewritten, which won't do if a child is there or an adult is
// elsewhere. Absent people stay on the line, in case they come after all.
pub fn restaffed(text: Str, plan: Plan, entry: Entry, adults: [Int], label: Str) -> Fix? {
  before = try read_lineup(text, entry.line_number)
  wanted = Set.of(adults.map(adult => plan.adults[adult]))
  staff = before.adults.filter(name => wanted.has(name) or plan.absent.has(name)).union(wanted)
  names = staff.keys().join(", ")
  fix = try rewritten(text, entry, label, (edit clauses) => clauses.parts["with"] = copy names)
  after = try read_lineup(fix.text, entry.line_number)
  if after.children.same_as(before.children) and after.adults.same_as(staff) { fix } else { none }
}

// Changes the clauses of an entry's line, and keeps its times and its note as they were typed.
pub fn rewritten(text: Str, entry: Entry, label: Str, change: fn(edit Clauses)) -> Fix? {
  line_number = entry.line_number
  var lines = lines_of(text)
  typed = tidy(lines[line_number - 1])
  var line = TimedLine(typed) catch _ { return none }
  change(edit line.clauses)
  lines[line_number - 1] = line.typed()
  Fix {
    label: "{label} on line {line_number}",
    text: lines.join("\n"),
    line_number,
    kind: :rewritten_line,
  }
}

pub fn inserted(text: Str, line_number: Int, line: Str, label: Str) -> Fix {
  var lines = lines_of(text)
  lines.insert(line_number - 1, line)
  Fix { label, text: lines.join("\n"), line_number, kind: :new_line }
}

// The number that a new timed line should have: above the day's first later line, or else below its
// last line and any dash lines after that, so that it takes none of them for its notes.
pub fn place_in_day(text: Str, plan: Plan, start: Minute) -> Int? {
  of_day = plan.entries.filter(entry => day_of(entry.start) == day_of(start))
  if of_day.first_where(entry => entry.start > start) is some(later) { return later.line_number }

  last = try of_day.map(entry => entry.line_number).max()
  var end = last
  for statement in statements_in(text) {
    if statement.line_number < last { continue }
    if statement.line_number > last and statement.kind is :timed | :day { break }
    if statement.notes.last() is some(note) { end = note.line_number }
    if statement.kind is :dash { end = statement.line_number }
  }

  end + 1
}

// The number that a new Travel line should have: below the others, or else at the top.
pub fn place_for_travel(text: Str) -> Int {
  (statements_in(text).last_where(it => it.kind is :travel(_))?.line_number else 0) + 1
}

pub fn lines_of(text: Str) -> List<Text> { text.split('\n').list().map(line => Text(line)) }
