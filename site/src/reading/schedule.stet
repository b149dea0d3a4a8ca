// Reads the days' headings, and the timed lines under them.
import ../rules/plan { Entry, minutes_in_day, most_days, most_entries }
import ./entries { read_entry }
import ./mistakes { MistakeLog, Mistakes }
import ./places { Places }
import ./roster { Roster }
import ./statements { Statement, runs_on, skips_a_day }
import ./times { with_night_marked }

pub data Schedule {
  days: List<Text> = [],
  // They're in the order that they were written.
  entries: List<Entry> = [],
  named_teams: Set<Text> = Set(),
  // How many statements come before the one that would pass a limit. It's all of them if none does.
  reach: Int = 0,
}

pub fn read_schedule(
  statements: [Statement],
  roster: Roster,
  edit places: Places,
  edit log: MistakeLog,
) -> Schedule {
  var schedule = Schedule {}, heading_lines = Map<Int, Int>()
  for statement in statements {
    line = statement.line_number
    if schedule.limit_passed_by(statement) is some(limit) {
      log.on(line).add("{limit}, so the rest is left out.")
      break
    }

    schedule.reach += 1
    if statement.kind is :day {
      heading_lines[schedule.days.size] = line
      schedule.add_day(statement.body, edit log.on(line))
    } else if statement.kind is :timed {
      schedule.add_timed(statement, roster, edit places, edit log)
    }
  }

  check_outer_days(heading_lines, schedule.entries, edit log)
  check_headings(statements, roster, edit log)
  schedule
}

fn Schedule.limit_passed_by(self, statement: Statement) -> Text? {
  match statement.kind {
    :day if @days.size == most_days => "A trip can last up to {most_days} days"
    :timed if @entries.size == most_entries => "A trip can have up to {most_entries} timed lines"
    else => none
  }
}

fn Schedule.add_day(edit self, heading: Str, edit mistakes: Mistakes) {
  if @days.last() is some(last) and skips_a_day(last, heading) {
    mistakes.add("This is read as the day after {last}. Give every day a heading, in order.")
  }

  @days.push(heading)
}

// A line that can't be read takes its notes with it, so they're flagged too.
fn Schedule.add_timed(
  edit self,
  statement: Statement,
  roster: Roster,
  edit places: Places,
  edit log: MistakeLog,
) {
  if @days.is_empty() { @days.push("Day 1") }
  edit mistakes = log.on(statement.line_number)
  if read_entry(statement, @days.size - 1, roster, edit places, edit mistakes) is some(found) {
    @named_teams.extend(found.teams)
    return @entries.push(found.entry)
  }

  for note in statement.notes {
    log.on(note.line_number).add("A note goes under the timed line that it's about.")
  }
}

// No gap would show for an empty day before the first entry or after the last. `heading_lines` has
// the line number of each day that has a heading.
fn check_outer_days(heading_lines: Map<Int, Int>, entries: [Entry], edit log: MistakeLog) {
  start = entries.map(entry => entry.start).min() else return
  end = entries.map(entry => entry.end).max() else return
  for day, line_number in heading_lines {
    if start < (day + 1) * minutes_in_day and day * minutes_in_day < end { continue }
    log.on(line_number)
      .add("Nothing is planned for this day. Add its lines, or take out its heading.")
  }
}

// Any words can follow a day's name, so a heading could otherwise swallow children or a timed line.
fn check_headings(statements: [Statement], roster: Roster, edit log: MistakeLog) {
  for position, heading in statements {
    if heading.kind is not :day { continue }
    edit mistakes = log.on(heading.line_number)
    if statements.get(position - 1) is some(above) and runs_on(above) {
      mistakes.add(
        "This is read as a day. If it is one, take the comma off the list above. If it's a name, move it up."
      )
    } else if has_timed_line(heading, roster) {
      mistakes.add("This is read as a day's heading. Put its times on a line of their own.")
    }
  }
}

// It has to name somebody on the trip, since "Day 2 - 14 June at the Zoo" has times and a place
// too.
fn has_timed_line(heading: Statement, roster: Roster) -> Bool {
  var places = Places(), mistakes = Mistakes.scratch()
  for at, byte in heading.body.bytes {
    if not byte.is_digit() { continue }
    body = with_night_marked(heading.body[at..])
    line = Statement { line_number: heading.line_number, kind: :timed, body }
    found = read_entry(line, 0, roster, edit places, edit mistakes) else continue
    if not found.entry.is_empty() { return true }
  }

  false
}
