// Turns the typed itinerary into a plan. It reads as much as it can, so that the drawing stays up
// while a line is half typed.
import ../rules/absence { without }
import ../rules/plan { Plan, Ratio }
import ./entries { read_entry, with_origins }
import ./mistakes { Mistake, MistakeLog }
import ./needs { read_care_notes, read_covers }
import ./phrases { key_of }
import ./places { Places, read_places }
import ./roster { Roster }
import ./schedule { read_schedule }
import ./statements { Statement, statements_in }

const default_ratio = Ratio.one_to(8)

pub data Reading { plan: Plan, mistakes: List<Mistake> }

// The lines are read and checked as if everybody were coming, so that an absence never leaves one
// flagged as empty or unused.
pub fn read_itinerary(text: Str) -> Reading {
  statements = statements_in(text)
  var log = MistakeLog()
  roster = read_roster(statements, edit log)
  var places = read_places(statements, edit log)
  schedule = read_schedule(statements, roster, edit places, edit log)
  entries = schedule.entries
  check_unread_lines(statements[..schedule.reach], edit log)
  check_groups(statements, roster, edit log)
  places.check_ratios(statements, entries, edit log)
  places.check_routes(entries, edit log)
  covers = read_covers(statements, roster, entries, edit places, edit log)
  absent = read_absent(statements, roster, edit log)

  plan = Plan {
    title: read_title(statements, edit log),
    days: schedule.days,
    children: roster.children,
    adults: roster.adults,
    groups: roster.groups,
    teams: roster.teams.filter(team => schedule.named_teams.has(team.name)),
    ratio: places.usual_ratio else default_ratio,
    place_ratios: places.ratios,
    travel_times: places.travel_times,
    entries: entries.sorted_by(entry => entry.start),
    roles: roster.roles,
    care_notes: read_care_notes(statements, roster, edit log),
    covers,
  }

  Reading {
    plan: without(Plan { ..plan, entries: with_origins(plan, absent, edit log) }, absent),
    mistakes: log.in_order(),
  }
}

// Whom a timed line lists, absent or not, with its adults by name.
pub data Lineup { children: Set<Int>, adults: Set<Text> }

pub fn read_lineup(text: Str, line_number: Int) -> Lineup? {
  statements = statements_in(text)
  var places = Places(), log = MistakeLog()
  roster = read_roster(statements, edit log)
  line = try statements.first_where(statement => statement.line_number == line_number)
  entry = (try read_entry(line, 0, roster, edit places, edit log.on(line_number))).entry
  Lineup { children: entry.children, adults: Set.of(entry.adults.map(it => roster.adults[it])) }
}

fn read_title(statements: [Statement], edit log: MistakeLog) -> Text {
  var title: Text? = none
  for statement in statements {
    if statement.kind is not :title { continue }
    if title is none {
      title = statement.body
    } else {
      log.on(statement.line_number).add("The trip already has a name.")
    }
  }

  title else ""
}

// Teams and then roles are read last, so that one may be written above the people whom it's picked
// from, and a role never takes anybody's name.
fn read_roster(statements: [Statement], edit log: MistakeLog) -> Roster {
  var roster = Roster()
  for statement in statements.sorted_by(it => (it.kind is :role(_), it.kind is :team(_))) {
    line = statement.line_number
    match statement.kind {
      :adults => roster.add_adults(statement.body, edit log.on(line))
      :group(name) => roster.add_group(name, statement.body, edit log.on(line))
      :team(name) => roster.add_team(name, statement.body, edit log.on(line))
      :role(name) => roster.add_role(name, statement.body, edit log.on(line))
      else => {}
    }
  }

  roster
}

fn read_absent(statements: [Statement], roster: Roster, edit log: MistakeLog) -> Set<Text> {
  var absent = Set<Text>()
  for statement in statements {
    if statement.kind is not :absent { continue }
    absent.extend(roster.absentees_in(statement.body, edit log.on(statement.line_number)))
  }

  absent
}

fn check_unread_lines(statements: [Statement], edit log: MistakeLog) {
  for statement in statements {
    line = statement.line_number
    match statement.kind {
      :dash => log.on(line).add(
        "This isn't straight under a timed line, so it may be private, and isn't shown. Move it under its timed line, or put it in a Care line."
      )
      :qualified(keyword, words) =>
        log.on(line).add("Nothing can go between “{keyword}” and its colon.", words: words)
      :unknown => log.on(line).add(
        "Begin with a time, or with Day, Adults, Group, Team, Absent, Role, Care, Cover, Travel or Ratio."
      )
      else => {}
    }
  }
}

// A group may have several lines, and is flagged at its first.
fn check_groups(statements: [Statement], roster: Roster, edit log: MistakeLog) {
  var empty = Set.of(roster.groups.filter(it => it.children.is_empty()).map(it => key_of(it.name)))
  for statement in statements {
    :group(name) = statement.kind else continue
    if not empty.swap_remove(key_of(name)) { continue }
    edit mistakes = log.on(statement.line_number)
    mistakes.add("“{name}” has no children. Name them, or write a head count as “8 children”.")
  }
}
