// Suggests changes to the text. A change to a line is tried out on the whole itinerary first, and
// is only offered if it makes something better and nothing worse.
import ../reading/phrases { Clauses, tidy }
import ../reading/reader { read_itinerary, read_lineup }
import ../reading/statements { statements_in }
import ../reading/timed_line { TimedLine }
import ../reading/times { read_span, with_night_marked }
import ../rules/braid { Band, Braid }
import ../rules/cover { meets }
import ../rules/faults { adults_needed }
import ../rules/plan { Entry, Minute, Need, Person, Plan }
import ../rules/whereabouts { counted_from, entry_of }
import ./problems { Problem, problems_in, title_of }
import ./wording { clock, day_of, name_children }

// `text` is the whole itinerary once it's changed, and `line_number` is where it was changed.
pub data Fix { label: Text, text: Text, line_number: Int }

pub fn fixes_for(text: Str, braid: Braid, problem: Problem) -> List<Fix> {
  plan = braid.plan
  match problem.fault {
    :gap(band) => {
      var fixes = helpful(text, joinings(text, plan, braid.bands[band]))
      if fill_gap(text, plan, braid.bands[band]) is some(fix) and keeps_cover(text, plan, fix) {
        fixes.push(fix)
      }

      fixes
    }
    :shortage(band) => {
      entry = plan.entries[braid.bands[band].party.entry else return []]
      helpful(text, additions(text, plan, entry, free_during(plan, entry)))
    }
    :no_cover(band, need) => {
      index = braid.bands[band].party.entry else return []
      helpers = free_during(plan, plan.entries[index])
        .filter(it => meets(plan, it, need) and counted_from(plan, index, it) <= problem.start)
      helpful(text, additions(text, plan, plan.entries[index], helpers))
    }
    :clash(first, second) | :too_far(first, second) => {
      adults = problem.people.filter_map(person => person.as_adult())
      entries = [plan.entries[second], plan.entries[first]]
      helpful(
        text,
        entries.flat_map(it => adults.flat_map(adult => reliefs(text, plan, it, adult))),
      )
    }
    :rushed(_) => []
    :untimed_move(from, to) => [ask_travel(text, plan.entries[from].to, plan.entries[to].from)]
    :untimed_journey(index) => [ask_travel(text, plan.entries[index].from, plan.entries[index].to)]
  }
}

fn additions(text: Str, plan: Plan, entry: Entry, helpers: [Int]) -> List<Fix> {
  helpers.filter_map(helper => {
    restaffed(text, plan, entry, entry.adults.keys() + [helper], "Add {plan.adults[helper]}")
  })
}

// The ways to take an adult off an entry: with somebody in their place, or with nobody.
fn reliefs(text: Str, plan: Plan, entry: Entry, adult: Int) -> List<Fix> {
  name = plan.adults[adult]
  others = entry.adults.keys().filter(other => other != adult)
  var fixes = free_during(plan, entry).filter_map(helper => {
    restaffed(text, plan, entry, copy others + [helper], "Swap {name} for {plan.adults[helper]}")
  })

  if restaffed(text, plan, entry, others, "Leave out {name}") is some(fix) { fixes.push(fix) }
  fixes
}

fn free_during(plan: Plan, entry: Entry) -> List<Int> {
  abreast = plan.entries.filter(other => other.start < entry.end and entry.start < other.end)
  plan.everyone()
    .filter(person => not abreast.any(other => other.lists(person)))
    .filter_map(person => person.as_adult())
}

// The ways to add a gap's children to an entry that fills it exactly.
fn joinings(text: Str, plan: Plan, gap: Band) -> List<Fix> {
  who = name_children(plan, gap.party.children)
  names = gap.party.children.map(child => plan.children[child].name).join(", ")
  plan.entries
    .filter(entry => entry.start == gap.start and entry.end == gap.end)
    .filter_map(entry => {
      rewritten(text, entry, "Add {who}", (edit clauses) => clauses.who = "{names}, {clauses.who}")
    })
}

// Only what follows "with" is rewritten, which won't do if a child is there or an adult is
// elsewhere. Absent people stay on the line, in case they come after all.
fn restaffed(text: Str, plan: Plan, entry: Entry, adults: [Int], label: Str) -> Fix? {
  before = try read_lineup(text, entry.line_number)
  wanted = Set.of(adults.map(adult => plan.adults[adult]))
  staff = before.adults.filter(name => wanted.has(name) or plan.absent.has(name)).union(wanted)
  names = staff.keys().join(", ")
  fix = try rewritten(text, entry, label, (edit clauses) => clauses.parts["with"] = copy names)
  after = try read_lineup(fix.text, entry.line_number)
  if after.children.same_as(before.children) and after.adults.same_as(staff) { fix } else { none }
}

// Changes the clauses of an entry's line, and keeps its times and its note as they were typed.
fn rewritten(text: Str, entry: Entry, label: Str, change: fn(edit Clauses)) -> Fix? {
  line_number = entry.line_number
  var lines = lines_of(text)
  var line = TimedLine(tidy(lines[line_number - 1])) catch _ { return none }
  change(edit line.clauses)
  lines[line_number - 1] = line.typed()
  Fix { label: "{label} on line {line_number}", text: lines.join("\n"), line_number }
}

// A time for which somebody has a problem. A shortage weighs as much as the adults that it lacks.
data Spell { start: Minute, end: Minute, weight: Int }

// Each need that's missing is a sort of its own, so that losing one can't hide behind another.
type Sort = gap | no_cover(Need) | other(title: Text)

fn sort_of(problem: Problem) -> Sort {
  match problem.fault {
    :gap(_) => :gap
    :no_cover(_, need) => :no_cover(need)
    else => :other(title_of(problem.fault))
  }
}

// What's wrong with an itinerary, in a form that can be compared with another version of it. Each
// person's spells of each sort of problem are in order, and joined up where they meet.
data Harm { mistakes: Int, total: Int = 0, spells: Map<(Sort, Person), List<Spell>> = Map() }

fn helpful(text: Str, fixes: [Fix]) -> List<Fix> {
  before = harm_in(text)
  fixes.filter(fix => {
    after = harm_in(fix.text)

    // A line that lost a misspelled name has fewer mistakes, but isn't better for it.
    after.mistakes == before.mistakes
      and after.total < before.total
      and after.spells.all((whose, spells) => {
        before.spells.get(whose) is some(known) and spells.all(spell => is_within(spell, known))
      })
  })
}

// A new line can change where a later journey starts, and so who gets to it in time. The line may
// lack cover itself, since its children had none to lose while they were in a gap.
fn keeps_cover(text: Str, plan: Plan, fix: Fix) -> Bool {
  if plan.covers.is_empty() { return true }

  before = harm_in(text).spells
  for (sort, person), spells in harm_in(fix.text).spells {
    if sort is not :no_cover(_) or person is not :child(_) { continue }
    known = (before.get((sort, person)) else []) + (before.get((:gap, person)) else [])
    in_order = known.sorted_by(spell => spell.start)
    if not spells.all(spell => is_within(spell, in_order)) { return false }
  }

  true
}

// Whether every minute of a spell was at least as bad already.
fn is_within(spell: Spell, known: [Spell]) -> Bool {
  var reached = spell.start
  for other in known {
    if other.weight >= spell.weight and other.start <= reached { reached = max(reached, other.end) }
  }

  reached >= spell.end
}

fn harm_in(text: Str) -> Harm {
  reading = read_itinerary(text)
  braid = Braid(reading.plan)
  var harm = Harm { mistakes: reading.mistakes.size }
  for problem in problems_in(braid) {
    band = braid.bands[problem.band]
    is_shortage = problem.fault is :shortage(_)
    weight = if is_shortage { adults_needed(braid.plan, band) - band.party.adults.size } else { 1 }
    for person in problem.people {
      // An adult who comes to help with a shortage is no worse off for it.
      if is_shortage and person is :adult(_) { continue }
      edit spells = harm.spells.get_or_insert((sort_of(problem), person), [])
      if edit spells.last() is some(last) and last.weight == weight and problem.start <= last.end {
        last.end = max(last.end, problem.end)
      } else {
        spells.push(Spell { start: problem.start, end: problem.end, weight })
      }

      harm.total += weight * (problem.end - problem.start)
    }
  }

  harm
}

// Starts a line that keeps the children where they last were. It's up to the teacher who is with
// them. There's none if a line can't be written for that time, as for a gap of several days.
fn fill_gap(text: Str, plan: Plan, gap: Band) -> Fix? {
  child = Person.child(gap.party.children[0])
  place = if entry_of(plan, child, gap.start - 1) is some(before) {
    plan.entries[before].to
  } else {
    plan.entries[try entry_of(plan, child, gap.end)].from
  }

  who = name_children(plan, gap.party.children)
  line = with_night_marked("{clock(gap.start)}-{clock(gap.end)} {who} at {place}")
  (span, _) = read_span(line) catch _ { return none }
  if span.end - span.start != gap.end - gap.start { return none }
  inserted(text, try place_in_day(text, plan, gap.start), line, "Add a line for {who} at {place}")
}

// The number that a new timed line should have: above the day's first later line, or else below its
// last line and any dash lines after that, so that it takes none of them for its notes.
fn place_in_day(text: Str, plan: Plan, start: Minute) -> Int? {
  of_day = plan.entries.filter(entry => day_of(entry.start) == day_of(start))
  if of_day.first_where(entry => entry.start > start) is some(later) { return later.line_number }

  last = try of_day.map(entry => entry.line_number).max()
  var end = last
  for statement in statements_in(text) {
    if statement.line_number < last { continue }
    if statement.line_number > last and statement.kind is :timed | :day { break }
    if statement.notes.last() is some(note) { end = note.line_number }
    if statement.kind is :dash { end = statement.line_number }
  }

  end + 1
}

// Starts a line below the other travel times, for the teacher to finish.
fn ask_travel(text: Str, from: Str, to: Str) -> Fix {
  last = statements_in(text).last_where(it => it.kind is :travel(_))?.line_number else 0
  inserted(text, last + 1, "Travel {from} to {to}: ", "Type the time from {from} to {to}")
}

fn inserted(text: Str, line_number: Int, line: Str, label: Str) -> Fix {
  var lines = lines_of(text)
  lines.insert(line_number - 1, line)
  Fix { label, text: lines.join("\n"), line_number }
}

fn lines_of(text: Str) -> List<Text> { text.split('\n').list().map(line => Text(line)) }
