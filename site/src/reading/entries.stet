// Reads the timed lines, such as "9:00-10:30 Foxes at Lake with Tom: canoeing".
import ../rules/plan { Entry, Person, Plan, Transport, minutes_in_day }
import ../rules/whereabouts { previous_entry }
import ./mistakes { MistakeLog, Mistakes }
import ./phrases { Clauses, before_except, is_verb, unpunctuated }
import ./places { Places }
import ./roster { Roster }
import ./statements { Statement }
import ./timed_line { TimedLine }

// An entry, and the teams that its line names.
pub data EntryReading { entry: Entry, teams: List<Text> }

// A journey that doesn't say where it's from has an empty `from`, until `with_origins` fills it in.
pub fn read_entry(
  statement: Statement,
  day: Int,
  roster: Roster,
  edit places: Places,
  edit mistakes: Mistakes,
) -> EntryReading? {
  line = TimedLine(statement.body) catch error {
    mistakes.add(match error {
      :unreadable => "Begin with a start and an end, as in “9:00-10:30”."
      :backward => "This doesn't end after it starts. Use the 24-hour clock, or am and pm."
      :ambiguous => "Give both times an am or pm, or write both on the 24-hour clock."
      :evening_or_night(times) =>
        "Write “{times}pm” if this ends the same day, or “{times}am” if it's a night."
    })

    return none
  }

  clauses = without_stray_except(take line.clauses, edit mistakes)
  place = clauses.after("at") else clauses.after("to") else ""
  if unpunctuated(place).is_empty() {
    mistakes.add("Say where, as in “Foxes at Lake” or “Foxes to Lake”.")
    return none
  }

  (who, transport) = who_and_how(clauses)
  if who.is_empty() { mistakes.add("Say who, as in “Foxes at {place}”.") }
  party = roster.pick(who, :children, edit mistakes)
  company = roster.pick(clauses.after("with") else "", :adults, edit mistakes)
  people = party.people + company.people

  is_journey = clauses.after("at") is none
  origin = if is_journey { clauses.after("from") else "" } else { place }
  own_note: List<Text> = if line.note is some(note) and not note.is_blank() {
    [note.trim()]
  } else {
    []
  }

  entry = Entry {
    start: day * minutes_in_day + line.span.start,
    end: day * minutes_in_day + line.span.end,
    children: Set.of(people.filter_map(person => person.as_child())),
    adults: Set.of(people.filter_map(person => person.as_adult())),
    from: places.named(origin),
    to: places.named(place),
    is_journey,
    transport,
    notes: own_note + statement.notes.map(note => note.text),
    line_number: statement.line_number,
  }

  EntryReading { entry, teams: party.teams + company.teams }
}

// An "except" in a place or a transport leaves nobody out. The words before it are still read, so
// that their ratio and cover hold.
fn without_stray_except(take clauses: Clauses, edit mistakes: Mistakes) -> Clauses {
  var is_stray = false
  for opener in ["at", "from", "to", "by"] {
    words = clauses.after(opener) else continue
    clauses.parts[opener] = before_except(words) else continue
    is_stray = true
  }

  if is_stray {
    mistakes.add("An “except” goes straight after the names, as in “Foxes except Ben to Lake”.")
  }

  clauses
}

// Takes the verb off the end of "Foxes walk".
fn who_and_how(clauses: Clauses) -> (Text, Transport) {
  (before, last_word) = clauses.who.cut_last(' ')
  verb = last_word else ""
  transport = Transport {
    is_on_foot: verb is "walk" | "walks",
    vehicle: clauses.after("by").map(words => Text(unpunctuated(words))),
  }

  (if is_verb(verb) { before } else { clauses.who }, transport)
}

// Starts each journey that has no origin from wherever most of its people were last. Any who were
// somewhere else then have a move to make, which is checked like any other. Absent people decide it
// only if the others can't, so that the line isn't flagged for having lost them.
pub fn with_origins(plan: Plan, absent: Set<Text>, edit log: MistakeLog) -> List<Entry> {
  var entries = List<Entry>()
  for index, entry in plan.entries {
    if not entry.from.is_empty() {
      entries.push(entry)
      continue
    }

    listed = entry.children.map(child => Person.child(child))
      + entry.adults.map(adult => Person.adult(adult))
    coming = listed.filter(person => not absent.has(plan.name_of(person)))
    var origin = likely_origin(plan, index, coming)
    if origin is none { origin = likely_origin(plan, index, listed) }
    if origin is none and not coming.is_empty() {
      edit mistakes = log.on(entry.line_number)
      mistakes.add("Say where this journey starts, as in “from School to {entry.to}”.")
    }

    entries.push(Entry { ..entry, from: origin else entry.to })
  }

  entries
}

fn likely_origin(plan: Plan, index: Int, people: [Person]) -> Text? {
  has_children = people.any(person => person is :child(_))
  travelers = people.filter(person => person is :child(_) or not has_children)
  earlier = travelers.filter_map(person => previous_entry(plan, index, person))
  by_place = earlier.group_by(position => plan.entries[position].to).values()
  plan.entries[(try by_place.max_by(positions => positions.size))[0]].to
}
