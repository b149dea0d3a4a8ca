// Reads what children need: their care notes, and the adults who have to be with them.
import ../rules/plan { CareNote, Cover, Entry, Scope, Transport }
import ./mistakes { MistakeLog, Mistakes }
import ./phrases { bare_key_of, unpunctuated }
import ./places { Places, has_stay_at }
import ./roster { Roster }
import ./statements { Statement }

pub fn read_care_notes(
  statements: [Statement],
  roster: Roster,
  edit log: MistakeLog,
) -> List<CareNote> {
  var notes = List<CareNote>()
  for statement in statements {
    :care(who) = statement.kind else continue
    edit mistakes = log.on(statement.line_number)
    children = roster.pick_only(who, :children, edit mistakes)
    if statement.body.is_empty() {
      mistakes.add("Write the note after the colon, as in “Care Elsie: inhaler in the red bag”.")
    } else {
      notes.push(CareNote { children, text: statement.body })
    }
  }

  notes
}

// This comes after the timed lines, so that a Cover line never changes how a place is spelled.
pub fn read_covers(
  statements: [Statement],
  roster: Roster,
  entries: [Entry],
  edit places: Places,
  edit log: MistakeLog,
) -> List<Cover> {
  transports = transports_by_vehicle(entries)
  var covers = List<Cover>()
  for statement in statements {
    :cover(heading) = statement.kind else continue
    edit mistakes = log.on(statement.line_number)
    scope = read_scope(heading, roster, entries, transports, edit places, edit mistakes)
    needs = roster.needs_in(statement.body, edit mistakes)
    if scope is some(known) { covers.push(Cover { scope: known, needs }) }
  }

  covers
}

// The journeys' transports, by their vehicle's key, so that "by bus" and "by the Bus" are together.
fn transports_by_vehicle(entries: [Entry]) -> Map<Text, List<Transport>> {
  used = Set.of(entries.filter_map(it => if it.is_journey { some(it.transport) } else { none }))
  used.keys().group_by(transport => bare_key_of(transport.vehicle else ""))
}

// A misspelled place or transport would otherwise lose its cover without a word.
fn read_scope(
  heading: Str,
  roster: Roster,
  entries: [Entry],
  transports: Map<Text, List<Transport>>,
  edit places: Places,
  edit mistakes: Mistakes,
) -> Scope? {
  (first_word, rest) = heading.cut(' ')
  match (first_word.lower_ascii(), rest) {
    ("", none) => return :all_children
    ("for", some(who)) => return :children(roster.pick_only(who, :children, edit mistakes))
    ("at", some(words)) => {
      place = places.named(words)
      if has_stay_at(entries, place) { return :stays_at(place) }
      mistakes.add("No line stays at “{place}”, so this cover isn't used.", words: words)
    }
    ("by", some(words)) if not unpunctuated(words).is_empty() => {
      if transports.get(bare_key_of(words)) is some(alike) { return :journeys_by(alike) }
      mistakes.add("No journey is “by {words}”, so this cover isn't used.", words: words)
    }
    else => mistakes.add(
      "Begin with “Cover:”, “Cover for Elsie:”, “Cover at Lake:” or “Cover by minibus:”.",
      words: heading,
    )
  }

  none
}
