// Proposes changes that might mend a problem. edits.stet writes each into the text, and harm.stet
// decides which are offered.
import ../reading/times { read_span, with_night_marked }
import ../rules/braid { Band, Braid }
import ../rules/cover { meets }
import ../rules/plan { Entry, Person, Plan }
import ../rules/whereabouts { counted_from, entry_of }
import ./edits { Fix, inserted, place_for_travel, place_in_day, restaffed, rewritten }
import ./harm { acceptable }
import ./problems { Problem }
import ./wording { clock, name_children }

pub fn fixes_for(text: Str, braid: Braid, problem: Problem) -> List<Fix> {
  plan = braid.plan
  match problem.fault {
    :gap(band) => {
      var fixes = joinings(text, plan, braid.bands[band])
      if fill_gap(text, plan, braid.bands[band]) is some(fix) { fixes.push(fix) }
      acceptable(text, plan, fixes)
    }
    :shortage(band) => {
      entry = plan.entries[braid.bands[band].party.entry else return []]
      acceptable(text, plan, additions(text, plan, entry, free_during(plan, entry)))
    }
    :no_cover(band, need) => {
      index = braid.bands[band].party.entry else return []
      helpers = free_during(plan, plan.entries[index])
        .filter(it => meets(plan, it, need) and counted_from(plan, index, it) <= problem.start)
      acceptable(text, plan, additions(text, plan, plan.entries[index], helpers))
    }
    :clash(first, second) | :too_far(first, second) => {
      adults = problem.people.filter_map(person => person.as_adult())
      entries = [plan.entries[second], plan.entries[first]]
      fixes = entries.flat_map(it => adults.flat_map(adult => reliefs(text, plan, it, adult)))
      acceptable(text, plan, fixes)
    }
    :rushed(_) => []
    :untimed_move(from, to) => [ask_travel(text, plan.entries[from].to, plan.entries[to].from)]
    :untimed_journey(index) => [ask_travel(text, plan.entries[index].from, plan.entries[index].to)]
  }
}

fn additions(text: Str, plan: Plan, entry: Entry, helpers: [Int]) -> List<Fix> {
  helpers.filter_map(helper => {
    restaffed(text, plan, entry, entry.adults.keys() + [helper], "Add {plan.adults[helper]}")
  })
}

// The ways to take an adult off an entry: with somebody in their place, or with nobody.
fn reliefs(text: Str, plan: Plan, entry: Entry, adult: Int) -> List<Fix> {
  name = plan.adults[adult]
  others = entry.adults.keys().filter(other => other != adult)
  var fixes = free_during(plan, entry).filter_map(helper => {
    restaffed(text, plan, entry, copy others + [helper], "Swap {name} for {plan.adults[helper]}")
  })

  if restaffed(text, plan, entry, others, "Leave out {name}") is some(fix) { fixes.push(fix) }
  fixes
}

fn free_during(plan: Plan, entry: Entry) -> List<Int> {
  abreast = plan.entries.filter(other => other.start < entry.end and entry.start < other.end)
  plan.everyone()
    .filter(person => not abreast.any(other => other.lists(person)))
    .filter_map(person => person.as_adult())
}

// The ways to add a gap's children to an entry that fills it exactly.
fn joinings(text: Str, plan: Plan, gap: Band) -> List<Fix> {
  who = name_children(plan, gap.party.children)
  names = gap.party.children.map(child => plan.children[child].name).join(", ")
  plan.entries
    .filter(entry => entry.start == gap.start and entry.end == gap.end)
    .filter_map(entry => {
      rewritten(text, entry, "Add {who}", (edit clauses) => clauses.who = "{names}, {clauses.who}")
    })
}

// Starts a line that keeps the children where they last were. It's up to the teacher who is with
// them. There's none if a line can't be written for that time, as for a gap of several days.
fn fill_gap(text: Str, plan: Plan, gap: Band) -> Fix? {
  child = Person.child(gap.party.children[0])
  place = if entry_of(plan, child, gap.start - 1) is some(before) {
    plan.entries[before].to
  } else {
    plan.entries[try entry_of(plan, child, gap.end)].from
  }

  who = name_children(plan, gap.party.children)
  line = with_night_marked("{clock(gap.start)}-{clock(gap.end)} {who} at {place}")
  (span, _) = read_span(line) catch _ { return none }
  if span.end - span.start != gap.end - gap.start { return none }
  inserted(text, try place_in_day(text, plan, gap.start), line, "Add a line for {who} at {place}")
}

// Starts a travel time, for the teacher to finish.
fn ask_travel(text: Str, from: Str, to: Str) -> Fix {
  line = "Travel {from} to {to}: "
  inserted(text, place_for_travel(text), line, "Type the time from {from} to {to}")
}
