// Tries a fix out on the whole itinerary, and weighs what's wrong before it against what's wrong
// after it.
import ../reading/reader { read_itinerary }
import ../rules/braid { Braid }
import ../rules/faults { adults_needed }
import ../rules/plan { Minute, Need, Person, Plan }
import ./edits { Fix, Kind }
import ./problems { Problem, problems_in, title_of }

// The fixes that may be offered. `plan` is what was read from `text`.
pub fn acceptable(text: Str, plan: Plan, fixes: [Fix]) -> List<Fix> {
  before = harm_in(text)
  fixes.filter(fix => {
    // A new line only has to keep cover, so without any there's no need to try it out.
    (fix.kind is :new_line and plan.covers.is_empty())
      or is_acceptable(fix.kind, before, harm_in(fix.text))
  })
}

// A rewritten line has to make something better. A new one is only begun, and the teacher finishes
// it. Neither may do more harm than it's allowed.
fn is_acceptable(kind: Kind, before: Harm, after: Harm) -> Bool {
  // A line that lost a misspelled name has fewer mistakes, but isn't better for it.
  is_better = after.mistakes == before.mistakes and after.total < before.total
  (is_better or kind is :new_line) and after.spells.all((whose, spells) => {
    allowed = allowance(kind, before, whose.0, whose.1) else return true
    spells.all(spell => is_within(spell, allowed))
  })
}

// When somebody may have a sort of problem after a fix. It's none if they may at any time.
fn allowance(kind: Kind, before: Harm, sort: Sort, person: Person) -> List<Spell>? {
  already = before.spells_of(sort, person)
  match (kind, sort, person) {
    (:rewritten_line, _, _) => already
    // A new line can change where a later journey starts, and so who gets to it in time. It may
    // lack cover itself, since its children had none to lose while they were in a gap.
    (:new_line, :no_cover(_), :child(_)) =>
      (already + before.spells_of(:gap, person)).sorted_by(spell => spell.start)
    (:new_line, _, _) => none
  }
}

// A time for which somebody has a problem. A shortage weighs as much as the adults that it lacks.
data Spell { start: Minute, end: Minute, weight: Int }

// Each need that's missing is a sort of its own, so that losing one can't hide behind another.
type Sort = gap | no_cover(Need) | other(title: Text)

fn sort_of(problem: Problem) -> Sort {
  match problem.fault {
    :gap(_) => :gap
    :no_cover(_, need) => :no_cover(need)
    else => :other(title_of(problem.fault))
  }
}

// What's wrong with an itinerary, in a form that can be compared with another version of it. Each
// person's spells of each sort of problem are in order, and joined up where they meet.
data Harm { mistakes: Int, total: Int = 0, spells: Map<(Sort, Person), List<Spell>> = Map() }

fn Harm.spells_of(self, sort: Sort, person: Person) -> List<Spell> {
  @spells.get((sort, person)) else []
}

// Whether every minute of a spell was at least as bad already.
fn is_within(spell: Spell, known: [Spell]) -> Bool {
  var reached = spell.start
  for other in known {
    if other.weight >= spell.weight and other.start <= reached { reached = max(reached, other.end) }
  }

  reached >= spell.end
}

fn harm_in(text: Str) -> Harm {
  reading = read_itinerary(text)
  braid = Braid(reading.plan)
  var harm = Harm { mistakes: reading.mistakes.size }
  for problem in problems_in(braid) {
    band = braid.bands[problem.band]
    is_shortage = problem.fault is :shortage(_)
    weight = if is_shortage { adults_needed(braid.plan, band) - band.party.adults.size } else { 1 }
    for person in problem.people {
      // An adult who comes to help with a shortage is no worse off for it.
      if is_shortage and person is :adult(_) { continue }
      edit spells = harm.spells.get_or_insert((sort_of(problem), person), [])
      if edit spells.last() is some(last) and last.weight == weight and problem.start <= last.end {
        last.end = max(last.end, problem.end)
      } else {
        spells.push(Spell { start: problem.start, end: problem.end, weight })
      }

      harm.total += weight * (problem.end - problem.start)
    }
  }

  harm
}
