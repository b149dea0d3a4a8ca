// Says what each fault means for the teacher, and where it belongs in the drawing and the text.
import ../rules/braid { Braid }
import ../rules/cover { lacks, missing_need_is_known, uncovered, uncovered_is_lacking }
import ../rules/faults {
  Fault, adults_needed, clashing, faults, is_real, journey_time, move_time, movers,
}
import ../rules/flagging { lack_of_cover_is_flagged }
import ../rules/plan { Minute, Need, Person }
import ../rules/soundness { faultless_plan_is_sound, is_sound, sound_plan_is_faultless }
import ../rules/whereabouts { entry_of, party_at }
import ./wording {
  clock, count_adults, count_children, duration, name_adults, name_children, name_people, where_is,
}

// `label` is short, for the band that it's drawn on, and `sentence` stands by itself.
pub data Problem {
  fault: Fault,
  start: Minute,
  end: Minute,
  band: Int,
  people: List<Person>,
  label: Text,
  sentence: Text,
}

pub fn problems_in(braid: Braid) -> List<Problem> {
  // An unsound plan never reads "All accounted for", and a sound one raises no false alarm.
  claim result.is_empty() == is_sound(braid.plan)

  claim every fault: Fault {
    (any problem in result { problem.fault == fault }) == is_real(braid, fault)
  }

  claim every problem in result {
    0 <= problem.start < problem.end and is_accurate(braid, problem)
  }

  claim never panics

  found = faults(braid)
  problems = found.map(fault => explain(braid, fault))
  proof if found.first() is some(fault) {
    if is_sound(braid.plan) { sound_plan_is_faultless(braid, fault) }
  } else {
    faultless_plan_is_sound(braid)
  }

  problems.sorted_by(problem => problem.start)
}

// At every minute, a child who lacks cover that they need is flagged for it, and no other child is.
pub proof fn just_missing_cover_is_flagged(braid: Braid, child: Int, need: Need, minute: Minute) {
  claim lacks(braid.plan, child, need, minute)
    == any problem in problems_in(braid) { says_lacking(problem, child, need, minute) }

  spec problems = problems_in(braid)
  if lacks(braid.plan, child, need, minute) { lack_of_cover_is_flagged(braid, child, need, minute) }

  if problems.first_where(it => says_lacking(it, child, need, minute)) is some(problem) {
    uncovered_is_lacking(braid, problem.band, need, child, minute)
  }
}

spec fn says_lacking(problem: Problem, child: Int, need: Need, minute: Minute) -> Bool {
  problem.fault == :no_cover(problem.band, need)
    and problem.start <= minute < problem.end
    and problem.people.has(:child(child))
}

// A problem has the minutes and the people of its fault, and is drawn on a band that it's about.
spec fn is_accurate(braid: Braid, problem: Problem) -> Bool {
  plan = braid.plan
  band = braid.bands.get(problem.band) else return false
  times = (problem.start, problem.end)
  match problem.fault {
    :gap(index) | :shortage(index) => problem.band == index
      and times == (band.start, band.end)
      and every person: Person { problem.people.has(person) == band.party.has(person) }
    :clash(first, second) => band.party.entry == second
      and plan.entries.get(first) is some(one)
      and plan.entries.get(second) is some(other)
      and times == (other.start, min(one.end, other.end))
      and problem.people == clashing(plan, first, second)
    :too_far(from, to) => band.party.entry == to
      and plan.entries.get(from) is some(left)
      and plan.entries.get(to) is some(next)
      and problem.start == next.start
      and plan.travel_time(left.to, next.from) is some(minutes)
      and problem.end == left.end + minutes
      and problem.people == movers(plan, from, to)
    :untimed_move(from, to) => band.party.entry == to
      and plan.entries.get(to) is some(next)
      and times == (next.start, next.end)
      and problem.people == movers(plan, from, to)
    :rushed(index) | :untimed_journey(index) => band.party.entry == index
      and plan.entries.get(index) is some(entry)
      and times == (entry.start, entry.end)
      and every person: Person {
        problem.people.has(person) == (plan.has(person) and entry.lists(person))
      }
    :no_cover(index, need) => problem.band == index
      and times == (band.start, band.end)
      and every person: Person {
        problem.people.has(person) == match person {
          :child(child) => uncovered(plan, band, need).has(child)
          :adult(adult) => need == :adult(adult)
        }
      }
  }
}

pub fn title_of(fault: Fault) -> Str {
  match fault {
    :gap(_) => "Unaccounted for"
    :shortage(_) => "Too few adults"
    :clash(_, _) => "Two places at once"
    :too_far(_, _) => "Can't get there in time"
    :rushed(_) => "Journey too short"
    :untimed_move(_, _) | :untimed_journey(_) => "No travel time"
    :no_cover(_, _) => "No cover"
  }
}

// The line to go to. A gap has none of its own, so it borrows the one before or after it.
pub fn line_of(braid: Braid, problem: Problem) -> Int? {
  plan = braid.plan
  band = braid.bands[problem.band]
  index = band.party.entry
    else entry_of(plan, problem.people[0], band.start - 1)
    else try entry_of(plan, problem.people[0], band.end)
  plan.entries[index].line_number
}

fn explain(braid: Braid, fault: Fault) -> Problem {
  proved require is_real(braid, fault)
  claim result.fault == fault and 0 <= result.start < result.end and is_accurate(braid, result)
  claim never panics

  match fault {
    :gap(band) => gap(braid, band)
    :shortage(band) => shortage(braid, band)
    :clash(first, second) => clash(braid, first, second)
    :too_far(from, to) => too_far(braid, from, to)
    :rushed(entry) => rushed(braid, entry)
    :untimed_move(from, to) => {
      (here, there) = (braid.plan.entries[from].to, braid.plan.entries[to].from)
      Problem { ..untimed(braid, fault, to, here, there), people: movers(braid.plan, from, to) }
    }
    :untimed_journey(index) => {
      entry = braid.plan.entries[index]
      untimed(braid, fault, index, entry.from, entry.to)
    }
    :no_cover(band, need) => no_cover(braid, band, need)
  }
}

fn gap(braid: Braid, index: Int) -> Problem {
  band = braid.bands[index]
  Problem {
    fault: :gap(index),
    start: band.start,
    end: band.end,
    band: index,
    people: people_in(braid, index),
    label: "No line covers this time",
    sentence: "Nothing is planned for {name_children(braid.plan, band.party.children)}.",
  }
}

fn shortage(braid: Braid, index: Int) -> Problem {
  proved require is_real(braid, :shortage(index))
  claim never panics

  band = braid.bands[index]
  party = band.party
  prove party == party_at(braid.plan, party.entry, band.start)
  entry = braid.plan.entries[party.entry else panic("only an entry can be short of adults")]
  needed = count_adults(adults_needed(braid.plan, band))
  present = if party.adults.is_empty() {
    "no adult"
  } else {
    "only {name_adults(braid.plan, party.adults)}"
  }

  Problem {
    fault: :shortage(index),
    start: band.start,
    end: band.end,
    band: index,
    people: people_in(braid, index),
    label: "Needs {needed}, has {party.adults.size}",
    sentence: "{count_children(party.children.size)} {where_is(entry)} with {present}. That needs {needed}.",
  }
}

fn clash(braid: Braid, first: Int, second: Int) -> Problem {
  (one, other) = (braid.plan.entries[first], braid.plan.entries[second])
  people = clashing(braid.plan, first, second)
  who = name_people(braid.plan, people)
  Problem {
    fault: :clash(first, second),
    start: other.start,
    end: min(one.end, other.end),
    band: first_band(braid, second),
    people,
    label: "{who}: also {where_is(one)} until {clock(one.end)}",
    sentence: "{who} can't be both {where_is(one)} (line {one.line_number}) and {where_is(other)} (line {other.line_number}).",
  }
}

fn too_far(braid: Braid, from: Int, to: Int) -> Problem {
  (left, next) = (braid.plan.entries[from], braid.plan.entries[to])
  people = movers(braid.plan, from, to)
  who = name_people(braid.plan, people)
  minutes = move_time(braid.plan, from, to) else panic("a move that's too far has a travel time")
  Problem {
    fault: :too_far(from, to),
    start: next.start,
    end: left.end + minutes,
    band: first_band(braid, to),
    people,
    label: "{who} can't reach {next.from} until {clock(left.end + minutes)}",
    sentence: "{who} can't reach {next.from} by {clock(next.start)}. It's {duration(minutes)} from {left.to}, leaving at {clock(left.end)}.",
  }
}

fn rushed(braid: Braid, index: Int) -> Problem {
  entry = braid.plan.entries[index]
  minutes = journey_time(braid.plan, entry) else panic("a rushed journey has a travel time")
  (needed, allowed) = (duration(minutes), duration(entry.end - entry.start))
  Problem {
    fault: :rushed(index),
    start: entry.start,
    end: entry.end,
    band: first_band(braid, index),
    people: braid.plan.everyone().filter(person => entry.lists(person)),
    label: "Takes {needed}, has {allowed}",
    sentence: "{entry.from} to {entry.to} takes {needed}, but this journey has {allowed}.",
  }
}

fn untimed(braid: Braid, fault: Fault, index: Int, from: Str, to: Str) -> Problem {
  entry = braid.plan.entries[index]
  Problem {
    fault,
    start: entry.start,
    end: entry.end,
    band: first_band(braid, index),
    people: braid.plan.everyone().filter(person => entry.lists(person)),
    label: "How long from {from} to {to}?",
    sentence: "Nothing says how long it takes from {from} to {to}, so that can't be checked.",
  }
}

fn no_cover(braid: Braid, index: Int, need: Need) -> Problem {
  proved require is_real(braid, :no_cover(index, need))
  claim never panics

  (plan, band) = (braid.plan, braid.bands[index])
  entry = plan.entries[band.party.entry else panic("a gap needs no cover")]
  children = uncovered(plan, band, need)
  proof missing_need_is_known(plan, band, need)
  prove band.party == party_at(plan, band.party.entry, band.start)
  var people = children.map(child => Person.child(child))
  if need is :adult(adult) { people.push(:adult(adult)) }

  wanted: Str = match need {
    :role(name) | :absent(name) => name
    :adult(adult) => plan.adults[adult]
  }

  label = "{wanted} needed for {name_children(plan, children)}"
  reason = if need is :absent(_) { " {wanted} is absent." } else { "" }
  Problem {
    fault: :no_cover(index, need),
    start: band.start,
    end: band.end,
    band: index,
    people,
    label,
    sentence: "{label} {where_is(entry)}.{reason}",
  }
}

fn people_in(braid: Braid, index: Int) -> List<Person> {
  require 0 <= index < braid.bands.size
  claim every person: Person { result.has(person) == braid.bands[index].party.has(person) }

  band = braid.bands[index]
  prove band.party == party_at(braid.plan, band.party.entry, band.start)
  braid.plan.everyone().filter(person => band.party.has(person))
}

fn first_band(braid: Braid, entry: Int) -> Int {
  require 0 <= entry < braid.plan.entries.size
  claim 0 <= result < braid.bands.size and braid.bands[result].party.entry == entry
  claim never panics

  prove any band in braid.bands {
    band.party.entry == entry and band.has_minute(braid.plan.entries[entry].start)
  }

  braid.bands.find_where(band => band.party.entry == entry) else panic("every entry has a band")
}
