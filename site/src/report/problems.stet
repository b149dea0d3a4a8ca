// Says what each fault means for the teacher, and where it belongs in the drawing and the text.
import ../rules/braid { Band, Braid }
import ../rules/faults { Fault, adults_needed, clashing, faults, journey_time, move_time, movers }
import ../rules/plan { Minute, Person, Plan }
import ../rules/whereabouts { entry_of }
import ./wording {
  clock, count_adults, count_children, duration, name_adults, name_children, name_people, where_is,
}

// `label` is short, for the band that it's drawn on, and `sentence` stands by itself.
pub data Problem {
  fault: Fault,
  start: Minute,
  end: Minute,
  band: Int,
  people: List<Person>,
  label: Text,
  sentence: Text,
}

pub fn problems_in(braid: Braid) -> List<Problem> {
  faults(braid).map(fault => explain(braid, fault)).sorted_by(problem => problem.start)
}

pub fn title_of(fault: Fault) -> Str {
  match fault {
    :gap(_) => "Unaccounted for"
    :shortage(_) => "Too few adults"
    :clash(_, _) => "Two places at once"
    :too_far(_, _) => "Can't get there in time"
    :rushed(_) => "Journey too short"
    :untimed_move(_, _) | :untimed_journey(_) => "No travel time"
  }
}

// The line to go to. A gap has none of its own, so it borrows the one before or after it.
pub fn line_of(braid: Braid, problem: Problem) -> Int? {
  plan = braid.plan
  band = braid.bands[problem.band]
  index = band.party.entry
    else entry_of(plan, problem.people[0], band.start - 1)
    else try entry_of(plan, problem.people[0], band.end)
  plan.entries[index].line_number
}

fn explain(braid: Braid, fault: Fault) -> Problem {
  match fault {
    :gap(band) => gap(braid, band)
    :shortage(band) => shortage(braid, band)
    :clash(first, second) => clash(braid, first, second)
    :too_far(from, to) => too_far(braid, from, to)
    :rushed(entry) => rushed(braid, entry)
    :untimed_move(from, to) => {
      (here, there) = (braid.plan.entries[from].to, braid.plan.entries[to].from)
      Problem { ..untimed(braid, fault, to, here, there), people: movers(braid.plan, from, to) }
    }
    :untimed_journey(index) => {
      entry = braid.plan.entries[index]
      untimed(braid, fault, index, entry.from, entry.to)
    }
  }
}

fn gap(braid: Braid, index: Int) -> Problem {
  band = braid.bands[index]
  Problem {
    fault: :gap(index),
    start: band.start,
    end: band.end,
    band: index,
    people: people_in(braid.plan, band),
    label: "No line covers this time",
    sentence: "Nothing is planned for {name_children(braid.plan, band.party.children)}.",
  }
}

fn shortage(braid: Braid, index: Int) -> Problem {
  band = braid.bands[index]
  party = band.party
  entry = braid.plan.entries[party.entry else panic("only an entry can be short of adults")]
  needed = count_adults(adults_needed(braid.plan, band))
  present = if party.adults.is_empty() {
    "no adult"
  } else {
    "only {name_adults(braid.plan, party.adults)}"
  }

  Problem {
    fault: :shortage(index),
    start: band.start,
    end: band.end,
    band: index,
    people: people_in(braid.plan, band),
    label: "Needs {needed}, has {party.adults.size}",
    sentence: "{count_children(party.children.size)} {where_is(entry)} with {present}. That needs {needed}.",
  }
}

fn clash(braid: Braid, first: Int, second: Int) -> Problem {
  (one, other) = (braid.plan.entries[first], braid.plan.entries[second])
  people = clashing(braid.plan, first, second)
  who = name_people(braid.plan, people)
  Problem {
    fault: :clash(first, second),
    start: other.start,
    end: min(one.end, other.end),
    band: first_band(braid, second),
    people,
    label: "{who}: also {where_is(one)} until {clock(one.end)}",
    sentence: "{who} can't be both {where_is(one)} (line {one.line_number}) and {where_is(other)} (line {other.line_number}).",
  }
}

fn too_far(braid: Braid, from: Int, to: Int) -> Problem {
  (left, next) = (braid.plan.entries[from], braid.plan.entries[to])
  people = movers(braid.plan, from, to)
  who = name_people(braid.plan, people)
  minutes = move_time(braid.plan, from, to) else panic("a move that's too far has a travel time")
  Problem {
    fault: :too_far(from, to),
    start: next.start,
    end: left.end + minutes,
    band: first_band(braid, to),
    people,
    label: "{who} can't reach {next.from} until {clock(left.end + minutes)}",
    sentence: "{who} can't reach {next.from} by {clock(next.start)}. It's {duration(minutes)} from {left.to}, leaving at {clock(left.end)}.",
  }
}

fn rushed(braid: Braid, index: Int) -> Problem {
  entry = braid.plan.entries[index]
  minutes = journey_time(braid.plan, entry) else panic("a rushed journey has a travel time")
  (needed, allowed) = (duration(minutes), duration(entry.end - entry.start))
  Problem {
    fault: :rushed(index),
    start: entry.start,
    end: entry.end,
    band: first_band(braid, index),
    people: braid.plan.everyone().filter(person => entry.lists(person)),
    label: "Takes {needed}, has {allowed}",
    sentence: "{entry.from} to {entry.to} takes {needed}, but this journey has {allowed}.",
  }
}

fn untimed(braid: Braid, fault: Fault, index: Int, from: Str, to: Str) -> Problem {
  entry = braid.plan.entries[index]
  Problem {
    fault,
    start: entry.start,
    end: entry.end,
    band: first_band(braid, index),
    people: braid.plan.everyone().filter(person => entry.lists(person)),
    label: "How long from {from} to {to}?",
    sentence: "Nothing says how long it takes from {from} to {to}, so that can't be checked.",
  }
}

fn people_in(plan: Plan, band: Band) -> List<Person> {
  plan.everyone().filter(person => band.party.has(person))
}

fn first_band(braid: Braid, entry: Int) -> Int {
  braid.bands.find_where(band => band.party.entry == entry) else panic("every entry has a band")
}
