// Everything that's wrong with a plan.
import ./braid { Band, Braid }
import ./cover { missing_need_is_known, needs_of, uncovered }
import ./plan { Entry, Need, Person, Plan }
import ./whereabouts { numbers_below, previous_entry }

// Bands and entries are named by their positions.
pub type Fault =
  // Some children are in no entry.
  | gap(band: Int)
  // Some children have too few adults.
  | shortage(band: Int)
  // Somebody is listed in two entries at once.
  | clash(first: Int, second: Int)
  // Somebody can't get from one entry to their next in time.
  | too_far(from: Int, to: Int)
  // A journey is shorter than its travel time.
  | rushed(entry: Int)
  // The plan doesn't say how far it is between two entries, or how long a journey takes.
  | untimed_move(from: Int, to: Int)
  | untimed_journey(entry: Int)
  // Some children are without a role or an adult that they need.
  | no_cover(band: Int, need: Need)

pub fn faults(braid: Braid) -> List<Fault> {
  claim every fault: Fault { result.has(fault) == is_real(braid, fault) }
  claim never panics
  claim terminates

  of_bands = numbers_below(braid.bands.size).flat_map(band => [Fault.gap(band), :shortage(band)])
  of_entries = numbers_below(braid.plan.entries.size).flat_map(entry => suspects(braid.plan, entry))
  needs = needs_of(braid.plan)
  of_cover =
    numbers_below(braid.bands.size).flat_map(band => needs.map(need => Fault.no_cover(band, need)))
  prove every band in 0..braid.bands.size {
    of_bands.has(:gap(band)) and of_bands.has(:shortage(band))
  }

  prove every entry in 0..braid.plan.entries.size {
    every fault in suspects(braid.plan, entry) { of_entries.has(fault) }
  }

  prove every band in 0..braid.bands.size {
    every need in needs { of_cover.has(:no_cover(band, need)) }
  }

  prove every fault: Fault {
    if is_real(braid, fault) {
      of_bands.has(fault) or of_entries.has(fault) or of_cover.has(fault)
    }
  } by {
    real_fault_is_suspected(braid, fault)
    if fault is :no_cover(band, need) and is_real(braid, fault) {
      prove of_cover.has(:no_cover(band, need))
    }
  }

  // Missing cover is listed after whatever else goes wrong at the same minute.
  (of_bands + of_entries + of_cover).filter(fault => is_real(braid, fault))
}

// The faults that an entry might have, by itself or with an earlier one.
fn suspects(plan: Plan, index: Int) -> List<Fault> {
  require 0 <= index < plan.entries.size
  claim result.has(:rushed(index)) and result.has(:untimed_journey(index))
  claim every earlier in 0..index { result.has(:clash(earlier, index)) }
  claim every earlier in 0..index {
    if is_move(plan, earlier, index) {
      result.has(:too_far(earlier, index)) and result.has(:untimed_move(earlier, index))
    }
  }

  sources = Set.of(plan.everyone().map(person => source(plan, index, person)))
  origins = numbers_below(index).filter(earlier => sources.has(earlier))
  prove every person in plan.everyone() { sources.has(source(plan, index, person)) }
  prove every earlier in 0..index {
    if is_move(plan, earlier, index) { origins.has(earlier) }
  }

  [Fault.rushed(index), :untimed_journey(index)]
    + numbers_below(index).map(earlier => Fault.clash(earlier, index))
    + origins.map(earlier => Fault.too_far(earlier, index))
    + origins.map(earlier => Fault.untimed_move(earlier, index))
}

pub fn is_real(braid: Braid, fault: Fault) -> Bool {
  claim never panics

  plan = braid.plan
  match fault {
    :gap(index) => braid.bands.get(index) is some(band) and is_gap(band)
    :shortage(index) => braid.bands.get(index) is some(band) and is_short(plan, band)
    :clash(first, second) => not clashing(plan, first, second).is_empty()
    :too_far(from, to) => is_move(plan, from, to) and is_too_far(plan, from, to)
    :untimed_move(from, to) => is_move(plan, from, to) and move_time(plan, from, to) is none
    :rushed(index) => plan.entries.get(index) is some(entry) and is_rushed(plan, entry)
    :untimed_journey(index) =>
      plan.entries.get(index) is some(entry) and journey_time(plan, entry) is none
    :no_cover(index, need) =>
      braid.bands.get(index) is some(band) and not uncovered(plan, band, need).is_empty()
  }
}

pub fn is_gap(band: Band) -> Bool {
  band.party.entry is none and not band.party.children.is_empty()
}

pub fn adults_needed(plan: Plan, band: Band) -> Int {
  entry = plan.entries.get(band.party.entry else return 0) else return 0
  plan.ratio_for(entry).adults_for(band.party.children.size)
}

pub fn is_short(plan: Plan, band: Band) -> Bool {
  band.party.adults.size < adults_needed(plan, band)
}

pub fn journey_time(plan: Plan, entry: Entry) -> Int? { try plan.travel_time(entry.from, entry.to) }

fn is_rushed(plan: Plan, entry: Entry) -> Bool {
  entry.end - entry.start < (journey_time(plan, entry) else 0)
}

// How long it takes to get from where one entry ends to where another starts.
pub fn move_time(plan: Plan, from: Int, to: Int) -> Int? {
  try plan.travel_time(plan.entries[from].to, plan.entries[to].from)
}

fn is_move(plan: Plan, from: Int, to: Int) -> Bool { not movers(plan, from, to).is_empty() }

// Entries that overlap are a clash, and aren't reported as too far apart as well.
fn is_too_far(plan: Plan, from: Int, to: Int) -> Bool {
  0 <= plan.entries[to].start - plan.entries[from].end < (move_time(plan, from, to) else 0)
}

// The people whom two entries both list while they overlap.
pub fn clashing(plan: Plan, first: Int, second: Int) -> List<Person> {
  claim every person: Person {
    result.has(person)
      == (0 <= first < second < plan.entries.size
        and plan.has(person)
        and plan.entries[first].lists(person)
        and plan.entries[second].lists(person)
        and plan.entries[second].start < plan.entries[first].end)
  }

  if not (0 <= first < second < plan.entries.size) { return [] }
  one = plan.entries[first]
  other = plan.entries[second]
  if one.end <= other.start { return [] }
  plan.everyone().filter(person => one.lists(person) and other.lists(person))
}

// The people who go from one entry to another, with none in between.
pub fn movers(plan: Plan, from: Int, to: Int) -> List<Person> {
  claim every person: Person {
    result.has(person)
      == (0 <= to < plan.entries.size and plan.has(person) and source(plan, to, person) == from)
  }

  claim result.is_empty() or 0 <= from < to < plan.entries.size

  if not (0 <= from < to < plan.entries.size) { return [] }
  plan.everyone().filter(person => source(plan, to, person) == from)
}

fn source(plan: Plan, index: Int, person: Person) -> Int? {
  require 0 <= index < plan.entries.size
  claim never panics

  if plan.entries[index].lists(person) { previous_entry(plan, index, person) } else { none }
}

proof fn real_fault_is_suspected(braid: Braid, fault: Fault) {
  require is_real(braid, fault)
  claim match fault {
    :gap(band) | :shortage(band) => 0 <= band < braid.bands.size
    :no_cover(band, need) => 0 <= band < braid.bands.size and needs_of(braid.plan).has(need)
    :clash(_, entry)
      | :too_far(_, entry)
      | :untimed_move(_, entry)
      | :rushed(entry)
      | :untimed_journey(entry) =>
        0 <= entry < braid.plan.entries.size and suspects(braid.plan, entry).has(fault)
  }

  match fault {
    :too_far(from, to) | :untimed_move(from, to) => prove is_move(braid.plan, from, to) and 0 <= from < to
    :clash(first, second) => {
      spec people = clashing(braid.plan, first, second)
      prove people.has(people[0])
      prove suspects(braid.plan, second).has(:clash(first, second))
    }
    :no_cover(band, need) => missing_need_is_known(braid.plan, braid.bands[band], need)
    else => {}
  }
}
