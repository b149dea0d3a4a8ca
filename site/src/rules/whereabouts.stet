// Who is where at a given minute. Entries are named by their position in the plan.
import ./plan { Minute, Person, Plan, minutes_in_day, most_days }

// The entry that a person is with. If several list them at once, they stay with the one that began
// first.
pub fn entry_of(plan: Plan, person: Person, minute: Minute) -> Int? {
  claim (result is none)
    == every entry in plan.entries { not (entry.has_minute(minute) and entry.lists(person)) }
  claim if result is some(index) {
    0 <= index < plan.entries.size
      and plan.entries[index].has_minute(minute)
      and plan.entries[index].lists(person)
  }

  claim if result is some(index) {
    every entry in plan.entries[..index] { not (entry.has_minute(minute) and entry.lists(person)) }
  }

  plan.entries.find_where(entry => entry.has_minute(minute) and entry.lists(person))
}

// The entry that a person comes from: of their earlier ones, the first of those that end last.
pub fn previous_entry(plan: Plan, index: Int, person: Person) -> Int? {
  require 0 <= index < plan.entries.size
  claim (result is none) == every earlier in 0..index { not plan.entries[earlier].lists(person) }
  claim if result is some(found) { 0 <= found < index and plan.entries[found].lists(person) }
  claim if result is some(found) {
    every earlier in 0..index {
      if plan.entries[earlier].lists(person) {
        plan.entries[earlier].end <= plan.entries[found].end
      }
    }
  }

  claim if result is some(found) {
    every earlier in 0..found {
      if plan.entries[earlier].lists(person) { plan.entries[earlier].end < plan.entries[found].end }
    }
  }

  var latest: Int? = none
  for earlier, entry in plan.entries[..index] {
    if not entry.lists(person) { continue }
    if latest is some(found) and plan.entries[found].end >= entry.end { continue }
    latest = earlier
  }

  latest
}

// The first minute at which a person can be where an entry starts. They go through their entries in
// order, so a delay is passed on until they've made it up. A travel time that the plan doesn't give
// is taken as nothing here, and is flagged as a problem of its own.
pub fn arrival(plan: Plan, index: Int, person: Person) -> Minute {
  require 0 <= index < plan.entries.size
  claim is_earliest(plan, index, person, result)
  claim if previous_entry(plan, index, person) is some(earlier) {
    plan.entries[earlier].end
        + (plan.travel_time(plan.entries[earlier].to, plan.entries[index].from) else 0)
      <= result
  }

  claim never panics

  var last: Int? = none, arrived = 0
  for position in 0..index {
    // `arrived` is when they got to the entry that they'd come from, if this one were theirs.
    invariant last == previous_entry(plan, position, person)
    invariant if last is some(found) { is_earliest(plan, found, person, arrived) }

    // Each entry adds at most two travel times, so a delay can't overflow.
    invariant 0 <= arrived <= (most_days + 1 + 2 * position) * minutes_in_day

    entry = plan.entries[position]
    if not entry.lists(person) { continue }
    if last is some(found) and plan.entries[found].end >= entry.end { continue }
    arrived = arrival_from(plan, last, arrived, position)
    last = position
  }

  arrival_from(plan, last, arrived, index)
}

// Somebody who misses a journey still has to make it, by themselves.
fn arrival_from(plan: Plan, last: Int?, arrived: Minute, index: Int) -> Minute {
  next = plan.entries[index]
  left = plan.entries[last else return next.start]
  leaves = if arrived > left.start {
    max(left.end, arrived + (plan.travel_time(left.from, left.to) else 0))
  } else {
    left.end
  }

  max(next.start, leaves + (plan.travel_time(left.to, next.from) else 0))
}

spec fn is_earliest(plan: Plan, index: Int, person: Person, arrives: Minute) -> Bool {
  entry = plan.entries.get(index) else return false
  entry.start <= arrives and every minute: Minute {
    if entry.start <= minute {
      (arrives <= minute) == can_reach(plan, index, person, minute)
    }
  }
}

// The minute from which an adult counts toward an entry. One who is late for a stay joins it when
// they arrive, but one who is late for a journey has missed it.
pub fn counted_from(plan: Plan, index: Int, adult: Int) -> Minute {
  require 0 <= index < plan.entries.size
  claim never panics

  entry = plan.entries[index]
  arrives = arrival(plan, index, :adult(adult))
  if entry.is_journey and arrives > entry.start { max(arrives, entry.end) } else { arrives }
}

// The children who are in one entry together, and the adults who count toward them. The children
// who are in no entry make a party too, which has no adults.
pub data Party { entry: Int?, children: List<Int>, adults: List<Int> }

pub fn Party.has(self, person: Person) -> Bool {
  match person {
    :child(child) => @children.has(child)
    :adult(adult) => @adults.has(adult)
  }
}

// A spot is an entry, or none for the children who aren't in any.
pub fn is_spot(plan: Plan, spot: Int?) -> Bool {
  if spot is some(index) { 0 <= index < plan.entries.size } else { true }
}

pub fn is_child_in(plan: Plan, spot: Int?, child: Int, minute: Minute) -> Bool {
  require is_spot(plan, spot)
  claim never panics
  claim result == (entry_of(plan, :child(child), minute) == spot)

  // Most children aren't listed in a given entry, which is quicker to see than where they are.
  if spot is some(index) and not plan.entries[index].children.has(child) { return false }
  entry_of(plan, :child(child), minute) == spot
}

pub fn is_adult_in(plan: Plan, spot: Int?, adult: Int, minute: Minute) -> Bool {
  require is_spot(plan, spot)
  claim never panics

  index = spot else return false
  entry = plan.entries[index]
  entry.adults.has(adult) and counted_from(plan, index, adult) <= minute < entry.end
}

pub fn party_at(plan: Plan, spot: Int?, minute: Minute) -> Party {
  require is_spot(plan, spot)
  claim never panics
  claim result.entry == spot
  claim every child: Int {
    result.children.has(child)
      == (plan.has(:child(child)) and is_child_in(plan, spot, child, minute))
  }

  claim every adult: Int {
    result.adults.has(adult) == (plan.has(:adult(adult)) and is_adult_in(plan, spot, adult, minute))
  }

  // Nobody is listed twice, which would spoil a head count or make a party look better staffed.
  claim result.children.size
    == range_list(0, plan.children.size).count(it => is_child_in(plan, spot, it, minute))
  claim result.adults.size
    == range_list(0, plan.adults.size).count(it => is_adult_in(plan, spot, it, minute))

  Party {
    entry: spot,
    children: numbers_below(plan.children.size).filter(it => is_child_in(plan, spot, it, minute)),
    adults: numbers_below(plan.adults.size).filter(it => is_adult_in(plan, spot, it, minute)),
  }
}

pub fn numbers_below(count: Size) -> List<Int> {
  claim result == range_list(0, count)

  List.filled_by(count, number => number)
}

pub proof fn adult_counts_once(plan: Plan, one: Int, other: Int, adult: Int, minute: Minute) {
  require 0 <= one < other < plan.entries.size
  claim not (is_adult_in(plan, one, adult, minute) and is_adult_in(plan, other, adult, minute))
}

// No group relies on an adult who is still on the way from their last stop.
pub proof fn adult_counts_only_once_there(plan: Plan, index: Int, adult: Int, minute: Minute) {
  require 0 <= index < plan.entries.size and is_adult_in(plan, index, adult, minute)

  spec entry = plan.entries[index]
  claim entry.has_minute(minute) and entry.lists(:adult(adult))
  claim if previous_entry(plan, index, :adult(adult)) is some(earlier)
      and plan.travel_time(plan.entries[earlier].to, entry.from) is some(minutes) {
    plan.entries[earlier].end + minutes <= if entry.is_journey { entry.start } else { minute }
  }
}

// An adult counts just when they could have got there, by way of all of their earlier lines.
pub proof fn adult_counts_once_able_to(plan: Plan, index: Int, adult: Int, minute: Minute) {
  require 0 <= index < plan.entries.size

  spec entry = plan.entries[index]
  claim is_adult_in(plan, index, adult, minute)
    == (entry.has_minute(minute)
      and entry.adults.has(adult)
      and can_reach(
        plan,
        index,
        :adult(adult),
        if entry.is_journey { entry.start } else { minute },
      ))
}

// Whether a person can be where an entry starts by a deadline. This works backward: their last line
// has to be over when they need to leave it, and they have to have got through that line by then.
pub spec fn can_reach(plan: Plan, index: Int, person: Person, deadline: Minute) -> Bool {
  require 0 <= index < plan.entries.size
  decreases index

  earlier = previous_entry(plan, index, person) else return true
  left = plan.entries[earlier]
  leaves = deadline - (plan.travel_time(left.to, plan.entries[index].from) else 0)
  sets_out = max(left.start, leaves - (plan.travel_time(left.from, left.to) else 0))
  left.end <= leaves and can_reach(plan, earlier, person, sets_out)
}

// An adult who has had the time for every move so far counts for the whole of a line.
pub proof fn punctual_adult_counts(plan: Plan, index: Int, adult: Int, minute: Minute) {
  require 0 <= index < plan.entries.size
  require plan.entries[index].has_minute(minute) and plan.entries[index].lists(:adult(adult))
  require every position in 0..=index { has_time_for(plan, position, :adult(adult)) }
  claim is_adult_in(plan, index, adult, minute)
  decreases index

  if previous_entry(plan, index, :adult(adult)) is some(earlier) {
    punctual_adult_counts(plan, earlier, adult, plan.entries[earlier].start)
  }

  prove can_reach(plan, index, :adult(adult), plan.entries[index].start)
}

pub spec fn has_time_for(plan: Plan, index: Int, person: Person) -> Bool {
  require 0 <= index < plan.entries.size

  next = plan.entries[index]
  earlier = previous_entry(plan, index, person) else return true
  left = plan.entries[earlier]
  if next.lists(person) {
    left.end + (plan.travel_time(left.to, next.from) else 0) <= next.start
  } else {
    true
  }
}
