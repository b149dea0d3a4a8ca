// Puts times, places and people into words.
import ../rules/plan { Entry, Minute, Person, Plan, minutes_in_day }
import ../rules/whereabouts { numbers_below }

pub fn clock(minute: Minute) -> Text {
  of_day = minute % minutes_in_day
  "{(of_day / 60).zero_pad(2)}:{(of_day % 60).zero_pad(2)}"
}

// A night speaks for itself, but a span of a day or more has to say when it ends.
pub fn clock_span(start: Minute, end: Minute) -> Text {
  days = if end - start < minutes_in_day { 0 } else { day_of(end) - day_of(start) }
  "{clock(start)}–{clock(end)}{days_later(days)}"
}

pub fn days_later(days: Int) -> Text {
  match days {
    0 => ""
    1 => " next day"
    else => ", {days} days later"
  }
}

pub fn duration(minutes: Int) -> Text {
  if minutes < 60 { return "{minutes} min" }
  if minutes % 60 == 0 { "{minutes / 60} h" } else { "{minutes / 60} h {minutes % 60} min" }
}

pub fn day_of(minute: Minute) -> Int { minute / minutes_in_day }

// The last night runs into a day that has no heading.
pub fn day_name(plan: Plan, day: Int) -> Text { plan.days.get(day) else "Day {day + 1}" }

pub fn listed(names: [Text]) -> Text {
  if names.size <= 1 { return names.join("") }
  "{names[..names.size - 1].join(", ")} and {names[names.size - 1]}"
}

pub fn count_children(count: Int) -> Text { count.with_noun("child", "children") }

pub fn count_adults(count: Int) -> Text { count.with_noun("adult", "adults") }

pub fn heading_of(entry: Entry) -> Text {
  if entry.is_journey { "To {entry.to}" } else { entry.to }
}

pub fn where_is(entry: Entry) -> Text {
  if entry.is_journey { "on the way to {entry.to}" } else { "at {entry.to}" }
}

pub fn name_adults(plan: Plan, adults: [Int]) -> Text {
  require adults.all(adult => plan.has(:adult(adult)))
  claim never panics

  listed(adults.map(adult => plan.adults[adult]))
}

pub fn name_people(plan: Plan, people: [Person]) -> Text {
  require people.all(person => plan.has(person))
  claim never panics

  children = people.filter_map(person => person.as_child())
  adults = people.filter_map(person => person.as_adult())
  if adults.is_empty() { return name_children(plan, children) }
  if children.is_empty() { return name_adults(plan, adults) }
  "{name_children(plan, children)} (with {name_adults(plan, adults)})"
}

// Some names, less some others.
data Phrase { wanted: List<Text>, unwanted: List<Text> = [] }

// The shortest of a few ways to say just these children, as in "Otters and Herons except Zain".
pub fn name_children(plan: Plan, children: [Int]) -> Text {
  require children.all(child => plan.has(:child(child)))
  claim never panics

  chosen = Set.of(children)
  others = numbers_below(plan.children.size).filter(child => not chosen.has(child))
  if others.is_empty() and plan.groups.size > 1 { return "Everyone" }
  for group in plan.groups + plan.teams {
    if chosen.same_as(Set.of(group.children)) { return group.name }
  }

  phrases = [
    Phrase { wanted: few_names(plan, children) },
    by_groups(plan, chosen),
    Phrase { wanted: ["Everyone"], unwanted: few_names(plan, others) },
  ]
  best = phrases.min_by(it => it.wanted.size + it.unwanted.size) else panic("there are three")
  if best.unwanted.is_empty() { return listed(best.wanted) }
  "{listed(best.wanted)} except {listed(best.unwanted)}"
}

// Names each group that's mostly chosen, and then those who are missing from it.
fn by_groups(plan: Plan, chosen: Set<Int>) -> Phrase {
  proved require every child in chosen { plan.has(:child(child)) }
  claim never panics

  mostly =
    plan.groups.filter(it => 2 * it.children.count(child => chosen.has(child)) > it.children.size)
  members = Set.of(mostly.flat_map(group => group.children))
  prove every group in mostly {
    every child in group.children { plan.has(:child(child)) }
  }

  Phrase {
    wanted: mostly.map(group => group.name) + few_names(plan, chosen.difference(members).keys()),
    unwanted: few_names(plan, members.difference(chosen).keys()),
  }
}

// Uses the name of each group or team that's all there, and names the rest one by one.
fn few_names(plan: Plan, children: [Int]) -> List<Text> {
  require children.all(child => plan.has(:child(child)))
  claim never panics

  var left = Set.of(children), names = List<Text>()
  for group in plan.groups + plan.teams {
    invariant every child in left { plan.has(:child(child)) }

    if group.children.is_empty() or not group.children.all(child => left.has(child)) { continue }
    names.push(group.name)
    left.remove_all(Set.of(group.children))
  }

  names + left.keys().sorted().map(child => plan.children[child].name)
}
