// An adult's trip, as the steps on their day sheets.
import ../rules/braid { Band, Braid }
import ../rules/supervision { supervises }
import ../rules/duties { duties, handed_over, received }
import ../rules/head_counts { Share }
import ../rules/plan { Minute, Plan, TripTime }
import ../rules/promises { holds, nobody_absent_is_in_a_band }
import ./wording { count_children, duration, name_adults, name_children }

pub type Kind = receive | duty | hand_over | travel | rest

// A hand-over takes no time, so it ends when it starts. `is_unsafe` means that there's no adult on
// the other side of one.
pub data Step {
  kind: Kind,
  start: Minute,
  end: Minute,
  title: Text,
  detail: Text = "",
  children: List<Int> = [],
  notes: List<Text> = [],
  is_unsafe: Bool = false,
}

pub fn steps_of(braid: Braid, adult: Int) -> List<Step> {
  // The sheet has a child down to be received at just the minutes when the adult starts to
  // supervise them, and to be handed over at just those when the adult stops.
  claim every child: Int {
    every minute: TripTime {
      has_exchange(result, :receive, child, minute)
        == (supervises(braid, adult, child, minute)
          and not supervises(braid, adult, child, minute - 1))
    }
  }

  claim every child: Int {
    every minute: TripTime {
      has_exchange(result, :hand_over, child, minute)
        == (supervises(braid, adult, child, minute - 1)
          and not supervises(braid, adult, child, minute))
    }
  }

  // Its duties have just the children whom the adult supervises, at every minute.
  claim every child: Int {
    every minute: TripTime {
      has_duty(result, child, minute) == supervises(braid, adult, child, minute)
    }
  }

  // The claims above leave out no hand-over, since each is at a time that a trip can have.
  claim every step in result { is_timely(step) }

  var steps = List<Step>(), last: read Band? = none
  indexes = duties(braid, adult)
  for position, index in indexes {
    // The steps so far have just the comings, goings and duties of the bands so far.
    invariant every child: Int {
      every minute: TripTime {
        has_exchange(steps, :receive, child, minute)
          == any done in indexes[..position] { comes(braid, done, adult, child, minute) }
      }
    }

    invariant every child: Int {
      every minute: TripTime {
        has_exchange(steps, :hand_over, child, minute)
          == any done in indexes[..position] { goes(braid, done, adult, child, minute) }
      }
    }

    invariant every child: Int {
      every minute: TripTime {
        has_duty(steps, child, minute)
          == any done in indexes[..position] { holds(braid.bands[done], :child(child), minute) }
      }
    }

    invariant every step in steps { is_timely(step) }

    band = braid.bands[index]
    if last is some(before) and before.party.entry != band.party.entry {
      steps.append(between(braid.plan, before, band))
    }

    steps.append(arrivals(braid, index, adult))
    steps.push(duty(braid, band, adult))
    steps.append(departures(braid, index, adult))
    last = band
  }

  steps
}

// No absent child is received or handed over.
pub proof fn nobody_absent_changes_hands(braid: Braid, adult: Int, step: Step, child: Int) {
  require steps_of(braid, adult).has(step) and step.kind is :receive | :hand_over
  require step.children.has(child)
  claim braid.plan.has(:child(child)) and not braid.plan.absent.has(braid.plan.children[child].name)

  if braid.bands.find_where(band => band.party.children.has(child)) is some(index) {
    nobody_absent_is_in_a_band(braid, index, :child(child))
  }
}

spec fn is_timely(step: Step) -> Bool {
  step.kind is not :receive | :hand_over or TripTime.of(step.start) is not none
}

spec fn has_exchange(steps: [Step], kind: Kind, child: Int, minute: Minute) -> Bool {
  any step in steps {
    step.kind == kind and step.start == minute and step.children.has(child)
  }
}

spec fn has_duty(steps: [Step], child: Int, minute: Minute) -> Bool {
  any step in steps {
    step.kind is :duty and step.start <= minute < step.end and step.children.has(child)
  }
}

spec fn comes(braid: Braid, index: Int, adult: Int, child: Int, minute: Minute) -> Bool {
  braid.bands.get(index) is some(band)
    and band.start == minute
    and band.party.children.has(child)
    and not supervises(braid, adult, child, minute - 1)
}

spec fn goes(braid: Braid, index: Int, adult: Int, child: Int, minute: Minute) -> Bool {
  braid.bands.get(index) is some(band)
    and band.end == minute
    and band.party.children.has(child)
    and not supervises(braid, adult, child, minute)
}

fn duty(braid: Braid, band: Band, adult: Int) -> Step {
  claim result.kind is :duty and result.children == band.party.children
  claim result.start == band.start and result.end == band.end

  plan = braid.plan
  party = band.party
  entry = plan.entries[entry_index(band)]
  who = if party.children.is_empty() { "No children" } else { name_children(plan, party.children) }
  others = party.adults.filter(other => other != adult)
  company = if others.is_empty() {
    "You're the only adult."
  } else {
    "With {name_adults(plan, others)}."
  }

  // A journey's title says where to meet.
  place = if entry.is_journey { "{entry.from} to {entry.to}" } else { entry.to }
  Step {
    kind: :duty,
    start: band.start,
    end: band.end,
    title: "{place} {entry.transport.text()}".trim(),
    detail: "{who}. {company}",
    children: party.children,
    notes: entry.notes,
  }
}

fn arrivals(braid: Braid, index: Int, adult: Int) -> List<Step> {
  require 0 <= index < braid.bands.size
  claim every step in result { step.kind is :receive and is_timely(step) }
  claim every child: Int {
    every minute: TripTime {
      has_exchange(result, :receive, child, minute) == comes(braid, index, adult, child, minute)
    }
  }

  band = braid.bands[index]
  if band.start == braid.plan.start() and not band.party.children.is_empty() {
    title = "Receive {count_children(band.party.children.size)} as the trip starts"
    return [exchange(braid, :receive, band.start, title, band.party.children)]
  }

  received(braid, index, adult).map(share => arrival(braid, band, share))
}

fn departures(braid: Braid, index: Int, adult: Int) -> List<Step> {
  require 0 <= index < braid.bands.size
  claim every step in result { step.kind is :hand_over and is_timely(step) }
  claim every child: Int {
    every minute: TripTime {
      has_exchange(result, :hand_over, child, minute) == goes(braid, index, adult, child, minute)
    }
  }

  band = braid.bands[index]
  if band.end == braid.plan.end() and not band.party.children.is_empty() {
    title = "Hand over {count_children(band.party.children.size)} as the trip ends"
    return [exchange(braid, :hand_over, band.end, title, band.party.children)]
  }

  handed_over(braid, index, adult).map(share => departure(braid, band, share))
}

// Only an adult who is leaving the children is named as their giver, and only one who is new to
// them as their taker. So each "Receive from" has its "Hand over to" on the other adult's sheet.
fn arrival(braid: Braid, band: Band, share: Share) -> Step {
  claim result.kind is :receive and result.start == band.start and result.children == share.children

  other = braid.bands[share.band]
  count = count_children(share.children.size)
  givers = other.party.adults.filter(adult => not band.party.adults.has(adult))
  title = if not givers.is_empty() {
    "Receive {count} from {name_adults(braid.plan, givers)}"
  } else if not other.party.adults.is_empty() {
    "Join {name_adults(braid.plan, other.party.adults)}, with {count}"
  } else if exempt_place(braid, other) is some(place) {
    "Receive {count} from {place}"
  } else {
    "Receive {count} from nobody"
  }

  Step {
    ..exchange(braid, :receive, band.start, title, share.children),
    is_unsafe: is_alone(braid, other),
  }
}

fn departure(braid: Braid, band: Band, share: Share) -> Step {
  claim result.kind is :hand_over and result.start == band.end and result.children == share.children

  other = braid.bands[share.band]
  count = count_children(share.children.size)
  takers = other.party.adults.filter(adult => not band.party.adults.has(adult))
  title = if not takers.is_empty() {
    "Hand over {count} to {name_adults(braid.plan, takers)}"
  } else if not other.party.adults.is_empty() {
    "Leave {count} with {name_adults(braid.plan, other.party.adults)}"
  } else if exempt_place(braid, other) is some(place) {
    "Hand over {count} at {place}"
  } else {
    "Nobody is there to take {count}"
  }

  Step {
    ..exchange(braid, :hand_over, band.end, title, share.children),
    is_unsafe: is_alone(braid, other),
  }
}

fn exchange(braid: Braid, kind: Kind, minute: Minute, title: Str, children: [Int]) -> Step {
  names = children.map(child => braid.plan.children[child].name)
  Step {
    kind,
    start: minute,
    end: minute,
    title,
    detail: names.join(", "),
    children: children.list(),
  }
}

// The place of a band whose children are somebody else's responsibility.
fn exempt_place(braid: Braid, band: Band) -> Text? {
  entry = braid.plan.entries[try band.party.entry]
  if braid.plan.ratio_for(entry) is :exempt { entry.to } else { none }
}

fn is_alone(braid: Braid, band: Band) -> Bool {
  band.party.adults.is_empty() and exempt_place(braid, band) is none
}

// The time off between two duties, and then the way there, which starts as late as it can.
fn between(plan: Plan, last: Band, next: Band) -> List<Step> {
  claim every step in result { step.kind is :rest | :travel }

  var steps = List<Step>()
  way = own_way(plan, last, next)
  leaves = way?.start else next.start
  if last.end < leaves {
    steps.push(Step { kind: :rest, start: last.end, end: leaves, title: "Off duty" })
  }

  if way is some(step) { steps.push(step) }
  steps
}

fn own_way(plan: Plan, last: Band, next: Band) -> Step? {
  (from, to) = (plan.entries[entry_index(last)].to, plan.entries[entry_index(next)].from)
  if from == to { return none }

  minutes = plan.travel_time(from, to)
  Step {
    kind: :travel,
    start: minutes.map(it => max(last.end, next.start - it)) else last.end,
    end: next.start,
    title: "Make your own way from {from} to {to}",
    detail: minutes.map(it => "It takes {duration(it)}.") else "Nobody has said how long it takes.",
  }
}

fn entry_index(band: Band) -> Int {
  band.party.entry else panic("adults count only toward entries")
}
