// What "All accounted for" promises, stated from the itinerary's lines alone. `is_sound` knows
// nothing of bands, parties or faults, so it doesn't share their mistakes. The lemmas below it show
// that a plan is sound just when it has no faults.
import ./braid { Braid }
import ./cover { has_need, is_fit_for, lacks, uncovered }
import ./faults { Fault, clashing, is_real, movers }
import ./flagging { gap_is_flagged, lack_of_cover_is_flagged, lateness_is_flagged }
import ./plan { Entry, Minute, Need, Person, Plan }
import ./whereabouts {
  entry_of, has_time_for, is_adult_in, is_child_in, party_at, previous_entry, punctual_adult_counts,
}

pub spec fn is_sound(plan: Plan) -> Bool {
  has_every_child_placed(plan)
    and has_nobody_booked_twice(plan)
    and has_time_for_every_move(plan)
    and every entry in plan.entries { is_staffed(plan, entry) and is_long_enough(plan, entry) }
    and every entry in plan.entries { has_cover(plan, entry) }
}

spec fn has_every_child_placed(plan: Plan) -> Bool {
  every child in 0..plan.children.size {
    every minute in plan.start()..plan.end() { is_placed(plan, child, minute) }
  }
}

spec fn is_placed(plan: Plan, child: Int, minute: Minute) -> Bool {
  any entry in plan.entries {
    entry.start <= minute < entry.end and entry.children.has(child)
  }
}

spec fn has_nobody_booked_twice(plan: Plan) -> Bool {
  every second in 0..plan.entries.size {
    every first in 0..second {
      every person: Person {
        if is_in_both(plan, first, second, person) {
          plan.entries[first].end <= plan.entries[second].start
        }
      }
    }
  }
}

spec fn has_time_for_every_move(plan: Plan) -> Bool {
  every second in 0..plan.entries.size {
    every first in 0..second {
      every person: Person {
        if goes_straight(plan, first, second, person) {
          plan.travel_time(plan.entries[first].to, plan.entries[second].from) is some(minutes)
            and plan.entries[first].end + minutes <= plan.entries[second].start
        }
      }
    }
  }
}

spec fn is_staffed(plan: Plan, entry: Entry) -> Bool {
  if plan.ratio_for(entry) is :one_to(limit) {
    children_of(plan, entry) <= adults_of(plan, entry) * limit
  } else {
    true
  }
}

spec fn has_cover(plan: Plan, entry: Entry) -> Bool {
  every child in 0..plan.children.size {
    every need: Need {
      if entry.children.has(child) and has_need(plan, entry, child, need) {
        any adult in 0..plan.adults.size {
          entry.adults.has(adult) and is_fit_for(plan, adult, need)
        }
      }
    }
  }
}

spec fn is_long_enough(plan: Plan, entry: Entry) -> Bool {
  plan.travel_time(entry.from, entry.to) is some(minutes) and entry.start + minutes <= entry.end
}

spec fn children_of(plan: Plan, entry: Entry) -> Int {
  range_list(0, plan.children.size).count(child => entry.children.has(child))
}

spec fn adults_of(plan: Plan, entry: Entry) -> Int {
  range_list(0, plan.adults.size).count(adult => entry.adults.has(adult))
}

spec fn is_in_both(plan: Plan, first: Int, second: Int, person: Person) -> Bool {
  0 <= first < second < plan.entries.size
    and plan.has(person)
    and plan.entries[first].lists(person)
    and plan.entries[second].lists(person)
}

spec fn goes_straight(plan: Plan, first: Int, second: Int, person: Person) -> Bool {
  is_in_both(plan, first, second, person)
    and every between in first + 1..second { not plan.entries[between].lists(person) }
}

pub proof fn faultless_plan_is_sound(braid: Braid) {
  require every fault: Fault { not is_real(braid, fault) }
  claim is_sound(braid.plan)

  spec plan = braid.plan
  prove every child in 0..plan.children.size {
    every minute in plan.start()..plan.end() { is_placed(plan, child, minute) }
  } by {
    if entry_of(plan, :child(child), minute) is none { gap_is_flagged(braid, child, minute) }
  }

  prove every second in 0..plan.entries.size {
    every first in 0..second {
      every person: Person {
        if is_in_both(plan, first, second, person) {
          plan.entries[first].end <= plan.entries[second].start
        }
      }
    }
  } by {
    prove not is_real(braid, :clash(first, second))
  }

  prove every second in 0..plan.entries.size {
    every first in 0..second {
      every person: Person {
        if goes_straight(plan, first, second, person) {
          plan.travel_time(plan.entries[first].to, plan.entries[second].from) is some(minutes)
            and plan.entries[first].end + minutes <= plan.entries[second].start
        }
      }
    }
  } by {
    lateness_is_flagged(braid, first, second, person)
  }

  prove every index, entry in plan.entries { is_long_enough(plan, entry) } by {
    prove not is_real(braid, :rushed(index)) and not is_real(braid, :untimed_journey(index))
  }

  prove every index, entry in plan.entries { is_staffed(plan, entry) } by {
    party_is_as_typed(plan, index, entry.start)
    prove any band in braid.bands { band.party.entry == index and band.has_minute(entry.start) }
    if braid.bands.find_where(band => band.party.entry == index and band.has_minute(entry.start))
        is some(position) {
      prove braid.bands[position].party == party_at(plan, index, entry.start)
      prove not is_real(braid, :shortage(position))
    }
  }

  prove every index, entry in plan.entries { has_cover(plan, entry) } by {
    party_is_as_typed(plan, index, entry.start)
    prove every child: Int {
      every need: Need { not lacks(plan, child, need, entry.start) }
    } by {
      if lacks(plan, child, need, entry.start) {
        lack_of_cover_is_flagged(braid, child, need, entry.start)
      }
    }
  }
}

pub proof fn sound_plan_is_faultless(braid: Braid, fault: Fault) {
  require is_sound(braid.plan)
  claim not is_real(braid, fault)

  spec plan = braid.plan
  match fault {
    :gap(index) => if braid.bands.get(index) is some(band)
        and band.party.entry is none
        and band.party.children.first() is some(child) {
      prove band.party == party_at(plan, none, band.start)
      prove band.party.children.has(child)
      prove entry_of(plan, :child(child), band.start) is none
      prove plan.start() <= band.start < plan.end() and 0 <= child < plan.children.size
      prove is_placed(plan, child, band.start)
    }
    :shortage(index) => if braid.bands.get(index) is some(band)
        and band.party.entry is some(entry) {
      prove band.party == party_at(plan, entry, band.start)
      party_is_as_typed(plan, entry, band.start)
      prove is_staffed(plan, plan.entries[entry])
    }
    :clash(first, second) => if clashing(plan, first, second).first() is some(person) {
      prove clashing(plan, first, second).has(person)
      prove is_in_both(plan, first, second, person)
    }
    :too_far(from, to) | :untimed_move(from, to) => if movers(plan, from, to).first()
        is some(person) {
      prove movers(plan, from, to).has(person)
      previous_is_straight(plan, from, to, person)
      prove goes_straight(plan, from, to, person)
    }
    :rushed(index) | :untimed_journey(index) => if plan.entries.get(index) is some(entry) {
      prove is_long_enough(plan, entry)
    }
    :no_cover(index, need) => if braid.bands.get(index) is some(band)
        and band.party.entry is some(entry)
        and uncovered(plan, band, need).first() is some(child) {
      prove uncovered(plan, band, need).has(child)
      prove band.party == party_at(plan, entry, band.start)
      party_is_as_typed(plan, entry, band.start)
      prove has_cover(plan, plan.entries[entry])
      prove 0 <= child < plan.children.size and plan.entries[entry].children.has(child)
      prove has_need(plan, plan.entries[entry], child, need)
      prove any adult in 0..plan.adults.size {
        plan.entries[entry].adults.has(adult) and is_fit_for(plan, adult, need)
      }

      prove any adult in band.party.adults { is_fit_for(plan, adult, need) }
    }
  }
}

// Where nobody is booked twice, a person's earlier line that ends last is also the one that starts
// last.
proof fn previous_is_straight(plan: Plan, first: Int, second: Int, person: Person) {
  require has_nobody_booked_twice(plan) and plan.has(person)
  require 0 <= second < plan.entries.size and plan.entries[second].lists(person)
  claim (previous_entry(plan, second, person) == first)
    == goes_straight(plan, first, second, person)
}

// Where nobody is booked twice or late, everybody whom a line lists counts for all of it.
proof fn party_is_as_typed(plan: Plan, index: Int, minute: Minute) {
  require has_nobody_booked_twice(plan) and has_time_for_every_move(plan)
  require 0 <= index < plan.entries.size and plan.entries[index].has_minute(minute)

  spec entry = plan.entries[index]
  claim party_at(plan, index, minute).children.size == children_of(plan, entry)
  claim party_at(plan, index, minute).adults.size == adults_of(plan, entry)
  claim every child in 0..plan.children.size {
    is_child_in(plan, index, child, minute) == entry.children.has(child)
  }

  claim every adult in 0..plan.adults.size {
    is_adult_in(plan, index, adult, minute) == entry.adults.has(adult)
  }

  prove every child in 0..plan.children.size {
    is_child_in(plan, index, child, minute) == entry.children.has(child)
  } by {
    if entry.children.has(child) and entry_of(plan, :child(child), minute) is some(found) {
      prove not is_in_both(plan, found, index, :child(child))
    }
  }

  prove every adult in 0..plan.adults.size {
    is_adult_in(plan, index, adult, minute) == entry.adults.has(adult)
  } by {
    if entry.adults.has(adult) {
      prove every position in 0..=index { has_time_for(plan, position, :adult(adult)) } by {
        if plan.entries[position].adults.has(adult)
            and previous_entry(plan, position, :adult(adult)) is some(found) {
          previous_is_straight(plan, found, position, :adult(adult))
          prove goes_straight(plan, found, position, :adult(adult))
        }
      }

      punctual_adult_counts(plan, index, adult, minute)
    }
  }

  count_same(
    range_list(0, plan.children.size),
    it => is_child_in(plan, index, it, minute),
    it => entry.children.has(it),
  )
  count_same(
    range_list(0, plan.adults.size),
    it => is_adult_in(plan, index, it, minute),
    it => entry.adults.has(it),
  )
}
