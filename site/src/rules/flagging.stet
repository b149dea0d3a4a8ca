// Each harm that the faults are there to prevent, stated from the itinerary as it was written.
// `problems_in` has a problem for each fault that's real, so to show that one is real is to show
// that it's flagged.
import ./braid { Braid, is_filled, span }
import ./cover { lacks, uncovered, uncovered_is_lacking }
import ./faults { clashing, is_real, movers }
import ./plan { Minute, Need, Person }
import ./promises { holds, no_child_is_lost }
import ./whereabouts { entry_of, party_at, previous_entry }

pub proof fn gap_is_flagged(braid: Braid, child: Int, minute: Minute) {
  require braid.plan.has(:child(child)) and braid.plan.start() <= minute < braid.plan.end()
  require every entry in braid.plan.entries {
    not (entry.has_minute(minute) and entry.children.has(child))
  }

  claim any index, band in braid.bands {
    holds(band, :child(child), minute) and is_real(braid, :gap(index))
  }

  no_child_is_lost(braid, child, minute)
}

pub proof fn clash_is_flagged(
  braid: Braid,
  first: Int,
  second: Int,
  person: Person,
  minute: Minute,
) {
  require braid.plan.has(person) and 0 <= first < second < braid.plan.entries.size
  require braid.plan.entries[first].lists(person) and braid.plan.entries[first].has_minute(minute)
  require braid.plan.entries[second].lists(person) and braid.plan.entries[second].has_minute(minute)
  claim is_real(braid, :clash(first, second)) and clashing(braid.plan, first, second).has(person)
}

pub proof fn shortage_is_flagged(braid: Braid, index: Int, limit: Int, minute: Minute) {
  require 0 <= index < braid.plan.entries.size and braid.plan.entries[index].has_minute(minute)
  require braid.plan.ratio_for(braid.plan.entries[index]) is :one_to(most) and most == limit

  spec party = party_at(braid.plan, index, minute)

  require party.children.size > party.adults.size * limit

  claim any position, band in braid.bands {
    band.party == party and band.has_minute(minute) and is_real(braid, :shortage(position))
  }

  prove is_filled(braid.plan, braid.bands, index)
}

pub proof fn lack_of_cover_is_flagged(braid: Braid, child: Int, need: Need, minute: Minute) {
  require lacks(braid.plan, child, need, minute)
  claim any index, band in braid.bands {
    band.has_minute(minute)
      and uncovered(braid.plan, band, need).has(child)
      and is_real(braid, :no_cover(index, need))
  }

  no_child_is_lost(braid, child, minute)
  if braid.bands.find_where(band => holds(band, :child(child), minute)) is some(index) {
    uncovered_is_lacking(braid, index, need, child, minute)
  }
}

// Whoever moves between two entries has the time for it, or else something is flagged.
pub proof fn lateness_is_flagged(braid: Braid, from: Int, to: Int, person: Person) {
  spec plan = braid.plan

  require plan.has(person) and 0 <= to < plan.entries.size and plan.entries[to].lists(person)
  require previous_entry(plan, to, person) == from

  claim movers(plan, from, to).has(person)
  claim match plan.travel_time(plan.entries[from].to, plan.entries[to].from) {
    none => is_real(braid, :untimed_move(from, to))
    some(minutes) => plan.entries[from].end + minutes <= plan.entries[to].start
      or is_real(braid, :too_far(from, to))
      or is_real(braid, :clash(from, to))
  }
}

pub proof fn short_journey_is_flagged(braid: Braid, index: Int) {
  require 0 <= index < braid.plan.entries.size

  spec entry = braid.plan.entries[index]
  claim match braid.plan.travel_time(entry.from, entry.to) {
    none => is_real(braid, :untimed_journey(index))
    some(minutes) => is_real(braid, :rushed(index)) == (entry.start + minutes > entry.end)
  }
}
