// Which children lack an adult whom they need.
import ./braid { Band, Braid }
import ./plan { Entry, Minute, Need, Plan, Scope }
import ./whereabouts { entry_of, is_adult_in, numbers_below, party_at }

// Each role or adult that a Cover line asks for, once, in the order that they were written.
pub fn needs_of(plan: Plan) -> List<Need> {
  claim every cover in plan.covers {
    every need in cover.needs { result.has(need) }
  }

  var needs = Set<Need>()
  for cover in plan.covers { needs.add_all(cover.needs) }
  needs.into_list()
}

pub fn meets(plan: Plan, adult: Int, need: Need) -> Bool {
  match need {
    :role(role) => plan.has_role(adult, role)
    :adult(wanted) => adult == wanted
    :absent(_) => false
  }
}

// The children of a band who need a role or an adult, and are without it.
pub fn uncovered(plan: Plan, band: Band, need: Need) -> List<Int> {
  claim every child: Int {
    result.has(child)
      == (band.party.children.has(child)
        and band.party.entry is some(index)
        and plan.entries.get(index) is some(entry)
        and has_need(plan, entry, child, need)
        and not any adult in band.party.adults { is_fit_for(plan, adult, need) })
  }

  claim never panics

  entry = plan.entries.get(band.party.entry else return []) else return []
  if band.party.adults.any(adult => meets(plan, adult, need)) { return [] }

  asking = numbers_below(plan.covers.size)
    .filter(it => plan.covers[it].needs.has(need) and holds_in(plan, plan.covers[it].scope, entry))
  band.party.children.filter(child => asking.any(it => takes_in(plan.covers[it].scope, child)))
}

// Where somebody else is responsible for the children, only that place's own cover holds.
fn holds_in(plan: Plan, scope: Scope, entry: Entry) -> Bool {
  match scope {
    :all_children | :children(_) => plan.ratio_for(entry) is not :exempt
    :stays_at(place) => not entry.is_journey and entry.to == place
    :journeys_by(transports) => entry.is_journey and transports.has(entry.transport)
  }
}

fn takes_in(scope: Scope, child: Int) -> Bool {
  if scope is :children(named) { named.has(child) } else { true }
}

// The rest states the rule again from the itinerary's lines, for the claims to check the code by.

// The child's line calls for something that none of the adults who count toward it can give.
pub spec fn lacks(plan: Plan, child: Int, need: Need, minute: Minute) -> Bool {
  index = entry_of(plan, :child(child), minute) else return false
  plan.has(:child(child))
    and has_need(plan, plan.entries[index], child, need)
    and not any adult in 0..plan.adults.size {
      is_adult_in(plan, index, adult, minute) and is_fit_for(plan, adult, need)
    }
}

pub spec fn has_need(plan: Plan, entry: Entry, child: Int, need: Need) -> Bool {
  any cover in plan.covers {
    cover.needs.has(need) and is_for(plan, cover.scope, entry, child)
  }
}

spec fn is_for(plan: Plan, scope: Scope, entry: Entry, child: Int) -> Bool {
  follows_child = scope is :all_children or (scope is :children(named) and named.has(child))
  if entry.is_journey {
    follows_child or (scope is :journeys_by(transports) and transports.has(entry.transport))
  } else {
    (follows_child and plan.place_ratios.get(entry.to) is not some(:exempt))
      or (scope is :stays_at(place) and place == entry.to)
  }
}

pub spec fn is_fit_for(plan: Plan, adult: Int, need: Need) -> Bool {
  need == :adult(adult)
    or (need is :role(role) and plan.roles.get(role) is some(adults) and adults.has(adult))
}

// A band's uncovered children are just those of its children who lack the cover, at each minute.
pub proof fn uncovered_is_lacking(
  braid: Braid,
  index: Int,
  need: Need,
  child: Int,
  minute: Minute,
) {
  require 0 <= index < braid.bands.size and braid.bands[index].has_minute(minute)

  spec band = braid.bands[index]
  claim uncovered(braid.plan, band, need).has(child)
    == (band.party.children.has(child) and lacks(braid.plan, child, need, minute))

  prove band.party == party_at(braid.plan, band.party.entry, minute)
}

pub proof fn missing_need_is_known(plan: Plan, band: Band, need: Need) {
  require not uncovered(plan, band, need).is_empty()
  claim needs_of(plan).has(need)
  claim if need is :adult(adult) { plan.has(:adult(adult)) }

  spec children = uncovered(plan, band, need)
  prove children.has(children[0])
}
