// The whole trip as bands, each of which is a party that stays the same for a while. The drawing,
// the problems and the adults' sheets are all made from these.
import ./plan { Minute, Plan }
import ./whereabouts {
  Party, counted_from, is_adult_in, is_child_in, is_spot, numbers_below, party_at,
}

pub data Band { party: Party, start: Minute, end: Minute } where start < end

pub fn Band.has_minute(self, minute: Minute) -> Bool { @start <= minute < @end }

pub fn Band.is_empty(self) -> Bool { @party.children.is_empty() and @party.adults.is_empty() }

// Each entry is filled with bands from its start to its end. The children who are in no entry have
// bands from the trip's start to its end, which are empty while all is well.
pub type Braid { pub readonly plan: Plan, pub readonly bands: List<Band> }
  claim every band in @bands { is_true_to(@plan, band) }
  claim are_apart(@bands)
  claim is_filled(@plan, @bands, none)
  claim every index in 0..@plan.entries.size { is_filled(@plan, @bands, index) }
  // Only adults are anywhere before the trip starts or after it ends.
  claim every band in @bands { keeps_children_within_trip(@plan, band) }

pub fn Braid.new(take plan: Plan) -> Braid {
  claim identical(result.plan, plan)
  claim never panics
  claim terminates

  moments = changes(plan)
  var bands = bands_of(plan, moments, none)
  for index in 0..plan.entries.size {
    // Each entry's bands are added once, so they can't overlap any that are there already.
    invariant every band in bands {
      is_true_to(plan, band) and (band.party.entry else -1) < index
    }

    // The gaps and the entries so far have a band for each of their minutes.
    invariant are_apart(bands) and is_filled(plan, bands, none)
    invariant every done in 0..index { is_filled(plan, bands, done) }

    bands.append(bands_of(plan, moments, index))
  }

  prove every band in bands { keeps_children_within_trip(plan, band) } by {
    true_band_is_within_trip(plan, band)
  }

  Braid { plan, bands }
}

fn bands_of(plan: Plan, moments: [Minute], spot: Int?) -> List<Band> {
  proved require is_spot(plan, spot) and has_every_change(plan, moments)
  claim every band in result { band.party.entry == spot and is_true_to(plan, band) }
  claim are_apart(result) and is_filled(plan, result, spot)

  (start, end) = span(plan, spot)
  var bands = List<Band>(), now = start
  while now < end {
    // The bands so far are true, and fill the time up to now without overlapping.
    invariant start <= now
      and if bands.last() is some(last) { last.end == now } else { now == start }
    invariant every band in bands {
      band.party.entry == spot and band.end <= now and is_true_to(plan, band)
    }

    invariant are_apart(bands)
    invariant every minute in start..now {
      any band in bands { band.has_minute(minute) }
    }

    next = next_moment(moments, now, end)
    party = party_at(plan, spot, now)
    prove every minute in now..next { party_at(plan, spot, minute) == party } by {
      party_is_steady(plan, moments, spot, now, minute)
    }

    if edit bands.last() is some(last) and last.party == party {
      last.end = next
    } else {
      bands.push(Band { party, start: now, end: next })
    }

    now = next
  }

  bands
}

pub fn span(plan: Plan, spot: Int?) -> (Minute, Minute) {
  require is_spot(plan, spot)

  index = spot else return (plan.start(), plan.end())
  (plan.entries[index].start, plan.entries[index].end)
}

// Every minute at which some party may change.
fn changes(plan: Plan) -> List<Minute> {
  claim has_every_change(plan, result)

  var moments = Set<Minute>()
  for index in 0..plan.entries.size {
    invariant every done in 0..index {
      every moment in changes_of(plan, done) { moments.has(moment) }
    }

    moments.extend(changes_of(plan, index))
  }

  moments.into_list()
}

fn changes_of(plan: Plan, index: Int) -> List<Minute> {
  require 0 <= index < plan.entries.size
  claim result.has(plan.entries[index].start) and result.has(plan.entries[index].end)
  claim every adult in plan.entries[index].adults { result.has(counted_from(plan, index, adult)) }
  claim never panics

  entry = plan.entries[index]
  [entry.start, entry.end] + entry.adults.keys().map(adult => counted_from(plan, index, adult))
}

fn next_moment(moments: [Minute], now: Minute, end: Minute) -> Minute {
  require now < end
  claim now < result <= end
  claim every moment in moments { moment <= now or result <= moment }

  moments.filter(moment => now < moment < end).min() else end
}

// The band shows just who is there, at every one of its minutes.
pub spec fn is_true_to(plan: Plan, band: Band) -> Bool {
  spot = band.party.entry
  is_spot(plan, spot)
    and span(plan, spot).0 <= band.start
    and band.end <= span(plan, spot).1
    and every minute in band.start..band.end { party_at(plan, spot, minute) == band.party }
}

pub spec fn are_apart(bands: [Band]) -> Bool {
  every later in 0..bands.size {
    every earlier in 0..later {
      bands[earlier].party.entry != bands[later].party.entry
        or bands[earlier].end <= bands[later].start
    }
  }
}

pub spec fn is_filled(plan: Plan, bands: [Band], spot: Int?) -> Bool {
  every minute in span(plan, spot).0..span(plan, spot).1 {
    any band in bands { band.party.entry == spot and band.has_minute(minute) }
  }
}

spec fn keeps_children_within_trip(plan: Plan, band: Band) -> Bool {
  band.party.children.is_empty() or (plan.start() <= band.start and band.end <= plan.end())
}

proof fn true_band_is_within_trip(plan: Plan, band: Band) {
  require is_true_to(plan, band)
  claim keeps_children_within_trip(plan, band)

  if band.party.entry is some(index) and band.party.children.first() is some(child) {
    prove plan.entries[index].children.has(child)
  }
}

spec fn has_every_change(plan: Plan, moments: [Minute]) -> Bool {
  every index in 0..plan.entries.size {
    every moment in changes_of(plan, index) { moments.has(moment) }
  }
}

proof fn party_is_steady(plan: Plan, moments: [Minute], spot: Int?, now: Minute, later: Minute) {
  require is_spot(plan, spot) and has_every_change(plan, moments)
  require now <= later and every moment in moments { moment <= now or later < moment }
  claim party_at(plan, spot, later) == party_at(plan, spot, now)

  prove every index, entry in plan.entries { entry.has_minute(later) == entry.has_minute(now) } by {
    prove changes_of(plan, index).has(entry.start) and changes_of(plan, index).has(entry.end)
  }

  prove every child: Int {
    is_child_in(plan, spot, child, later) == is_child_in(plan, spot, child, now)
  }

  prove every adult: Int {
    is_adult_in(plan, spot, adult, later) == is_adult_in(plan, spot, adult, now)
  }

  filter_same(
    numbers_below(plan.children.size),
    it => is_child_in(plan, spot, it, later),
    it => is_child_in(plan, spot, it, now),
  )
  filter_same(
    numbers_below(plan.adults.size),
    it => is_adult_in(plan, spot, it, later),
    it => is_adult_in(plan, spot, it, now),
  )
}
