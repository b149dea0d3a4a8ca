// What a teacher can rely on in any braid, however muddled its plan is.
import ./braid { Band, Braid, is_filled, span }
import ./plan { Minute, Person }
import ./whereabouts { adult_counts_once, entry_of, party_at }

pub spec fn holds(band: Band, person: Person, minute: Minute) -> Bool {
  band.has_minute(minute) and band.party.has(person)
}

// Nobody, child or adult, is in two bands at once.
pub proof fn nobody_is_in_two_bands(
  braid: Braid,
  first: Int,
  second: Int,
  person: Person,
  minute: Minute,
) {
  require 0 <= first < second < braid.bands.size

  spec one = braid.bands[first]
  spec other = braid.bands[second]
  claim not (holds(one, person, minute) and holds(other, person, minute))

  if one.has_minute(minute) and other.has_minute(minute) {
    prove one.party == party_at(braid.plan, one.party.entry, minute)
    prove other.party == party_at(braid.plan, other.party.entry, minute)
    if person is :adult(adult) and one.party.entry is some(a) and other.party.entry is some(b) {
      adult_counts_once(braid.plan, min(a, b), max(a, b), adult, minute)
    }
  }
}

// Nobody absent is in a band, so none of them is in its head count or counts toward its ratio.
pub proof fn nobody_absent_is_in_a_band(braid: Braid, index: Int, person: Person) {
  require 0 <= index < braid.bands.size and braid.bands[index].party.has(person)
  claim braid.plan.has(person) and match person {
    :child(child) => not braid.plan.absent.has(braid.plan.children[child].name)
    :adult(adult) => not braid.plan.absent.has(braid.plan.adults[adult])
  }

  spec band = braid.bands[index]
  prove band.party == party_at(braid.plan, band.party.entry, band.start)
}

// Every child is in a band at every minute of the trip, and it's that of the entry that they're in.
pub proof fn no_child_is_lost(braid: Braid, child: Int, minute: Minute) {
  require braid.plan.has(:child(child)) and braid.plan.start() <= minute < braid.plan.end()

  spec spot = entry_of(braid.plan, :child(child), minute)
  claim any band in braid.bands {
    holds(band, :child(child), minute) and band.party.entry == spot
  }

  prove any band in braid.bands { band.has_minute(minute) and band.party.entry == spot }
  prove party_at(braid.plan, spot, minute).children.has(child)
}
