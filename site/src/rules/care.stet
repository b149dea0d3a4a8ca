// Which children an adult has, minute by minute.
import ./braid { Braid }
import ./plan { Minute }
import ./promises { holds, no_child_is_lost, nobody_is_in_two_bands }

pub spec fn is_in_care(braid: Braid, adult: Int, child: Int, minute: Minute) -> Bool {
  any band in braid.bands {
    holds(band, :child(child), minute) and band.party.adults.has(adult)
  }
}

// A child of the trip is out of an adult's care just when they're in a band without that adult.
pub proof fn care_is_decided(braid: Braid, index: Int, adult: Int, child: Int, minute: Minute) {
  require 0 <= index < braid.bands.size and braid.bands[index].party.children.has(child)
  claim (any band in braid.bands {
    holds(band, :child(child), minute) and not band.party.adults.has(adult)
  })
    == (braid.plan.start() <= minute < braid.plan.end()
      and not is_in_care(braid, adult, child, minute))

  if braid.plan.start() <= minute < braid.plan.end() { no_child_is_lost(braid, child, minute) }
  prove every second in 0..braid.bands.size {
    every first in 0..second {
      not (holds(braid.bands[first], :child(child), minute)
        and holds(braid.bands[second], :child(child), minute))
    }
  } by {
    nobody_is_in_two_bands(braid, first, second, :child(child), minute)
  }
}
