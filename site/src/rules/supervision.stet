// Which children an adult has, minute by minute.
import ./braid { Braid }
import ./plan { Minute }
import ./promises { holds, no_child_is_lost, nobody_is_in_two_bands }

pub spec fn supervises(braid: Braid, adult: Int, child: Int, minute: Minute) -> Bool {
  any band in braid.bands {
    holds(band, :child(child), minute) and band.party.adults.has(adult)
  }
}

// An adult doesn't supervise a child of the trip just when the child is in a band without them.
pub proof fn supervision_is_decided(
  braid: Braid,
  index: Int,
  adult: Int,
  child: Int,
  minute: Minute,
) {
  require 0 <= index < braid.bands.size and braid.bands[index].party.children.has(child)
  claim (any band in braid.bands {
    holds(band, :child(child), minute) and not band.party.adults.has(adult)
  })
    == (braid.plan.start() <= minute < braid.plan.end()
      and not supervises(braid, adult, child, minute))

  if braid.plan.start() <= minute < braid.plan.end() { no_child_is_lost(braid, child, minute) }
  prove every second in 0..braid.bands.size {
    every first in 0..second {
      not (holds(braid.bands[first], :child(child), minute)
        and holds(braid.bands[second], :child(child), minute))
    }
  } by {
    nobody_is_in_two_bands(braid, first, second, :child(child), minute)
  }
}
