// What one adult has to do: which bands they're in, and which children come and go.
import ./braid { Braid }
import ./supervision { supervision_is_decided, supervises }
import ./head_counts { Share, inflows, outflows }
import ./promises { holds }
import ./whereabouts { numbers_below }

// The bands that an adult counts toward, in order.
pub fn duties(braid: Braid, adult: Int) -> List<Int> {
  claim every index: Int {
    result.has(index) == (0 <= index < braid.bands.size and is_in(braid, index, adult))
  }

  claim every at in 1..result.size {
    braid.bands[result[at - 1]].start <= braid.bands[result[at]].start
  }

  numbers_below(braid.bands.size)
    .filter(index => is_in(braid, index, adult))
    .sorted_by(index => braid.bands[index].start)
}

// The children of a band who weren't with this adult the minute before it began.
pub fn received(braid: Braid, index: Int, adult: Int) -> List<Share> {
  require 0 <= index < braid.bands.size
  spec band = braid.bands[index]
  claim are_elsewhere(braid, result, band.party.children, adult, band.start - 1)
  claim if band.start > braid.plan.start() {
    are_not_supervised(braid, result, band.party.children, adult, band.start - 1)
  }

  found = inflows(braid, index).filter(share => not is_in(braid, share.band, adult))
  proof elsewhere_is_not_supervised(braid, index, found, adult, band.start - 1)
  found
}

// The children of a band who aren't with this adult once it has ended.
pub fn handed_over(braid: Braid, index: Int, adult: Int) -> List<Share> {
  require 0 <= index < braid.bands.size
  spec band = braid.bands[index]
  claim are_elsewhere(braid, result, band.party.children, adult, band.end)
  claim if band.end < braid.plan.end() {
    are_not_supervised(braid, result, band.party.children, adult, band.end)
  }

  found = outflows(braid, index).filter(share => not is_in(braid, share.band, adult))
  proof elsewhere_is_not_supervised(braid, index, found, adult, band.end)
  found
}

fn is_in(braid: Braid, index: Int, adult: Int) -> Bool {
  require 0 <= index < braid.bands.size
  claim never panics

  braid.bands[index].party.adults.has(adult)
}

// The shares have just those of the children who are then in a band without the adult, and each
// share names the right band.
spec fn are_elsewhere(
  braid: Braid,
  shares: [Share],
  children: [Int],
  adult: Int,
  minute: Int,
) -> Bool {
  every index, band in braid.bands {
    every child: Int {
      (any share in shares { share.band == index and share.children.has(child) })
        == (children.has(child)
          and holds(band, :child(child), minute)
          and not band.party.adults.has(adult))
    }
  }
}

pub spec fn are_not_supervised(
  braid: Braid,
  shares: [Share],
  children: [Int],
  adult: Int,
  minute: Int,
) -> Bool {
  every child: Int {
    (any share in shares { share.children.has(child) })
      == (children.has(child) and not supervises(braid, adult, child, minute))
  }
}

proof fn elsewhere_is_not_supervised(
  braid: Braid,
  index: Int,
  shares: [Share],
  adult: Int,
  minute: Int,
) {
  require 0 <= index < braid.bands.size

  spec children = braid.bands[index].party.children

  require are_elsewhere(braid, shares, children, adult, minute)
  require every share in shares { 0 <= share.band < braid.bands.size }

  claim if braid.plan.start() <= minute < braid.plan.end() {
    are_not_supervised(braid, shares, children, adult, minute)
  }

  if braid.plan.start() <= minute < braid.plan.end() {
    prove every child: Int {
      (any share in shares { share.children.has(child) })
        == (children.has(child) and not supervises(braid, adult, child, minute))
    } by {
      if children.has(child) { supervision_is_decided(braid, index, adult, child, minute) }
      if shares.first_where(share => share.children.has(child)) is some(share) {
        spec band = braid.bands[share.band]
        prove children.has(child)
          and holds(band, :child(child), minute)
          and not band.party.adults.has(adult)
      }
    }
  }
}
