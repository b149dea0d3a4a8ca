// Follows children through splits and merges.
import ./braid { Band, Braid }
import ./plan { Minute }
import ./promises { holds, no_child_is_lost, nobody_is_in_two_bands }
import ./whereabouts { is_child_in, party_at }

// Some children, and the position of the band that they're in.
pub data Share { band: Int, children: List<Int> }

// Where a band's children go when it ends. That's nowhere if the trip ends with it.
pub fn outflows(braid: Braid, index: Int) -> List<Share> {
  require 0 <= index < braid.bands.size
  spec band = braid.bands[index]
  claim if band.end < braid.plan.end() { heads(result) == band.party.children.size }

  proof children_are_known(braid, index)
  shares(braid, braid.bands[index].party.children, braid.bands[index].end)
}

// Where a band's children come from. That's nowhere if the trip starts with it.
pub fn inflows(braid: Braid, index: Int) -> List<Share> {
  require 0 <= index < braid.bands.size
  spec band = braid.bands[index]
  claim if band.start > braid.plan.start() { heads(result) == band.party.children.size }

  proof children_are_known(braid, index)
  shares(braid, braid.bands[index].party.children, braid.bands[index].start - 1)
}

// Divides some children by the band that each is in at a minute.
pub fn shares(braid: Braid, children: [Int], minute: Minute) -> List<Share> {
  claim every share in result {
    0 <= share.band < braid.bands.size
      and not share.children.is_empty()
      and share.children
        == children.filter(it => holds(braid.bands[share.band], :child(it), minute))
  }

  claim every index, band in braid.bands {
    every child in children {
      if holds(band, :child(child), minute) {
        any share in result { share.band == index and share.children.has(child) }
      }
    }
  }

  claim if are_on_trip(braid, children, minute) { heads(result) == children.size }
  claim if children.is_empty() { result.is_empty() }

  var found = List<Share>()
  for index, band in braid.bands {
    invariant heads(found) == braid.bands[..index].sum(done => held(done, children, minute))
    invariant every done in 0..index {
      every child in children {
        if holds(braid.bands[done], :child(child), minute) {
          any share in found { share.band == done and share.children.has(child) }
        }
      }
    }

    if not band.has_minute(minute) { continue }
    within = children.filter(child => band.party.children.has(child))
    if not within.is_empty() { found.push(Share { band: index, children: within }) }
  }

  proof each_is_counted_once(braid, children, minute)
  found
}

// At every minute of the trip, the bands' head counts add up to all of the children.
pub proof fn head_counts_add_up(braid: Braid, minute: Minute) {
  require braid.plan.start() <= minute < braid.plan.end()
  claim braid.bands.sum(band => if band.has_minute(minute) { band.party.children.size } else { 0 })
    == braid.plan.children.size

  spec all = range_list(0, braid.plan.children.size)
  each_is_counted_once(braid, all, minute)
  prove every band in braid.bands {
    held(band, all, minute) == if band.has_minute(minute) { band.party.children.size } else { 0 }
  } by {
    if band.has_minute(minute) {
      spec spot = band.party.entry
      prove band.party == party_at(braid.plan, spot, minute)
      count_same(
        all,
        it => holds(band, :child(it), minute),
        it => is_child_in(braid.plan, spot, it, minute),
      )
    }
  }
}

pub spec fn heads(shares: [Share]) -> Int { shares.sum(share => share.children.size) }

spec fn held(band: Band, children: [Int], minute: Minute) -> Int {
  children.count(child => holds(band, :child(child), minute))
}

spec fn are_on_trip(braid: Braid, children: [Int], minute: Minute) -> Bool {
  braid.plan.start() <= minute < braid.plan.end()
    and every child in children { braid.plan.has(:child(child)) }
}

proof fn children_are_known(braid: Braid, index: Int) {
  require 0 <= index < braid.bands.size

  spec band = braid.bands[index]
  claim every child in band.party.children { braid.plan.has(:child(child)) }

  prove band.party == party_at(braid.plan, band.party.entry, band.start)
}

proof fn child_is_in_one_band(braid: Braid, child: Int, minute: Minute) {
  require braid.plan.has(:child(child)) and braid.plan.start() <= minute < braid.plan.end()
  claim braid.bands.count(band => holds(band, :child(child), minute)) == 1

  no_child_is_lost(braid, child, minute)
  prove every second in 0..braid.bands.size {
    every first in 0..second {
      not (holds(braid.bands[first], :child(child), minute)
        and holds(braid.bands[second], :child(child), minute))
    }
  } by {
    nobody_is_in_two_bands(braid, first, second, :child(child), minute)
  }
}

proof fn each_is_counted_once(braid: Braid, children: [Int], minute: Minute) {
  claim if are_on_trip(braid, children, minute) {
    braid.bands.sum(band => held(band, children, minute)) == children.size
  }

  if are_on_trip(braid, children, minute) {
    prove every child in children {
      braid.bands.sum(band => Int(holds(band, :child(child), minute))) == 1
    } by {
      child_is_in_one_band(braid, child, minute)
    }

    sum_by_rows_or_columns(
      braid.bands,
      children,
      (band, child) => Int(holds(band, :child(child), minute)),
      band => held(band, children, minute),
      _ => 1,
    )
  }
}
