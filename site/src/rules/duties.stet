// What one adult has to do: which bands they're in, and which children come and go.
import ./braid { Braid }
import ./head_counts { Share, inflows, outflows }
import ./promises { holds }
import ./whereabouts { numbers_below }

// The bands that an adult counts toward, in order.
pub fn duties(braid: Braid, adult: Int) -> List<Int> {
  claim every index: Int {
    result.has(index) == (0 <= index < braid.bands.size and is_in(braid, index, adult))
  }

  claim every at in 1..result.size {
    braid.bands[result[at - 1]].start <= braid.bands[result[at]].start
  }

  numbers_below(braid.bands.size)
    .filter(index => is_in(braid, index, adult))
    .sorted_by(index => braid.bands[index].start)
}

// The children of a band who weren't with this adult the minute before it began.
pub fn received(braid: Braid, index: Int, adult: Int) -> List<Share> {
  require 0 <= index < braid.bands.size
  spec band = braid.bands[index]
  claim are_elsewhere(braid, result, band.party.children, adult, band.start - 1)

  inflows(braid, index).filter(share => not is_in(braid, share.band, adult))
}

// The children of a band who aren't with this adult once it has ended.
pub fn handed_over(braid: Braid, index: Int, adult: Int) -> List<Share> {
  require 0 <= index < braid.bands.size
  spec band = braid.bands[index]
  claim are_elsewhere(braid, result, band.party.children, adult, band.end)

  outflows(braid, index).filter(share => not is_in(braid, share.band, adult))
}

fn is_in(braid: Braid, index: Int, adult: Int) -> Bool {
  braid.bands[index].party.adults.has(adult)
}

// The shares have just those of the children who are then in a band without the adult, and each
// share names the right band.
spec fn are_elsewhere(
  braid: Braid,
  shares: [Share],
  children: [Int],
  adult: Int,
  minute: Int,
) -> Bool {
  every index, band in braid.bands {
    every child: Int {
      (any share in shares { share.band == index and share.children.has(child) })
        == (children.has(child)
          and holds(band, :child(child), minute)
          and not band.party.adults.has(adult))
    }
  }
}
