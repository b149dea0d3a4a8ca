// The whole braid on its side and in small, with time running from left to right.
import ../rules/braid { Braid }
import ../rules/plan { Minute }
import ./lanes { Card, Lanes, full_width }
import ./threads { Weave, furthest_move }

pub const strip_height = 72.0

// How much thicker a band is here than it would be if the braid were only shrunk.
const thickening = 2.0

// The threads cross between `opens` and `closes`, at one of the lanes' times.
pub data Junction { minute: Minute, opens: F64, closes: F64 }

// `paths` has each child's thread, as an SVG path.
pub data Strip { junctions: List<Junction>, pitch: F64, paths: List<Text> }

pub fn strip_of(braid: Braid, lanes: Lanes, woven: Weave) -> Strip {
  var strip = Strip {
    junctions: junctions_of(lanes, woven),
    pitch: woven.pitch * thickening * strip_height / full_width,
    paths: List.filled(braid.plan.children.size, Text("")),
  }

  var last_heights: List<F64?> = List.filled(braid.plan.children.size, none)
  for _, card in lanes.cards {
    children = braid.bands[card.band].party.children
    for position, child in children {
      height = strip.top_of(card, children.size) + (F64(position) + 0.5) * strip.pitch
      piece = strip.piece(card, last_heights[child], height)
      strip.paths[child].add(piece)
      last_heights[child] = height
    }
  }

  strip
}

pub fn Strip.top_of(self, card: Card, heads: Int) -> F64 {
  card.lane_middle * strip_height / full_width - F64(heads) * @pitch / 2.0
}

// A bend from a thread's last height, if it has begun, to its new one, and then the length of a
// card.
fn Strip.piece(self, card: Card, from: F64?, to: F64) -> Text {
  junction = @junctions[card.first_row]
  middle = ((junction.opens + junction.closes) / 2.0).to_fixed(1)
  (start, y) = (junction.closes.to_fixed(1), to.to_fixed(2))
  bend = if from is some(last) {
    "C{middle} {last.to_fixed(2)} {middle} {y} {start} {y}"
  } else {
    "M{start} {y}"
  }

  "{bend}H{@junctions[card.end_row].opens.to_fixed(1)}"
}

// Each stretch is as long as the square root of its minutes, so nights don't crowd out the days.
fn junctions_of(lanes: Lanes, woven: Weave) -> List<Junction> {
  var junctions = List<Junction>(), x = 0.0
  for row, minute in lanes.times {
    if row > 0 { x += F64(minute - lanes.times[row - 1]).sqrt() }
    bend = 0.7 * furthest_move(woven.crossings[row]).sqrt()
    junctions.push(Junction { minute, opens: x, closes: x + bend })
    x += bend
  }

  scale = full_width / x
  junctions.map(it => Junction { ..it, opens: it.opens * scale, closes: it.closes * scale })
}
