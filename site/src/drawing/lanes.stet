// Puts the bands side by side. Time runs down the rows, and distances across are in thousandths of
// the drawing's width.
import ../rules/braid { Band, Braid }
import ../rules/head_counts { inflows }
import ../rules/plan { Minute }
import ../rules/whereabouts { numbers_below }

pub const full_width = 1000.0

const widest_lane = 480.0

// The share of its lane that's left clear on each side of a card.
const gutter = 1.0 / 64.0

// Where a band is drawn. It's there from `times[first_row]` to `times[end_row]`.
pub data Card {
  key band: Int,
  first_row: Int,
  end_row: Int,
  left: F64,
  width: F64,
  lane_middle: F64,
}

// The cards are in the order that they start, and are found by their bands.
pub data Lanes { times: List<Minute>, cards: Map<Int, Card>, most_abreast: Int }

pub fn arrange(braid: Braid) -> Lanes {
  // An entry is drawn even if nobody is left in it, so that its problems have somewhere to go.
  drawn = numbers_below(braid.bands.size)
    .filter(
      index => braid.bands[index].party.entry is not none or not braid.bands[index].is_empty()
    )
    .sorted_by(index => braid.bands[index].start)
  edges = drawn.flat_map(index => [braid.bands[index].start, braid.bands[index].end])
  var lanes = Lanes { times: Set.of(edges).into_list().sorted(), cards: Map(), most_abreast: 1 }
  for stretch in stretches(braid, drawn) { lanes.add_stretch(braid, stretch) }
  cards = lanes.cards.values()
  for card in cards { lanes.cards[card.band] = widened(card, cards) }
  lanes
}

// A card gets more room for its words if the lane on its right is free for as long as it lasts.
fn widened(card: Card, cards: [Card]) -> Card {
  var limit = min(full_width, card.left + widest_lane)
  for other in cards {
    is_abreast = other.first_row < card.end_row and card.first_row < other.end_row
    if is_abreast and other.left > card.left { limit = min(limit, other.left) }
  }

  Card { ..card, width: max(card.width, limit - card.left - 2.0 * gutter * widest_lane) }
}

// Cuts the bands, which are in order, wherever none runs across. Each stretch has its own lanes, so
// a busy afternoon doesn't narrow the rest of the trip.
fn stretches(braid: Braid, drawn: [Int]) -> List<List<Int>> {
  var found = List<List<Int>>(), reach = -1
  for index in drawn {
    band = braid.bands[index]
    if band.start >= reach { found.push([]) }
    found[found.size - 1].push(index)
    reach = max(reach, band.end)
  }

  found
}

fn Lanes.add_stretch(edit self, braid: Braid, stretch: [Int]) {
  bands = stretch.map(index => braid.bands[index])
  count = bands.map(band => bands.count(other => other.has_minute(band.start))).max() else 1
  @most_abreast = max(@most_abreast, count)
  width = min(full_width / F64(count), widest_lane)
  lefts = List.filled_by(count, lane => (full_width - width * F64(count)) / 2.0 + width * F64(lane))

  var busy_until = List.filled(count, 0)
  for together in stretch.chunks_by(index => braid.bands[index].start) {
    var free =
      numbers_below(count).filter(lane => busy_until[lane] <= braid.bands[together[0]].start)
    waiting = together.sorted_by(index => (@origin(braid, index), first_child(braid.bands[index])))
    for position, index in waiting {
      // The nearest lane that leaves one to its right for each band that's still waiting.
      choices = free[..free.size - (waiting.size - 1 - position)]
      origin = F64(@origin(braid, index))
      choice = choices.find_min_by(lane => whole((lefts[lane] + width / 2.0 - origin).abs()))
        else panic("there are as many lanes as bands at once")
      busy_until[free[choice]] = braid.bands[index].end
      @add_card(braid, index, lefts[free[choice]] + width * gutter, width * (1.0 - 2.0 * gutter))
      free.remove_range(0, choice + 1)
    }
  }
}

fn Lanes.add_card(edit self, braid: Braid, index: Int, left: F64, width: F64) {
  band = braid.bands[index]
  (first_row, end_row) = (@row_at(band.start), @row_at(band.end))
  @cards[index] = Card {
    band: index,
    first_row,
    end_row,
    left,
    width,
    lane_middle: left + width / 2.0,
  }
}

pub fn Lanes.row_at(self, minute: Minute) -> Int { @times.partition_point(time => time < minute) }

// The middle of where a band's children come from. Keeping near that keeps crossings few.
fn Lanes.origin(self, braid: Braid, index: Int) -> Int {
  var total = 0.0, heads = 0
  for share in inflows(braid, index) {
    total += @card_of(share.band).lane_middle * F64(share.children.size)
    heads += share.children.size
  }

  whole(if heads == 0 { full_width / 2.0 } else { total / F64(heads) })
}

pub fn Lanes.card_of(self, band: Int) -> Card {
  @cards.get(band) else panic("every band that has people or problems is drawn")
}

// A band of adults alone goes after the others.
fn first_child(band: Band) -> Int { band.party.children.first() else Int.max_value() }

fn whole(distance: F64) -> Int { distance.to_int_clamped(0, 1000) }
