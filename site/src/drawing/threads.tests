import ../reading/reader { read_itinerary }
import ../report/problems { problems_in }
import ../rules/whereabouts { numbers_below }
import ../testing/generated { Trip }
import ../testing/model { Model }
import ../testing/trips { braid_for, braid_of, example, trip }
import ./lanes { arrange, full_width }

test "groups part to either side, and keep their sides" {
  braid = braid_of(trip(:two_groups, """
    9-10 Everyone at Zoo
    10-11 Bats at Zoo
    10-12 Owls at Zoo
    11-12 Bats at Zoo
    """))
  cards = arrange(braid).cards.values().map(it => (braid.bands[it.band].party.children[0], it.left))
  expect cards == [(0, 267.5), (0, 27.5), (3, 507.5), (3, 507.5)]
}

test "cards stay in the drawing, and never overlap" (generated: Trip) {
  cards = arrange(braid_for(generated)).cards.values()
  for position, card in cards {
    expect 0.0 <= card.left and card.left + card.width <= full_width
    for other in cards[..position] {
      is_beside = card.left + card.width < other.left or other.left + other.width < card.left
      expect is_beside or other.end_row <= card.first_row or card.end_row <= other.first_row
    }
  }
}

// What happens to a line while it's being typed or moved.
type Slip = cut(line: u8, keep: u8) | move(line: u8, to: u8) | repeat(line: u8) | lose(line: u8)

fn example_after(slips: [Slip]) -> Text {
  var lines = example.lines().map(line => Text(line))
  for slip in slips {
    size = lines.size
    match slip {
      :cut(line, keep) => lines[line % size] = Text(lines[line % size].first_bytes(keep % 60))
      :move(line, to) => {
        moved = lines.remove(line % size)
        lines.insert(to % size, moved)
      }
      :repeat(line) => lines.push(copy lines[line % size])
      :lose(line) => _ = lines.remove(line % size)
    }
  }

  lines.join("\n")
}

test "whatever slips are made in the example, every child and problem is drawn" (
  slips: List<Slip>,
) {
  braid = Braid(read_itinerary(example_after(slips.first_items(8))).plan)
  lanes = arrange(braid)
  woven = weave(braid, lanes)
  expect problems_in(braid).all(problem => woven.ribbons.any(it => it.card.band == problem.band))
  for row in 1..lanes.times.size {
    abreast = woven.ribbons.filter(it => it.card.first_row < row <= it.card.end_row)
    children = abreast.flat_map(it => it.threads.filter_map(thread => thread.person.as_child()))
    is_in_trip = braid.plan.start() < lanes.times[row] <= braid.plan.end()
    expect children.sorted() == numbers_below(if is_in_trip { braid.plan.children.size } else { 0 })
  }
}

test "each child's thread is unbroken from the trip's start to its end" (generated: Trip) {
  braid = braid_for(generated)
  lanes = arrange(braid)
  woven = weave(braid, lanes)
  model = Model(generated)
  for child in 0..6 {
    person = Person.child(child)
    ribbons = woven.ribbons.filter(ribbon => ribbon.x_of(person) is not none)
    expect (ribbons.first().map(it => lanes.times[it.card.first_row]) else 0)
      == model.first_minute()
    expect (ribbons.last().map(it => lanes.times[it.card.end_row]) else 0) == model.end_minute()
    for next in 1..max(1, ribbons.size) {
      (above, below) = (ribbons[next - 1], ribbons[next])
      links = woven.crossings[above.card.end_row].filter(thread => thread.person == person)
      expect above.card.end_row == below.card.first_row
      expect links.map(it => (some(it.from), some(it.to)))
        == [(above.x_of(person), below.x_of(person))]
    }
  }
}
