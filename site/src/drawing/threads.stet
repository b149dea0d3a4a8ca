// Each person is one thread, and a band is drawn as its people's threads side by side. So a band is
// as wide as its head count, and nobody can vanish from the drawing at a split.
import ../rules/braid { Braid }
import ../rules/head_counts { outflows }
import ../rules/plan { Person }
import ./lanes { Card, Lanes }

const widest_pitch = 7.0
const margin = 10.0

// The most of a card's width that threads may take. The rest is for its words.
const ribbon_share = 0.4

// A piece of a person's thread, by its distance across at the top and at the bottom.
pub data Thread { person: Person, from: F64, to: F64 }

// A card's threads, and how far they reach from its left edge.
pub data Ribbon { card: Card, threads: List<Thread>, reach: F64 }

// `crossings` has the threads that pass from one card to another at each of the lanes' times.
pub data Weave { pitch: F64, ribbons: List<Ribbon>, crossings: List<List<Thread>> }

pub fn weave(braid: Braid, lanes: Lanes) -> Weave {
  var pitch = widest_pitch
  for _, card in lanes.cards {
    party = braid.bands[card.band].party
    pitch = min(pitch, card.width * ribbon_share / F64(party.children.size + party.adults.size + 1))
  }

  ribbons = Map.of(lanes.cards.values(), card => (card.band, ribbon_of(braid, card, pitch)))
  var crossings = List.filled(lanes.times.size, List<Thread>())
  for _, ribbon in ribbons {
    crossings[ribbon.card.end_row].append(leaving(braid, ribbons, ribbon))
  }

  Weave { pitch, ribbons: ribbons.values(), crossings }
}

// The adults go beside the children, a little apart.
fn ribbon_of(braid: Braid, card: Card, pitch: F64) -> Ribbon {
  party = braid.bands[card.band].party
  var threads = List<Thread>(), x = card.left + min(margin, card.width * 0.05)
  for child in party.children {
    threads.push(Thread { person: :child(child), from: x + pitch / 2.0, to: x + pitch / 2.0 })
    x += pitch
  }

  for adult in party.adults {
    x += pitch
    threads.push(Thread { person: :adult(adult), from: x, to: x })
  }

  Ribbon { card, threads, reach: x - card.left }
}

fn leaving(braid: Braid, ribbons: Map<Int, Ribbon>, ribbon: Ribbon) -> List<Thread> {
  var threads = List<Thread>()
  for share in outflows(braid, ribbon.card.band) {
    next = ribbons.get(share.band) else panic("every band that has children is drawn")
    threads.append(share.children.filter_map(child => link(ribbon, next, :child(child))))
  }

  // An adult's thread stops when they go off duty, or set off by themselves.
  adults = braid.bands[ribbon.card.band].party.adults
  for _, next in ribbons {
    if next.card.first_row != ribbon.card.end_row { continue }
    threads.append(adults.filter_map(adult => link(ribbon, next, :adult(adult))))
  }

  threads
}

fn link(above: Ribbon, below: Ribbon, person: Person) -> Thread? {
  Thread { person, from: try above.x_of(person), to: try below.x_of(person) }
}

pub fn Ribbon.x_of(self, person: Person) -> F64? {
  @threads.first_where(thread => thread.person == person)?.from
}

// The further a thread has to go sideways, the more room it needs to bend in.
pub fn furthest_move(threads: [Thread]) -> F64 {
  var furthest = 0.0
  for thread in threads { furthest = max(furthest, (thread.to - thread.from).abs()) }
  furthest
}
