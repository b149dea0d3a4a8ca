import ./trips { Line, Place, braid_of, example, trip, trip_of }
import ./wording { clock_span }

fn report(text: Str) -> List<Text> {
  braid = braid_of(text)
  problems_in(braid)
    .map(it => "{clock_span(it.start, it.end)} {line_of(braid, it) else 0} {it.sentence}")
}

test "the example has just the problems that were put in it" {
  expect report(example) == [
    "14:50–15:05 34 16 children at Forest with only Priya. That needs 2 adults.",
    "14:50–15:05 34 Tom can't reach Forest by 14:50. It's 25 min from Lake, leaving at 14:40.",
    "13:30–16:15 48 Nothing is planned for Zain.",
  ]
}

test "a clash names both lines, and only the time that they share" {
  expect report(trip("9-11 Everyone at Zoo with Xan, Yas\n10-10:30 Bo at Park with Yas"))
    == ["10:00–10:30 9 Bo (with Yas) can't be both at Zoo (line 8) and at Park (line 9)."]
}

test "a child who is in no line at all is flagged for the whole trip" {
  expect report(trip("9-10 Owls at Zoo with Xan\n10-11 Owls, Di at Zoo with Xan, Yas")) == [
    "09:00–10:00 9 Nothing is planned for Bats.",
    "10:00–11:00 0 Nothing is planned for Ed and Flo.",
  ]
}

test "journeys that are rushed, unstaffed or untimed" {
  expect report(trip("9-9:15 All from Zoo to Park\n9:15-10 All to Pier with all")) == [
    "09:00–09:15 8 6 children on the way to Park with no adult. That needs 2 adults.",
    "09:00–09:15 8 Zoo to Park takes 20 min, but this journey has 15 min.",
    "09:15–10:00 9 Nothing says how long it takes from Park to Pier, so that can't be checked.",
  ]
}

// What follows is a plain model of the rules, which goes from the typed lines a minute at a time.

fn is_on(line: Line, minute: Int) -> Bool { line.first_minute() <= minute < line.end_minute() }

fn travel(from: Place, to: Place) -> Int {
  if from != to and from != :pier and to != :pier { 20 } else { 0 }
}

fn model_is_short(lines: [Line], index: Int, minute: Int) -> Bool {
  line = lines[index]
  var children = 0, adults = 0
  for child in 0..6 {
    is_elsewhere = lines[..index].any(it => it.has_child(child) and is_on(it, minute))
    if line.has_child(child) and not is_elsewhere { children += 1 }
  }

  for adult in 0..3 {
    last = lines[..index].filter(it => it.has_adult(adult)).max_by(it => it.end_minute())
    arrives = last.map(it => it.end_minute() + travel(it.to, line.from)) else 0
    deadline = if line.from == line.to { minute } else { line.first_minute() }
    if line.has_adult(adult) and arrives <= deadline { adults += 1 }
  }

  is_on(line, minute) and children > 3 * adults
}

test "the problems on show agree with the model at every minute" (typed: List<Line>) {
  few = typed.first_items(6)
  braid = braid_of(trip_of(few))
  problems = problems_in(braid)
  lines = few.sorted_by(line => line.start)
  first = lines.first() else return
  for minute in first.first_minute()..(lines.map(it => it.end_minute()).max() else 0) by 5 {
    now = problems.filter(problem => problem.start <= minute < problem.end)
    for child in 0..6 {
      own = now.filter(problem => problem.people.has(:child(child)))
      bookings = lines.count(line => line.has_child(child) and is_on(line, minute))
      expect own.any(it => it.fault is :gap(_)) == (bookings == 0)
      expect own.any(it => it.fault is :clash(_, _)) == (bookings > 1)
    }

    short =
      now.filter(it => it.fault is :shortage(_)).filter_map(it => braid.bands[it.band].party.entry)
    for index in 0..lines.size {
      expect short.has(index) == model_is_short(lines, index, minute)
    }
  }
}
