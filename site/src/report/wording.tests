import ../testing/trips { braid_of, trip }

expect clock_span(1260, 1440 + 450) == "21:00–07:30"
expect clock_span(5, 1440 + 450) == "00:05–07:30 next day"
expect [0, 59, 60, 135].map(duration) == ["0 min", "59 min", "1 h", "2 h 15 min"]

test "spans that start together and end apart never read alike" (minute: u16) {
  start = Int(minute)
  spans = List.filled_by(4 * 24, hours => clock_span(start, start + 60 * hours))
  expect Set.of(spans).size == spans.size
}

test "children are named in few words" {
  plan = braid_of(trip(:two_groups, "9-10 Divers at Zoo")).plan
  expect name_children(plan, [0, 1, 2, 3, 4, 5]) == "Everyone"
  expect name_children(plan, [0, 1, 2, 5]) == "Owls and Flo"
  expect name_children(plan, [1, 3]) == "Divers"
  expect name_children(plan, [0, 2, 4, 5]) == "Everyone except Divers"
  expect name_children(plan, [0, 2]) == "Ann and Cy"
}

test "the words for any set of children read back as that set" {
  plan = braid_of(trip(:two_groups, "9-10 Divers at Zoo")).plan
  for bits in 1..64 {
    children = numbers_below(6).filter(child => (bits >> child) & 1 == 1)
    read_back =
      braid_of(trip(:two_groups, "9-10 {name_children(plan, children)} at Zoo")).plan.entries[0]
    expect read_back.children.keys().sorted() == children
  }
}
