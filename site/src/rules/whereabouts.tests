import ./samples { journey, plan_of, stay }

test "a child in two entries stays with the first until it ends" {
  plan = plan_of([stay(0, 60, "zoo", [0, 1], []), stay(30, 90, "zoo", [1, 2], [])])
  expect party_at(plan, 0, 59).children == [0, 1]
  expect party_at(plan, 1, 59).children == [2]
  expect party_at(plan, none, 59).children == [3]
  expect party_at(plan, 1, 60).children == [1, 2]
  expect party_at(plan, none, 60).children == [0, 3]
}

test "an adult in two entries that start together counts toward the one written first" {
  plan = plan_of([stay(0, 60, "zoo", [0], [0]), stay(0, 90, "zoo", [1], [0, 1])])
  expect party_at(plan, 0, 0).adults == [0]
  expect party_at(plan, 1, 0).adults == [1]
  expect party_at(plan, 1, 60).adults == [0, 1]
}

test "an adult who is late for a stay counts from when they arrive" {
  plan = plan_of([stay(0, 60, "zoo", [0], [0]), stay(65, 120, "park", [1], [0])])
  expect party_at(plan, 1, 79).adults == []
  expect party_at(plan, 1, 80).adults == [0]
}

test "an adult who is late for a journey misses all of it" {
  plan = plan_of([stay(0, 60, "zoo", [0], [0]), journey(79, 120, "park", "zoo", [1], [0])])
  expect party_at(plan, 1, 119).adults == []
}

test "a person comes from the entry that ends last, and not from the one that starts last" {
  plan = plan_of([
    stay(0, 60, "zoo", [], [0]),
    stay(10, 20, "park", [], [0]),
    stay(60, 90, "park", [], [0]),
  ])
  expect previous_entry(plan, 2, :adult(0)) == 0
  expect arrival(plan, 2, :adult(0)) == 80
}
