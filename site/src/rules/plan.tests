import ./samples { journey, plan_of, stay }

expect [0, 1, 8, 9, 16, 17].map(count => Ratio.one_to(8).adults_for(count)) == [0, 1, 1, 2, 2, 3]

test "a travel time holds both ways, unless the way back has its own" {
  var plan = plan_of([])
  expect plan.travel_time("zoo", "park") == 20
  expect plan.travel_time("pier", "pier") == 0
  expect plan.travel_time("zoo", "pier") is none

  plan.travel_times[("zoo", "park")] = 35
  expect plan.travel_time("zoo", "park") == 35 and plan.travel_time("park", "zoo") == 20
}

test "a place's ratio doesn't hold on the way there, on the way back or on a round trip" {
  var plan = plan_of([])
  plan.place_ratios["park"] = :exempt
  expect plan.ratio_for(stay(0, 9, "park", [], [])) == :exempt
  expect plan.ratio_for(stay(0, 9, "zoo", [], [])) == :one_to(2)
  expect plan.ratio_for(journey(0, 9, "zoo", "park", [], [])) == :one_to(2)
  expect plan.ratio_for(journey(0, 9, "park", "zoo", [], [])) == :one_to(2)
  expect plan.ratio_for(journey(0, 9, "park", "park", [], [])) == :one_to(2)
}

test "a trip ends with the line that ends last, and not the one that starts last" {
  plan = plan_of([stay(10, 90, "zoo", [], []), stay(20, 30, "zoo", [], [])])
  expect (plan.start(), plan.end()) == (10, 90)
}
