import ./samples { plan_of, stay }

fn outline(plan: Plan) -> List<(Int?, Int, Int, List<Int>, List<Int>)> {
  Braid(plan).bands.filter(band => not band.is_empty()).map(band => {
    (band.party.entry, band.start, band.end, band.party.children, band.party.adults)
  })
}

expect Braid(plan_of([])).bands == []

test "a band isn't cut by what happens to other groups" {
  plan = plan_of([
    stay(0, 90, "zoo", [0, 1], [0]),
    stay(0, 30, "zoo", [2, 3], [1]),
    stay(30, 90, "zoo", [2, 3], [2]),
  ])
  expect outline(plan)
    == [(0, 0, 90, [0, 1], [0]), (1, 0, 30, [2, 3], [1]), (2, 30, 90, [2, 3], [2])]
}

test "a band is cut where a late adult arrives, and forgotten children get one of their own" {
  plan = plan_of([stay(0, 60, "zoo", [0, 1, 2, 3], [0]), stay(60, 120, "park", [0, 1, 2], [0])])
  expect outline(plan) == [
    (none, 60, 120, [3], []),
    (0, 0, 60, [0, 1, 2, 3], [0]),
    (1, 60, 80, [0, 1, 2], []),
    (1, 80, 120, [0, 1, 2], [0]),
  ]
}
