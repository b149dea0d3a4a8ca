import ./samples { plan_of, stay }

fn sizes(braid: Braid, flows: [Share]) -> List<(Int?, Int)> {
  flows.map(share => (braid.bands[share.band].party.entry, share.children.size))
}

test "a split and a merge both account for a child who was forgotten in between" {
  braid = Braid(plan_of([
    stay(0, 30, "zoo", [0, 1, 2, 3], []),
    stay(30, 60, "zoo", [0, 2], []),
    stay(30, 60, "zoo", [1], []),
    stay(60, 90, "zoo", [0, 1, 2, 3], []),
  ]))
  first = braid.bands.find_where(band => band.party.entry == 0) else panic("entry 0 has a band")
  last = braid.bands.size - 1
  expect sizes(braid, outflows(braid, first)) == [(none, 1), (1, 2), (2, 1)]
  expect sizes(braid, inflows(braid, last)) == [(none, 1), (1, 2), (2, 1)]
  expect inflows(braid, first) == [] and outflows(braid, last) == []
}
