import ../reading/reader { read_itinerary }

test "the guide's samples can all be read" {
  reading = read_itinerary(topics.map(topic => Text(topic.sample)).join("\n"))
  expect reading.mistakes == []
  expect (reading.plan.children.size, reading.plan.entries.size) == (11, 6)
  expect reading.plan.absent.keys() == ["Ben", "Ravi"]
  expect (reading.plan.care_notes.size, reading.plan.roles.size, reading.plan.covers.size)
    == (2, 3, 4)
}
