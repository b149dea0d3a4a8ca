test "a line is put together again with its own times and note, and its clauses in order" {
  line = TimedLine("9am to 10am: Owls with Zed at Hut.: maps: north")
  expect (line.span.start, line.span.end, line.clauses.who) == (540, 600, "Owls")
  expect line.typed() == "9am to 10am Owls with Zed at Hut.: maps: north"
}

expect TimedLine("9-10 Owls at Hut").typed() == "9-10 Owls at Hut"
expect TimedLine("9-10 Owls at Hut:").typed() == "9-10 Owls at Hut:"
