import ../report/trips { small_trip }
import ./reader { Reading, read_itinerary }

// The lines start at number 5.
fn reading_of(lines: Str) -> Reading {
  read_itinerary(small_trip("9:00-10:00 Owls at Lake with Yan\n{lines}"))
}

fn mistakes_in(lines: Str) -> List<(Int, Text, Text)> {
  reading_of(lines).mistakes.map(mistake => (mistake.line_number, mistake.words, mistake.message))
}

test "a Care line names its children as a Team line does, and keeps its whole note" {
  reading = reading_of("""
    Care Reds and cy: pills at 9:00, with water,
    CARE Everyone except Bo: hats
    Care Ann: inhaler
    Team Reds: Ann
    """)
  expect reading.mistakes == []
  expect reading.plan.care_notes.map(note => (note.children.keys(), note.text))
    == [([0, 2], "pills at 9:00, with water,"), ([0, 2], "hats"), ([0], "inhaler")]
}

test "a Care line needs children and a note" {
  expect mistakes_in("Care Anne: inhaler")
    == [(5, "Anne", "Nobody is called “Anne”. Check the spelling, or add them above.")]
  expect mistakes_in("Care Yan: inhaler")
    == [(5, "Yan", "Only children go here, and Yan is an adult.")]
  for line in [
    "Care Ann:", "Care: inhaler", "Care all adults: hats", "Care Ann, Yan: hats",
    "Care Ann except Ann: hats", "Care Ann inhaler",
  ] {
    expect (line, mistakes_in(line).map(mistake => mistake.0)) == (line, [5])
  }
}

test "a slip in one name doesn't cost the other children their note" {
  expect reading_of("Care Ann, Boo, Yan: hats").plan.care_notes.map(it => it.children.keys())
    == [[0]]
}
