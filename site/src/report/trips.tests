// Itineraries for tests.
import ../reading/reader { read_itinerary }
import ../rules/braid { Braid }

pub const example: Str = embed "../example.txt"

pub const heading = """
  Adults: Xan, Yas, Zed
  Group Owls: Ann, Bo, Cy
  Group Bats: Di, Ed, Flo
  Team Divers: Bo, Di
  Ratio: 1:3
  Travel Zoo to Park: 20 min
  Monday
  """

// The lines go below the heading, and so start at number 8.
pub fn trip(lines: Str) -> Text { "{heading}\n{lines}" }

// A trip with one group and no travel times, whose lines start at number 4.
pub fn small_trip(lines: Str) -> Text {
  "Adults: Yan, Zed, Wes\nGroup Owls: Ann, Bo, Cy\nMonday\n{lines}"
}

pub fn braid_of(text: Str) -> Braid {
  reading = read_itinerary(text)
  expect reading.mistakes == []
  Braid(reading.plan)
}
