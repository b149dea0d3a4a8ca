// Itineraries for tests.
import ../reading/reader { read_itinerary }
import ../rules/braid { Braid }
import ./generated { Absentee, Trip }

pub const example: Str = embed "../example.txt"

// Who is on a test's trip.
pub type Cast = one_group | two_groups

const one_group = """
  Adults: Yan, Zed, Wes
  Group Owls: Ann, Bo, Cy
  """

const two_groups = """
  Adults: Xan, Yas, Zed
  Group Owls: Ann, Bo, Cy
  Group Bats: Di, Ed, Flo
  Team Divers: Bo, Di
  Ratio: 1:3
  """

// The people are listed last, so that a test's own lines are numbered from 1.
pub fn trip(cast: Cast, lines: Str) -> Text {
  match cast {
    :one_group => "{lines}\n{one_group}"
    :two_groups => "{lines}\n{two_groups}"
  }
}

// Each mistake's line number, words and message.
pub fn mistakes_in(text: Str) -> List<(Int, Text, Text)> {
  read_itinerary(text).mistakes.map(it => (it.line_number, it.words, it.message))
}

// Each mistake's line number.
pub fn flagged_lines(text: Str) -> List<Int> { mistakes_in(text).map(mistake => mistake.0) }

// `flagged` has the lines that should be mistakes.
pub fn braid_of(text: Str, flagged: [Text] = []) -> Braid {
  reading = read_itinerary(text)
  lines = text.lines()
  expect reading.mistakes.map(mistake => Text(lines[mistake.line_number - 1])) == flagged
  Braid(reading.plan)
}

// An absence changes nothing about which lines are flagged.
pub fn braid_for(generated: Trip, absent: [Absentee] = []) -> Braid {
  braid_of(generated.typed(absent: absent), flagged: generated.unused_lines())
}
