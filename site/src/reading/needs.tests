import ../report/trips { small_trip }
import ./reader { Reading, read_itinerary }

// The lines start at number 5.
fn reading_of(lines: Str) -> Reading {
  read_itinerary(small_trip("9:00-10:00 Owls at Lake with Yan\n{lines}"))
}

fn mistakes_in(lines: Str) -> List<(Int, Text, Text)> {
  reading_of(lines).mistakes.map(mistake => (mistake.line_number, mistake.words, mistake.message))
}

test "a Care line names its children as a Team line does, and keeps its whole note" {
  reading = reading_of("""
    Care Reds and cy: pills at 9:00, with water,
    CARE Everyone except Bo: hats
    Care Ann: inhaler
    Team Reds: Ann
    """)
  expect reading.mistakes == []
  expect reading.plan.care_notes.map(note => (note.children.keys(), note.text))
    == [([0, 2], "pills at 9:00, with water,"), ([0, 2], "hats"), ([0], "inhaler")]
}

test "a Care line needs children and a note" {
  expect mistakes_in("Care Anne: inhaler")
    == [(5, "Anne", "Nobody is called “Anne”. Check the spelling, or add them above.")]
  expect mistakes_in("Care Yan: inhaler")
    == [(5, "Yan", "Only children go here, and Yan is an adult.")]
  for line in [
    "Care Ann:", "Care: inhaler", "Care all adults: hats", "Care Ann, Yan: hats",
    "Care Ann except Ann: hats", "Care Ann inhaler",
  ] {
    expect (line, mistakes_in(line).map(mistake => mistake.0)) == (line, [5])
  }
}

test "a slip in one name doesn't cost the other children their note" {
  expect reading_of("Care Ann, Boo, Yan: hats").plan.care_notes.map(it => it.children.keys())
    == [[0]]
}

test "a second line adds to a role, and an adult may have several" {
  reading = reading_of("""
    Role First aider: all except Yan,
    Wes
    Role Driver: Zed and Al
    Role first AIDER: Al
    Adults: Al
    """)
  expect reading.mistakes == []
  expect [0, 1, 2, 3].map(adult => reading.plan.roles_of(adult).join(", "))
    == ["", "First aider, Driver", "", "First aider, Driver"]
}

test "a Role line needs adults, and a name that's free and can be used" {
  expect mistakes_in("Role Driver: Ann") == [(5, "Ann", "Only adults go here, and Ann is a child.")]
  for line in [
    "Role Driver:", "Role Driver: Owls", "Role Driver: Yann", "Role: Yan", "Role Owls: Yan",
    "Role Zed: Yan", "Role All: Yan", "Role Cook and driver: Yan", "Role Cook at camp: Yan",
    "Role Reds: Yan\nTeam Reds: Ann", "Role Bats: Yan\nGroup Bats: Di",
    "Role Driver:\nRole Driver: Yan",
  ] {
    expect (line, mistakes_in(line).map(mistake => mistake.0)) == (line, [5])
  }
}

test "a role doesn't stand for its adults in other lines" {
  for line in ["10-11 Owls at Lake with Cook", "Role Driver: Cook", "Care Cook: hats"] {
    expect mistakes_in("Role Cook: Yan\n{line}")
      == [(6, "Cook", "“Cook” is a role, which only a Cover line can ask for.")]
  }
}
