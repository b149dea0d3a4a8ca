import ../rules/plan { Need }
import ../testing/trips { flagged_lines, mistakes_in, trip }
import ./reader { read_itinerary }

test "a Care line names its children as a Team line does, and keeps its whole note" {
  reading = read_itinerary(trip(:one_group, """
    Care Reds and cy: pills at 9:00, with water,
    CARE Everyone except Bo: hats
    Care Ann: inhaler
    Team Reds: Ann
    """))
  expect reading.mistakes == []
  expect reading.plan.care_notes.map(note => (note.children.keys(), note.text))
    == [([0, 2], "pills at 9:00, with water,"), ([0, 2], "hats"), ([0], "inhaler")]
}

test "a Care line needs children and a note" {
  expect mistakes_in(trip(:one_group, "Care Anne: inhaler"))
    == [(1, "Anne", "Nobody is called “Anne”. Check the spelling, or add them above.")]
  expect mistakes_in(trip(:one_group, "Care Yan: inhaler"))
    == [(1, "Yan", "Only children go here, and Yan is an adult.")]
  for line in [
    "Care Ann:", "Care: inhaler", "Care all adults: hats", "Care Ann, Yan: hats",
    "Care Ann except Ann: hats", "Care Ann inhaler",
  ] {
    expect (line, flagged_lines(trip(:one_group, line))) == (line, [1])
  }
}

test "a slip in one name doesn't cost the other children their note" {
  plan = read_itinerary(trip(:one_group, "Care Ann, Boo, Yan: hats")).plan
  expect plan.care_notes.map(it => it.children.keys()) == [[0]]
}

test "a second line adds to a role, and an adult may have several" {
  reading = read_itinerary(trip(:one_group, """
    Role First aider: all except Yan,
    Wes
    Role Driver: Zed and Al
    Role first AIDER: Al
    Adults: Al
    """))
  expect reading.mistakes == []
  expect reading.plan.adults == ["Al", "Yan", "Zed", "Wes"]
  expect [0, 1, 2, 3].map(adult => reading.plan.roles_of(adult).join(", "))
    == ["First aider, Driver", "", "First aider, Driver", ""]
}

test "a Role line needs adults, and a name that's free and can be used" {
  expect mistakes_in(trip(:one_group, "Role Driver: Ann"))
    == [(1, "Ann", "Only adults go here, and Ann is a child.")]
  for line in [
    "Role Driver:", "Role Driver: Owls", "Role Driver: Yann", "Role: Yan", "Role Owls: Yan",
    "Role Zed: Yan", "Role All: Yan", "Role Cook and driver: Yan", "Role Cook at camp: Yan",
    "Role Reds: Yan\nTeam Reds: Ann", "Role Bats: Yan\nGroup Bats: Di",
    "Role Driver:\nRole Driver: Yan",
  ] {
    expect (line, flagged_lines(trip(:one_group, line))) == (line, [1])
  }
}

test "a role doesn't stand for its adults in other lines" {
  for line in ["10-11 Owls at Lake with Cook", "Role Driver: Cook", "Care Cook: hats"] {
    expect mistakes_in(trip(:one_group, "Role Cook: Yan\n{line}"))
      == [(2, "Cook", "“Cook” is a role, which only a Cover line can ask for.")]
  }
}

test "a Cover line is for all children, some, a place or a transport" {
  reading = read_itinerary(trip(:one_group, """
    Cover: first aider and Zed,
    the First Aider
    Cover for Owls except Bo: Role First aider
    Cover at the HUT: all
    Cover by the Minibus: Wes
    10-11 Owls from Lake to Hut by minibus with Yan
    11-12 Yan at Hut
    Role First aider: Yan
    """))
  expect reading.mistakes == []
  minibus = Transport { vehicle: "minibus" }
  expect reading.plan.covers.map(cover => cover.scope)
    == [:all_children, :children(Set.of([0, 2])), :stays_at("Hut"), :journeys_by([minibus])]
  needs: List<List<Need>> = [
    [:role("First aider"), :adult(1)],
    [:role("First aider")],
    [:adult(0), :adult(1), :adult(2)],
    [:adult(2)],
  ]
  expect reading.plan.covers.map(cover => cover.needs.keys()) == needs
}

test "any one slip in a Care, Role or Cover line is flagged once, on its own line" {
  sound = "9:00-10:00 Owls at Lake with Yan\nRole Lifeguard: Yan"
  expect flagged_lines(trip(:one_group, sound)) == []
  for line in [
    "Care Anne: inhaler", "Care Yan: inhaler", "Care Ann:", "Role Driver:", "Role Driver: Ann",
    "Role Owls: Yan", "Cover: Lifegard", "Cover: Ann", "Cover at Lak: Lifeguard",
    "Cover by minibus: Lifeguard", "Cover:", "Cover: ,", "Cover: Owls", "Cover for Yan: Zed",
    "Cover for Anne: Zed", "Cover for: Zed", "Cover at: Zed", "Cover by: Zed", "Cover Lake: Zed",
    "Cover for Ann at Lake: Zed", "Cover at Lake for Ann: Zed", "Cover: all except Zed",
  ] {
    expect (line, flagged_lines(trip(:one_group, "{sound}\n{line}"))) == (line, [3])
  }
}

test "a place that's only traveled to has no cover, and nor has a transport that's only on a stay" {
  expect mistakes_in(trip(:one_group, "Cover at Hut: Yan\n10-11 Owls from Lake to Hut"))
    == [(1, "Hut", "No line stays at “Hut”, so this cover isn't used.")]
  expect mistakes_in(trip(:one_group, "Cover by bus: Yan\n10-11 Owls by bus at Lake"))
    == [(1, "bus", "No journey is “by bus”, so this cover isn't used.")]
}
