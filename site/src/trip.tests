import test_tabs { css }
import ./testing/pages { open_with, top_line }
import ./testing/trips { trip }

with test_tabs

// Each of these trips has just one thing wrong with it, so nothing else can hide its being dropped.
// `warned` names the adults whose sheets list it.
data Slip { lines: Str, title: Str, flag: Str, warned: Str }

const slips = [
  Slip {
    lines: "9-10 All except Flo at Zoo with all",
    title: "Unaccounted for",
    flag: "No line covers this time",
    warned: "",
  },
  Slip {
    lines: """
      Ratio at Zoo: none
      9-10 All at Zoo
      10-10:20 All to Park with Xan
      Travel Zoo to Park: 20 min
      """,
    title: "Too few adults",
    flag: "Needs 2 adults, has 1",
    warned: "Xan",
  },
  Slip {
    lines: "9-10 All at Zoo with Yas, Zed\n9-10 Bo at Zoo with Xan",
    title: "Two places at once",
    flag: "Bo: also at Zoo until 10:00",
    warned: "Xan Yas Zed",
  },
  Slip {
    lines: "9-10 All at Zoo with all\n9:30-10 Xan at Zoo",
    title: "Two places at once",
    flag: "Xan: also at Zoo until 10:00",
    warned: "Xan",
  },
  Slip {
    lines: """
      9-10 All at Zoo with Xan, Yas
      10-11 Owls at Park with Zed
      10-11 Bats at Zoo with Xan
      Travel Zoo to Park: 20 min
      """,
    title: "Can't get there in time",
    flag: "Owls can't reach Park until 10:20",
    warned: "Xan Yas Zed",
  },
  Slip {
    lines: """
      9-11 All at Zoo with Yas, Zed
      9-10 Xan at Zoo
      10:19-11 Xan at Park
      Travel Zoo to Park: 20 min
      """,
    title: "Can't get there in time",
    flag: "Xan can't reach Park until 10:20",
    warned: "Xan",
  },
  Slip {
    lines: "9-9:19 All from Zoo to Park with all\nTravel Zoo to Park: 20 min",
    title: "Journey too short",
    flag: "Takes 20 min, has 19 min",
    warned: "Xan Yas Zed",
  },
  Slip {
    lines: "9-10 All from Zoo to Pier with all",
    title: "No travel time",
    flag: "How long from Zoo to Pier?",
    warned: "Xan Yas Zed",
  },
  Slip {
    lines: "9-15 All at Zoo with Yas, Zed\n9-10 Xan at Pier\n14-15 Xan at Zoo",
    title: "No travel time",
    flag: "How long from Pier to Zoo?",
    warned: "Xan",
  },
  Slip {
    lines: "Role Medic: Xan\nCover: Medic\n9-10 Owls at Zoo with Xan\n9-10 Bats at Zoo with Zed",
    title: "No cover",
    flag: "Medic needed for Bats",
    warned: "Zed",
  },
]

test "any one problem is listed, underlined and marked" {
  set_time_limit(180s)
  tab = open_with("")
  for slip in slips {
    tab.type("Itinerary", trip(:two_groups, slip.lines))
    expect tab.texts(css(".checks h2, .checks strong")) == ["1 thing to fix", slip.title]
    expect tab.texts(css(".band.troubled .flag")) == [slip.flag]
    expect tab.count(css(".marker")) == 1
    expect (tab.count(css(".is-marked")) > 0) == (slip.title != "Unaccounted for")
  }
}

test "any one problem makes every sheet a draft, and is printed for the adults whom it concerns" {
  set_time_limit(180s)
  tab = open_with("")
  tab.click("Day sheets")
  for slip in slips {
    tab.type("Itinerary", trip(:two_groups, slip.lines))
    expect tab.count(css(".draft")) == 3
    for adult in ["Xan", "Yas", "Zed"] {
      expect tab.count(css(".sheet[aria-label^={adult}] .draft b"))
        == Int(slip.warned.contains(adult))
    }
  }
}

test "a line that isn't understood makes every sheet a draft" {
  tab = open_with(trip(:two_groups, "9-10 Everyone at Zoo with all\nLunch"))
  tab.click("Day sheets")
  expect tab.texts(css(".draft"))
    == List.filled(3, Text("Draft: the itinerary has 1 thing to fix."))
}

test "whatever there is to fix, a printed timeline begins by counting it" {
  set_time_limit(180s)
  tab = open_with("")
  for (lines, count) in [
    ("9-10 Owls at Zoo with all", "1 thing"),
    ("Monday\n9-10 All at Zoo with all\nTuesday", "1 thing"),
    ("9-10 All at Zoo with Xan\nLunch", "2 things"),
    ("15:30-6:00 All at Zoo with all", "1 thing"),
  ] {
    tab.type("Itinerary", trip(:two_groups, lines))
    tab.set_printing(true)
    expect top_line(tab) == "Draft: the itinerary has {count} to fix."
    tab.set_printing(false)
  }
}

const briefed = """
  8:00-8:30 Yan at School: briefing
  9:00-10:00 Owls at School with Yan
  10:00-10:30 Yan at School: debrief
  """

test "a briefing and a debrief are drawn and on the sheet, and leave no gap" {
  tab = open_with(trip(:one_group, briefed))
  expect tab.texts(css(".checks h2")) == ["All accounted for"]
  expect tab.texts(css(".band")) == [
    "School 08:00–08:30 Yan briefing",
    "3 School 09:00–10:00 Owls Yan",
    "School 10:00–10:30 Yan debrief",
  ]
  tab.click("Day sheets")
  expect tab.texts(css(".sheet li")) == [
    "08:00–08:30 School No children. You're the only adult. briefing 0",
    "08:30–09:00 Off duty",
    "09:00 Receive 3 children as the trip starts Ann, Bo, Cy",
    "09:00–10:00 School Owls. You're the only adult. 3",
    "10:00 Hand over 3 children as the trip ends Ann, Bo, Cy",
    "10:00–10:30 School No children. You're the only adult. debrief 0",
  ]
}

test "an adult still has to get from a briefing to the children in time" {
  lines = briefed.replace("School: briefing", "Depot: briefing")
  tab = open_with(trip(:one_group, "Travel Depot to School: 45 min\nMonday\n{lines}"))
  expect tab.texts(css(".checks h2, .checks strong, .checks small")) == [
    "2 things to fix",
    "Too few adults",
    "Monday, 09:00–09:15",
    "Can't get there in time",
    "Monday, 09:00–09:15",
  ]
}
