import test_tabs { css, open_tab, role }
import ../testing/pages { open_with }
import ../testing/trips { trip }

with test_tabs

test "the example can be put right from its fixes alone" {
  tab = open_tab("/")
  tab.click("Fix: Tom can't reach Forest by 14:50. It's 25 min from Lake, leaving at 14:40.")
  tab.click("Swap Tom for Sam on line 41")
  expect tab.texts(css(".checks h2")) == ["1 thing to fix"]
  tab.click("Fix: Nothing is planned for Zain.")
  expect tab.texts(role(:menuitem)) == ["Add Zain on line 55", "Add a line for Zain at Hostel"]
  tab.click("Add Zain on line 55")
  expect tab.texts(css(".checks h2")) == ["All accounted for"]
}

test "a problem that has no fix says so" {
  tab = open_with(trip(:two_groups, """
    9-9:05 Everyone from Zoo to Park with all
    Travel Zoo to Park: 20 min
    """))
  tab.click(css(".checks li > .small"))
  tab.click("No simple fix. Show me where it is")
  expect tab.is_focused("Itinerary")
}

test "a fix can be undone, unless that would lose what's been typed since" {
  short = trip(:two_groups, "9-10 Everyone at Zoo with Xan")
  tab = open_with(short)
  tab.click(css(".checks li > .small"))
  expect tab.texts(role(:menuitem)) == ["Add Yas on line 1", "Add Zed on line 1"]
  tab.click("Add Zed on line 1")
  expect tab.texts(css(".checks h2")) == ["All accounted for"]
  tab.click("Undo")
  expect tab.value("Itinerary") == short

  tab.click(css(".checks li > .small"))
  tab.click("Add Yas on line 1")
  tab.press(":")
  tab.click("Undo")
  expect tab.value("Itinerary") == trip(:two_groups, "9-10 Everyone at Zoo with Xan, Yas:")
  expect tab.is_visible("That wasn't undone, because the text has changed since.")
}

test "a missing travel time is ready to be typed" {
  tab = open_with(trip(:two_groups, "9-10 Everyone from Zoo to Pier with all"))
  tab.click(css(".checks li > .small"))
  tab.click("Type the time from Zoo to Pier")
  for key in ["4", "5"] { tab.press(key) }
  expect tab.texts(css(".checks h2")) == ["All accounted for"]
}

test "a gap of more than a day doesn't read as one night" {
  tab = open_with(trip(:two_groups, """
    Monday
    20-21 All at Zoo with all
    Tuesday
    Wednesday
    8-9 All at Zoo with all
    """))
  expect tab.texts(css(".checks small")) == ["Monday, 21:00–08:00, 2 days later"]
  expect tab.texts(css(".gap .when")) == ["21:00–08:00, 2 days later"]
}

test "a flood of problems is counted in full, but only the first are listed" {
  // Twelve lines at once make 66 pairs that clash.
  tab = open_with(trip(:two_groups, "9-10 Everyone at Zoo with all\n".repeat(12)))
  expect tab.texts(css(".checks h2, .checks p")) == ["66 things to fix", "And 16 more after these."]
  expect tab.count(css(".checks li")) == 50
}

test "every line that isn't understood is listed" {
  tab = open_with(trip(:two_groups, "Lunch\n9-10 Everyone at Zoo with all\nTea"))
  expect tab.texts(css(".checks small")) == ["Line 1", "Line 3"]
}

test "a misspelled way back is flagged, and so is a group with no children" {
  set_time_limit(180s)
  misspelled = """
    Travel Hut to Lake: 20 min
    Travel Lake to Hutt: 50 min
    9:00-9:20 Owls from Hut to Lake with Yan
    9:20-9:40 Owls from Lake to Hut with Yan
    """
  tab = open_with(trip(:one_group, misspelled))
  expect tab.texts(css(".checks h2, .checks li")) == [
    "1 thing to fix",
    "Check this line Line 2 No timed line is at, from or to “Hutt”, so this travel time isn't used.",
  ]

  corrected = misspelled.replace("Hutt", "Hut")
  tab.type("Itinerary", trip(:one_group, corrected))
  expect tab.texts(css(".checks h2, .checks .plain > span"))
    == ["1 thing to fix", "Lake to Hut takes 50 min, but this journey has 20 min."]

  tab.type("Itinerary", trip(:one_group, "{corrected}\nGroup Foxes:"))
  expect tab.texts(css(".checks h2, .checks li:first-child")) == [
    "2 things to fix",
    "Check this line Line 5 “Foxes” has no children. Name them, or write a head count as “8 children”.",
  ]
}

test "a last day with no lines is flagged, unless a night runs into it" {
  set_time_limit(120s)
  tab = open_with(trip(:one_group, "Monday\n10:00-21:00 Owls at Hostel with Yan\nTuesday"))
  expect tab.texts(css(".checks h2, .checks li")) == [
    "1 thing to fix",
    "Check this line Line 3 Nothing is planned for this day. Add its lines, or take out its heading.",
  ]
  tab.type("Itinerary", trip(:one_group, "Monday\n21:00-07:00 Owls at Hostel with Yan\nTuesday"))
  expect tab.texts(css(".checks h2")) == ["All accounted for"]
}

test "a missing driver can be added, and their sheet then has their roles and the journey" {
  tab = open_with(trip(:one_group, """
    Travel Hut to Lake: 20 min
    Role Driver: Wes
    Role Lifeguard: Wes
    Cover by minibus: Driver
    Cover at Lake: Lifeguard
    Monday
    9:00-9:20 Owls from Hut to Lake by minibus with Yan
    9:20-10:00 Owls at Lake with Yan, Wes
    """))
  expect tab.texts(css(".checks h2, .checks li > .plain"))
    == ["1 thing to fix", "No cover Monday, 09:00–09:20 Driver needed for Owls on the way to Lake."]
  tab.click("Fix: Driver needed for Owls on the way to Lake.")
  expect tab.texts(role(:menuitem)) == ["Add Wes on line 7"]
  tab.click("Add Wes on line 7")
  expect tab.texts(css(".checks h2")) == ["All accounted for"]
  tab.click("Day sheets")
  tab.click("Wes")
  expect tab.texts(css(".roles, .step-duty strong"))
    == ["Driver, Lifeguard", "Hut to Lake by minibus", "Lake"]
}

test "an “except” after a place or a transport is flagged, and one after the names is read" {
  set_time_limit(120s)
  (travel, journey) = ("Travel Hut to Lake: 20 min", "from Hut to Lake")
  tab = open_with("")
  for words in ["by bus except Ann with Yan", "with all by bus except Wes", "except Ann with Yan"] {
    tab.type("Itinerary", trip(:one_group, "{travel}\n9-10 Owls {journey} {words}"))
    expect tab.texts(css(".checks h2, .checks li")) == [
      "1 thing to fix",
      "Check this line Line 2 An “except” goes straight after the names, as in “Foxes except Ben to Lake”.",
    ]
  }

  tab.type("Itinerary", trip(:one_group, """
    {travel}
    9-10 Owls except Ann {journey} by bus with all except Wes
    """))
  expect tab.texts(css(".checks h2, .checks .plain > span"))
    == ["1 thing to fix", "Nothing is planned for Ann."]
}

test "a name that may be many people is flagged, and a head count is still counted" {
  set_time_limit(120s)
  stay = "9-10 Everyone at Hut with Yan"
  tab = open_with("")
  for line in [
    "Group Bats: Di\tEd\tFlo",
    "Group Bats: twelve boys, ten girls",
    "Group Bats: about 30 kids",
    "Adults: two parents",
  ] {
    tab.type("Itinerary", trip(:one_group, "{stay}\n{line}"))
    expect (line, Set.of(tab.texts(css(".checks small"))).keys()) == (line, ["Line 2"])
  }

  tab.type("Itinerary", trip(:one_group, "{stay}\nGroup Bats:\tDi,\tEd Boys"))
  expect tab.texts(css(".checks h2, .totals")) == ["All accounted for", "5 children, 3 adults, 1:8"]
  tab.type("Itinerary", trip(:one_group, "{stay}\nGroup Bats: 12 boys, 10 girls"))
  expect tab.texts(css(".checks h2, .checks .plain > span"))
    == ["1 thing to fix", "25 children at Hut with only Yan. That needs 4 adults."]
}
