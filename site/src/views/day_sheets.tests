import test_tabs { BrowserTab, css, open_tab }
import ../testing/pages { open_with }
import ../testing/trips { trip }

with test_tabs

const two_days = """
  Trip: Sleepover
  Monday
  18-19 Everyone at Zoo with Xan, Yas: supper
  19-08 Owls at Zoo with Xan
  - Ann sleepwalks.
  19-08 Bats at Zoo with Zed
  Tuesday
  8-9 Everyone at Zoo with Yas, Zed
  """

test "an adult's sheets have their times, head counts and hand-overs" {
  tab = open_with(trip(:two_groups, two_days))
  tab.click("Day sheets")
  expect tab.count(css(".sheet")) == 6
  tab.click("Xan")
  expect tab.texts(css(".sheet header")) == ["Xan Monday Sleepover", "Xan Tuesday Sleepover"]
  expect tab.texts(css(".sheet li")) == [
    "18:00 Receive 6 children as the trip starts Ann, Bo, Cy, Di, Ed, Flo",
    "18:00–19:00 Zoo Everyone. With Yas. supper 6",
    "19:00 Hand over 3 children to Zed Di, Ed, Flo",
    "19:00–08:00 next day Zoo Owls. You're the only adult. Ann sleepwalks. 3",
    "Until 08:00 Zoo Owls. You're the only adult. Ann sleepwalks. 3",
    "08:00 Hand over 3 children to Yas and Zed Ann, Bo, Cy",
  ]
  expect tab.count(css(".draft")) == 0
}

test "every sheet of an unsound plan is a draft, and lists its own adult's problems" {
  tab = open_with(trip(:two_groups, "9-10 Everyone at Zoo with Xan"))
  tab.click("Day sheets")
  expect tab.texts(css(".draft")) == [
    "Draft: the itinerary has 1 thing to fix. 09:00–10:00 6 children at Zoo with only Xan. That needs 2 adults.",
    "Draft: the itinerary has 1 thing to fix.",
    "Draft: the itinerary has 1 thing to fix.",
  ]
  expect tab.count(css(".sheet"), showing: "No duties on this day.") == 2
}

test "the chosen adult stays chosen as the text changes, until they're gone" {
  tab = open_with("Adults: Xan, Yas\n9-10 Xan, Yas at Zoo")
  tab.click("Day sheets")
  tab.click("Yas")
  tab.type("Itinerary", "Adults: Al, Xan, Yas\n9-10 Xan, Yas at Zoo")
  expect tab.texts(css(".sheet h2")) == ["Yas"]
  tab.type("Itinerary", "Adults: Al, Xan\n9-10 Xan at Zoo")
  expect tab.texts(css(".sheet h2")) == ["Al", "Xan"]
  tab.type("Itinerary", "")
  expect tab.is_visible("No sheets yet") and tab.is_disabled("Print")
}

test "a printout has every sheet in full, and nothing else" {
  tab = open_with(trip(:two_groups, two_days))
  tab.click("Day sheets")
  tab.set_printing(true)
  expect not tab.is_visible("Itinerary") and not tab.is_visible("Print")
  expect not tab.is_visible("All adults")
  last = tab.bounding_boxes(css(".sheet"))[5]
  page = tab.bounding_box(css(".app"))
  expect last.y + last.height <= page.y + page.height and last.width == page.width
}

test "a problem is on its own day's sheet, and a hand-over to nobody stands out" {
  tab = open_with(trip(:two_groups, """
    Monday
    21-8 Everyone at Zoo with all
    Tuesday
    8-9 Bats, Ann at Zoo with Xan
    """))
  tab.click("Day sheets")
  tab.click("Xan")
  expect tab.texts(css(".draft")).map(warning => warning.contains("only Xan")) == [false, true]
  expect tab.texts(css(".unsafe")) == ["08:00 Nobody is there to take 2 children Bo, Cy"]
}

test "a night with too few adults is on the sheets of both its days, and no others" {
  tab = open_with(trip(:two_groups, """
    Monday
    21-8 Everyone at Zoo with Xan
    Tuesday
    8-24 Everyone at Zoo with all
    Wednesday
    0-9 Everyone at Zoo with all
    """))
  tab.click("Day sheets")
  tab.click("Xan")
  expect tab.texts(css(".draft")).map(it => it.contains("only Xan")) == [true, true, false]
}

test "a problem after the last midnight is on the last day's sheet" {
  tab = open_with(trip(:two_groups, """
    20-2 Everyone at Zoo with Xan, Yas
    21-8 Everyone at Zoo with Zed
    """))
  tab.click("Day sheets")
  tab.click("Zed")
  expect tab.texts(css(".draft")) == [
    "Draft: the itinerary has 2 things to fix. 21:00–02:00 Everyone can't be both at Zoo (line 1) and at Zoo (line 2). 02:00–08:00 6 children at Zoo with only Zed. That needs 2 adults.",
  ]
}

test "time off that lasts beyond the next day says so" {
  tab = open_with(trip(:two_groups, """
    Monday
    9-10 Xan at Zoo
    9-10 Yas at Zoo
    Tuesday
    8-9 Yas at Zoo
    Wednesday
    8-9 Xan at Zoo
    """))
  tab.click("Day sheets")
  expect tab.texts(css(".step-rest time")) == ["10:00–08:00, 2 days later", "10:00–08:00 next day"]
}

test "a sheet has every warning, note and travel time, and marks children who come from nobody" {
  tab = open_with(trip(:two_groups, """
    9-10 Xan at Park
    10:10-11 Everyone at Zoo with Xan: lions
    - Ann has an inhaler.
    Travel Zoo to Park: 20 min
    """))
  tab.click("Day sheets")
  tab.click("Xan")
  expect tab.texts(css(".draft p")) == [
    "Draft: the itinerary has 3 things to fix.",
    "10:10–10:20 6 children at Zoo with no adult. That needs 2 adults.",
    "10:10–10:20 Xan can't reach Zoo by 10:10. It's 20 min from Park, leaving at 10:00.",
    "10:20–11:00 6 children at Zoo with only Xan. That needs 2 adults.",
  ]
  expect tab.texts(css(".step-travel"))
    == ["10:00–10:20 Make your own way from Park to Zoo It takes 20 min."]
  expect tab.texts(css(".unsafe strong")) == ["Receive 6 children from nobody"]
  expect tab.texts(css(".note")) == ["lions", "Ann has an inhaler."]
}

const one_to_fix = "Draft: the itinerary has 1 thing to fix."

fn draft_of(tab: BrowserTab, adult: Str) -> List<Text> {
  tab.texts(css(".sheet[aria-label^={adult}] .draft p"))
}

test "children who can't arrive in time are on the sheets of their giver and their taker" {
  tab = open_with(trip(:one_group, """
    Group Bats: Di
    Travel Museum to Park: 20 min
    9:00-10:00 Owls at Museum with Yan
    10:00-11:00 Owls at Park with Zed
    9:00-11:00 Bats at Museum with Wes
    """))
  tab.click("Day sheets")
  late = "10:00–10:20 Owls can't reach Park by 10:00. It's 20 min from Museum, leaving at 10:00."
  expect draft_of(tab, "Yan") == [one_to_fix, late]
  expect draft_of(tab, "Zed") == [one_to_fix, late]
  expect draft_of(tab, "Wes") == [one_to_fix]
}

test "a gap is on the sheets of the adults on either side of it, and not of a later one" {
  tab = open_with(trip(:one_group, """
    9:00-10:00 Owls at Museum with Yan
    10:30-11:00 Owls at Museum with Zed
    11:00-12:00 Owls at Museum with Wes
    """))
  tab.click("Day sheets")
  gap = "10:00–10:30 Nothing is planned for Owls."
  expect draft_of(tab, "Yan") == [one_to_fix, gap]
  expect draft_of(tab, "Zed") == [one_to_fix, gap]
  expect draft_of(tab, "Wes") == [one_to_fix]
}

test "a child's clash is on the sheets of both lines' adults" {
  tab = open_with(trip(:one_group, """
    9:00-11:00 Owls at Museum with Yan
    10:00-10:30 Ann at Museum with Zed
    """))
  tab.click("Day sheets")
  clash = "10:00–10:30 Ann can't be both at Museum (line 1) and at Museum (line 2)."
  expect draft_of(tab, "Yan") == [one_to_fix, clash]
  expect draft_of(tab, "Zed") == [one_to_fix, clash]
}

fn care_box_of(tab: BrowserTab, sheet: Str) -> List<Text> {
  tab.texts(css(".sheet[aria-label='{sheet}'] .care-box > *"))
}

const cared_for = """
  Group Bats: Di, Ed
  Care Ann: inhaler
  Care Bo, Di: no nuts
  Monday
  9:00-10:00 Owls at Hut with Yan
  10:00-11:00 Owls at Hut with Zed
  9:00-11:00 Bats at Hut with Wes
  """

test "care notes follow their children from one adult to the next" {
  tab = open_with(trip(:one_group, cared_for))
  expect tab.texts(css(".checks h2")) == ["All accounted for"]
  tab.click("Day sheets")
  expect care_box_of(tab, "Yan, Monday") == ["Care", "Ann: inhaler", "Bo: no nuts"]
  expect care_box_of(tab, "Zed, Monday") == ["Care", "Ann: inhaler", "Bo: no nuts"]
  expect care_box_of(tab, "Wes, Monday") == ["Care", "Di: no nuts"]
  expect tab.count(css(".care-box + ol")) == 3
  expect tab.texts(css(".sheet li:has(.care)")) == [
    "09:00 Receive 3 children as the trip starts Ann, Bo, Cy Ann: inhaler Bo: no nuts",
    "10:00 Hand over 3 children to Zed Ann, Bo, Cy Ann: inhaler Bo: no nuts",
    "10:00 Receive 3 children from Yan Ann, Bo, Cy Ann: inhaler Bo: no nuts",
    "11:00 Hand over 3 children as the trip ends Ann, Bo, Cy Ann: inhaler Bo: no nuts",
    "09:00 Receive 2 children as the trip starts Di, Ed Di: no nuts",
    "11:00 Hand over 2 children as the trip ends Di, Ed Di: no nuts",
  ]
}

test "the timeline has no care notes, on screen or on paper" {
  tab = open_with(trip(:one_group, cared_for))
  on_screen = tab.texts(css(".open-tab")).join(" ")
  tab.set_printing(true)
  for shown in [on_screen, tab.screen()] {
    expect shown.contains("Owls") and not shown.contains("inhaler") and not shown.contains("nuts")
  }
}

test "a night's care notes are on both of its sheets, and on no sheet without the child" {
  tab = open_with(trip(:one_group, """
    Care Ann: inhaler
    Monday
    21:00-07:00 Owls at Hut with Yan
    Tuesday
    07:00-09:00 Owls at Hut with Zed
    """))
  tab.click("Day sheets")
  for sheet in ["Yan, Monday", "Yan, Tuesday", "Zed, Tuesday"] {
    expect care_box_of(tab, sheet) == ["Care", "Ann: inhaler"]
  }

  expect (tab.count(css(".sheet")), tab.count(css(".care-box"))) == (6, 3)
}

test "each sheet gives its own adult's roles" {
  tab = open_with(trip(:one_group, """
    Role Cook: Wes, Yan
    Role Driver: Wes
    Monday
    9-10 Owls at Hut with Yan
    """))
  tab.click("Day sheets")
  expect tab.texts(css(".sheet header"))
    == ["Yan Cook Monday", "Zed Monday", "Wes Cook, Driver Monday"]
}

test "an adult who is needed is warned, but doesn't get the notes of a child whom they never have" {
  tab = open_with(trip(:one_group, """
    Cover for Ann: Zed
    Care Ann: inhaler
    Ratio at Home: none
    Travel Hut to Home: 30 min
    Monday
    9:00-10:00 Owls at Hut with Yan
    10:30-11:00 Owls at Home
    """))
  tab.click("Day sheets")
  (two_to_fix, needed) =
    ("Draft: the itinerary has 2 things to fix.", "09:00–10:00 Zed needed for Ann at Hut.")
  expect draft_of(tab, "Yan") == [two_to_fix, needed, "10:00–10:30 Nothing is planned for Owls."]
  expect draft_of(tab, "Zed") == [two_to_fix, needed]
  expect draft_of(tab, "Wes") == [two_to_fix]
  expect care_box_of(tab, "Yan, Monday") == ["Care", "Ann: inhaler"]
  expect tab.count(css(".care-box")) == 1
}

test "in the example, Mr Hale is told where to meet, and of Elsie's inhaler" {
  tab = open_tab("/")
  tab.click("Day sheets")
  tab.click("Mr Hale")
  expect tab.texts(css(".step-duty strong"))[0] == "School to Hostel by coach"
  expect tab.texts(css(".roles"))[0] == "Lifeguard, Driver"
  expect care_box_of(tab, "Mr Hale, Monday 14 June")
    == ["Care", "Elsie: inhaler in the red bag", "Kofi, Uma: no nuts"]
}
