// Whole itineraries, each of which has several rules at once, and what the page says of them.
import test_tabs { BrowserTab, css, open_tab, role }
import ./testing/pages { open_with }

with test_tabs

// The verdict, and then each thing to fix.
fn checks(tab: BrowserTab) -> List<Text> { tab.texts(css(".checks h2, .checks li > .plain")) }

test "“Title”, “Staff” and “Adult” are other words for “Trip” and “Adults”" {
  tab = open_with("""
    Adults: Yan, Zed, Wes
    Group Owls: Ann, Bo, Cy
    Title: Hut day
    Staff: Al
    Adult: Una
    Monday
    9-10 Owls at Hut with all
    """)
  expect checks(tab) == ["All accounted for"]
  expect tab.texts(css(".overview h2, .totals")) == ["Hut day", "3 children, 5 adults, 1:8"]
}

test "a slip in a team's second line is flagged on its first, and one in a group's where it is" {
  tab = open_with("""
    Adults: Yan, Zed, Wes
    Group Owls: Ann, Bo, Cy
    Team Reds: Ann,
    Boo
    Group Bats: Di,
    Ann
    Monday
    9-10 Everyone at Hut with Yan
    """)
  expect checks(tab) == [
    "2 things to fix",
    "Check this line Line 3 Nobody is called “Boo”. Check the spelling, or add them above.",
    "Check this line Line 6 The name “Ann” is taken. Add an initial to tell them apart.",
  ]
  expect tab.texts(css(".heads")) == ["4"]
}

test "a line's stray “except” is listed first, then its unknown names, and then its problems" {
  tab = open_with("""
    Adults: Yan, Zed, Wes
    Group Owls: Ann, Bo, Cy
    Monday
    9-10 Owls, Kat at Hut except Ann with Yann
    """)
  expect tab.texts(css(".checks h2, .checks .plain > span")) == [
    "4 things to fix",
    "An “except” goes straight after the names, as in “Foxes except Ben to Lake”.",
    "Nobody is called “Kat”. Check the spelling, or add them above.",
    "Nobody is called “Yann”. Check the spelling, or add them above.",
    "3 children at Hut with no adult. That needs 1 adult.",
  ]
}

test "a transport is shown as its own line spells it, and has the cover of any spelling" {
  tab = open_with("""
    Adults: Yan, Zed, Wes
    Group Owls: Ann, Bo, Cy
    Travel Hut to Lake: 20 min
    Cover by RIVER: Zed
    Monday
    9-10 Owls walk from Hut to Lake by the River. with Yan
    """)
  expect tab.texts(css(".band i")) == ["on foot by the River"]
  expect tab.texts(css(".checks h2, .checks .plain > span"))
    == ["1 thing to fix", "Zed needed for Owls on the way to Lake."]
}

test "a line that loses everybody still names its team" {
  set_time_limit(120s)
  text = """
    Adults: Yan, Zed, Wes
    Group Owls: Ann, Bo, Cy
    Group Bats: Di, Ed
    Team Reds: Ann, Di
    Absent: Ed, Wes
    Monday
    8-9 Bats except Reds at Hut with Wes
    9-10 Ann, Di at Hut with Yan
    9-10 Bo, Cy at Lake with Zed
    """
  tab = open_with(text)
  expect checks(tab) == ["All accounted for"] and tab.count(css(".band")) == 2
  expect tab.texts(css(".band .who")) == ["Reds", "Bo and Cy"]
  tab.type("Itinerary", text.replace("8-9 Bats except Reds at Hut with Wes\n", ""))
  expect tab.texts(css(".band .who")) == ["Bats and Ann", "Bo and Cy"]
}

test "a fix keeps its line's times, order, punctuation, note and absent adult" {
  above = """
    Adults: Yan, Zed, Wes
    Group Owls: Ann, Bo, Cy
    Role Medic: Zed, Wes
    Cover: Medic
    Absent: Zed
    Monday
    """
  tab = open_with("{above}\n9am to 10am: Owls with Zed, Yan at Hut.: maps: north")
  expect tab.texts(css(".checks h2, .checks .plain > span"))
    == ["1 thing to fix", "Medic needed for Owls at Hut."]
  tab.click("Fix: Medic needed for Owls at Hut.")
  expect tab.texts(role(:menuitem)) == ["Add Wes on line 7"]
  tab.click("Add Wes on line 7")
  expect tab.value("Itinerary")
    == "{above}\n9am to 10am Owls with Zed, Yan, Wes at Hut.: maps: north"
  expect checks(tab) == ["All accounted for"]
}

test "capitals hide “boys” but not “pupils”, and a Ratio line spells a place but a Cover line doesn't" {
  set_time_limit(120s)
  text = """
    Adults: Yan, Zed, Wes
    Group Owls: Ann, Bo, Cy
    Group Bats: 2 Pupils, Twelve Pupils, Twelve Boys
    Cover at LAKE: Yan
    Monday
    9-10 Everyone at the lake with Yan
    """
  tab = open_with(text)
  expect tab.texts(css(".checks h2, .checks small")) == ["1 thing to fix", "Line 3"]
  expect tab.texts(css(".editor .is-marked")).join("") == "TwelvePupils"
  expect tab.texts(css(".heads, .band strong")) == ["6", "lake"]
  tab.type("Itinerary", "{text}\nRatio at Lake: 1:6")
  expect tab.texts(css(".heads, .band strong")) == ["6", "Lake"]
}

test "the README's itinerary goes from one problem to printed sheets, as it says" {
  set_time_limit(120s)
  tab = open_tab("/")
  tab.type(
    "Itinerary",
    """
      Trip: Museum morning
      Adults: Ms Lee, Tom, Ravi
      Group Foxes: Amara, Ben, Chloe
      Group Owls: 9 children
      Care Ben: no nuts
      Travel School to Museum: 20 min

      Monday
      9:00-9:20 Everyone from School to Museum by bus with all
      9:20-11:00 Foxes at Museum with Ms Lee: fossils
      9:20-11:00 Owls at Museum with Tom
      11:00-11:20 Everyone to School by bus with all
      """,
  )
  shortage = "9 children at Museum with only Tom. That needs 2 adults."
  expect tab.texts(css(".heads")) == ["12", "3", "9", "12"]
  expect tab.texts(css(".checks h2, .checks .plain > span, .totals"))
    == ["1 thing to fix", shortage, "12 children, 3 adults, 1:8"]
  tab.click("Fix: {shortage}")
  tab.click("Add Ravi on line 11")
  expect checks(tab) == ["All accounted for"]

  tab.click("Day sheets")
  tab.set_printing(true)
  expect tab.texts(css(".sheet h2")) == ["Ms Lee", "Tom", "Ravi"]
  sheet = ".sheet[aria-label^='Ms Lee']"
  expect tab.texts(css("{sheet} .care-box .care")) == ["Ben: no nuts"]
  expect tab.texts(css("{sheet} li strong"))[..3] == [
    "Receive 12 children as the trip starts",
    "School to Museum by bus",
    "Leave 9 children with Tom and Ravi",
  ]
}
