// What the whole page shows when somebody is absent.
import test_tabs { BrowserTab, css, role }
import ./testing/pages { open_with }
import ./testing/trips { example, trip }

with test_tabs

fn verdict(tab: BrowserTab) -> List<Text> { tab.texts(css(".checks h2, .totals")) }

// What each sheet says about absences, just under its heading.
fn notices(tab: BrowserTab) -> List<Text> { tab.texts(css(".sheet header + .absent")) }

test "an absent child is in no count, band, hand-over or care row, and every sheet says so" {
  set_time_limit(120s)
  tab = open_with(trip(:one_group, """
    Absent: Bo
    Care Ann, Bo: no nuts
    Care Bo: inhaler
    9:00-10:00 Owls at Hut with Yan
    10:00-11:00 Ann, Bo, Cy at Hut with Zed
    """))
  expect verdict(tab) == ["All accounted for", "2 children, 3 adults, 1:8"]
  expect tab.texts(css(".legend li")) == ["Owls (2)"]
  expect tab.texts(css(".overview option")) == ["Follow…", "Yan", "Zed", "Wes", "Ann", "Cy"]
  expect tab.texts(css(".band")) == ["2 Hut 09:00–10:00 Owls Yan", "2 Hut 10:00–11:00 Owls Zed"]

  tab.click("Day sheets")
  expect tab.texts(css(".sheet[aria-label^=Yan] .step-hand_over"))
    == ["10:00 Hand over 2 children to Zed Ann, Cy Ann: no nuts"]
  expect Set.of(tab.texts(css(".care"))).keys() == ["Ann: no nuts"]
  expect notices(tab) == ["Absent: Bo", "Absent: Bo", "Absent: Bo"]
  tab.set_printing(true)
  expect tab.screen().count("Absent: Bo") == 3
}

test "an absent adult doesn't count, and isn't offered, followed or given a sheet" {
  set_time_limit(120s)
  lines = "Ratio: 1:2\nAbsent: Zed\n9:00-10:00 Owls at Hut with Yan, Zed"
  shortage = "3 children at Hut with only Yan. That needs 2 adults."
  tab = open_with(trip(:one_group, lines))
  expect tab.texts(css(".checks h2, .checks .plain > span")) == ["1 thing to fix", shortage]
  expect tab.texts(css(".overview option")) == ["Follow…", "Yan", "Wes", "Ann", "Bo", "Cy"]
  tab.click("Fix: {shortage}")
  expect tab.texts(role(:menuitem)) == ["Add Wes on line 3"]
  tab.click("Add Wes on line 3")
  expect tab.value("Itinerary") == trip(:one_group, "{lines}, Wes")

  tab.type("Itinerary", trip(:one_group, "{lines}\nAbsent: Cy, Zed"))
  tab.click("Day sheets")
  expect verdict(tab) == ["All accounted for"]
  expect tab.texts(css(".sheet h2")) == ["Yan", "Wes"]
  expect notices(tab) == ["Absent: Zed, Cy", "Absent: Zed, Cy"]
}

test "a line that loses its children is for adults alone, and one that loses everybody is gone" {
  set_time_limit(120s)
  text = trip(:one_group, """
    Group Bats: Di
    Travel Hut to Lake: 20 min
    Absent: Di
    8:00-8:20 Bats from Hut to Lake with Zed
    9:00-10:00 Owls at Hut with Yan
    """)
  tab = open_with(text)
  expect verdict(tab) == ["All accounted for", "3 children, 3 adults, 1:8"]
  tab.click("Day sheets")
  expect tab.texts(css(".sheet[aria-label^=Zed] li"))
    == ["08:00–08:20 Hut to Lake No children. You're the only adult. 0"]
  expect tab.texts(css(".sheet[aria-label^=Yan] .step-receive"))
    == ["09:00 Receive 3 children as the trip starts Ann, Bo, Cy"]

  tab.type("Itinerary", text.replace("Absent: Di", "Absent: Di, Zed"))
  tab.click("Timeline")
  expect verdict(tab) == ["All accounted for", "3 children, 2 adults, 1:8"]
  expect tab.texts(css(".band strong")) == ["Hut"]
}

test "teams, “all” and “except” are read without those who are absent" {
  lines = trip(:one_group, """
    Team Divers: Ann, Bo
    9:00-10:00 Divers at Lake with all except Zed
    9:00-10:00 Everyone except Ann, Bo at Hut with Zed
    """)
  tab = open_with("Absent: Bo, Wes\n{lines}")
  expect verdict(tab) == ["All accounted for", "2 children, 2 adults, 1:8"]
  expect tab.texts(css(".band")) == ["1 Lake 09:00–10:00 Divers Yan", "1 Hut 09:00–10:00 Cy Zed"]
  tab.click("Day sheets")
  expect tab.texts(css(".sheet h2, .step-receive p")) == ["Yan", "Ann", "Zed", "Cy"]
}

test "a sheet says “Absent” only if somebody is, and then even if it's a draft" {
  stay = "9:00-10:00 Owls at Hut with Yan"
  tab = open_with(trip(:one_group, stay))
  tab.click("Day sheets")
  expect tab.texts(css(".sheet")).map(sheet => sheet.contains("Absent")) == [false, false, false]

  tab.type("Itinerary", trip(:one_group, "{stay}\nAbsent: Anne, Bo"))
  expect tab.texts(css(".checks h2, .checks small, .count")) == ["1 thing to fix", "Line 2", "2"]
  expect notices(tab) == ["Absent: Bo", "Absent: Bo", "Absent: Bo"]
}

test "one line takes Tom out of the example, and each day's sheets say so" {
  set_time_limit(120s)
  tab = open_with("{example}\nAbsent: Ben, Tom")
  expect tab.texts(css(".totals")) == ["22 children, 4 adults, 1:8"]
  expect tab.texts(css(".band, .checks li")).all(it => not it.contains("Tom"))
  tab.click("Day sheets")
  expect notices(tab) == List.filled(4 * 3, Text("Absent: Ben, Tom"))
  expect tab.texts(css(".sheet li")).all(it => not it.contains("Tom") and not it.contains("Ben"))
}

test "a trip from which everybody is absent has nothing to check, and no sheets" {
  tab = open_with(trip(:one_group, "9-10 Owls at Hut with all\nAbsent: Ann, Bo, Cy, Yan, Zed, Wes"))
  expect verdict(tab) == ["Nothing to check yet"]
  tab.click("Day sheets")
  expect tab.is_visible("No sheets yet")
}

test "a child whose helper is absent has no cover, and their adult's sheet says so" {
  set_time_limit(120s)
  tab = open_with(trip(:one_group, """
    Cover for Ann: Zed
    Absent: Zed
    Monday
    9-10 Owls at Hut with Yan, Zed
    """))
  missing = "Zed needed for Ann at Hut. Zed is absent."
  expect tab.texts(css(".checks h2, .checks li > .plain"))
    == ["1 thing to fix", "No cover Monday, 09:00–10:00 {missing}"]
  tab.click("Fix: {missing}")
  expect tab.texts(role(:menuitem)) == ["No simple fix. Show me where it is"]
  tab.press("escape")
  tab.click("Day sheets")
  expect tab.texts(css(".sheet h2, .sheet .draft p:has(b)"))
    == ["Yan", "09:00–10:00 {missing}", "Wes"]
}
