import test_tabs { css, open_tab, wait }
import ./testing/pages { open_with }
import ./testing/trips { trip }

with test_tabs

const sound_trip = "9-10 Everyone at Zoo with Xan, Yas"

test "the first visit shows the example and its problems" {
  tab = open_tab("/")
  expect tab.texts(css(".checks h2")) == ["3 things to fix"]
  expect tab.texts(css(".checks li > .plain")) == [
    "Too few adults Monday 14 June, 14:50–15:05 16 children at Forest with only Priya. That needs 2 adults.",
    "Can't get there in time Monday 14 June, 14:50–15:05 Tom can't reach Forest by 14:50. It's 25 min from Lake, leaving at 14:40.",
    "Unaccounted for Tuesday 15 June, 13:30–16:15 Nothing is planned for Zain.",
  ]
}

test "a line that isn't understood keeps a trip from being called sound" {
  tab = open_with(trip(:two_groups, sound_trip))
  expect tab.texts(css(".checks h2")) == ["All accounted for"]
  tab.type("Itinerary", trip(:two_groups, "{sound_trip}\nLunch"))
  expect tab.texts(css(".checks h2")) == ["1 thing to fix"]
  expect tab.texts(css(".checks small")) == ["Line 2"]
  tab.type("Itinerary", "")
  expect tab.texts(css(".checks h2")) == ["Nothing to check yet"]
}

test "choosing a problem puts the caret at the end of its line" {
  tab = open_with(trip(:two_groups, """
    9-10 Everyone at Zoo with Xan
    10-11 Everyone at Zoo with all
    """))
  tab.click(css(".checks li > .plain"))
  for key in [",", "Y", "a", "s"] { tab.press(key) }
  expect tab.texts(css(".checks h2")) == ["All accounted for"]
}

test "the text outlasts a reload, and two tabs keep the same text" {
  tab = open_with("")
  other = open_tab("/")
  tab.type("Itinerary", "Trip: York")
  expect other.value("Itinerary") == "Trip: York"
  other.type("Itinerary", "Trip: Bath")
  expect tab.value("Itinerary") == "Trip: Bath"
  tab.reload()
  expect tab.value("Itinerary") == "Trip: Bath"
}

test "a long itinerary is checked once the typing pauses" {
  tab = open_with(trip(:two_groups, "# A comment.\n".repeat(500) + sound_trip))
  tab.click(css(".band"))
  for _ in 0..5 { tab.press("backspace") }
  wait(1s)
  expect tab.texts(css(".checks strong")) == ["Too few adults"]
}

test "a phone shows one thing at a time, and a band leads to the text" {
  tab = open_tab("/")
  tab.resize(390, 800)
  expect not tab.is_visible("Itinerary") and not tab.overflows_horizontally(css("html"))
  tab.click(css(".band", showing: "unpack"))
  wait(100ms)
  expect tab.is_focused("Itinerary")
  tab.resize(1280, 800)
  expect tab.is_visible("Itinerary") and tab.is_visible(css(".timeline"))
}

test "no mix of clicks and keys breaks the page" {
  set_time_limit(180s)
  open_tab("/").run_random_steps(40)
}

test "a whole year group's week is checked and drawn" {
  set_time_limit(120s)
  groups = ["A", "B", "C", "D", "E", "F", "G", "H"]
  var text = ""
  for name in groups { text.add("Group {name}: 15\nAdults: Mr {name}, Ms {name}\n") }
  for day in 1..=5 {
    text.add("Day {day}\n17-9am Everyone at Camp with all\n")
    for hour in 9..17 {
      for name in groups {
        text.add("{hour}-{hour + 1} Group {name} at Camp with Mr {name}, Ms {name}\n")
      }
    }
  }

  tab = open_with(text)
  expect tab.texts(css(".checks h2")) == ["All accounted for"]
  expect tab.count(css(".heads", text: "15")) == 320 and tab.count(css(".heads", text: "120")) == 5
}
