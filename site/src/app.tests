import test_tabs { css, open_tab }
import ./pages { open_with }
import ./report/trips { trip }

with test_tabs

const sound_trip = "9-10 Everyone at Zoo with Xan, Yas"

test "the first visit shows the example and its problems" {
  tab = open_tab("/")
  expect tab.texts(css(".checks h2")) == ["3 things to fix"]
  expect tab.texts(css(".checks li > .plain")) == [
    "Too few adults Monday 14 June, 14:50–15:05 16 children at Forest with only Priya. That needs 2 adults.",
    "Can't get there in time Monday 14 June, 14:50–15:05 Tom can't reach Forest by 14:50. It's 25 min from Lake, leaving at 14:40.",
    "Unaccounted for Tuesday 15 June, 13:30–16:15 Nothing is planned for Zain.",
  ]
}

test "a line that isn't understood keeps a trip from being called sound" {
  tab = open_with(trip(sound_trip))
  expect tab.texts(css(".checks h2")) == ["All accounted for"]
  tab.type("Itinerary", trip("{sound_trip}\nLunch"))
  expect tab.texts(css(".checks h2")) == ["1 thing to fix"]
  expect tab.texts(css(".checks small")) == ["Line 9"]
  tab.type("Itinerary", "")
  expect tab.texts(css(".checks h2")) == ["Nothing to check yet"]
}

test "choosing a problem puts the caret at the end of its line" {
  tab = open_with(trip("9-10 Everyone at Zoo with Xan\n10-11 Everyone at Zoo with all"))
  tab.click(css(".checks li > .plain"))
  for key in [",", "Y", "a", "s"] { tab.press(key) }
  expect tab.texts(css(".checks h2")) == ["All accounted for"]
}

test "the text outlasts a reload, and two tabs keep the same text" {
  tab = open_with("")
  other = open_tab("/")
  tab.type("Itinerary", "Trip: York")
  expect other.value("Itinerary") == "Trip: York"
  other.type("Itinerary", "Trip: Bath")
  expect tab.value("Itinerary") == "Trip: Bath"
  tab.reload()
  expect tab.value("Itinerary") == "Trip: Bath"
}
