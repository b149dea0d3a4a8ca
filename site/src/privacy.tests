// What the timeline and the sheets must never show.
import test_tabs { BrowserTab, css, role }
import ./pages { open_with }
import ./report/trips { small_trip }

with test_tabs

// All that the timeline and the sheets say, on screen and on paper.
fn shown(tab: BrowserTab) -> Text {
  var words = ""
  for name in ["Day sheets", "Timeline"] {
    tab.click(name)
    words.add(tab.texts(css(".open-tab")).join(" "))
    tab.set_printing(true)
    words.add(tab.screen())
    tab.set_printing(false)
  }

  words
}

test "a team that's only in a Care line isn't shown, though its note is" {
  set_time_limit(120s)
  text = small_trip("""
    Team Epileptics: Cy
    Care Epileptics: tablets at noon
    9-10 Ann, Bo at Hut with Yan
    """)
  tab = open_with("{text}\n9-10 Cy at Lake with Zed")
  expect tab.texts(css(".band .who")) == ["Ann and Bo", "Cy"]
  expect not shown(tab).contains("Epileptics")
  tab.click("Day sheets")
  expect tab.texts(css(".sheet[aria-label^=Zed] .care-box .care")) == ["Cy: tablets at noon"]

  tab.type("Itinerary", text)
  expect not shown(tab).contains("Epileptics")
  tab.click("Fix: Nothing is planned for Cy.")
  expect tab.texts(role(:menuitem)) == ["Add Cy on line 6"]
  tab.press("escape")

  tab.type("Itinerary", "{text}\n9-10 Epileptics at Lake with Zed")
  expect tab.texts(css(".band .who")) == ["Ann and Bo", "Epileptics"]
}
