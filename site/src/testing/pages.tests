// Helpers for the page's tests.
import json
import test_tabs { BrowserTab, css, open_tab }

// Opens the page with an itinerary that was saved earlier.
pub fn open_with(text: Str) -> BrowserTab {
  tab = open_tab("/")
  tab.store(:unsent, "itinerary", json.encode(Text(text)))
  tab.reload()
  tab
}

// Whether the top of something is in the window, and not behind the overview.
pub fn is_in_sight(tab: BrowserTab, target: Str) -> Bool {
  overview = tab.bounding_box(css(".overview"))
  overview.y + overview.height <= tab.bounding_box(target).y < 780.0
}

// The first words that show, which the screen lists after the tab's address.
pub fn top_line(tab: BrowserTab) -> Text {
  screen = tab.screen()
  screen.lines()[1]
}

// How many of the four have a word: the sheets and the timeline, each on screen and on paper.
pub fn views_with(tab: BrowserTab, word: Str) -> Int {
  var views = List<Text>()
  for name in ["Day sheets", "Timeline"] {
    tab.click(name)
    views.push(tab.texts(css(".open-tab")).join(" "))
    tab.set_printing(true)
    views.push(tab.screen())
    tab.set_printing(false)
  }

  views.count(shown => shown.contains(word))
}
