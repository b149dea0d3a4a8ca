// Helpers for the page's tests.
import json
import test_tabs { BrowserTab, open_tab }

// Opens the page with an itinerary that was saved earlier.
pub fn open_with(text: Str) -> BrowserTab {
  tab = open_tab("/")
  tab.store(:unsent, "itinerary", json.encode(Text(text)))
  tab.reload()
  tab
}
