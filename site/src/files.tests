import test_tabs { css, open_tab }
import ./pages { open_with }

with test_tabs

test "a new trip is sound, and replaces the example without a question" {
  tab = open_tab("/")
  tab.click("New")
  expect tab.texts(css(".checks h2")) == ["All accounted for"]
  expect tab.texts(css(".heads")) == ["16"]
  tab.click("Example")
  expect tab.value("Itinerary") == document.example
}

test "somebody's own work is replaced only if they agree" {
  tab = open_with("Trip: Mine")
  tab.click("New")
  tab.press("escape")
  expect tab.value("Itinerary") == "Trip: Mine"
  tab.click("Example")
  tab.click("Replace")
  tab.reload()
  expect tab.value("Itinerary") == document.example
}

test "a file from another system opens, and saves under the trip's name" {
  tab = open_tab("/")
  tab.add_file("york.txt", "text/plain", "\u{feff}Trip: York\r\nAdults: Zoë".bytes)
  tab.type(css("input[type=file]"), "york.txt")
  expect test_tabs.becomes_true(2s, () => tab.value("Itinerary") == "Trip: York\nAdults: Zoë")
  tab.click("Save")
  expect tab.downloads().map(it => (it.name, it.text()))
    == [("York.txt", "Trip: York\nAdults: Zoë")]
}

test "a file that isn't text leaves the itinerary alone" {
  tab = open_with("Trip: Mine")
  tab.add_file("photo.txt", "text/plain", [255, 216, 255])
  tab.type(css("input[type=file]"), "photo.txt")
  expect test_tabs.becomes_true(
    2s,
    () => tab.is_visible("photo.txt isn't an itinerary's text file."),
  )
  expect tab.value("Itinerary") == "Trip: Mine"
}
