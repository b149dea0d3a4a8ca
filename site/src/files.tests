import test_tabs { BrowserTab, css, open_tab }
import ./testing/pages { open_with }
import ./testing/trips { trip }

with test_tabs

test "a new trip is sound, and replaces the example without a question" {
  tab = open_tab("/")
  tab.click("New")
  expect tab.texts(css(".checks h2")) == ["All accounted for"]
  expect tab.texts(css(".heads")) == ["16"]
  tab.click("Example")
  expect tab.value("Itinerary") == document.example
}

test "somebody's own work is replaced only if they agree" {
  tab = open_with("Trip: Mine")
  tab.click("New")
  tab.press("escape")
  expect tab.value("Itinerary") == "Trip: Mine"
  tab.click("Example")
  tab.click("Replace")
  tab.reload()
  expect tab.value("Itinerary") == document.example
}

test "a file from another system opens, and saves under the trip's name" {
  tab = open_tab("/")
  tab.add_file("york.txt", "text/plain", "\u{feff}Trip: York\r\nAdults: Zoë".bytes)
  tab.type(css("input[type=file]"), "york.txt")
  expect test_tabs.becomes_true(2s, () => tab.value("Itinerary") == "Trip: York\nAdults: Zoë")
  tab.click("Save")
  expect tab.downloads().map(it => (it.name, it.text()))
    == [("York.txt", "Trip: York\nAdults: Zoë")]
}

test "a file that isn't text leaves the itinerary alone" {
  tab = open_with("Trip: Mine")
  tab.add_file("photo.txt", "text/plain", [255, 216, 255])
  tab.type(css("input[type=file]"), "photo.txt")
  expect test_tabs.becomes_true(
    2s,
    () => tab.is_visible("photo.txt isn't an itinerary's text file."),
  )
  expect tab.value("Itinerary") == "Trip: Mine"
}

// A trip that's made up to a size with comments, which have more bytes than characters.
fn trip_of_size(bytes: Int) -> Text {
  var text = trip(:one_group, "9:00-10:00 Owls at Museum with Yan\nlunch somewhere") + "\n"
  comment = "# {"café ".repeat(100)}\n"
  text.add(comment.repeat((bytes - text.size) / comment.size))
  "{text}{"#".repeat(bytes - text.size)}"
}

fn choose_file(tab: BrowserTab, text: Str) {
  tab.add_file("trip.txt", "text/plain", text.bytes)
  tab.type(css("input[type=file]"), "trip.txt")
}

const save_warning = "The file was saved, but it won't open here. Open takes up to 2,000,000 bytes."
const refusal = "trip.txt is too large. Open takes up to 2,000,000 bytes."

test "a file of 300,000 bytes is saved with no warning, and opens as the same text" {
  set_time_limit(180s)
  text = trip_of_size(300_000)
  tab = open_with(text)
  tab.click("Save")
  expect not tab.is_visible(save_warning)
  other = open_tab("/", browser: "other")
  choose_file(other, tab.downloads()[0].text())
  expect test_tabs.becomes_true(2s, () => other.value("Itinerary") == text)
}

test "a file of 2,000,001 bytes is refused as too large" {
  set_time_limit(180s)
  tab = open_with("Trip: Mine")
  choose_file(tab, trip_of_size(2_000_001))
  expect test_tabs.becomes_true(2s, () => tab.is_visible(refusal))
  expect tab.value("Itinerary") == "Trip: Mine"
}

test "whatever Save writes either opens again, or came with a warning" {
  set_time_limit(300s)
  size = each(2_000_000, 2_000_001)
  text = trip_of_size(size)
  tab = open_with(text)
  tab.click("Save")
  was_warned = tab.is_visible(save_warning)
  expect tab.downloads()[0].text() == text
  expect was_warned == (size > 2_000_000)

  other = open_tab("/", browser: "other")
  choose_file(other, text)
  if was_warned {
    expect test_tabs.becomes_true(2s, () => other.is_visible(refusal))
  } else {
    expect test_tabs.becomes_true(2s, () => other.value("Itinerary") == text)
    other.reload()
    expect other.value("Itinerary") == text
  }
}
