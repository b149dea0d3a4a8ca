import test_tabs { becomes_true, css, open_tab }
import ../testing/pages { is_in_sight }

with test_tabs

test "the overview has the trip's totals, and a mark for each band in trouble" {
  tab = open_tab("/")
  expect tab.texts(css(".overview header > h2, .totals, .legend li")) == [
    "Year 6 in the Lakes",
    "23 children, 5 adults, 1:8",
    "Foxes (7)",
    "Otters (8)",
    "Herons (8)",
  ]
  expect [0, 1, 2].map(tone => tab.count(css(".strip .tone-{tone}"))) == [7, 8, 8]

  labels = tab.bounding_boxes(css(".overview nav button"))
  marks = tab.bounding_boxes(css(".marker"))
  expect labels.size == 3 and marks.size == 2
  expect labels[0].x < marks[0].x < labels[1].x < marks[1].x < labels[2].x
}

test "a mark leads to its band, and a day to its heading" {
  tab = open_tab("/")
  expect not is_in_sight(tab, css(".band.gap"))
  tab.click("Unaccounted for: Tuesday 15 June, 13:30")
  expect becomes_true(3s, () => is_in_sight(tab, css(".band.gap")))
  tab.click(css(".overview nav button", text: "Monday 14 June"))
  expect becomes_true(3s, () => is_in_sight(tab, css("#day-0")))
}
