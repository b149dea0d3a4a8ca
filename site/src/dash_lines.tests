// A dash line is a note only if it's straight under a timed line. Any other may be private.
import test_tabs { css }
import ./reading/reader { Reading, read_itinerary }
import ./report/edits { lines_of }
import ./report/fixes { fixes_for }
import ./report/problems { problems_in }
import ./rules/braid { Braid }
import ./rules/plan { Entry, Plan }
import ./testing/pages { open_with, views_with }
import ./testing/trips { braid_of, example, trip }

const stay = "9-10 Owls at Hut with Yan"

table Sort | line: Str {
  dash     | "- note"
  timed    | "9-10 Owls at Hut with Yan"
  blank    | " "
  comment  | " # 9-10 Owls at Hut with Yan"
  later    | "11-12 Owls at Lake with Yan"
  care     | "Care Ann: epilepsy"
  mistyped | "Care Ann epilepsy"
  absent   | "Absent: Bo"
  team     | "Team Reds: Ann,"
  travel   | "Travel Hut to Lake: 5"
  day      | "Day"
}

type Sorts = List<Sort> where it.size <= 12

fn notes_in(text: Str) -> List<(Int, Text)> {
  read_itinerary(text).plan.entries.flat_map(it => it.notes.map(note => (it.line_number, note)))
}

test "a dash line is a note just when it's under a timed line, and no fix changes that" (
  sorts: Sorts,
) {
  var text = "", notes = List<(Int, Text)>(), strays = List<Int>()
  for index, sort in sorts {
    text.add(if sort is :dash { "{sort.line} {index}\n" } else { "{sort.line}\n" })
    if sort is not :dash { continue }
    above = sorts[..index].find_last_where(it => it is not :dash | :blank)
    if above is some(at) and sorts[at] is :timed | :later {
      notes.push((at + 1, "note {index}"))
    } else {
      strays.push(index + 1)
    }
  }

  typed = trip(:one_group, text)
  reading = read_itinerary(typed)
  expect notes_in(typed).sorted() == notes.sorted()
  expect reading.mistakes.map(it => it.line_number).filter(it => sorts.get(it - 1) is some(:dash))
    == strays

  braid = Braid(reading.plan)
  for problem in problems_in(braid).first_items(3) {
    for fix in fixes_for(typed, braid, problem) {
      expect notes_in(fix.text).map(note => note.1) == notes_in(typed).map(note => note.1)
    }
  }
}

test "a note under a line that can't be read doesn't go to the line above" {
  reading = read_itinerary(trip(:one_group, "9-10 Owls at Zoo\n10 Owls at Zoo\n- Feed them"))
  expect reading.plan.entries[0].notes == [] and reading.mistakes.size == 2
}

test "each dash line that follows a Care line is flagged, and is nobody's note" {
  for between in ["\n", "\n\n", "\n# Ask her father.\n", "\n \n# Ask\n\n"] {
    lines = ["{stay}\n- hats", "Care Ann: epilepsy", "- tablets", "- at noon"].join(between)
    reading = read_itinerary(trip(:one_group, lines))
    expect reading.mistakes.map(it => Text(lines.lines()[it.line_number - 1]))
      == ["- tablets", "- at noon"]
    expect reading.plan.entries[0].notes == ["hats"]
    expect reading.plan.care_notes.map(note => note.text) == ["epilepsy"]
  }
}

test "a dash line is kept private even if its Care line has a slip" {
  reading = read_itinerary(trip(:one_group, "{stay}\nCare Anne:\n- tablets"))
  expect reading.mistakes.map(mistake => mistake.line_number) == [2, 2, 3]
  expect reading.plan.entries[0].notes == []
}

test "after a Care line, it takes a timed line to make a dash line a note again" {
  timed = read_itinerary(trip(:one_group, "{stay}\nCare Ann: epilepsy\n10-11 Owls at Hut\n- hats"))
  expect timed.mistakes == [] and timed.plan.entries.last()?.notes == ["hats"]
  for line in ["Role Cook: Yan", "Cover: Yan", "Ratio: 1:4"] {
    reading = read_itinerary(trip(:one_group, "{stay}\nCare Ann: epilepsy\n{line}\n- hats"))
    expect reading.mistakes.map(it => it.line_number) == [4] and reading.plan.entries[0].notes == []
  }
}

// Putting other lines above `below` changes no timed line and flags nothing, unless it's a dash
// line. That one is then flagged, and is no longer a note.
fn expect_same_lines(reading: Reading, usual: Plan, below: Str) {
  cut_off = below.strip_prefix("- ")
  expect reading.mistakes.size == Int(cut_off is not none)
  expect reading.plan.entries.map(it => Entry { ..it, line_number: 0 })
    == usual.entries.map(it => Entry {
      ..it,
      line_number: 0,
      notes: it.notes.filter(note => cut_off != note[..]),
    })
}

test "an Absent line reads the same anywhere in the example, but cuts off a dash below it" {
  lines = example.lines()
  usual = read_itinerary("{example}\nAbsent: Ben, Tom").plan
  expect (usual.children.size, usual.adults.size) == (22, 4)
  for at in 0..=lines.size {
    reading = read_itinerary("{lines[..at].join("\n")}\nAbsent: Ben, Tom\n{lines[at..].join("\n")}")
    expect_same_lines(reading, usual, lines.get(at) else "")
  }
}

test "Care, Role and Cover lines can go anywhere but above a dash, and change nothing else that's read" {
  lines = example.lines()
  usual = read_itinerary(example).plan
  added = "Cover at the LAKE: Cook\nCare Sailors: hats\nRole Cook: Sam"
  for at in 0..=lines.size {
    reading = read_itinerary("{lines[..at].join("\n")}\n{added}\n{lines[at..].join("\n")}")
    plan = reading.plan
    expect plan.covers.size == usual.covers.size + 1
    expect_same_lines(reading, usual, lines.get(at) else "")
  }
}

test "a gap's line goes in its own day, and doesn't take another line's notes" {
  text = trip(:two_groups, """
    Monday
    20-21 Everyone at Zoo with all
    - Supper

    - Teeth
    Tuesday
    8-9 Everyone at Zoo with all
    """)
  braid = braid_of(text)
  [fix] = fixes_for(text, braid, problems_in(braid)[0]) else panic("a gap has one fix")
  expect lines_of(fix.text)[4..7] == ["- Teeth", "21:00-08:00 Everyone at Zoo", "Tuesday"]
}

test "a gap's line doesn't take the dash lines that come after a Care line or a Role line" {
  for line in ["Care Bo: pills", "Role Cook: Xan"] {
    text = trip(:two_groups, """
      Monday
      20-21 All at Zoo with all
      {line}
      - Teeth
      Tuesday
      8-9 All at Zoo with all
      """)
    braid = braid_of(text, flagged: ["- Teeth"])
    [fix] = fixes_for(text, braid, problems_in(braid)[0]) else panic("a gap has one fix")
    expect lines_of(fix.text)[3..6] == ["- Teeth", "21:00-08:00 Everyone at Zoo", "Tuesday"]
  }
}

test "a dash line that isn't straight under a timed line is flagged, and shown nowhere"
    with test_tabs {
  set_time_limit(120s)
  tab = open_with("")
  cases: List<(Text, List<Text>)> = [
    ("Absent: Bo", ["1 thing to fix", "Line 3"]),
    ("# Care Ann: epilepsy", ["1 thing to fix", "Line 3"]),
    ("Care Ann epilepsy", ["2 things to fix", "Line 2", "Line 3"]),
  ]
  for (between, checks) in cases {
    tab.type("Itinerary", trip(:one_group, "{stay}\n{between}\n- chickenpox"))
    expect tab.texts(css(".checks h2, .checks small")) == checks
    expect views_with(tab, "chickenpox") == 0
  }

  tab.type("Itinerary", trip(:one_group, "{stay}\n\n- chickenpox"))
  expect tab.texts(css(".checks h2, .band i")) == ["All accounted for", "chickenpox"]
  expect views_with(tab, "chickenpox") == 4
}

test "a dash line after a Care line is on no sheet and no timeline, but one above it is"
    with test_tabs {
  (care, dash) = ("Care Ann: epilepsy", "- tablets at noon")
  tab = open_with(trip(:one_group, "Monday\n{stay}\n{care}\n{dash}"))
  expect tab.texts(css(".checks h2, .checks small")) == ["1 thing to fix", "Line 4"]
  expect tab.texts(css(".band")) == ["3 Hut 09:00–10:00 Owls Yan"]
  tab.click("Day sheets")
  expect tab.texts(css(".sheet")).map(sheet => sheet.contains("tablets")) == [false, false, false]
  expect tab.texts(css(".sheet[aria-label='Yan, Monday'] .care-box > *"))
    == ["Care", "Ann: epilepsy"]

  tab.type("Itinerary", trip(:one_group, "Monday\n{stay}\n{dash}\n{care}"))
  expect tab.texts(css(".checks h2, .note")) == ["All accounted for", "tablets at noon"]
}

test "a line that can't be read is flagged, and so is the dash line under it" with test_tabs {
  tab = open_with("""
    Adults: Yan, Zed, Wes
    Group Owls: Ann, Bo, Cy
    Monday
    9-10 Owls at Hut with Yan
    10 Owls at Hut
    - swim
    Lunch
    - soup
    """)
  expect tab.texts(css(".checks h2, .checks small"))
    == ["4 things to fix", "Line 5", "Line 6", "Line 7", "Line 8"]
  messages = tab.texts(css(".checks .plain > span"))
  expect messages[1] == "A note goes under the timed line that it's about."
  expect messages[3].starts_with("This isn't straight under a timed line")
  expect tab.texts(css(".band")) == ["3 Hut 09:00–10:00 Owls Yan"]
}
