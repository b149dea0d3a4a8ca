// What the timeline and the sheets must never show.
import test_tabs { BrowserTab, css, role }
import ./reading/reader { read_itinerary }
import ./report/care_rows { care_at }
import ./report/fixes { fixes_for }
import ./report/problems { problems_in }
import ./report/sheets { steps_of }
import ./report/wording { name_children }
import ./rules/braid { Braid }
import ./testing/generated { Absentees, Trip, some_children, typed_children }
import ./testing/pages { open_with }
import ./testing/trips { braid_of, trip }

// How many of the four have a word: the sheets and the timeline, each on screen and on paper.
fn views_with(tab: BrowserTab, word: Str) -> Int {
  var views = List<Text>()
  for name in ["Day sheets", "Timeline"] {
    tab.click(name)
    views.push(tab.texts(css(".open-tab")).join(" "))
    tab.set_printing(true)
    views.push(tab.screen())
    tab.set_printing(false)
  }

  views.count(shown => shown.contains(word))
}

test "a team that's only in a Care line isn't shown, though its note is" with test_tabs {
  set_time_limit(120s)
  text = trip(:one_group, """
    Team Epileptics: Cy
    Care Epileptics: tablets at noon
    9-10 Ann, Bo at Hut with Yan
    """)
  tab = open_with("{text}\n9-10 Cy at Lake with Zed")
  expect tab.texts(css(".band .who")) == ["Ann and Bo", "Cy"]
  expect views_with(tab, "Epileptics") == 0
  tab.click("Day sheets")
  expect tab.texts(css(".sheet[aria-label^=Zed] .care-box .care")) == ["Cy: tablets at noon"]

  tab.type("Itinerary", text)
  expect views_with(tab, "Epileptics") == 0
  tab.click("Fix: Nothing is planned for Cy.")
  expect tab.texts(role(:menuitem)) == ["Add Cy on line 3"]
  tab.press("escape")

  tab.type("Itinerary", "{text}\n9-10 Epileptics at Lake with Zed")
  expect tab.texts(css(".band .who")) == ["Ann and Bo", "Epileptics"]
}

// The words of each band, problem, fix and step.
fn wording_of(text: Str, flagged: [Text]) -> List<Text> {
  braid = braid_of(text, flagged: flagged)
  plan = braid.plan
  var words = braid.bands
    .filter(band => not band.party.children.is_empty())
    .map(band => name_children(plan, band.party.children))
  for problem in problems_in(braid) {
    words += [problem.label, problem.sentence]
    if problem.fault is not :gap(_) { continue }
    for fix in fixes_for(text, braid, problem) {
      words += [fix.label, Text(fix.text.lines()[fix.line_number - 1])]
    }
  }

  for adult in 0..plan.adults.size {
    for step in steps_of(braid, adult) {
      words += [step.title, step.detail] + care_at(plan, step).map(row => row.text(plan))
    }
  }

  words
}

test "a team that no timed line names reads just as its children's names would" (
  generated: Trip,
  absent: Absentees,
  bits: u8,
) {
  short = generated.with_at_most(4)
  (text, flagged) = (short.typed(absent: absent), short.unused_lines())
  names = typed_children(some_children(bits))
  teams = "Team Secret: {names}\nTeam Hidden: Secret"
  expect wording_of("{text}Care Secret: pills\nCover for Hidden: Xan\n{teams}", flagged)
    == wording_of("{text}Care {names}: pills\nCover for {names}: Xan", flagged)
}

test "a dash line that isn't straight under a timed line is flagged, and shown nowhere"
    with test_tabs {
  set_time_limit(120s)
  stay = "9-10 Owls at Hut with Yan"
  tab = open_with("")
  cases: List<(Text, List<Text>)> = [
    ("Absent: Bo", ["1 thing to fix", "Line 3"]),
    ("# Care Ann: epilepsy", ["1 thing to fix", "Line 3"]),
    ("Care Ann epilepsy", ["2 things to fix", "Line 2", "Line 3"]),
  ]
  for (between, checks) in cases {
    tab.type("Itinerary", trip(:one_group, "{stay}\n{between}\n- chickenpox"))
    expect tab.texts(css(".checks h2, .checks small")) == checks
    expect views_with(tab, "chickenpox") == 0
  }

  tab.type("Itinerary", trip(:one_group, "{stay}\n\n- chickenpox"))
  expect tab.texts(css(".checks h2, .band i")) == ["All accounted for", "chickenpox"]
  expect views_with(tab, "chickenpox") == 4
}

table Sort | line: Str {
  dash     | "- note"
  timed    | "9-10 Owls at Hut with Yan"
  blank    | " "
  comment  | " # 9-10 Owls at Hut with Yan"
  later    | "11-12 Owls at Lake with Yan"
  care     | "Care Ann: epilepsy"
  mistyped | "Care Ann epilepsy"
  absent   | "Absent: Bo"
  team     | "Team Reds: Ann,"
  travel   | "Travel Hut to Lake: 5"
  day      | "Day"
}

type Sorts = List<Sort> where it.size <= 12

fn notes_in(text: Str) -> List<(Int, Text)> {
  read_itinerary(text).plan.entries.flat_map(it => it.notes.map(note => (it.line_number, note)))
}

test "a dash line is a note just when it's under a timed line, and no fix changes that" (
  sorts: Sorts,
) {
  var text = "", notes = List<(Int, Text)>(), strays = List<Int>()
  for index, sort in sorts {
    text.add(if sort is :dash { "{sort.line} {index}\n" } else { "{sort.line}\n" })
    if sort is not :dash { continue }
    above = sorts[..index].find_last_where(it => it is not :dash | :blank)
    if above is some(at) and sorts[at] is :timed | :later {
      notes.push((at + 1, "note {index}"))
    } else {
      strays.push(index + 1)
    }
  }

  typed = trip(:one_group, text)
  reading = read_itinerary(typed)
  expect notes_in(typed).sorted() == notes.sorted()
  expect reading.mistakes.map(it => it.line_number).filter(it => sorts.get(it - 1) is some(:dash))
    == strays

  braid = Braid(reading.plan)
  for problem in problems_in(braid).first_items(3) {
    for fix in fixes_for(typed, braid, problem) {
      expect notes_in(fix.text).map(note => note.1) == notes_in(typed).map(note => note.1)
    }
  }
}
