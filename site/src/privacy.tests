// The name of a team may be private, and is shown only if a timed line has it.
import test_tabs { css, role }
import ./report/care_rows { care_at }
import ./report/fixes { fixes_for }
import ./report/problems { problems_in }
import ./report/sheets { steps_of }
import ./report/wording { name_children }
import ./testing/generated { Absentees, Trip, some_children, typed_children }
import ./testing/pages { open_with, views_with }
import ./testing/trips { braid_of, trip }

test "a team that's only in a Care line isn't shown, though its note is" with test_tabs {
  set_time_limit(120s)
  text = trip(:one_group, """
    Team Epileptics: Cy
    Care Epileptics: tablets at noon
    9-10 Ann, Bo at Hut with Yan
    """)
  tab = open_with("{text}\n9-10 Cy at Lake with Zed")
  expect tab.texts(css(".band .who")) == ["Ann and Bo", "Cy"]
  expect views_with(tab, "Epileptics") == 0
  tab.click("Day sheets")
  expect tab.texts(css(".sheet[aria-label^=Zed] .care-box .care")) == ["Cy: tablets at noon"]

  tab.type("Itinerary", text)
  expect views_with(tab, "Epileptics") == 0
  tab.click("Fix: Nothing is planned for Cy.")
  expect tab.texts(role(:menuitem)) == ["Add Cy on line 3"]
  tab.press("escape")

  tab.type("Itinerary", "{text}\n9-10 Epileptics at Lake with Zed")
  expect tab.texts(css(".band .who")) == ["Ann and Bo", "Epileptics"]
}

// The words of each band, problem, fix and step.
fn wording_of(text: Str, flagged: [Text]) -> List<Text> {
  braid = braid_of(text, flagged: flagged)
  plan = braid.plan
  var words = braid.bands
    .filter(band => not band.party.children.is_empty())
    .map(band => name_children(plan, band.party.children))
  for problem in problems_in(braid) {
    words += [problem.label, problem.sentence]
    if problem.fault is not :gap(_) { continue }
    for fix in fixes_for(text, braid, problem) {
      words += [fix.label, Text(fix.text.lines()[fix.line_number - 1])]
    }
  }

  for adult in 0..plan.adults.size {
    for step in steps_of(braid, adult) {
      words += [step.title, step.detail] + care_at(plan, step).map(row => row.text(plan))
    }
  }

  words
}

test "a team that no timed line names reads just as its children's names would" (
  generated: Trip,
  absent: Absentees,
  bits: u8,
) {
  short = generated.with_at_most(4)
  (text, flagged) = (short.typed(absent: absent), short.unused_lines())
  names = typed_children(some_children(bits))
  teams = "Team Secret: {names}\nTeam Hidden: Secret"
  expect wording_of("{text}Care Secret: pills\nCover for Hidden: Xan\n{teams}", flagged)
    == wording_of("{text}Care {names}: pills\nCover for {names}: Xan", flagged)
}
