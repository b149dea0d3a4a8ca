import ../rules/plan { Entry }
import ../testing/generated { Place, Trip, Vehicle, adult_names, child_names }
import ../testing/trips { example, flagged_lines, mistakes_in, trip }

expect read_itinerary("") == Reading { plan: Plan {}, mistakes: [] }

test "a stay has its times, people, place and notes" {
  reading = read_itinerary(trip(:one_group, """
    9-10 Yan at the Zoo
    Day 2
    21:00-7:00 Owls except Bo at ZOO with Zed: owls: big
    - Shh
    """))
  expect reading.mistakes == [] and reading.plan.days == ["Day 1", "Day 2"]
  expect reading.plan.entries[1..] == [
    Entry {
      start: 1440 + 21 * 60,
      end: 2880 + 7 * 60,
      children: Set.of([0, 2]),
      adults: Set.of([1]),
      from: "Zoo",
      to: "Zoo",
      notes: ["owls: big", "Shh"],
      line_number: 3,
    },
  ]
}

test "a journey starts where most of its children were, whatever order the lines are in" {
  plan = read_itinerary(trip(:one_group, """
    Travel Zoo to the Park: 20 min
    10-11 Owls walk to Pier with Yan
    9-10 Ann at Zoo with Yan, Zed
    9-10 Bo, Cy at park
    11-12 Zed to Pier by taxi
    """)).plan
  expect plan.entries.map(it => (it.line_number, it.from, it.transport.text()))
    == [(3, "Zoo", ""), (4, "Park", ""), (2, "Park", "on foot"), (5, "Zoo", "by taxi")]
}

test "a journey starts where its children's last journeys ended, wherever those began" {
  plan = read_itinerary(trip(:one_group, """
    9-10 Ann from Inn to Zoo
    9-10 Bo from Inn to Park
    9-10 Cy from Farm to Park
    10-11 Owls to Pier
    """)).plan
  expect plan.entries[3].from == "Park"
}

test "a journey starts where those who are coming were, or else where it would have" {
  lines = "9-10 Ann, Bo at Zoo\n9-10 Cy at Park\n9-10 Yan at Inn"
  for (journey, absent, origin) in [
    ("Owls to Pier with Yan", "Zed", "Zoo"),
    ("Owls to Pier with Yan", "Ann, Bo", "Park"),
    ("Owls to Pier with Yan", "Ann, Bo, Cy", "Inn"),
    ("Owls to Pier with Zed", "Ann, Bo, Cy", "Zoo"),
    ("Yan, Zed to Pier", "Yan", "Inn"),
  ] {
    reading = read_itinerary(trip(:one_group, "{lines}\n10-11 {journey}\nAbsent: {absent}"))
    expect reading.mistakes == []
    expect (journey, absent, reading.plan.entries.last()?.from) == (journey, absent, Text(origin))
  }
}

test "a journey from nowhere is flagged only if somebody is left on it" {
  expect flagged_lines(trip(:one_group, "9-10 Ann to Pier with Yan\nAbsent: Ann")) == [1]
  expect mistakes_in(trip(:one_group, "9-10 Ann to Pier with Yan\nAbsent: Ann, Yan")) == []
}

test "groups can be numbered, and called by their full names" {
  reading = read_itinerary(trip(:one_group, """
    Group 1: 2
    9-10 Group 1, the Owls at Zoo
    10-11 Group Owls, Group 1 no. 2 at Zoo
    """))
  expect reading.mistakes == []
  expect reading.plan.entries.map(entry => entry.children.size) == [5, 4]
}

test "a name that begins like am or pm isn't part of the time" {
  reading = read_itinerary(trip(:one_group, """
    Group PM2: Amélie
    9-10 PM2 at Zoo
    13-14 Amélie at Zoo
    """))
  expect reading.mistakes == []
  expect reading.plan.entries.map(it => (it.start, it.children.keys())) == [(540, [0]), (780, [0])]
}

test "an end that may be this evening isn't read as a night" {
  for times in ["15:30-6:00", "18:00-7:30", "21:00-10:00"] {
    reading = read_itinerary(trip(:one_group, "{times} Owls at Hostel with Yan"))
    expect reading.plan.entries == [] and reading.mistakes.map(it => it.line_number) == [1]
  }
}

test "a line that may be an evening or a night says how to write each" {
  expect mistakes_in(trip(:one_group, "15:30-6:00 Owls at Zoo")) == [
    (1, "", "Write “15:30-6:00pm” if this ends the same day, or “15:30-6:00am” if it's a night."),
  ]
  entries = read_itinerary(trip(:one_group, """
    15:30-6:00pm Owls at Zoo
    15:30-6:00am Owls at Zoo
    """)).plan.entries
  expect entries.map(entry => (entry.start, entry.end)) == [(930, 1080), (930, 1440 + 360)]
}

test "a night that can't be an evening is read as one" {
  for (times, end) in [
    ("15:30-06:00", 1440 + 360), ("18:00-7:30am", 1440 + 450), ("21:00-10am", 1440 + 600),
    ("21:00-9:00", 1440 + 540), ("21-8", 1440 + 480), ("8pm-9", 1260),
  ] {
    reading = read_itinerary(trip(:one_group, "{times} Owls at Hostel with Yan"))
    expect reading.mistakes == [] and reading.plan.entries.map(entry => entry.end) == [end]
  }
}

const name_parts = "Am|PM|é|e\u{301}|2|Li|-|'| | walk| go| to|the "

test "any name that's accepted can be used anywhere in a line" {
  for first in name_parts.split('|') {
    for second in name_parts.split('|') {
      for last in ["", "a"] {
        name = "{first}{second}{last}"
        listed = read_itinerary("Adults: Xan, {name}")
        if not listed.mistakes.is_empty() or listed.plan.adults.size != 2 { continue }

        for line in ["{name} at Zoo", "{name} walk from Zoo to Park", "Xan at Zoo with {name}"] {
          reading = read_itinerary("Adults: Xan, {name}\n9-10 {line}")
          found = reading.plan.entries.map(it => (it.start, it.end, it.adults.has(1)))
          expect (line, reading.mistakes.size, found) == (line, 0, [(540, 600, true)])
        }
      }
    }
  }
}

test "a team's exceptions can go on in the next line" {
  reading = read_itinerary(trip(:one_group, """
    Team Reds: Everyone except Ann,
      Bo
    Team Blues: Owls,
    Ann except Bo,
    Cy
    9-10 Reds, Blues at Zoo
    """))
  expect reading.mistakes == []
  expect reading.plan.teams.map(team => team.children) == [[2], [0]]
}

test "a team is in the plan just when a timed line names it among its people" {
  for (line, teams) in [
    ("9-10 the REDS walk from Zoo to Park", "Reds"),
    ("9-10 Owls except Team Reds at Zoo", "Reds"),
    ("9-10 Yan at Zoo with Bo and Reds", "Reds"),
    ("9-10 Blues at Zoo", "Blues"),
    ("9-10 Ann at Reds: Reds\n- Reds", ""),
    ("# 9-10 Reds at Zoo", ""),
    ("Monday 9-10 Reds at Zoo", ""),
    ("10-9 Reds at Zoo", ""),
  ] {
    plan = read_itinerary(trip(:one_group, "Team Reds: Ann\nTeam Blues: Reds, Bo\n{line}")).plan
    expect (line, plan.teams.map(team => team.name).join(", ")) == (line, Text(teams))
  }
}

test "a day that's skipped or repeated is a mistake, since a night would otherwise hide it" {
  expect mistakes_in(trip(:one_group, "Saturday\nSunday\nDay 3: Monday\nDay 4")) == []
  expect flagged_lines(trip(:one_group, "Monday\nWednesday")) == [2]
  expect flagged_lines(trip(:one_group, "Day 1\nDay 2\nDay 2")) == [3]
}

test "a day is flagged if it's wholly before or after the timed lines, whoever they're for" {
  cases: List<(Text, List<Int>)> = [
    ("Monday\nTuesday", []),
    ("Monday\nTuesday\n0-1 Owls at Zoo\nWednesday\nThursday", [1, 4, 5]),
    ("Monday\n21-24 Owls at Zoo\nTuesday", [3]),
    ("Monday\n21-00:01 Owls at Zoo\nTuesday", []),
    ("Monday\n20-07 Owls at Zoo\n21-22 Yan at Zoo\nTuesday", []),
    (
      "Monday\n9-10 Yan at Zoo\nTuesday\nWednesday\n9-10 Owls at Zoo\nThursday\n9-10 Yan at Zoo",
      [],
    ),
    ("9-10 Owls at Zoo\nDay 2", [2]),
  ]
  for (lines, flagged) in cases {
    expect (lines, flagged_lines(trip(:one_group, lines))) == (lines, flagged)
  }
}

test "the way back can have a travel time of its own" {
  plan = read_itinerary(trip(:one_group, """
    Travel Zoo to the Park: 20 min
    Travel Park to Zoo: 35
    """)).plan
  expect plan.travel_time("Zoo", "Park") == 20 and plan.travel_time("Park", "Zoo") == 35
}

test "a second travel time for a route is a mistake" {
  reading = read_itinerary(trip(:one_group, """
    Travel Zoo to the Park: 20 min
    Travel zoo to park: 5
    9-10 Owls from Zoo to Park
    """))
  expect reading.mistakes.map(mistake => mistake.line_number) == [2]
}

test "ratios" {
  plan = read_itinerary(trip(:one_group, """
    Ratio: 1 to 6
    Ratio at Home: none
    9-10 Owls at home
    """)).plan
  expect plan.ratio == :one_to(6) and plan.ratio_for(plan.entries[0]) == :exempt
  for ratio in ["1:0", "2:9", "8", "none", "1:-3"] {
    expect mistakes_in(trip(:one_group, "Ratio: {ratio}")).size == 1
  }
}

test "a second ratio is a mistake, and doesn't loosen the first" {
  reading = read_itinerary(trip(:one_group, """
    Ratio: 1:2
    Ratio: 1:9
    Ratio at Zoo: 1:3
    Ratio at the zoo: none
    9-10 Owls at Zoo
    """))
  expect reading.mistakes.map(mistake => mistake.line_number) == [2, 4]
  expect reading.plan.ratio == :one_to(2)
  expect reading.plan.ratio_for(reading.plan.entries[0]) == :one_to(3)
}

test "a ratio for a place that's only traveled to is a mistake" {
  expect flagged_lines(trip(:one_group, "Ratio at Park: 1:2\n9-10 Owls from Zoo to Park")) == [1]
}

test "all adults and all children mean the same on either side of “with”" {
  entry = read_itinerary(
    trip(:one_group, "9-10 all adults go from Zoo to Park with all children")
  ).plan.entries[0]
  expect (entry.children, entry.adults) == (Set.of([0, 1, 2]), Set.of([0, 1, 2]))
}

test "the plan has a generated trip's lines just as they were typed" (generated: Trip) {
  text = generated.typed()
  reading = read_itinerary(text)
  bookings = generated.bookings().sorted_by(booking => booking.start)
  expect reading.mistakes.map(it => Text(text.lines()[it.line_number - 1]))
    == generated.unused_lines()
  expect reading.plan.entries.size == bookings.size
  for index, entry in reading.plan.entries {
    booking = bookings[index]
    expect (entry.start, entry.end, entry.is_journey)
      == (booking.start, booking.end, booking.is_journey)
    expect entry.from == booking.from.name and entry.to == booking.to.name
    expect entry.children == Set.of(booking.children) and entry.adults == Set.of(booking.adults)
    expect text.lines()[entry.line_number - 1] == booking.typed()
    expect entry.start < reading.plan.days.size * 1440
  }
}

table Ending | text: Str {
  comma      | ","
  full_stop  | "."
  bare       | ""
  spaced     | " ,"
  both       | ".,"
}

// Puts the endings, in turn, after each place and transport in a generated trip's text.
fn punctuated(text: Str, endings: [Ending]) -> Text {
  names = Place.all.map(it => Text(it.name)) + Vehicle.all.map(it => Text(it.name))
  var typed = "", used = 0
  for at, byte in text.bytes {
    if names.any(name => text[..at].ends_with(" {name}")) {
      typed.add(endings[used % endings.size].text)
      used += 1
    }

    typed.push_char(Char(byte))
  }

  typed
}

test "commas and full stops after places and transports change nothing, in any kind of line" (
  generated: Trip,
  first: Ending,
  others: List<Ending>,
) {
  plain = read_itinerary(generated.typed())
  reading = read_itinerary(punctuated(generated.typed(), [first] + others))
  expect reading.plan == plain.plan
  expect reading.mistakes.map(it => (it.line_number, it.message))
    == plain.mistakes.map(it => (it.line_number, it.message))
}

test "punctuation stays inside a place's name, and is no place or transport by itself" {
  expect read_itinerary(trip(:one_group, "9-10 Owls at St. Ann's, York.")).plan.entries[0].to
    == "St. Ann's, York"
  for line in ["12-13 Owls at .", "Travel , to Zoo: 5", "Cover by .: Yan", "Ratio at .: 1:2"] {
    flagged = flagged_lines(trip(:one_group, "9-10 Owls at Zoo\n10-11 Owls to Park\n{line}"))
    expect (line, flagged) == (line, [3])
  }
}

test "nothing is dropped without a word" {
  for line in [
    "Lunch", "9:00 Owls at Zoo", "10-9 Owls at Zoo", "9-10 Owls", "9-10 at Zoo", "9-10 Owls at",
    "9-10 Cats at Zoo", "9-10 Owls to Zoo", "- A note", "Travel Zoo: 5", "Travel Zoo to Pier:",
    "Ratio at Zooo: 1:2", "Group: Di", "Team Red: Yan",
  ] {
    expect flagged_lines(trip(:one_group, line)) == [1]
  }
}

test "words that would change the checks aren't skipped" {
  for line in [
    "Trip ratio: 1:2",
    "Staff away: Al",
    "Group Bats: 4 boys 10 girls",
    "Travel Zoo to Zoo: 90",
  ] {
    expect flagged_lines(trip(:one_group, line)) == [1]
  }

  expect read_itinerary(trip(:one_group, "Staff away: Al")).plan.adults == ["Yan", "Zed", "Wes"]
  expect flagged_lines(trip(:one_group, "Trip: York\nTrip: 1:2")) == [2]
}

const every_sort_of_line = """
  Trip: York
  Adults: Xan, Yas
  Group Owls: Ann, Bo, 4 children, 2
  Team Reds: Owls except Bo
  Absent: Ann, Owls no. 3
  Role First aider: Xan, Yas
  Care Reds except Ann: no nuts
  Cover: First aider
  Cover for Owls except Bo: Xan, First aider
  Cover at Zoo: Yas
  Cover by bus: Yas
  Ratio: 1:8
  Ratio at Zoo: 1 to 4
  Travel from Zoo to Park: 1 hour 5 min
  Day 1
  9am to 10am Owls at Zoo with all: lions
  - Feed them
  10-12 Reds walk from Zoo by night to Park with Xan
  10-12 Bo goes to Park by bus with all except Xan
  """

fn words_of(plan: Plan) -> Text {
  names = plan.children.map(child => child.name) + (plan.groups + plan.teams).map(it => it.name)
  routes = plan.travel_times.keys().map(route => "{route.0} {route.1}")
  lines = plan.entries.map(it => "{it.from} {it.to} {it.transport.text()} {it.notes.join(" ")}")
  needs = plan.care_notes.map(note => note.text) + plan.roles.keys()
  ([plan.title] + plan.days + plan.adults + names + routes + lines + needs).join(" ")
}

test "a word that's added anywhere is either kept or flagged" {
  expect read_itinerary(every_sort_of_line).mistakes == []
  for at, byte in every_sort_of_line.bytes {
    if byte is not ' ' | ',' | ':' | '\n' { continue }
    text = "{every_sort_of_line[..at]} zebra{every_sort_of_line[at..]}"
    reading = read_itinerary(text)
    expect not reading.mistakes.is_empty() or words_of(reading.plan).contains("zebra")
  }
}

test "wherever “except” is put in a timed line, it leaves somebody out or is flagged" (
  generated: Trip,
) {
  for booking in generated.with_at_most(2).bookings() {
    line = "{booking.typed()} "
    names = booking.children.map(it => Text(child_names[it])).first_items(1).list()
      + booking.adults.map(it => Text(adult_names[it])).first_items(1).list()
    for at, byte in line.bytes {
      if byte != ' ' { continue }
      for name in names {
        for words in [" except {name}", ",except {name}", " (except {name})"] {
          typed = "{line[..at]}{words}{line[at..]}"
          reading = read_itinerary(trip(:two_groups, typed))
          plan = reading.plan
          is_listed = plan.everyone().any(
            person => plan.name_of(person) == name and plan.entries.any(it => it.lists(person))
          )
          expect (typed, is_listed and reading.mistakes.is_empty()) == (typed, false)
        }
      }
    }
  }
}

test "a line with a stray “except” is flagged once, and keeps its places and its transport" {
  reading = read_itinerary(trip(:one_group, """
    Travel Zoo to the Park: 20 min
    9-10 Owls from Zoo except Ann to Park, except Bo by bus (except Cy): all except one
    """))
  expect reading.mistakes.map(mistake => mistake.line_number) == [2]
  expect reading.plan.entries.map(it => (it.from, it.to, it.transport.text(), it.notes[0]))
    == [("Zoo", "Park", "by bus", "all except one")]
}

test "a day's heading doesn't swallow a list of names or a timed line" {
  expect flagged_lines(trip(:one_group, "Group Bats: Di,\nSunday, Ed")) == [2]
  expect flagged_lines(trip(:one_group, "Monday 9:00-10:00 Owls at Zoo")) == [1]
  expect flagged_lines(trip(:one_group, "Day 1: 9-10 Owls to Park with Yan")) == [1]
  expect mistakes_in(trip(:one_group, """
    Group Bats: Di

    Sunday
    Day 2 - 14 June at the Zoo
    Day 3 to 4
    """))
    == []
}

test "a heading doesn't swallow a timed line that has a slip, or names below a comment" {
  expect flagged_lines(trip(:one_group, "Monday 9-10 Owls at Zoo with Yann")) == [1]
  expect flagged_lines(trip(:one_group, "Group Bats: Di,\n# Late joiners\nSunday, Ed")) == [3]
}

test "no heading hides a timed line that names anybody on the trip" {
  for day in ["Monday", "Day 1", "Day 1 - Monday the 14th of June 2027"] {
    for between in [" ", ":", ": ", " - ", " ("] {
      for line in [
        "9-10 Owls at Zoo",
        "9:30am to 11 Owlz to Park with Yan",
        "09.00–10.00 Bo, Di at Zoo",
        "19-8 Owls at Zoo",
      ] {
        expect flagged_lines(trip(:one_group, "{day}{between}{line}")) == [1]
      }
    }
  }
}

test "wherever a list would run on, a name like a day's is flagged" {
  for list in [
    "Adults: Di,", "Group Bats: Di,", "Team Reds: Ann,", "Role Cook: Yan,", "Cover: Yan,",
    "Absent: Bo,",
  ] {
    for between in ["\n", "\n\n", "\n# More\n", "\n \n# More\n\n"] {
      for name in ["Sunday", "Day Lewis, Ed"] {
        expect mistakes_in(trip(:one_group, "{list}{between}{name}")).size == 1
      }
    }
  }
}

test "Absent lines add up, run on, and have each name once as the roster spells it" {
  reading = read_itinerary(trip(:one_group, """
    ABSENT: zed and Bo,
    # Phoned at 8
      BO, Bats no. 2
    Absent: Ann, Zed
    Group Bats: 2
    """))
  expect reading.mistakes == []
  expect reading.plan.absent.keys() == ["Zed", "Bo", "Bats no. 2", "Ann"]
  expect reading.plan.children.map(child => child.name) == ["Bats no. 1", "Cy"]
  expect reading.plan.adults == ["Yan", "Wes"]
}

test "a slip in an Absent line flags that line alone, and its good names still count" {
  for (line, words, count) in [
    ("Absent: Anne", "Anne", 3),
    ("Absent:", "", 3),
    ("Absent: ,", "", 3),
    ("Absent Bo", "", 3),
    ("Absent: Owls", "Owls", 3),
    ("Absent: Reds", "Reds", 3),
    ("Absent: Cook", "Cook", 3),
    ("Absent: all", "all", 3),
    ("Absent: all adults", "all adults", 3),
    ("Absent: Owls except Bo", "Owls except Bo", 3),
    ("Absent Tuesday: Bo", "Tuesday", 3),
    ("Absent: Anne, Bo", "Anne", 2),
    ("Absent: Bo, Owls, Cy", "Owls", 1),
  ] {
    reading = read_itinerary(trip(:one_group, """
      9:00-10:00 Owls at Hut with Yan
      {line}
      Team Reds: Ann
      Role Cook: Yan
      """))
    expect (line, reading.mistakes.map(it => (it.line_number, it.words[..])))
      == (line, [(2, words)])
    expect reading.plan.entries.map(it => (it.children.size, it.adults.size)) == [(count, 1)]
  }
}

test "a slip in an Absent list is flagged on the line that it's in" {
  expect mistakes_in(trip(:one_group, "Absent: Owls,\nBo, Anne")) == [
    (1, "Owls", "“Owls” isn't one person. Name each who is absent."),
    (2, "Anne", "Nobody is called “Anne”. Check the spelling, or add them above."),
  ]
}

test "the last day may have a night, and days after it are refused" {
  reading = read_itinerary(
    trip(:one_group, "Day\n23:00-12:00 Owls at Zoo\n".repeat(100) + "Day\n9-10 Owls at Zoo")
  )
  expect reading.plan.entries.size == 100 and reading.mistakes.size == 1
}

test "timed lines past the limit are refused" {
  reading = read_itinerary(trip(:one_group, "9-10 Owls at Zoo\n".repeat(1002)))
  expect reading.plan.entries.size == 1000 and reading.mistakes.size == 1
}

test "past a limit, a line that can't be read isn't flagged as well" {
  for lines in ["Day\n".repeat(101), "9-10 Owls at Zoo\n".repeat(1001)] {
    flagged = flagged_lines(trip(:one_group, "Lunch\n{lines}- hats\nTea\n- cake\nStaff away: Al"))
    expect flagged == [1, 1 + lines.lines().size]
  }
}

test "the example reads without mistakes" {
  reading = read_itinerary(example)
  expect reading.mistakes == []
  expect (reading.plan.children.size, reading.plan.adults.size) == (23, 5)
}

test "a place that's misspelled in any of the example's travel times is flagged by name" {
  for index, line in example.lines() {
    route = line.cut(':').0.strip_prefix("Travel ") else continue
    for place in route.split_text(" to ") {
      reading = read_itinerary(example.replace(line, line.replace(place, "{place}x")))
      expect reading.mistakes.map(it => (it.line_number, it.words)) == [(index + 1, "{place}x")]
      expect reading.mistakes[0].message.contains("“{place}x”")
    }
  }
}

test "a travel time with two unused places is one mistake, which names both" {
  expect mistakes_in(trip(:one_group, "Travel Inn to Farm: 5")) == [
    (1, "Inn", "No timed line is at, from or to “Inn” or “Farm”, so this travel time isn't used."),
  ]
}

test "a group is flagged once, on its first line, just when none of its lines has a child" {
  for first in ["", ",", "0 children", "Di"] {
    for second in ["", "0", "2"] {
      reading = read_itinerary(trip(:one_group, "Group Bats: {first}\nGroup BATS: {second}"))
      expected: List<Int> = if reading.plan.children.size == 3 { [1] } else { [] }
      expect reading.mistakes.map(mistake => mistake.line_number) == expected
    }
  }
}

test "no slip in the example makes the reader panic" (at: u16, removed: u8, typed: Text) {
  before = example.first_bytes(Int(at) % example.size)
  after = example.last_bytes(max(0, example.size - before.size - removed))
  _ = read_itinerary("{before}{typed}{after}")
}
