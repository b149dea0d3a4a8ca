import ../testing/generated {
  Absentees, Trip, adult_names, child_names, is_absent, without_and_with,
}
import ../testing/model { Finding, Model, in_order }
import ../testing/trips { braid_for, braid_of, example, trip }
import ./sheets { steps_of }
import ./wording { clock_span }

fn report(text: Str) -> List<Text> {
  braid = braid_of(text)
  problems_in(braid)
    .map(it => "{clock_span(it.start, it.end)} {line_of(braid, it) else 0} {it.sentence}")
}

test "the example has just the problems that were put in it" {
  expect report(example) == [
    "14:50–15:05 41 16 children at Forest with only Priya. That needs 2 adults.",
    "14:50–15:05 41 Tom can't reach Forest by 14:50. It's 25 min from Lake, leaving at 14:40.",
    "13:30–16:15 54 Nothing is planned for Zain.",
  ]
}

test "a clash names both lines, and only the time that they share" {
  expect report(trip(:two_groups, """
    9-11 Everyone at Zoo with Xan, Yas
    10-10:30 Bo at Park with Yas
    Travel Zoo to Park: 20 min
    """))
    == ["10:00–10:30 2 Bo (with Yas) can't be both at Zoo (line 1) and at Park (line 2)."]
}

test "a child who is in no line at all is flagged for the whole trip" {
  expect report(trip(:two_groups, """
    9-10 Owls at Zoo with Xan
    10-11 Owls, Di at Zoo with Xan, Yas
    """))
    == [
      "09:00–10:00 2 Nothing is planned for Bats.",
      "10:00–11:00 0 Nothing is planned for Ed and Flo.",
    ]
}

test "while no line lists a child, the gap lasts as long as the adults' lines" {
  expect report(trip(:two_groups, "8-9 Xan at Zoo\n10-11 Yas at Zoo"))
    == ["08:00–11:00 0 Nothing is planned for Everyone."]
}

test "journeys that are rushed, unstaffed or untimed" {
  expect report(trip(:two_groups, """
    9-9:15 All from Zoo to Park
    9:15-10 All to Pier with all
    Travel Zoo to Park: 20 min
    """))
    == [
      "09:00–09:15 1 6 children on the way to Park with no adult. That needs 2 adults.",
      "09:00–09:15 1 Zoo to Park takes 20 min, but this journey has 15 min.",
      "09:15–10:00 2 Nothing says how long it takes from Park to Pier, so that can't be checked.",
    ]
}

test "a move that has no travel time is flagged, however long there is for it" {
  expect report(trip(:two_groups, """
    9-10 Xan at Pier
    9-15 All at Zoo with Yas, Zed
    14-15 Xan at Zoo
    """))
    == ["14:00–15:00 3 Nothing says how long it takes from Pier to Zoo, so that can't be checked."]
}

test "children who can't arrive in time are flagged, though their adults are there already" {
  expect report(trip(:two_groups, """
    9-10 All at Zoo with Xan, Yas
    10-11 Owls at Park with Zed
    10-11 Bats at Zoo with Xan
    Travel Zoo to Park: 20 min
    """))
    == ["10:00–10:20 2 Owls can't reach Park by 10:00. It's 20 min from Zoo, leaving at 10:00."]
}

test "an adult who is still on the way doesn't count, however many lines start meanwhile" {
  text = """
    Adults: Xan, Yas
    Group Owls: 6
    Travel Pier to Zoo: 1h
    Monday
    9-10 Xan at Pier
    9-10 All at Zoo with Yas
    """
  late = "10:00–11:00 8 Xan can't reach Zoo by 10:00. It's 1 h from Pier, leaving at 10:00."
  expect report("{text}\n10:15-12 All at Zoo with Xan\n10-10:15 All at Zoo with Xan, Yas")
    == [late, "10:15–11:00 7 6 children at Zoo with no adult. That needs 1 adult."]
  expect report(
    "{text}\n10:20-12 All at Park with Xan\n10-10:20 All to Park with Xan, Yas\nTravel Zoo to Park: 20"
  ) == [late, "10:20–11:20 7 6 children at Park with no adult. That needs 1 adult."]
}

test "children need adults as soon as they leave a place that needs none" {
  expect report(trip(:two_groups, """
    Ratio at Zoo: none
    9-10 All at Zoo
    10-10:20 All to Park
    Travel Zoo to Park: 20 min
    """))
    == ["10:00–10:20 3 6 children on the way to Park with no adult. That needs 2 adults."]
}

test "with no ratio typed, one adult may have eight children and not nine" {
  lines = "Adults: Xan\n9-10 All at Zoo with Xan"
  expect report("Group Owls: 8\n{lines}") == []
  expect report("Group Owls: 9\n{lines}")
    == ["09:00–10:00 3 9 children at Zoo with only Xan. That needs 2 adults."]
}

// What a problem tells the teacher, in the model's terms.
fn findings_of(braid: Braid, problem: Problem) -> List<Finding> {
  names = problem.people.map(person => braid.plan.name_of(person))
  finding = Finding {
    title: title_of(problem.fault),
    start: problem.start,
    end: problem.end,
    line: braid.bands[problem.band].party.entry,
    children: names.filter_map(name => child_names.find(name)),
    adults: names.filter_map(name => adult_names.find(name)),
    wanted: if problem.fault is :no_cover(_, _) {
      problem.sentence.cut(' ').0.lower_ascii()
    } else {
      ""
    },
    says_absent: problem.sentence.ends_with(". {problem.sentence.cut(' ').0} is absent."),
  }

  // The model has no bands, so it reports these a minute at a time.
  if problem.fault is not :gap(_) | :shortage(_) | :no_cover(_, _) { return [finding] }
  List.filled_by(problem.end - problem.start, past => Finding {
    ..finding,
    start: problem.start + past,
    end: problem.start + past + 1,
  })
}

test "the problems on show are just the model's, with the same times and people" (
  generated: Trip,
  absentees: Absentees,
) {
  for absent in without_and_with(absentees) {
    braid = braid_for(generated, absent: absent)
    problems = problems_in(braid)
    expect problems.is_sorted_by(problem => (problem.start, problem.fault is :no_cover(_, _)))
    expect problems.all(problem => braid.bands[problem.band].start == problem.start)
    expect in_order(problems.flat_map(problem => findings_of(braid, problem)))
      == in_order(Model(generated, absent: absent).findings())
  }
}

test "each band shows the people that the model has there" (generated: Trip, absentees: Absentees) {
  for absent in without_and_with(absentees) {
    (braid, model) = (braid_for(generated, absent: absent), Model(generated, absent: absent))
    expect braid.plan.entries.size == model.lines.size
    for band in braid.bands {
      children = band.party.children.map(child => braid.plan.children[child].name)
      adults = band.party.adults.map(adult => braid.plan.adults[adult])
      expect (children + adults).all(name => not is_absent(absent, name))
      for minute in band.start..band.end {
        expect children
          == model.children_in(band.party.entry, minute).map(it => Text(child_names[it]))
        there = band.party.entry.map(it => model.adults_in(it, minute)) else []
        expect adults == there.map(it => Text(adult_names[it]))
      }
    }
  }
}

test "care, roles and cover change no band, no step and no other problem" (generated: Trip) {
  braid = braid_for(generated)
  text = generated.typed()
  lines = text.lines().map(line => Text(line))
  plain = lines.filter(line => not ["Care", "Role", "Cover"].any(word => line.starts_with(word)))
  without = braid_of(plain.join("\n"), flagged: generated.unused_lines())
  expect braid.bands == without.bands
  expect [0, 1, 2].all(adult => steps_of(braid, adult) == steps_of(without, adult))
  expect problems_in(braid).filter(it => it.fault is not :no_cover(_, _)) == problems_in(without)
}

const late_lifeguard = """
  Travel Hut to Lake: 20 min
  Role Lifeguard: Zed
  Cover at Lake: Lifeguard
  9:00-10:00 Zed at Hut
  10:00-11:00 Owls at Lake with Yan, Zed
  """

test "an adult gives no cover until they arrive, and that's listed after their lateness" {
  expect report(trip(:one_group, late_lifeguard)) == [
    "10:00–10:20 5 Zed can't reach Lake by 10:00. It's 20 min from Hut, leaving at 10:00.",
    "10:00–10:20 5 Lifeguard needed for Owls at Lake.",
  ]
}

test "missing cover is one problem however many lines ask for it, with just those who need it" {
  text = trip(:one_group, """
    Group Bats: Di, Ed
    Role First aider: Yan
    Cover: First aider
    Cover for Di: First aider
    9:00-10:00 Owls at Hut with Yan
    9:00-10:00 Bats at Hut with Zed
    """)
  expect report(text) == ["09:00–10:00 6 First aider needed for Bats at Hut."]
  expect report(text.replace("Cover: First aider", ""))
    == ["09:00–10:00 6 First aider needed for Di at Hut."]
}

test "each role and adult is needed, and one adult may meet several" {
  lines = "Role Cook: Zed\nRole Medic: Zed\nCover: Medic, Zed, Cook\n9-10 Owls at Hut with"
  expect report(trip(:one_group, "{lines} Zed")) == []
  expect report(trip(:one_group, "{lines} Yan, Wes"))
    == ["Medic", "Zed", "Cook"].map(it => "09:00–10:00 4 {it} needed for Owls at Hut.")
}

test "a place's cover isn't for the way there or back, and a transport's is for its journeys" {
  expect report(trip(:one_group, """
    Travel Hut to Lake: 20 min
    Cover at Lake: Zed
    Cover by Minibus: Wes
    9-10 Owls from Hut to Lake by minibus with Yan
    10-11 Owls at Lake with Yan
    11-12 Owls to Hut by coach with Yan
    12-13 Yan to Lake by minibus
    """))
    == [
      "09:00–10:00 4 Wes needed for Owls on the way to Lake.",
      "10:00–11:00 5 Zed needed for Owls at Lake.",
    ]
}

test "a transport's cover holds for each way that a journey writes it" {
  expect report(trip(:one_group, """
    Cover by bus: Wes
    9-10 Owls from Hut to Hut by bus with Yan
    10-11 Owls walk to Hut by the BUS with Yan
    11-12 Owls walk to Hut with Yan
    """))
    == [
      "09:00–10:00 2 Wes needed for Owls on the way to Hut.",
      "10:00–11:00 3 Wes needed for Owls on the way to Hut.",
    ]
}

test "a place that needs no ratio has only its own cover" {
  lines = "Ratio at Home: none\nCover: Yan\nCover for Ann: Zed\n9-10 Owls at Home"
  expect report(trip(:one_group, lines)) == []
  expect report(trip(:one_group, "{lines}\nCover at Home: Wes"))
    == ["09:00–10:00 4 Wes needed for Owls at Home."]
}

test "an adult on another line at the same place gives no cover" {
  expect report(trip(:one_group, "Cover: Zed\n9-10 Owls at Hut with Yan\n9-10 Zed at Hut"))
    == ["09:00–10:00 2 Zed needed for Owls at Hut."]
}

test "a Cover line still asks for an absent adult, until it's changed or its child is absent too" {
  cases: List<(Text, Text, List<Text>)> = [
    ("Cover for Ann: Zed", "Zed", ["Zed needed for Ann at Hut. Zed is absent."]),
    ("Cover: Zed", "Zed", ["Zed needed for Owls at Hut. Zed is absent."]),
    ("Cover at Hut: Zed", "Zed", ["Zed needed for Owls at Hut. Zed is absent."]),
    ("Cover for Ann: Yan", "Zed", []),
    ("Cover for Ann: Zed", "Ann, Zed", []),
    (
      "Cover: all",
      "Zed",
      ["Zed needed for Owls at Hut. Zed is absent.", "Wes needed for Owls at Hut."],
    ),
  ]
  for (cover, absent, sentences) in cases {
    text = trip(:one_group, "{cover}\nAbsent: {absent}\n9-10 Owls at Hut with Yan, Zed")
    expect (cover, report(text)) == (cover, sentences.map(it => "09:00–10:00 3 {it}"))
  }
}

test "a comma after a place doesn't escape its ratio or its cover" {
  expect report(trip(:one_group, """
    Group Bats: Di
    Ratio at Lake: 1:2
    Cover at Lake: Zed
    9-10 Bats at Lake with Zed
    9-10 Owls at Lake, with Yan
    """))
    == [
      "09:00–10:00 5 3 children at Lake with only Yan. That needs 2 adults.",
      "09:00–10:00 5 Zed needed for Owls at Lake.",
    ]
}

test "a comma or a full stop after a transport doesn't escape its cover" {
  there = "Travel Hut to Lake: 20 min\nCover by bus: Zed\n9:00-9:20 Owls from Hut to Lake by bus"
  for back in ["9:20-9:40 Owls to Hut by bus, with Yan", "9:20-9:40 Owls to Hut with Yan by bus."] {
    expect report(trip(:one_group, "{there} with Zed\n{back}"))
      == ["09:20–09:40 4 Zed needed for Owls on the way to Hut."]
    expect report(trip(:one_group, "{there} with Yan\n{back}\nAbsent: Zed")) == [
      "09:00–09:20 3 Zed needed for Owls on the way to Lake. Zed is absent.",
      "09:20–09:40 4 Zed needed for Owls on the way to Hut. Zed is absent.",
    ]
  }
}
