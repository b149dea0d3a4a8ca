import ../reading/reader { read_itinerary }
import ../rules/plan { Minute }
import ../testing/generated { Absentees, Trip, Wanted, adult_names }
import ../testing/model { Model }
import ../testing/trips { braid_for, braid_of, example, trip }
import ./edits { lines_of }
import ./problems { problems_in, title_of }

// Each fix for the first problem, with the line that it writes.
fn offers(text: Str) -> List<(Text, Text)> {
  braid = Braid(read_itinerary(text).plan)
  fixes_for(text, braid, problems_in(braid)[0])
    .map(it => (it.label, lines_of(it.text)[it.line_number - 1]))
}

test "a shortage is offered only the adults who are free and can get there and back" {
  expect offers(trip(:two_groups, """
    9-10 Everyone with Xan at Zoo: lions: 3
    10:10-11 Yas at Park
    10-11 Everyone at Zoo with Xan, Zed
    Travel Zoo to Park: 20 min
    """))
    == [("Add Zed on line 1", "9-10 Everyone with Xan, Zed at Zoo: lions: 3")]
  expect offers(example).map(offer => offer.0) == ["Add Sam on line 41"]
}

test "an adult who is booked twice can be swapped, or left out where they aren't needed" {
  lines = "9-10 Owls at Zoo with Xan\n9-10 Bats at Zoo with Xan, Yas"
  expect offers(trip(:two_groups, lines)) == [
    ("Swap Xan for Zed on line 2", "9-10 Bats at Zoo with Yas, Zed"),
    ("Leave out Xan on line 2", "9-10 Bats at Zoo with Yas"),
    ("Swap Xan for Zed on line 1", "9-10 Owls at Zoo with Zed"),
  ]
}

test "a fix never drops a child or a misspelled name from its line" {
  expect offers(trip(:two_groups, "9-10 Everyone except Ann at Zoo with Ann, Xan")) == []
  expect offers(trip(:two_groups, "9-10 Everyone at Zoo with Xan, Yass")) == []
}

test "adding an adult doesn't drop a child who is written after “with”" {
  text = trip(:two_groups, """
    9-10 Bats, Bo, Cy at Zoo with all
    10-11 Bats at Zoo with Ann, Yas
    10-11 Bo, Cy at Zoo with Zed
    """)
  braid = braid_of(text)
  shortage = problems_in(braid).first_where(it => it.fault is :shortage(_)) else panic("it has one")
  expect fixes_for(text, braid, shortage).all(fix => lines_of(fix.text)[1].contains("Ann"))
}

test "an adult who is swapped out doesn't stay on the line" {
  text = trip(:two_groups, "9-10 Owls at Zoo with Xan\n9-10 Bats, Xan at Zoo")
  braid = braid_of(text)
  expect fixes_for(text, braid, problems_in(braid)[1])
    .all(fix => not lines_of(fix.text)[fix.line_number - 1].contains("Xan"))
}

test "a fix doesn't take the only adult from one group to give them to another" {
  text = trip(:two_groups, "9-10 Owls at Zoo with Xan\n9-10 Bats at Zoo with Xan")
  braid = braid_of(text)
  labels = fixes_for(text, braid, problems_in(braid)[1]).map(fix => fix.label)
  expect labels.filter(label => label.starts_with("Leave")) == ["Leave out Xan on line 2"]
}

test "a gap's line says am where its night could be taken for an evening" {
  expect offers(trip(:two_groups, """
    Monday
    20-21 All at Zoo with all
    Tuesday
    10-11 All at Zoo with all
    """))
    == [("Add a line for Everyone at Zoo", "21:00-10:00am Everyone at Zoo")]
}

test "a gap that no one line could fill has no fix" {
  expect offers(trip(:two_groups, """
    20-21 All at Zoo with all
    Day 2
    Day 3
    8-9 All at Zoo with all
    """))
    == []
}

test "a missing travel time is asked for beside the others" {
  expect offers(trip(:two_groups, "9-10 Everyone from Zoo to Pier with all"))
    == [("Type the time from Zoo to Pier", "Travel Zoo to Pier: ")]
}

test "a change of adults leaves every line's times, places and children alone" (generated: Trip) {
  short = generated.with_at_most(4)
  (text, flagged, braid) = (short.typed(), short.unused_lines(), braid_for(short))
  for problem in problems_in(braid) {
    if problem.fault is not :shortage(_) | :clash(_, _) | :too_far(_, _) { continue }
    for fix in fixes_for(text, braid, problem) {
      expect without_adults(braid_of(fix.text, flagged: flagged).plan) == without_adults(braid.plan)
    }
  }
}

test "a change to a line does what it says, and leaves nobody worse off" (generated: Trip) {
  short = generated.with_at_most(4)
  (text, flagged, braid) = (short.typed(), short.unused_lines(), braid_for(short))
  for problem in problems_in(braid) {
    for fix in fixes_for(text, braid, problem) {
      // A new line is only begun, and the teacher finishes it.
      if lines_of(fix.text).size != lines_of(text).size { continue }

      after = braid_of(fix.text, flagged: flagged)
      expect troubles_by_minute(braid).has_all(troubles_by_minute(after))
      (old_line, new_line) = (line_in(braid.plan, fix), line_in(after.plan, fix))
      for adult, name in adult_names {
        is_added = fix.label.contains("Add {name}") or fix.label.contains("for {name}")
        is_removed = fix.label.contains("Swap {name}") or fix.label.contains("Leave out {name}")
        expect new_line.adults.has(adult)
          == (is_added or (old_line.adults.has(adult) and not is_removed))
      }
    }
  }
}

fn line_in(plan: Plan, fix: Fix) -> Entry {
  plan.entries.first_where(it => it.line_number == fix.line_number) else panic("it's a timed line")
}

// A shortage is the children's trouble, and not that of an adult who comes to help. Each need
// that's missing is a trouble of its own.
fn troubles_by_minute(braid: Braid) -> Set<(Text, Person, Minute)> {
  var troubles = Set<(Text, Person, Minute)>()
  for problem in problems_in(braid) {
    wanted = if problem.fault is :no_cover(_, _) { problem.sentence.cut(' ').0 } else { "" }
    for person in problem.people {
      if problem.fault is :shortage(_) and person is :adult(_) { continue }
      for minute in problem.start..problem.end {
        troubles.add(("{title_of(problem.fault)}{wanted}", person, minute))
      }
    }
  }

  troubles
}

fn without_adults(plan: Plan) -> List<Entry> {
  plan.entries.map(it => Entry { ..it, adults: Set() })
}

test "forgotten children aren't added to a line that hasn't the adults for them" {
  expect offers(trip(:two_groups, "9-10 Owls at Zoo with Xan\n9-10 Di, Ed at Zoo with Yas"))
    == [("Add Flo on line 2", "9-10 Flo, Di, Ed at Zoo with Yas")]
}

test "every fix for a gap can be read, and closes that gap" (generated: Trip) {
  short = generated.with_at_most(4)
  (text, flagged, braid) = (short.typed(), short.unused_lines(), braid_for(short))
  for gap in problems_in(braid).filter(problem => problem.fault is :gap(_)) {
    for fix in fixes_for(text, braid, gap) {
      plan = braid_of(fix.text, flagged: flagged).plan
      expect gap.people.all(child => entry_of(plan, child, gap.start) is not none)
      expect gap.people.all(child => entry_of(plan, child, gap.end - 1) is not none)
    }
  }
}

test "missing cover is offered only the free adults who would meet it" {
  lines = "Role Medic: Xan, Zed\nCover: Medic\n9-10 Xan at Zoo\n9-10 Everyone at Zoo"

  // Yas would ease the shortage, which is listed first, but isn't a medic.
  text = trip(:two_groups, lines)
  braid = braid_of(text)
  expect problems_in(braid).map(it => fixes_for(text, braid, it).map(fix => fix.label).join(", "))
    == ["Add Yas on line 4, Add Zed on line 4", "Add Zed on line 4"]
  expect offers(trip(:one_group, "Cover for Bo: Wes\n9-10 Owls at Zoo with Yan"))
    == [("Add Wes on line 2", "9-10 Owls at Zoo with Yan, Wes")]
}

test "an adult who is still catching up isn't offered for minutes that they'd miss" {
  text = trip(:one_group, """
    Travel Hut to Lake: 30 min
    Cover at Lake: Zed
    9-10 Zed at Hut
    10-10:10 Zed at Lake
    10:10-11 Owls at Lake with Yan
    """)
  braid = braid_of(text)
  [_, missing] = problems_in(braid) else panic("Zed is late, and then missing")
  expect fixes_for(text, braid, missing) == []
}

test "a clash's fix doesn't take away one cover where another is missing already" {
  text = trip(:one_group, """
    Group Bats: Di, Ed
    Travel Hut to Lake: 20 min
    Role Lifeguard: Zed
    Role Medic: Wes
    Cover at Lake: Lifeguard, Medic
    9:00-10:00 Owls at Lake with Yan, Zed
    9:00-10:00 Bats at Hut with Zed, Wes
    """)
  expect problems_in(braid_of(text)).map(problem => problem.sentence)
    == ["Zed can't be both at Lake (line 6) and at Hut (line 7).", "Medic needed for Owls at Lake."]
  expect offers(text) == [("Leave out Zed on line 7", "9:00-10:00 Bats at Hut with Wes")]
}

test "a gap's line may lack cover itself, but mustn't move a journey away from its driver" {
  expect offers(trip(:one_group, """
    Cover at Hut: Yan
    9-10 Owls at Hut with Yan
    11-12 Owls at Hut with Yan
    """))
    == [("Add a line for Owls at Hut", "10:00-11:00 Owls at Hut")]

  // The line would have all three at the Hut, and so the journey would start from there.
  text = trip(:one_group, """
    Travel Hut to Lake: 20 min
    Travel Lake to Farm: 20 min
    9-10 Ann at Hut with Yan
    9-10 Bo, Cy at Lake with Zed
    9-11 Wes at Lake
    11-12 Owls to Farm by minibus with Wes
    """)
  expect offers(text).size == 1
  expect offers("{text}\nCover by minibus: Wes") == []
}

// Only adults are changed, so the model's lines stay in the plan's order.
test "no change of adults loses a child any cover, and one that's offered for it gives it" (
  generated: Trip,
) {
  short = generated.with_at_most(4)
  (text, braid, before) = (short.typed(), braid_for(short), Model(short))
  for problem in problems_in(braid).filter(problem => problem.fault is not :gap(_)) {
    for fix in fixes_for(text, braid, problem) {
      var after = copy before
      for index, entry in read_itinerary(fix.text).plan.entries {
        after.lines[index].adults = entry.adults.keys()
      }

      for wanted in Wanted.all {
        is_asked = problem.sentence.lower_ascii().starts_with("{wanted.name} needed")
        for line in before.lines {
          for child in line.children {
            for minute in line.start..line.end {
              is_fixed = is_asked
                and problem.start <= minute < problem.end
                and problem.people.has(:child(child))
              if is_fixed or before.has_cover(child, wanted, minute) {
                expect after.has_cover(child, wanted, minute)
              }
            }
          }
        }
      }
    }
  }
}

test "a fix adds nobody who is absent, and takes none of them off its line" {
  lines = "Ratio: 1:2\nAbsent: Zed\n9-10 Owls at Hut with"
  expect offers(trip(:one_group, "{lines} Yan"))
    == [("Add Wes on line 3", "9-10 Owls at Hut with Yan, Wes")]
  expect offers(trip(:one_group, "{lines} Zed, Yan"))
    == [("Add Wes on line 3", "9-10 Owls at Hut with Zed, Yan, Wes")]
  expect offers(trip(:two_groups, """
    Absent: Ann
    9-10 Everyone except Ann at Zoo with Ann, Xan
    """))
    == []
  expect offers(trip(:two_groups, "Absent: Ed\n9-10 Owls at Zoo with Xan\n9-10 Di at Zoo with Yas"))
    == [("Add Flo on line 3", "9-10 Flo, Di at Zoo with Yas")]
}

test "a role whose adults are all absent is still needed, and none of them is offered" {
  text = trip(:one_group, """
    Role Medic: Zed
    Cover: Medic
    Absent: Zed
    9-10 Owls at Hut with Yan, Zed
    """)
  expect problems_in(braid_of(text)).map(it => it.sentence) == ["Medic needed for Owls at Hut."]
  expect offers(text) == []
}

test "an adult can be left out of a line whose children are all absent" {
  text = trip(:one_group, """
    Absent: Bo, Wes
    9-10 Owls at Hut with Yan, Zed
    9:30-10 Bo at Hut with Zed
    """)
  expect offers(text) == [
    ("Leave out Zed on line 3", "9:30-10 Bo at Hut"),
    ("Leave out Zed on line 2", "9-10 Owls at Hut with Yan"),
  ]
}

test "no fix names anybody absent, or takes them off a line" (generated: Trip, absent: Absentees) {
  short = generated.with_at_most(4)
  (text, braid) = (short.typed(absent: absent), braid_for(short, absent: absent))
  for problem in problems_in(braid) {
    for fix in fixes_for(text, braid, problem) {
      expect fix.label.words().list().all(word => not braid.plan.absent.has(word.trim_suffix(",")))
      if lines_of(fix.text).size != lines_of(text).size { continue }

      expect troubles_by_minute(braid)
        .has_all(troubles_by_minute(braid_of(fix.text, flagged: short.unused_lines())))
      (old_line, new_line) =
        (lines_of(text)[fix.line_number - 1], lines_of(fix.text)[fix.line_number - 1])
      expect braid.plan.absent.all(name => old_line.contains(name) == new_line.contains(name))
    }
  }
}
