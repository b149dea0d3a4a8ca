import ../testing/generated { Absentees, Trip, adult_names, child_names, without_and_with }
import ../testing/model { Model }
import ../testing/trips { braid_for, braid_of, trip }
import ./care_rows { care_at }
import ./problems { problems_in, title_of }
import ./sheets { steps_of }

fn warned_days(lines: Str, adult: Int) -> List<Int> {
  braid = braid_of(trip(:two_groups, lines))
  problems = problems_in(braid)
  [0, 1, 2].filter(day => not warnings_on(braid.plan, problems, adult, day).is_empty())
}

test "a problem that ends or starts at midnight is on only one sheet" {
  expect warned_days("Monday\n21-24 All at Zoo with Xan\nTuesday\n0-8 All at Zoo with all", 0)
    == [0]
  expect warned_days("Monday\n21-24 All at Zoo with all\nTuesday\n0-8 All at Zoo with Xan", 0)
    == [1]
  expect warned_days("Monday\n21-0:01 All at Zoo with Xan\nTuesday\n0:01-8 All at Zoo with all", 0)
    == [0, 1]
}

test "each sheet warns of just the model's problems for that adult and day" (generated: Trip) {
  braid = braid_for(generated)
  problems = problems_in(braid)
  model = Model(generated)
  findings = model.whole_findings()
  last_day = braid.plan.days.size - 1
  for adult in 0..3 {
    for day in 0..=last_day {
      expected = findings.filter(it => {
        model.warns(adult, it)
          and it.end > day * 1440
          and (it.start < (day + 1) * 1440 or day == last_day)
      })

      warnings = warnings_on(braid.plan, problems, adult, day)
      expect warnings == problems.filter(problem => warnings.has(problem))
      found = warnings.map(it => {
        (it.start, it.end, Text(title_of(it.fault)), braid.bands[it.band].party.entry else -1)
      })

      expect found.sorted()
        == expected.map(it => (it.start, it.end, it.title, it.line else -1)).sorted()
    }
  }
}

test "an adult is told why, whenever their children come from nobody or go to nobody" (
  generated: Trip,
) {
  braid = braid_for(generated)
  problems = problems_in(braid)
  for adult in 0..3 {
    var warnings = List<Problem>()
    for day in 0..braid.plan.days.size { warnings += warnings_on(braid.plan, problems, adult, day) }
    for step in steps_of(braid, adult).filter(step => step.is_unsafe) {
      minute = if step.kind is :receive { step.start - 1 } else { step.start }
      for child in step.children {
        expect warnings.any(it => it.start <= minute < it.end and it.people.has(:child(child)))
      }
    }
  }
}

test "an adult's sheets have all of their steps in order, and repeat only nights" (
  generated: Trip,
) {
  braid = braid_for(generated)
  for adult in 0..3 {
    steps = steps_of(braid, adult)
    var printed = List<Step>()
    for day in 0..braid.plan.days.size {
      for step in steps_on(braid.plan, steps, day) {
        if step.start >= day * 1440 {
          printed.push(step)
        } else {
          expect step.kind is :duty and printed.last() == step
        }
      }
    }

    expect printed == steps
  }
}

test "a hand-over at midnight has its notes, though that day's sheet has no Care box" {
  braid = braid_of(trip(:two_groups, """
    Care Bo: pills
    Monday
    21-24 All at Zoo with Xan
    Tuesday
    0-8 All at Zoo
    """))
  expect [0, 1].map(day => care_on(braid, 0, day).size) == [1, 0]
  [hand_over] = steps_on(braid.plan, steps_of(braid, 0), 1) else panic("it has one step")
  expect care_at(braid.plan, hand_over).map(row => row.text(braid.plan)) == ["Bo: pills"]
}

test "each sheet and each hand-over has just the model's care notes" (
  generated: Trip,
  absentees: Absentees,
) {
  for absent in without_and_with(absentees) {
    expect_model_care(braid_for(generated, absent: absent), Model(generated, absent: absent))
  }
}

// The model's people keep their numbers whoever is absent, so they're matched by name.
fn expect_model_care(braid: Braid, model: Model) {
  plan = braid.plan
  for position, name in plan.adults {
    adult = adult_names.find(name) else panic("every adult is one of the model's")
    for day in 0..plan.days.size {
      end = if day == plan.days.size - 1 { Int.max_value() } else { (day + 1) * 1440 }
      expect care_on(braid, position, day).map(row => row.text(plan))
        == model.care_for(model.children_of(adult, day * 1440, end))
    }

    for step in steps_of(braid, position) {
      children = step.children.filter_map(child => child_names.find(plan.children[child].name))
      expect care_at(plan, step).map(row => row.text(plan))
        == model.care_for(if step.kind is :duty { [] } else { children })
    }
  }
}
