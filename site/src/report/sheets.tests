import ../testing/generated {
  Absentees, Trip, adult_names, child_names, is_absent, without_and_with,
}
import ../testing/model { Model }
import ../testing/trips { braid_for, braid_of, trip }
import ./days { steps_on }
import ./wording { clock }

fn sheet(lines: Str, adult: Int, day: Int = 0) -> List<Text> {
  braid = braid_of(trip(:two_groups, lines))
  steps_on(braid.plan, steps_of(braid, adult), day).map(step => "{clock(step.start)} {step.title}")
}

const relay = """
  9-10 Everyone at Zoo with Xan, Yas
  10-12 Owls at Zoo with Xan
  10-10:20 Bats walk to Park with Yas
  10:20-11:40 Bats at Park with Zed
  11:40-12 Bats walk to Zoo with Zed, Yas
  12-13 Everyone at Zoo with Yas, Zed
  Travel Zoo to Park: 20 min
  """

test "a sheet says whom the adult receives, and whom they hand over" {
  expect sheet(relay, 1) == [
    "09:00 Receive 6 children as the trip starts",
    "09:00 Zoo",
    "10:00 Leave 3 children with Xan",
    "10:00 Zoo to Park on foot",
    "10:20 Hand over 3 children to Zed",
    "10:20 Off duty",
    "11:40 Join Zed, with 3 children",
    "11:40 Park to Zoo on foot",
    "12:00 Receive 3 children from Xan",
    "12:00 Zoo",
    "13:00 Hand over 6 children as the trip ends",
  ]
}

test "a journey's duty says where to meet" {
  lines = """
    9-10 Everyone from Zoo to Park by coach with all
    10-11 Everyone to Zoo with all
    Travel Zoo to Park: 20 min
    """
  expect sheet(lines, 0)[1..3] == ["09:00 Zoo to Park by coach", "10:00 Park to Zoo"]
}

test "an adult who moves alone is told when to leave" {
  lines = """
    9-10 Xan at Park
    9-11 Everyone at Zoo with Yas, Zed
    11-12 Everyone at Zoo with all
    Travel Zoo to Park: 20 min
    """
  expect sheet(lines, 0)[..3]
    == ["09:00 Park", "10:00 Off duty", "10:40 Make your own way from Park to Zoo"]
}

test "an adult who misses a line is sent on from where they really are" {
  lines = """
    9-10 Xan at Park
    10-10:15 Xan at Zoo
    11-12 Xan at Zoo
    Travel Zoo to Park: 20 min
    """
  expect sheet(lines, 0)
    == ["09:00 Park", "10:00 Off duty", "10:40 Make your own way from Park to Zoo", "11:00 Zoo"]
}

test "children who go to nobody, or go home, are told apart" {
  lines = "Ratio at Home: none\n9-10 Everyone at Zoo with all\n10-11 Owls at Home"
  braid = braid_of(trip(:two_groups, lines))
  expect steps_of(braid, 0)[2..].map(step => (step.title, step.detail, step.is_unsafe)) == [
    ("Nobody is there to take 3 children", "Di, Ed, Flo", true),
    ("Hand over 3 children at Home", "Ann, Bo, Cy", false),
  ]
}

test "children who come from home are received from there" {
  lines = "Ratio at Home: none\n8-9 Everyone at Home\n9-10 Everyone to Zoo with all"
  expect sheet(lines, 0)[0] == "09:00 Receive 6 children from Home"
}

test "a night is on both sheets, and its hand-over is on the morning's" {
  lines = "Monday\n21-8 Everyone at Zoo with Xan, Yas\nTuesday\n8-9 Everyone at Zoo with Yas, Zed"
  expect sheet(lines, 0) == ["21:00 Receive 6 children as the trip starts", "21:00 Zoo"]
  expect sheet(lines, 0, day: 1) == ["21:00 Zoo", "08:00 Hand over 6 children to Zed"]
  expect sheet("21-8 Everyone at Zoo with all", 0).size == 3
}

test "an adult who follows their sheet always has just the children that it says" (
  generated: Trip,
) {
  braid = braid_for(generated)
  for adult in 0..3 {
    var supervised = List<Int>(), now = 0
    for step in steps_of(braid, adult) {
      expect now <= step.start <= step.end
      now = step.end
      match step.kind {
        :receive => supervised.extend(step.children)
        :hand_over => {
          expect step.children.all(child => supervised.has(child))
          supervised.retain(child => not step.children.has(child))
        }
        :duty => expect supervised.sorted() == step.children
        :travel | :rest => {}
      }
    }

    expect supervised == []
  }
}

test "an adult who follows their sheet is always where their next duty starts" (generated: Trip) {
  braid = braid_for(generated)
  model = Model(generated)
  for adult in 0..3 {
    var place: Text? = none, last: Int? = none
    for step in steps_of(braid, adult) {
      if step.kind is :travel {
        (from, to) = step.title.trim_prefix("Make your own way from ").cut_text(" to ")
        expect place == Text(from)
        place = to.map(it => Text(it))
      } else if step.kind is :duty {
        index = model.duty_of(adult, step.start) else panic("a duty is in the model too")
        expect place is none or last == index or place == Text(model.lines[index].from.name)
        (place, last) = (Text(model.lines[index].to.name), index)
      }
    }
  }
}

test "each hand-over is on both adults' sheets" (generated: Trip) {
  braid = braid_for(generated)
  for giver in 0..3 {
    for taker in 0..3 {
      given = exchanges(braid, giver, "Hand over", adult_names[taker])
      expect given == exchanges(braid, taker, "Receive", adult_names[giver])
    }
  }
}

fn exchanges(braid: Braid, adult: Int, verb: Str, other: Str) -> List<(Int, Text)> {
  steps =
    steps_of(braid, adult).filter(it => it.title.starts_with(verb) and it.title.contains(other))
  steps.map(step => (step.start, step.detail)).sorted()
}

// One child's part in a hand-over. `others` are the adults whom it names.
data Exchange { minute: Int, child: Text, is_received: Bool, others: List<Int>, is_unsafe: Bool }

fn exchanges_in(step: Step) -> List<Exchange> {
  if step.kind is not :receive | :hand_over { return [] }
  others = [0, 1, 2].filter(adult => step.title.contains(adult_names[adult]))
  step.detail.split_text(", ").list().map(name => Exchange {
    minute: step.start,
    child: name,
    is_received: step.kind is :receive,
    others: copy others,
    is_unsafe: step.is_unsafe,
  })
}

fn model_exchange(model: Model, adult: Int, child: Int, minute: Int) -> Exchange? {
  (before, after) = (model.adults_with(child, minute - 1), model.adults_with(child, minute))
  is_received = after.has(adult)
  if before.has(adult) == is_received { return none }

  (own_side, far_side) = if is_received { (after, before) } else { (before, after) }
  changing = far_side.filter(other => not own_side.has(other))
  Exchange {
    minute,
    child: child_names[child],
    is_received,
    others: if changing.is_empty() { far_side } else { changing },
    is_unsafe: model.is_alone(child, if is_received { minute - 1 } else { minute }),
  }
}

test "a sheet has just the model's hand-overs, and names the right people" (
  generated: Trip,
  absentees: Absentees,
) {
  for absent in without_and_with(absentees) {
    expect_model_exchanges(braid_for(generated, absent: absent), Model(generated, absent: absent))
  }
}

fn expect_model_exchanges(braid: Braid, model: Model) {
  for adult, name in adult_names {
    position = braid.plan.adults.find(name)
    expect (position is none) == is_absent(model.absent, name)

    // Nobody can come or go outside the adult's own lines.
    var minutes = Set<Int>(), expected = List<Exchange>()
    for line in model.lines.filter(line => line.adults.has(adult)) {
      for minute in line.start..=line.end { minutes.add(minute) }
    }

    for minute in minutes.keys().sorted() {
      expected += [0, 1, 2, 3, 4, 5].filter_map(
        child => model_exchange(model, adult, child, minute)
      )
    }

    steps = position.map(it => steps_of(braid, it)) else []
    expect steps.flat_map(exchanges_in).sorted_by(it => (it.minute, it.child)) == expected
  }
}

test "a sheet's words name just the children and adults who are there" (generated: Trip) {
  braid = braid_for(generated)
  model = Model(generated)
  for adult in 0..3 {
    for step in steps_of(braid, adult) {
      if step.kind is :receive | :hand_over {
        expect step.title.contains(" {step.children.size} child")
      }

      if step.kind is not :duty { continue }

      index = model.duty_of(adult, step.start) else panic("a duty is in the model too")
      children = model.children_in(index, step.start)
      (who, company) = step.detail.cut('.')
      expect who
        == if children.is_empty() { "No children" } else { name_children(braid.plan, children) }
      expect [0, 1, 2].filter(other => company?.contains(adult_names[other]) == true)
        == model.adults_in(index, step.start).filter(other => other != adult)
    }
  }
}

test "an adult is told of each move that they make alone, and when to leave" (generated: Trip) {
  braid = braid_for(generated)
  model = Model(generated)
  for adult in 0..3 {
    var expected = List<(Int, Int, Text)>(), last: Int? = none
    for index, next in model.lines {
      minutes = List.filled_by(next.end - next.start, past => next.start + past)
      arrives = minutes.first_where(minute => model.duty_of(adult, minute) == index) else continue
      left = model.lines[replace(edit last, index) else continue]
      if left.to == next.from { continue }
      leaves = model.travel(left.to, next.from).map(it => max(left.end, arrives - it)) else left.end
      expected.push((leaves, arrives, "Make your own way from {left.to.name} to {next.from.name}"))
    }

    ways = steps_of(braid, adult).filter(step => step.kind is :travel)
    expect ways.map(step => (step.start, step.end, step.title)) == expected
  }
}
