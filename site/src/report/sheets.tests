import ./days { steps_on }
import ./generated { Trip, adult_names }
import ./trips { braid_of, trip }
import ./wording { clock }

fn sheet(lines: Str, adult: Int, day: Int = 0) -> List<Text> {
  braid = braid_of(trip(lines))
  steps_on(braid.plan, steps_of(braid, adult), day).map(step => "{clock(step.start)} {step.title}")
}

const relay = """
  9-10 Everyone at Zoo with Xan, Yas
  10-12 Owls at Zoo with Xan
  10-10:20 Bats walk to Park with Yas
  10:20-11:40 Bats at Park with Zed
  11:40-12 Bats walk to Zoo with Zed, Yas
  12-13 Everyone at Zoo with Yas, Zed
  """

test "a sheet says whom the adult receives, and whom they hand over" {
  expect sheet(relay, 1) == [
    "09:00 Receive 6 children as the trip starts",
    "09:00 Zoo",
    "10:00 Leave 3 children with Xan",
    "10:00 To Park on foot",
    "10:20 Hand over 3 children to Zed",
    "10:20 Off duty",
    "11:40 Join Zed, with 3 children",
    "11:40 To Zoo on foot",
    "12:00 Receive 3 children from Xan",
    "12:00 Zoo",
    "13:00 Hand over 6 children as the trip ends",
  ]
}

test "an adult who moves alone is told when to leave" {
  lines = "9-10 Xan at Park\n9-11 Everyone at Zoo with Yas, Zed\n11-12 Everyone at Zoo with all"
  expect sheet(lines, 0)[..3]
    == ["09:00 Park", "10:00 Off duty", "10:40 Make your own way from Park to Zoo"]
}

test "children who go to nobody, or go home, are told apart" {
  lines = "Ratio at Home: none\n9-10 Everyone at Zoo with all\n10-11 Owls at Home"
  braid = braid_of(trip(lines))
  expect steps_of(braid, 0)[2..].map(step => (step.title, step.detail, step.is_unsafe)) == [
    ("Nobody is there to take 3 children", "Di, Ed, Flo", true),
    ("Hand over 3 children at Home", "Ann, Bo, Cy", false),
  ]
}

test "a night is on both sheets, and its hand-over is on the morning's" {
  lines = "21-8 Everyone at Zoo with Xan, Yas\nTuesday\n8-9 Everyone at Zoo with Yas, Zed"
  expect sheet(lines, 0) == ["21:00 Receive 6 children as the trip starts", "21:00 Zoo"]
  expect sheet(lines, 0, day: 1) == ["21:00 Zoo", "08:00 Hand over 6 children to Zed"]
  expect sheet("21-8 Everyone at Zoo with all", 0).size == 3
}

test "an adult who follows their sheet always has just the children that it says" (
  generated: Trip,
) {
  braid = braid_of(generated.typed())
  for adult in 0..3 {
    var in_care = List<Int>(), now = 0
    for step in steps_of(braid, adult) {
      expect now <= step.start <= step.end
      now = step.end
      match step.kind {
        :receive => in_care.extend(step.children)
        :hand_over => {
          expect step.children.all(child => in_care.has(child))
          in_care.retain(child => not step.children.has(child))
        }
        :duty => expect in_care.sorted() == step.children
        :travel | :rest => {}
      }
    }

    expect in_care == []
  }
}

test "each hand-over is on both adults' sheets" (generated: Trip) {
  braid = braid_of(generated.typed())
  for giver in 0..3 {
    for taker in 0..3 {
      given = exchanges(braid, giver, "Hand over", adult_names[taker])
      expect given == exchanges(braid, taker, "Receive", adult_names[giver])
    }
  }
}

fn exchanges(braid: Braid, adult: Int, verb: Str, other: Str) -> List<(Int, Text)> {
  steps =
    steps_of(braid, adult).filter(it => it.title.starts_with(verb) and it.title.contains(other))
  steps.map(step => (step.start, step.detail)).sorted()
}
