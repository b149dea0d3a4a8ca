import ../reading/reader { read_itinerary }
import ../testing/trips { braid_of, trip }

test "every sort of line is read without those who are absent, but a Cover line still asks for them" {
  lines = """
    Group Bats: Gus, Di, Ed
    Adults: Al, Una
    Team Reds: Gus, Ed, Bo
    Role Cook: Al, Una
    Care Gus, Di: hats
    Cover for Gus, Ed: Al, Una, Cook
    9-10 Gus, Reds at Hut with Al, Una
    10-11 Everyone except Gus, Di at Hut with all except Al, Yan
    """
  needs: List<Need> = [:absent("Al"), :adult(0), :role("Cook")]
  expect braid_of(trip(:one_group, "{lines}\nAbsent: Gus, Al")).plan == Plan {
    ..braid_of(trip(:one_group, lines.replace("Gus, ", "").replace("Al, ", ""))).plan,
    absent: Set.of(["Gus", "Al"]),
    covers: [Cover { scope: :children(Set.of([1])), needs: Set.of(needs) }],
  }
}

test "a line that loses everybody is gone with its notes, and nothing that it used is flagged" {
  plan = braid_of(trip(:one_group, """
    Group Bats: Di
    Team Reds: Di
    Role Driver: Zed
    Care Di: hats
    Cover for Di: Zed
    Cover at Lake: Driver
    Cover by bus: Zed
    Ratio at Lake: 1:2
    Travel Hut to Lake: 20 min
    Monday
    9-10 Owls at Hut with Yan
    Tuesday
    9-10 Bats from Hut to Lake by bus with Zed
    - Bring towels.
    10-11 Reds at Lake
    Absent: Di, Zed
    """)).plan
  expect plan.entries.map(it => (it.line_number, it.notes.size)) == [(11, 0)]
  expect plan.groups.map(group => group.children.size) == [0, 3]
}

test "a slip in a line is still flagged, and a line that never had anybody still shows" {
  reading = read_itinerary(trip(:one_group, "Absent: Bo\n9-10 Bo, Anne at Hut\n10-11 Anne at Hut"))
  expect reading.mistakes.map(mistake => mistake.line_number) == [2, 3]
  expect reading.plan.entries.map(entry => entry.line_number) == [3]
}
