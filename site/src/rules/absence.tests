import ../reading/reader { read_itinerary }
import ../testing/trips { small_trip }

fn plan_for(lines: Str) -> Plan {
  reading = read_itinerary(small_trip(lines))
  expect reading.mistakes == []
  reading.plan
}

test "every sort of line is read without those who are absent, but a Cover line still asks for them" {
  lines = """
    Group Bats: Gus, Di, Ed
    Adults: Al, Una
    Team Reds: Gus, Ed, Bo
    Role Cook: Al, Una
    Care Gus, Di: hats
    Cover for Gus, Ed: Al, Una, Cook
    9-10 Gus, Reds at Hut with Al, Una
    10-11 Everyone except Gus, Di at Hut with all except Al, Yan
    """
  needs: List<Need> = [:absent("Al"), :adult(3), :role("Cook")]
  expect plan_for("{lines}\nAbsent: Gus, Al") == Plan {
    ..plan_for(lines.replace("Gus, ", "").replace("Al, ", "")),
    absent: Set.of(["Gus", "Al"]),
    covers: [Cover { scope: :children(Set.of([4])), needs: Set.of(needs) }],
  }
}

test "a line that loses everybody is gone with its notes, and nothing that it used is flagged" {
  plan = plan_for("""
    Group Bats: Di
    Team Reds: Di
    Role Driver: Zed
    Care Di: hats
    Cover for Di: Zed
    Cover at Lake: Driver
    Cover by bus: Zed
    Ratio at Lake: 1:2
    Travel Hut to Lake: 20 min
    9-10 Owls at Hut with Yan
    Tuesday
    9-10 Bats from Hut to Lake by bus with Zed
    - Bring towels.
    10-11 Reds at Lake
    Absent: Di, Zed
    """)
  expect plan.entries.map(it => (it.line_number, it.notes.size)) == [(13, 0)]
  expect plan.groups.map(group => group.children.size) == [3, 0]
}

test "a slip in a line is still flagged, and a line that never had anybody still shows" {
  reading = read_itinerary(small_trip("Absent: Bo\n9-10 Bo, Anne at Hut\n10-11 Anne at Hut"))
  expect reading.mistakes.map(mistake => mistake.line_number) == [5, 6]
  expect reading.plan.entries.map(entry => entry.line_number) == [6]
}
