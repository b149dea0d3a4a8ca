import ./samples { journey, plan_of, stay }

const all = [0, 1, 2, 3]

fn faults_in(entries: [Entry]) -> List<Fault> { faults(Braid(plan_of(entries))) }

expect faults_in([]) == []

test "a plan with just enough adults and just enough time has no faults" {
  expect faults_in([
    stay(0, 60, "zoo", all, [0, 1]),
    journey(60, 80, "zoo", "park", all, [0, 2]),
    stay(80, 90, "park", all, [0, 1]),
  ]) == []
}

test "one minute with no entry is a gap" {
  expect faults_in([stay(0, 60, "zoo", all, [0, 1]), stay(61, 90, "zoo", all, [0, 1])]) == [:gap(1)]
}

test "an adult who is booked twice leaves the later group short" {
  expect faults_in([stay(0, 60, "zoo", [0, 1], [0]), stay(0, 60, "zoo", [2, 3], [0])])
    == [:shortage(2), :clash(0, 1)]
}

test "children can't jump from one place to another" {
  expect faults_in([
    stay(0, 60, "zoo", all, [0, 1]),
    stay(60, 90, "park", [0, 1], [2]),
    stay(60, 90, "zoo", [2, 3], [0]),
  ]) == [:too_far(0, 1)]
}

test "a journey needs its whole travel time" {
  expect faults_in([journey(0, 19, "zoo", "park", all, [0, 1])]) == [:rushed(0)]
}

test "a travel time that nobody gave isn't taken on trust" {
  expect faults_in([journey(0, 60, "zoo", "pier", all, [0, 1]), stay(60, 90, "zoo", all, [0, 1])])
    == [:untimed_journey(0), :untimed_move(0, 1)]
}
