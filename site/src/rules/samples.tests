// Small plans for the rules' tests.
import ./plan { Child, Entry, Minute, Plan }

pub fn stay(start: Minute, end: Minute, place: Str, children: [Int], adults: [Int]) -> Entry {
  Entry { start, end, children: Set.of(children), adults: Set.of(adults), from: place, to: place }
}

pub fn journey(
  start: Minute,
  end: Minute,
  from: Str,
  to: Str,
  children: [Int],
  adults: [Int],
) -> Entry {
  Entry { ..stay(start, end, from, children, adults), to, is_journey: true }
}

// There are four children and three adults, at one adult to two children. The park is 20 minutes
// from the zoo, and nobody has said how far the pier is.
pub fn plan_of(entries: [Entry]) -> Plan {
  Plan {
    children: ["Ann", "Bo", "Cy", "Di"].map(name => Child { name, group: 0 }),
    adults: ["Xan", "Yas", "Zed"],
    ratio: :one_to(2),
    travel_times: Map.of([20], minutes => ((Text("park"), Text("zoo")), minutes)),
    entries: entries.sorted_by(entry => entry.start),
  }
}
