// A trip as its teacher wrote it down. A plan may be full of gaps and clashes, and the other files
// in this folder find them.

// Minutes since the midnight at which the trip's first day begins.
pub type Minute = Int

pub const minutes_in_day = 24 * 60

// These are far more than any trip needs. They keep a slip of the finger from freezing the page.
pub const most_days = 100
pub const most_people = 1000
pub const most_entries = 1000

// A time that can be written in an itinerary. The last day's night runs into one more.
pub type TripTime = Minute where 0 <= it <= (most_days + 1) * minutes_in_day

// The minutes that it takes to get from one place to another.
pub type TravelTime = Int where 0 <= it <= minutes_in_day

// A child or an adult, by their position in the plan's list of those.
pub type Person = child(Int) | adult(Int)

pub fn Person.as_child(self) -> Int? {
  if self is :child(child) { child } else { none }
}

pub fn Person.as_adult(self) -> Int? {
  if self is :adult(adult) { adult } else { none }
}

pub type Crowd = children | adults

// `group` is a position in the plan's groups.
pub data Child { name: Text, group: Int }

// A name for some of the children.
pub data Group { name: Text, children: List<Int> }

// What has to be known by whoever has any of these children, and by nobody else.
pub data CareNote { children: Set<Int>, text: Text }

// Who has to be there: anybody who has a role, or one adult in particular. An adult who isn't
// coming has no position, and is asked for by name.
pub type Need = role(Text) | adult(Int) | absent(name: Text)

// How a line's people travel. `vehicle` is what follows its "by", as that line spells it.
pub data Transport { is_on_foot: Bool = false, vehicle: Text? = none }

pub fn Transport.text(self) -> Text {
  vehicle = @vehicle else return if @is_on_foot { "on foot" } else { "" }
  if @is_on_foot { "on foot by {vehicle}".trim() } else { "by {vehicle}" }
}

// Whom or what a Cover line is for. One for a vehicle has each way that a journey writes it.
pub type Scope = all_children | children(Set<Int>) | stays_at(Text) | journeys_by(List<Transport>)

pub data Cover { scope: Scope, needs: Set<Need> }

// One timed line of the itinerary: a stay at a place, or a journey from one place to another. It
// includes its first minute and not its last, so one entry can start as another ends.
pub data Entry {
  start: TripTime,
  end: TripTime,
  children: Set<Int>,
  adults: Set<Int>,
  from: Text,
  to: Text,
  is_journey: Bool = false,
  transport: Transport = Transport {},
  notes: List<Text> = [],
  line_number: Int = 0,
} where start < end

pub fn Entry.has_minute(self, minute: Minute) -> Bool { @start <= minute < @end }

pub fn Entry.is_empty(self) -> Bool { @children.is_empty() and @adults.is_empty() }

pub fn Entry.lists(self, person: Person) -> Bool {
  match person {
    :child(child) => @children.has(child)
    :adult(adult) => @adults.has(adult)
  }
}

// How many children one adult may look after.
pub type Limit = Int where it >= 1

// `exempt` is for a place where somebody else is responsible for the children, such as home.
pub type Ratio = one_to(Limit) | exempt

pub fn Ratio.adults_for(self, children: Size) -> Int {
  // It's the smallest number of adults that's enough.
  claim if self is :one_to(limit) { (result - 1) * limit < children <= result * limit }
  claim if self is :exempt { result == 0 }

  // However generous the ratio is, it never leaves a child with nobody.
  claim if children > 0 and self is not :exempt { result >= 1 }

  match self {
    :one_to(limit) => children.ceil_div(limit)
    :exempt => 0
  }
}

pub data Plan {
  title: Text = "",
  days: List<Text> = [],
  children: List<Child> = [],
  adults: List<Text> = [],
  // Every child is in just one group. A team is picked from the groups, and teams may overlap.
  // Only the teams that a timed line names are here, since any other's name may be private.
  groups: List<Group> = [],
  teams: List<Group> = [],
  ratio: Ratio = :one_to(8),
  place_ratios: Map<Text, Ratio> = Map(),
  travel_times: Map<(Text, Text), TravelTime> = Map(),
  entries: List<Entry> = [],
  // The adults who have each role, by its name.
  roles: Map<Text, Set<Int>> = Map(),
  care_notes: List<CareNote> = [],
  covers: List<Cover> = [],
  // The names of those who aren't coming, in written order. Only a Cover line still has them.
  absent: Set<Text> = Set(),
}
  where entries.is_sorted_by(entry => entry.start)
    and entries.size <= most_entries
    and children.size + adults.size <= most_people
    and ratio is not :exempt
    and groups.all(group => group.children.all(child => 0 <= child < children.size))
    and covers.all(cover => cover.needs.all(need => is_among(adults.size, need)))
    and children.all(child => not absent.has(child.name))
    and adults.all(adult => not absent.has(adult))

fn is_among(adults: Int, need: Need) -> Bool {
  if need is :adult(adult) { 0 <= adult < adults } else { true }
}

// The trip lasts from the earliest start to the latest end of the entries that list a child, so
// adults may have entries outside it. While none lists a child they all count, and it's one gap.
pub fn Plan.start(self) -> Minute {
  claim every entry in @entries {
    if sets_span(self, entry) { result <= entry.start }
  }

  claim if @entries.is_empty() {
    result == 0
  } else {
    any entry in @entries { sets_span(self, entry) and entry.start == result }
  }

  starts = @entries.filter_map(it => if it.children.is_empty() { none } else { some(it.start) })
  starts.min() else @entries.map(entry => entry.start).min() else 0
}

pub fn Plan.end(self) -> Minute {
  claim every entry in @entries {
    if sets_span(self, entry) { entry.end <= result }
  }

  claim if @entries.is_empty() {
    result == 0
  } else {
    any entry in @entries { sets_span(self, entry) and entry.end == result }
  }

  ends = @entries.filter_map(it => if it.children.is_empty() { none } else { some(it.end) })
  ends.max() else @entries.map(entry => entry.end).max() else 0
}

spec fn sets_span(plan: Plan, entry: Entry) -> Bool {
  entry.children.size > 0 or every other in plan.entries { other.children.size == 0 }
}

pub fn Plan.has(self, person: Person) -> Bool {
  match person {
    :child(child) => 0 <= child < @children.size
    :adult(adult) => 0 <= adult < @adults.size
  }
}

pub fn Plan.name_of(self, person: Person) -> Str {
  match person {
    :child(child) => @children[child].name
    :adult(adult) => @adults[adult]
  }
}

pub fn Plan.everyone(self) -> List<Person> {
  claim every person: Person { result.has(person) == @has(person) }
  claim never panics

  children = List.filled_by(@children.size, child => Person.child(child))
  children + List.filled_by(@adults.size, adult => Person.adult(adult))
}

pub fn Plan.has_role(self, adult: Int, role: Text) -> Bool {
  @roles.get(role) is some(adults) and adults.has(adult)
}

pub fn Plan.roles_of(self, adult: Int) -> List<Text> {
  @roles.keys().filter(role => @has_role(adult, role))
}

// A travel time holds in both directions, unless the way back has one of its own.
pub fn Plan.travel_time(self, from: Text, to: Text) -> TravelTime? {
  spec there = @travel_times.get((from, to))
  spec back = @travel_times.get((to, from))
  claim if from == to { result == 0 }
  claim if from != to and there is not none { result == there }
  claim if from != to and there is none { result == back }

  if from == to { return 0 }
  if @travel_times.get((from, to)) is some(minutes) { return minutes }
  try @travel_times.get((to, from))
}

// A place's own ratio holds while a group is there, and not on the way there or back.
pub fn Plan.ratio_for(self, entry: Entry) -> Ratio {
  spec own = @place_ratios.get(entry.to)
  claim if entry.is_journey or own is none { result == @ratio } else { own == result }

  // Children can do without an adult only while they stay at a place that's been said to need none.
  claim if result is :exempt { not entry.is_journey and own is some(:exempt) }

  if entry.is_journey { @ratio } else { @place_ratios.get(entry.to) else @ratio }
}
