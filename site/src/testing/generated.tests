// Generated itineraries. They have few people, places and times, so that their lines often meet.

pub const child_names = ["Ann", "Bo", "Cy", "Di", "Ed", "Flo"]
pub const adult_names = ["Xan", "Yas", "Zed"]

pub type Place = zoo | park | pier

// A line's times are in tens of minutes, so these fit exactly or miss by one.
pub table Distance | minutes: Int {
  twenty           | 20
  ten              | 10
  eleven           | 11
  nineteen         | 19
  next_door        | 0
}

pub table Limit | children: Int {
  three         | 3
  two           | 2
  one           | 1
  five          | 5
}

pub type PlaceRatio = usual | own(Limit) | exempt

// The travel times that are typed for two places, in each direction.
pub data Route { there: Distance?, back: Distance? }

pub type Slot = Int where 0 <= it <= 5

// Where a line has its people. "Xan at zoo with Ann" means the same as "Ann at zoo with Xan".
pub type Order = children_first | adults_first | all_first | adults_alone

pub type Vehicle = bus | van

// Its people are bits.
pub data Line {
  start: Slot,
  length: Slot,
  is_a_day_later: Bool,
  children: u8,
  adults: u8,
  from: Place,
  to: Place,
  is_stay: Bool,
  vehicle: Vehicle?,
  order: Order,
}

pub type Lines = List<Line> where it.size <= 8

// The children of each Care line, as bits.
pub type CareLines = List<u8> where it.size <= 3

// The two roles and the three adults that a Cover line can ask for.
pub type Wanted = medic | driver | xan | yas | zed

pub type Reach = everywhere | some_children(bits: u8) | at(Place) | by(Vehicle)
pub data CoverLine { reach: Reach, wanted: Wanted, also_wanted: Wanted? }
pub type CoverLines = List<CoverLine> where it.size <= 3

// A trip at night opens at 23:30, so that its lines fall before, across and after midnight.
pub data Trip {
  ratio: Limit?,
  place_ratios: (PlaceRatio, PlaceRatio, PlaceRatio),
  zoo_to_park: Route,
  zoo_to_pier: Route,
  park_to_pier: Route,
  is_at_night: Bool,
  has_two_days: Bool,
  ends_with_heading: Bool,
  lines: Lines,
  care_lines: CareLines,
  medics: u8,
  drivers: u8,
  cover_lines: CoverLines,
}

// The names in an Absent line, which may repeat.
pub type Absentee = ann | bo | cy | di | ed | flo | xan | yas | zed
pub type Absentees = List<Absentee> where it.size <= 6

// Few generated lists are empty, so a test tries each trip with nobody absent too.
pub fn without_and_with(absentees: [Absentee]) -> List<List<Absentee>> { [[], absentees.list()] }

pub fn is_absent(absent: [Absentee], name: Str) -> Bool {
  absent.any(it => it.name == name.lower_ascii())
}

// A line as it's meant, with its times in minutes since the first day's midnight.
pub data Booking {
  start: Int,
  end: Int,
  children: List<Int>,
  adults: List<Int>,
  from: Place,
  to: Place,
  is_journey: Bool,
  vehicle: Vehicle?,
  order: Order,
}

// They're in the order that they're typed, which is by day and otherwise any.
pub fn Trip.bookings(self) -> List<Booking> {
  @lines.map(line => @booking(line)).sorted_by(booking => booking.start / 1440)
}

fn Trip.booking(self, line: Line) -> Booking {
  opening = if @is_at_night { 23 * 60 + 30 } else { 9 * 60 }
  start = opening + line.start * 10 + if @has_two_days and line.is_a_day_later { 1440 } else { 0 }
  Booking {
    start,
    end: start + line.length * 10 + 10,
    children: members(child_bits(line), 6),
    adults: members(line.adults, 3),
    from: if line.is_stay { line.to } else { line.from },
    to: line.to,
    is_journey: not line.is_stay,
    vehicle: if line.is_stay { none } else { line.vehicle },
    order: line.order,
  }
}

fn child_bits(line: Line) -> u8 {
  if line.order is :adults_alone and line.adults % 8 != 0 { return 0 }

  // No bits stand for every child, except in a line for Xan alone.
  if line.children % 64 == 0 and line.adults % 8 != 1 { 63 } else { line.children }
}

fn members(bits: u8, count: Int) -> List<Int> {
  List.filled_by(count, number => number).filter(number => (bits >> number) & 1 == 1)
}

// No bits stand for every child.
pub fn some_children(bits: u8) -> List<Int> {
  members(if bits % 64 == 0 { 63 } else { bits }, 6)
}

pub fn typed_children(children: [Int]) -> Text {
  children.map(child => Text(child_names[child])).join(", ")
}

// The children of each Care line, whose note is "note 0", "note 1" and so on.
pub fn Trip.cared_for(self) -> List<List<Int>> { @care_lines.map(some_children) }

// The adults who would do. A role with no bits is Zed's.
pub fn Trip.who_is(self, wanted: Wanted) -> List<Int> {
  bits: u8 = match wanted {
    :medic => @medics % 8
    :driver => @drivers % 8
    :xan => 1
    :yas => 2
    :zed => 4
  }

  if bits == 0 { [2] } else { members(bits, 3) }
}

// The time that's typed for just this direction.
pub fn Trip.typed_time(self, from: Place, to: Place) -> Int? {
  distance = match (from, to) {
    (:zoo, :park) => @zoo_to_park.there
    (:park, :zoo) => @zoo_to_park.back
    (:zoo, :pier) => @zoo_to_pier.there
    (:pier, :zoo) => @zoo_to_pier.back
    (:park, :pier) => @park_to_pier.there
    (:pier, :park) => @park_to_pier.back
    else => none
  }

  distance?.minutes
}

pub fn Trip.ratio_at(self, place: Place) -> PlaceRatio {
  match place {
    :zoo => @place_ratios.0
    :park => @place_ratios.1
    :pier => @place_ratios.2
  }
}

pub fn Trip.with_at_most(self, count: Int) -> Trip {
  Trip { ..self, lines: @lines.first_items(count).list() }
}

pub fn Trip.typed(self, absent: [Absentee] = []) -> Text {
  var text = "Adults: Xan, Yas, Zed\nGroup Owls: Ann, Bo, Cy\nGroup Bats: Di, Ed, Flo\n"
  text.add("Team Divers: Bo, Di\n")
  if @ratio is some(limit) { text.add("Ratio: 1:{limit.children}\n") }
  for place in Place.all {
    text.add(@typed_ratio(place))
    for other in Place.all {
      minutes = @typed_time(place, other) else continue
      text.add("Travel {place.name} to {other.name}: {minutes} min\n")
    }
  }

  var days = 0
  for booking in @bookings() {
    while days <= booking.start / 1440 {
      days += 1
      text.add("Day {days}\n")
    }

    text.add("{booking.typed()}\n")
  }

  if @ends_with_heading { text.add("Day {days + 1}\n") }
  for number, children in @cared_for() {
    text.add("Care {typed_children(children)}: note {number}\n")
  }

  for line in @cover_lines { text.add(@typed_cover(line)) }
  for role in [Wanted.medic, :driver] {
    for adult in @who_is(role) { text.add("Role {role.name}: {adult_names[adult]}\n") }
  }

  for absentee in absent { text.add("Absent: {absentee.name}\n") }
  text
}

// The typed lines that nothing uses, each of which should be flagged.
pub fn Trip.unused_lines(self) -> List<Text> {
  bookings = @bookings()
  unvisited = Place.all.filter(place => not bookings.any(it => it.from == place or it.to == place))
  text = @typed()
  var unused = List<Text>()
  for line in text.lines() {
    if line.starts_with("Travel") and unvisited.any(place => line.contains(place.name)) {
      unused.push(line)
    }

    number = line.strip_prefix("Day ")?.to_int() else continue
    has_begun = bookings.any(booking => booking.start / 1440 + 1 <= number)
    goes_on = bookings.any(booking => (booking.end - 1) / 1440 + 1 >= number)
    if not bookings.is_empty() and not (has_begun and goes_on) { unused.push(line) }
  }

  unused
}

// A ratio for a place where nobody stays would be a mistake.
fn Trip.typed_ratio(self, place: Place) -> Text {
  if not @lines.any(line => line.is_stay and line.to == place) { return "" }
  match @ratio_at(place) {
    :usual => ""
    :own(limit) => "Ratio at {place.name}: 1:{limit.children}\n"
    :exempt => "Ratio at {place.name}: none\n"
  }
}

// Cover for a place where nobody stays, or a transport that nobody takes, would be one too.
fn Trip.typed_cover(self, line: CoverLine) -> Text {
  scope: Text = match line.reach {
    :everywhere => ""
    :some_children(bits) => " for {typed_children(some_children(bits))}"
    :at(place) if @lines.any(it => it.is_stay and it.to == place) => " at {place.name}"
    :by(vehicle) if @bookings().any(it => it.vehicle == vehicle) => " by {vehicle.name}"
    else => return ""
  }

  "Cover{scope}: {line.wanted.name}{line.also_wanted.map(it => ", {it.name}") else ""}\n"
}

pub fn Booking.typed(self) -> Text {
  times = [@start, @end].map(it => "{it / 60 % 24}:{(it % 60).zero_pad(2)}").join("-")
  has_divers = @children.has(1) and @children.has(3) and @children.size < 6
  others = @children.filter(child => not has_divers or child is not 1 | 3)
  children = "{typed_children(others)}{if has_divers { ", Divers" } else { "" }}".trim_prefix(", ")
  adults = @adults.map(adult => Text(adult_names[adult])).join(", ")
  transport = @vehicle.map(vehicle => " by {vehicle.name}") else ""
  place = if @is_journey { "from {@from.name} to {@to.name}{transport}" } else { "at {@to.name}" }
  if @children.is_empty() { return "{times} {adults} {place}" }
  match @order {
    :adults_first if not @adults.is_empty() => "{times} {adults} {place} with {children}"
    :all_first => "{times} {children}, {adults} {place}"
    else => "{times} {children} {place} with {adults}"
  }
}
