// A slow, plain model of the rules in README.md. It goes from a generated trip a minute at a time,
// and shares no code with the page, so don't import any here.
import ./generated {
  Absentee, Booking, Place, Trip, Wanted, adult_names, child_names, is_absent, some_children,
}

// `line` is a position among the lines, once they're in order.
pub data Finding {
  title: Text,
  start: Int,
  end: Int,
  line: Int?,
  children: List<Int>,
  adults: List<Int> = [],
  wanted: Text = "",
  says_absent: Bool = false,
}

pub fn in_order(findings: [Finding]) -> List<Finding> {
  findings.sorted_by(
    it => (it.start, it.line else -1, it.title, it.end, it.children, it.adults, it.wanted)
  )
}

pub data Model { trip: Trip, lines: List<Booking>, absent: List<Absentee> }

const all_children: List<Int> = [0, 1, 2, 3, 4, 5]

// People keep their numbers here, whoever is absent.
pub fn Model.new(trip: Trip, absent: [Absentee] = []) -> Model {
  var lines = trip.bookings().sorted_by(line => line.start)
  for edit line in lines {
    line.children.retain(child => not is_absent(absent, child_names[child]))
    line.adults.retain(adult => not is_absent(absent, adult_names[adult]))
  }

  lines.retain(line => line.children != [] or line.adults != [])
  Model { trip, lines, absent: absent.list() }
}

pub fn Model.travel(self, from: Place, to: Place) -> Int? {
  if from == to {
    0
  } else {
    @trip.typed_time(from, to) else try @trip.typed_time(to, from)
  }
}

// It's none if the line needs no adults.
fn Model.limit(self, line: Booking) -> Int? {
  usual = @trip.ratio?.children else 8
  if line.is_journey { return usual }
  match @trip.ratio_at(line.to) {
    :usual => usual
    :own(limit) => limit.children
    :exempt => none
  }
}

// Of the earlier lines that have somebody, the first of those that end last.
pub fn Model.line_before(self, index: Int, has_them: fn(Booking) -> Bool) -> Int? {
  latest = try @lines[..index].filter(has_them).map(line => line.end).max()
  @lines.find_where(line => has_them(line) and line.end == latest)
}

pub fn Model.children_in(self, index: Int?, minute: Int) -> List<Int> {
  all_children.filter(
    child => not is_absent(@absent, child_names[child]) and @line_of(child, minute) == index
  )
}

pub fn Model.adults_in(self, index: Int, minute: Int) -> List<Int> {
  line = @lines[index]
  line.adults.filter(
    adult => @arrival(index, adult) <= if line.is_journey { line.start } else { minute }
  )
}

fn Model.arrival(self, index: Int, adult: Int) -> Int {
  line = @lines[index]
  earlier = @line_before(index, it => it.adults.has(adult)) else return line.start
  last = @lines[earlier]
  var now = @arrival(earlier, adult)
  if now > last.start { now += @travel(last.from, last.to) else 0 }
  max(now, last.end) + (@travel(last.to, line.from) else 0)
}

pub fn Model.line_of(self, child: Int, minute: Int) -> Int? {
  @lines.find_where(line => line.children.has(child) and line.start <= minute < line.end)
}

pub fn Model.duty_of(self, adult: Int, minute: Int) -> Int? {
  for index, line in @lines {
    if line.start <= minute < line.end and @adults_in(index, minute).has(adult) { return index }
  }

  none
}

pub fn Model.adults_with(self, child: Int, minute: Int) -> List<Int> {
  @adults_in(@line_of(child, minute) else return [], minute)
}

// The children whom an adult has at any minute from `start` until `end`.
pub fn Model.children_of(self, adult: Int, start: Int, end: Int) -> List<Int> {
  var children = Set<Int>()
  for line in @lines {
    for minute in max(start, line.start)..min(end, line.end) {
      children.extend(@children_in(@duty_of(adult, minute) else continue, minute))
    }
  }

  children.keys()
}

pub fn Model.care_for(self, children: [Int]) -> List<Text> {
  var rows = List<Text>()
  for number, named in @trip.cared_for() {
    names = named.filter(child => children.has(child)).map(child => Text(child_names[child]))
    if not names.is_empty() { rows.push("{names.join(", ")}: note {number}") }
  }

  rows
}

pub fn Model.is_alone(self, child: Int, minute: Int) -> Bool {
  line = @lines[@line_of(child, minute) else return @first_minute() <= minute < @end_minute()]
  @adults_with(child, minute).is_empty() and @limit(line) is not none
}

pub fn Model.first_minute(self) -> Int {
  @lines.first_where(line => line.children != [])?.start else @lines.first()?.start else 0
}

pub fn Model.end_minute(self) -> Int {
  by_end = @lines.sorted_by(line => line.end)
  by_end.last_where(line => line.children != [])?.end else by_end.last()?.end else 0
}

pub fn Model.findings(self) -> List<Finding> {
  var found = @gaps()
  for index in 0..@lines.size {
    found += @shortages(index) + @journey_trouble(index)
    for wanted in Wanted.all { found += @missing_cover(index, wanted) }
    for earlier in 0..index {
      found += @clash(earlier, index) + @move_trouble(earlier, index)
    }
  }

  found
}

pub fn Model.warns(self, adult: Int, finding: Finding) -> Bool {
  if finding.adults.has(adult) { return true }
  for line in @lines.filter(line => line.adults.has(adult)) {
    if not line.children.any(child => finding.children.has(child)) { continue }

    // A problem meets a line if it has the minute before it or the minute after it.
    for minute in line.start - 1..=line.end {
      if finding.start <= minute < finding.end { return true }
    }
  }

  false
}

// Joins up the minutes of each gap, shortage or lack of cover, while the same people are there.
pub fn Model.whole_findings(self) -> List<Finding> {
  var whole = List<Finding>()
  for finding in @findings() {
    if edit whole.last() is some(last)
        and finding == (Finding { ..last, start: last.end, end: last.end + 1 })
        and @is_steady(finding.line, finding.start) {
      last.end += 1
    } else {
      whole.push(finding)
    }
  }

  whole
}

fn Model.is_steady(self, line: Int?, minute: Int) -> Bool {
  @children_in(line, minute - 1) == @children_in(line, minute)
    and line.map(it => @adults_in(it, minute - 1)) == line.map(it => @adults_in(it, minute))
}

fn Model.gaps(self) -> List<Finding> {
  var found = List<Finding>()
  for minute in @first_minute()..@end_minute() {
    children = @children_in(none, minute)
    if children.is_empty() { continue }
    found.push(Finding {
      title: "Unaccounted for",
      start: minute,
      end: minute + 1,
      line: none,
      children,
    })
  }

  found
}

fn Model.shortages(self, index: Int) -> List<Finding> {
  limit = @limit(@lines[index]) else return []
  var found = List<Finding>()
  for minute in @lines[index].start..@lines[index].end {
    (children, adults) = (@children_in(index, minute), @adults_in(index, minute))
    if children.size <= adults.size * limit { continue }
    found.push(Finding {
      title: "Too few adults",
      start: minute,
      end: minute + 1,
      line: index,
      children,
      adults,
    })
  }

  found
}

fn Model.needs(self, child: Int, line: Booking, wanted: Wanted) -> Bool {
  for cover in @trip.cover_lines {
    if cover.wanted != wanted and cover.also_wanted != wanted { continue }
    if not line.is_journey and cover.reach == :at(line.to) { return true }
    if @limit(line) is none { continue }
    if cover.reach is :everywhere { return true }
    if cover.reach is :some_children(bits) and some_children(bits).has(child) { return true }
    if cover.reach is :by(vehicle) and line.vehicle == vehicle { return true }
  }

  false
}

// Whether a child is on a line at which they need somebody, and has them.
pub fn Model.has_cover(self, child: Int, wanted: Wanted, minute: Int) -> Bool {
  @needs(child, @lines[@line_of(child, minute) else return false], wanted)
    and @adults_with(child, minute).any(adult => @trip.who_is(wanted).has(adult))
}

fn Model.missing_cover(self, index: Int, wanted: Wanted) -> List<Finding> {
  line = @lines[index]
  needy = all_children.filter(child => @needs(child, line, wanted))
  if needy.is_empty() { return [] }

  is_away = is_absent(@absent, wanted.name)
  var found = List<Finding>()
  for minute in line.start..line.end {
    children =
      needy.filter(it => @line_of(it, minute) == index and not @has_cover(it, wanted, minute))
    if children.is_empty() { continue }
    found.push(Finding {
      title: "No cover",
      start: minute,
      end: minute + 1,
      line: index,
      children,
      adults: if wanted is :medic | :driver or is_away { [] } else { @trip.who_is(wanted) },
      wanted: wanted.name,
      says_absent: is_away,
    })
  }

  found
}

fn Model.whole_line(self, index: Int, title: Str) -> Finding {
  line = @lines[index]
  Finding {
    title,
    start: line.start,
    end: line.end,
    line: index,
    children: line.children,
    adults: line.adults,
  }
}

fn Model.journey_trouble(self, index: Int) -> List<Finding> {
  line = @lines[index]
  minutes = @travel(line.from, line.to) else return [@whole_line(index, "No travel time")]
  if line.start + minutes > line.end { [@whole_line(index, "Journey too short")] } else { [] }
}

fn Model.clash(self, earlier: Int, index: Int) -> List<Finding> {
  (one, other) = (@lines[earlier], @lines[index])
  children = one.children.filter(child => other.children.has(child))
  adults = one.adults.filter(adult => other.adults.has(adult))
  end = min(one.end, other.end)
  if end <= other.start or (children.is_empty() and adults.is_empty()) { return [] }
  [Finding { ..@whole_line(index, "Two places at once"), end, children, adults }]
}

fn Model.move_trouble(self, earlier: Int, index: Int) -> List<Finding> {
  (left, next) = (@lines[earlier], @lines[index])
  children =
    next.children.filter(child => @line_before(index, it => it.children.has(child)) == earlier)
  adults = next.adults.filter(adult => @line_before(index, it => it.adults.has(adult)) == earlier)
  if children.is_empty() and adults.is_empty() { return [] }

  untimed = Finding { ..@whole_line(index, "No travel time"), children, adults }
  arrives = left.end + (@travel(left.to, next.from) else return [untimed])

  // Lines that overlap are a clash instead.
  if left.end > next.start or arrives <= next.start { return [] }
  [Finding { ..untimed, title: "Can't get there in time", end: arrives }]
}
