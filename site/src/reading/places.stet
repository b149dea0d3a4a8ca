// The places on the trip, with the travel times between them and their ratios. A place needs no
// introduction, and keeps the spelling that it first had.
import ../rules/plan { Entry, Limit, Ratio, TravelTime }
import ./mistakes { MistakeLog, Mistakes }
import ./phrases { bare_key_of, cut_word, unpunctuated }
import ./statements { Statement }
import ./times { read_duration }

pub type Places {
  pub readonly travel_times: Map<(Text, Text), TravelTime> = Map(),
  pub readonly ratios: Map<Text, Ratio> = Map(),
  pub readonly usual_ratio: Ratio? = none,
  spellings: Map<Text, Text> = Map(),
  route_line_numbers: Map<(Text, Text), Int> = Map(),
}

pub fn Places.new() -> Places { Places {} }

pub fn read_places(statements: [Statement], edit log: MistakeLog) -> Places {
  var places = Places()
  for statement in statements {
    line = statement.line_number
    match statement.kind {
      :travel(route) => places.add_travel(route, statement.body, line, edit log.on(line))
      :ratio(place) => places.add_ratio(place, statement.body, edit log.on(line))
      else => {}
    }
  }

  places
}

pub fn Places.named(edit self, name: Str) -> Text {
  @spellings.get_or_insert(bare_key_of(name), unpunctuated(name).trim_prefix("the "))
}

fn Places.add_travel(
  edit self,
  route: Str,
  duration: Str,
  line_number: Int,
  edit mistakes: Mistakes,
) {
  (from, after) = cut_word(route, "to")
  to = after else ""
  if unpunctuated(from).is_empty() or unpunctuated(to).is_empty() {
    return mistakes.add("Name both places, as in “Travel Hostel to Lake: 15 min”.")
  }

  minutes = read_duration(duration)
    else return mistakes.add("Say how long it takes, as in “15 min” or “1h30”.", words: duration)

  ends = (@named(from), @named(to))
  if ends.0 == ends.1 { return mistakes.add("Name two different places.") }
  if @travel_times.has(ends) { return mistakes.add("This route already has a travel time.") }
  @travel_times[ends] = minutes
  @route_line_numbers[ends] = line_number
}

// With no place, it's the ratio for the whole trip.
fn Places.add_ratio(edit self, place: Str, text: Str, edit mistakes: Mistakes) {
  ratio = read_ratio(text) else return mistakes.add(
    "Write a ratio as “1:8”, for one adult to eight children.",
    words: text,
  )

  if not place.is_empty() {
    name = @named(place)
    if @ratios.has(name) { return mistakes.add("{name} already has a ratio.") }
    @ratios[name] = ratio
  } else if ratio is :exempt {
    mistakes.add("Only a place can do without a ratio, as in “Ratio at Home: none”.", words: text)
  } else if @usual_ratio is not none {
    mistakes.add("The trip already has a ratio.")
  } else {
    @usual_ratio = ratio
  }
}

fn read_ratio(text: Str) -> Ratio? {
  if text.lower_ascii() == "none" { return :exempt }
  numbers = text.replace(" to ", ":")
  (adults, children) = numbers.cut(':')
  if adults.trim() != "1" { return none }
  :one_to(try Limit.of(try (try children).trim().parse_digits(10)))
}

// A misspelled place would otherwise lose its stricter ratio without a word.
pub fn Places.check_ratios(
  edit self,
  statements: [Statement],
  entries: [Entry],
  edit log: MistakeLog,
) {
  for statement in statements {
    :ratio(place) = statement.kind else continue
    name = @named(place)
    if place.is_empty() or has_stay_at(entries, name) { continue }
    edit mistakes = log.on(statement.line_number)
    mistakes.add("No group is ever at “{name}”, so this ratio isn't used.", words: place)
  }
}

// A misspelled way back would otherwise take the time of the way there.
pub fn Places.check_routes(self, entries: [Entry], edit log: MistakeLog) {
  visited = Set.of(entries.flat_map(entry => [entry.from, entry.to]))
  for route, line_number in @route_line_numbers {
    unvisited = [route.0, route.1].filter(place => not visited.has(place))
    first = unvisited.first() else continue
    names = unvisited.map(place => "“{place}”").join(" or ")
    log.on(line_number)
      .add("No timed line is at, from or to {names}, so this travel time isn't used.", words: first)
  }
}

// A place's ratio and its cover are for stays there, and not for journeys to it.
pub fn has_stay_at(entries: [Entry], place: Str) -> Bool {
  entries.any(entry => not entry.is_journey and entry.to == place)
}
