// Itineraries for tests.
import ../reading/reader { read_itinerary }
import ../rules/braid { Braid }

pub const example: Str = embed "../example.txt"

pub const heading = """
  Adults: Xan, Yas, Zed
  Group Owls: Ann, Bo, Cy
  Group Bats: Di, Ed, Flo
  Team Divers: Bo, Di
  Ratio: 1:3
  Travel Zoo to Park: 20 min
  Monday
  """

// The lines go below the heading, and so start at number 8.
pub fn trip(lines: Str) -> Text { "{heading}\n{lines}" }

pub fn braid_of(text: Str) -> Braid {
  reading = read_itinerary(text)
  expect reading.mistakes == []
  Braid(reading.plan)
}

// A generated line, which may well overlap others. Its times are in tens of minutes after 9:00, and
// its people are bits.
pub data Line { start: Slot, length: Slot, children: u8, adults: u8, from: Place, to: Place }

pub type Slot = Int where 0 <= it <= 5
pub type Place = zoo | park | pier

pub const child_names = ["Ann", "Bo", "Cy", "Di", "Ed", "Flo"]
pub const adult_names = ["Xan", "Yas", "Zed"]

pub fn Line.first_minute(self) -> Int { 540 + @start * 10 }

pub fn Line.end_minute(self) -> Int { @first_minute() + @length * 10 + 10 }

// A line has to name somebody, so one with no children has them all.
pub fn Line.has_child(self, child: Int) -> Bool {
  @children % 64 == 0 or (@children >> child) & 1 == 1
}

pub fn Line.has_adult(self, adult: Int) -> Bool { (@adults >> adult) & 1 == 1 }

fn Line.typed(self) -> Text {
  times = [@first_minute(), @end_minute()].map(it => "{it / 60}:{(it % 60).zero_pad(2)}")
  children = [0, 1, 2, 3, 4, 5].filter(it => @has_child(it)).map(it => Text(child_names[it]))
  adults = [0, 1, 2].filter(it => @has_adult(it)).map(it => Text(adult_names[it]))
  place = if @from == @to { "at {@to.name}" } else { "from {@from.name} to {@to.name}" }
  "{times.join("-")} {children.join(", ")} {place} with {adults.join(", ")}"
}

pub fn trip_of(lines: [Line]) -> Text { trip(lines.map(line => line.typed()).join("\n")) }
