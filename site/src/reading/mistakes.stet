// Something in the text that couldn't be understood. `words` are the ones at fault, and are empty
// if it's the whole line.
pub data Mistake { line_number: Int, words: Text, message: Text }

// The mistakes in one line. Code that reads a line is given just these, so it can't flag another.
pub type Mistakes { line_number: Int, pub readonly found: List<Mistake> = [] }

// For trying out some words, whose mistakes won't be shown.
pub fn Mistakes.scratch() -> Mistakes { Mistakes { line_number: 0 } }

pub fn Mistakes.add(edit self, message: Str, words: Str = "") {
  @found.push(Mistake { line_number: @line_number, words, message })
}

// The mistakes in a whole itinerary. The only way to add one is through its line.
pub type MistakeLog { lines: Map<Int, Mistakes> = Map() }

pub fn MistakeLog.new() -> MistakeLog { MistakeLog {} }

pub fn MistakeLog.on(edit self, line_number: Int) -> edit Mistakes {
  @lines.get_or_insert(line_number, Mistakes { line_number })
}

// They go by line, and within a line in the order that they were found.
pub fn MistakeLog.in_order(self) -> List<Mistake> {
  @lines.values().flat_map(line => line.found).sorted_by(mistake => mistake.line_number)
}
