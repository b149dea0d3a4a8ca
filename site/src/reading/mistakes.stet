// Something in the text that couldn't be understood. `words` are the ones at fault, and are empty
// if it's the whole line.
pub data Mistake { line_number: Int, words: Text, message: Text }

// Where the code that reads a line puts its mistakes. It can't flag any other line through this.
pub type Mistakes { line_number: Int, pub readonly found: List<Mistake> = [] }

// For trying out some words, whose mistakes won't be shown.
pub fn Mistakes.scratch() -> Mistakes { Mistakes { line_number: 0 } }

pub fn Mistakes.add(edit self, message: Str, words: Str = "") {
  @found.push(Mistake { line_number: @line_number, words, message })
}

// The mistakes in a whole itinerary. The only way to add one is through its line.
pub type MistakeLog { mistakes: Mistakes }

pub fn MistakeLog.new() -> MistakeLog { MistakeLog { mistakes: Mistakes.scratch() } }

pub fn MistakeLog.on(edit self, line_number: Int) -> edit Mistakes {
  @mistakes.line_number = line_number
  @mistakes
}

// They go by line, and within a line in the order that they were found.
pub fn MistakeLog.in_order(self) -> List<Mistake> {
  @mistakes.found.sorted_by(mistake => mistake.line_number)
}
