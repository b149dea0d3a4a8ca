// Something in the text that couldn't be understood. `words` are the ones at fault, and are empty
// if it's the whole line.
pub data Mistake { line_number: Int, words: Text, message: Text }

// The mistakes that have been found so far, and the line that's being read.
pub type Mistakes { pub line_number: Int = 0, pub readonly found: List<Mistake> = [] }

pub fn Mistakes.new() -> Mistakes { Mistakes {} }

pub fn Mistakes.add(edit self, message: Str, words: Str = "") {
  @found.push(Mistake { line_number: @line_number, words, message })
}
