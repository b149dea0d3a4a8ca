// The text, with its troubles underlined.
import extra/code_view { Mark }
import ../document
import ../report/problems { line_of }
import ../trip

live marks = marks_in(trip.text.lines())

fn marks_in(lines: [Str]) -> List<Mark> {
  // A gap has no line of its own, and the one that it borrows isn't wrong.
  problems = trip.problems.filter(problem => problem.fault is not :gap(_))
  trip.mistakes.map(mistake => mark(lines, mistake.line_number, mistake.words))
    + problems.filter_map(problem => mark(lines, try line_of(trip.braid, problem), ""))
}

// Marks the last use of some words in a line, or else all of the line.
fn mark(lines: [Str], line_number: Int, words: Str) -> Mark {
  line = lines[line_number - 1]
  (before, after) = line.cut_last_text(words)
  if words.is_empty() or after is none {
    return Mark { line: line_number, start: 0, end: line.size }
  }

  Mark { line: line_number, start: before.size, end: before.size + words.size }
}

pub view Editor() {
  <div class="editor"><document.Field marks={@marks}/></div>
}
