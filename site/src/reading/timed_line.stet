// Takes a timed line apart, and puts it together again.
import ./phrases { Clauses, clauses_of }
import ./times { Span, read_span }

// The parts of "9:00-10:30 Foxes at Lake with Tom: canoeing". `times` and `note` are as they were
// typed, and the note is all that follows the clauses' colon.
pub data TimedLine { span: Span, times: Str, clauses: Clauses, note: Str? }

// It fails if the line doesn't begin with times that can be read.
pub fn TimedLine.new(line: Str) -> TimedLine {
  (span, rest) = read_span(line)
  (sentence, note) = rest.trim_prefix(":").cut(':')
  TimedLine { span, times: line.trim_suffix(rest), clauses: clauses_of(sentence), note }
}

pub fn TimedLine.typed(self) -> Text {
  "{@times} {@clauses.sentence()}{@note.map(words => ":{words}") else ""}"
}
