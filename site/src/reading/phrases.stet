// Takes the words of a line apart. The joining words count only in lower case, so that a Mr To or
// a Road To Nowhere keeps its name.
import unicode

const joining_words = ["at", "from", "to", "by", "with", "except", "and"]
const stops = ascii_set(",. ")

pub fn is_joining_word(word: Str) -> Bool { joining_words.has(word) }

// One of these may follow the names, as in "Foxes walk to Lake".
pub fn is_verb(word: Str) -> Bool { word is "walk" | "walks" | "go" | "goes" }

// Leaves one plain space between words, whatever was typed or pasted.
pub fn tidy(text: Str) -> Text { unicode.words(text).join(" ") }

// The same, but one tab is left between words that had any.
pub fn tidy_but_for_tabs(text: Str) -> Text {
  text.split('\t').list().map(cell => tidy(cell)).filter(cell => not cell.is_empty()).join("\t")
}

// Two names are the same if their keys are.
pub fn key_of(name: Str) -> Text { unicode.name_key(tidy(name)).replace("’", "'") }

// The same for a place or a transport, which may have "the" before it.
pub fn bare_key_of(name: Str) -> Text { key_of(unpunctuated(name)).trim_prefix("the ") }

// A comma or a full stop at the end of a place or a transport is no part of its name.
pub fn unpunctuated(name: Str) -> Str { name.trim_end_chars(stops) }

// Splits tidy text round the first use of a whole word.
pub fn cut_word(text: Str, word: Str) -> (Text, Text?) {
  padded = " {text} "
  (before, after) = padded.cut_text(" {word} ")
  (before.trim(), after.map(rest => Text(rest.trim())))
}

// What comes before an "except", even one that has a comma or a bracket against it.
pub fn before_except(text: Str) -> Str? {
  for (at, _) in unicode.char_indices(text) {
    after = text[at..].strip_prefix("except") else continue
    neighbors = [text[..at].chars.last() else ' ', after.chars.first() else ' ']
    if not neighbors.any(unicode.is_word_char) { return text[..at].trim_suffix("(") }
  }

  none
}

// Splits "Ann, Bo and Cy" into its names. A tab stays in a name only if it's between its words.
pub fn names_in(list: Str) -> List<Text> {
  spaced = " {list.replace(",", " , ").replace("\t", " \t ")} "
  commas = spaced.replace(" and ", ",").replace(" & ", ",")
  commas.split(',').list().map(name => tidy_but_for_tabs(name)).filter(name => not name.is_empty())
}

// The parts of "Foxes from Zoo to Park by bus with Ann".
pub data Clauses { who: Text = "", parts: Map<Text, Text> = Map() }

pub fn Clauses.after(self, word: Str) -> Text? { try @parts.get(word) }

pub fn clauses_of(text: Str) -> Clauses {
  var clauses = Clauses {}, current: Text? = none
  for word in text.words() {
    if clauses.is_opened_by(word) {
      clauses.parts[word] = ""
      current = word
      continue
    }

    edit words = if current is some(opener) {
      clauses.parts.get_or_insert(opener, "")
    } else {
      clauses.who
    }

    words = if words.is_empty() { word } else { "{words} {word}" }
  }

  clauses
}

// A line is a stay or a journey, and the other's words are then part of a name, as in "at Cafe by
// the Lake".
fn Clauses.is_opened_by(self, word: Str) -> Bool {
  if @parts.has(word) { return false }
  match word {
    "with" => true
    "at" => not (@parts.has("from") or @parts.has("to"))
    "from" | "to" | "by" => not @parts.has("at")
    else => false
  }
}

// Writes the clauses out again, in the order that they came, without any that are empty.
pub fn Clauses.sentence(self) -> Text {
  parts =
    @parts.filter((_, words) => not words.is_empty()).map((opener, words) => "{opener} {words}")
  ([@who] + parts).join(" ")
}
