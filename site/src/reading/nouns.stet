// The words for many people, which can follow a head count and can't end one person's name.
import ./phrases { key_of, unpunctuated }

// Where a plural shows that a name isn't one person's. Most have to be its whole last word, in
// lower case, so that an Ed Boys keeps his name. Others count as its last letters, in any capitals.
type Telltale = lower_case_word | any_ending

table Noun | plural: Str | is_for_children: Bool | telltale: Telltale {
  child    | "children"  | true                  | :any_ending
  pupil    | "pupils"    | true                  | :any_ending
  student  | "students"  | true                  | :any_ending
  boy      | "boys"      | true                  | :lower_case_word
  girl     | "girls"     | true                  | :lower_case_word
  kid      | "kids"      | true                  | :lower_case_word
  parent   | "parents"   | false                 | :lower_case_word
  helper   | "helpers"   | false                 | :lower_case_word
  adult    | "adults"    | false                 | :lower_case_word
}

// Whether a word can follow a head count, as in "1 child" or "12 Boys". Capitals don't matter.
pub fn is_word_for_children(word: Str) -> Bool {
  key = key_of(word)
  stem = key.trim_suffix("s")
  Noun.all.any(
    noun => noun.is_for_children and (stem == noun.name or stem == noun.plural.trim_suffix("s"))
  )
}

pub fn ends_in_word_for_many(name: Str) -> Bool {
  key = key_of(name)
  (before, after) = unpunctuated(name).cut_last(' ')
  last_word = after else before
  Noun.all.any(noun => match noun.telltale {
    :lower_case_word => last_word == noun.plural
    :any_ending => key.ends_with(noun.plural)
  })
}
