import ./reader { read_itinerary }

fn sample(edit mistakes: Mistakes) -> Roster {
  var roster = Roster()
  roster.add_adults("Xan and Ms Yas", edit mistakes)
  roster.add_group("Owls", "Ann, Bo", edit mistakes)
  roster.add_group("Bats", "Cy, 2 children", edit mistakes)
  roster.add_team("Divers", "Bo, Bats except Cy", edit mistakes)
  roster
}

test "a phrase picks each person once" {
  var mistakes = Mistakes.scratch()
  roster = sample(edit mistakes)
  expect roster.children.map(child => child.name) == ["Ann", "Bo", "Cy", "Bats no. 2", "Bats no. 3"]
  expect roster.pick("owls and ANN", :children, edit mistakes).people == [:child(0), :child(1)]
  expect roster.pick("Everyone except Divers", :children, edit mistakes).people
    == [:child(0), :child(2)]
  expect roster.pick("all except Xan", :adults, edit mistakes).people == [:adult(1)]
  expect mistakes.found == []
}

test "a name that's unknown, or left out of a group that it isn't in, is a mistake" {
  var mistakes = Mistakes.scratch()
  roster = sample(edit mistakes)
  expect roster.pick("Owls, Cats except Cy", :children, edit mistakes).people
    == [:child(0), :child(1)]
  expect mistakes.found.map(mistake => mistake.words) == ["Cats", "Cy"]
}

test "two people can't share a name, and a name has to be usable in a line" {
  var mistakes = Mistakes.scratch()
  var roster = sample(edit mistakes)
  roster.add_group("Owls", "bo, Xan, Everyone, Di at home, Ed", edit mistakes)
  expect mistakes.found.map(mistake => mistake.words) == ["bo", "Xan", "Everyone", "Di at home"]
  expect roster.groups[0].children == [0, 1, 5]
}

test "a note in brackets isn't another adult, and a list with semicolons isn't one child" {
  var mistakes = Mistakes.scratch()
  var roster = Roster()
  roster.add_adults("Xan (lead, first aid), Yas (driver)", edit mistakes)
  roster.add_group("Owls", "Ann; Bo; Cy", edit mistakes)
  expect mistakes.found.map(mistake => mistake.words) == ["Xan (lead", "first aid)", "Ann; Bo; Cy"]
  expect roster.adults == ["Yas (driver)"]
}

// Some ways to write people down, and how many each stands for.
const mentions: List<(Text, Int)> = [
  ("Ann", 1), ("Bo (lead, first aid)", 1), ("Cy [nuts and eggs]", 1), ("3", 3), ("4 pupils", 4),
  ("twelve children", 12), ("12children", 12),
]

test "however a list is punctuated, it's counted rightly or flagged" {
  for separator in [", ", ",", " and ", " & ", "; ", ";", " + ", "+", " / ", " | "] {
    for (mention, count) in mentions {
      for list in ["Zed{separator}{mention}", "{mention}{separator}Zed"] {
        var adults = Roster()
        var children = Roster()
        var of_adults = Mistakes.scratch()
        var of_children = Mistakes.scratch()
        adults.add_adults(list, edit of_adults)
        children.add_group("Owls", list, edit of_children)
        expect adults.adults.size == count + 1 or not of_adults.found.is_empty()
        expect children.children.size == count + 1 or not of_children.found.is_empty()
      }
    }
  }
}

// `heads` is 0 if the words don't say how many people they are.
table Mention  | words: Str           | heads: Int {
  name         | "Ann"                | 1
  surname      | "Ed Boys"            | 1
  longer_word  | "Flo of the cowboys" | 1
  earlier_word | "girls coach Gus"    | 1
  count        | "12 boys"            | 12
  tabbed_count | "4\tgirls"           | 4
  tabbed_name  | "Hal \t Lee"         | 0
  boys         | "twelve boys"        | 0
  girls        | "ten girls."         | 0
  kids         | "about 30 kids"      | 0
  parents      | "two\u{a0}parents"   | 0
  helpers      | "helpers"            | 0
  adults       | "some adults"        | 0
}

table Separator | text: Str {
  comma         | ", "
  tab           | "\t"
  tabbed_comma  | "\t,\t"
  tabbed_and    | "\tand\t"
  next_line     | ",\t\n\t"
}

test "a typed list is counted exactly, or is flagged because it can't be" (
  first: Mention,
  others: List<(Separator, Mention)>,
  is_adults: Bool,
) {
  var list = Text(first.words), listed: List<Mention> = [first], is_clear = true
  for (separator, mention) in others.first_items(3) {
    // A name can't be used twice, and a line that begins with a number is a timed one.
    if listed.has(mention) or (separator is :next_line and mention.heads > 1) { continue }
    list.add("{separator.text}{mention.words}")
    listed.push(mention)
    if separator is :tab { is_clear = false }
  }

  if listed.any(it => it.heads == 0 or (is_adults and it.heads > 1)) { is_clear = false }
  reading = read_itinerary("{if is_adults { "Adults" } else { "Group\tBig kids" }}\t:\t{list}\t")
  expect (list, reading.mistakes.is_empty()) == (list, is_clear)
  if is_clear {
    expect reading.plan.everyone().size == listed.sum(it => it.heads)
  }
}

test "a group that's only counted can have any name" {
  var mistakes = Mistakes.scratch()
  var roster = Roster()
  roster.add_group("5 / 6+", "2 Pupils", edit mistakes)
  expect mistakes.found == [] and roster.children.size == 2
}

test "adults count toward the limit on people" {
  var mistakes = Mistakes.scratch()
  var roster = Roster()
  roster.add_group("Owls", "999", edit mistakes)
  roster.add_adults("Xan, Yas", edit mistakes)
  expect roster.adults == ["Xan"] and mistakes.found.size == 1
}

test "an absurd head count is refused" {
  var mistakes = Mistakes.scratch()
  var roster = Roster()
  roster.add_group("Owls", "9000000000", edit mistakes)
  roster.add_group("Bats", "600, 600", edit mistakes)
  expect roster.children.size == 1000 and mistakes.found.size == 2
}
