import ../testing/trips { trip }

test "a change that makes nothing better isn't offered" {
  line = "9-10 Everyone at Zoo with Xan, Yas"
  text = trip(:two_groups, line)
  fix = Fix {
    label: "Add Zed",
    text: trip(:two_groups, "{line}, Zed"),
    line_number: 1,
    kind: :rewritten_line,
  }

  expect acceptable(text, read_itinerary(text).plan, [fix]) == []
}

test "a flood of clashes makes one spell for each person, so fixes stay quick to compare" {
  harm = harm_in(trip(:two_groups, "9-10 Everyone at Zoo with all\n".repeat(12)))
  expect harm.spells.values()
    == List.filled(9, List.filled(1, Spell { start: 540, end: 600, weight: 1 }))
}
