fn kinds(text: Str) -> List<Kind> { statements_in(text).map(statement => statement.kind) }

test "each sort of line is recognized, and comments and blank lines still count as lines" {
  text = """
    TRIP: Lakes
    # Ask about the coach.

    Ratio at Lake: 1:4
    Travel from Inn to Lake: 5
    Monday, 14 June
    9-10 Owls at Lake: swimming
    - Bring towels
    Lunch
    """
  expect statements_in(text).map(it => (it.line_number, it.kind, it.body)) == [
    (1, :title, "Lakes"),
    (4, :ratio("Lake"), "1:4"),
    (5, :travel("Inn to Lake"), "5"),
    (6, :day, "Monday, 14 June"),
    (7, :timed, "9-10 Owls at Lake: swimming"),
    (9, :unknown, "Lunch"),
  ]
  expect statements_in(text).flat_map(it => it.notes)
    == [Note { line_number: 8, text: "Bring towels" }]
}

test "a list runs on after a comma, but never swallows a heading" {
  expect kinds("Group Owls: Ann,\r\n  Bo\r\nCy") == [:group("Owls"), :group("Owls"), :unknown]
  expect kinds("Group Owls: Ann,\nAdults: Xan") == [:group("Owls"), :adults]
}
