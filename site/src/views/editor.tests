import test_tabs { css }
import ../testing/pages { open_with }
import ../testing/trips { trip }

with test_tabs

fn underlined(lines: Str) -> Text {
  open_with(trip(:two_groups, lines)).texts(css(".editor .is-marked")).join("").replace(" ", "")
}

test "a misspelled name is underlined by itself" {
  expect underlined("9-10 Everyone at Café with Xan, Yas, Zod: lunch") == "Zod"
}

test "a line that's short of adults is underlined, and one that's only beside a gap isn't" {
  expect underlined("9-10 Everyone at Zoo with all\n10-11 Owls at Zoo") == "10-11OwlsatZoo"
}
