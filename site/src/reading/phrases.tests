expect tidy(" Ms\u{a0}Okafor\t and  Tom ") == "Ms Okafor and Tom"
expect key_of("ZOË O’Neil") == key_of("zoe\u{308}  o'neil")
expect cut_word("Owls except Bo", "except") == ("Owls", "Bo")
expect cut_word("Exceptional Owls", "except") == ("Exceptional Owls", none)
expect names_in("Ann,Sandy, and Mr Bo & Cy,") == ["Ann", "Sandy", "Mr Bo", "Cy"]

test "clauses come in any order" {
  clauses = clauses_of("Foxes, Owls with Mr To by bus to Old Park")
  expect clauses.who == "Foxes, Owls"
  expect ["with", "by", "to", "from"].map(word => clauses.after(word))
    == ["Mr To", "bus", "Old Park", none]
}

expect clauses_of("Owls at Cafe by the Lake with Ann").after("at") == "Cafe by the Lake"
expect clauses_of("Owls to Theatre at Keswick").after("to") == "Theatre at Keswick"

expect before_except("exceptional bus (except Ann)") == "exceptional bus "
expect ["Except Hall", "unexcepted", "éexcept"].all(words => before_except(words) is none)
