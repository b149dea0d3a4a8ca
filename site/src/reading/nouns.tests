test is_word_for_children {
  "child"    => true
  "Children" => true
  "PUPILS"   => true
  "student"  => true
  "Boys"     => true
  "girl"     => true
  "kids"     => true
  "parents"  => false
  "adult"    => false
  "cowboys"  => false
}

test ends_in_word_for_many {
  "Twelve Pupils"  => true
  "Schoolchildren" => true
  "some students"  => true
  "ten girls."     => true
  "helpers"        => true
  "Twelve Boys"    => false
  "the cowboys"    => false
  "boys coach Gus" => false
  "one child"      => false
}
