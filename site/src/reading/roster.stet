// The people on the trip, and what each name in the itinerary stands for.
import ../rules/plan { Child, Crowd, Group, Need, Person, most_people }
import ./mistakes { Mistakes }
import ./nouns { ends_in_word_for_many, is_word_for_children }
import ./phrases { cut_word, is_joining_word, is_verb, key_of, names_in, tidy }
import ./times { read_suffix }

type Meaning = person(Person) | group(Int) | team(Int) | role(Text)

// "Everyone" is all of the children before the word "with", and all of the adults after it.
const everyone_words = ["everyone", "everybody", "all"]

pub type Roster {
  pub readonly children: List<Child> = [],
  pub readonly adults: List<Text> = [],
  pub readonly groups: List<Group> = [],
  pub readonly teams: List<Group> = [],
  pub readonly roles: Map<Text, Set<Int>> = Map(),
  meanings: Map<Text, Meaning> = Map(),
}

pub fn Roster.new() -> Roster { Roster {} }

pub fn Roster.add_adults(edit self, list: Str, edit mistakes: Mistakes) {
  for name in names_in(list) {
    if not @has_room(1, edit mistakes) { return }
    if not is_one_person(name, edit mistakes) { continue }
    if @reserve(name, :person(:adult(@adults.size)), edit mistakes) { @adults.push(name) }
  }
}

pub fn Roster.add_group(edit self, name: Str, list: Str, edit mistakes: Mistakes) {
  some(:group(group)) = @declare(name, :group(@groups.size), edit mistakes) else return
  if group == @groups.size { @groups.push(Group { name, children: [] }) }
  for child in @names_for(group, list, edit mistakes) {
    if not @has_room(1, edit mistakes) { return }
    if not @reserve(child, :person(:child(@children.size)), edit mistakes) { continue }
    @groups[group].children.push(@children.size)
    @children.push(Child { name: child, group })
  }
}

// "12 children" in a group of Owls stands for Owls no. 1 to Owls no. 12.
fn Roster.names_for(self, group: Int, list: Str, edit mistakes: Mistakes) -> List<Text> {
  var names = List<Text>()
  for name in names_in(list) {
    words = tidy(name)
    (number, rest) = words.cut(' ')
    count = number.parse_digits(10) else {
      if is_one_person(name, edit mistakes) { names.push(name) }
      continue
    }

    if rest is some(noun) and not is_word_for_children(noun) {
      mistakes.add(
        "Write a head count as “{count} children”, with a comma before any more.",
        words: noun,
      )
    }

    if not @has_room(count, edit mistakes) { continue }
    first = @groups[group].children.size + names.size + 1
    names.append(List.filled_by(count, offset => "{@groups[group].name} no. {first + offset}"))
  }

  names
}

pub fn Roster.add_team(edit self, name: Str, list: Str, edit mistakes: Mistakes) {
  members = @pick(list, :children, edit mistakes).people
  some(:team(team)) = @declare(name, :team(@teams.size), edit mistakes) else return
  if team == @teams.size { @teams.push(Group { name, children: [] }) }
  for member in members {
    match member {
      :child(child) => @teams[team].children.push_unique(child)
      :adult(adult) => mistakes.add("A team is made of children.", words: @adults[adult])
    }
  }
}

pub fn Roster.add_role(edit self, name: Str, list: Str, edit mistakes: Mistakes) {
  if name.is_empty() {
    return mistakes.add("This needs a name, as in “Role First aider: Tom”.")
  }

  adults = @pick_only(list, :adults, edit mistakes)
  some(:role(role)) = @declare(name, :role(name), edit mistakes) else return
  @roles.get_or_insert(role, Set()).add_all(adults)
}

// Whom some words stand for. `teams` are the ones that they name, even after an "except".
pub data Picked { people: List<Person> = [], teams: List<Text> = [] }

// The people in a phrase such as "Foxes, Owls except Bo".
pub fn Roster.pick(self, phrase: Str, crowd: Crowd, edit mistakes: Mistakes) -> Picked {
  (wanted, unwanted) = cut_word(phrase, "except")
  var listed = Set<Person>(), teams = List<Text>()
  for name in names_in(wanted) {
    found = @look_up(name, crowd, edit mistakes)
    listed.extend(found.people)
    teams.extend(found.teams)
  }

  var people = listed.keys()
  for name in names_in(unwanted else "") {
    found = @look_up(name, crowd, edit mistakes)
    if not found.people.is_empty() and not found.people.any(person => listed.has(person)) {
      mistakes.add("{name} can't be left out of “{wanted}”, not being in it.", words: name)
    }

    people.retain(person => not found.people.has(person))
    teams.extend(found.teams)
  }

  Picked { people, teams }
}

// The same, for a phrase that has to name somebody, and only children or only adults.
pub fn Roster.pick_only(self, phrase: Str, crowd: Crowd, edit mistakes: Mistakes) -> Set<Int> {
  flagged = mistakes.found.size
  picked = @keep_only(@pick(phrase, crowd, edit mistakes).people, crowd, edit mistakes)
  if picked.is_empty() and mistakes.found.size == flagged {
    mistakes.add("This names no {crowd.name}. Say who it's about.")
  }

  Set.of(picked)
}

// The roles and adults in a list such as "Lifeguard, Tom".
pub fn Roster.needs_in(self, list: Str, edit mistakes: Mistakes) -> Set<Need> {
  flagged = mistakes.found.size
  var needs = Set<Need>()
  for name in names_in(list) {
    key = key_of(name)
    if (@meaning_of(key) else @meanings.get(key.trim_prefix("role "))) is some(:role(role)) {
      needs.add(:role(role))
      continue
    }

    adults = @keep_only(@look_up(name, :adults, edit mistakes).people, :adults, edit mistakes)
    needs.extend(adults.map(adult => Need.adult(adult)))
  }

  if needs.is_empty() and mistakes.found.size == flagged {
    mistakes.add("Say which roles or adults have to be there, as in “Cover: First aider”.")
  }

  needs
}

// The people in a list that has to name them one by one, as the roster spells them.
pub fn Roster.absentees_in(self, list: Str, edit mistakes: Mistakes) -> List<Text> {
  names = names_in(list)
  if names.is_empty() {
    mistakes.add("Say who isn't coming, as in “Absent: Ben, Tom”.")
  }

  var absent = List<Text>()
  for name in names {
    key = key_of(name)
    match @meaning_of(key) {
      some(:person(:child(child))) => absent.push(@children[child].name)
      some(:person(:adult(adult))) => absent.push(@adults[adult])
      none if crowd_called(key, :children) is none => flag_unknown(name, edit mistakes)
      else => mistakes.add("“{name}” isn't one person. Name each who is absent.", words: name)
    }
  }

  absent
}

// Only the first who doesn't belong is flagged, since one name can stand for a whole group.
fn Roster.keep_only(self, people: [Person], crowd: Crowd, edit mistakes: Mistakes) -> List<Int> {
  children = people.filter_map(person => person.as_child())
  adults = people.filter_map(person => person.as_adult())
  if crowd is :children and adults.first() is some(adult) {
    name = @adults[adult]
    mistakes.add("Only children go here, and {name} is an adult.", words: name)
  } else if crowd is :adults and children.first() is some(child) {
    name = @children[child].name
    mistakes.add("Only adults go here, and {name} is a child.", words: name)
  }

  if crowd is :children { children } else { adults }
}

fn Roster.look_up(self, name: Str, crowd: Crowd, edit mistakes: Mistakes) -> Picked {
  key = key_of(name)
  if crowd_called(key, crowd) is some(called) { return Picked { people: @all_of(called) } }

  match @meaning_of(key) {
    some(:person(person)) => return Picked { people: [person] }
    some(:group(group)) => return Picked { people: members_of(@groups[group]) }
    some(:team(team)) => return Picked {
      people: members_of(@teams[team]),
      teams: [@teams[team].name],
    }
    some(:role(role)) =>
      mistakes.add("“{role}” is a role, which only a Cover line can ask for.", words: name)
    none => flag_unknown(name, edit mistakes)
  }

  Picked {}
}

fn members_of(group: Group) -> List<Person> { group.children.map(child => Person.child(child)) }

fn flag_unknown(name: Str, edit mistakes: Mistakes) {
  mistakes.add("Nobody is called “{name}”. Check the spelling, or add them above.", words: name)
}

// The Owls can also be called "the Owls" or "Group Owls".
fn Roster.meaning_of(self, key: Str) -> Meaning? {
  bare = key.trim_prefix("the ").trim_prefix("group ").trim_prefix("team ")
  @meanings.get(key) else try @meanings.get(bare)
}

fn crowd_called(key: Str, usual: Crowd) -> Crowd? {
  if key == "all adults" { return :adults }
  if key == "all children" { return :children }
  if everyone_words.has(key) { usual } else { none }
}

fn Roster.all_of(self, crowd: Crowd) -> List<Person> {
  match crowd {
    :children => List.filled_by(@children.size, child => Person.child(child))
    :adults => List.filled_by(@adults.size, adult => Person.adult(adult))
  }
}

// What a Group, Team or Role line adds to: whatever an earlier line of its kind gave that name to,
// or else `fresh`. It's none if the name can't be used.
fn Roster.declare(edit self, name: Str, fresh: Meaning, edit mistakes: Mistakes) -> Meaning? {
  if @meanings.get(key_of(name)) is some(known)
      and (known, fresh) is (:group(_), :group(_)) | (:team(_), :team(_)) | (:role(_), :role(_)) {
    return known
  }

  if @reserve(name, fresh, edit mistakes) { fresh } else { none }
}

// Gives a name its meaning, unless a line of the itinerary couldn't then use it.
fn Roster.reserve(edit self, name: Str, meaning: Meaning, edit mistakes: Mistakes) -> Bool {
  key = key_of(name)
  if key.is_empty() {
    mistakes.add("This needs a name, as in “Group Foxes: Amara, Ben”.")
  } else if @meanings.has(key) or crowd_called(key, :children) is not none {
    mistakes.add("The name “{name}” is taken. Add an initial to tell them apart.", words: name)
  } else if name.words().list().any(is_joining_word) or names_in(name).size != 1 or name.has(':') {
    mistakes.add("A name can't have a comma, a colon or a word like “and” or “at”.", words: name)
  } else if read_suffix(name) is not none or name.words().list().last().map(is_verb) == true {
    mistakes.add("A name can't start with “am” or “pm”, or end with “walk” or “go”.", words: name)
  } else {
    @meanings[key] = meaning
    return true
  }

  false
}

// A list that's cut up wrongly would throw the ratios off.
fn is_one_person(name: Str, edit mistakes: Mistakes) -> Bool {
  is_count = name.cut(' ').0.parse_digits(10) is not none or ends_in_word_for_many(name)
  if name.has('\t') {
    mistakes.add("Put a comma in place of each tab, or a space if it's one person.", words: name)
  } else if [";", "+", "|", " / "].any(mark => name.contains(mark)) {
    mistakes.add("Put commas between the names.", words: name)
  } else if name.has('(') != name.has(')') or name.has('[') != name.has(']') {
    mistakes.add("A comma or an “and” starts another name, even in brackets.", words: name)
  } else if is_count {
    mistakes.add("Name each adult, and write a head count as “8 children”.", words: name)
  } else {
    return true
  }

  false
}

fn Roster.has_room(self, more: Int, edit mistakes: Mistakes) -> Bool {
  if more <= most_people - @children.size - @adults.size { return true }
  mistakes.add("A trip can have up to {most_people.with_commas()} people.")
  false
}
