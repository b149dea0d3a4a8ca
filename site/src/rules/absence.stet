// Takes the people who aren't coming out of a plan. The others move up to fill their positions, so
// the other rules know of an absence only as a need that nobody can meet.
import ./cover { has_need }
import ./plan { CareNote, Cover, Crowd, Entry, Group, Need, Plan }
import ./soundness { is_sound }

part absence_proof

// The new position of each child and each adult who is coming, by their old one.
data Coming { children: Map<Int, Int>, adults: Map<Int, Int> }

// A group, a role, a Care line or a Cover line stays even if nobody is left in it.
pub fn without(take plan: Plan, absent: Set<Text>) -> Plan {
  proved require plan.absent.is_empty()
  claim result.absent.same_as(absent)
  claim if absent.is_empty() { identical(result, plan) }
  claim result.children == plan.children.filter(child => not absent.has(child.name))
  claim result.adults == plan.adults.filter(adult => not absent.has(adult))
  claim keeps_lines(plan, result)
  claim makes_up_no_line(plan, result)
  claim keeps_care_notes(plan, result)
  claim keeps_needs(plan, result)
  claim is_unsound_if_one_is_missed(plan, result)

  if absent.is_empty() { return plan }

  coming = Coming {
    children: positions_left(plan.children, child => not absent.has(child.name)),
    adults: positions_left(plan.adults, adult => not absent.has(adult)),
  }

  spec written = plan
  left = Plan {
    ..plan,
    absent,
    children: plan.children.filter(child => not absent.has(child.name)),
    adults: plan.adults.filter(adult => not absent.has(adult)),
    groups: plan.groups.map(group => coming.group(group)),
    teams: plan.teams.map(team => coming.group(team)),
    entries: plan.entries.filter_map(entry => coming.entry(entry)),
    roles: Map.of(plan.roles.keys(), role => (role, moved_up(plan.roles[role], coming.adults))),
    care_notes: plan.care_notes.map(note => coming.care_note(note)),
    covers: plan.covers.map(cover => coming.cover(cover, plan.adults)),
  }

  proof nothing_else_is_lost(coming, written, left)
  left
}

// Where each person who is coming is, once the others have been taken out.
fn positions_left<T: Copy + Equal>(people: [T], is_coming: fn(T) -> Bool) -> Map<Int, Int> {
  claim every from: Int {
    result.has(from) == (0 <= from < people.size and is_coming(people[from]))
  }

  claim every from, to in result { people.filter(is_coming).get(to) == people[from] }

  var positions = Map<Int, Int>()
  for index, person in people {
    invariant every from: Int {
      positions.has(from) == (0 <= from < index and is_coming(people[from]))
    }

    invariant positions.size == people[..index].filter(is_coming).size
    invariant every from, to in positions {
      people[..index].filter(is_coming).get(to) == people[from]
    }

    if is_coming(person) { positions[index] = positions.size }
  }

  positions
}

// The new positions of those among some people who are coming.
fn moved_up(people: Set<Int>, positions: Map<Int, Int>) -> Set<Int> {
  claim every to: Int {
    result.has(to) == any from in people { positions.get(from) == to }
  }

  Set.of(people.filter_map(person => positions.get(person)))
}

fn Coming.group(self, group: Group) -> Group {
  Group { ..group, children: group.children.filter_map(child => @children.get(child)) }
}

// It's none if the line loses everybody. One that never had anybody is half typed, and still shows.
fn Coming.entry(self, entry: Entry) -> Entry? {
  left = Entry {
    ..entry,
    children: moved_up(entry.children, @children),
    adults: moved_up(entry.adults, @adults),
  }

  if left.is_empty() and not entry.is_empty() { none } else { left }
}

fn Coming.care_note(self, note: CareNote) -> CareNote {
  CareNote { ..note, children: moved_up(note.children, @children) }
}

fn Coming.cover(self, cover: Cover, names: [Text]) -> Cover {
  Cover {
    scope: if cover.scope is :children(named) {
      :children(moved_up(named, @children))
    } else {
      cover.scope
    },
    needs: Set.of(cover.needs.map(need => @need(need, names))),
  }
}

// `names` are the adults', by their old positions.
fn Coming.need(self, need: Need, names: [Text]) -> Need {
  :adult(adult) = need else return need
  if @adults.get(adult) is some(position) { :adult(position) } else { :absent(names[adult]) }
}

// The rest goes by names and not positions, for the claims to check the code by. `written` is the
// plan with everybody in it, and `plan` is the one that's left.

// A line that has anybody who is coming stays, with just those people.
spec fn keeps_lines(written: Plan, plan: Plan) -> Bool {
  every entry in written.entries {
    if has_somebody_left(written, entry, plan.absent) {
      any kept in plan.entries { is_left_of(written, entry, plan, kept) }
    }
  }
}

// No line is made up, and none stays that has lost everybody.
spec fn makes_up_no_line(written: Plan, plan: Plan) -> Bool {
  every kept in plan.entries {
    any entry in written.entries {
      is_left_of(written, entry, plan, kept) and (entry.is_empty() or not kept.is_empty())
    }
  }
}

// No care note is lost, or passes to the child who moves into an absent one's position.
spec fn keeps_care_notes(written: Plan, plan: Plan) -> Bool {
  plan.care_notes.size == written.care_notes.size and every index, note in written.care_notes {
    plan.care_notes[index].text == note.text
      and are_the_same(:children, written, note.children, plan, plan.care_notes[index].children)
  }
}

// A child who is coming still needs each role and each adult, on each of their lines.
spec fn keeps_needs(written: Plan, plan: Plan) -> Bool {
  every entry in written.entries {
    every child in entry.children {
      every need: Need {
        if is_coming(written, child, plan.absent) and has_need(written, entry, child, need) {
          still_needs(written, entry, child, need, plan)
        }
      }
    }
  }
}

// A trip never reads "All accounted for" while a child on it needs an adult who isn't coming.
spec fn is_unsound_if_one_is_missed(written: Plan, plan: Plan) -> Bool {
  every entry in written.entries {
    every child in entry.children {
      every adult: Int {
        if misses(written, entry, child, adult, plan.absent) { not is_sound(plan) }
      }
    }
  }
}

spec fn name_at(plan: Plan, crowd: Crowd, position: Int) -> Text? {
  match crowd {
    :children => (try plan.children.get(position)).name
    :adults => try plan.adults.get(position)
  }
}

spec fn has_name(plan: Plan, crowd: Crowd, people: Set<Int>, name: Text) -> Bool {
  any position in people { name_at(plan, crowd, position) == name }
}

spec fn has_somebody_left(plan: Plan, entry: Entry, absent: Set<Text>) -> Bool {
  any name: Text {
    not absent.has(name)
      and (has_name(plan, :children, entry.children, name)
        or has_name(plan, :adults, entry.adults, name))
  }
}

// The two have the same people, apart from those who are absent.
spec fn are_the_same(
  crowd: Crowd,
  written: Plan,
  listed: Set<Int>,
  plan: Plan,
  left: Set<Int>,
) -> Bool {
  every name: Text {
    has_name(plan, crowd, left, name)
      == (has_name(written, crowd, listed, name) and not plan.absent.has(name))
  }
}

spec fn is_left_of(written: Plan, entry: Entry, plan: Plan, left: Entry) -> Bool {
  left == (Entry { ..entry, children: left.children, adults: left.adults })
    and are_the_same(:children, written, entry.children, plan, left.children)
    and are_the_same(:adults, written, entry.adults, plan, left.adults)
}

spec fn is_coming(plan: Plan, child: Int, absent: Set<Text>) -> Bool {
  plan.has(:child(child)) and not absent.has(plan.children[child].name)
}

spec fn misses(plan: Plan, entry: Entry, child: Int, adult: Int, absent: Set<Text>) -> Bool {
  is_coming(plan, child, absent)
    and has_need(plan, entry, child, :adult(adult))
    and plan.has(:adult(adult))
    and absent.has(plan.adults[adult])
}

spec fn is_same_need(written: Plan, need: Need, plan: Plan, left: Need) -> Bool {
  :adult(adult) = need else return left == need
  name = written.adults.get(adult) else return false
  if plan.absent.has(name) {
    left == :absent(name)
  } else {
    left is :adult(position) and plan.adults.get(position) == name
  }
}

spec fn still_needs(written: Plan, entry: Entry, child: Int, need: Need, plan: Plan) -> Bool {
  any kept in plan.entries {
    is_left_of(written, entry, plan, kept) and any position in kept.children {
      plan.has(:child(position))
        and plan.children.get(position)?.name == written.children.get(child)?.name
        and any left: Need {
          is_same_need(written, need, plan, left) and has_need(plan, kept, position, left)
        }
    }
  }
}
