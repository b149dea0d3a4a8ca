// Takes the people who aren't coming out of a plan. The others move up to fill their positions, so
// no other rule has to know about absences.
import ./cover { has_need }
import ./plan { CareNote, Cover, Entry, Group, Need, Plan }
import ./soundness { is_sound }

// The new position of each child and each adult who is coming, by their old one.
data Coming { children: Map<Int, Int>, adults: Map<Int, Int> }

// A group, a role, a Care line or a Cover line stays even if nobody is left in it.
pub fn without(take plan: Plan, absent: Set<Text>) -> Plan {
  proved require plan.absent.is_empty()
  claim result.absent.same_as(absent)
  claim if absent.is_empty() { identical(result, plan) }

  // Everybody else is still on the trip.
  claim result.children == plan.children.filter(child => not absent.has(child.name))
  claim result.adults == plan.adults.filter(adult => not absent.has(adult))

  // A line that has anybody who is coming stays, with just those people.
  claim every entry in plan.entries {
    if has_somebody_left(plan, entry, absent) {
      any kept in result.entries { is_left_of(plan, entry, result, kept) }
    }
  }

  // No line is made up, and none stays that has lost everybody.
  claim every kept in result.entries {
    any entry in plan.entries {
      is_left_of(plan, entry, result, kept) and (entry.is_empty() or not kept.is_empty())
    }
  }

  // No care note is lost, or passes to the child who moves into an absent one's position.
  claim result.care_notes.size == plan.care_notes.size
  claim every index, note in plan.care_notes {
    result.care_notes[index].text == note.text
      and has_same_children(plan, note.children, result, result.care_notes[index].children)
  }

  if absent.is_empty() { return plan }

  coming = Coming {
    children: positions_left(plan.children, child => not absent.has(child.name)),
    adults: positions_left(plan.adults, adult => not absent.has(adult)),
  }

  spec written = plan
  left = Plan {
    ..plan,
    absent,
    children: plan.children.filter(child => not absent.has(child.name)),
    adults: plan.adults.filter(adult => not absent.has(adult)),
    groups: plan.groups.map(group => coming.group(group)),
    teams: plan.teams.map(team => coming.group(team)),
    entries: plan.entries.filter_map(entry => coming.entry(entry)),
    roles: Map.of(plan.roles.keys(), role => (role, moved_up(plan.roles[role], coming.adults))),
    care_notes: plan.care_notes.map(note => CareNote {
      ..note,
      children: moved_up(note.children, coming.children),
    }),
    covers: plan.covers.map(cover => coming.cover(cover)),
  }

  // People keep their names as they move up, so each line and note keeps its people.
  prove leads_to(coming, written, left)
  prove every entry in written.entries {
    if coming.entry(entry) is some(kept) {
      is_left_of(written, entry, left, kept)
    } else {
      not has_somebody_left(written, entry, absent)
    }
  } by {
    children_keep_their_names(coming, written, left, entry.children)
    adults_keep_their_names(coming, written, left, entry.adults)
  }

  prove every note in written.care_notes {
    has_same_children(written, note.children, left, moved_up(note.children, coming.children))
  } by {
    children_keep_their_names(coming, written, left, note.children)
  }

  left
}

// A trip never reads "All accounted for" while a child on it needs an adult who isn't coming.
pub proof fn absent_helper_is_missed(
  plan: Plan,
  absent: Set<Text>,
  entry: Entry,
  child: Int,
  adult: Int,
) {
  require plan.absent.is_empty() and plan.entries.has(entry) and entry.children.has(child)
  require plan.has(:child(child)) and not absent.has(plan.children[child].name)
  require plan.has(:adult(adult)) and absent.has(plan.adults[adult])
  require has_need(plan, entry, child, :adult(adult))
  claim not is_sound(without(plan, absent))
}

// Where each person who is coming is, once the others have been taken out.
fn positions_left<T: Copy + Equal>(people: [T], is_coming: fn(T) -> Bool) -> Map<Int, Int> {
  claim every from: Int {
    result.has(from) == (0 <= from < people.size and is_coming(people[from]))
  }

  claim every from, to in result { people.filter(is_coming).get(to) == people[from] }

  var positions = Map<Int, Int>()
  for index, person in people {
    invariant every from: Int {
      positions.has(from) == (0 <= from < index and is_coming(people[from]))
    }

    invariant positions.size == people[..index].filter(is_coming).size
    invariant every from, to in positions {
      people[..index].filter(is_coming).get(to) == people[from]
    }

    if is_coming(person) { positions[index] = positions.size }
  }

  positions
}

// The new positions of those among some people who are coming.
fn moved_up(people: Set<Int>, positions: Map<Int, Int>) -> Set<Int> {
  claim every to: Int {
    result.has(to) == any from in people { positions.get(from) == to }
  }

  Set.of(people.filter_map(person => positions.get(person)))
}

fn Coming.group(self, group: Group) -> Group {
  Group { ..group, children: group.children.filter_map(child => @children.get(child)) }
}

// It's none if the line loses everybody. One that never had anybody is half typed, and still shows.
fn Coming.entry(self, entry: Entry) -> Entry? {
  left = Entry {
    ..entry,
    children: moved_up(entry.children, @children),
    adults: moved_up(entry.adults, @adults),
  }

  if left.is_empty() and not entry.is_empty() { none } else { left }
}

fn Coming.cover(self, cover: Cover) -> Cover {
  Cover {
    scope: if cover.scope is :children(named) {
      :children(moved_up(named, @children))
    } else {
      cover.scope
    },
    needs: Set.of(cover.needs.filter_map(need => @need(need))),
  }
}

fn Coming.need(self, need: Need) -> Need? {
  if need is :adult(adult) { :adult(try @adults.get(adult)) } else { need }
}

// The rest goes by names and not positions, for the claims to check the code by.

spec fn has_child(plan: Plan, children: Set<Int>, name: Text) -> Bool {
  any child in children {
    plan.has(:child(child)) and plan.children[child].name == name
  }
}

spec fn has_adult(plan: Plan, adults: Set<Int>, name: Text) -> Bool {
  any adult in adults { plan.has(:adult(adult)) and plan.adults[adult] == name }
}

spec fn has_somebody_left(plan: Plan, entry: Entry, absent: Set<Text>) -> Bool {
  any name: Text {
    not absent.has(name)
      and (has_child(plan, entry.children, name) or has_adult(plan, entry.adults, name))
  }
}

// The two have the same children, apart from those who are absent.
spec fn has_same_children(written: Plan, listed: Set<Int>, plan: Plan, left: Set<Int>) -> Bool {
  every name: Text {
    has_child(plan, left, name) == (has_child(written, listed, name) and not plan.absent.has(name))
  }
}

spec fn has_same_adults(written: Plan, listed: Set<Int>, plan: Plan, left: Set<Int>) -> Bool {
  every name: Text {
    has_adult(plan, left, name) == (has_adult(written, listed, name) and not plan.absent.has(name))
  }
}

spec fn is_left_of(written: Plan, entry: Entry, plan: Plan, left: Entry) -> Bool {
  left == (Entry { ..entry, children: left.children, adults: left.adults })
    and has_same_children(written, entry.children, plan, left.children)
    and has_same_adults(written, entry.adults, plan, left.adults)
}

// Each new position has the name that its old one had, and only absent people have none.
spec fn leads_to(coming: Coming, written: Plan, plan: Plan) -> Bool {
  (every from: Int {
    if coming.children.get(from) is some(to) {
      written.has(:child(from))
        and plan.has(:child(to))
        and plan.children[to].name == written.children[from].name
    } else {
      not written.has(:child(from)) or plan.absent.has(written.children[from].name)
    }
  })
    and every from: Int {
      if coming.adults.get(from) is some(to) {
        written.has(:adult(from))
          and plan.has(:adult(to))
          and plan.adults[to] == written.adults[from]
      } else {
        not written.has(:adult(from)) or plan.absent.has(written.adults[from])
      }
    }
}

proof fn children_keep_their_names(coming: Coming, written: Plan, plan: Plan, listed: Set<Int>) {
  require leads_to(coming, written, plan)
  claim has_same_children(written, listed, plan, moved_up(listed, coming.children))
}

proof fn adults_keep_their_names(coming: Coming, written: Plan, plan: Plan, listed: Set<Int>) {
  require leads_to(coming, written, plan)
  claim has_same_adults(written, listed, plan, moved_up(listed, coming.adults))
}
