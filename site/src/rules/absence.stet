// Takes the people who aren't coming out of a plan. The others move up to fill their positions, so
// the other rules know of an absence only as a need that nobody can meet.
import ./cover { has_need }
import ./plan { CareNote, Cover, Entry, Group, Need, Plan }
import ./soundness { is_sound }

// The new position of each child and each adult who is coming, by their old one.
data Coming { children: Map<Int, Int>, adults: Map<Int, Int> }

// A group, a role, a Care line or a Cover line stays even if nobody is left in it.
pub fn without(take plan: Plan, absent: Set<Text>) -> Plan {
  proved require plan.absent.is_empty()
  claim result.absent.same_as(absent)
  claim if absent.is_empty() { identical(result, plan) }

  // Everybody else is still on the trip.
  claim result.children == plan.children.filter(child => not absent.has(child.name))
  claim result.adults == plan.adults.filter(adult => not absent.has(adult))

  // A line that has anybody who is coming stays, with just those people.
  claim every entry in plan.entries {
    if has_somebody_left(plan, entry, absent) {
      any kept in result.entries { is_left_of(plan, entry, result, kept) }
    }
  }

  // No line is made up, and none stays that has lost everybody.
  claim every kept in result.entries {
    any entry in plan.entries {
      is_left_of(plan, entry, result, kept) and (entry.is_empty() or not kept.is_empty())
    }
  }

  // No care note is lost, or passes to the child who moves into an absent one's position.
  claim result.care_notes.size == plan.care_notes.size
  claim every index, note in plan.care_notes {
    result.care_notes[index].text == note.text
      and has_same_children(plan, note.children, result, result.care_notes[index].children)
  }

  // A child who is coming still needs each role and each adult, on each of their lines.
  claim every entry in plan.entries {
    every child in entry.children {
      every need: Need {
        if is_coming(plan, child, absent) and has_need(plan, entry, child, need) {
          still_needs(plan, entry, child, need, result)
        }
      }
    }
  }

  // A trip never reads "All accounted for" while a child on it needs an adult who isn't coming.
  claim every entry in plan.entries {
    every child in entry.children {
      every adult: Int {
        if misses(plan, entry, child, adult, absent) { not is_sound(result) }
      }
    }
  }

  if absent.is_empty() { return plan }

  coming = Coming {
    children: positions_left(plan.children, child => not absent.has(child.name)),
    adults: positions_left(plan.adults, adult => not absent.has(adult)),
  }

  spec written = plan
  left = Plan {
    ..plan,
    absent,
    children: plan.children.filter(child => not absent.has(child.name)),
    adults: plan.adults.filter(adult => not absent.has(adult)),
    groups: plan.groups.map(group => coming.group(group)),
    teams: plan.teams.map(team => coming.group(team)),
    entries: plan.entries.filter_map(entry => coming.entry(entry)),
    roles: Map.of(plan.roles.keys(), role => (role, moved_up(plan.roles[role], coming.adults))),
    care_notes: plan.care_notes.map(note => CareNote {
      ..note,
      children: moved_up(note.children, coming.children),
    }),
    covers: plan.covers.map(cover => coming.cover(cover, plan.adults)),
  }

  // People keep their names as they move up, so each line and note keeps its people.
  prove leads_to(coming, written, left)
  prove every entry in written.entries {
    if coming.entry(entry) is some(kept) {
      is_left_of(written, entry, left, kept)
    } else {
      not has_somebody_left(written, entry, absent)
    }
  } by {
    children_keep_their_names(coming, written, left, entry.children)
    adults_keep_their_names(coming, written, left, entry.adults)
  }

  prove every note in written.care_notes {
    has_same_children(written, note.children, left, moved_up(note.children, coming.children))
  } by {
    children_keep_their_names(coming, written, left, note.children)
  }

  // Each Cover line asks for the same people, so each child's needs move up with them.
  prove every cover in written.covers {
    any kept in left.covers { asks_the_same(coming, written, cover, left, kept) }
  } by {
    prove left.covers.has(coming.cover(cover, written.adults))
    prove asks_the_same(coming, written, cover, left, coming.cover(cover, written.adults))
  }

  prove every entry in written.entries {
    every child in entry.children {
      every need: Need {
        if is_coming(written, child, absent) and has_need(written, entry, child, need) {
          still_needs(written, entry, child, need, left)
        }
      }
    }
  } by {
    if is_coming(written, child, absent) and has_need(written, entry, child, need) {
      prove has_somebody_left(written, entry, absent)
      if coming.entry(entry) is some(kept) and coming.children.get(child) is some(position) {
        prove left.entries.has(kept) and kept.children.has(position)
        prove is_left_of(written, entry, left, kept)
        need_moves_up(coming, written, entry, child, need, left, kept, position)
      }
    }
  }

  // No adult on the trip can meet the need for an absent one.
  prove every entry in written.entries {
    every child in entry.children {
      every adult: Int {
        if misses(written, entry, child, adult, absent) { not is_sound(left) }
      }
    }
  } by {
    if misses(written, entry, child, adult, absent) {
      absent_need_is_unmet(written, entry, child, adult, left)
    }
  }

  left
}

// Where each person who is coming is, once the others have been taken out.
fn positions_left<T: Copy + Equal>(people: [T], is_coming: fn(T) -> Bool) -> Map<Int, Int> {
  claim every from: Int {
    result.has(from) == (0 <= from < people.size and is_coming(people[from]))
  }

  claim every from, to in result { people.filter(is_coming).get(to) == people[from] }

  var positions = Map<Int, Int>()
  for index, person in people {
    invariant every from: Int {
      positions.has(from) == (0 <= from < index and is_coming(people[from]))
    }

    invariant positions.size == people[..index].filter(is_coming).size
    invariant every from, to in positions {
      people[..index].filter(is_coming).get(to) == people[from]
    }

    if is_coming(person) { positions[index] = positions.size }
  }

  positions
}

// The new positions of those among some people who are coming.
fn moved_up(people: Set<Int>, positions: Map<Int, Int>) -> Set<Int> {
  claim every to: Int {
    result.has(to) == any from in people { positions.get(from) == to }
  }

  Set.of(people.filter_map(person => positions.get(person)))
}

fn Coming.group(self, group: Group) -> Group {
  Group { ..group, children: group.children.filter_map(child => @children.get(child)) }
}

// It's none if the line loses everybody. One that never had anybody is half typed, and still shows.
fn Coming.entry(self, entry: Entry) -> Entry? {
  left = Entry {
    ..entry,
    children: moved_up(entry.children, @children),
    adults: moved_up(entry.adults, @adults),
  }

  if left.is_empty() and not entry.is_empty() { none } else { left }
}

fn Coming.cover(self, cover: Cover, names: [Text]) -> Cover {
  Cover {
    scope: if cover.scope is :children(named) {
      :children(moved_up(named, @children))
    } else {
      cover.scope
    },
    needs: Set.of(cover.needs.map(need => @need(need, names))),
  }
}

// `names` are the adults', by their old positions.
fn Coming.need(self, need: Need, names: [Text]) -> Need {
  :adult(adult) = need else return need
  if @adults.get(adult) is some(position) { :adult(position) } else { :absent(names[adult]) }
}

// The rest goes by names and not positions, for the claims to check the code by.

spec fn has_child(plan: Plan, children: Set<Int>, name: Text) -> Bool {
  any child in children {
    plan.has(:child(child)) and plan.children[child].name == name
  }
}

spec fn has_adult(plan: Plan, adults: Set<Int>, name: Text) -> Bool {
  any adult in adults { plan.has(:adult(adult)) and plan.adults[adult] == name }
}

spec fn has_somebody_left(plan: Plan, entry: Entry, absent: Set<Text>) -> Bool {
  any name: Text {
    not absent.has(name)
      and (has_child(plan, entry.children, name) or has_adult(plan, entry.adults, name))
  }
}

// The two have the same children, apart from those who are absent.
spec fn has_same_children(written: Plan, listed: Set<Int>, plan: Plan, left: Set<Int>) -> Bool {
  every name: Text {
    has_child(plan, left, name) == (has_child(written, listed, name) and not plan.absent.has(name))
  }
}

spec fn has_same_adults(written: Plan, listed: Set<Int>, plan: Plan, left: Set<Int>) -> Bool {
  every name: Text {
    has_adult(plan, left, name) == (has_adult(written, listed, name) and not plan.absent.has(name))
  }
}

spec fn is_left_of(written: Plan, entry: Entry, plan: Plan, left: Entry) -> Bool {
  left == (Entry { ..entry, children: left.children, adults: left.adults })
    and has_same_children(written, entry.children, plan, left.children)
    and has_same_adults(written, entry.adults, plan, left.adults)
}

spec fn is_coming(plan: Plan, child: Int, absent: Set<Text>) -> Bool {
  plan.has(:child(child)) and not absent.has(plan.children[child].name)
}

spec fn misses(plan: Plan, entry: Entry, child: Int, adult: Int, absent: Set<Text>) -> Bool {
  is_coming(plan, child, absent)
    and has_need(plan, entry, child, :adult(adult))
    and plan.has(:adult(adult))
    and absent.has(plan.adults[adult])
}

spec fn is_same_need(written: Plan, need: Need, plan: Plan, left: Need) -> Bool {
  :adult(adult) = need else return left == need
  name = written.adults.get(adult) else return false
  if plan.absent.has(name) {
    left == :absent(name)
  } else {
    left is :adult(position) and plan.adults.get(position) == name
  }
}

spec fn still_needs(written: Plan, entry: Entry, child: Int, need: Need, plan: Plan) -> Bool {
  any kept in plan.entries {
    is_left_of(written, entry, plan, kept) and any position in kept.children {
      plan.has(:child(position))
        and plan.children.get(position)?.name == written.children.get(child)?.name
        and any left: Need {
          is_same_need(written, need, plan, left) and has_need(plan, kept, position, left)
        }
    }
  }
}

// Each new position has the name that its old one had, and only absent people have none.
spec fn leads_to(coming: Coming, written: Plan, plan: Plan) -> Bool {
  (every from: Int {
    if coming.children.get(from) is some(to) {
      written.has(:child(from))
        and plan.has(:child(to))
        and plan.children[to].name == written.children[from].name
    } else {
      not written.has(:child(from)) or plan.absent.has(written.children[from].name)
    }
  })
    and every from: Int {
      if coming.adults.get(from) is some(to) {
        written.has(:adult(from))
          and plan.has(:adult(to))
          and plan.adults[to] == written.adults[from]
      } else {
        not written.has(:adult(from)) or plan.absent.has(written.adults[from])
      }
    }
}

spec fn asks_the_same(
  coming: Coming,
  written: Plan,
  cover: Cover,
  plan: Plan,
  kept: Cover,
) -> Bool {
  (every need in cover.needs {
    any left in kept.needs { is_same_need(written, need, plan, left) }
  })
    and if cover.scope is :children(named) {
      kept.scope is :children(moved) and every child in named {
        if coming.children.get(child) is some(position) { moved.has(position) }
      }
    } else {
      kept.scope == cover.scope
    }
}

proof fn need_moves_up(
  coming: Coming,
  written: Plan,
  entry: Entry,
  child: Int,
  need: Need,
  plan: Plan,
  kept: Entry,
  position: Int,
) {
  require has_need(written, entry, child, need) and coming.children.get(child) == position
  require kept.is_journey == entry.is_journey
    and kept.to == entry.to
    and kept.transport == entry.transport
  require identical(plan.place_ratios, written.place_ratios)
  require every cover in written.covers {
    any left in plan.covers { asks_the_same(coming, written, cover, plan, left) }
  }

  claim any left: Need {
    is_same_need(written, need, plan, left) and has_need(plan, kept, position, left)
  }
}

proof fn absent_need_is_unmet(written: Plan, entry: Entry, child: Int, adult: Int, plan: Plan) {
  require written.has(:adult(adult)) and plan.absent.has(written.adults[adult])
  require still_needs(written, entry, child, :adult(adult), plan)
  claim not is_sound(plan)

  spec need = Need.absent(written.adults[adult])
  prove any kept in plan.entries {
    any position in 0..plan.children.size {
      kept.children.has(position) and has_need(plan, kept, position, need)
    }
  }
}

proof fn children_keep_their_names(coming: Coming, written: Plan, plan: Plan, listed: Set<Int>) {
  require leads_to(coming, written, plan)
  claim has_same_children(written, listed, plan, moved_up(listed, coming.children))
}

proof fn adults_keep_their_names(coming: Coming, written: Plan, plan: Plan, listed: Set<Int>) {
  require leads_to(coming, written, plan)
  claim has_same_adults(written, listed, plan, moved_up(listed, coming.adults))
}
