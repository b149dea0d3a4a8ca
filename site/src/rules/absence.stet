// Takes the people who aren't coming out of a plan. The others move up to fill their positions, so
// no other rule has to know about absences.
import ./plan { CareNote, Cover, Entry, Group, Need, Plan }
import ./whereabouts { numbers_below }

// The old position of each child and each adult who is coming, at their new one.
data Coming { children: Set<Int>, adults: Set<Int> }

// A group, a role, a Care line or a Cover line stays even if nobody is left in it.
pub fn without(take plan: Plan, absent: Set<Text>) -> Plan {
  if absent.is_empty() { return plan }

  children = numbers_below(plan.children.size).filter(it => not absent.has(plan.children[it].name))
  adults = numbers_below(plan.adults.size).filter(it => not absent.has(plan.adults[it]))
  coming = Coming { children: Set.of(children), adults: Set.of(adults) }
  Plan {
    ..plan,
    absent,
    children: children.map(child => plan.children[child]),
    adults: adults.map(adult => plan.adults[adult]),
    groups: plan.groups.map(group => coming.group(group)),
    teams: plan.teams.map(team => coming.group(team)),
    entries: plan.entries.filter_map(entry => coming.entry(entry)),
    roles: Map.of(plan.roles.keys(), role => (role, moved_up(plan.roles[role], coming.adults))),
    care_notes: plan.care_notes.map(note => CareNote {
      ..note,
      children: moved_up(note.children, coming.children),
    }),
    covers: plan.covers.map(cover => coming.cover(cover)),
  }
}

// The new positions of those among some people who are coming.
fn moved_up(people: Set<Int>, coming: Set<Int>) -> Set<Int> {
  Set.of(people.filter_map(person => coming.position(person)))
}

fn Coming.group(self, group: Group) -> Group {
  Group { ..group, children: group.children.filter_map(child => @children.position(child)) }
}

// It's none if the line loses everybody. One that never had anybody is half typed, and still shows.
fn Coming.entry(self, entry: Entry) -> Entry? {
  left = Entry {
    ..entry,
    children: moved_up(entry.children, @children),
    adults: moved_up(entry.adults, @adults),
  }

  if left.is_empty() and not entry.is_empty() { none } else { left }
}

fn Coming.cover(self, cover: Cover) -> Cover {
  Cover {
    scope: if cover.scope is :children(named) {
      :children(moved_up(named, @children))
    } else {
      cover.scope
    },
    needs: Set.of(cover.needs.filter_map(need => @need(need))),
  }
}

fn Coming.need(self, need: Need) -> Need? {
  if need is :adult(adult) { :adult(try @adults.position(adult)) } else { need }
}
