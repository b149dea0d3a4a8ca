// The proof of what `without` claims. None of it runs.
part of absence

// The plan that's left is the written one, with everybody moved up.
proof fn nothing_else_is_lost(coming: Coming, written: Plan, plan: Plan) {
  require leads_to(coming.children, :children, written, plan)
  require leads_to(coming.adults, :adults, written, plan)
  require identical(plan.place_ratios, written.place_ratios)
  require identical(plan.entries, written.entries.filter_map(entry => coming.entry(entry)))
  require identical(plan.care_notes, written.care_notes.map(note => coming.care_note(note)))
  require has_the_same_covers(coming, written, plan)
  claim keeps_lines(written, plan) and makes_up_no_line(written, plan)
  claim keeps_care_notes(written, plan)
  claim keeps_needs(written, plan)
  claim is_unsound_if_one_is_missed(written, plan)

  // People keep their names as they move up, so each line keeps its people.
  prove every entry in written.entries {
    if coming.entry(entry) is some(kept) {
      is_left_of(written, entry, plan, kept)
    } else {
      not has_somebody_left(written, entry, plan.absent)
    }
  } by {
    // That goes for its children and its adults alike.
    names_move_up(coming.children, :children, written, plan, entry.children)
    names_move_up(coming.adults, :adults, written, plan, entry.adults)
  }

  // Each Cover line asks for the same people, so each child's needs move up with them.
  prove every entry in written.entries {
    every child in entry.children {
      every need: Need {
        if is_coming(written, child, plan.absent) and has_need(written, entry, child, need) {
          still_needs(written, entry, child, need, plan)
        }
      }
    }
  } by {
    if is_coming(written, child, plan.absent) and has_need(written, entry, child, need) {
      if coming.entry(entry) is some(kept) and coming.children.get(child) is some(position) {
        prove plan.entries.has(kept) and kept.children.has(position)
        need_moves_up(coming, written, entry, child, need, plan, kept, position)
      }
    }
  }

  // No adult on the trip can meet the need for an absent one.
  prove every entry in written.entries {
    every child in entry.children {
      every adult: Int {
        if misses(written, entry, child, adult, plan.absent) { not is_sound(plan) }
      }
    }
  } by {
    if misses(written, entry, child, adult, plan.absent) {
      absent_need_is_unmet(written, entry, child, adult, plan)
    }
  }
}

// Each new position has the name that its old one had, and only absent people have none.
spec fn leads_to(positions: Map<Int, Int>, crowd: Crowd, written: Plan, plan: Plan) -> Bool {
  every from: Int {
    if positions.get(from) is some(to) {
      name_at(written, crowd, from) is some(name) and name_at(plan, crowd, to) == name
    } else {
      if name_at(written, crowd, from) is some(name) { plan.absent.has(name) }
    }
  }
}

spec fn has_the_same_covers(coming: Coming, written: Plan, plan: Plan) -> Bool {
  plan.covers.size == written.covers.size and every index, cover in written.covers {
    asks_the_same(coming, written, cover, plan, plan.covers[index])
  }
}

spec fn asks_the_same(
  coming: Coming,
  written: Plan,
  cover: Cover,
  plan: Plan,
  kept: Cover,
) -> Bool {
  (every need in cover.needs {
    any left in kept.needs { is_same_need(written, need, plan, left) }
  })
    and if cover.scope is :children(named) {
      kept.scope is :children(moved) and every child in named {
        if coming.children.get(child) is some(position) { moved.has(position) }
      }
    } else {
      kept.scope == cover.scope
    }
}

proof fn need_moves_up(
  coming: Coming,
  written: Plan,
  entry: Entry,
  child: Int,
  need: Need,
  plan: Plan,
  kept: Entry,
  position: Int,
) {
  require has_need(written, entry, child, need) and coming.children.get(child) == position
  require kept.is_journey == entry.is_journey
    and kept.to == entry.to
    and kept.transport == entry.transport
  require identical(plan.place_ratios, written.place_ratios)
  require has_the_same_covers(coming, written, plan)
  claim any left: Need {
    is_same_need(written, need, plan, left) and has_need(plan, kept, position, left)
  }
}

proof fn absent_need_is_unmet(written: Plan, entry: Entry, child: Int, adult: Int, plan: Plan) {
  require written.has(:adult(adult)) and plan.absent.has(written.adults[adult])
  require still_needs(written, entry, child, :adult(adult), plan)
  claim not is_sound(plan)

  spec need = Need.absent(written.adults[adult])
  prove any kept in plan.entries {
    any position in 0..plan.children.size {
      kept.children.has(position) and has_need(plan, kept, position, need)
    }
  }
}

proof fn names_move_up(
  positions: Map<Int, Int>,
  crowd: Crowd,
  written: Plan,
  plan: Plan,
  listed: Set<Int>,
) {
  require leads_to(positions, crowd, written, plan)
  claim are_the_same(crowd, written, listed, plan, moved_up(listed, positions))
}
