// Which steps, care notes and problems go on which day's sheet.
import ../rules/braid { Band, Braid }
import ../rules/supervision { supervises }
import ../rules/plan { Entry, Minute, Plan, minutes_in_day }
import ./care_rows { CareRow, care_rows, is_about, tells_of }
import ./problems { Problem }
import ./sheets { Step }
import ./wording { day_of }

// A night is on the sheets of both its days. Any other step is on that of the day when it starts.
pub fn steps_on(plan: Plan, steps: [Step], day: Int) -> List<Step> {
  claim every step in result { steps.has(step) }
  claim every step in steps {
    if step.kind is not :duty and 0 <= step.start {
      result.has(step) == is_on_sheet(plan, step.start, day)
    }
  }

  claim every step in steps {
    if step.kind is :duty and 0 <= step.start < step.end {
      result.has(step) == reaches_sheet(plan, step.start, step.end, day)
    }
  }

  steps.filter(step => {
    if step.kind is :duty {
      touches(plan, step.start, step.end, day)
    } else {
      sheet_for(plan, step.start) == day
    }
  })
}

// The rows of a sheet's Care box.
pub fn care_on(braid: Braid, adult: Int, day: Int) -> List<CareRow> {
  // It has all the notes of each child whom the adult has at any of its minutes, and no others.
  claim every note: Int {
    every child: Int {
      tells_of(result, note, child)
        == (is_about(braid.plan, note, child) and has_on_sheet(braid, adult, child, day))
    }
  }

  plan = braid.plan
  if plan.care_notes.is_empty() { return [] }

  var children = Set<Int>()
  for index, band in braid.bands {
    invariant every child: Int {
      children.has(child)
        == any done in braid.bands[..index] { brings(plan, done, adult, child, day) }
    }

    prove band.start >= 0
    if touches(plan, band.start, band.end, day) and band.party.adults.has(adult) {
      children.extend(band.party.children)
    }
  }

  prove every child: Int {
    children.has(child) == has_on_sheet(braid, adult, child, day)
  }

  care_rows(plan, children.keys().sorted())
}

// An adult's problems and those of the children on their lines, on each sheet that has any of the
// problem's minutes.
pub fn warnings_on(plan: Plan, problems: [Problem], adult: Int, day: Int) -> List<Problem> {
  claim every problem in result { problems.has(problem) }
  claim every problem in problems {
    if 0 <= problem.start < problem.end {
      result.has(problem)
        == (is_concerned(plan, adult, problem)
          and reaches_sheet(plan, problem.start, problem.end, day))
    }
  }

  own_entries = plan.entries.filter(entry => entry.adults.has(adult))
  problems.filter(problem => {
    touches(plan, problem.start, problem.end, day)
      and (problem.people.has(:adult(adult))
        or own_entries.any(entry => troubles_children_of(entry, problem)))
  })
}

// A problem that only meets a line counts, since that's when its children are handed over.
fn troubles_children_of(entry: Entry, problem: Problem) -> Bool {
  problem.start <= entry.end
    and entry.start <= problem.end
    and problem.people.any(person => person is :child(child) and entry.children.has(child))
}

fn touches(plan: Plan, start: Minute, end: Minute, day: Int) -> Bool {
  claim if 0 <= start < end { result == reaches_sheet(plan, start, end, day) }

  // If any of the minutes is on the sheet, this one is.
  spec first = max(start, day * minutes_in_day)
  prove if 0 <= start < end and sheet_for(plan, start) <= day <= sheet_for(plan, end - 1) {
    first < end and is_on_sheet(plan, first, day)
  }

  sheet_for(plan, start) <= day <= sheet_for(plan, end - 1)
}

// The last night runs into a day that has no sheet, so it stays on the last day's.
fn sheet_for(plan: Plan, minute: Minute) -> Int {
  // No minute is left without a sheet.
  claim if minute >= 0 and not plan.days.is_empty() { 0 <= result < plan.days.size }

  min(day_of(minute), plan.days.size - 1)
}

// The problem names the adult, or it names a child on one of their lines, and the two have a moment
// in common, which may be where one ends and the other starts. A line that the adult can't get to
// is still theirs.
spec fn is_concerned(plan: Plan, adult: Int, problem: Problem) -> Bool {
  problem.people.has(:adult(adult)) or any entry in plan.entries {
    entry.adults.has(adult)
      and max(entry.start, problem.start) <= min(entry.end, problem.end)
      and any child in entry.children { problem.people.has(:child(child)) }
  }
}

spec fn has_on_sheet(braid: Braid, adult: Int, child: Int, day: Int) -> Bool {
  any minute: Minute {
    is_on_sheet(braid.plan, minute, day) and supervises(braid, adult, child, minute)
  }
}

spec fn brings(plan: Plan, band: Band, adult: Int, child: Int, day: Int) -> Bool {
  band.party.adults.has(adult)
    and band.party.children.has(child)
    and reaches_sheet(plan, band.start, band.end, day)
}

spec fn is_on_sheet(plan: Plan, minute: Minute, day: Int) -> Bool {
  day < plan.days.size
    and day * minutes_in_day <= minute
    and (minute < (day + 1) * minutes_in_day or day == plan.days.size - 1)
}

spec fn reaches_sheet(plan: Plan, start: Minute, end: Minute, day: Int) -> Bool {
  any minute in start..end { is_on_sheet(plan, minute, day) }
}
