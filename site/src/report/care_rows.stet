// Care notes, cut down to the children whom a sheet or a step is about.
import ../rules/braid { Braid }
import ../rules/supervision { supervises }
import ../rules/plan { Plan }
import ../rules/whereabouts { numbers_below }
import ./sheets { Step, steps_of }

// `note` is a position in the plan's care notes.
pub data CareRow { note: Int, children: List<Int> }

pub fn CareRow.text(self, plan: Plan) -> Text {
  names = @children.map(child => plan.children[child].name)
  "{names.join(", ")}: {plan.care_notes[@note].text}"
}

// A row for each note that's about any of the children, in the order that they were written.
pub fn care_rows(plan: Plan, children: [Int]) -> List<CareRow> {
  claim every note: Int {
    every child: Int {
      tells_of(result, note, child) == (is_about(plan, note, child) and children.has(child))
    }
  }

  rows = numbers_below(plan.care_notes.size).map(note => CareRow {
    note,
    children: children.filter(child => plan.care_notes[note].children.has(child)),
  })

  rows.filter(row => not row.children.is_empty())
}

// The notes are repeated wherever children change hands.
pub fn care_at(plan: Plan, step: Step) -> List<CareRow> {
  claim every note: Int {
    every child: Int {
      tells_of(result, note, child)
        == (step.kind is :receive | :hand_over
          and step.children.has(child)
          and is_about(plan, note, child))
    }
  }

  if step.kind is :receive | :hand_over { care_rows(plan, step.children) } else { [] }
}

// No step has the notes of a child whom its adult never has.
pub proof fn steps_keep_notes_private(braid: Braid, adult: Int, step: Step, note: Int, child: Int) {
  require steps_of(braid, adult).has(step) and tells_of(care_at(braid.plan, step), note, child)
  claim supervises(braid, adult, child, step.start)
    or supervises(braid, adult, child, step.start - 1)
}

pub spec fn tells_of(rows: [CareRow], note: Int, child: Int) -> Bool {
  any row in rows { row.note == note and row.children.has(child) }
}

pub spec fn is_about(plan: Plan, note: Int, child: Int) -> Bool {
  plan.care_notes.get(note) is some(found) and found.children.has(child)
}
