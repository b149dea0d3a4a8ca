// Reads what children need: their care notes.
import ../rules/plan { CareNote }
import ./mistakes { Mistakes }
import ./roster { Roster }
import ./statements { Statement }

pub fn read_care_notes(
  statements: [Statement],
  roster: Roster,
  edit mistakes: Mistakes,
) -> List<CareNote> {
  var notes = List<CareNote>()
  for statement in statements {
    :care(who) = statement.kind else continue
    mistakes.line_number = statement.line_number
    children = roster.pick_only(who, :children, edit mistakes)
    if statement.body.is_empty() {
      mistakes.add("Write the note after the colon, as in “Care Elsie: inhaler in the red bag”.")
    } else {
      notes.push(CareNote { children, text: statement.body })
    }
  }

  notes
}
