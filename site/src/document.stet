// The itinerary's text, which is all that the page saves.
import storage
import extra/code_view { CodeField, Mark }
import ./showing

pub const example: Str = embed "example.txt"

// A trip is hours of work, so it's kept in the area that outlasts a crash.
live saved =
  storage.slot("itinerary", Text(example), area: :unsent, on.outside_change: take_saved())

pub var text: Text = @saved.value

fn take_saved() { @text = @saved.value }

task save {
  restart on @text

  // Saving what another tab has just sent could undo what's been typed there since.
  if @text != @saved.value { @saved.set(@text) }
}

// YAML's colors happen to suit an itinerary, since they pick out names, times and comments.
pub view Field(marks: [Mark]) {
  <CodeField
    id="itinerary"
    aria-label="Itinerary"
    language="yaml"
    value={edit @text}
    marks={marks}
  />
}

pub fn go_to_line(line_number: Int) {
  if showing.is_narrow { showing.open(:write) }
  Window.focus("itinerary")
  Window.place_caret(
    "itinerary",
    @text.split('\n').list().first_items(line_number).map(line => Text(line)).join("\n"),
  )
}
