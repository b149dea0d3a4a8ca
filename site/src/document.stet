// The itinerary's text, which is all that the page saves.
import browser
import storage
import extra/code_view { CodeField, Mark }
import widgets/toasts
import ./showing

pub const example: Str = embed "example.txt"

// A trip is hours of work, so it's kept in the area that outlasts a crash.
live saved =
  storage.slot("itinerary", Text(example), area: :unsent, on.outside_change: take_saved())

pub var text: Text = @saved.value

pub var caret_line = 1

// Whether it was the page that put the caret in its line, and not the person.
pub var was_caret_sent = false

fn take_saved() { @text = @saved.value }

task save {
  restart on @text

  // Saving what another tab has just sent could undo what's been typed there since.
  if @text != @saved.value { @saved.set(@text) }
}

pub fn set_text(new_text: Str) { @text = new_text }

// The browser's own Undo doesn't know of a change that the page makes, so this offers one.
pub action replace_text(new_text: Text, notice: Text) {
  overlap if running

  before = replace(edit @text, new_text)
  if not await toasts.show_with_button(notice, "Undo") { return }
  if @text == new_text {
    @text = before
  } else {
    toasts.show("That wasn't undone, because the text has changed since.", kind: :warning)
  }
}

// YAML's colors happen to suit an itinerary, since they pick out names, times and comments.
pub view Field(marks: [Mark]) {
  <CodeField
    id="itinerary"
    aria-label="Itinerary"
    language="yaml"
    value={edit @text}
    marks={marks}
    on.mount={watch_caret(element)}
  />
}

fn watch_caret(element: HTMLElement) {
  field = element.as<HTMLTextAreaElement>() else return
  browser.document.on_selectionchange(_ => {
    // The caret also jumps when the whole text is replaced, which isn't the person moving it.
    if not field.matches(":focus") { return }
    line = String.slice(field.value, 0, field.selection_start).count("\n") + 1
    if line != @caret_line { (@caret_line, @was_caret_sent) = (line, false) }
  })
}

// Puts the caret at the end of a line, and the line in the middle of the editor.
pub action go_to_line(line_number: Int) {
  restart if running

  if showing.is_narrow { showing.open(:write) }
  await next_draw()
  field = browser.document.get_element_by_id("itinerary")?.as<HTMLTextAreaElement>() else return
  lines = field.value.split('\n').list().map(line => Text(line))
  end = lines.first_items(line_number).join("\n").utf16_size()
  (@caret_line, @was_caret_sent) = (line_number, true)
  field.focus(prevent_scroll: true)
  field.set_selection_range(end, end)
  scroll_to_share(field, F64(line_number) / F64(lines.size))
}

// Scrolls whichever of the field and the boxes round it holds more than it shows.
fn scroll_to_share(field: Element, share: F64) {
  var box = field
  while box.scroll_height <= box.client_height + 1 { box = box.parent_element else return }
  box.scroll_top = share * F64(box.scroll_height) - F64(box.client_height) / 2.0
}
