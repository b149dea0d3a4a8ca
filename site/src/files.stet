// Starts another trip, opens one from a file, or saves this one as a file.
import browser
import widgets/dialog
import widgets/toasts
import ./document
import ./trip

pub const blank_trip = """
  Trip: My trip

  Adults: Ms Lee, Mr Roy
  Group Reds: 8 children
  Group Blues: 8 children
  Ratio: 1:8

  Travel School to Museum: 30 min

  Day 1
  09:00-09:30 Everyone from School to Museum with all

  """

// This is many times the size of any itinerary, so a larger file was chosen by mistake.
const most_file_bytes = 2_000_000

const size_advice = "Open takes up to {most_file_bytes.with_commas()} bytes."

pub action start_with(text: Text) {
  skip if running

  await swap_in(text)
}

pub action open(file: File) {
  queue if running

  if Files.size(file) > most_file_bytes {
    return toasts.show("{Files.name(file)} is too large. {size_advice}", kind: :error)
  }

  contents = await Files.read_text(file)
  text = contents
    else return toasts.show("{Files.name(file)} isn't an itinerary's text file.", kind: :error)

  await swap_in(text.trim_prefix("\u{feff}").replace("\r\n", "\n").replace("\r", "\n"))
}

fn swap_in(text: Str) {
  is_own_work = not document.text.is_blank()
    and document.text != document.example
    and document.text != blank_trip
  if is_own_work and document.text != text {
    is_sure = await dialog.confirm(
      "Replace this itinerary?",
      detail: "The page keeps one trip at a time. To keep this one too, save it as a file first.",
      accept: "Replace",
      is_destructive: true,
    )
    if not is_sure { return }
  }

  document.set_text(text)
}

pub fn save() {
  name = if trip.plan.title.is_empty() { "Itinerary" } else { trip.plan.title }
  Files.download(File([document.text], "{name}.txt"))

  // The warning stays until it's dismissed, since the browser may be asking where to save.
  if document.text.size > most_file_bytes {
    toasts.show(
      "The file was saved, but it won't open here. {size_advice}",
      kind: :warning,
      duration: 0s,
    )
  }
}
