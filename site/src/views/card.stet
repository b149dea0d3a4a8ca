// One band of the timeline: its threads, its head count and its words.
import icons { Icon }
import ../document
import ../drawing/lanes { full_width }
import ../drawing/threads { Ribbon }
import ../report/problems { Problem, line_of }
import ../report/wording { clock_span, count_children, heading_of, name_adults, name_children }
import ../rules/braid { Band }
import ../rules/head_counts { inflows }
import ../rules/plan { Entry }
import ../showing
import ../trip
import ./strands { Strands }

pub view Card(ribbon: Ribbon) {
  card = ribbon.card
  band = trip.braid.bands.get(card.band) else return
  entry: read Entry? = trip.plan.entries.get(band.party.entry else -1)
  problems = trip.problems.filter(problem => problem.band == card.band)
  heads = band.party.children.size

  <button
    id="band-{card.band}"
    class="plain band"
    class.journey={entry?.is_journey == true}
    class.gap={entry is none}
    class.aside={showing.followed is some(person) and not band.party.has(person)}
    class.current={entry?.line_number == document.caret_line}
    class.troubled={not problems.is_empty()}
    style.grid-row-start={2 * card.first_row + 2}
    style.grid-row-end={2 * card.end_row + 1}
    style.margin-left="{card.left / 10.0}%"
    style.width="{card.width / 10.0}%"
    on.click={if line_for(band, problems) is some(line) { document.go_to_line(line) }}
  >
    <Strands
      threads={ribbon.threads}
      style.left="{-100.0 * card.left / card.width}%"
      style.width="{100.0 * full_width / card.width}%"
    />
    <span class="ribbon" style.width="{100.0 * ribbon.reach / card.width}%">
      if heads > 0 {
        <b class="heads" title={count_children(heads)}>{heads}</b>
      }
    </span>
    <span class="words">
      <strong>{entry.map(heading_of) else "Unaccounted for"}</strong>
      <span class="when">{clock_span(band.start, band.end)}</span>
      if heads > 0 { <Children band={card.band}/> }
      if not band.party.adults.is_empty() {
        <span class="adults">
          <Icon name={icons.user_round}/>{adults_of(band)}
        </span>
      }
      if entry is some(known) and detail_of(known) is some(detail) { <i>{detail}</i> }
      for position, problem in problems key position { <span class="flag">{problem.label}</span> }
    </span>
  </button>
}

// Where groups have merged, it shows the sum that makes the head count.
view Children(band: Int) {
  children = (trip.braid.bands.get(band) else return).party.children
  parts = inflows(trip.braid, band).map(share => "{share.children.size}")

  <span class="who">
    {name_children(trip.plan, children)}
    if parts.size > 1 { " " <span class="sum">"({parts.join(" + ")})"</span> }
  </span>
}

fn adults_of(band: Band) -> Text {
  adults = band.party.adults
  is_all = adults.size > 2 and adults.size == trip.plan.adults.size
  if is_all { "All {adults.size} adults" } else { name_adults(trip.plan, adults) }
}

// The other notes are for the adults' sheets.
fn detail_of(entry: Entry) -> Text? {
  transport = entry.transport.text()
  if transport.is_empty() { try entry.notes.first() } else { transport }
}

fn line_for(band: Band, problems: [Problem]) -> Int? {
  if band.party.entry is some(index) { return trip.plan.entries[index].line_number }
  line_of(trip.braid, try problems.first())
}
