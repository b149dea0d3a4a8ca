// The braid, as a grid. Its rows take turns: a moment at which threads cross, and then the time
// until the next. A row grows to fit its words, so the drawing is in order but not to scale.
import ../document
import ../drawing/threads { Thread, furthest_move }
import ../report/wording { clock, day_name, day_of }
import ../trip
import ./card { Card }
import ./strands { Strands }

// The first band of the line that the caret is in.
live caret_band = trip.braid.bands.find_where(band => {
  band.party.entry is some(index) and trip.plan.entries[index].line_number == document.caret_line
})

pub view Timeline() {
  task keep_up_with_caret {
    restart on @caret_band

    if not document.was_caret_sent and @caret_band is some(band) {
      Window.scroll_into_view("band-{band}")
    }
  }

  if trip.plan.entries.is_empty() {
    <div class="empty">
      <h2>"The braid starts with a timed line"</h2>
      <p>"Name a group, and then write something like “9:00-10:30 Foxes at Museum with Ms Lee”."</p>
    </div>
    return
  }

  // Three lanes are squeezed onto a phone, and more than that scroll sideways.
  abreast = trip.lanes.most_abreast

  <div class="timeline" style.min-width="{if abreast <= 3 { 22 } else { 4 + 9 * abreast }}rem">
    for row, threads in trip.woven.crossings key row { <Moment row={row} threads={threads}/> }
    for ribbon in trip.woven.ribbons key ribbon.card.band { <Card ribbon={ribbon}/> }
  </div>
}

view Moment(row: Int, threads: [Thread]) {
  times = trip.lanes.times
  minute = times.get(row) else return
  starts_day = row == 0 or day_of(times[row - 1]) != day_of(minute)
  until_next = (times.get(row + 1) else minute) - minute

  <div class="moment" style.grid-row-start={2 * row + 1}>
    if starts_day {
      <h2 id="day-{day_of(minute)}">{day_name(trip.plan, day_of(minute))}</h2>
    }
    <time>{clock(minute)}</time>
  </div>
  <div class="crossing" style.grid-row-start={2 * row + 1}>
    // The threads run straight past a day's heading before they cross.
    if starts_day {
      <Piece threads={threads.map(it => Thread { ..it, to: it.from })} height={40.0}/>
    }
    <Piece threads={threads} height={(8.0 + 3.4 * furthest_move(threads).sqrt()).round()}/>
  </div>
  <div style.grid-row-start={2 * row + 2} style.height="{8 + min(until_next, 180) / 2}px"></div>
}

view Piece(threads: [Thread], height: F64) {
  <div class="piece" style.min-height="{height}px">
    <Strands threads={threads}/>
  </div>
}
