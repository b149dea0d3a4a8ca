// A sheet for each adult and each day, to print and carry.
import icons { Icon }
import ../report/care_rows { CareRow, care_at }
import ../report/days { care_on, steps_on, warnings_on }
import ../report/sheets { Kind, Step, steps_of }
import ../report/wording { clock, clock_span, count_children, day_name, day_of, days_later }
import ../rules/whereabouts { numbers_below }
import ../trip
import ./draft { DraftLine }

// An adult is chosen by name, since their position changes as the text does.
var chosen_name: Text? = none

live chosen = trip.plan.adults.find_where(name => @chosen_name == name)

live shown: List<Int> = if @chosen is some(adult) {
  [adult]
} else {
  numbers_below(trip.plan.adults.size)
}

pub view DaySheets() {
  if trip.plan.adults.is_empty() or trip.plan.entries.is_empty() {
    <div class="empty">
      <h2>"No sheets yet"</h2>
      <p>"Each adult gets one, once there's a line like “Adults: Ms Lee, Tom” and a timed line."</p>
    </div>
    return
  }

  <div class="sheets">
    <div class="choices" role="group" aria-label="Whose sheets">
      <button class="small" aria-pressed={@chosen is none} on.click={@chosen_name = none}>
        "All adults"
      </button>
      for adult, name in trip.plan.adults key name {
        <button class="small" aria-pressed={@chosen == adult} on.click={@chosen_name = name}>
          {name}
        </button>
      }
    </div>
    for adult in @shown { <SheetsOf adult={adult}/> }
  </div>
}

view SheetsOf(adult: Int) {
  steps = steps_of(trip.braid, adult)

  for day in 0..trip.plan.days.size {
    <Sheet adult={adult} day={day} steps={steps_on(trip.plan, steps, day)}/>
  }
}

view Sheet(adult: Int, day: Int, steps: [Step]) {
  name = trip.plan.adults.get(adult) else return
  roles = trip.plan.roles_of(adult)

  <article class="sheet" aria-label="{name}, {day_name(trip.plan, day)}">
    <header>
      <div>
        <h2>{name}</h2>
        if not roles.is_empty() { <div class="roles">{roles.join(", ")}</div> }
      </div>
      <p><b>{day_name(trip.plan, day)}</b> <span>{trip.plan.title}</span></p>
    </header>
    if not trip.plan.absent.is_empty() {
      <p class="absent">"Absent: {trip.plan.absent.keys().join(", ")}"</p>
    }
    if trip.trouble_count > 0 { <DraftWarning adult={adult} day={day}/> }
    <CareBox rows={care_on(trip.braid, adult, day)}/>
    if steps.is_empty() { <p class="muted">"No duties on this day."</p> }
    <ol>
      for position, step in steps key position { <StepRow step={step} day={day}/> }
    </ol>
  </article>
}

// A sheet may be read far from the screen, so it has to say for itself that the plan isn't sound.
view DraftWarning(adult: Int, day: Int) {
  <div class="draft">
    <DraftLine/>
    for position, problem in warnings_on(trip.plan, trip.problems, adult, day) key position {
      <p><b>{clock_span(problem.start, problem.end)}</b> " {problem.sentence}"</p>
    }
  </div>
}

view CareBox(rows: [CareRow]) {
  if rows.is_empty() { return }

  <section class="care-box"><h3>"Care"</h3><CareRows rows={rows}/></section>
}

view CareRows(rows: [CareRow]) {
  for row in rows key row.note { <p class="care">{row.text(trip.plan)}</p> }
}

view StepRow(step: Step, day: Int) {
  is_exchange = step.kind is :receive | :hand_over

  <li class="step-{step.kind.name}" class.unsafe={step.is_unsafe}>
    <time>{when(step, day)}</time>
    <Icon name={icon_for(step.kind)}/>
    <div>
      <strong>{step.title}</strong>
      if not step.detail.is_empty() { <p>{step.detail}</p> }
      for position, note in step.notes key position { <p class="note">{note}</p> }
      <CareRows rows={care_at(trip.plan, step)}/>
    </div>
    if is_exchange {
      <span class="tick" aria-hidden="true"></span>
    } else if step.kind is :duty {
      <b class="count" title={count_children(step.children.size)}>{step.children.size}</b>
    }
  </li>
}

// A time that's on another day than the sheet's says so.
fn when(step: Step, day: Int) -> Text {
  if day_of(step.start) < day { return "Until {clock(step.end)}" }
  ending = if step.start == step.end { "" } else { "–{clock(step.end)}" }
  "{clock(step.start)}{ending}{days_later(day_of(step.end) - day)}"
}

fn icon_for(kind: Kind) -> icons.Drawing {
  match kind {
    :receive => icons.log_in
    :duty => icons.map_pin
    :hand_over => icons.log_out
    :travel => icons.footprints
    :rest => icons.coffee
  }
}
