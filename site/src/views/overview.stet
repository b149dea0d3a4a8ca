// The trip at a glance, which stays above the timeline and leads to its days and problems.
import ../drawing/lanes { full_width }
import ../drawing/strip { strip_height, strip_of }
import ../report/problems { Problem, title_of }
import ../report/wording { clock, count_adults, count_children, day_name, day_of }
import ../showing
import ../trip
import ./strands { tone_of_group }

live strip = strip_of(trip.braid, trip.lanes, trip.woven)

// Each day that has a place in the drawing, and where it starts.
live days = days_along()

fn days_along() -> List<(Int, F64)> {
  junctions = @strip.junctions[..max(0, @strip.junctions.size - 1)]
  junctions.chunks_by(it => day_of(it.minute)).map(it => (day_of(it[0].minute), it[0].opens))
}

pub view Overview() {
  <section class="overview" aria-label="Overview">
    <Heading/>
    <nav aria-label="Days">
      for position, (day, start) in @days key day {
        end = @days.get(position + 1)?.1 else full_width
        <button
          class="plain"
          style.width="{(end - start) / 10.0}%"
          on.click={Window.scroll_to("day-{day}")}
        >
          {day_name(trip.plan, day)}
        </button>
      }
    </nav>
    <div class="strip">
      <svg
        class.faded={showing.followed is not none}
        viewBox="0 0 {full_width} {strip_height}"
        preserveAspectRatio="none"
        aria-hidden="true"
      >
        for child, path in @strip.paths key child {
          <path
            class="tone-{tone_of_group(trip.plan.children[child].group)}"
            d={path}
            stroke-width={@strip.pitch * 1.2}
          />
        }
        if showing.followed is some(:child(child)) {
          <path class="followed" d={@strip.paths.get(child) else ""}/>
        }
      </svg>
      for problem in first_of_each_band(trip.problems) key problem.band {
        <Marker problem={problem}/>
      }
    </div>
  </section>
}

view Heading() {
  plan = trip.plan

  <header>
    <h2>
      if plan.title.is_empty() { "Untitled trip" } else { {plan.title} }
    </h2>
    <p class="totals">
      "{count_children(plan.children.size)}, {count_adults(plan.adults.size)}"
      if plan.ratio is :one_to(limit) { ", 1:{limit}" }
    </p>
    <ul class="legend">
      for position, group in plan.groups key position {
        <li>
          <i class="tone-{tone_of_group(position)}"></i>"{group.name} ({group.children.size})"
        </li>
      }
    </ul>
    <FollowPicker/>
  </header>
}

view FollowPicker() {
  plan = trip.plan
  name: Text = if showing.followed is some(person) { plan.name_of(person) } else { "" }

  <select aria-label="Follow" value={name} on.change={showing.follow(value)}>
    <option value="">
      if name.is_empty() { "Follow…" } else { "Everyone" }
    </option>
    <optgroup label="Adults">
      for adult in plan.adults { <option value={adult}>{adult}</option> }
    </optgroup>
    for position, group in plan.groups key position {
      <optgroup label={group.name}>
        for child in group.children {
          <option value={plan.children[child].name}>{plan.children[child].name}</option>
        }
      </optgroup>
    }
  </select>
}

fn first_of_each_band(problems: [Problem]) -> List<Problem> {
  problems.group_by(problem => problem.band).values().map(alike => alike[0])
}

// Underlines a band that's in trouble.
view Marker(problem: Problem) {
  card = trip.lanes.cards.get(problem.band) else return
  heads = trip.braid.bands[problem.band].party.children.size
  (start, end) = (@strip.junctions[card.first_row].closes, @strip.junctions[card.end_row].opens)
  label = "{title_of(problem.fault)}: {day_name(trip.plan, day_of(problem.start))}, {clock(problem.start)}"

  <button
    class="plain marker"
    aria-label={label}
    data-tip={label}
    style.left="{(start + end) / 20.0}%"
    style.width="{(end - start) / 10.0}%"
    style.top="{@strip.top_of(card, heads) - 4.0}px"
    style.height="{F64(heads) * @strip.pitch + 15.0}px"
    on.click={Window.scroll_to("band-{problem.band}")}
  ></button>
}
