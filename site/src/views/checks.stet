// The list of what needs fixing, or the word that nothing does.
import icons { Icon }
import widgets/menus
import ../document
import ../reading/mistakes { Mistake }
import ../report/edits { Fix }
import ../report/fixes { fixes_for }
import ../report/problems { Problem, line_of, title_of }
import ../report/wording { clock_span, day_name, day_of }
import ../trip

// One lost heading can make thousands of clashes, and drawing them all would stall the page.
const most_listed = 50

pub view Checks() {
  <section class="checks" aria-label="Checks">
    if trip.trouble_count > 0 {
      <h2 class="troubled" aria-live="polite">
        <Icon name={icons.triangle_alert}/>
        "{trip.trouble_count.with_noun("thing", "things")} to fix"
      </h2>
      <ul tabindex="-1">
        for position, mistake in trip.mistakes key position { <MistakeItem mistake={mistake}/> }
        for position, problem in trip.problems.first_items(most_listed) key position {
          <ProblemItem problem={problem}/>
        }
      </ul>
      if trip.problems.size > most_listed {
        <p>"And {trip.problems.size - most_listed} more after these."</p>
      }
    } else if trip.plan.entries.is_empty() {
      <h2>"Nothing to check yet"</h2>
      <p>"Each timed line is checked as you type it."</p>
    } else {
      <h2 class="clear" aria-live="polite"><Icon name={icons.circle_check}/>"All accounted for"</h2>
      <p>
        "Every child is in one place at a time, with enough adults, and everybody has time to "
        "get to their next stop."
      </p>
    }
  </section>
}

view MistakeItem(mistake: Mistake) {
  <li>
    <button class="plain" on.click={document.go_to_line(mistake.line_number)}>
      <strong>"Check this line"</strong>
      <small>"Line {mistake.line_number}"</small>
      <span>{mistake.message}</span>
    </button>
  </li>
}

view ProblemItem(problem: Problem) {
  <li>
    <button class="plain" on.click={show(problem)}>
      <strong>{title_of(problem.fault)}</strong>
      <small>
        "{day_name(trip.plan, day_of(problem.start))}, {clock_span(problem.start, problem.end)}"
      </small>
      <span>{problem.sentence}</span>
    </button>
    <menus.Menu class="small" aria-label="Fix: {problem.sentence}">
      view label() { "Fix…" }
      <FixItems problem={problem}/>
    </menus.Menu>
  </li>
}

// Trying out fixes is slow, so it waits until their menu is open.
view FixItems(problem: Problem) {
  live fixes = fixes_for(trip.text, trip.braid, problem)

  for position, fix in @fixes key position {
    <menus.MenuItem on.click={apply(fix)}>{fix.label}</menus.MenuItem>
  }
  if @fixes.is_empty() {
    <menus.MenuItem on.click={show(problem)}>"No simple fix. Show me where it is"</menus.MenuItem>
  }
}

fn apply(fix: Fix) {
  document.replace_text(fix.text, "Line {fix.line_number} was written for you.")
  document.go_to_line(fix.line_number)
}

fn show(problem: Problem) {
  Window.scroll_to("band-{problem.band}")
  if line_of(trip.braid, problem) is some(line) { document.go_to_line(line) }
}
